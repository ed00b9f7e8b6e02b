import ../fixtures { cross, day, flowering, sample }
import ../folders { planned_events, sample_disk, save_plants, saved_events, saved_records }
import ../plant { Plant }
import ./driver { Driver }
import ./keys { down, escape, home }

with Fs, Disk, FileInfo, FileControl = sample_disk()

fn reopen_on(date: Str) -> Driver {
  var screen = Driver.new(today: date)
  screen.press("5")
  screen
}

test "an empty plan says how to mark a cross, and has nothing to act on" {
  var screen = Driver.new()
  screen.set_figure("Ple. hookeriana", "90")
  recorded = saved_records()
  screen.press("5\rd")
  expect screen.shows("select it in the table (page 1) and press m.")
  expect screen.app.dialog is none and saved_records() == recorded
}

test "a wanted cross has a step once its pollen parent's figure is long enough" {
  var screen = Driver.new()
  screen.mark("Ple. teres", "Pda. Tan Chay Yan")
  no_step = "Ple. teres × Pda. Tan Chay Yan Kinship 12.5% No step: their flowering doesn't "
    + "overlap, and no pollen is stored. Pollen that keeps 1 day would do."
  expect screen.shows(no_step) and not screen.shows("Pda. Tan Chay Yan × Ple. teres")
  screen.press("\r")
  expect screen.app.dialog is none and saved_events().size == 3

  screen.set_figure("Pda. Tan Chay Yan", "90")
  expect screen.shows("Collect pollen from 2027-02-01 to 2027-02-28, for use on 2027-03-01.")
  expect saved_events().size == 4 and planned_events() == ["orchid-cross-1-7 20270201"]
  screen.press("1")
  expect screen.highlighted == "○ Mar★13%" and screen.shows("Not suggested")
  screen.press("5")
  screen.set_figure("Pda. Tan Chay Yan", "10")
  expect screen.shows("Collect pollen from 2027-02-19 to 2027-02-28, for use on 2027-03-01.")
  screen.set_figure("Pda. Tan Chay Yan", "0")
  expect screen.shows(no_step)
}

test "Enter stores the pollen, and the step moves on only if that packet will last" {
  var screen = Driver.new()
  screen.mark("Ple. teres", "Pda. Tan Chay Yan")
  screen.set_figure("Pda. Tan Chay Yan", "90")
  screen = reopen_on("2027-02-10")
  collect = "Collect pollen from 2027-02-10 to 2027-02-28, for use on 2027-03-01."
  expect screen.shows(collect) and planned_events() == ["orchid-cross-1-7 20270210"]
  screen.press("\r")
  expect screen.shows(each("From plant Pda. Tan Chay Yan", "on 2027-02-10", "(days) 90"))
  screen.press("\r")
  expect screen.shows("Pollinate on 2027-03-01, with stored pollen.")
  expect planned_events() == ["orchid-cross-1-7 20270301"]
  screen.go_to("Ple. teres", "tan chay")
  expect screen.highlighted == "◆ Mar★13%"

  screen.press("5u\r")
  screen.fill([(:keeping_days, "5")])
  expect saved_records().packets.size == 3 and screen.shows(collect)
  screen = reopen_on("2027-03-01")
  expect screen.shows("Collect pollen from 2028-02-01 to 2028-02-29, for use on 2028-03-01.")
}

test "the step is to collect only if that's sooner than the table suggests" {
  (figure, step) = each(
    ("", "Pollinate on 2027-05-01, with fresh pollen."),
    ("28", "Pollinate on 2027-05-01, with fresh pollen."),
    ("29", "Collect pollen on 2027-01-31, for use on 2027-03-01."),
    ("90", "Collect pollen from 2027-01-08 to 2027-01-31, for use on 2027-03-01."),
  )

  var screen = Driver.new()
  screen.mark("Ple. teres", "Mandai Pink")
  screen.set_figure("Mandai Pink", figure)
  expect screen.shows(step)
  screen.press("1")
  expect screen.highlighted == "● May★13%"
}

test "the plan is in order of first day and then of name, and those with no step come last" {
  plan = [
    ("Mandai Pink", "V. sanderiana", "0% Pollinate on 2027-01-08, with stored pollen."),
    ("Ple. hookeriana", "Ple. Miss Joaquim", "25% Pollinate on 2027-01-08, with fresh pollen."),
    (
      "Ple. teres",
      "Pda. Tan Chay Yan",
      "12.5% Collect pollen from 2027-02-01 to 2027-02-28, for use on 2027-03-01.",
    ),
    (
      "V. sanderiana",
      "Pda. Tan Chay Yan",
      "0% Collect pollen from 2027-08-01 to 2027-08-31, for use on 2027-09-01.",
    ),
    ("Ple. Miss Joaquim", "V. dearei", "0% No step: it has given seed."),
    ("V. dearei", "V. sanderiana", "0% No step: its pod is on the plant."),
  ]

  var screen = Driver.new()
  screen.set_figure("Pda. Tan Chay Yan", "90")
  for (seed, pollen, _) in reverse plan { screen.mark(seed, pollen) }
  expect screen.shows(
    plan.map(((seed, pollen, rest)) => "{seed} × {pollen} Kinship {rest}").join(" ")
  )
  expect saved_events().size == 7
}

test "a seed parent's crosses on one day are in order of the pollen parent's name, in any case" {
  var screen = Driver.new()
  screen.add_plant("apricot", [(:months, "Jan")])
  for pollen in ["Ple. hookeriana", "apricot", "Mandai Pink"] { screen.mark("Mandai Pink", pollen) }
  expect screen.app.collection().plan(day("2027-01-08")).map(entry => entry.cross)
    == [cross(9, 10), cross(9, 9), cross(9, 2)]
}

test "Enter records a pollination, and the cross stays in the plan and stays selected" {
  var screen = Driver.new()
  screen.mark("Ple. teres", "Ple. teres")
  screen.mark("Mandai Pink", "Ple. Miss Joaquim")
  events: List<Text> = ["orchid-cross-9-3 20270108", "orchid-cross-1-1 20270301"]
  expect planned_events() == events
  screen.press("\r\r")
  expect planned_events() == events[1..] and saved_events().size == 3 + 2 + 1
  expect screen.shows("Saved pod 5.") and saved_records().pods[4].pollinated == day("2027-01-08")
  expect screen.highlighted.contains("Mandai Pink × Ple. Miss Joaquim")
  expect screen.highlighted.contains("No step: its pod is on the plant.")
  screen.press("4f5")
  expect screen.highlighted.contains("Pollinate on 2027-01-08, with fresh pollen.")
  expect planned_events() == events
  screen.press("\r\r4f5\r\r4f5")
  expect screen.highlighted.contains("No step: it has failed three times.")
}

test "a wanted cross keeps its plants on record, and can be unmarked after it has left the table" {
  var screen = Driver.new()
  screen.add_plant("Newcomer", [(:species, "Vanda coerulea"), (:months, "Jan")])
  screen.mark("Newcomer", "Mandai Pink")
  screen.press("2d\r")
  expect screen.shows("can't be deleted") and screen.shows("Newcomer × Mandai Pink.")

  screen.press("{escape}e")
  screen.press_in(:grown, " \r")
  screen.press("5")
  marked = saved_records()
  expect screen.shows("Newcomer × Mandai Pink Kinship 0% No step: you don't grow the seed parent.")
  screen.press("d2d\r")
  expect saved_records().plants == sample().records.plants and saved_records().wanted.is_empty()
  screen.press("uu5")
  expect saved_records() == marked and screen.shows("Newcomer × Mandai Pink")
}

test "a cross whose pollen parent has left the table has the table's reason" {
  var screen = Driver.new()
  screen.mark("Ple. teres", "Mandai Pink")
  screen.press("2e")
  screen.press_in(:grown, " ")
  screen.fill([(:figure, "90")])
  screen.press("5")
  expect screen.shows("No step: you don't grow the pollen parent, and have none of its pollen.")
  expect not screen.shows("would do")
}

test "after d a neighbor is selected, and undo selects the cross that it puts back" {
  var screen = Driver.new()
  screen.press("mlmlm5{home}{down}d")
  expect screen.highlighted.contains("Mandai Pink × Ple. hookeriana")
  screen.press("d")
  expect screen.highlighted.contains("Mandai Pink × Mandai Pink")
  screen.press("u")
  expect screen.highlighted.contains("Mandai Pink × Ple. hookeriana")
}

test "the selected cross is shown in full, however long its names or the plan" {
  words = "very ".repeat(20)
  save_plants(List.filled_by(12, at => Plant {
    ..flowering(at, "{at + 1}"),
    name: "{words}{at + 10}",
  }))

  var screen = Driver.new("new")
  screen.press("lm".repeat(11) + "5{home}")
  for at in 1..12 {
    shown = screen.highlighted.words().filter(word => word is not "Kinship" | "0%").join(" ")
    expect shown.starts_with("{words}10 × {words}{at + 10} No step: their flowering")
    expect shown.ends_with("would do.")
    screen.press(down)
  }
}
