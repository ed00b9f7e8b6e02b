import io
import time
import ../fixtures { cross, day }
import ../folders { sample_disk, saved_records }
import ./driver { Driver }
import ./keys { page_down, page_up }

with Fs, Disk, FileInfo, FileControl = sample_disk()

fn selected(screen: Driver) -> Text {
  collection = screen.app.collection()
  collection.cross_name(screen.app.grid.selection(collection) else panic("the table is empty"))
}

test "each cell says when the cross can be made, and how close its parents are" {
  screen = Driver.new(size: (120, 40))
  expect screen.shows("Ple. hookeriana pod 13% ● now ● now 50% ● now 25% ● Mar · ◆ now")
  expect screen.shows("Pda. Tan Chay Yan ● now 3% ● now 50% ● now ●!now 6% · 13% ● Jul 25% ◆ now")
}

// What a cell has to begin with, going by the sentence below the table.
fn mark_for(screen: Driver) -> Text {
  if screen.shows("Under way") { return "pod" }
  if screen.shows("Already made") { return "✓seed" }
  if screen.shows("Not suggested") { return "·" }
  pollen = if screen.shows("with fresh pollen") { "●" } else { "◆" }
  warning = if screen.shows("despite") { "!" } else { " " }
  month = time.month_names.first_where(name => screen.shows("Suggested from 1 {name}")) else "now"
  "{pollen}{warning}{month[..3]}"
}

test "every cell is in its seed parent's row, and agrees with the sentence below the table" {
  var screen = Driver.new()
  screen.app.today = day(each("2027-01-08", "2027-04-09", "2026-11-30"))
  collection = screen.app.book.collection
  screen.press("")
  for seed in collection.seed_parents {
    for pollen in collection.pollen_parents {
      expect screen.shows("╭ {collection.cross_name(Cross { seed, pollen })} ─")
      expect screen.highlighted.trim().starts_with(mark_for(screen))
      expect screen.text.lines().any(line => {
        line.starts_with(collection.name(seed)) and line.contains(screen.highlighted.trim())
      })

      screen.press("l")
    }

    screen.press("[[j")
  }
}

test "the selection stops at the edges, and the table scrolls to it" {
  var screen = Driver.new()
  screen.press("hk")
  expect selected(screen) == "Mandai Pink × Mandai Pink" and screen.highlighted == "● now 50%"
  screen.press("]]]jjjj")
  expect selected(screen) == "Ple. teres × V. sanderiana" and screen.highlighted.trim() == "◆ Mar"
}

test "n goes round the row's suggested crosses, and r to the reverse cross" {
  var screen = Driver.new()
  screen.press("jjjjjn")
  expect selected(screen) == "V. dearei × Pda. Tan Chay Yan"
  screen.press("n")
  expect selected(screen) == "V. dearei × Ple. Miss Joaquim"
  screen.press("nnr")
  expect selected(screen) == "Pda. Tan Chay Yan × V. dearei"
}

test "an empty table says how to begin, and a plant with no months has no suggestions" {
  io.make_folders("new")
  var screen = Driver.new("new")
  expect screen.shows("Press a to add one.")
  screen.press("aFirst\rn")
  expect selected(screen) == "First × First" and screen.shows("No cross is suggested")
}

test "the selected cross shows its ancestry, kinship, forebears, seasons and attempts" {
  var screen = Driver.new()
  screen.press("jlll")
  expect screen.shows(
    each(
      "Pda. Tan Chay Yan × Ple. Miss Joaquim",
      "Suggested now, with fresh pollen, despite 1 failure.",
      "3/8 37.5% Papilionanthe teres",
      "1/4 25% Papilionanthe hookeriana seed ● ● · · · · ● ● · · · ·",
      "1/4 25% Vanda dearei",
      "1/8 12.5% Vanda insignis",
      "Kinship 6.3%: relatives",
      "Shared forebears: Ple. teres",
      "Attempts: 2026-07-12 failed",
    )
  )
}

test "the advice says which pollen to use, or what stands in the way" {
  (keys, sentence) = each(
    ("jjjj]]", "Suggested from 1 March, with pollen stored on 2026-10-10 (38 days to spare)."),
    ("jllll", "their flowering doesn't overlap, and no pollen is stored."),
    ("]", "the stored pollen is past its keeping time."),
    ("jj", "Under way"),
    ("jjj]", "Already made"),
  )

  var screen = Driver.new()
  screen.press(keys)
  expect screen.shows(sentence)
}

test "Enter opens the full report, and Esc goes back to the table" {
  var screen = Driver.new()
  screen.press("\r")
  expect screen.shows("Mandai Pink, Ple. Miss Joaquim, Ple. teres, Ple. hookeriana")
  expect screen.shows("1/2 50% unknown parentage") and not screen.shows("seed parent ↓")
  screen.press("\x1b")
  expect screen.shows("seed parent ↓")
}

test "/ goes to a cross by its parents' names, if they're in the table" {
  var screen = Driver.new()
  screen.go_to("dear", "tan")
  screen.go_to("", "sander")
  expect selected(screen) == "V. dearei × V. sanderiana"
  screen.press("/insig\r")
  expect screen.shows("You don't grow V. insignis.")
  screen.fill([(:seed, "mandai"), (:pollen, "insig")])
  expect screen.shows("You have no pollen from V. insignis.")
  expect selected(screen) == "V. dearei × V. sanderiana"
}

test "a friend's plant is a pollen parent only" {
  var screen = Driver.new()
  screen.press("3a")
  screen.fill([(:donor, "insig"), (:keeping_days, "30")])
  screen.go_to("", "insig")
  screen.press("r")
  expect selected(screen) == "Mandai Pink × V. insignis" and screen.highlighted.trim() == "◆ now"
  expect screen.shows("can't carry a pod")
}

test "a short screen keeps the table, and leaves the details to the report" {
  var screen = Driver.new(size: (60, 16))
  expect screen.highlighted == "● now 50%" and not screen.shows("Kinship")
  screen.press("\r")
  expect screen.shows("Kinship 50%")
}

test "a screenful each way leads back to the start" {
  var screen = Driver.new(size: (80, 20))
  screen.press("]{page_down}")
  expect selected(screen) == "Ple. Miss Joaquim × V. dearei"
  screen.press("[{page_up}")
  expect selected(screen) == "Mandai Pink × Mandai Pink"
}

test "adding a plant doesn't change which cross is selected" {
  var screen = Driver.new()
  screen.press("jaAda\r")
  expect selected(screen) == "Pda. Tan Chay Yan × Mandai Pink"
}

test "a parent with no flowering months is given as the reason, the seed parent first" {
  var screen = Driver.new()
  screen.add_plant("Newcomer", [(:species, "Vanda coerulea")])
  screen.go_to("mandai", "newcomer")
  expect screen.shows(
    "Not suggested: the pollen parent has no flowering months on record, and no │ "
      + "│ pollen is stored."
  )
  screen.go_to("newcomer", "newcomer")
  expect screen.shows("Not suggested: the seed parent has no flowering months on record.")
}

test "m marks a cross or unmarks it, apart from its reverse, and that's saved and undone" {
  var screen = Driver.new()
  expect saved_records().wanted.is_empty()
  screen.press("lm")
  expect screen.highlighted == "● now★ 3%" and saved_records().wanted == [cross(9, 7)]
  expect Driver.new().shows("Mandai Pink ● now 50% ● now★ 3% ● now 13%")
  screen.press("r")
  expect screen.highlighted == "● now  3%"
  screen.press("mrm")
  expect screen.highlighted == "● now  3%" and saved_records().wanted == [cross(7, 9)]

  screen.press("jjju")
  expect selected(screen) == "Mandai Pink × Pda. Tan Chay Yan" and screen.highlighted.contains("★")
  screen.press("uu")
  expect saved_records().wanted.is_empty()
}

test "any cross can be marked, whatever its cell says" {
  (keys, cell) = each(("jj", "pod★13%"), ("jjj]", "✓seed★"), ("]", "·    ★"))
  var screen = Driver.new()
  screen.press("{keys}m")
  expect screen.highlighted.trim() == cell
}

test "a mark that can't be saved isn't shown" {
  var screen = Driver.new()
  Fs.free_bytes = 0
  screen.press("m")
  expect screen.shows("Not saved") and screen.highlighted == "● now 50%"
}

test "a cell with no chance shows when collected pollen could be used, but isn't suggested" {
  var screen = Driver.new()
  screen.go_to("V. dearei", "Ple. hookeriana")
  screen.set_figure("Ple. hookeriana", "61")
  expect screen.highlighted.trim() == "·" and screen.shows("Pollen that keeps 62 days would do.")

  screen.set_figure("Ple. hookeriana", "90")
  window = "Collect pollen from 2027-04-02 to 2027-04-30, for use on 2027-07-01."
  expect screen.highlighted.trim() == "○ Jul" and not screen.shows("would do")
  expect screen.shows("Not suggested") and screen.shows(window) and screen.shows("Attempts: none")
  screen.press("\r")
  expect screen.shows("Not suggested") and screen.shows(window)

  screen.press("\x1b")
  for _ in 0..7 {
    screen.press("n")
    expect selected(screen) != "V. dearei × Ple. hookeriana" and screen.shows("Suggested")
  }
}

test "a suggested cross keeps its cell, and its summary says if collecting would be sooner" {
  (figure, window) = each(
    ("", none),
    ("28", none),
    ("29", some("on 2027-01-31")),
    ("90", some("from 2027-01-08 to 2027-01-31")),
  )

  var screen = Driver.new()
  screen.go_to("Ple. teres", "Mandai Pink")
  screen.set_figure("Mandai Pink", figure)
  expect screen.highlighted == "● May 13%" and screen.shows("Suggested from 1 May, with fresh")
  expect not screen.shows("would do")
  expect match window {
    some(days) => screen.shows("Collect pollen {days}, for use on 2027-03-01.")
    none => not screen.shows("Collect")
  }
}

test "a plant's figure isn't guessed from its old packet" {
  var screen = Driver.new()
  screen.go_to("Mandai Pink", "V. dearei")
  expect screen.highlighted.trim() == "·" and screen.shows("Pollen that keeps 32 days would do.")
}

test "on a narrow screen, the window crowds nothing out of the summary" {
  var screen = Driver.new(size: (60, 24))
  screen.go_to("V. dearei", "Mandai Pink")
  screen.set_figure("Mandai Pink", "31")
  expect screen.shows(each("Not suggested", "2027-07-01.", "25% unknown", "Attempts: none"))
}
