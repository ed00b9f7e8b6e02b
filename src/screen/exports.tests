// The calendar and the labels follow the records, or the screen says that they're behind.
import io
import ../fixtures { day, sample }
import ../folders {
  are_labels_current, event_days, event_uids, is_calendar_current, label_ancestry, planned_events,
  sample_disk, saved_events, saved_label, saved_records,
}
import ../pod { Pod }
import ./driver { Driver }
import ./keys { clear, down, escape }
import ./steps { Step, take_step }

with Fs, Disk, FileInfo, FileControl = sample_disk()

test "a pollination reaches the calendar at once, and undo takes it out" {
  var screen = Driver.new()
  screen.press("wp\r")
  expect io.read_text("sample/pods.ics").contains("Pod 5 on Mandai Pink: has it set?")
  screen.press("u")
  expect not io.read_text("sample/pods.ics").contains("Pod 5")
}

test "a correction reaches the labels at once, and undo takes it out" {
  var screen = Driver.new()
  if each(true, false) { screen.press("w") }
  screen.press("2e")
  screen.fill([(:pollen, "V. sanderiana")])
  expect label_ancestry("Mandai Pink")
    == "1/2 Vanda sanderiana, 1/4 Papilionanthe hookeriana, 1/4 Papilionanthe teres"
  expect label_ancestry("Pod 4")
    == "5/8 Papilionanthe hookeriana, 1/4 Vanda sanderiana, 1/8 Papilionanthe teres"
  screen.press("u")
  expect label_ancestry("Mandai Pink")
    == "1/4 Papilionanthe hookeriana, 1/4 Papilionanthe teres, 1/2 unknown parentage"
}

test "a corrected pod's events move, and keep their ids" {
  var screen = Driver.new()
  ids = event_uids()
  screen.press("4{down}e")
  screen.fill([(:seed, "Ple. teres"), (:pollen, "Ple. Miss Joaquim"), (:pollinated, "2027-01-03")])
  expect screen.shows("Saved pod 4.") and event_uids() == ids
  expect event_days() == ["20270104", "20270117", "20270503"]
  screen.press("u")
  expect event_uids() == ids
  expect event_days() == ["20270104", "20270116", "20270502"]
}

test "a mark leaves the labels alone, and its event keeps its UID when its plants are renamed" {
  var screen = Driver.new()
  labels = io.read_text("sample/labels.html")
  screen.press("m")
  expect io.read_text("sample/labels.html") == labels
  screen.press("2e{clear}Zed\r")
  expect planned_events() == ["orchid-cross-9-9 20270108"]
  expect io.read_text("sample/pods.ics").contains("SUMMARY:Pollinate Zed × Zed")
}

test "the calendar is as of the day that it's written, and not of the day that it was opened" {
  var screen = Driver.new()
  screen.press("m2aZed\r")
  screen.app.today = day("2027-01-20")
  screen.press(each("w", "u", "aAda\r"))
  expect planned_events() == ["orchid-cross-9-9 20270120"]
}

test "a new plant's cross doesn't take over the UID of a deleted plant's" {
  var screen = Driver.new()
  screen.add_plant("First", [(:months, "Jan")])
  screen.mark("First", "Mandai Pink")
  expect planned_events() == ["orchid-cross-10-9 20270108"]
  screen.press("d2d\r")
  expect saved_records().plants == sample().records.plants

  screen = Driver.new()
  screen.add_plant("Second", [(:months, "Jan")])
  screen.mark("Second", "Mandai Pink")
  expect planned_events() == ["orchid-cross-11-9 20270108"]
}

test "w says so if the labels can't be written" {
  var screen = Driver.new()
  Fs.free_bytes = 0
  screen.press("w")
  expect screen.shows("Not saved") and not screen.shows("Wrote")
}

test "a calendar that can't be written stops no change, and every page says so until it can" {
  var screen = Driver.new()
  io.remove("sample/pods.ics")
  io.make_folders("sample/pods.ics")
  screen.press("p\r")
  expect screen.shows("Saved pod 5.") and screen.shows("pods.ics is out of date")
  screen.press(each("1", "2", "3", "4", "5", "?"))
  expect screen.shows("pods.ics is out of date") and Driver.new().shows("pods.ics is out of date")
  screen.press("w")
  expect screen.shows("Not saved") and screen.shows("pods.ics is out of date")
  expect io.exists("sample/labels.html")

  io.remove("sample/pods.ics")
  screen.press("w")
  expect not screen.shows("out of date") and is_calendar_current()
}

test "labels that can't be written stop no change, and every page says so until they can" {
  io.make_folders("sample/labels.html")
  var screen = Driver.new()
  expect screen.shows("The labels are out of date")
  screen.press("4g")
  expect saved_records().pods[2].status is :gave_seed
  events = saved_events()
  expect events.size == 2 and events.all(event => event.summary.starts_with("Pod 4 "))
  screen.press(each("1", "2", "3", "4", "5", "?"))
  expect screen.shows("The labels are out of date") and not screen.shows("pods.ics is out of date")

  io.remove("sample/labels.html")
  screen.press("w")
  expect label_ancestry("Pod 3") == "1/2 Vanda dearei, 1/2 Vanda sanderiana"
  expect not screen.shows("out of date")
}

test "if both files are behind, she's told of both, until each has been written" {
  io.make_folders("sample/labels.html")
  io.make_folders("sample/pods.ics")
  var screen = Driver.new()
  screen.press(each("", "w", "p\r", "p", "\r", "2", "2e", "3", "4", "?"))
  expect screen.shows("The labels are out of date") and screen.shows("pods.ics is out of date")

  are_labels_mended = each(true, false)
  io.remove(if are_labels_mended { "sample/labels.html" } else { "sample/pods.ics" })
  screen.press("{escape}4s")
  expect screen.shows("The labels are out of date") == not are_labels_mended
  expect screen.shows("pods.ics is out of date") == are_labels_mended
}

type Happening = press(Step) | reopen | lock_labels | lock_calendar | unlock
type Happenings = List<Happening> where it.size <= 20

test "whatever happens, each file matches the records, or the screen says that it doesn't" (
  happenings: Happenings,
) {
  var screen = Driver.new()
  for happening in happenings {
    match happening {
      :press(step) => take_step(edit screen, step)
      :reopen => screen = Driver.new()
      :lock_labels => Fs.denied.push("sample/labels.html")
      :lock_calendar => Fs.denied.push("sample/pods.ics")
      :unlock => Fs.denied = []
    }

    locked = replace(edit Fs.denied, [])
    expect screen.shows("The labels are out of date") or are_labels_current()
    expect screen.shows("pods.ics is out of date") or is_calendar_current()
    Fs.denied = locked
  }
}

test "a label ends with its plant's flowering months, if it has any, or its pod's date" {
  (title, ending) = each(
    ("Mandai Pink", "<p>Flowers May, Nov-Jan</p>"),
    ("Ple. Miss Joaquim", "<p>Flowers all year</p>"),
    ("Pod 2", "<p>Pollinated 2026-08-02</p>"),
    ("Zed", "<p>unknown × unknown</p><p class='ancestry'>1 unknown parentage</p><p></p>"),
  )

  var screen = Driver.new()
  screen.add_plant("Zed")
  expect saved_label(title) is some(label) and label.ends_with(ending)
}
