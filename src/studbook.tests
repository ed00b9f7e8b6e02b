import file_details
import sim
import system { FakeDisk }
import ./fixtures { attempt, bred, day, sample, wild }
import ./folders {
  are_labels_current, is_calendar_current, sample_disk, save_records, saved_events, saved_records,
}
import ./pod { PodNumber }
import ./readers { lists_checks }

with Fs, Disk, FileInfo, FileControl = sample_disk()

const today = Date { year: 2027, month: 1, day: 8 }

fn saved() -> Records { Studbook.open("sample", today).collection.records }

fn Studbook.is_behind(self, export: Export) -> Bool {
  @problems.any(problem => problem.export == export)
}

test "a change is saved, and so is undoing it" {
  var book = Studbook.open("sample", today)
  book.apply(:put_plant(wild(10, "A")), today)
  expect saved() == book.collection.records and saved().plants.size == 10
  _ = book.undo(today)
  expect saved() == book.collection.records and saved() == sample().records
  expect book.undo(today) fails Refusal { reason: "There's nothing to undo." }
}

test "a change that's refused, or can't be saved, changes nothing" {
  var book = Studbook.open("sample", today)
  expect book.apply(:put_plant(bred(1, 3, none)), today) fails Refusal { .. }
  Fs.free_bytes = 0
  expect book.apply(:put_plant(wild(10, "A")), today) fails Refusal { .. }
  expect saved() == book.collection.records and saved() == sample().records
}

test "every plant that was accepted outlasts a failing disk and a power cut" {
  var book = Studbook.open("sample", today)
  simulate(
    () => for number in 10..13 {
      book.apply(:put_plant(wild(number, "A")), today) catch Refusal(_) {}
    }
  )

  Disk.restart(Sim.below(9))
  found = saved()
  expect book.collection.records.plants.all(plant => found.plants.has(plant))
}

test "opening brings the calendar up to date with the records" {
  Fs.files["sample/pods.ics"] = copy "from before an edit by hand".bytes
  expect Studbook.open("sample", today).problems.is_empty() and is_calendar_current()
}

test "on a failing disk, a pod that was accepted is in the calendar unless a problem is noted" {
  var book = Studbook.open("sample", today)
  simulate(
    () => for number in 5..8 {
      book.apply(:add_pod(attempt(number, 1, 2, :pollinated)), today) catch Refusal(_) {}
    }
  )

  Disk.restart(Sim.below(9))
  expect book.is_behind(:calendar) or lists_checks(saved_events(), book.collection.records.pods)
}

test "after a power cut at any point in a change, opening mends the calendar and the labels" {
  var book = Studbook.open("sample", today)
  pod = attempt(5, 1, 2, :pollinated)
  Disk.power_loss_after = each(0..24)
  book.apply(:add_pod(pod), today) catch Refusal(_) {}
  Disk.restart(each(0..4))

  pods = Studbook.open("sample", today).collection.records.pods
  expect pods == sample().records.pods or pods == sample().records.pods + [pod]
  expect is_calendar_current() and are_labels_current()
}

test "any records read back from their file as they were" (records: Records) {
  save("sample", records)
  expect read_records("sample") == records
}

test "a file that she may not read isn't taken for an empty collection" {
  Fs.denied = ["sample/collection.json"]
  expect Studbook.open("sample", today) fails io.Error { reason: :denied, .. }
  expect Fs.files.keys() == ["sample/collection.json"]
}

test "whichever step of a deletion fails, the files hold what she sees, or a problem is noted" {
  var book = Studbook.open("sample", today)
  Fs.failing_changes = [each(0..18)]
  book.apply(:remove_pod(PodNumber(4)), today) catch Refusal(_) {}
  Disk.restart(each(0..4))
  expect saved_records() == book.collection.records
  expect book.is_behind(:calendar) or is_calendar_current()
  expect book.is_behind(:labels) or are_labels_current()
}

test "a change doesn't wipe out a plant that was put in the file while it was open" {
  var book = Studbook.open("sample", today)
  theirs = sample().records.after(:put_plant(wild(10, "A")))
  save_records(theirs)
  expect book.apply(:remove_pod(PodNumber(4)), today) fails Refusal { .. }
  expect saved_records() == theirs and book.collection.records == sample().records
}

test "a file that became unreadable while it was open is left alone" {
  var book = Studbook.open("sample", today)
  book.apply(:remove_pod(PodNumber(4)), today)
  io.save("sample/collection.json", `{"plants": [ half edited`)
  expect book.undo(today) fails Refusal { .. }
  expect io.read_text("sample/collection.json") == `{"plants": [ half edited`
}

test "a file that was only laid out afresh, or was deleted, doesn't stop a change" {
  var book = Studbook.open("sample", today)
  io.remove("sample/collection.json")
  if each(true, false) { save_records(sample().records) }

  book.apply(:put_plant(wild(10, "A")), today)
  expect saved_records() == sample().records.after(:put_plant(wild(10, "A")))
}

test "a calendar or labels file that's a link to the records doesn't overwrite them" {
  link: Path = if each(true, false) { "sample/pods.ics" } else { "sample/labels.html" }
  file_details.make_symlink("collection.json", link)
  var book = Studbook.open("sample", today)
  expect saved_records() == sample().records
  expect book.write_exports(today, Clock.now()) fails Refusal { .. }
  expect saved_records() == sample().records
}

test "if the write-back fails too, the file is whole, and isn't changed again unseen" {
  var book = Studbook.open("sample", today)
  change = Change.remove_pod(PodNumber(4))
  Fs.failing_changes = [each(0..6), each(0..6)]
  book.apply(change, today) catch Refusal(_) {}
  Fs.failing_changes = []

  found = saved_records()
  expect found == sample().records or found == sample().records.after(change)
  if found == book.collection.records {
    book.apply(:remove_pod(PodNumber(3)), today)
  } else {
    expect book.apply(:remove_pod(PodNumber(3)), today) fails Refusal { .. }
  }
}

table Leftover | is_at_risk: Bool {
  nothing      | false
  of_no_plants | false
  folder       | false
  link         | false
  of_sample    | true
  annotated    | true
  cut_short    | true
  not_text     | true
  unreadable   | true
}

// Puts this in the folder "left", given what the sample and an empty collection have written.
fn leave(leftover: Leftover, name: Str) {
  (path, of_sample, of_no_plants) = ("left/{name}", io.read("sample/{name}"), io.read("new/{name}"))
  match leftover {
    :nothing => {}
    :of_no_plants => Fs.files[path] = of_no_plants
    :folder => io.make_folders("left/{name}")
    :link => {
      io.save("left/elsewhere", "her own")
      file_details.make_symlink("elsewhere", "left/{name}")
    }
    :of_sample | :unreadable => Fs.files[path] = of_sample
    :annotated => Fs.files[path] = concat([of_no_plants, "water on Fridays"])
    :cut_short => Fs.files[path] = of_sample[..40]
    :not_text => Fs.files[path] = [0xff, 0xfe]
  }

  if leftover is :unreadable { Fs.denied.push(path) }
}

test "without its records, a folder opens just if that loses nothing, and keeps all it held" {
  for folder in ["new", "left"] { io.make_folders("./{folder}") }
  _ = (Studbook.open("sample", today), Studbook.open("new", today))
  (labels, calendar) = (each(Leftover.all), each(Leftover.all))
  leave(labels, "labels.html")
  leave(calendar, "pods.ics")

  before = copy Fs.files
  if labels.is_at_risk or calendar.is_at_risk {
    expect Studbook.open("left", today) fails Refusal { .. }
    expect Fs.files == before
  } else {
    expect Studbook.open("left", today).collection.records == Records {}
    expect before.all((path, bytes) => Fs.files.get(path) == bytes)
  }
}

// An empty collection is known by these exact bytes, so don't write them afresh to pass the test.
const empty_labels: [u8] = embed "../test/empty/labels.html"
const empty_calendar: [u8] = embed "../test/empty/pods.ics"

test "an empty collection that an earlier version wrote opens on any day, and stays as it was" {
  expect (empty_labels.size, empty_calendar.size) == (491, 82)
  io.make_folders("empty")
  io.save("empty/labels.html", empty_labels)
  io.save("empty/pods.ics", empty_calendar)

  before = copy Fs.files
  date = day(each("2027-01-08", "1999-12-31", "2028-02-29", "9999-12-31"))
  expect Studbook.open("empty", date).collection.records == Records {} and Fs.files == before
}
