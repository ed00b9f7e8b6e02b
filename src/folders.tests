// Sets up collections' folders on a fake disk, and reads back what the program wrote there.
import io
import json
import system { FakeDisk }
import ./collection { Collection }
import ./fixtures { day, sample_json }
import ./labels
import ./plant { Plant }
import ./readers { CalendarEvent, calendar_day, lists_checks, read_events }
import ./records { Records }

// The sample collection is in the folder "sample".
pub fn sample_disk() -> FakeDisk {
  var disk = FakeDisk.new()
  disk.files["sample/collection.json"] = copy sample_json
  disk
}

// Replaces the sample folder's records, as an editor would.
pub fn save_records(records: Records) { io.save("sample/collection.json", json.encode(records)) }

// Reads the sample folder's records without opening it, which would rewrite its calendar.
pub fn saved_records() -> Records {
  json.decode_saved<Records>(io.read("sample/collection.json"))
}

pub fn saved_events() -> List<CalendarEvent> { read_events(io.read_text("sample/pods.ics")) }

pub fn event_days() -> List<Text> { saved_events().map(event => event.day) }

pub fn event_uids() -> List<Text> { saved_events().map(event => event.uid) }

// The UID and the day of each event that isn't a pod's.
pub fn planned_events() -> List<Text> {
  saved_events()
    .filter(event => not event.uid.contains("pod"))
    .map(event => "{event.uid} {event.day}")
}

// This takes today to be 8 January 2027.
pub fn is_calendar_current() -> Bool {
  steps = Collection.of(saved_records()).plan(day("2027-01-08")).filter_map(entry => {
    date = calendar_day(try entry.step.first_day())
    "orchid-cross-{entry.cross.seed}-{entry.cross.pollen} {date}"
  })

  lists_checks(saved_events(), saved_records().pods) and planned_events() == steps
}

// The markup that follows one label's title, in a folder's labels.html.
pub fn saved_label(title: Str, folder: Path = "sample") -> Text? {
  page = io.read_text("{folder}/labels.html")
  (try page.cut_text("<h2>{title}</h2>").1).cut_text("</article>").0
}

pub fn label_ancestry(title: Str, folder: Path = "sample") -> Text? {
  label = try saved_label(title, folder)
  (try label.cut_text("'ancestry'>").1).cut_text("</p>").0
}

pub fn are_labels_current() -> Bool {
  io.read_text("sample/labels.html") == labels.render(Collection.of(saved_records())).text()
}

// Makes the folder "new", with just these plants in it.
pub fn save_plants(plants: List<Plant>) {
  io.make_folders("new")
  io.save("new/collection.json", json.encode(Records { plants }))
}
