// The collection, and the folder that it's kept in. A change takes effect only once it's saved.
import io
import json
import ./calendar
import ./collection { Collection }
import ./labels
import ./records { Change, Records, Refusal }

// The screen copies its state for each key, so the large values are shared.
pub type Studbook {
  folder: Path,
  pub readonly collection: Frozen<Collection>,
  earlier: List<Frozen<Records>> = [],
  // Why pods.ics is behind the records, if it is.
  pub readonly calendar_problem: Refusal?,
}

// The caller has to hold the folder's lock for as long as it uses the result.
pub fn Studbook.open(folder: Path) -> Studbook {
  collection = Collection.of(load(folder))

  // The last run may have stopped between its two files, or she may have edited the records.
  calendar_problem = write_calendar(folder, collection, Clock.now())
  Studbook { folder, collection: Frozen.of(collection), calendar_problem }
}

fn load(folder: Path) -> Records {
  saved = io.read("{folder}/collection.json") catch io.Error { reason: :missing, .. } {
    return Records {}
  }

  json.decode_saved<Records>(saved) catch e {
    // The error's own text hides a misspelled field's name, which she needs to mend the file.
    fail Refusal { reason: if e.path.is_empty() { "{e}" } else { "{e.path}: {e.reason}" } }
  }
}

fn save(folder: Path, records: Records) {
  claim if succeeds { io.save returned _ }

  write(folder, "collection.json", json.pretty(json.encode(records)) + "\n")
}

// Returns what went wrong, if anything. It doesn't fail, since a calendar that can't be written
// mustn't keep her from her records.
fn write_calendar(folder: Path, collection: Collection, now: Moment) -> Refusal? {
  write(folder, "pods.ics", calendar.render(collection, now)) catch e { return e }
  none
}

fn write(folder: Path, name: Str, contents: Str) {
  io.save("{folder}/{name}", contents) catch e {
    fail Refusal { reason: "Not saved: {e.unquoted()}" }
  }
}

pub fn Studbook.apply(edit self, change: Change) {
  before = copy @collection.records
  @adopt(before.after(change))
  @earlier.push(Frozen.of(before))
}

pub fn Studbook.undo(edit self) {
  before = @earlier.last() else fail Refusal { reason: "There's nothing to undo." }
  @adopt(copy before.value)
  _ = @earlier.pop()
}

fn Studbook.adopt(edit self, records: Records) {
  claim if succeeds {
    save(records: records) returned _ and @collection.records == records
  }

  claim if fails { @collection.records == old @collection.records }

  checked = Collection.of(records)
  save(@folder, records)
  @calendar_problem = write_calendar(@folder, checked, Clock.now())
  @collection = Frozen.of(checked)
}

pub fn Studbook.write_exports(edit self, now: Moment) {
  @calendar_problem = write_calendar(@folder, @collection.value, now)
  write(@folder, "labels.html", labels.render(@collection.value).text())
  if @calendar_problem is some(problem) { fail problem }
}
