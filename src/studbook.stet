// The collection, and the folder that it's kept in. A change takes effect only once it's saved.
import file_details
import io
import json
import time { Date }
import ./collection { Collection }
import ./export { Export }
import ./records { Change, Records, is_change }
import ./refusal { Refusal }

// A change that can be undone, and the records as they were before it.
type Step { before: Records, change: Change }

// Why an export is behind the records.
pub data Problem { export: Export, reason: Text }

// The screen copies its state for each key, so the large values are shared.
pub type Studbook {
  folder: Path,
  pub readonly collection: Frozen<Collection>,
  earlier: List<Frozen<Step>> = [],
  pub readonly problems: List<Problem>,
}
  // No method, now or later, shows her records that it didn't save in this folder.
  claim every method { @folder == old @folder }
  claim every method {
    @collection.records == old @collection.records
      or (last save(to, saved) returned _ and to == @folder and saved == @collection.records)
  }

  // Nor does one leave the calendar or the labels behind the records without noting it.
  claim every method {
    (@collection.records == old @collection.records and @problems == old @problems)
      or (last write_all(to, shown, _, _) returned problems
        and to == @folder
        and shown.records == @collection.records
        and problems == @problems)
  }

fn records_file(folder: Path) -> Path { "{folder}/collection.json" }

// The caller has to hold the folder's lock for as long as it uses the result.
pub fn Studbook.open(folder: Path, today: Date) -> Studbook {
  // Only a missing file counts as an empty collection.
  claim if succeeds {
    result.folder == folder
      and last read_records(from) returned found
      and from == folder
      and result.collection.records == (found else Records {})
  }

  claim if succeeds {
    last write_all(to, shown, as_of, _) returned problems
      and to == folder
      and as_of == today
      and shown.records == result.collection.records
      and problems == result.problems
  }

  // A file that can't be read is left alone, and so are the files that were made from it.
  claim before io.save(_, _, _) { read_records(folder) returned _ }
  claim if fails { io.save never called }
  claim save never called

  // Without the records, nothing is saved over a file unless it holds those very bytes.
  claim before io.save(path, bytes, _) {
    (any read_records(from) returned found { from == folder and found is not none })
      or is_harmless_save(path, bytes)
  }

  now = Clock.now()
  saved = read_records(folder)
  is_missing = saved is none
  collection = Collection.of(saved else Records {})
  if is_missing { check_safe_to_start_empty(folder, collection, today, now) }

  // The last run may have stopped between its files, or she may have edited the records.
  problems = write_all(folder, collection, today, now)
  Studbook { folder, collection: Frozen.of(collection), problems }
}

// The file has been read and holds these bytes, or has been found not to be a plain file.
spec fn is_harmless_save(path: Path, bytes: [u8]) -> Bool {
  (any io.read(from, _) returned held { from == path and held == bytes })
    or (any file_details.metadata(of, _) returned found { of == path and found?.kind != :file })
}

// A collection has no records file until its first change, but it does have its exports. If those
// aren't an empty collection's, the records have gone, and the exports may be all that's left.
fn check_safe_to_start_empty(folder: Path, empty: Collection, today: Date, now: Moment) {
  claim if succeeds {
    every export: Export {
      is_harmless_save(export.path(folder), export.render(empty, today, now).bytes)
    }
  }

  for export in Export.all {
    if would_lose(export.path(folder), export.render(empty, today, now)) {
      fail Refusal {
        reason: "it's missing. Put it back, or move labels.html and pods.ics away to start afresh.",
      }
    }
  }
}

// Whether saving this might destroy what's there. A save refuses anything but a plain file.
fn would_lose(path: Path, contents: Str) -> Bool {
  claim result or is_harmless_save(path, contents.bytes)

  {
    file_details.metadata(path, follow: false)?.kind == :file and io.read(path) != contents.bytes
  } catch io.Error(_) {
    true
  }
}

// Returns none if there's no file.
fn read_records(folder: Path) -> Records? {
  claim if succeeds {
    (io.read failed io.Error { reason: :missing, .. } and result is none)
      or any io.read(path, _) returned bytes {
        path == records_file(folder)
          and json.decode_saved<Records>(bytes) returns found
          and found == result
      }
  }

  saved = io.read(records_file(folder)) catch io.Error { reason: :missing, .. } { return none }
  json.decode_saved<Records>(saved) catch e {
    // The error's own text hides a misspelled field's name, which she needs to mend the file.
    fail Refusal { reason: if e.path.is_empty() { "{e}" } else { "{e.path}: {e.reason}" } }
  }
}

// The folder's lock doesn't keep out an editor, a restored backup or a sync from another computer.
fn check_unchanged(folder: Path, shown: Records) {
  claim read_records(folder) called
  claim succeeds
    == (last read_records(from) returned found
      and from == folder
      and (found is none or found == shown))

  on_disk = read_records(folder) catch e {
    fail Refusal { reason: "Not saved: collection.json can't be read any more: {e}" }
  }

  if on_disk is some(records) and records != shown {
    fail Refusal { reason: "Not saved: collection.json has changed. Quit and open it again." }
  }
}

fn save(folder: Path, records: Records) {
  claim if succeeds {
    any io.save(path, bytes, durable) returned _ {
      path == records_file(folder) and bytes == file_text(records).bytes and durable
    }
  }

  claim io.save.calls.size <= 1

  write(records_file(folder), file_text(records))
}

fn file_text(records: Records) -> Text {
  // This takes a season to be what it prints, so that the file reads back is only tested.
  claim json.means_as_saved(result, records)

  json.pretty(json.encode(records)) + "\n"
}

// Returns what went wrong. It doesn't fail, since a file that can't be written mustn't keep her
// from her records, or from the other file.
fn write_all(folder: Path, collection: Collection, today: Date, now: Moment) -> List<Problem> {
  claim before io.save(path, _, _) {
    any export: Export { path == export.path(folder) }
  }

  claim before write_export(_, to, shown, as_of, _) {
    to == folder and shown.records == collection.records and as_of == today
  }

  claim every export: Export { write_export(export) called }
  claim every export: Export {
    (write_export(export) returned _) == not result.any(problem => problem.export == export)
  }

  var problems = List<Problem>()
  for export in Export.all {
    write_export(export, folder, collection, today, now) catch e {
      problems.push(Problem { export, reason: e.reason })
    }
  }

  problems
}

fn write_export(export: Export, folder: Path, collection: Collection, today: Date, now: Moment) {
  claim before io.save(path, _, _) { path == export.path(folder) }
  claim if succeeds {
    any io.save(path, bytes, durable) returned _ {
      path == export.path(folder)
        and bytes == export.render(collection, today, now).bytes
        and durable
    }
  }

  write(export.path(folder), export.render(collection, today, now))
}

fn write(path: Path, contents: Str) {
  io.save(path, contents) catch e { fail Refusal { reason: "Not saved: {e.unquoted()}" } }
}

// The records as they were before each change that can be undone.
spec fn Studbook.history(self) -> [Records] { @earlier.map(step => step.before) }

pub fn Studbook.apply(edit self, change: Change, today: Date) {
  claim before write_all(_, _, as_of, _) { as_of == today }
  claim if fails {
    Records.after failed _ or Collection.of failed _ or check_unchanged failed _ or io.save failed _
  }

  claim if succeeds {
    is_change(old @collection.records, change, @collection.records)
  }

  claim if succeeds { @history() == old @history() + [old @collection.records] }
  claim if fails {
    @collection.records == old @collection.records and @history() == old @history()
  }

  before = copy @collection.records
  @adopt(@collection.records_after(change), today)
  @earlier.push(Frozen.of(Step { before, change }))
}

// Returns the change that it undid.
pub fn Studbook.undo(edit self, today: Date) -> Change {
  claim before write_all(_, _, as_of, _) { as_of == today }
  claim if fails and not (old @history()).is_empty() {
    Collection.of failed _ or check_unchanged failed _ or io.save failed _
  }

  claim if succeeds { @history() + [@collection.records] == old @history() }
  claim if fails {
    @collection.records == old @collection.records and @history() == old @history()
  }

  step = @earlier.last() else fail Refusal { reason: "There's nothing to undo." }
  @adopt(step.before, today)
  _ = @earlier.pop()
  step.change
}

fn Studbook.adopt(edit self, records: Records, today: Date) {
  // No records that she hasn't seen are written over, and nor is a file that can't be read.
  claim before save(to, _) {
    last read_records(from) returned found
      and from == to
      and (found is none or found == old @collection.records)
  }

  claim if succeeds {
    save(records: records) returned _ and @collection.records == records
  }

  claim if fails { @collection.records == old @collection.records }
  claim if fails and save called { save(records: old @collection.records) called }

  checked = Collection.of(records)
  check_unchanged(@folder, @collection.records)
  save(@folder, records) catch e {
    // A save can fail after it has replaced the file, so put back what she still sees. If that
    // fails too, there's no more to do than to report the first failure.
    save(@folder, @collection.records) catch _ {}
    fail e
  }

  @problems = write_all(@folder, checked, today, Clock.now())
  @collection = Frozen.of(checked)
}

pub fn Studbook.write_exports(edit self, today: Date, now: Moment) {
  claim before write_all(_, _, as_of, _) { as_of == today }
  claim before io.save(path, _, _) {
    any export: Export { path == export.path(old @folder) }
  }

  claim last write_all returned problems and problems == @problems
  claim succeeds == @problems.is_empty()

  @problems = write_all(@folder, @collection.value, today, now)

  // She's told of the labels first.
  reasons = @problems.reversed().map(problem => problem.reason)
  if not reasons.is_empty() { fail Refusal { reason: reasons.join("\n") } }
}
