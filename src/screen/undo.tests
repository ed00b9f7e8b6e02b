// Undo puts back the records, and the selection with them.
import ../fixtures { sample }
import ../folders { are_labels_current, is_calendar_current, sample_disk, saved_records }
import ../pod
import ./app { App }
import ./driver { Driver }
import ./keys { clear, down, escape }
import ./steps { Step, aim_at, take_step }

with Fs, Disk, FileInfo, FileControl = sample_disk()

test "a plant is still selected when its new name is undone" {
  var screen = Driver.new()
  screen.press("2e{clear}Zed\rud")
  expect screen.shows("Delete Mandai Pink?")
}

test "a slip of the finger is undone, and the right outcome goes on the same pod" {
  var screen = Driver.new()
  screen.press("4guf")
  expect screen.shows("Saved pod 3.") and screen.shows("Mandai Pink pollinated 2027-01-16")
}

type Steps = List<Step> where it.size <= 40
type FewSteps = List<Step> where it.size <= 8

test "after any keys, what's shown is what's saved, and undo leads back to the start" (
  steps: Steps,
) {
  var screen = Driver.new()
  for step in steps {
    take_step(edit screen, step)
    expect saved_records() == screen.app.collection().records
    expect is_calendar_current() and are_labels_current()
  }

  screen.press(escape + "u".repeat(2 * steps.size))
  expect screen.app.collection().records == sample().records
}

// The records that the next key would be about, on the page that's open.
fn selection(app: App) -> Text {
  collection = app.collection()
  match app.page {
    :plants => "{collection.by_name.get(app.plant_row).map(id => "{id}") else ""}"
    :pollen => "{collection.records.packets.get(app.pollen_row).map(packet => "{packet}") else ""}"
    :pods => "{collection.pods_by_need.get(app.pod_row).map(pod => "{pod.number}") else ""}"
    :plan => "{collection.plan(app.today).get(app.plan_row).map(entry => "{entry.cross}") else ""}"
    :crosses | :help => "{app.grid.selection(collection).map(cross => "{cross}") else ""}"
  }
}

// Each of these corrects or deletes the selected record, or in the table adds a plant.
table Slip      | keys: Str {
  add_plant     | "1aAda\r"
  rename_plant  | "2e{clear}Zed\r"
  delete_plant  | "2d\r"
  change_pollen | "3e"
  delete_pollen | "3d\r"
  set_pod       | "4s"
  harvest_pod   | "4g"
  fail_pod      | "4f"
  delete_pod    | "4d\r"
  mark          | "1m"
  unmark        | "5d"
}

test "undo goes back to the record that was selected, and a new plant leaves the cross alone" (
  steps: FewSteps,
  slip: Slip,
  rows_down: u8,
) {
  var screen = Driver.new()
  for step in steps { take_step(edit screen, step) }
  screen.press("{escape}{escape}{slip.keys[..1]}{down.repeat(Int(rows_down % 10))}")
  (records, selected) = (saved_records(), selection(screen.app))

  screen.press(slip.keys)
  if slip is :change_pollen { aim_at(edit screen, :keeping_days, "9\r") }
  if slip is :add_plant { expect selection(screen.app) == selected }

  // A slip that was refused leaves nothing of its own to undo.
  if saved_records() != records { screen.press("u") }
  expect selection(screen.app) == selected
}
