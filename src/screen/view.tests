import io
import ../fixtures { bred, sample, wild }
import ../folders {
  are_labels_current, is_calendar_current, label_ancestry, sample_disk, save_plants, saved_events,
  saved_records,
}
import ../plant { Plant }
import ../readers { read_fraction }
import ../records { Records }
import ./app { App }
import ./driver { Driver, Field }
import ./keys { clear, down, escape, page_down }
import ./wording

with Fs, Disk, FileInfo, FileControl = sample_disk()

test "the help fits on one screen" {
  var screen = Driver.new()
  screen.press("?")
  expect screen.shows("suggested, with fresh pollen") and screen.shows("(pods.ics)")
  expect screen.shows("○ Mar") and screen.shows("m mark or unmark") and screen.shows("d unmarks")
}

test "every page's name, the pods to check and the date fit on the top row" {
  expect Driver.new().shows("4 Pods 5 Plan ? Help 1 pod to check 2027-01-08")
}

test "every page and form can be drawn at any size" (columns: u8, rows: u8) {
  var screen = Driver.new(size: (Int(columns), Int(rows) / 4))
  for keys in ["5", "1]m", page_down, "\r", "\rp", "{escape}2", "e", "{escape}3", "4", "5", "?"] {
    screen.press(keys)
  }

  expect screen.app.page is :help
}

// Random keys would seldom fill in a form, so some steps are whole phrases.
table Step       | keys: Str {
  crosses        | "{escape}1"
  plants         | "{escape}2"
  pollen         | "{escape}3"
  pods           | "{escape}4"
  plan           | "{escape}5"
  down           | down
  right          | "]"
  enter          | "\r"
  reverse_cross  | "r"
  next           | "n"
  mark           | "m"
  pollinate      | "p\r"
  store          | "s"
  fail_pod       | "f"
  raise_seedling | "grSeedling\r"
  reparent       | "e"
  stop_growing   | "e"
  set_figure     | "{escape}2e"
  delete         | "d\r"
  undo           | "u"
  ask_to_delete  | "d"
  open_form      | "e"
  write          | "w"
}

fn Driver.take_step(edit self, step: Step) {
  @press(step.keys)
  match step {
    :store => @aim_at(:keeping_days, "9\r")
    :reparent => {
      @aim_at(:species, clear)
      @aim_at(:seed, "{clear}mandai\r")
    }
    :stop_growing => @aim_at(:grown, " \r")
    :set_figure => @aim_at(:figure, "{clear}90\r")
    else => {}
  }
}

// A step may come on any page. If its field isn't there, the keys go wherever the focus is.
fn Driver.aim_at(edit self, field: Field, keys: Str) {
  _ = @try_tab_to(field)
  @press(keys)
}

type Steps = List<Step> where it.size <= 40
type FewSteps = List<Step> where it.size <= 8

test "after any keys, what's shown is what's saved, and undo leads back to the start" (
  steps: Steps,
) {
  var screen = Driver.new()
  for step in steps {
    screen.take_step(step)
    expect saved_records() == screen.app.collection().records
    expect is_calendar_current() and are_labels_current()
  }

  screen.press(escape + "u".repeat(2 * steps.size))
  expect screen.app.collection().records == sample().records
}

type Happening = press(Step) | reopen | lock_labels | lock_calendar | unlock
type Happenings = List<Happening> where it.size <= 20

test "whatever happens, each file matches the records, or the screen says that it doesn't" (
  happenings: Happenings,
) {
  var screen = Driver.new()
  for happening in happenings {
    match happening {
      :press(step) => screen.take_step(step)
      :reopen => screen = Driver.new()
      :lock_labels => Fs.denied.push("sample/labels.html")
      :lock_calendar => Fs.denied.push("sample/pods.ics")
      :unlock => Fs.denied = []
    }

    locked = replace(edit Fs.denied, [])
    expect screen.shows("The labels are out of date") or are_labels_current()
    expect screen.shows("pods.ics is out of date") or is_calendar_current()
    Fs.denied = locked
  }
}

test "w says so if the labels can't be written" {
  var screen = Driver.new()
  Fs.free_bytes = 0
  screen.press("w")
  expect screen.shows("Not saved") and not screen.shows("Wrote")
}

test "a pollination reaches the calendar at once, and undo takes it out" {
  var screen = Driver.new()
  screen.press("wp\r")
  expect io.read_text("sample/pods.ics").contains("Pod 5 on Mandai Pink: has it set?")
  screen.press("u")
  expect not io.read_text("sample/pods.ics").contains("Pod 5")
}

test "a calendar that can't be written stops no change, and every page says so until it can" {
  var screen = Driver.new()
  io.remove("sample/pods.ics")
  io.make_folders("sample/pods.ics")
  screen.press("p\r")
  expect screen.shows("Saved pod 5.") and screen.shows("pods.ics is out of date")
  screen.press(each("1", "2", "3", "4", "5", "?"))
  expect screen.shows("pods.ics is out of date") and Driver.new().shows("pods.ics is out of date")
  screen.press("w")
  expect screen.shows("Not saved") and screen.shows("pods.ics is out of date")
  expect io.exists("sample/labels.html")

  io.remove("sample/pods.ics")
  screen.press("w")
  expect not screen.shows("out of date") and is_calendar_current()
}

test "a correction reaches the labels at once, and undo takes it out" {
  var screen = Driver.new()
  if each(true, false) { screen.press("w") }
  screen.press("2e")
  screen.fill([(:pollen, "V. sanderiana")])
  expect label_ancestry("Mandai Pink")
    == "1/2 Vanda sanderiana, 1/4 Papilionanthe hookeriana, 1/4 Papilionanthe teres"
  expect label_ancestry("Pod 4")
    == "5/8 Papilionanthe hookeriana, 1/4 Vanda sanderiana, 1/8 Papilionanthe teres"
  screen.press("u")
  expect label_ancestry("Mandai Pink")
    == "1/4 Papilionanthe hookeriana, 1/4 Papilionanthe teres, 1/2 unknown parentage"
}

test "labels that can't be written stop no change, and every page says so until they can" {
  io.make_folders("sample/labels.html")
  var screen = Driver.new()
  expect screen.shows("The labels are out of date")
  screen.press("4g")
  expect saved_records().pods[2].status is :gave_seed
  events = saved_events()
  expect events.size == 2 and events.all(event => event.summary.starts_with("Pod 4 "))
  screen.press(each("1", "2", "3", "4", "5", "?"))
  expect screen.shows("The labels are out of date") and not screen.shows("pods.ics is out of date")

  io.remove("sample/labels.html")
  screen.press("w")
  expect label_ancestry("Pod 3") == "1/2 Vanda dearei, 1/2 Vanda sanderiana"
  expect not screen.shows("out of date")
}

test "if both files are behind, she's told of both, until each has been written" {
  io.make_folders("sample/labels.html")
  io.make_folders("sample/pods.ics")
  var screen = Driver.new()
  screen.press(each("", "w", "p\r", "p", "\r", "2", "2e", "3", "4", "?"))
  expect screen.shows("The labels are out of date") and screen.shows("pods.ics is out of date")

  are_labels_mended = each(true, false)
  io.remove(if are_labels_mended { "sample/labels.html" } else { "sample/pods.ics" })
  screen.press("{escape}4s")
  expect screen.shows("The labels are out of date") == not are_labels_mended
  expect screen.shows("pods.ics is out of date") == are_labels_mended
}

// A question holds a packet's position, and a form an id, which an undo could take away.
test "the records can't change under an open question" {
  var screen = Driver.new()
  (keys, highest_pod_number) = each(("]s\r3", u32(0)), ("p\r4", u32(5)), ("2aZed\r", u32(0)))
  screen.press(keys)
  recorded = saved_records()
  screen.press("du")
  expect screen.app.dialog is not none and saved_records() == recorded
  screen.press("\r")
  expect saved_records() == Records { ..sample().records, highest_pod_number }
}

test "an empty list has nothing to edit or delete" {
  io.make_folders("new")
  var screen = Driver.new("new")
  screen.press("{each(2..=4)}edg\r")
  expect screen.app.dialog is none and screen.shows("a add")
}

// The records that the next key would be about, on the page that's open.
fn selection(app: App) -> Text {
  collection = app.collection()
  match app.page {
    :plants => "{collection.by_name.get(app.plant_row).map(id => "{id}") else ""}"
    :pollen => "{collection.records.packets.get(app.pollen_row).map(packet => "{packet}") else ""}"
    :pods => "{collection.pods_by_need.get(app.pod_row).map(pod => "{pod.number}") else ""}"
    :plan => "{collection.plan(app.today).get(app.plan_row).map(entry => "{entry.cross}") else ""}"
    :crosses | :help => "{app.grid.selection(collection).map(cross => "{cross}") else ""}"
  }
}

// Each of these corrects or deletes the selected record, or in the table adds a plant.
table Slip      | keys: Str {
  add_plant     | "1aAda\r"
  rename_plant  | "2e{clear}Zed\r"
  delete_plant  | "2d\r"
  change_pollen | "3e"
  delete_pollen | "3d\r"
  set_pod       | "4s"
  harvest_pod   | "4g"
  fail_pod      | "4f"
  delete_pod    | "4d\r"
  mark          | "1m"
  unmark        | "5d"
}

test "undo goes back to the record that was selected, and a new plant leaves the cross alone" (
  steps: FewSteps,
  slip: Slip,
  rows_down: u8,
) {
  var screen = Driver.new()
  for step in steps { screen.take_step(step) }
  screen.press("{escape}{escape}{slip.keys[..1]}{down.repeat(Int(rows_down % 10))}")
  (records, selected) = (saved_records(), selection(screen.app))

  screen.press(slip.keys)
  if slip is :change_pollen { screen.aim_at(:keeping_days, "9\r") }
  if slip is :add_plant { expect selection(screen.app) == selected }

  // A slip that was refused leaves nothing of its own to undo.
  if saved_records() != records { screen.press("u") }
  expect selection(screen.app) == selected
}

// Each generation's pollen parent is one of a dozen species, or is unknown.
type Line = List<u8?> where 1 <= it.size <= 40
type Columns = Int where 60 <= it <= 160
type NameSize = Int where 0 <= it <= 60

// The text in the last panel's first so many columns, with no spaces, since a row may end anywhere.
fn panel_text(screen: Driver, columns: Int) -> Text {
  rows = (screen.text.cut_text("╭").1 else "").lines().filter(row => row.starts_with("│"))
  rows
    .map(row => row.char_list()[2..2 + columns].map(char => "{char}").join(""))
    .join("")
    .replace(" ", "")
}

test "both pages show the unknown share, and the fractions on the Plants page add up to one" (
  line: Line,
  columns: Columns,
  name_size: NameSize,
) {
  padding = " x".repeat(name_size / 2)
  var plants = List.filled_by(12, at => wild(100 + at, "Species {at}{padding}")), unknown = 1.0
  plants.push(bred(0, none, none))
  for at, pollen in line {
    plants.push(bred(at + 1, at, pollen.map(species => 100 + Int(species) % 12)))
    unknown = (unknown + if pollen is none { 1.0 } else { 0.0 }) / 2.0
  }

  for edit plant in plants { plant.name += padding }
  plants[plants.size - 1].name = "Last"
  save_plants(plants)

  var screen = Driver.new("new", (columns, 24))
  summary = panel_text(screen, columns - 36)
  screen.press("2")
  shares = (panel_text(screen, columns - 4).cut_text("Ancestry:").1 else "").split(',').list()
  expect shares.last()?.ends_with("unknownparentage") == true
  fractions = shares.map(share => share[..share.skip(0, ascii_set("0123456789/"))])
  expect read_fraction(fractions[fractions.size - 1]) == unknown
  expect fractions.filter_map(text => read_fraction(text)).sum() == 1.0

  fraction = shares[shares.size - 1].trim_suffix("unknownparentage")
  expect summary.contains("{fraction}{wording.percent(unknown)}unknownparentage")
}

test "an unknown share whose fraction is too long for either page is shown as a percentage" {
  var plants: List<Plant> = [wild(9000, "A"), bred(0, none, none)]
  for generation in 1..=2000 { plants.push(bred(generation, generation - 1, 9000)) }
  for edit plant in plants { plant.is_growing = false }
  plants.push(Plant { ..bred(2001, 2000, none), name: "Deep" })
  save_plants(plants)

  var screen = Driver.new("new")
  expect screen.shows("50% unknown parentage")
  screen.press("2")
  expect screen.shows("Ancestry: 50% A, 50% unknown parentage") and screen.shows("Plant 100 ")
}
