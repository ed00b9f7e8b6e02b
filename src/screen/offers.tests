// The days that the pod and pollen forms offer, show and save.
import time { days_between }
import ../fixtures { attempt, day, id, packet, sample }
import ../folders { sample_disk, save_records, saved_records }
import ../pod { Pod, PodNumber }
import ../records { Records }
import ./driver { Driver, Field }
import ./keys { backspace, clear, end, left, up }

with Fs, Disk, FileInfo, FileControl = sample_disk()

test "a seed parent's ripening time is offered again" {
  var screen = Driver.new()
  screen.press("p")
  screen.fill([(:ripening_days, "75")])
  screen.press("lp")
  expect screen.shows("Ripe after (days) 75")
}

fn ripening_day(number: u32) -> Text {
  pod = saved_records().pods.first_where(pod => pod.number == PodNumber(number))
  "{pod?.ripe else panic("no such pod")}"
}

test "a new pod's ripening time follows its seed parent, unless she has typed it" {
  var screen = Driver.new()
  screen.go_to("Mandai Pink", "Ple. Miss Joaquim")
  screen.press("p")
  screen.press_in(:ripening_days, "60\r")
  screen.press("4a")
  expect screen.field(:ripening_days) == "120"
  screen.press("mandai")
  expect screen.field(:ripening_days) == "60"
  screen.fill([(:pollen, "Ple. teres")])
  expect ripening_day(6) == "2027-03-09"

  screen.go_to("Mandai Pink", "Ple. hookeriana")
  screen.press("p")
  expect screen.field(:ripening_days) == "60"
  screen.press("{clear}V. sanderiana")
  expect screen.field(:ripening_days) == "120"
  screen.press("\r")
  expect ripening_day(7) == "2027-05-08"

  screen.press("4a")
  screen.press_in(:ripening_days, "45")
  screen.fill([(:seed, "Mandai Pink"), (:pollen, "V. dearei")])
  expect ripening_day(8) == "2027-02-22"
  screen.press("{up}e")
  screen.fill([(:seed, "Mandai Pink")])
  expect screen.shows("Saved pod 7.") and screen.shows("7 Mandai Pink × Ple. hookeriana")
  expect ripening_day(7) == "2027-05-08"
}

test "the keeping time that she last stated for a plant is offered again" {
  var screen = Driver.new()
  screen.press("]s")
  expect screen.shows("From plant V. dearei") and screen.shows("Keeps for (days) 120")
}

test "a plant's figure is offered before its last packet's, and alters no packet" {
  var screen = Driver.new()
  screen.set_figure("V. sanderiana", "30")
  expect screen.app.collection().records.packets == sample().records.packets
  screen.go_to("Ple. teres", "V. sanderiana")
  expect screen.highlighted.trim() == "◆ Mar"
  screen.press("s")
  expect screen.shows("Keeps for (days) 30")

  screen.press("\x1b")
  screen.go_to("Mandai Pink", "V. dearei")
  screen.press("s")
  expect screen.shows("Keeps for (days) 120")

  screen.press("\x1b")
  screen.set_figure("V. sanderiana", "")
  screen.go_to("Ple. teres", "V. sanderiana")
  screen.press("s")
  expect screen.shows("Keeps for (days) 180")
}

test "a new packet's keeping time follows its plant" {
  var screen = Driver.new()
  screen.go_to("Mandai Pink", "V. sanderiana")
  screen.press("s")
  expect screen.field(:keeping_days) == "180"
  screen.press("{clear}V. dearei")
  expect screen.field(:keeping_days) == "120"
  screen.fill([(:donor, "Ple. teres")])
  expect screen.field(:keeping_days) == "how long you trust it"
    and screen.shows("Give the keeping time")
  expect screen.app.collection().records == sample().records

  screen.press("\x1b")
  screen.set_figure("V. dearei", "30")
  screen.press("3adearei\r")
  expect screen.shows("V. dearei 2027-01-08 30 days")
  screen.go_to("Mandai Pink", "V. dearei")
  expect screen.shows("Suggested now") and screen.shows("30 days to spare")
}

// What she may type for a plant, and the one plant of the sample's that it stands for.
table Typed | text: Str       | plant: Int? {
  whole     | "Mandai Pink"   | 9
  part      | "mandai"        | 9
  padded    | " DEAREI "      | 6
  another   | "V. sanderiana" | 8
  several   | "V."            | none
  no_such   | "Mandai Pinks"  | none
  unknown   | "unknown"       | none
  blank     | ""              | none
}

type DayCount = Int where 14 <= it <= 400
type Entry = pod(Typed, DayCount) | packet(Typed, DayCount) | figure(Typed, DayCount)
type Entries = List<Entry> where it.size <= 8

// Adds these to the sample. Each is dated earlier than the last, and each pod's number is lower, so
// that only the order of entry says which is the last.
fn save_sample_with(entries: [Entry]) -> Records {
  var records = sample().records
  for at, entry in entries {
    date = "2025-01-{20 - at}"
    match entry {
      :pod(typed, days) if typed.plant is some(plant) => records.pods.push(Pod {
        ..attempt(20 - at, plant, 1, :failed),
        pollinated: day(date),
        first_check: day(date),
        ripe: day(date).plus_days(days) else panic("it's on the calendar"),
      })
      :packet(typed, days) if typed.plant is some(plant) =>
        records.packets.push(packet(plant, date, days))
      :figure(typed, days) if typed.plant is some(plant) =>
        records.plants[plant - 1].keeping_days = days
      else => {}
    }
  }

  save_records(records)
  records
}

// Each way to open either form, the plant that it then names, and a saved record's days.
table Form    | is_pod: Bool | plant: Int? | saved: Str? | keys: Str {
  pollinate   | true         | 9           | none        | "p"
  add_pod     | true         | none        | none        | "4a"
  plan_pod    | true         | 9           | none        | "m5\r"
  edit_pod    | true         | 6           | "120"       | "4e"
  store       | false        | 8           | none        | "s"
  add_packet  | false        | none        | none        | "3a"
  edit_packet | false        | 6           | "120"       | "3e"
}

fn offer(records: Records, is_pod: Bool, plant: Int?) -> Text {
  var days: Text = if is_pod { "120" } else { "" }
  number = plant else return days
  if is_pod {
    for pod in records.pods {
      if pod.seed_parent == id(number) { days = "{days_between(pod.pollinated, pod.ripe)}" }
    }
  } else {
    for stored in records.packets {
      if stored.donor == id(number) { days = "{stored.keeping_days}" }
    }

    if records.plants[number - 1].keeping_days is some(figure) { days = "{figure}" }
  }

  days
}

type Edit = name(Typed) | type_days(DayCount) | type_the_same | delete_a_digit | move_the_cursor
type Edits = List<Edit> where it.size <= 5

test "a form shows and saves its plant's offer, unless the days are hers or are on record" (
  entries: Entries,
  edits: Edits,
) {
  (form, records) = (each(Form.all), save_sample_with(entries))
  plant_field: Field = if form.is_pod { :seed } else { :donor }
  days_field: Field = if form.is_pod { :ripening_days } else { :keeping_days }
  var screen = Driver.new(), plant = form.plant
  var hers: Text? = form.saved.map(days => "{days}")
  if form is :store { screen.go_to("", "sanderiana") }
  screen.press(form.keys)
  if form is :add_pod { screen.press_in(:pollen, "teres") }

  // So that any ripening time comes after the first check.
  if form.is_pod { screen.press_in(:check_days, "0") }

  for step in edits {
    shown = hers else offer(records, form.is_pod, plant)
    var keys = ""
    match step {
      :name(typed) => {
        screen.press_in(plant_field, "{clear}{typed.text}")
        plant = typed.plant
      }
      :type_days(days) => (keys, hers) = ("{days}", "{days}")
      :type_the_same | :delete_a_digit if shown.is_empty() => {}
      :type_the_same => (keys, hers) = (shown, shown)
      :delete_a_digit => (keys, hers) = ("{end}{backspace}", shown[..shown.size - 1])
      :move_the_cursor => keys = "{left}{end}"
    }

    if not keys.is_empty() {
      screen.press_in(days_field, keys)
      screen.tab_to(plant_field)
    }

    expect screen.field(days_field).to_int()
      == (hers else offer(records, form.is_pod, plant)).to_int()
  }

  days = (hers else offer(records, form.is_pod, plant)).to_int()
  before = saved_records()
  screen.press("\r")
  after = saved_records()
  if plant is not some(number) or days is none {
    expect screen.app.dialog is not none and after == before
  } else if form.is_pod {
    pod = after.pods[if form.saved is none { before.pods.size } else { 2 }]
    expect pod.seed_parent == id(number) and days_between(pod.pollinated, pod.ripe) == days
  } else {
    stored = after.packets[if form.saved is none { before.packets.size } else { 0 }]
    expect stored.donor == id(number) and stored.keeping_days == days
  }
}
