// The form for a pollination, whether it's today's or an attempt from years ago.
import time { Date, days_between }
import unicode
import ../collection { Collection }
import ../plant { Cross, PlantId }
import ../pod { Pod, PodNumber, Status }
import ../pod_numbers
import ../records { Change, Records }
import ../refusal { Refusal }
import ./fields { choice_field, plant_field }
import ./numeric { Numeric, numeric_field }
import ./offers { Days, days_field }
import ./parsing { read_days, read_past_date }
import ./plant_names { named_plant, read_required_plant }

const usual_ripening_days = 120

// She types a new pod's number, but can't change that of a pod on record.
pub type NumberField = typed(Numeric) | recorded(PodNumber)

// `status` is a position in `Status.all`.
pub data PodForm {
  number: NumberField,
  seed: Text = "",
  pollen: Text = "",
  pollinated: Numeric,
  check_days: Numeric = Numeric("14"),
  ripening_days: Days = Days.offered(),
  status: Size = 0,
}

pub fn PodForm.new(records: Records, today: Date) -> PodForm {
  // If there's no next number, she's told so when she leaves the field blank.
  offered: Text = "{pod_numbers.next(records)}" catch Refusal(_) { "" }
  PodForm { number: :typed(Numeric(offered)), pollinated: Numeric("{today}") }
}

pub fn PodForm.for_cross(cross: Cross, collection: Collection, today: Date) -> PodForm {
  PodForm {
    ..PodForm(collection.records, today),
    seed: collection.name(cross.seed),
    pollen: collection.name(cross.pollen),
  }
}

pub fn PodForm.of(pod: Pod, collection: Collection) -> PodForm {
  PodForm {
    number: :recorded(pod.number),
    seed: collection.name(pod.seed_parent),
    pollen: collection.name(pod.pollen_parent),
    pollinated: Numeric("{pod.pollinated}"),
    check_days: Numeric("{days_between(pod.pollinated, pod.first_check)}"),
    ripening_days: Days.recorded(days_between(pod.pollinated, pod.ripe)),
    status: Int(pod.status),
  }
}

// Ripening time goes by the seed parent, so she's offered that of the plant's last entered pod.
fn offered_ripening(seed: PlantId?, pods: [Pod]) -> Int {
  last = pods.last_where(pod => pod.seed_parent == seed) else return usual_ripening_days
  days_between(last.pollinated, last.ripe)
}

// Returns true when the form is submitted.
pub fn PodForm.show(edit self, records: Records) -> Bool {
  plants = records.plants
  offer = offered_ripening(named_plant(plants, @seed), records.pods)
  entered = [
    plant_field("Seed parent", edit @seed, "part of its name", plants),
    plant_field("Pollen parent", edit @pollen, "part of its name", plants),
    numeric_field("Pollinated on", edit @pollinated, "year-month-day"),
    numeric_field("First check (days)", edit @check_days, "days after pollination"),
    days_field("Ripe after (days)", edit @ripening_days, "days after pollination", offer),
    choice_field("Outcome (← →)", edit @status, Status.all.map(status => status.words)),
    number_field("Pod number", edit @number, "blank for the next one"),
  ]

  entered.has(true)
}

fn number_field(title: Str, edit number: NumberField, hint: Str) -> Bool {
  match edit number {
    :typed(field) => numeric_field(title, edit field, hint)
    :recorded(_) => false
  }
}

spec fn stands_for(typed: Str, number: PodNumber, records: Records) -> Bool {
  digits = unicode.trim(typed)
  if digits.is_empty() {
    pod_numbers.next(records) returns next and number == next
  } else {
    digits.bytes.all(byte => byte.is_digit()) and Int(u32(number)) == value_of_digits(digits, 10)
  }
}

// A pollination is recorded even if the table didn't suggest it, since plants flower out of season.
pub fn PodForm.read(self, records: Records, today: Date) -> Change {
  // A new pollination can only add a pod, under the number that she gave, and an edit keeps its
  // own.
  claim if succeeds {
    match @number {
      :typed(field) => result is :add_pod(pod) and stands_for(field.text, pod.number, records)
      :recorded(kept) => result is :replace_pod(pod) and pod.number == kept
    }
  }

  // Days that she didn't give are never another plant's.
  claim if succeeds and @ripening_days.is_offer and result is :add_pod(pod) {
    days = days_between(pod.pollinated, pod.ripe)
    own = records.pods.filter(earlier => earlier.seed_parent == pod.seed_parent)
    if own.is_empty() {
      days == 120
    } else {
      own.any(each => days_between(each.pollinated, each.ripe) == days)
    }
  }

  seed_parent = read_required_plant(records.plants, @seed, "seed parent")
  pollen_parent = read_required_plant(records.plants, @pollen, "pollen parent")
  pollinated = read_past_date(@pollinated.text, today)
  first_check = days_after(pollinated, read_days(@check_days.text, "the first check"))
  ripening_days = if @ripening_days.is_offer {
    offered_ripening(seed_parent, records.pods)
  } else {
    read_days(@ripening_days.text(), "the ripening time")
  }

  ripe = days_after(pollinated, ripening_days)
  if ripe < first_check {
    fail Refusal { reason: "The first check can't be after the pod is ripe." }
  }

  number = match @number {
    :typed(field) => read_number(field.text, records)
    :recorded(kept) => kept
  }

  status = Status.all[@status]
  pod = Pod { number, seed_parent, pollen_parent, pollinated, first_check, ripe, status }
  if @number is :typed(_) { :add_pod(pod) } else { :replace_pod(pod) }
}

// Whether a new pod may have the number is decided when it's added.
fn read_number(typed: Str, records: Records) -> PodNumber {
  digits = unicode.trim(typed)
  if digits.is_empty() { return pod_numbers.next(records) }
  if digits.to_u64() is some(value) and u32.of(value) is some(number) { return PodNumber(number) }
  fail pod_numbers.out_of_range()
}

fn days_after(date: Date, days: Int) -> Date {
  date.plus_days(days) else fail Refusal { reason: "{days} days is past the end of the calendar." }
}
