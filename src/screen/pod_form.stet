// The form for a pollination, whether it's today's or an attempt from years ago.
import time { Date, days_between }
import extra/term_ui as ui
import ../collection { Collection }
import ../plant { Plant, PlantId }
import ../pod { Pod, PodNumber, Status }
import ../records { Change, Records, Refusal }
import ./fields {
  field_row, plant_field, read_days, read_past_date, read_required_plant, text_field,
}

// `number` is none for a new pollination, and `status` is a position in `Status.all`.
pub data PodForm {
  number: PodNumber? = none,
  seed: Text = "",
  pollen: Text = "",
  pollinated: Text,
  check_days: Text = "14",
  ripening_days: Text = "120",
  status: Size = 0,
}

// Ripening time goes by the seed parent, so it starts as it was for that plant's last pod.
pub fn PodForm.for_cross(
  seed: PlantId,
  pollen: PlantId,
  collection: Collection,
  today: Date,
) -> PodForm {
  form = PodForm {
    seed: collection.name(seed),
    pollen: collection.name(pollen),
    pollinated: "{today}",
  }

  last = collection.records.pods.last_where(pod => pod.seed_parent == seed) else return form
  PodForm { ..form, ripening_days: "{days_between(last.pollinated, last.ripe)}" }
}

pub fn PodForm.of(pod: Pod, collection: Collection) -> PodForm {
  PodForm {
    number: pod.number,
    seed: collection.name(pod.seed_parent),
    pollen: collection.name(pod.pollen_parent),
    pollinated: "{pod.pollinated}",
    check_days: "{days_between(pod.pollinated, pod.first_check)}",
    ripening_days: "{days_between(pod.pollinated, pod.ripe)}",
    status: Int(pod.status),
  }
}

// Returns true when the form is submitted.
pub fn PodForm.show(edit self, plants: [Plant]) -> Bool {
  entered = [
    plant_field("Seed parent", edit @seed, "part of its name", plants),
    plant_field("Pollen parent", edit @pollen, "part of its name", plants),
    text_field("Pollinated on", edit @pollinated, "year-month-day"),
    text_field("First check (days)", edit @check_days, "days after pollination"),
    text_field("Ripe after (days)", edit @ripening_days, "days after pollination"),
  ]

  outcome = "Outcome (← →)"
  field_row(outcome, () => ui.tabs(outcome, Status.all.map(status => status.words), edit @status))
  entered.has(true)
}

// A pollination is recorded even if the table didn't suggest it, since plants flower out of season.
pub fn PodForm.read(self, records: Records, today: Date) -> Change {
  seed_parent = read_required_plant(records.plants, @seed, "seed parent")
  pollen_parent = read_required_plant(records.plants, @pollen, "pollen parent")
  pollinated = read_past_date(@pollinated, today)
  first_check = days_after(pollinated, read_days(@check_days, "the first check"))
  ripe = days_after(pollinated, read_days(@ripening_days, "the ripening time"))
  if ripe < first_check {
    fail Refusal { reason: "The first check can't be after the pod is ripe." }
  }

  number = @number else records.next_pod_number()
  status = Status.all[@status]
  pod = Pod { number, seed_parent, pollen_parent, pollinated, first_check, ripe, status }
  if @number is none { :add_pod(pod) } else { :replace_pod(pod) }
}

fn days_after(date: Date, days: Size) -> Date {
  date.plus_days(days) else fail Refusal { reason: "{days} days is past the end of the calendar." }
}
