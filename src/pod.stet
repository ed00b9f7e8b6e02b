// One pollination, and what has become of its seed pod.
import time { Date }
import ./plant { Cross, PlantId }

// The number to write on the flower's tag.
pub type PodNumber = distinct u32

pub table Status | words: Str   | is_on_plant: Bool {
  pollinated     | "pollinated" | true
  swelling       | "swelling"   | true
  gave_seed      | "gave seed"  | false
  failed         | "failed"     | false
}

// The fields' names are the keys in collection.json. For both parents together, use `cross`.
pub data Pod {
  number: PodNumber,
  seed_parent: PlantId,
  pollen_parent: PlantId,
  pollinated: Date,
  first_check: Date,
  ripe: Date,
  status: Status = :pollinated,
} where pollinated <= first_check <= ripe, "must be pollinated, checked and ripe in that order"

pub fn Pod.cross(self) -> Cross { Cross { seed: @seed_parent, pollen: @pollen_parent } }

pub table Purpose | question: Str {
  setting         | "has it set?"
  ripeness        | "is it ripe?"
}

pub data Check { date: Date, purpose: Purpose }

// The first check is owed until the pod is seen to swell, and the second while it's on the plant.
pub spec fn Pod.awaits(self, check: Check) -> Bool {
  match check.purpose {
    :setting => @status is :pollinated and check.date == @first_check
    :ripeness => @status is :pollinated | :swelling and check.date == @ripe
  }
}

// Returns the checks that are still to be made, the earliest first. One that's overdue stays until
// she says what she found.
pub fn Pod.checks(self) -> List<Check> {
  claim result.is_empty() == (@status is :gave_seed | :failed)
  claim every check: Check { result.has(check) == @awaits(check) }
  claim every check in result { result[0].date <= check.date }

  ripeness = Check { date: @ripe, purpose: :ripeness }
  match @status {
    :pollinated => [Check { date: @first_check, purpose: :setting }, ripeness]
    :swelling => [ripeness]
    :gave_seed | :failed => []
  }
}

pub fn Pod.is_due(self, today: Date) -> Bool { @checks().any(check => check.date <= today) }

// The pods to check come first, by date, and then the finished ones from the latest back.
pub fn in_order_of_need(pods: [Pod]) -> List<Pod> {
  pods.sorted_by(pod => match pod.checks().first() {
    some(check) => (0, Int(check.date.day_number()))
    none => (1, -pod.pollinated.day_number())
  })
}
