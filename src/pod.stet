// One pollination, and what has become of its seed pod.
import time { Date }
import ./plant { PlantId }

// The number to write on the flower's tag.
pub type PodNumber = distinct u32

pub table Status | words: Str   | is_on_plant: Bool {
  pollinated     | "pollinated" | true
  swelling       | "swelling"   | true
  gave_seed      | "gave seed"  | false
  failed         | "failed"     | false
}

pub data Pod {
  number: PodNumber,
  seed_parent: PlantId,
  pollen_parent: PlantId,
  pollinated: Date,
  first_check: Date,
  ripe: Date,
  status: Status = :pollinated,
} where pollinated <= first_check <= ripe, "must be pollinated, checked and ripe in that order"
