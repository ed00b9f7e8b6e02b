// Whether a cross is worth making, given its timing and what came of earlier attempts.
import time { Date }
import ./plant { Cross, Plant }
import ./pod { Pod }
import ./timing { Chance, Packet }

const failures_to_give_up = 3

pub type Advice =
  | suggested(chance: Chance, failures: Int)
  | pod_on_plant
  | already_made
  | keeps_failing
  | no_chance

// The whole rule for one cross. It has its own limit of three failures, from README.md.
pub spec fn is_right(
  advice: Advice,
  seed: Plant,
  pollen: Plant,
  packets: [Packet],
  pods: [Pod],
  today: Date,
) -> Bool {
  tried = pods.filter(pod => pod.seed_parent == seed.id and pod.pollen_parent == pollen.id)
  is_under_way = any pod in tried { pod.status is :pollinated | :swelling }
  has_only_failed = every pod in tried { pod.status is :failed }
  match advice {
    :pod_on_plant => is_under_way
    :already_made => not is_under_way and any pod in tried { pod.status is :gave_seed }
    :keeps_failing => has_only_failed and tried.size >= 3
    :no_chance => has_only_failed
      and tried.size < 3
      and every chance: Chance { not timing.is_workable(chance, seed, pollen, packets, today) }
    :suggested(chance, failures) => has_only_failed
      and failures == tried.size
      and failures < 3
      and timing.is_workable(chance, seed, pollen, packets, today)
      and every other: Chance {
        if timing.is_workable(other, seed, pollen, packets, today) { chance.date <= other.date }
      }
  }
}

pub fn advise(seed: Plant, pollen: Plant, packets: [Packet], pods: [Pod], today: Date) -> Advice {
  claim is_right(result, seed, pollen, packets, pods, today)

  // The claims below follow from that one, and stay as checks on `is_right` and `is_workable`.
  // A cross that she can make, and has never tried, isn't passed over.
  claim if timing.has_plain_chance(seed, pollen, packets, today) {
    result is :suggested(_, 0)
      or pods.any(pod => pod.seed_parent == seed.id and pod.pollen_parent == pollen.id)
  }

  // She's never told to spend a flower on a cross that's under way or has given seed.
  claim every pod in pods {
    if result is :suggested(_, _)
        and pod.seed_parent == seed.id
        and pod.pollen_parent == pollen.id {
      pod.status is :failed
    }
  }

  // Whatever the plant's figure, pollen that she hasn't collected never makes a cross suggested.
  claim if result is :suggested(chance, _) {
    (pollen.is_growing and pollen.season.has(chance.date.month)) or any packet in packets {
      packet.donor == pollen.id and time.days_between(packet.collected, today) >= 0
    }
  }

  tried = attempts(pods, Cross { seed: seed.id, pollen: pollen.id })
  if tried.any(pod => pod.status.is_on_plant) { return :pod_on_plant }
  if tried.any(pod => pod.status is :gave_seed) { return :already_made }

  // Every attempt that's left is a failure.
  if tried.size >= failures_to_give_up { return :keeps_failing }
  chance = timing.next_chance(seed, pollen, packets, today) else return :no_chance
  :suggested(chance, tried.size)
}

// The reverse cross isn't counted, since a cross often takes in one direction only.
pub fn attempts(pods: [Pod], cross: Cross) -> List<Pod> { pods.filter(pod => pod.cross() == cross) }
