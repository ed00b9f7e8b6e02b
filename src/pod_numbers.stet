// Which numbers a new pod may have. Only this module reads or changes the records'
// `highest_pod_number` and `skipped_pod_numbers`.
import ./pod { Pod, PodNumber }
import ./records { Change, Records, number_after }
import ./refusal { Refusal }

const max_typed = 999_999

// A run of pod numbers, with both of its ends.
pub data NumberRange { first: u32, last: u32 }

fn NumberRange.has(self, number: u32) -> Bool { @first <= number <= @last }

fn NumberRange.without(self, number: u32) -> List<NumberRange> {
  if not @has(number) { return [self] }
  var rest = List<NumberRange>()
  if @first < number { rest.push(NumberRange { first: @first, last: number - 1 }) }
  if number < @last { rest.push(NumberRange { first: number + 1, last: @last }) }
  rest
}

// Whether a pod has this number, or may once have had it.
spec fn is_used(records: Records, number: u32) -> Bool {
  (any pod in records.pods { u32(pod.number) == number })
    or (number <= highest_used(records)
      and not any range in records.skipped_pod_numbers { range.first <= number <= range.last })
}

// This has its own limit, from NOTES.md. The number that's offered may be above it.
pub spec fn can_give(records: Records, number: u32) -> Bool {
  (1 <= number <= 999_999 or Int(number) == Int(highest_used(records)) + 1)
    and not is_used(records, number)
}

fn highest_used(records: Records) -> u32 {
  max(records.highest_pod_number, records.pods.map(pod => u32(pod.number)).max() else 0)
}

pub fn next(records: Records) -> PodNumber {
  // So a new pollination never overwrites an earlier one.
  claim if succeeds {
    every pod in records.pods { u32(pod.number) < u32(result) }
  }

  // The number that she's offered is never refused.
  claim if succeeds { can_give(records, u32(result)) }

  PodNumber(number_after(highest_used(records)))
}

pub type NotFree = taken(Pod) | out_of_range | deleted(PodNumber)

pub fn out_of_range() -> Refusal {
  Refusal { reason: "Give the pod number as a whole number from 1 to {max_typed}." }
}

fn check_free(records: Records, number: PodNumber) {
  claim succeeds == can_give(records, u32(number))

  if records.pods.first_where(pod => pod.number == number) is some(other) {
    fail NotFree.taken(other)
  }

  (given, highest) = (u32(number), highest_used(records))
  is_offered = Int(given) == Int(highest) + 1
  if not (is_offered or 1 <= given <= max_typed) { fail NotFree.out_of_range }
  if given <= highest and not records.skipped_pod_numbers.any(range => range.has(given)) {
    fail NotFree.deleted(number)
  }
}

// Takes a number for a pod that's about to be added. Any that it passes over stay free.
pub fn give(edit records: Records, number: PodNumber) {
  check_free(records, number)
  (given, highest) = (u32(number), highest_used(records))
  if Int(given) > Int(highest) + 1 {
    records.skipped_pod_numbers.push(NumberRange { first: highest + 1, last: given - 1 })
  }

  records.highest_pod_number = max(highest, given)
  stop_skipping(edit records, given)
}

// Keeps the number of a pod that's about to be deleted from being given again. The pod may have
// been put in the file by hand, above the highest number or among the skipped ones.
pub fn retire(edit records: Records, number: PodNumber) {
  claim every other: u32 {
    if other != u32(number) { is_used(records, other) == is_used(old records, other) }
  }

  records.highest_pod_number = highest_used(records)
  stop_skipping(edit records, u32(number))
}

fn stop_skipping(edit records: Records, number: u32) {
  records.skipped_pod_numbers = records.skipped_pod_numbers.flat_map(range => range.without(number))
}

pub proof fn no_change_frees_a_number(before: Records, change: Change, number: u32) {
  claim if before.after(change) returns after and is_used(before, number) { is_used(after, number) }
}

pub proof fn a_change_uses_only_its_own_number(before: Records, change: Change, number: u32) {
  claim if before.after(change) returns after and is_used(after, number) {
    is_used(before, number)
      or (change is :add_pod(pod) and u32(pod.number) == number)
      or change == :remove_pod(PodNumber(number))
  }
}

pub proof fn the_next_number_moves_only_past_a_new_pod(before: Records, change: Change) {
  claim if before.after(change) returns after and next(after) returns later {
    next(before) returns earlier
      and Int(u32(later)) == match change {
        :add_pod(pod) => max(Int(u32(earlier)), Int(u32(pod.number)) + 1)
        else => Int(u32(earlier))
      }
  }
}
