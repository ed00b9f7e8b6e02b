import ./collection { Collection }
import ./fixtures { attempt, sample }

test "a new pod can't take another's number, whatever became of that one" {
  (number, name) = each(
    (1, "Pda. Tan Chay Yan × Ple. Miss Joaquim"),
    (2, "Ple. Miss Joaquim × V. dearei"),
    (3, "V. dearei × V. sanderiana"),
    (4, "Ple. hookeriana × Mandai Pink"),
  )

  expect sample().records_after(:add_pod(attempt(number, 9, 3, :pollinated))) fails Refusal {
    reason: "Pod {number} is already on record:\n{name}",
  }
}

test "a pod's number stays used, even if the pod is added to the file or taken out by hand" {
  added = sample().records.after(:add_pod(attempt(5, 1, 2, :failed)))
  expect next(Records { ..added, pods: [] }) == PodNumber(6)
  by_hand = Records { ..added, pods: [attempt(9, 1, 2, :failed)] }
  expect next(by_hand.after(:remove_pod(PodNumber(9)))) == PodNumber(10)
  expect next(Records {}) == PodNumber(1)
  expect next(Records { highest_pod_number: 0xffff_ffff }) fails Refusal { .. }
}

fn Records.with_pods(take self, numbers: [Int]) -> Records {
  var records = self
  for number in numbers {
    records = records.after(:add_pod(attempt(number, 1, 2, :failed)))
  }

  records
}

fn Records.free_numbers(self, up_to: Int) -> List<Int> {
  List.filled_by(up_to, at => at + 1).filter(number => {
    _ = @with_pods([number]) catch _ { return false }
    true
  })
}

test "a number that was skipped stays free, until a pod has had it" {
  records = sample().records.with_pods([12, 8, 5, 11, 14])
  expect records.free_numbers(16) == [6, 7, 9, 10, 13, 15, 16]
  deleted = each(4, 8, 12, 14)
  after = records.after(:remove_pod(PodNumber(u32(deleted))))
  expect after.free_numbers(16) == records.free_numbers(16)
  again = Change.add_pod(attempt(deleted, 1, 2, :failed))
  expect Collection.of(after).records_after(again) fails Refusal {
    reason: "Pod {deleted} was deleted, and its number can't be used again.",
  }
}

test "a gap in an old file's numbers is a deleted pod's, even once later ones are skipped" {
  highest_pod_number = u32(each(0, 6))
  free: List<Int> = if highest_pod_number == 0 { [5, 6, 7, 8] } else { [7, 8] }
  pods: List<Pod> = [attempt(1, 1, 2, :failed), attempt(4, 1, 2, :failed)]
  old_file = Records { plants: sample().records.plants, pods, highest_pod_number }
  expect old_file.free_numbers(8) == free and old_file.with_pods([9]).free_numbers(9) == free
}

test "a skipped number is used up by a pod that's put in the file by hand" {
  var records = sample().records.with_pods([8])
  records.pods.push(attempt(6, 1, 2, :failed))
  expect records.free_numbers(8) == [5, 7]
  expect records.after(:remove_pod(PodNumber(6))).free_numbers(8) == [5, 7]
}
