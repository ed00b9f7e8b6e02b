import ./fixtures { attempt, bred, cross, id, packet, sample, wild }
import ./pod { PodNumber }
import ./records { Change }

fn refusal(change: Change) -> Text? {
  before = sample()
  _ = Collection.of(before.records.after(change)) catch e { return e.reason }
  none
}

test "a cross in the sample has both parents' species, and its unknown share" {
  expect "{sample().cross_ancestry(id(7), id(9))}"
    == "1/4 Papilionanthe teres, 1/4 Vanda dearei, 1/8 Papilionanthe hookeriana, "
      + "1/8 Vanda insignis, 1/4 unknown parentage"
}

test "a plant can't be given its grandchild as a parent, or another plant's name" {
  expect refusal(:put_plant(bred(1, none, 9))) == "A plant can't be its own ancestor."
  expect refusal(:put_plant(Plant { ..wild(10, "A"), name: "mandai pink" }))
    == "There's already a plant called mandai pink."
}

test "a plant can be deleted only if nothing refers to it" {
  expect refusal(:remove_plant(id(5)))
    == "This plant can't be deleted: it's a parent of Pda. Tan Chay Yan."
  expect refusal(:remove_plant(id(9))) == "This plant can't be deleted: it's a parent of pod 4."

  stored = Records { plants: [wild(1, "A")], packets: [packet(1, "2027-01-01", 9)] }
  expect stored.after(:remove_plant(id(1))) fails Refusal { .. }
  expect stored.after(:remove_packet(0)).after(:remove_plant(id(1))) == Records {}
}

test "pollen and pods have to name plants that are on record, and a pod's number is its own" {
  expect refusal(:add_packet(packet(99, "2027-01-01", 9)))
    == "Some pollen comes from a plant that isn't on record."
  expect refusal(:add_pod(each(attempt(5, 1, 99, :failed), attempt(5, 99, 1, :failed))))
    == "A pod has a parent that isn't on record."

  pod = attempt(1, 1, 1, :failed)
  expect Collection.of(Records { plants: [wild(1, "A")], pods: [pod, pod] }) fails Refusal { .. }
}

test "a new pod can't take another's number, whatever became of that one" {
  (number, name) = each(
    (1, "Pda. Tan Chay Yan × Ple. Miss Joaquim"),
    (2, "Ple. Miss Joaquim × V. dearei"),
    (3, "V. dearei × V. sanderiana"),
    (4, "Ple. hookeriana × Mandai Pink"),
  )

  expect refusal(:add_pod(attempt(number, 9, 3, :pollinated)))
    == "Pod {number} is already on record:\n{name}"
}

test "a plant that she doesn't grow is a pollen parent once its pollen is stored" {
  before = sample()
  expect not before.pollen_parents.has(id(4))
  after = Collection.of(before.records.after(:add_packet(packet(4, "2027-01-01", 90))))
  expect after.pollen_parents.has(id(4)) and not after.seed_parents.has(id(4))
}

test "new records are numbered after the highest in use" {
  expect Records {}.next_plant_id() == id(1)
  expect Records { plants: [wild(7, "A"), wild(2, "B")] }.next_plant_id() == id(8)
  expect Records { plants: [wild(0xffff_ffff, "A")] }.next_plant_id() fails Refusal { .. }
}

test "a pod's number stays used, even if the pod is added to the file or taken out by hand" {
  added = sample().records.after(:add_pod(attempt(5, 1, 2, :failed)))
  expect Records { ..added, pods: [] }.next_pod_number() == PodNumber(6)
  by_hand = Records { ..added, pods: [attempt(9, 1, 2, :failed)] }
  expect by_hand.after(:remove_pod(PodNumber(9))).next_pod_number() == PodNumber(10)
  expect Records {}.next_pod_number() == PodNumber(1)
  expect Records { highest_pod_number: 0xffff_ffff }.next_pod_number() fails Refusal { .. }
}

fn Records.with_pods(take self, numbers: [Int]) -> Records {
  var records = self
  for number in numbers {
    records = records.after(:add_pod(attempt(number, 1, 2, :failed)))
  }

  records
}

fn Records.free_numbers(self, up_to: Int) -> List<Int> {
  List.filled_by(up_to, at => at + 1).filter(number => {
    _ = @with_pods([number]) catch _ { return false }
    true
  })
}

test "a number that was skipped stays free, until a pod has had it" {
  records = sample().records.with_pods([12, 8, 5, 11, 14])
  expect records.free_numbers(16) == [6, 7, 9, 10, 13, 15, 16]
  deleted = each(4, 8, 12, 14)
  after = records.after(:remove_pod(PodNumber(u32(deleted))))
  expect after.free_numbers(16) == records.free_numbers(16)
  expect after.with_pods([deleted]) fails Refusal {
    reason: "Pod {deleted} was deleted, and its number can't be used again.",
  }
}

test "a gap in an old file's numbers is a deleted pod's, even once later ones are skipped" {
  highest_pod_number = u32(each(0, 6))
  free: List<Int> = if highest_pod_number == 0 { [5, 6, 7, 8] } else { [7, 8] }
  pods: List<Pod> = [attempt(1, 1, 2, :failed), attempt(4, 1, 2, :failed)]
  old_file = Records { plants: sample().records.plants, pods, highest_pod_number }
  expect old_file.free_numbers(8) == free and old_file.with_pods([9]).free_numbers(9) == free
}

test "a skipped number is used up by a pod that's put in the file by hand" {
  var records = sample().records.with_pods([8])
  records.pods.push(attempt(6, 1, 2, :failed))
  expect records.free_numbers(8) == [5, 7]
  expect records.after(:remove_pod(PodNumber(6))).free_numbers(8) == [5, 7]
}

test "neither plant of a wanted cross can be deleted until it's unmarked" {
  marked = Records { plants: [wild(1, "A"), wild(2, "B")] }.after(:mark(cross(1, 2)))
  deletion = Change.remove_plant(id(each(1, 2)))
  expect marked.after(deletion) fails Refusal {
    reason: "This plant can't be deleted: it's a parent of the wanted cross Plant 1 × Plant 2.",
  }

  expect marked.after(:unmark(cross(1, 2))).after(deletion).plants.size == 1
}

test "a wanted cross has to name plants that are on record, and is marked once" {
  expect refusal(:mark(each(cross(1, 99), cross(99, 1))))
    == "A wanted cross has a parent that isn't on record."
  expect Collection.of(Records {
    ..sample().records,
    wanted: [cross(1, 2), cross(1, 2)],
  }) fails Refusal { reason: "A cross is marked twice." }
}

test "a wanted plant's id stays used, even if the mark is added to the file or taken out by hand" {
  (plants, wanted) = ([wild(1, "A"), wild(2, "B")], each(cross(1, 2), cross(2, 1)))
  marked = Records { plants }.after(:mark(wanted))
  expect Records { ..marked, plants: [], wanted: [] }.next_plant_id() == id(3)
  by_hand = Records { plants, wanted: [wanted] }
  expect by_hand.after(:unmark(wanted)).after(:remove_plant(id(2))).next_plant_id() == id(3)
}
