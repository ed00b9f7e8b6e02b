import ./fixtures { attempt, bred, cross, id, packet, sample, wild }
import ./records { Change }

fn refusal(change: Change) -> Text? {
  before = sample()
  _ = Collection.of(before.records_after(change)) catch e { return e.reason }
  none
}

test "a cross in the sample has both parents' species, and its unknown share" {
  expect "{sample().cross_ancestry(cross(7, 9))}"
    == "1/4 Papilionanthe teres, 1/4 Vanda dearei, 1/8 Papilionanthe hookeriana, "
      + "1/8 Vanda insignis, 1/4 unknown parentage"
}

test "a plant can't be given its grandchild as a parent, or another plant's name" {
  expect refusal(:put_plant(bred(1, none, 9))) == "A plant can't be its own ancestor."
  expect refusal(:put_plant(Plant { ..wild(10, "A"), name: "mandai pink" }))
    == "There's already a plant called mandai pink."
}

test "pollen and pods have to name plants that are on record, and a pod's number is its own" {
  expect refusal(:add_packet(packet(99, "2027-01-01", 9)))
    == "Some pollen comes from a plant that isn't on record."
  expect refusal(:add_pod(each(attempt(5, 1, 99, :failed), attempt(5, 99, 1, :failed))))
    == "A pod has a parent that isn't on record."

  pod = attempt(1, 1, 1, :failed)
  expect Collection.of(Records { plants: [wild(1, "A")], pods: [pod, pod] }) fails Refusal { .. }
}

test "a plant that she doesn't grow is a pollen parent once its pollen is stored" {
  before = sample()
  expect not before.pollen_parents.has(id(4))
  after = Collection.of(before.records.after(:add_packet(packet(4, "2027-01-01", 90))))
  expect after.pollen_parents.has(id(4)) and not after.seed_parents.has(id(4))
}

test "a wanted cross has to name plants that are on record, and is marked once" {
  expect refusal(:mark(each(cross(1, 99), cross(99, 1))))
    == "A wanted cross has a parent that isn't on record."
  expect Collection.of(Records {
    ..sample().records,
    wanted: [cross(1, 2), cross(1, 2)],
  }) fails Refusal { reason: "A cross is marked twice." }
}
