import ./collection { Collection }
import ./fixtures { cross, id, packet, sample, wild }

test "a plant can be deleted only if nothing refers to it" {
  (number, use) = each((5, "it's a parent of Pda. Tan Chay Yan"), (9, "it's a parent of pod 4"))
  expect sample().records_after(:remove_plant(id(number))) fails Refusal {
    reason: "This plant can't be deleted: {use}.",
  }

  stored = Records { plants: [wild(1, "A")], packets: [packet(1, "2027-01-01", 9)] }
  expect Collection.of(stored).records_after(:remove_plant(id(1))) fails Refusal { .. }
  expect stored.after(:remove_packet(0)).after(:remove_plant(id(1))) == Records {}
}

test "neither plant of a wanted cross can be deleted until it's unmarked" {
  marked = Records { plants: [wild(1, "A"), wild(2, "B")] }.after(:mark(cross(1, 2)))
  deletion = Change.remove_plant(id(each(1, 2)))
  expect Collection.of(marked).records_after(deletion) fails Refusal {
    reason: "This plant can't be deleted: it's a parent of the wanted cross Plant 1 × Plant 2.",
  }

  expect marked.after(:unmark(cross(1, 2))).after(deletion).plants.size == 1
}

test "new records are numbered after the highest in use" {
  expect Records {}.next_plant_id() == id(1)
  expect Records { plants: [wild(7, "A"), wild(2, "B")] }.next_plant_id() == id(8)
  expect Records { plants: [wild(0xffff_ffff, "A")] }.next_plant_id() fails Refusal { .. }
}

test "a wanted plant's id stays used, even if the mark is added to the file or taken out by hand" {
  (plants, wanted) = ([wild(1, "A"), wild(2, "B")], each(cross(1, 2), cross(2, 1)))
  marked = Records { plants }.after(:mark(wanted))
  expect Records { ..marked, plants: [], wanted: [] }.next_plant_id() == id(3)
  by_hand = Records { plants, wanted: [wanted] }
  expect by_hand.after(:unmark(wanted)).after(:remove_plant(id(2))).next_plant_id() == id(3)
}
