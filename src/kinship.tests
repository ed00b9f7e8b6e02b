import ./fixtures { Births, bred, cross, family, id, wild }

// 4 and 5 are siblings from reverse crosses, 6 is their half sibling, and 7 is their offspring.
fn textbook_family() -> Pedigree {
  Pedigree.of([
    wild(1, "A"),
    wild(2, "B"),
    wild(3, "A"),
    bred(4, 1, 2),
    bred(5, 2, 1),
    bred(6, 1, 3),
    bred(7, 4, 5),
    bred(8, 1, none),
    bred(9, 1, none),
    bred(10, none, none),
    bred(11, none, none),
  ])
}

fn closeness(first: Int, second: Int) -> (Relationship, F64) {
  pedigree = textbook_family()
  (seed, pollen) = (id(first), id(second))
  shared = shared_forebears(pedigree, Cross { seed, pollen })
  coefficient = Kinship.of(pedigree).between(pedigree.position(seed), pedigree.position(pollen))
  (relationship(pedigree.plant(seed), pedigree.plant(pollen), shared), coefficient)
}

test "the textbook relationships have their usual coefficients" {
  expect closeness(1, 1) == (:same_plant, 0.5)
  expect closeness(7, 7) == (:same_plant, 0.625)
  expect closeness(1, 4) == (:parent_and_child, 0.25)
  expect closeness(7, 4) == (:parent_and_child, 0.375)
  expect closeness(4, 5) == (:full_siblings, 0.25)
  expect closeness(4, 6) == (:half_siblings, 0.125)
  expect closeness(8, 9) == (:half_siblings, 0.125)
  expect closeness(7, 1) == (:direct_line, 0.25)
  expect closeness(7, 6) == (:relatives, 0.125)
  expect closeness(1, 3) == (:unrelated, 0.0)
  expect closeness(10, 11) == (:unrelated, 0.0)
}

test "shared forebears come nearest first, and can include one of the two plants" {
  expect shared_forebears(textbook_family(), cross(7, 4)) == [
    SharedForebear { id: id(4), above_seed: 1, above_pollen: 0 },
    SharedForebear { id: id(1), above_seed: 2, above_pollen: 1 },
    SharedForebear { id: id(2), above_seed: 2, above_pollen: 1 },
  ]
}

// The textbook's recursion, which goes up from the younger of the two plants.
fn plain_kinship(plants: [Plant], first: PlantId?, second: PlantId?) -> F64 {
  (some(a), some(b)) = (first, second) else return 0.0
  (older, younger) = if a < b { (a, b) } else { (b, a) }
  parents = plants[Int(u32(younger))].parents()
  if a == b {
    return (1.0 + plain_kinship(plants, parents.seed, parents.pollen)) / 2.0
  }

  (plain_kinship(plants, parents.seed, older) + plain_kinship(plants, parents.pollen, older)) / 2.0
}

test "kinship matches the textbook, and is zero only with no shared forebear" (births: Births) {
  plants = family(births)
  pedigree = Pedigree.of(plants.reversed())
  kinship = Kinship.of(pedigree)
  for first, seed in pedigree.plants {
    for second, pollen in pedigree.plants {
      expected = plain_kinship(plants, seed.id, pollen.id)
      expect kinship.between(first, second) == expected
      expect kinship.with_all(first)[second] == expected
      shared = shared_forebears(pedigree, Cross { seed: seed.id, pollen: pollen.id })
      expect shared.is_empty() == (expected == 0.0)
    }
  }
}
