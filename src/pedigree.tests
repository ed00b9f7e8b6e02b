import ./fixtures { bred, id, wild }

test "parents can be recorded after their children" {
  pedigree = Pedigree.of([bred(1, 2, 3), bred(2, 3, none), wild(3, "Vanda dearei")])
  expect pedigree.plants.map(plant => plant.id) == [id(3), id(2), id(1)]
  expect pedigree.plant(id(2)).name == "Plant 2"
}

test "a flawed pedigree is refused, with the reason" {
  expect Pedigree.of([bred(1, none, 1)]) fails :own_ancestor
  expect Pedigree.of([bred(1, 2, none), bred(2, none, 3), bred(3, 1, 1)]) fails :own_ancestor
  expect Pedigree.of([bred(1, 2, none)]) fails :missing_parent
  expect Pedigree.of([wild(1, "A"), wild(1, "B")]) fails :repeated_id
}

type Few = Int where 0 <= it < 5

fn descends(plants: [Plant], from: PlantId, ancestor: PlantId, steps: Int) -> Bool {
  steps > 0 and plants[Int(u32(from))].parents().known().any(parent => {
    parent == ancestor or descends(plants, parent, ancestor, steps - 1)
  })
}

test "parentage is refused only if it has a loop" (parents: [(Few?, Few?); 5]) {
  plants = List.filled_by(5, at => bred(at, parents[at].0, parents[at].1))
  if plants.any(plant => descends(plants, plant.id, plant.id, 5)) {
    expect Pedigree.of(plants) fails :own_ancestor
  } else {
    expect Pedigree.of(plants).plants.sorted_by(plant => plant.id) == plants
  }
}
