// Who descends from whom. A Pedigree never changes, so a correction builds a new one.
import ./plant { Plant, PlantId }

pub type Pedigree { pub readonly plants: List<Plant>, positions: Map<PlantId, Size> }
  claim every at, plant in @plants { @positions.get(plant.id) == at }
  claim every id, at in @positions { at < @plants.size and @plants[at].id == id }

  // Every plant comes after its parents, so a walk up the family tree always ends.
  claim every at, plant in @plants {
    comes_before(@positions, plant.parents().seed, at)
      and comes_before(@positions, plant.parents().pollen, at)
  }

spec fn comes_before(positions: Map<PlantId, Size>, parent: PlantId?, end: Int) -> Bool {
  id = parent else return true
  positions.get(id) is some(at) and at < end
}

// Each plant in the line is a child of the next.
spec fn is_line_of_descent(pedigree: Pedigree, line: [Plant]) -> Bool {
  (every plant in line { pedigree.plants.has(plant) })
    and (every step in 1..line.size { line[step - 1].is_child_of(line[step].id) })
}

pub proof fn no_plant_is_its_own_ancestor(pedigree: Pedigree, line: [Plant]) {
  require line.size >= 2, is_line_of_descent(pedigree, line)
  claim line[line.size - 1].id != line[0].id

  ancestors_come_first(pedigree, line, line.size - 1)
}

proof fn ancestors_come_first(pedigree: Pedigree, line: [Plant], step: Int) {
  require 1 <= step < line.size, is_line_of_descent(pedigree, line)
  claim pedigree.positions.get(line[0].id) is some(at)
    and comes_before(pedigree.positions, line[step].id, at)

  if step > 1 { ancestors_come_first(pedigree, line, step - 1) }
}

pub type Flaw = repeated_id | missing_parent | own_ancestor

// The plants can be in any order.
pub fn Pedigree.of(plants: [Plant]) -> Pedigree {
  // A loop is never resolved by dropping a plant or a parent.
  claim if succeeds {
    every plant in plants { result.plants.has(plant) }
  }

  ids = Set.of(plants.map(plant => plant.id))
  if ids.size < plants.size { fail Flaw.repeated_id }
  if not plants.all(plant => plant.parents().known().all(id => ids.has(id))) {
    fail Flaw.missing_parent
  }

  var pedigree = Pedigree { plants: [], positions: Map() }
  var is_placed = List.filled(plants.size, false)
  while is_placed.has(false) {
    invariant every at, plant in plants { not is_placed[at] or pedigree.plants.has(plant) }

    placed_before = pedigree.plants.size
    for index, next in plants {
      if not is_placed[index] { is_placed[index] = pedigree.place(next) }
    }

    // Each plant that's left is waiting for another that's left, so they hold a loop.
    if pedigree.plants.size == placed_before { fail Flaw.own_ancestor }
  }

  pedigree
}

// Adds a new plant at the end, unless one of its parents has yet to be added.
fn Pedigree.place(edit self, plant: Plant) -> Bool {
  claim @plants == if result { old @plants + [plant] } else { old @plants }

  parents = plant.parents()
  if @has(plant.id) { return false }
  if parents.seed is some(id) and not @has(id) { return false }
  if parents.pollen is some(id) and not @has(id) { return false }
  @positions[plant.id] = @plants.size
  @plants.push(plant)
  true
}

pub fn Pedigree.has(self, id: PlantId) -> Bool { @positions.has(id) }

// Returns where the plant is in `plants`.
pub fn Pedigree.position(self, id: PlantId) -> Size {
  claim result < @plants.size and @plants[result].id == id

  @positions.get(id) else panic("every id that's in use names a plant")
}

pub fn Pedigree.plant(self, id: PlantId) -> read Plant { @plants[@position(id)] }
