// Who descends from whom. A Pedigree never changes, so a correction builds a new one.
part proofs/pedigree

import ./plant { Plant, PlantId }

pub type Pedigree { pub readonly plants: List<Plant>, positions: Map<PlantId, Size> }
  claim every at, plant in @plants { @positions.get(plant.id) == at }
  claim every id, at in @positions { at < @plants.size and @plants[at].id == id }

  // Every plant comes after its parents, so a walk up the family tree always ends.
  claim every at, plant in @plants {
    comes_before(@positions, plant.parents().seed, at)
      and comes_before(@positions, plant.parents().pollen, at)
  }

spec fn comes_before(positions: Map<PlantId, Size>, parent: PlantId?, end: Int) -> Bool {
  id = parent else return true
  positions.get(id) is some(at) and at < end
}

// Each plant in the line is a child of the next.
spec fn is_line_of_descent(plants: [Plant], line: [Plant]) -> Bool {
  (every plant in line { plants.has(plant) })
    and (every step in 1..line.size { line[step - 1].is_child_of(line[step].id) })
}

// Unlike a plain List, this can be any length.
spec data Line { plants: List<Plant> }

spec fn is_loop(plants: [Plant], line: Line) -> Bool {
  line.plants.size >= 2
    and is_line_of_descent(plants, line.plants)
    and line.plants[line.plants.size - 1].id == line.plants[0].id
}

// Some plant is its own ancestor.
pub spec fn has_loop(plants: [Plant]) -> Bool {
  any line: Line { is_loop(plants, line) }
}

pub spec fn is_on_record(plants: [Plant], id: PlantId) -> Bool {
  any plant in plants { plant.id == id }
}

pub spec fn has_every_parent(plants: [Plant]) -> Bool {
  every plant in plants {
    (if plant.parents().seed is some(id) { is_on_record(plants, id) })
      and (if plant.parents().pollen is some(id) { is_on_record(plants, id) })
  }
}

pub proof fn no_plant_is_its_own_ancestor(pedigree: Pedigree, line: [Plant]) {
  require line.size >= 2, is_line_of_descent(pedigree.plants, line)
  claim line[line.size - 1].id != line[0].id

  ancestors_come_first(pedigree, line, line.size - 1)
}

pub type Flaw = repeated_id | missing_parent | own_ancestor

// The plants can be in any order.
pub fn Pedigree.of(plants: [Plant]) -> Pedigree {
  // A loop is never resolved by dropping a plant or a parent.
  claim if succeeds {
    every plant in plants { result.plants.has(plant) }
  }

  claim if succeeds {
    every plant in result.plants { plants.has(plant) }
  }

  // It's refused only for a flaw that it really has, so sound parentage is always accepted.
  claim (fails :repeated_id) == not plants.all_distinct(plant => plant.id)
  claim if fails :missing_parent { not has_every_parent(plants) }
  claim if fails :own_ancestor { has_loop(plants) }
  claim terminates

  ids = Set.of(plants.map(plant => plant.id))
  if ids.size < plants.size { fail Flaw.repeated_id }
  if not plants.all(plant => plant.parents().known().all(id => ids.has(id))) {
    fail Flaw.missing_parent
  }

  prove every id in ids { is_on_record(plants, id) }
  prove has_every_parent(plants)
  var pedigree = Pedigree { plants: [], positions: Map() }
  var is_placed = List.filled(plants.size, false)
  while is_placed.has(false) {
    invariant every at, plant in plants { not is_placed[at] or pedigree.plants.has(plant) }
    invariant every at, plant in plants { is_placed[at] == pedigree.has(plant.id) }
    invariant every plant in pedigree.plants { plants.has(plant) }
    invariant pedigree.plants.size == is_placed.count(placed => placed)
    decreases plants.size - pedigree.plants.size

    placed_before = pedigree.plants.size
    for index, next in plants {
      invariant every at, plant in plants { is_placed[at] == pedigree.has(plant.id) }
      invariant every plant in pedigree.plants { plants.has(plant) }
      invariant pedigree.plants.size == is_placed.count(placed => placed)
      invariant pedigree.plants.size >= placed_before
      invariant if pedigree.plants.size == placed_before {
        is_placed.has(false)
          and every at in 0..index { is_placed[at] or pedigree.lacks_parent_of(plants[at]) }
      }

      if not is_placed[index] { is_placed[index] = pedigree.place(next) }
    }

    // Each plant that's left is waiting for another that's left, so they hold a loop.
    if pedigree.plants.size == placed_before {
      proof stuck_plants_hold_a_loop(plants, pedigree)
      fail Flaw.own_ancestor
    }
  }

  pedigree
}

spec fn Pedigree.lacks_parent_of(self, plant: Plant) -> Bool {
  (plant.parents().seed is some(seed) and not @has(seed))
    or (plant.parents().pollen is some(pollen) and not @has(pollen))
}

// Adds a new plant at the end, unless one of its parents has yet to be added.
fn Pedigree.place(edit self, plant: Plant) -> Bool {
  claim @plants == if result { old @plants + [plant] } else { old @plants }
  claim result == not ((old self).has(plant.id) or (old self).lacks_parent_of(plant))
  claim every id: PlantId {
    @has(id) == ((old self).has(id) or (result and id == plant.id))
  }

  parents = plant.parents()
  if @has(plant.id) { return false }
  if parents.seed is some(id) and not @has(id) { return false }
  if parents.pollen is some(id) and not @has(id) { return false }
  @positions[plant.id] = @plants.size
  @plants.push(plant)
  true
}

pub fn Pedigree.has(self, id: PlantId) -> Bool { @positions.has(id) }

pub spec fn Pedigree.find(self, id: PlantId) -> Size? { @positions.get(id) }

// Returns where the plant is in `plants`.
pub fn Pedigree.position(self, id: PlantId) -> Size {
  claim result < @plants.size and @plants[result].id == id

  @positions.get(id) else panic("every id that's in use names a plant")
}

pub fn Pedigree.plant(self, id: PlantId) -> read Plant { @plants[@position(id)] }
