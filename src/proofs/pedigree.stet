// Lemmas about loops in a pedigree.
part of pedigree

proof fn ancestors_come_first(pedigree: Pedigree, line: [Plant], step: Int) {
  require 1 <= step < line.size, is_line_of_descent(pedigree.plants, line)
  claim pedigree.positions.get(line[0].id) is some(at)
    and comes_before(pedigree.positions, line[step].id, at)

  if step > 1 { ancestors_come_first(pedigree, line, step - 1) }
}

// If each of some plants has a parent among them, a walk up through them has to meet itself.
proof fn walk_meets_itself(plants: [Plant], stuck: [Plant], walk: [Plant]) {
  require every child in stuck {
    plants.has(child) and any parent in stuck { child.is_child_of(parent.id) }
  }

  require walk.size >= 1, is_line_of_descent(stuck, walk), walk.all_distinct(plant => plant)
  require walk.size <= stuck.size
  claim has_loop(plants)
  decreases stuck.size - walk.size

  last = walk[walk.size - 1]
  if stuck.first_where(plant => last.is_child_of(plant.id)) is some(parent) {
    if walk.find(parent) is some(at) {
      prove is_loop(plants, Line { plants: walk[at..] + [parent] })
    } else {
      pigeonhole(walk + [parent], plant => plant, stuck)
      walk_meets_itself(plants, stuck, walk + [parent])
    }
  }
}

// `placed` holds some of the plants, and none of the rest can join it.
proof fn stuck_plants_hold_a_loop(plants: [Plant], placed: Pedigree) {
  require has_every_parent(plants), any plant in plants { not placed.has(plant.id) }
  require every plant in plants { placed.has(plant.id) or placed.lacks_parent_of(plant) }
  claim has_loop(plants)

  // Each of these lacks a parent that's on record, so that parent is stuck too.
  stuck = plants.filter(plant => not placed.has(plant.id))
  walk_meets_itself(plants, stuck, stuck[..1])
}
