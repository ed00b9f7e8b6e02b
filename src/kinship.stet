// How closely two plants are related, as far as the records go. Wild plants and unknown parents
// count as unrelated to one another.
import ./pedigree { Pedigree }
import ./plant { Cross, Plant, PlantId }

// The coefficient of kinship is the chance that a gene from each of two plants is a copy of the
// same forebear's gene. It's also the inbreeding coefficient of their seedlings.
//
// A table of every pair would grow with the square of the collection. So this keeps that table's
// factors, from which two sweeps of the pedigree give any row (Colleau, 2002). Plants are numbered
// by their positions in the pedigree.
pub type Kinship { members: List<Member> }

// `variance` is the part of a plant's genetic variance that its known parents don't account for.
type Member { parents: [Size?; 2], variance: F64 }

pub fn Kinship.of(pedigree: Pedigree) -> Kinship {
  var kinship = Kinship { members: [] }, with_itself = List<F64>()
  for plant in pedigree.plants {
    seed = plant.parents().seed.map(id => pedigree.position(id))
    pollen = plant.parents().pollen.map(id => pedigree.position(id))
    var variance = 1.0, inbreeding = 0.0
    if seed is some(at) { variance -= with_itself[at] / 2.0 }
    if pollen is some(at) { variance -= with_itself[at] / 2.0 }
    if seed is some(first) and pollen is some(second) {
      inbreeding = kinship.between(first, second)
    }

    kinship.members.push(Member { parents: [seed, pollen], variance })
    with_itself.push((1.0 + inbreeding) / 2.0)
  }

  kinship
}

pub fn Kinship.between(self, first: Size, second: Size) -> F64 {
  row(@members[..max(first, second) + 1], first)[second]
}

// Returns one plant's kinship with each plant in the pedigree.
pub fn Kinship.with_all(self, plant: Size) -> List<F64> { row(@members, plant) }

fn row(members: [Member], plant: Size) -> List<F64> {
  // On the way up, each value is the share of the plant's genes that passed through that member.
  var values = List.filled(members.size, 0.0)
  values[plant] = 1.0
  for at in reverse 0..plant + 1 {
    if values[at] == 0.0 { continue }
    for parent in members[at].parents {
      if parent is some(above) { values[above] += values[at] / 2.0 }
    }
  }

  // On the way down, it becomes the plant's kinship with that member.
  for at, member in members {
    values[at] *= member.variance / 2.0
    for parent in member.parents {
      if parent is some(above) { values[at] += values[above] / 2.0 }
    }
  }

  values
}

// The generations count up from each parent by the shortest way, so 0 is that parent itself.
pub data SharedForebear { id: PlantId, above_seed: Int, above_pollen: Int }

// Lists the plants that are on both sides of a cross, the nearest first.
pub fn shared_forebears(pedigree: Pedigree, cross: Cross) -> List<SharedForebear> {
  pollen_side = generations_above(pedigree, cross.pollen)
  var shared = generations_above(pedigree, cross.seed).filter_map((id, above_seed) => {
    pollen_side.get(id).map(above_pollen => SharedForebear { id, above_seed, above_pollen })
  })

  shared.sort_by(forebear => (forebear.above_seed + forebear.above_pollen, forebear.id))
  shared
}

fn generations_above(pedigree: Pedigree, start: PlantId) -> Map<PlantId, Int> {
  var found = Map.of_pairs([(start, 0)]), waiting = Deque<PlantId>()
  waiting.push_back(start)
  while waiting.pop_front() is some(child) {
    for parent in pedigree.plant(child).parents().known() {
      if found.has(parent) { continue }
      found[parent] = found[child] + 1
      waiting.push_back(parent)
    }
  }

  found
}

pub table Relationship | words: Str {
  same_plant           | "the same plant"
  parent_and_child     | "parent and offspring"
  full_siblings        | "full siblings"
  direct_line          | "forebear and descendant"
  half_siblings        | "half siblings"
  relatives            | "relatives"
  unrelated            | "no known relation"
}

pub fn relationship(seed: Plant, pollen: Plant, shared: [SharedForebear]) -> Relationship {
  if seed.id == pollen.id { return :same_plant }
  if seed.is_child_of(pollen.id) or pollen.is_child_of(seed.id) { return :parent_and_child }

  (ours, theirs) = (seed.parents().known().sorted(), pollen.parents().known().sorted())
  if ours.size == 2 and ours == theirs { return :full_siblings }
  if shared.any(each => each.id == seed.id or each.id == pollen.id) { return :direct_line }
  if ours.any(parent => theirs.has(parent)) { return :half_siblings }
  if shared.is_empty() { :unrelated } else { :relatives }
}
