// What the collector records about one plant.
import unicode
import ./season { Season }

pub type PlantId = distinct u32
pub type Name = Text where not it.is_blank(), "can't be blank"

// A parent that's none is unknown. Both are the same plant after a self-pollination.
pub data Parents { seed: PlantId? = none, pollen: PlantId? = none }

// Throughout the program, `seed` is a cross's seed parent and `pollen` is its pollen parent. The
// reverse cross is another one.
pub data Cross { seed: PlantId, pollen: PlantId }

pub fn Cross.has(self, id: PlantId) -> Bool { @seed == id or @pollen == id }

pub type Origin = species(Name) | bred(Parents)

pub data Plant {
  id: PlantId,
  name: Name,
  origin: Origin,
  season: Season = Season {},
  // This is false for a plant that's only on record, such as a forebear or a friend's plant.
  is_growing: Bool = true,
  // Her figure for how long its pollen keeps, if she has given one. A packet has its own.
  keeping_days: Size? = none,
}

// The word "unknown" counts as blank. A saved plant may have it as its species.
pub fn is_blank_species(text: Str) -> Bool {
  key = unicode.name_key(text)
  key.is_empty() or key == "unknown"
}

// This is none for a bred plant, and for one that's wholly unknown.
pub fn Plant.species(self) -> Str? {
  if @origin is :species(name) and not is_blank_species(name) { name } else { none }
}

// A wild species has no parents on record.
pub fn Plant.parents(self) -> Parents {
  if @origin is :bred(parents) { parents } else { Parents {} }
}

pub fn Plant.is_child_of(self, id: PlantId) -> Bool {
  claim result == (@origin is :bred(parents) and (parents.seed == id or parents.pollen == id))

  @parents().seed == id or @parents().pollen == id
}

pub fn Parents.known(self) -> List<PlantId> {
  claim every id: PlantId { result.has(id) == (@seed == id or @pollen == id) }

  [@seed, @pollen].filter_map(parent => parent)
}
