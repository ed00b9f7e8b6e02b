// Which plant a name, or a part of one, stands for.
import unicode
import ../collection { unknown_parent }
import ../plant { Plant, PlantId }
import ../refusal { Refusal }

// A whole name wins over the longer names that contain it.
pub fn matching(plants: [Plant], typed: Str) -> List<Plant> {
  key = unicode.name_key(typed)
  found = plants.filter(plant => unicode.name_key(plant.name).contains(key))
  if found.first_where(plant => unicode.name_key(plant.name) == key) is some(exact) {
    return [exact]
  }

  found
}

// The word that's shown for a missing parent counts as blank, unless it's a plant's whole name.
pub fn names_no_plant(plants: [Plant], typed: Str) -> Bool {
  key = unicode.name_key(typed)
  key.is_empty()
    or (key == unknown_parent and not plants.any(plant => unicode.name_key(plant.name) == key))
}

pub fn read_plant(plants: [Plant], typed: Str) -> PlantId? {
  if names_no_plant(plants, typed) { return none }
  name = unicode.trim(typed)
  match matching(plants, name) {
    [plant] => plant.id
    [] => fail Refusal {
      reason: "No plant is called {name}. Add it first, even if you don't grow it.",
    }
    else => fail Refusal { reason: "Several plants match {name}. Type more of the name." }
  }
}

// Returns none while what she has typed stands for no plant, or for several.
pub fn named_plant(plants: [Plant], typed: Str) -> PlantId? {
  read_plant(plants, typed) catch Refusal(_) { none }
}

pub fn read_required_plant(plants: [Plant], typed: Str, role: Str) -> PlantId {
  read_plant(plants, typed) else fail Refusal { reason: "Name the {role}." }
}
