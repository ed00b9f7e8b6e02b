// The form for adding a plant or correcting one.
import unicode
import ../collection { Collection }
import ../plant { Name, Origin, Parents, Plant, PlantId, is_blank_species }
import ../records { Change, Records }
import ../refusal { Refusal }
import ../season { Season }
import ./fields { checkbox_field, plant_field, text_field }
import ./numeric { Numeric, numeric_field }
import ./parsing { read_days }
import ./plant_names { read_plant }

// `id` is none for a new plant.
pub data PlantForm {
  id: PlantId? = none,
  name: Text = "",
  species: Text = "",
  seed: Text = "",
  pollen: Text = "",
  months: Text = "",
  is_growing: Bool = true,
  keeping_days: Numeric = Numeric(),
}

pub fn PlantForm.of(plant: Plant, collection: Collection) -> PlantForm {
  PlantForm {
    id: plant.id,
    name: plant.name,
    species: plant.species() else "",
    seed: if plant.parents().seed is some(id) { collection.name(id) } else { "" },
    pollen: if plant.parents().pollen is some(id) { collection.name(id) } else { "" },
    months: "{plant.season}",
    is_growing: plant.is_growing,
    keeping_days: Numeric(if plant.keeping_days is some(days) { "{days}" } else { "" }),
  }
}

// Returns true when the form is submitted.
pub fn PlantForm.show(edit self, plants: [Plant]) -> Bool {
  parent_hint = "part of its name, or blank if unknown"
  entered = [
    text_field("Name", edit @name, "as on its label"),
    text_field("Wild species", edit @species, "such as Vanda dearei, or blank if bred"),
    plant_field("Seed parent", edit @seed, parent_hint, plants),
    plant_field("Pollen parent", edit @pollen, parent_hint, plants),
    text_field("Flowering months", edit @months, "such as Nov-Feb, Jun or all year"),
    checkbox_field("Grown", edit @is_growing, "in my collection (Space changes this)"),
    numeric_field("Pollen keeps (days)", edit @keeping_days, "how long you trust it, or blank"),
  ]

  entered.has(true)
}

pub fn PlantForm.read(self, records: Records) -> Change {
  name = Name.of(unicode.trim(@name)) else fail Refusal { reason: "A plant needs a name." }
  origin = @origin(records.plants)
  season = Season.read(@months) else fail Refusal { reason: "Write months like Nov-Feb, Jun." }
  keeping_days: Size? = if @keeping_days.text.is_blank() {
    none
  } else {
    read_days(@keeping_days.text, "the keeping time")
  }

  id = @id else records.next_plant_id()
  :put_plant(Plant { id, name, origin, season, is_growing: @is_growing, keeping_days })
}

fn PlantForm.origin(self, plants: [Plant]) -> Origin {
  parents = Parents { seed: read_plant(plants, @seed), pollen: read_plant(plants, @pollen) }
  species = Name.of(unicode.trim(@species)) else return :bred(parents)
  if is_blank_species(species) { return :bred(parents) }
  if parents != Parents {} {
    fail Refusal { reason: "Give a wild species or parents, but not both." }
  }

  :species(species)
}
