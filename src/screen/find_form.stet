// The form for going straight to a cross in a large table.
import ../collection { Collection }
import ../plant { Plant }
import ../refusal { Refusal }
import ./fields { plant_field }
import ./grid { Grid }
import ./plant_names { read_plant }

pub data FindForm { seed: Text = "", pollen: Text = "" }

// Returns true when the form is submitted.
pub fn FindForm.show(edit self, plants: [Plant]) -> Bool {
  hint = "part of its name, or blank to stay"
  entered = [
    plant_field("Seed parent", edit @seed, hint, plants),
    plant_field("Pollen parent", edit @pollen, hint, plants),
  ]

  entered.has(true)
}

// Returns the grid with its selection moved.
pub fn FindForm.read(self, take grid: Grid, collection: Collection) -> Grid {
  if read_plant(collection.records.plants, @seed) is some(id) {
    if not collection.seed_parents.has(id) {
      fail Refusal { reason: "You don't grow {collection.name(id)}." }
    }

    grid.rows.select(id)
  }

  if read_plant(collection.records.plants, @pollen) is some(id) {
    if not collection.pollen_parents.has(id) {
      fail Refusal { reason: "You have no pollen from {collection.name(id)}." }
    }

    grid.columns.select(id)
  }

  grid
}
