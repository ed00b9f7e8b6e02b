// The list of plants, including the forebears that she doesn't grow.
import extra/term_ui as ui
import ./app { App }
import ./plant_form { PlantForm }
import ./styles

const columns = [
  ui.TableColumn { title: "Plant", width: :weighted(2) },
  ui.TableColumn { title: "Parentage", width: :weighted(3) },
  ui.TableColumn { title: "Flowers", width: :fixed(16) },
]

pub fn show(edit app: App) {
  collection = app.book.collection
  app.plant_row = ui.table_list(
    "plants",
    columns,
    collection.by_name.size,
    app.plant_row,
    (row, column) => {
      plant = collection.plant(collection.by_name[row])
      text: Text = match column {
        0 => plant.name
        1 => collection.parentage(plant)
        else => if plant.is_growing { "{plant.season}" } else { "not grown" }
      }

      ui.label(text, style: if plant.is_growing { styles.plain } else { styles.muted })
    },
  )

  if ui.is_pressed(:char('a'), help: "add") { app.dialog = :plant(PlantForm {}) }

  id = collection.by_name.get(app.plant_row) else return
  if ui.is_pressed(:char('e'), help: "edit") or ui.is_pressed(:enter) {
    app.dialog = :plant(PlantForm.of(collection.plant(id), collection.value))
  }

  if ui.is_pressed(:char('d'), help: "delete") {
    app.dialog = :delete(collection.name(id), :remove_plant(id))
  }

  ui.panel(collection.name(id), height: :fixed(6), padding: (1, 0), () => {
    ui.text(collection.parentage(collection.plant(id)))
    ui.text("Ancestry: {collection.ancestry(id)}")
  })
}
