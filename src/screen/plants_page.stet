// The list of plants, including the forebears that she doesn't grow.
import extra/term_ui as ui
import ../ancestry { Ancestry, Share }
import ./app { App }
import ./layout { rows_needed }
import ./plant_form { PlantForm }
import ./styles
import ./wording { percent }

const columns = [
  ui.TableColumn { title: "Plant", width: :weighted(2) },
  ui.TableColumn { title: "Parentage", width: :weighted(3) },
  ui.TableColumn { title: "Flowers", width: :fixed(16) },
]

const detail_rows = 4
const max_detail_rows = 12

pub fn show(edit app: App) {
  collection = app.book.collection
  app.plant_row = ui.table_list(
    "plants",
    columns,
    collection.by_name.size,
    app.plant_row,
    (row, column) => {
      plant = collection.plant(collection.by_name[row])
      text: Text = match column {
        0 => plant.name
        1 => collection.parentage(plant)
        else => if plant.is_growing { "{plant.season}" } else { "not grown" }
      }

      ui.label(text, style: if plant.is_growing { styles.plain } else { styles.muted })
    },
  )

  if ui.is_pressed(:char('a'), help: "add") { app.dialog = :plant(PlantForm {}) }

  id = collection.by_name.get(app.plant_row) else return
  if ui.is_pressed(:char('e'), help: "edit") or ui.is_pressed(:enter) {
    app.dialog = :plant(PlantForm.of(collection.plant(id), collection.value))
  }

  if ui.is_pressed(:char('d'), help: "delete") {
    app.dialog = :delete(collection.name(id), :remove_plant(id))
  }

  parentage = collection.parentage(collection.plant(id))
  show_details(collection.name(id), parentage, collection.ancestry(id))
}

// The panel grows only if pooling the species isn't enough.
fn show_details(name: Str, parentage: Str, ancestry: Ancestry) {
  ui.with_size(height: :fit, (outer_width, _) => {
    width = max(outer_width - 4, 1)  // inside the border and the padding
    details = fit_details(parentage, ancestry, width)
    rows = max(rows_needed(details, width), detail_rows)
    ui.panel(name, height: :fixed(rows + 2), padding: (1, 0), () => ui.text(details))
  })
}

fn fit_details(parentage: Str, ancestry: Ancestry, width: Size) -> Text {
  shares = ancestry.shares()
  whole = describe(parentage, shares)
  if rows_needed(whole, width) <= detail_rows { return whole }

  fewest = ancestry.summary(2)
  var details = describe(parentage, fewest)
  if rows_needed(details, width) > max_detail_rows {
    return describe(parentage, fewest, is_exact: false)
  }

  for count in 3..shares.size {
    longer = describe(parentage, ancestry.summary(count))
    if rows_needed(longer, width) > detail_rows { break }
    details = longer
  }

  details
}

fn describe(parentage: Str, shares: [Share], is_exact: Bool = true) -> Text {
  parts = shares.map(share => {
    "{if is_exact { share.fraction() } else { percent(share.approximate()) }} {share.name()}"
  })

  "{parentage}\nAncestry: {parts.join(", ")}"
}
