// The crossing table, and what can be done with the selected cross.
import extra/term_ui as ui
import ../plant { Cross, PlantId }
import ../refusal { Refusal }
import ./app { App }
import ./cross_details
import ./find_form { FindForm }
import ./grid
import ./plant_form { PlantForm }
import ./pod_form { PodForm }
import ./pollen_form { PollenForm }
import ./styles

// With fewer rows, the summary would crowd out the table.
const min_rows_for_summary = 18

pub fn show(edit app: App) {
  collection = app.book.collection
  cross = app.grid.selection(collection.value) else return show_welcome(edit app)
  if app.is_report_open { return show_report(edit app, cross) }

  ui.with_size((columns, rows) => {
    app.grid.show(collection.value, app.today)
    ui.label(grid.legend, style: styles.muted)
    if rows >= min_rows_for_summary {
      cross_details.show_summary(collection.value, cross, app.today, columns)
    }
  })

  if ui.is_pressed(:char('p'), help: "pollinate") {
    app.dialog = :pod(PodForm.for_cross(cross, collection.value, app.today))
  }

  if ui.is_pressed(:char('s'), help: "store pollen") {
    app.dialog = :pollen(PollenForm.from_plant(cross.pollen, collection.value, app.today))
  }

  if ui.is_pressed(:enter, help: "more") { app.is_report_open = true }
  if ui.is_pressed(:char('n'), help: "next") { select_next_suggestion(edit app, cross.seed) }
  if ui.is_pressed(:char('/'), help: "find") { app.dialog = :find(FindForm {}) }
  if ui.is_pressed(:char('m')) { app.toggle_mark(cross) }
  if ui.is_pressed(:char('r')) { select_reverse(edit app, cross) }
  if ui.is_pressed(:char('a')) { app.dialog = :plant(PlantForm {}) }
}

fn show_report(edit app: App, cross: Cross) {
  collection = app.book.collection
  ui.separator()
  ui.scroll("report", () => {
    cross_details.show_report(collection.value, cross, app.today)
  })

  if ui.is_pressed(:escape, help: "back") or ui.is_pressed(:enter) { app.is_report_open = false }
}

fn show_welcome(edit app: App) {
  ui.spacer()
  ui.text("The table has a row and a column for each plant that you grow.", align: :center)
  ui.text("Press a to add one.", align: :center)
  ui.spacer()
  if ui.is_pressed(:char('a'), help: "add a plant") { app.dialog = :plant(PlantForm {}) }
}

// Goes along the row, and round to its start.
fn select_next_suggestion(edit app: App, seed: PlantId) {
  collection = app.book.collection
  pollen_parents = collection.pollen_parents
  start = app.grid.columns.position(pollen_parents)
  for step in 1..=pollen_parents.size {
    pollen = pollen_parents[(start + step) % pollen_parents.size]
    if collection.advise(Cross { seed, pollen }, app.today) is :suggested(_, _) {
      return app.grid.columns.select(pollen)
    }
  }

  app.refuse(Refusal { reason: "No cross is suggested for this seed parent." })
}

fn select_reverse(edit app: App, cross: Cross) {
  if not app.collection().plant(cross.pollen).is_growing {
    return app.refuse(Refusal { reason: "A plant that you don't grow can't carry a pod." })
  }

  app.grid.rows.select(cross.pollen)
  app.grid.columns.select(cross.seed)
}
