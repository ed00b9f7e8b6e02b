// The wanted crosses, with the step that comes soonest at the top.
import time { Date }
import extra/term_ui as ui
import ../collection { Collection }
import ../plan { Outlook }
import ./app { App }
import ./pod_form { PodForm }
import ./pollen_form { PollenForm }
import ./styles
import ./wording

pub fn show(edit app: App) {
  collection = app.book.collection
  outlooks = collection.plan(app.today)
  if outlooks.is_empty() { return show_empty() }

  // Any change, or a new day, may reorder the plan. If the cross has gone, a neighbor takes its
  // row.
  row = outlooks.find_where(outlook => outlook.cross == app.plan_cross) else app.plan_row
  ui.separator()
  app.plan_row = ui.list("plan", outlooks.size, row, at => {
    show_outlook(outlooks[at], collection.value, app.today)
  })

  Outlook { cross, step, .. } = outlooks[app.plan_row]
  app.plan_cross = cross
  if step is :act(action) and ui.is_pressed(:enter, help: "record the step") {
    app.dialog = match action {
      :collect(_) => :pollen(PollenForm.from_plant(cross.pollen, collection.value, app.today))
      :pollinate(_) => :pod(PodForm.for_cross(cross, collection.value, app.today))
    }
  }

  if ui.is_pressed(:char('d'), help: "unmark") { app.toggle_mark(cross) }
}

fn show_empty() {
  ui.spacer()
  ui.text("The plan lists the crosses that you want.", align: :center)
  ui.text("To mark one, select it in the table (page 1) and press m.", align: :center)
  ui.spacer()
}

// Long names and reasons wrap, so each cross is shown in full.
fn show_outlook(outlook: Outlook, collection: Collection, today: Date) {
  kinship = collection.kinship_of(outlook.cross)
  ui.row(gap: 2, () => {
    ui.text(collection.cross_name(outlook.cross), width: :fill)
    ui.label("Kinship {wording.percent(kinship)}", width: :fixed(14))
  })

  style = match outlook.step.first_day() {
    some(day) => if day == today { styles.good } else { styles.later }
    none => styles.muted
  }

  sentence = wording.of_step(collection, outlook, today)
  ui.column(padding: (2, 0), () => ui.text(sentence, style: style))
}
