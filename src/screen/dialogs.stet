// The boxes that open over a page. A form that's refused stays open, with what was typed.
import extra/term_ui as ui
import ../records { Change, Records }
import ./app { App }
import ./find_form { FindForm }
import ./plant_form { PlantForm }
import ./pod_form { PodForm }
import ./pollen_form { PollenForm }
import ./styles

pub type Dialog =
  | plant(PlantForm)
  | pollen(PollenForm)
  | pod(PodForm)
  | find(FindForm)
  | delete(what: Text, change: Change)

table title(dialog: Dialog) -> Text {
  :plant(_)     => "Plant"
  :pollen(_)    => "Stored pollen"
  :pod(_)       => "Pollination"
  :find(_)      => "Find a cross"
  :delete(_, _) => "Delete"
}

pub fn show(edit app: App) {
  var dialog = app.dialog else return
  ui.dialog("dialog", title(dialog), width: :fixed(70), () => ui.column(padding: (1, 0), () => {
    is_entered = dialog.show_fields(app.collection().records)
    app.dialog = dialog
    ui.text(app.notice?.text else " ", style: styles.bad)
    if is_entered or ui.is_pressed(:enter) {
      submit(edit app, dialog) catch e { app.refuse(e) }
    }

    if ui.is_pressed(:escape) { app.dialog = none }
    ui.label(
      if dialog is :delete(_, _) {
        "Enter delete  Esc keep"
      } else {
        "Tab next field  Enter done  Esc cancel"
      },
      style: styles.muted,
    )
  }))
}

fn Dialog.show_fields(edit self, records: Records) -> Bool {
  match edit self {
    :plant(form) => form.show(records.plants)
    :pollen(form) => form.show(records)
    :pod(form) => form.show(records)
    :find(form) => form.show(records.plants)
    :delete(what, _) => {
      ui.text("Delete {what}?")
      false
    }
  }
}

fn submit(edit app: App, dialog: Dialog) {
  collection = app.book.collection
  match dialog {
    :plant(form) => app.apply(form.read(collection.records))
    :pollen(form) => app.apply(form.read(collection.records, app.today))
    :pod(form) => app.apply(form.read(collection.records, app.today))
    :delete(_, change) => app.apply(change)
    :find(form) => {
      app.grid = form.read(app.grid, collection.value)
      app.dialog = none
    }
  }
}
