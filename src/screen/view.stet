// The whole screen: the open page, what surrounds it, and the keys that work on every page.
import extra/term_ui as ui
import ./app { App }
import ./dialogs
import ./plants_page
import ./styles

pub fn show(edit app: App) {
  ui.intercept_keys(_ => {
    app.notice = none
    false
  })

  ui.row(() => {
    ui.label("Orchid Crossing Table", style: styles.heading)
    ui.spacer()
    ui.label("{app.today}")
  })

  plants_page.show(edit app)
  if app.dialog is none and app.notice is some(notice) {
    ui.text(notice.text, style: if notice.is_refusal { styles.bad } else { styles.good })
  }

  if ui.is_pressed(:char('u'), help: "undo") { app.undo() }
  if ui.is_pressed(:char('q'), help: "quit") { ui.quit() }
  ui.key_help()
  dialogs.show(edit app)
}
