// The whole screen: the open page, what surrounds it, and the keys that work on every page.
import extra/term_ui as ui
import ./app { App }
import ./plants_page
import ./styles

pub fn show(edit app: App) {
  ui.row(() => {
    ui.label("Orchid Crossing Table", style: styles.heading)
    ui.spacer()
    ui.label("{app.today}")
  })

  plants_page.show(edit app)
  if ui.is_pressed(:char('q'), help: "quit") { ui.quit() }
  ui.key_help()
}
