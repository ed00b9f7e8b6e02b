// The whole screen: the open page, what surrounds it, and the keys that work on every page.
import extra/term_ui as ui
import ../export { Export }
import ./app { App, Page }
import ./crosses_page
import ./dialogs
import ./help_page
import ./plan_page
import ./plants_page
import ./pods_page
import ./pollen_page
import ./styles

pub fn show(edit app: App) {
  ui.intercept_keys(_ => {
    app.notice = none
    false
  })

  show_tabs(edit app)
  for problem in reverse app.book.problems { ui.label(warning(problem.export), style: styles.bad) }

  match app.page {
    :crosses => crosses_page.show(edit app)
    :plants => plants_page.show(edit app)
    :pollen => pollen_page.show(edit app)
    :pods => pods_page.show(edit app)
    :plan => plan_page.show(edit app)
    :help => help_page.show()
  }

  if ui.is_pressed(:char('w'), help: "write") { app.write_exports() }
  if ui.is_pressed(:char('u'), help: "undo") { app.undo() }
  if ui.is_pressed(:char('q'), help: "quit") { ui.quit() }
  if app.dialog is none and app.notice is some(notice) {
    ui.text(notice.text, style: if notice.is_refusal { styles.bad } else { styles.good })
  } else {
    ui.key_help()
  }

  dialogs.show(edit app)
}

table warning(export: Export) -> Str {
  :labels   => "The labels are out of date. Press w to write them again."
  :calendar => "pods.ics is out of date. Press w to write it again."
}

fn show_tabs(edit app: App) {
  ui.row(gap: 1, () => {
    for page in Page.all {
      style = if page == app.page { styles.open_tab } else { styles.muted }
      ui.label("{page.key} {page.title}", style: style)
      if ui.is_pressed(:char(page.key)) { app.page = page }
    }

    ui.spacer()
    due = app.collection().records.pods.count(pod => pod.is_due(app.today))
    if due > 0 {
      ui.label("{due.with_noun("pod", "pods")} to check", style: styles.due)
    }

    ui.label(" {app.today}")
  })
}
