// Every pollination, with the pods that need checking at the top.
import time { Date }
import extra/term_ui as ui
import ../collection { Collection }
import ../pod { Pod, Status }
import ../refusal { Refusal }
import ./app { App }
import ./plant_form { PlantForm }
import ./pod_form { PodForm }
import ./styles

const columns = [
  ui.TableColumn { title: "Pod", width: :fit },
  ui.TableColumn { title: "Cross" },
  ui.TableColumn { title: "Outcome", width: :fixed(10) },
  ui.TableColumn { title: "Next check", width: :fixed(26) },
]

pub fn show(edit app: App) {
  collection = app.book.collection
  pods = collection.pods_by_need
  app.pod_row = ui.table_list("pods", columns, pods.size, app.pod_row, (row, column) => {
    show_cell(pods[row], column, collection.value, app.today)
  })

  if ui.is_pressed(:char('a'), help: "add") {
    app.dialog = :pod(PodForm(collection.records, app.today))
  }

  pod = pods.get(app.pod_row) else return
  ui.panel("Pod {pod.number}, pollinated on {pod.pollinated}", padding: (1, 0), () => {
    ui.text(collection.cross_name(pod.cross()))
    ui.label(
      "s it's swelling  g it gave seed  f it failed  r raise a seedling",
      style: styles.muted,
    )
  })

  handle_keys(edit app, pod)
}

fn show_cell(pod: Pod, column: Size, collection: Collection, today: Date) {
  text: Text = match column {
    0 => "{pod.number}"
    1 => collection.cross_name(pod.cross())
    2 => pod.status.words
    else => next_check(pod, today)
  }

  usual = if pod.status.is_on_plant { styles.plain } else { styles.muted }
  ui.label(text, style: if pod.is_due(today) { styles.due } else { usual })
}

fn next_check(pod: Pod, today: Date) -> Text {
  check = pod.checks().first() else return ""
  "{check.date} {check.purpose.question}{if pod.is_due(today) { " DUE" } else { "" }}"
}

fn handle_keys(edit app: App, pod: Pod) {
  if ui.is_pressed(:char('s')) { record_outcome(edit app, pod, :swelling) }
  if ui.is_pressed(:char('g')) { record_outcome(edit app, pod, :gave_seed) }
  if ui.is_pressed(:char('f')) { record_outcome(edit app, pod, :failed) }
  if ui.is_pressed(:char('r')) { raise_seedling(edit app, pod) }
  if ui.is_pressed(:char('e'), help: "edit") or ui.is_pressed(:enter) {
    app.dialog = :pod(PodForm.of(pod, app.collection()))
  }

  if ui.is_pressed(:char('d'), help: "delete") {
    app.dialog = :delete("the record of pod {pod.number}", :remove_pod(pod.number))
  }
}

fn record_outcome(edit app: App, pod: Pod, status: Status) {
  app.apply(:replace_pod(Pod { ..pod, status })) catch e { app.refuse(e) }
}

fn raise_seedling(edit app: App, pod: Pod) {
  if pod.status is not :gave_seed {
    return app.refuse(Refusal { reason: "This pod hasn't given seed." })
  }

  collection = app.book.collection
  app.dialog = :plant(PlantForm {
    seed: collection.name(pod.seed_parent),
    pollen: collection.name(pod.pollen_parent),
  })
}
