// The packets of stored pollen, in the order that they were entered.
import time { Date }
import extra/term_ui as ui
import ../timing { Packet }
import ./app { App }
import ./pollen_form { PollenForm }
import ./styles

const columns = [
  ui.TableColumn { title: "Pollen from" },
  ui.TableColumn { title: "Collected", width: :fixed(12) },
  ui.TableColumn { title: "Keeps for", width: :fixed(11) },
  ui.TableColumn { title: "State", width: :fixed(17) },
]

pub fn show(edit app: App) {
  collection = app.book.collection
  packets = collection.records.packets
  app.pollen_row = ui.table_list("pollen", columns, packets.size, app.pollen_row, (row, column) => {
    packet = packets[row]
    text: Text = match column {
      0 => collection.name(packet.donor)
      1 => "{packet.collected}"
      2 => packet.keeping_days.with_noun("day", "days")
      else => state(packet, app.today)
    }

    ui.label(text, style: if packet.is_good_on(app.today) { styles.plain } else { styles.muted })
  })

  if ui.is_pressed(:char('a'), help: "add") { app.dialog = :pollen(PollenForm(app.today)) }

  selected = packets.get(app.pollen_row) else return
  if ui.is_pressed(:char('e'), help: "edit") or ui.is_pressed(:enter) {
    app.dialog = :pollen(PollenForm.of(app.pollen_row, collection.value))
  }

  if ui.is_pressed(:char('d'), help: "delete when used up") {
    what = "the pollen taken from {collection.name(selected.donor)} on {selected.collected}"
    app.dialog = :delete(what, :remove_packet(app.pollen_row))
  }
}

fn state(packet: Packet, today: Date) -> Text {
  if packet.collected > today { return "not yet collected" }
  left = packet.days_left(today)
  if left < 0 { return "expired" }
  if left == 0 { "last day" } else { "{left.with_noun("day", "days")} left" }
}
