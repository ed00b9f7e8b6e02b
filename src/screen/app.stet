// The state of the screen: what's open, and what's selected.
import time { Date }
import ../collection { Collection }
import ../plant { Cross, Plant }
import ../pod { Pod }
import ../records { Change }
import ../refusal { Refusal }
import ../studbook { Studbook }
import ./dialogs { Dialog }
import ./grid { Grid }

pub table Page | key: Char | title: Str {
  crosses      | '1'       | "Crosses"
  plants       | '2'       | "Plants"
  pollen       | '3'       | "Pollen"
  pods         | '4'       | "Pods"
  plan         | '5'       | "Plan"
  help         | '?'       | "Help"
}

// A notice stays until the next key.
pub data Notice { text: Text, is_refusal: Bool = false }

pub data App {
  book: Studbook,
  today: Date,
  page: Page = :crosses,
  grid: Grid = Grid {},
  is_report_open: Bool = false,
  plant_row: Size = 0,
  pollen_row: Size = 0,
  pod_row: Size = 0,
  plan_row: Size = 0,
  plan_cross: Cross? = none,
  dialog: Dialog? = none,
  notice: Notice? = none,
}

pub fn App.collection(self) -> read Collection { @book.collection.value }

pub fn App.apply(edit self, change: Change) {
  @book.apply(change, @today)
  @dialog = none
  @notice = Notice {
    text: if change is :add_pod(pod) | :replace_pod(pod) {
      "Saved pod {pod.number}."
    } else {
      "Saved."
    },
  }

  @select_changed(change)
}

// Selects the record that was just changed or put back, which may have moved in its sorted list. If
// it has gone, a neighbor takes its row.
fn App.select_changed(edit self, change: Change) {
  collection = @book.collection
  match change {
    :put_plant(Plant { id, .. }) | :remove_plant(id) =>
      @plant_row = collection.by_name.find(id) else @plant_row
    :add_packet(_) => @pollen_row = max(collection.records.packets.size - 1, 0)
    :replace_packet(at, _) | :remove_packet(at) => @pollen_row = at
    :add_pod(Pod { number, .. }) | :replace_pod(Pod { number, .. }) | :remove_pod(number) =>
      @pod_row = collection.pods_by_need.find_where(pod => pod.number == number) else @pod_row
    :mark(cross) | :unmark(cross) => {
      @plan_cross = cross
      if @page is :crosses { @grid.select_if_shown(cross, collection.value) }
    }
  }
}

pub fn App.toggle_mark(edit self, cross: Cross) {
  change: Change = if @collection().is_wanted(cross) { :unmark(cross) } else { :mark(cross) }
  @apply(change) catch e { @refuse(e) }
}

pub fn App.undo(edit self) {
  undone = @book.undo(@today) catch e { return @refuse(e) }
  @notice = Notice { text: "Undid the last change." }
  @select_changed(undone)
}

pub fn App.write_exports(edit self) {
  @book.write_exports(@today, Clock.now()) catch e { return @refuse(e) }
  @notice = Notice { text: "Wrote labels.html and pods.ics in the collection's folder." }
}

pub fn App.refuse(edit self, refusal: Refusal) {
  @notice = Notice { text: refusal.reason, is_refusal: true }
}
