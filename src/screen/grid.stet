// The crossing table itself: a row for each seed parent, and a column for each pollen parent.
import time { Date }
import extra/term_ui as ui
import extra/tui { Frame, Style }
import ../collection { Collection }
import ../plan { Outlook }
import ../plant { Cross, PlantId }
import ../season
import ./styles

const header_rows = 2
const cell_width = 10
const column_width = cell_width + 1

pub const legend = "● fresh  ◆ stored  ○ collect  ! failed  · no chance  ★ wanted (m)  % kinship"

// One direction of the table. The selection is an id, so that it stays put as plants come and go.
pub type Axis { selected: PlantId? = none, first_shown: Int = 0, count_shown: Int = 1 }

pub data Grid { rows: Axis = Axis {}, columns: Axis = Axis {} }

// If the selected plant has left the table, the selection goes back to the start.
pub fn Axis.position(self, plants: [PlantId]) -> Size {
  plants.find_where(id => id == @selected) else 0
}

pub fn Axis.select(edit self, id: PlantId) { @selected = id }

fn Axis.move(edit self, plants: [PlantId], steps: Int) {
  @select(plants[(@position(plants) + steps).clamp(0, plants.size - 1)])
}

fn Axis.scroll_to_selection(edit self, plants: [PlantId], room: Int) {
  at = @position(plants)

  // Hold on to the plant that she sees selected, even if it's only there for being first.
  @select(plants[at])
  @count_shown = room.clamp(1, plants.size)
  @first_shown = min(@first_shown, plants.size - @count_shown).clamp(at - @count_shown + 1, at)
}

// Returns none if the table is empty.
pub fn Grid.selection(self, collection: Collection) -> Cross? {
  seed = try collection.seed_parents.get(@rows.position(collection.seed_parents))
  Cross { seed, pollen: collection.pollen_parents[@columns.position(collection.pollen_parents)] }
}

pub fn Grid.select_if_shown(edit self, cross: Cross, collection: Collection) {
  if collection.seed_parents.has(cross.seed) and collection.pollen_parents.has(cross.pollen) {
    @rows.select(cross.seed)
    @columns.select(cross.pollen)
  }
}

pub fn Grid.show(edit self, collection: Collection, today: Date) {
  require not collection.seed_parents.is_empty()

  @handle_moves(collection.seed_parents, collection.pollen_parents)
  ui.with_size((width, height) => {
    name_width = min(width * 3 / 10, 32)
    @rows.scroll_to_selection(collection.seed_parents, height - header_rows)
    @columns.scroll_to_selection(collection.pollen_parents, (width - name_width) / column_width)
    ui.canvas((edit frame) => {
      @draw_names(edit frame, collection, name_width)
      @draw_cells(edit frame, collection, name_width, today)
    })
  })
}

fn Grid.handle_moves(edit self, seed_parents: [PlantId], pollen_parents: [PlantId]) {
  if ui.is_pressed(:up) or ui.is_pressed(:char('k')) { @rows.move(seed_parents, -1) }
  if ui.is_pressed(:down) or ui.is_pressed(:char('j')) { @rows.move(seed_parents, 1) }
  if ui.is_pressed(:left) or ui.is_pressed(:char('h')) { @columns.move(pollen_parents, -1) }
  if ui.is_pressed(:right) or ui.is_pressed(:char('l')) { @columns.move(pollen_parents, 1) }
  if ui.is_pressed(:page_up) { @rows.move(seed_parents, -@rows.count_shown) }
  if ui.is_pressed(:page_down) { @rows.move(seed_parents, @rows.count_shown) }
  if ui.is_pressed(:char('[')) { @columns.move(pollen_parents, -@columns.count_shown) }
  if ui.is_pressed(:char(']')) { @columns.move(pollen_parents, @columns.count_shown) }
}

fn Axis.shown(self, plants: [PlantId]) -> [PlantId] {
  plants[@first_shown..@first_shown + @count_shown]
}

fn Axis.counter(self, plants: [PlantId]) -> Text { "{@position(plants) + 1}/{plants.size}" }

fn Grid.draw_names(self, edit frame: Frame, collection: Collection, name_width: Int) {
  selection = @selection(collection) else panic("the table isn't empty")
  room = max(name_width - 1, 0)
  across = "pollen parent → {@columns.counter(collection.pollen_parents)}"
  down = "seed parent ↓ {@rows.counter(collection.seed_parents)}"
  frame.put(0, 0, tui.truncate(across, room), styles.muted)
  frame.put(0, 1, tui.truncate(down, room), styles.muted)

  for row, id in @rows.shown(collection.seed_parents) {
    style = if id == selection.seed { styles.heading } else { styles.plain }
    frame.put(0, header_rows + row, tui.truncate(collection.name(id), room), style)
  }

  // Neighbors often share a genus, so the rest of the name gets a row to itself.
  for column, id in @columns.shown(collection.pollen_parents) {
    style = if id == selection.pollen { styles.heading } else { styles.plain }
    left = name_width + column * column_width
    (genus, rest) = collection.name(id).cut(' ')
    frame.put(left, 0, tui.truncate(genus, cell_width), style)
    frame.put(left, 1, tui.truncate(rest else "", cell_width), style)
  }
}

fn Grid.draw_cells(self, edit frame: Frame, collection: Collection, name_width: Int, today: Date) {
  selection = @selection(collection)
  pollen_parents = @columns.shown(collection.pollen_parents)
  for row, seed in @rows.shown(collection.seed_parents) {
    kinships = collection.kinship_row(seed, pollen_parents)
    for column, pollen in pollen_parents {
      cross = Cross { seed, pollen }
      (word, style) = summarize(collection.outlook(cross, today), today)
      kinship = short_percent(kinships[column])
      star = if collection.is_wanted(cross) { "★" } else { "" }
      frame.put(
        name_width + column * column_width,
        header_rows + row,
        word + star + kinship.pad_start(4 - star.char_count()),
        Style { ..style, reverse: selection == cross },
      )
    }
  }
}

// Each summary is five columns wide.
fn summarize(outlook: Outlook, today: Date) -> (Text, Style) {
  match outlook.verdict {
    :suggested(chance, failures) => {
      mark = if chance.supply is :fresh { "●" } else { "◆" }
      warning = if failures > 0 { "!" } else { " " }
      if chance.date == today { return ("{mark}{warning}now", styles.good) }
      ("{mark}{warning}{season.short_name(chance.date.month)}", styles.later)
    }
    :pod_on_plant => ("  pod", styles.under_way)
    :already_made => ("✓seed", styles.under_way)
    :keeps_failing => ("✗fail", styles.bad)
    :no_chance => match outlook.step {
      :act(:collect(window)) => ("○ {season.short_name(window.use_on.month)}", styles.plain)
      else => ("·    ", styles.muted)
    }
  }
}

fn short_percent(kinship: F64) -> Text {
  if kinship == 0.0 { return "" }
  if kinship < 0.01 { return "<1%" }
  if kinship > 0.99 { ">99%" } else { "{(kinship * 100.0).round()}%" }
}

expect [0.0, 0.004, 0.125, 0.999].map(short_percent).join(",") == ",<1%,13%,>99%"
