// Runs the screen with no terminal, on 8 January 2027 unless another day is given.
import extra/term_ui as ui
import ../fixtures { day }
import ../studbook { Studbook }
import ./app { App }
import ./keyboard
import ./keys { clear, down, home }
import ./view

// `text` and `highlighted` are from the last frame.
pub data Driver { app: App, session: ui.Session, text: Text = "", highlighted: Text = "" }

pub fn Driver.new(
  folder: Path = "sample",
  size: (Int, Int) = (80, 24),
  today: Str = "2027-01-08",
) -> Driver {
  app = App { book: Studbook.open(folder, day(today)), today: day(today) }
  var driver = Driver { app, session: ui.Session.new(size) }
  driver.press("")
  driver
}

pub fn Driver.press(edit self, keys: Str) {
  input = keyboard.join_escapes(keys.bytes).utf8_lossy()
  @session.send_keys(input, uses_alt: keyboard.options.uses_alt)
  frame = @session.render((edit provider) => with ui.View = edit provider { view.show(edit @app) })
  @text = frame.text()
  @highlighted = ui.highlighted_text(frame)
}

// Runs of spaces don't matter.
pub fn Driver.shows(self, words: Str) -> Bool { @text.words().list().join(" ").contains(words) }

pub table Field | title: Str {
  plant_name    | "Name"
  species       | "Wild species"
  seed          | "Seed parent"
  pollen        | "Pollen parent"
  months        | "Flowering months"
  grown         | "Grown"
  figure        | "Pollen keeps (days)"
  donor         | "From plant"
  collected     | "Collected on"
  keeping_days  | "Keeps for (days)"
  pollinated    | "Pollinated on"
  check_days    | "First check (days)"
  ripening_days | "Ripe after (days)"
  outcome       | "Outcome (← →)"
  pod_number    | "Pod number"
}

// What the open form shows in this field, which is its hint if it's blank.
pub fn Driver.field(self, field: Field) -> Str {
  rows = @text.split_text("│").filter_map(row => row.trim().strip_prefix(field.title))
  (rows.first() else panic("no such field in\n{@text}")).trim()
}

// Presses Tab until the field has the focus. Returns false if that leads round to where it began.
pub fn Driver.try_tab_to(edit self, field: Field) -> Bool {
  start = @session.focused_name()
  while @session.focused_name() != field.title {
    @press("\t")
    if @session.focused_name() == start { return false }
  }

  true
}

pub fn Driver.tab_to(edit self, field: Field) {
  if not @try_tab_to(field) { panic("no such field in\n{@text}") }
}

// Unlike `fill`, this neither clears the field nor presses Enter.
pub fn Driver.press_in(edit self, field: Field, keys: Str) {
  @tab_to(field)
  @press(keys)
}

// Types over these fields of the open form, and then presses Enter.
pub fn Driver.fill(edit self, answers: [(Field, Str)]) {
  for (field, text) in answers { @press_in(field, "{clear}{text}") }
  @press("\r")
}

// This works in the table and on the Plants page.
pub fn Driver.add_plant(edit self, name: Str, answers: [(Field, Str)] = []) {
  @press("a{name}")
  @fill(answers)
}

// Types over a plant's keeping time, and goes back to the page that was open.
pub fn Driver.set_figure(edit self, name: Str, days: Str) {
  page = @app.page
  collection = @app.book.collection
  row = collection.by_name.find_where(id => collection.name(id) == name) else panic("no such plant")
  @press("2{home}{down.repeat(row)}e")
  @fill([(:figure, days)])
  @press("{page.key}")
}

// Opens the table at this cross. A parent that's blank stays as it is.
pub fn Driver.go_to(edit self, seed: Str, pollen: Str) {
  @press("1/")
  @fill([(:seed, seed), (:pollen, pollen)])
}

// Marks the cross, and opens the plan.
pub fn Driver.mark(edit self, seed: Str, pollen: Str) {
  @go_to(seed, pollen)
  @press("m5")
}
