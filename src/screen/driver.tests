// Runs the screen with no terminal, on 8 January 2027 unless another day is given.
import extra/term_ui as ui
import ../fixtures { day }
import ../studbook { Studbook }
import ./app { App }
import ./keyboard
import ./keys { clear, down, home }
import ./view

// `text` and `highlighted` are from the last frame.
pub data Driver { app: App, session: ui.Session, text: Text = "", highlighted: Text = "" }

pub fn Driver.new(
  folder: Path = "sample",
  size: (Int, Int) = (80, 24),
  today: Str = "2027-01-08",
) -> Driver {
  app = App { book: Studbook.open(folder, day(today)), today: day(today) }
  var driver = Driver { app, session: ui.Session.new(size) }
  driver.press("")
  driver
}

pub fn Driver.press(edit self, keys: Str) {
  input = keyboard.join_escapes(keys.bytes).utf8_lossy()
  @session.send_keys(input, uses_alt: keyboard.options.uses_alt)
  frame = @session.render((edit provider) => with ui.View = edit provider { view.show(edit @app) })
  @text = frame.text()
  @highlighted = ui.highlighted_text(frame)
}

// Runs of spaces don't matter.
pub fn Driver.shows(self, words: Str) -> Bool { @text.words().list().join(" ").contains(words) }

// What the open form shows in this field, which is its hint if it's blank.
pub fn Driver.field(self, title: Str) -> Str {
  rows = @text.split_text("│").filter_map(row => row.trim().strip_prefix(title))
  (rows.first() else panic("no such field in\n{@text}")).trim()
}

// Types over the open form's fields, from the one that has the focus, and then presses Enter. A
// field that's given as "=" is left as it is.
pub fn Driver.fill(edit self, fields: [Str]) {
  @press(
    fields.map(field => if field == "=" { Text() } else { "{clear}{field}" }).join("\t") + "\r"
  )
}

// Types over a plant's keeping time, and goes back to the page that was open.
pub fn Driver.set_figure(edit self, name: Str, days: Str) {
  page = @app.page
  collection = @app.book.collection
  row = collection.by_name.find_where(id => collection.name(id) == name) else panic("no such plant")
  @press("2{home}{down.repeat(row)}e")
  @fill(["=", "=", "=", "=", "=", "=", days])
  @press("{page.key}")
}

// Opens the table at this cross.
pub fn Driver.go_to(edit self, seed: Str, donor: Str) { @press("1/{seed}\t{donor}\r") }
