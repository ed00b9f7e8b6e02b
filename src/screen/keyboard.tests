import ../fixtures { cross, sample }
import ../folders { event_days, label_ancestry, sample_disk, saved_records }
import ./driver { Driver, Field }
import ./keys { alt, backspace, home }

with Fs, Disk, FileInfo, FileControl = sample_disk()

// Every page, form and box. Each has a record that a stray key could change.
table Place     | keys: Str {
  crosses       | "1"
  report        | "1\r"
  plants        | "2"
  pollen        | "3"
  pods          | "4"
  plan          | "5"
  help          | "?"
  find          | "1/"
  pollinate     | "1p"
  store         | "1s"
  add_plant     | "2a"
  edit_plant    | "2e"
  delete_plant  | "2d"
  add_packet    | "3a"
  edit_packet   | "3e"
  delete_packet | "3d"
  add_pod       | "4a"
  edit_pod      | "4e"
  delete_pod    | "4d"
  plan_step     | "5\r"
}

fn open(place: Place) -> Driver {
  var screen = Driver.new()
  screen.press("m{place.keys}")
  screen
}

// What a terminal sends for each key, with and without Shift or Ctrl.
fn every_key() -> List<Text> {
  named = ["A", "B", "C", "D", "H", "F", "Z", "2~", "3~", "5~", "6~", "15~", "1;5C", "1;5D"]
  List.filled_by(128, code => "{Char(u8(code))}")
    + named.map(code => "\x1b[{code}")
    + ["é", "兰", "\x1bOP", "\x1bOM"]
}

fn Driver.whereabouts(self) -> Text {
  "{@app.page} {@app.is_report_open} {@app.dialog is none} {@session.has_quit()}"
}

test "Alt with any key, anywhere, changes no record, closes nothing and doesn't quit" {
  var screen = open(each(Place.all))
  if screen.app.dialog is some(dialog) and dialog is not :delete(_, _) {
    screen.tab_to(match dialog {
      :plant(_) => each(Field.plant_name, :months, :grown)
      :pollen(_) => each(Field.donor, :collected, :keeping_days)
      :pod(_) => each(Field.seed, :ripening_days, :outcome)
      else => each(Field.seed, :pollen)
    })
  }

  (records, whereabouts) = (saved_records(), screen.whereabouts())
  for key in every_key() {
    screen.press(alt(key))
    expect (key, screen.whereabouts()) == (key, whereabouts)
    expect saved_records() == records
  }
}

type Strokes = List<(u8, Bool)> where it.size <= 30

test "whatever she presses in a form or a box, no record changes until she accepts it" (
  place: Place,
  strokes: Strokes,
) {
  var screen = open(place)
  if screen.app.dialog is none { return }

  (records, keys) = (saved_records(), every_key())
  for (choice, has_alt) in strokes {
    key = keys[Int(choice) % keys.size]

    // These are Enter, the keypad's Enter and Esc.
    if key is "\r" | "\x1bOM" | "\x1b" and not has_alt { break }
    screen.press(if has_alt { alt(key) } else { key })
    expect screen.app.dialog is not none and saved_records() == records
  }
}

test "Esc alone closes each form and box, and changes no record" {
  var screen = open(each(Place.all))
  records = saved_records()
  screen.press("\x1b")
  expect screen.app.dialog is none and not screen.app.is_report_open and saved_records() == records
}

test "Alt keys leave a pod's form, its page and its delete box as they are" {
  var screen = Driver.new()
  screen.press("4aMandai Pink{home}")
  for key in ["f", "b", "q", "u", backspace, "\x1b", "\x1bf", "\x1b\x1b"] {
    screen.press(alt(key))
    expect screen.shows("Seed parent Mandai Pink")
  }

  screen.press("\x1b")
  expect screen.app.dialog is none
  screen.press(alt("f"))
  screen.press("d" + alt("f"))
  expect screen.shows("Delete the record of pod 3?") and saved_records() == sample().records
  expect label_ancestry("Pod 3") is not none
  expect event_days()[0] == "20270104"
}

test "Alt-D in a form neither deletes a packet nor unmarks a cross" {
  var screen = Driver.new()
  screen.press("3e{home}" + alt("d"))
  expect screen.app.dialog is some(:pollen(_)) and not screen.shows("Delete")
  screen.press("\x1b")
  expect saved_records() == sample().records

  screen.go_to("Mandai Pink", "Ple. Miss Joaquim")
  screen.press("m5\r" + alt("d"))
  expect screen.app.dialog is some(:pod(_)) and saved_records().wanted == [cross(9, 3)]
}
