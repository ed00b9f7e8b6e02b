import ../folders { event_days, sample_disk, saved_records }
import ./driver { Driver, Field }
import ./keys {
  alt, backspace, clear, delete, down, end, escape, home, left, paste, right, shift_tab, up,
}

with Fs, Disk, FileInfo, FileControl = sample_disk()

// Each form's fields for a number or a date, and some of its others, with the keys that open it.
table Place        | field: Field   | is_numeric: Bool | keys: Str {
  pod_seed         | :seed          | false            | "p"
  pod_day          | :pollinated    | true             | "p"
  pod_check        | :check_days    | true             | "4a"
  pod_ripening     | :ripening_days | true             | "p"
  pod_number       | :pod_number    | true             | "p"
  saved_pod_day    | :pollinated    | true             | "4e"
  saved_pod_check  | :check_days    | true             | "4e"
  saved_ripening   | :ripening_days | true             | "4e"
  packet_plant     | :donor         | false            | "3e"
  packet_day       | :collected     | true             | "3a"
  packet_days      | :keeping_days  | true             | "]s"
  saved_packet_day | :collected     | true             | "3e"
  saved_keeping    | :keeping_days  | true             | "3e"
  plant_name       | :plant_name    | false            | "2e"
  plant_months     | :months        | false            | "2e"
  plant_figure     | :figure        | true             | "2e"
}

table Stroke     | keys: Str {
  digit          | "7"
  paste_digits   | paste("120")
  left           | left
  right          | right
  home           | home
  end            | end
  backspace      | backspace
  delete         | delete
  unused_keys    | "\x1bq\x1b[15~\x14\x1b[1;2D"
  tab_and_back   | "\t{shift_tab}"
  arrow_and_back | "{up}{down}"
}

type Strokes = List<Stroke> where it.size <= 8

test "typing replaces a number or a date that she has just moved to, and otherwise edits" (
  strokes: Strokes,
) {
  place = each(Place.all)
  var screen = Driver.new()
  if place is :plant_figure { screen.set_figure("Mandai Pink", "90") }
  screen.press(place.keys)
  screen.tab_to(place.field)
  var text: Text = screen.field(place.field)
  var cursor = text.size, has_just_come = true
  for stroke in strokes {
    screen.press(stroke.keys)
    match stroke {
      :digit | :paste_digits => {
        if has_just_come and place.is_numeric { (text, cursor) = ("", 0) }
        typed = if stroke is :digit { "7" } else { "120" }
        text.insert(cursor, typed)
        cursor += typed.size
      }
      :left => cursor = max(cursor - 1, 0)
      :right => cursor = min(cursor + 1, text.size)
      :home => cursor = 0
      :end => cursor = text.size
      :backspace if cursor > 0 => (text, cursor) = (text[..cursor - 1] + text[cursor..], cursor - 1)
      :delete if cursor < text.size => text = text[..cursor] + text[cursor + 1..]
      :backspace | :delete | :tab_and_back | :arrow_and_back => {}
      :unused_keys => continue
    }

    has_just_come = stroke is :tab_and_back | :arrow_and_back
    if not text.is_empty() { expect screen.field(place.field) == text.trim() }
  }
}

test "each other key that moves or deletes starts an edit too" {
  (key, edited) = each(
    ("\x01", "72027-01-08"),  // Ctrl-A
    ("\x02", "2027-01-078"),  // Ctrl-B
    ("\x05", "2027-01-087"),  // Ctrl-E
    ("\x06", "2027-01-087"),  // Ctrl-F
    ("\x08", "2027-01-07"),   // Ctrl-H
    ("\x0b", "2027-01-087"),  // Ctrl-K
    (alt("b"), "2027-01-708"),
    (alt("d"), "2027-01-087"),
    (alt("f"), "2027-01-087"),
    (alt(backspace), "2027-01-7"),
    ("\x1b[1;3C", "2027-01-087"),  // Alt-Right
    ("\x1b[1;5D", "2027-01-708"),  // Ctrl-Left
  )

  var screen = Driver.new()
  screen.press("p")
  screen.press_in(:pollinated, "{key}7")
  expect screen.field(:pollinated) == edited
}

test "the same number, typed or pasted over itself, is there once" {
  var screen = Driver.new()
  screen.press("p")
  screen.press_in(:pod_number, "{each("5", paste("5"))}0")
  expect screen.field(:pod_number) == "50"
}

fn expect_order(opening: Str, order: [Field]) {
  (forward, back) = each(("\t", shift_tab), (down, up))
  var screen = Driver.new()
  screen.press(opening)
  for field in order {
    expect screen.session.focused_name() == field.title
    screen.press(forward)
  }

  for field in reverse order {
    screen.press(back)
    expect screen.session.focused_name() == field.title
  }
}

test "Tab and the arrows go round each form's fields in order" {
  expect_order("/", [:seed, :pollen])
  expect_order("a", [:plant_name, :species, :seed, :pollen, :months, :grown, :figure])
  expect_order("s", [:donor, :collected, :keeping_days])
  expect_order("p", [
    :seed,
    :pollen,
    :pollinated,
    :check_days,
    :ripening_days,
    :outcome,
    :pod_number,
  ])
  expect_order("4e", [:seed, :pollen, :pollinated, :check_days, :ripening_days, :outcome])
}

test "what she types or pastes replaces the date or the number that's there" {
  var screen = Driver.new()
  screen.go_to("Mandai Pink", "Ple. Miss Joaquim")
  screen.press("p")
  screen.press_in(:pollinated, "2027-01-05")
  screen.press_in(:check_days, "10")
  screen.press_in(:ripening_days, "60")
  screen.press_in(:pod_number, "120\r")
  expect screen.shows("Saved pod 120.")
  screen.press("p")
  expect screen.field(:pod_number) == "121"
  expect event_days() == ["20270104", "20270115", "20270116", "20270306", "20270502"]

  screen.press("{escape}4{home}e")
  screen.press_in(:ripening_days, "{paste("150")}\r")
  expect screen.shows("Saved pod 3.")
  expect event_days() == ["20270115", "20270116", "20270203", "20270306", "20270502"]
}

test "after a key that moves or deletes, she edits the date or the number that's there" {
  var screen = Driver.new()
  screen.go_to("Mandai Pink", "Ple. Miss Joaquim")
  screen.press("p")
  screen.press_in(:pollinated, "{backspace}5")
  screen.press_in(:ripening_days, "{backspace}{backspace}35")
  screen.press_in(:pod_number, "{left}1\r")
  expect screen.shows("Saved pod 15.") and "{saved_records().pods[4].pollinated}" == "2027-01-05"
  expect event_days() == ["20270104", "20270116", "20270119", "20270502", "20270520"]
}

test "the line below a plant's field says what the name stands for, as she types it" {
  var screen = Driver.new()
  screen.press("4aPda")
  expect screen.shows("→ Pda. Josephine van Brero or Pda. Tan Chay")
  screen.press("x")
  expect screen.shows("→ no such plant │")
  screen.press("{clear}Ple. Miss Joaquim{alt(backspace)}")
  expect screen.field(:seed) == "Ple. Miss" and screen.shows("→ Ple. Miss Joaquim │")
}
