import ../folders { sample_disk }
import ./driver { Driver }
import ./keys { alt, backspace, delete, down, end, home, left, paste, right, shift_tab, up }

with Fs, Disk, FileInfo, FileControl = sample_disk()

// Each form's fields for a number or a date, and some of its others, with the keys that lead there.
table Field        | title: Str            | is_numeric: Bool | keys: Str {
  pod_seed         | "Seed parent"         | false            | "p"
  pod_day          | "Pollinated on"       | true             | "p\t\t"
  pod_check        | "First check (days)"  | true             | "4a\t\t\t"
  pod_ripening     | "Ripe after (days)"   | true             | "p\t\t\t\t"
  pod_number       | "Pod number"          | true             | "p{up}"
  saved_pod_day    | "Pollinated on"       | true             | "4e\t\t"
  saved_pod_check  | "First check (days)"  | true             | "4e\t\t\t"
  saved_ripening   | "Ripe after (days)"   | true             | "4e\t\t\t\t"
  packet_plant     | "From plant"          | false            | "3e"
  packet_day       | "Collected on"        | true             | "3a\t"
  packet_days      | "Keeps for (days)"    | true             | "]s\t\t"
  saved_packet_day | "Collected on"        | true             | "3e\t"
  saved_keeping    | "Keeps for (days)"    | true             | "3e\t\t"
  plant_name       | "Name"                | false            | "2e"
  plant_months     | "Flowering months"    | false            | "2e\t\t\t\t"
  plant_figure     | "Pollen keeps (days)" | true             | "2e{shift_tab}90\r2e{shift_tab}"
}

table Stroke     | keys: Str {
  digit          | "7"
  paste_digits   | paste("120")
  left           | left
  right          | right
  home           | home
  end            | end
  backspace      | backspace
  delete         | delete
  unused_keys    | "\x1bq\x1b[15~\x14\x1b[1;2D"
  tab_and_back   | "\t{shift_tab}"
  arrow_and_back | "{up}{down}"
}

type Strokes = List<Stroke> where it.size <= 8

test "typing replaces a number or a date that she has just moved to, and otherwise edits" (
  strokes: Strokes,
) {
  field = each(Field.all)
  var screen = Driver.new()
  screen.press(field.keys)
  var text: Text = screen.field(field.title)
  var cursor = text.size, has_just_come = true
  for stroke in strokes {
    screen.press(stroke.keys)
    match stroke {
      :digit | :paste_digits => {
        if has_just_come and field.is_numeric { (text, cursor) = ("", 0) }
        typed = if stroke is :digit { "7" } else { "120" }
        text.insert(cursor, typed)
        cursor += typed.size
      }
      :left => cursor = max(cursor - 1, 0)
      :right => cursor = min(cursor + 1, text.size)
      :home => cursor = 0
      :end => cursor = text.size
      :backspace if cursor > 0 => (text, cursor) = (text[..cursor - 1] + text[cursor..], cursor - 1)
      :delete if cursor < text.size => text = text[..cursor] + text[cursor + 1..]
      :backspace | :delete | :tab_and_back | :arrow_and_back => {}
      :unused_keys => continue
    }

    has_just_come = stroke is :tab_and_back | :arrow_and_back
    if not text.is_empty() { expect screen.field(field.title) == text.trim() }
  }
}

test "each other key that moves or deletes starts an edit too" {
  (key, edited) = each(
    ("\x01", "72027-01-08"),  // Ctrl-A
    ("\x02", "2027-01-078"),  // Ctrl-B
    ("\x05", "2027-01-087"),  // Ctrl-E
    ("\x06", "2027-01-087"),  // Ctrl-F
    ("\x08", "2027-01-07"),   // Ctrl-H
    ("\x0b", "2027-01-087"),  // Ctrl-K
    (alt("b"), "2027-01-708"),
    (alt("d"), "2027-01-087"),
    (alt("f"), "2027-01-087"),
    (alt(backspace), "2027-01-7"),
    ("\x1b[1;3C", "2027-01-087"),  // Alt-Right
    ("\x1b[1;5D", "2027-01-708"),  // Ctrl-Left
  )

  var screen = Driver.new()
  screen.press("p\t\t{key}7")
  expect screen.field("Pollinated on") == edited
}

test "the same number, typed or pasted over itself, is there once" {
  var screen = Driver.new()
  screen.press("p{shift_tab}{each("5", paste("5"))}0")
  expect screen.field("Pod number") == "50"
}
