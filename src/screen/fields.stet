// The fields that forms are made of, and how what's typed in them is read.
import time { Date }
import unicode
import extra/term_ui as ui
import extra/tui
import ../collection { unknown_parent }
import ../plant { Plant, PlantId }
import ../refusal { Refusal }
import ./styles

// Returns true when Enter is pressed in the field.
pub fn text_field(title: Str, edit value: Text, hint: Str) -> Bool {
  var is_entered = false
  field_row(title, () => is_entered = ui.text_input(title, edit value, placeholder: hint))
  is_entered
}

// A number or a date in a form.
pub type Numeric {
  pub readonly text: Text,
  // An offer follows the rest of the form, until she types or deletes in it.
  pub readonly is_offer: Bool = false,
  // Whether she has typed, deleted or moved the cursor since she last came to the field.
  is_editing: Bool = false,
}

pub fn Numeric.new(take text: Text = "") -> Numeric { Numeric { text } }

pub fn Numeric.offered() -> Numeric { Numeric { text: "", is_offer: true } }

pub fn Numeric.update_offer(edit self, days: Int?) {
  if @is_offer {
    @text = if days is some(number) { "{number}" } else { "" }
  }
}

// Like `text_field`, but the first thing that she types or pastes replaces what's there.
pub fn numeric_field(title: Str, edit value: Numeric, hint: Str) -> Bool {
  // Each handler makes a key cost another pass over the screen, so only the focused field has one.
  if ui.has_focus(title) {
    ui.intercept_keys(event => {
      value.prepare_for(event)
      false
    })
  } else {
    value.is_editing = false
  }

  before = copy value.text
  is_entered = text_field(title, edit value.text, hint)
  if value.text != before { value.is_offer = false }
  is_entered
}

fn Numeric.prepare_for(edit self, event: tui.Event) {
  if event is :key(:char(_), :plain) | :paste(_) {
    if not @is_editing { @text.clear() }
    (@is_editing, @is_offer) = (true, false)
  } else if event is :key(key, mods) and moves_or_deletes(key, mods) {
    @is_editing = true
  }
}

// These are `ui.text_input`'s keys. One that it ignores mustn't count, or what she types next would
// be joined to what's there.
table moves_or_deletes(key: tui.Key, mods: tui.Mods) -> Bool {
  :home or :end or :delete | :plain                            => true
  :left or :right          | :plain or :alt or :ctrl           => true
  :backspace               | :plain or :alt or :ctrl or :shift => true
  :char('b' | 'd' | 'f')   | :alt                              => true
  :char('a' | 'b' | 'e' | 'f' | 'h' | 'k' | 'u' | 'w') | :ctrl => true
  _                        | _                                 => false
}

// Shows which plants match as she types, so that she sees what a part of a name will stand for.
pub fn plant_field(title: Str, edit value: Text, hint: Str, plants: [Plant]) -> Bool {
  is_entered = text_field(title, edit value, hint)
  if not names_no_plant(plants, value) and not plants.any(plant => plant.name == value) {
    names = matching(plants, value).map(plant => plant.name)
    found: Text = if names.is_empty() { "no such plant" } else { names.join(" or ") }
    field_row("", () => ui.label("→ {found}", style: styles.muted))
  }

  is_entered
}

// The control has to be named after the title.
pub fn field_row(title: Str, control: fn()) {
  ui.row(() => {
    style = if ui.has_focus(title) { styles.heading } else { styles.plain }
    ui.label(title, style: style, width: :fixed(20))
    control()
  })
}

// A whole name wins over the longer names that contain it.
fn matching(plants: [Plant], typed: Str) -> List<Plant> {
  key = unicode.name_key(typed)
  found = plants.filter(plant => unicode.name_key(plant.name).contains(key))
  if found.first_where(plant => unicode.name_key(plant.name) == key) is some(exact) {
    return [exact]
  }

  found
}

// The word that's shown for a missing parent counts as blank, unless it's a plant's whole name.
fn names_no_plant(plants: [Plant], typed: Str) -> Bool {
  key = unicode.name_key(typed)
  key.is_empty()
    or (key == unknown_parent and not plants.any(plant => unicode.name_key(plant.name) == key))
}

pub fn read_plant(plants: [Plant], typed: Str) -> PlantId? {
  if names_no_plant(plants, typed) { return none }
  name = unicode.trim(typed)
  match matching(plants, name) {
    [plant] => plant.id
    [] => fail Refusal {
      reason: "No plant is called {name}. Add it first, even if you don't grow it.",
    }
    else => fail Refusal { reason: "Several plants match {name}. Type more of the name." }
  }
}

// Returns none while what she has typed stands for no plant, or for several.
pub fn named_plant(plants: [Plant], typed: Str) -> PlantId? {
  read_plant(plants, typed) catch Refusal(_) { none }
}

pub fn read_required_plant(plants: [Plant], typed: Str, role: Str) -> PlantId {
  read_plant(plants, typed) else fail Refusal { reason: "Name the {role}." }
}

// Only what has happened can be recorded.
pub fn read_past_date(field: Numeric, today: Date) -> Date {
  date = Date.read(field.text.trim()) else fail Refusal { reason: "Write the date like {today}." }
  if date > today { fail Refusal { reason: "{date} hasn't come yet." } }
  date
}

pub fn read_days(field: Numeric, what: Str) -> Size {
  if field.text.trim().to_int() is some(number) and Size.of(number) is some(days) { return days }
  fail missing_days(what)
}

pub fn missing_days(what: Str) -> Refusal { Refusal { reason: "Give {what} as a number of days." } }
