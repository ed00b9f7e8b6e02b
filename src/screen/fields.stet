// Draws the fields that forms are made of. Each returns true if it has taken a press of Enter.
import extra/term_ui as ui
import ../plant { Plant }
import ./plant_names { matching, names_no_plant }
import ./styles

pub fn text_field(title: Str, edit value: Text, hint: Str) -> Bool {
  var is_entered = false
  field_row(title, () => is_entered = ui.text_input(title, edit value, placeholder: hint))
  is_entered
}

// Shows which plants match as she types, so that she sees what a part of a name will stand for.
pub fn plant_field(title: Str, edit value: Text, hint: Str, plants: [Plant]) -> Bool {
  is_entered = text_field(title, edit value, hint)
  if not names_no_plant(plants, value) and not plants.any(plant => plant.name == value) {
    names = matching(plants, value).map(plant => plant.name)
    found: Text = if names.is_empty() { "no such plant" } else { names.join(" or ") }
    field_row("", () => ui.label("→ {found}", style: styles.muted))
  }

  is_entered
}

// This and `choice_field` leave Enter to the dialog.
pub fn checkbox_field(title: Str, edit is_checked: Bool, words: Str) -> Bool {
  field_row(title, () => ui.checkbox(title, words, edit is_checked))
  false
}

pub fn choice_field(title: Str, edit chosen: Size, choices: [Str]) -> Bool {
  field_row(title, () => ui.tabs(title, choices, edit chosen))
  false
}

// The control has to be named after the title.
fn field_row(title: Str, control: fn()) {
  ui.row(() => {
    style = if ui.has_focus(title) { styles.heading } else { styles.plain }
    ui.label(title, style: style, width: :fixed(20))
    control()
  })
}
