// The field for a number or a date, in which the first thing that she types replaces what's there.
import extra/term_ui as ui
import extra/tui
import ./fields { text_field }

// A number or a date in a form.
pub type Numeric {
  pub readonly text: Text,
  // An offer follows the rest of the form, until she types or deletes in it.
  pub readonly is_offer: Bool = false,
  // Whether she has typed, deleted or moved the cursor since she last came to the field.
  is_editing: Bool = false,
}

pub fn Numeric.new(take text: Text = "") -> Numeric { Numeric { text } }

pub fn Numeric.offered() -> Numeric { Numeric { text: "", is_offer: true } }

pub fn Numeric.update_offer(edit self, days: Int?) {
  if @is_offer {
    @text = if days is some(number) { "{number}" } else { "" }
  }
}

// Like `text_field`, but the first thing that she types or pastes replaces what's there.
pub fn numeric_field(title: Str, edit value: Numeric, hint: Str) -> Bool {
  // Each handler makes a key cost another pass over the screen, so only the focused field has one.
  if ui.has_focus(title) {
    ui.intercept_keys(event => {
      value.prepare_for(event)
      false
    })
  } else {
    value.is_editing = false
  }

  before = copy value.text
  is_entered = text_field(title, edit value.text, hint)
  if value.text != before { value.is_offer = false }
  is_entered
}

fn Numeric.prepare_for(edit self, event: tui.Event) {
  if event is :key(:char(_), :plain) | :paste(_) {
    if not @is_editing { @text.clear() }
    (@is_editing, @is_offer) = (true, false)
  } else if event is :key(key, mods) and moves_or_deletes(key, mods) {
    @is_editing = true
  }
}

// These are `ui.text_input`'s keys. One that it ignores mustn't count, or what she types next would
// be joined to what's there.
table moves_or_deletes(key: tui.Key, mods: tui.Mods) -> Bool {
  :home or :end or :delete | :plain                            => true
  :left or :right          | :plain or :alt or :ctrl           => true
  :backspace               | :plain or :alt or :ctrl or :shift => true
  :char('b' | 'd' | 'f')   | :alt                              => true
  :char('a' | 'b' | 'e' | 'f' | 'h' | 'k' | 'u' | 'w') | :ctrl => true
  _                        | _                                 => false
}
