// The field for a number or a date, in which the first thing that she types replaces what's there.
import extra/term_ui as ui
import extra/tui
import ./fields { text_field }

pub type Numeric {
  pub text: Text,
  // Whether she has typed, deleted or moved the cursor since she last came to the field.
  is_editing: Bool = false,
}

// What she did in the field during one pass over the screen.
pub data Input { has_entered: Bool, has_written: Bool }

pub fn Numeric.new(take text: Text = "") -> Numeric { Numeric { text } }

pub fn numeric_field(title: Str, edit value: Numeric, hint: Str) -> Bool {
  value.show(title, hint).has_entered
}

pub fn Numeric.show(edit self, title: Str, hint: Str) -> Input {
  var has_typed = false

  // Each handler makes a key cost another pass over the screen, so only the focused field has one.
  if ui.has_focus(title) {
    ui.intercept_keys(event => {
      has_typed = event is :key(:char(_), :plain) | :paste(_)
      if has_typed and not @is_editing { @text.clear() }
      if has_typed or (event is :key(key, mods) and moves_or_deletes(key, mods)) {
        @is_editing = true
      }

      false
    })
  } else {
    @is_editing = false
  }

  before = copy @text
  has_entered = text_field(title, edit @text, hint)

  // Typing counts even if the text comes out the same. A key that deletes counts only if there was
  // something to delete.
  Input { has_entered, has_written: has_typed or @text != before }
}

// These are `ui.text_input`'s keys. One that it ignores mustn't count, or what she types next would
// be joined to what's there.
table moves_or_deletes(key: tui.Key, mods: tui.Mods) -> Bool {
  :home or :end or :delete | :plain                            => true
  :left or :right          | :plain or :alt or :ctrl           => true
  :backspace               | :plain or :alt or :ctrl or :shift => true
  :char('b' | 'd' | 'f')   | :alt                              => true
  :char('a' | 'b' | 'e' | 'f' | 'h' | 'k' | 'u' | 'w') | :ctrl => true
  _                        | _                                 => false
}
