// The field for days that a form offers. They follow its plant, until she types or deletes in them.
import ./numeric { Numeric }

pub type Days { field: Numeric, pub readonly is_offer: Bool }

pub fn Days.offered() -> Days { Days { field: Numeric(), is_offer: true } }

pub fn Days.recorded(days: Int) -> Days { Days { field: Numeric("{days}"), is_offer: false } }

pub fn Days.text(self) -> Str { @field.text }

pub fn days_field(title: Str, edit days: Days, hint: Str, offer: Int?) -> Bool {
  if days.is_offer {
    days.field.text = if offer is some(number) { "{number}" } else { "" }
  }

  input = days.field.show(title, hint)
  if input.has_written { days.is_offer = false }
  input.has_entered
}
