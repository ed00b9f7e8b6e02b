// Things that she may do, for tests that do them in any order.
import ./driver { Driver, Field }
import ./keys { clear, down, escape }

// Random keys would seldom fill in a form, so some steps are whole phrases.
pub table Step   | keys: Str {
  crosses        | "{escape}1"
  plants         | "{escape}2"
  pollen         | "{escape}3"
  pods           | "{escape}4"
  plan           | "{escape}5"
  down           | down
  right          | "]"
  enter          | "\r"
  reverse_cross  | "r"
  next           | "n"
  mark           | "m"
  pollinate      | "p\r"
  store          | "s"
  fail_pod       | "f"
  raise_seedling | "grSeedling\r"
  reparent       | "e"
  stop_growing   | "e"
  set_figure     | "{escape}2e"
  delete         | "d\r"
  undo           | "u"
  ask_to_delete  | "d"
  open_form      | "e"
  write          | "w"
}

pub fn take_step(edit screen: Driver, step: Step) {
  screen.press(step.keys)
  match step {
    :store => aim_at(edit screen, :keeping_days, "9\r")
    :reparent => {
      aim_at(edit screen, :species, clear)
      aim_at(edit screen, :seed, "{clear}mandai\r")
    }
    :stop_growing => aim_at(edit screen, :grown, " \r")
    :set_figure => aim_at(edit screen, :figure, "{clear}90\r")
    else => {}
  }
}

// A step may come on any page. If its field isn't there, the keys go wherever the focus is.
pub fn aim_at(edit screen: Driver, field: Field, keys: Str) {
  _ = screen.try_tab_to(field)
  screen.press(keys)
}
