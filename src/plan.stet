// What to do next about a cross.
import time { Date }
import ./advice { Advice }
import ./collecting { Window }
import ./plant { Cross, Plant }
import ./timing { Chance }

pub type Action = collect(Window) | pollinate(Chance)

pub Action is Shown {
  fn text(self) -> Text {
    match self {
      :collect(Window { first, last, use_on }) => {
        days: Text = if first == last { "on {first}" } else { "from {first} to {last}" }
        "Collect pollen {days}, for use on {use_on}"
      }
      :pollinate(Chance { date, pollen }) =>
        "Pollinate on {date}, with {if pollen is :fresh { "fresh" } else { "stored" }} pollen"
    }
  }
}

// `fewest_days` is given if only the pollen parent's figure is missing or too short.
pub type NextStep =
  | act(Action)
  | pod_on_plant
  | already_made
  | keeps_failing
  | seed_not_grown
  | no_chance(fewest_days: Int?)

// A wanted cross, as it stands on some day.
pub data Entry { cross: Cross, step: NextStep }

pub fn Action.first_day(self) -> Date {
  match self {
    :collect(window) => window.first
    :pollinate(chance) => chance.date
  }
}

pub fn NextStep.first_day(self) -> Date? {
  if self is :act(action) { action.first_day() } else { none }
}

// `verdict` is the table's advice on the same cross.
pub fn next_step(verdict: Advice, seed: Plant, donor: Plant, today: Date) -> NextStep {
  match verdict {
    :pod_on_plant => :pod_on_plant
    :already_made => :already_made
    :keeps_failing => :keeps_failing
    :suggested(chance, _) => match collecting.next_window(seed, donor, today) {
      some(window) if window.use_on < chance.date => :act(:collect(window))
      else => :act(:pollinate(chance))
    }
    :no_chance if not seed.is_growing => :seed_not_grown
    :no_chance => match collecting.next_window(seed, donor, today) {
      some(window) => :act(:collect(window))
      none => :no_chance(collecting.fewest_days(seed, donor, today))
    }
  }
}
