// What to do next about a cross.
import time { Date }
import ./advice { Advice }
import ./collecting { Window, is_window, would_do }
import ./plant { Cross, Plant }
import ./pod { Pod }
import ./timing { Chance, Packet }

pub type Action = collect(Window) | pollinate(Chance)

pub Action is Shown {
  fn text(self) -> Text {
    match self {
      :collect(Window { first, last, use_on }) => {
        days: Text = if first == last { "on {first}" } else { "from {first} to {last}" }
        "Collect pollen {days}, for use on {use_on}"
      }
      :pollinate(Chance { date, supply }) =>
        "Pollinate on {date}, with {if supply is :fresh { "fresh" } else { "stored" }} pollen"
    }
  }
}

// `fewest_days` is given if only the pollen parent's figure is missing or too short.
pub type NextStep =
  | act(Action)
  | pod_on_plant
  | already_made
  | keeps_failing
  | seed_not_grown
  | no_chance(fewest_days: Int?)

// A cross as it stands on some day: what the table says of it, and what to do next.
pub data Outlook { cross: Cross, verdict: Advice, step: NextStep }

pub fn Action.first_day(self) -> Date {
  match self {
    :collect(window) => window.first
    :pollinate(chance) => chance.date
  }
}

pub fn NextStep.first_day(self) -> Date? {
  if self is :act(action) { action.first_day() } else { none }
}

// Pollen that keeps so long, and is collected today or later, could be used on that day.
spec fn can_reach(used: Date, days: Int?, seed: Plant, pollen: Plant, today: Date) -> Bool {
  keeping_days = days else return false
  any collected: Date { would_do(collected, used, keeping_days, seed, pollen, today) }
}

// The whole rule for the next step, from NOTES.md.
pub spec fn is_right(
  step: NextStep,
  verdict: Advice,
  seed: Plant,
  pollen: Plant,
  today: Date,
) -> Bool {
  figure: Int? = pollen.keeping_days
  match step {
    :pod_on_plant => verdict is :pod_on_plant
    :already_made => verdict is :already_made
    :keeps_failing => verdict is :keeps_failing
    :seed_not_grown => verdict is :no_chance and not seed.is_growing
    :act(:collect(window)) => is_window(window, seed, pollen, today)
      and (verdict is :no_chance
        or (verdict is :suggested(chance, _) and window.use_on < chance.date))
      and every used: Date {
        if can_reach(used, figure, seed, pollen, today) { window.use_on <= used }
      }
    :act(:pollinate(chance)) => verdict is :suggested(suggested, _)
      and chance == suggested
      and every used: Date {
        if can_reach(used, figure, seed, pollen, today) { chance.date <= used }
      }
    :no_chance(fewest) => verdict is :no_chance
      and seed.is_growing
      and (every used: Date { not can_reach(used, figure, seed, pollen, today) })
      and (fewest is none or any used: Date { can_reach(used, fewest, seed, pollen, today) })
      and every used: Date {
        every days: Int {
          if can_reach(used, days, seed, pollen, today) { fewest is some(least) and least <= days }
        }
      }
  }
}

// The table's advice passes over no day on which both plants flower.
pub spec fn heeds_fresh_pollen(verdict: Advice, seed: Plant, pollen: Plant, today: Date) -> Bool {
  every date: Date {
    if timing.is_workable(Chance { date, supply: :fresh }, seed, pollen, [], today) {
      verdict is not :no_chance and (if verdict is :suggested(chance, _) { chance.date <= date })
    }
  }
}

// `verdict` is the table's advice on the same cross.
pub fn next_step(verdict: Advice, seed: Plant, pollen: Plant, today: Date) -> NextStep {
  claim if heeds_fresh_pollen(verdict, seed, pollen, today) {
    is_right(result, verdict, seed, pollen, today)
  }

  match verdict {
    :pod_on_plant => :pod_on_plant
    :already_made => :already_made
    :keeps_failing => :keeps_failing
    :suggested(chance, _) => match collecting.next_window(seed, pollen, today) {
      some(window) if window.use_on < chance.date => :act(:collect(window))
      else => :act(:pollinate(chance))
    }
    :no_chance if not seed.is_growing => :seed_not_grown
    :no_chance => match collecting.next_window(seed, pollen, today) {
      some(window) => :act(:collect(window))
      none => :no_chance(collecting.fewest_days(seed, pollen, today))
    }
  }
}

// If she stores pollen on a day of the window, with the plant's figure, then from that day through
// the promised one the table suggests the cross, for no later than it promised.
pub proof fn a_window_keeps_its_promise(
  seed: Plant,
  pollen: Plant,
  packets: [Packet],
  pods: [Pod],
  today: Date,
  stored: Packet,
  later_packets: [Packet],
  later: Date,
) {
  require stored.donor == pollen.id, stored.keeping_days == pollen.keeping_days
  require later_packets.has(stored)
  claim if next_step(advice.advise(seed, pollen, packets, pods, today), seed, pollen, today)
        is :act(:collect(window))
      and window.first <= stored.collected <= window.last
      and stored.collected <= later <= window.use_on {
    advice.advise(seed, pollen, later_packets, pods, later) is :suggested(chance, _)
      and chance.date <= window.use_on
  } by {
    if next_step(advice.advise(seed, pollen, packets, pods, today), seed, pollen, today)
        is :act(:collect(window)) {
      prove if window.first <= stored.collected <= window.last
          and stored.collected <= later <= window.use_on {
        timing.is_workable(
          Chance { date: window.use_on, supply: :stored(stored) },
          seed,
          pollen,
          later_packets,
          later,
        )
      }
    }
  }
}
