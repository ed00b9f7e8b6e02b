// When to collect pollen, so that it lasts until the seed parent flowers.
part proofs/collecting

import time { Date, days_between }
import ./plant { Plant }

// The pollen parent flowers within a year, and the seed parent within a year of that. A leap day
// may then make the wait a day too long, but it can't do so two years running.
const months_to_search = 36

// Pollen that's collected on any day from `first` through `last` keeps until `use_on`.
pub data Window { first: Date, last: Date, use_on: Date }

// From the end of a month in which the pollen parent flowers, to the start of one in which the seed
// parent does.
data Wait { from: Date, until: Date }

fn Wait.days(self) -> Int { days_between(@from, @until) }

// Pollen that she collects on one day, and that keeps so long, could be used on the other.
pub spec fn would_do(
  collected: Date,
  used: Date,
  keeping_days: Int,
  seed: Plant,
  pollen: Plant,
  today: Date,
) -> Bool {
  are_in_flower(collected, used, seed, pollen, today)
    and days_between(collected, used) <= keeping_days
}

spec fn are_in_flower(
  collected: Date,
  used: Date,
  seed: Plant,
  pollen: Plant,
  today: Date,
) -> Bool {
  today <= collected <= used
    and pollen.is_growing
    and pollen.season.flowers[collected.month - 1]
    and seed.is_growing
    and seed.season.flowers[used.month - 1]
}

// Counts the months from the start of the calendar.
pub spec fn month_of(date: Date) -> Int { 12 * date.year + date.month }

// The window is just the days that would do, of the pollen parent's last flowering month before the
// day of use.
pub spec fn is_window(window: Window, seed: Plant, pollen: Plant, today: Date) -> Bool {
  figure = pollen.keeping_days else return false
  window.first <= window.last < window.use_on
    and (every day: Date {
      (window.first <= day <= window.last)
        == (month_of(day) == month_of(window.last)
          and would_do(day, window.use_on, figure, seed, pollen, today))
    })
    and every day: Date {
      if window.last < day < window.use_on { not pollen.season.flowers[day.month - 1] }
    }
}

// Returns the window for the earliest day of use, going by the pollen parent's figure.
pub fn next_window(seed: Plant, pollen: Plant, today: Date) -> Window? {
  claim if result is some(window) { is_window(window, seed, pollen, today) }

  // No day of use is missed, however far off it is. Within one month, she can use fresh pollen.
  claim every collected: Date {
    every used: Date {
      if pollen.keeping_days is some(days)
          and would_do(collected, used, days, seed, pollen, today)
          and month_of(collected) < month_of(used) {
        result is some(window) and window.use_on <= used
      }
    }
  }

  figure = try pollen.keeping_days
  wait = try waits(seed, pollen, today).first_where(each => each.days() <= figure)
  days_to_spare = figure - wait.days()
  earliest = wait.from.with_day(wait.from.day - days_to_spare)
  Window { first: max(earliest, today), last: wait.from, use_on: wait.until }
}

// Returns the least figure that would give a window, or none if no figure would.
pub fn fewest_days(seed: Plant, pollen: Plant, today: Date) -> Int? {
  claim if result is some(days) {
    any collected: Date {
      any used: Date { would_do(collected, used, days, seed, pollen, today) }
    }
  }

  claim every collected: Date {
    every used: Date {
      if are_in_flower(collected, used, seed, pollen, today)
          and month_of(collected) < month_of(used) {
        result is some(days) and days <= days_between(collected, used)
      }
    }
  }

  waits(seed, pollen, today).map(wait => wait.days()).min()
}

// Returns the shortest wait for each of the seed parent's flowering months, the earliest first.
fn waits(seed: Plant, pollen: Plant, today: Date) -> List<Wait> {
  claim every wait in result { is_wait(wait, seed, pollen, today) }
  claim are_in_order(result)
  claim every collected: Date {
    every used: Date {
      if are_in_flower(collected, used, seed, pollen, today)
          and month_of(collected) < month_of(used) {
        has_as_good(result, collected, used)
      }
    }
  }

  if not (seed.is_growing and pollen.is_growing) { return [] }
  var found = List<Wait>(), last_flower: Date? = none
  for ahead in 0..months_to_search {
    invariant every wait in found {
      is_wait(wait, seed, pollen, today) and month_of(wait.until) < month_of(today) + ahead
    }

    invariant is_last_flower(last_flower, month_of(today) + ahead, pollen, today)
    invariant covers(found, month_of(today) + ahead, seed, pollen, today)

    start = today.with_day(1).plus_months(ahead) else break
    if seed.season.has(start.month) and last_flower is some(from) {
      found.push(Wait { from, until: start })
    }

    if pollen.season.has(start.month) { last_flower = start.with_day(31) }
  }

  proof three_years_are_enough(found, seed, pollen, today)
  found
}
