// When to collect pollen, so that it lasts until the seed parent flowers.
import time { Date, days_between }
import ./plant { Plant }

// The pollen parent flowers within a year, and the seed parent within a year of that. A leap day
// may then make the wait a day too long, but it can't do so two years running.
const months_to_search = 36

// Pollen that's collected on any day from `first` through `last` keeps until `use_on`.
pub data Window { first: Date, last: Date, use_on: Date }

// From the end of a month in which the pollen parent flowers, to the start of one in which the seed
// parent does.
data Wait { from: Date, until: Date }

fn Wait.days(self) -> Int { days_between(@from, @until) }

// Returns the window for the earliest day of use, going by the pollen parent's figure.
pub fn next_window(seed: Plant, donor: Plant, today: Date) -> Window? {
  figure = try donor.keeping_days
  wait = try waits(seed, donor, today).first_where(each => each.days() <= figure)
  days_to_spare = figure - wait.days()
  earliest = wait.from.with_day(wait.from.day - days_to_spare)
  Window { first: max(earliest, today), last: wait.from, use_on: wait.until }
}

// Returns the least figure that would give a window, or none if no figure would.
pub fn fewest_days(seed: Plant, donor: Plant, today: Date) -> Int? {
  waits(seed, donor, today).map(wait => wait.days()).min()
}

// Returns the shortest wait for each of the seed parent's flowering months, the earliest first.
fn waits(seed: Plant, donor: Plant, today: Date) -> List<Wait> {
  if not (seed.is_growing and donor.is_growing) { return [] }
  var found = List<Wait>(), last_flower: Date? = none
  for ahead in 0..months_to_search {
    start = today.with_day(1).plus_months(ahead) else break
    if seed.season.has(start.month) and last_flower is some(from) {
      found.push(Wait { from, until: start })
    }

    if donor.season.has(start.month) { last_flower = start.with_day(31) }
  }

  found
}
