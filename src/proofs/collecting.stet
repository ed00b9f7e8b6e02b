// Why a search of three years finds the earliest window and the fewest days.
part of collecting

// `last` is the pollen parent's last day in flower, from today until the month `end`.
spec fn is_last_flower(last: Date?, end: Int, pollen: Plant, today: Date) -> Bool {
  (if last is some(found) {
    today <= found
      and month_of(found) < end
      and found.day == time.month_length(found.year, found.month)
      and pollen.season.flowers[found.month - 1]
  })
    and every day: Date {
      if today <= day and month_of(day) < end and pollen.season.flowers[day.month - 1] {
        last is some(found) and day <= found
      }
    }
}

spec fn is_wait(wait: Wait, seed: Plant, pollen: Plant, today: Date) -> Bool {
  are_in_flower(wait.from, wait.until, seed, pollen, today)
    and wait.until.day == 1
    and is_last_flower(wait.from, month_of(wait.until), pollen, today)
}

spec fn are_in_order(list: [Wait]) -> Bool {
  every later in 0..list.size {
    every earlier in 0..later { list[earlier].until < list[later].until }
  }
}

// One of the waits ends no later, and is no longer.
spec fn has_as_good(list: [Wait], collected: Date, used: Date) -> Bool {
  any wait in list {
    wait.until <= used and days_between(wait.from, wait.until) <= days_between(collected, used)
  }
}

// The waits miss no day of use before the month `end`.
spec fn covers(list: [Wait], end: Int, seed: Plant, pollen: Plant, today: Date) -> Bool {
  every collected: Date {
    every used: Date {
      if are_in_flower(collected, used, seed, pollen, today)
          and month_of(collected) < month_of(used) < end {
        any wait in list { collected <= wait.from and wait.until <= used }
      }
    }
  }
}

spec fn month_end(year: time.Year, month: time.Month) -> Date {
  Date { year, month, day: time.month_length(year, month) }
}

proof fn three_years_are_enough(list: [Wait], seed: Plant, pollen: Plant, today: Date) {
  require covers(list, month_of(today) + 36, seed, pollen, today)
  claim every collected: Date {
    every used: Date {
      if are_in_flower(collected, used, seed, pollen, today)
          and month_of(collected) < month_of(used) {
        has_as_good(list, collected, used)
      }
    }
  } by {
    if are_in_flower(collected, used, seed, pollen, today)
        and month_of(collected) < month_of(used) {
      any_pair_is_matched(list, collected, used, seed, pollen, today)
    }
  }
}

// The same two months come round twice in the three years, and at most once with a leap day
// between.
proof fn any_pair_is_matched(
  list: [Wait],
  collected: Date,
  used: Date,
  seed: Plant,
  pollen: Plant,
  today: Date,
) {
  require covers(list, month_of(today) + 36, seed, pollen, today)
  require are_in_flower(collected, used, seed, pollen, today), month_of(collected) < month_of(used)
  claim has_as_good(list, collected, used)

  if month_of(used) >= month_of(today) + 36 {
    first = today.year + Int(collected.month < today.month)
    turn = Int(used.month <= collected.month)
    has_leap_day = time.is_leap_year(first + Int(collected.month >= 2))
    year = first + Int(has_leap_day)
    from = month_end(year, collected.month)
    until = Date { year: year + turn, month: used.month, day: 1 }
    shortest_without_leap_day(from, until, collected, used)
  }
}

proof fn shortest_without_leap_day(from: Date, until: Date, collected: Date, used: Date) {
  require from == month_end(from.year, collected.month), until.month == used.month, until.day == 1
  require month_of(from) < month_of(until) <= month_of(from) + 12
  require not time.is_leap_year(from.year + Int(from.month >= 2))
  require month_of(collected) < month_of(used)
  claim days_between(from, until) <= days_between(collected, used)

  nearest = Date {
    year: collected.year + Int(used.month <= collected.month),
    month: used.month,
    day: 1,
  }

  // The wait from `end` to `nearest` lies within hers, and spans the same months as the other.
  end = month_end(collected.year, collected.month)
  only_a_leap_day_matters(from, until)
  only_a_leap_day_matters(end, nearest)
}

// The days in the months between these two, in years with no leap day, as 2001 and 2002 are.
spec fn usual_days(from: time.Month, until: time.Month) -> Int {
  days_between(month_end(2001, from), Date {
    year: 2001 + Int(until <= from),
    month: until,
    day: 1,
  })
}

proof fn only_a_leap_day_matters(from: Date, until: Date) {
  require from == month_end(from.year, from.month), until.day == 1
  require month_of(from) < month_of(until) <= month_of(from) + 12
  claim 0
      <= days_between(from, until) - usual_days(from.month, until.month)
      <= Int(time.is_leap_year(from.year + Int(from.month >= 2))) by {
    time.year_length(from.year)
  }
}
