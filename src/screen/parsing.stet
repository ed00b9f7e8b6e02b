// Reads the dates and the days that she types, or says how to write them.
import time { Date }
import ../refusal { Refusal }

// Only what has happened can be recorded.
pub fn read_past_date(typed: Str, today: Date) -> Date {
  date = Date.read(typed.trim()) else fail Refusal { reason: "Write the date like {today}." }
  if date > today { fail Refusal { reason: "{date} hasn't come yet." } }
  date
}

pub fn read_days(typed: Str, what: Str) -> Size {
  if typed.trim().to_int() is some(number) and Size.of(number) is some(days) { return days }
  fail missing_days(what)
}

pub fn missing_days(what: Str) -> Refusal { Refusal { reason: "Give {what} as a number of days." } }
