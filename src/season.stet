// The months of the year in which a plant flowers.
import time { Date, Month }

// `flowers` begins with January.
pub data Season { flowers: [Bool; 12] = [false; 12] }

pub Season is Shown, FromText {
  misfit = "must be months, such as Jan-Mar, Aug"

  fn text(self) -> Text {
    if not @flowers.has(false) { return "all year" }

    var ranges = List<Text>()
    for first in 0..12 {
      if not @flowers[first] or @flowers[(first + 11) % 12] { continue }
      var last = first
      while @flowers[(last + 1) % 12] { last = (last + 1) % 12 }
      start = short_name(first + 1)
      ranges.push(if last == first { "{start}" } else { "{start}-{short_name(last + 1)}" })
    }

    ranges.join(", ")
  }

  // Reads months and ranges of them, by name or by number, as in "Nov-Feb, 6". It also reads "all
  // year", and blank text as no months.
  fn read(text: Str) -> Season? {
    lower = text.trim().lower_ascii()
    if lower == "all" or lower == "all year" { return Season { flowers: [true; 12] } }

    var season = Season {}
    spaced = lower.replace("–", "-").replace(",", " ")
    ranges = spaced.split('-').map(part => part.trim()).join("-")
    for range in ranges.words() {
      (start, end) = range.cut('-')
      first = try read_month(start)
      last = try read_month(end else start)
      for step in 0..=(last - first).floor_mod(12) {
        season.flowers[(first - 1 + step) % 12] = true
      }
    }

    season
  }
}

pub fn Season.has(self, month: Month) -> Bool { @flowers[month - 1] }

pub fn Season.is_empty(self) -> Bool { not @flowers.has(true) }

fn read_month(word: Str) -> Month? {
  if word.to_int() is some(number) { return Month.of(number) }
  if word.size < 3 { return none }
  index = try time.month_names.find_where(name => name.lower_ascii().starts_with(word))
  Month.of(index + 1)
}

pub fn short_name(month: Month) -> Str { time.month_names[month - 1][..3] }
