import ./fixtures { day, flowering, id }

// The chance of putting plant 2's pollen on plant 1, as seen on 8 January 2027.
fn chance_of(seed_months: Str, pollen_months: Str, packets: [Packet] = []) -> Chance? {
  next_chance(flowering(1, seed_months), flowering(2, pollen_months), packets, day("2027-01-08"))
}

fn fresh_on(date: Str) -> Chance { Chance { date: day(date), supply: :fresh } }

test "fresh pollen needs a month in which both plants flower" {
  expect chance_of("Dec-Jan", "Jan-Feb") == fresh_on("2027-01-08")
  expect chance_of("Jan-May", "May-Jun") == fresh_on("2027-05-01")
  expect chance_of("Jan-Apr", "May-Dec") is none
  expect chance_of("", "all year") is none
}

test "stored pollen has to last until the seed parent flowers" {
  just_enough = fixtures.packet(2, "2027-01-01", 31)
  expect chance_of("Feb", "Jan", [just_enough])
    == Chance { date: day("2027-02-01"), supply: :stored(just_enough) }
  expect chance_of("Feb", "Jan", [fixtures.packet(2, "2027-01-01", 30)]) is none
}

test "another plant's pollen, or pollen that's dated in the future, doesn't count" {
  expect chance_of("Feb", "Jan", [fixtures.packet(1, "2027-01-01", 365)]) is none
  expect chance_of("Feb", "Jan", [fixtures.packet(2, "2027-01-09", 365)]) is none
}

test "fresh pollen is preferred, and then the packet that runs out first" {
  packets = [fixtures.packet(2, "2026-12-01", 300), fixtures.packet(2, "2027-01-01", 200)]
  expect chance_of("Mar-Apr", "Mar", packets) == fresh_on("2027-03-01")
  expect chance_of("Mar-Apr", "Apr", packets)?.supply == Supply.stored(packets[1])
}

test "there's no chance after the calendar's last year" {
  expect next_chance(flowering(1, "Jan"), flowering(2, "Jan"), [], day("9999-12-31")) is none
}

type Days = Int where 0 <= it <= 400

test "the chance is the first that a search day by day finds" (
  seed_months: (time.Month, time.Month),
  pollen_month: time.Month,
  is_growing: (Bool, Bool),
  stored: List<(Days, Days)>,
  start: Days,
) {
  today = Date.from_day_number(20_000 + start)
  seed = Plant { ..flowering(1, "{seed_months.0}-{seed_months.1}"), is_growing: is_growing.0 }
  pollen = Plant { ..flowering(2, "{pollen_month}"), is_growing: is_growing.1 }
  packets = stored.map(((collected, keeping_days)) => {
    Packet { donor: id(2), collected: Date.from_day_number(20_000 + collected), keeping_days }
  })

  var expected: Date? = none
  for number in reverse start..start + 400 {
    date = Date.from_day_number(20_000 + number)
    has_fresh = pollen.is_growing and date.month == pollen_month
    has_stored =
      stored.any(((collected, days)) => collected <= start and number <= collected + days)
    if seed.is_growing and seed.season.has(date.month) and (has_fresh or has_stored) {
      expected = date
    }
  }

  expect next_chance(seed, pollen, packets, today)?.date == expected
}
