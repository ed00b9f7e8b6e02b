import ./fixtures { attempt, day, flowering, id }
import ./pod { Pod, Status }
import ./timing { Packet }

fn step_with(seed: Plant, pollen: Plant, packets: [Packet], pods: [Pod], today: Date) -> NextStep {
  next_step(advice.advise(seed, pollen, packets, pods, today), seed, pollen, today)
}

fn step_of(
  seed_months: Str,
  pollen_months: Str,
  figure: Size?,
  today: Str = "2027-01-08",
) -> NextStep {
  pollen = Plant { ..flowering(2, pollen_months), keeping_days: figure }
  step_with(flowering(1, seed_months), pollen, [], [], day(today))
}

fn collect(first: Str, last: Str, use_on: Str) -> NextStep {
  :act(:collect(Window { first: day(first), last: day(last), use_on: day(use_on) }))
}

test "the window is in the last flowering month, on the days that aren't past and would last" {
  expect step_of("Mar", "Jan-Feb", 90) == collect("2027-02-01", "2027-02-28", "2027-03-01")
  expect step_of("Mar", "Jan-Feb", 10) == collect("2027-02-19", "2027-02-28", "2027-03-01")
  expect step_of("Mar", "Jan", 90) == collect("2027-01-08", "2027-01-31", "2027-03-01")
  expect step_of("Mar", "Jan", 1 << 56) == collect("2027-01-08", "2027-01-31", "2027-03-01")
}

test "a flowering that the pollen can't reach is passed over for a later one" {
  expect step_of("Apr, Aug", "Jan, Jul", 1) == collect("2027-07-31", "2027-07-31", "2027-08-01")
  expect step_of("Apr, Aug", "Jan, Jul", each(none, some(0))) == :no_chance(1)
}

test "a leap day can put a window off by a year" {
  expect step_of("Mar", "Jan", 28, "2027-02-01") == :no_chance(29)
  expect step_of("Mar", "Jan", 29, "2027-02-01")
    == collect("2029-01-31", "2029-01-31", "2029-03-01")
  expect step_of("Mar", "Apr", 305, "2026-05-01")
    == collect("2028-04-30", "2028-04-30", "2029-03-01")
}

test "fresh pollen wins a tie with collecting" {
  expect step_of("Mar", "Feb-Mar", 90)
    == :act(:pollinate(Chance { date: day("2027-03-01"), supply: :fresh }))
}

test "no figure would do if a parent never flowers again" {
  expect step_of("", "Jan", 90) == :no_chance(none) and step_of("Jan", "", 90) == :no_chance(none)
  expect step_of("Jan", "Dec", 90, "9999-12-01") == :no_chance(none)
}

test "what came of earlier attempts is said first, and then that the seed parent isn't grown" {
  seed = Plant { ..flowering(1, "Mar"), is_growing: each(true, false) }
  pollen = Plant { ..flowering(2, "Jan"), keeping_days: 90 }
  untried = if seed.is_growing {
    collect("2027-01-08", "2027-01-31", "2027-03-01")
  } else {
    NextStep.seed_not_grown
  }

  (status, count, expected) = each(
    (Status.swelling, 1, NextStep.pod_on_plant),
    (Status.gave_seed, 1, NextStep.already_made),
    (Status.failed, 3, NextStep.keeps_failing),
    (Status.failed, 2, untried),
  )

  pods = List.filled_by(count, at => attempt(at, 1, 2, status))
  expect step_with(seed, pollen, [], pods, day("2027-01-08")) == expected
}

type Days = Int where 0 <= it <= 400
type Start = Int where 0 <= it <= 1461
type Months = List<time.Month> where it.size <= 3

fn grown(number: Int, months: Months) -> Plant {
  flowering(number, months.map(month => "{month}").join(" "))
}

// The rule for the next step in NOTES.md, tried day by day for nine years.
fn slow_step(verdict: Advice, seed: Plant, pollen: Plant, today: Date) -> NextStep {
  days = today.through(today.plus_days(9 * 366) else panic("it's far from the last year"))
  var last_flower: Date? = none, fewest: Int? = none
  for date in days {
    if verdict is :suggested(chance, _) and chance.date == date { return :act(:pollinate(chance)) }
    if pollen.is_growing and pollen.season.has(date.month) { last_flower = date }
    if not seed.season.has(date.month) { continue }
    flower = last_flower else continue
    needed = time.days_between(flower, date)
    fewest = min(fewest else needed, needed)
    figure = pollen.keeping_days else continue
    window = days.filter(each => {
      each.year_month() == flower.year_month() and time.days_between(each, date) <= figure
    })

    if window.last() is some(last) {
      return :act(:collect(Window { first: window[0], last, use_on: date }))
    }
  }

  :no_chance(fewest)
}

test "the step is the one that a search day by day finds" (
  seed_months: Months,
  pollen_months: Months,
  is_pollen_grown: Bool,
  figure: Days?,
  stored: (Days, Days)?,
  start: Start,
) {
  today = Date.from_day_number(20_000 + start)
  seed = grown(1, seed_months)
  var pollen = Plant {
    ..grown(2, pollen_months),
    is_growing: is_pollen_grown,
    keeping_days: figure,
  }

  var packets = List<Packet>()
  if stored is some((age, keeping_days)) {
    collected = Date.from_day_number(20_000 + start - age)
    packets.push(Packet { donor: id(2), collected, keeping_days })
  }

  verdict = advice.advise(seed, pollen, packets, [], today)
  step = step_with(seed, pollen, packets, [], today)
  expect step == slow_step(verdict, seed, pollen, today)

  // The fewest days really would do, and they're where a leap day matters.
  :no_chance(some(fewest)) = step else return
  pollen.keeping_days = fewest
  expect step_with(seed, pollen, packets, [], today) is :act(:collect(_))
  expect step_with(seed, pollen, packets, [], today) == slow_step(verdict, seed, pollen, today)
}

test "pollen that's stored on any day of a window has the cross suggested by the promised day" (
  seed_months: Months,
  pollen_months: Months,
  figure: Days,
  start: Start,
) {
  today = Date.from_day_number(20_000 + start)
  (seed, pollen) =
    (grown(1, seed_months), Plant { ..grown(2, pollen_months), keeping_days: figure })
  :act(:collect(window)) = step_with(seed, pollen, [], [], today) else return
  for collected in window.first.through(window.last) {
    packet = Packet { donor: id(2), collected, keeping_days: figure }
    for date in [collected, window.use_on] {
      expect advice.advise(seed, pollen, [packet], [], date) is :suggested(chance, _)
        and chance.date <= window.use_on
    }
  }
}
