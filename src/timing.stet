// When a cross can next be made, with fresh pollen or with stored pollen.
import time { Date, days_between }
import ./plant { Plant, PlantId }

// `keeping_days` is the keeping time that she stated for this packet, whatever its plant's figure.
pub data Packet { donor: PlantId, collected: Date, keeping_days: Size }

// This is 0 on the packet's last good day, and negative after it.
pub fn Packet.days_left(self, date: Date) -> Int { @keeping_days - days_between(@collected, date) }

pub fn Packet.is_good_on(self, date: Date) -> Bool { 0 <= @days_left(date) <= @keeping_days }

// Where the pollen comes from.
pub type Supply = fresh | stored(Packet)

// `date` is today, or the first day of a later month.
pub data Chance { date: Date, supply: Supply }

// What the collector needs on the day: a seed parent in flower, and either a flower on the pollen
// parent, or its pollen from a packet that she has already and that hasn't been kept too long.
pub spec fn is_workable(
  chance: Chance,
  seed: Plant,
  pollen: Plant,
  packets: [Packet],
  today: Date,
) -> Bool {
  month = chance.date.month
  has_pollen = match chance.supply {
    :fresh => pollen.is_growing and pollen.season.flowers[month - 1]
    :stored(packet) => packets.has(packet)
      and packet.donor == pollen.id
      and 0 <= days_between(packet.collected, today) <= packet.keeping_days
      and 0 <= days_between(packet.collected, chance.date) <= packet.keeping_days
  }

  chance.date >= today and seed.is_growing and seed.season.flowers[month - 1] and has_pollen
}

// The two plants flower together, or the seed parent is in flower and a packet is good today.
pub spec fn has_plain_chance(seed: Plant, pollen: Plant, packets: [Packet], today: Date) -> Bool {
  overlaps = any index in 0..12 { seed.season.flowers[index] and pollen.season.flowers[index] }
  has_packet = any packet in packets {
    is_workable(Chance { date: today, supply: :stored(packet) }, seed, pollen, packets, today)
  }

  // The calendar's last year has no next one to wait for.
  (overlaps and seed.is_growing and pollen.is_growing and today.year < 9999) or has_packet
}

// Returns the earliest chance. Fresh pollen wins a tie.
pub fn next_chance(seed: Plant, pollen: Plant, packets: [Packet], today: Date) -> Chance? {
  claim if result is some(chance) { is_workable(chance, seed, pollen, packets, today) }

  // No day that would work is missed, however far off it is, and none is earlier than this one.
  claim every other: Chance {
    if is_workable(other, seed, pollen, packets, today) {
      result is some(chance) and chance.date <= other.date
    }
  }

  // This follows from the last claim. It stays as a check that `is_workable` isn't too strict.
  claim if has_plain_chance(seed, pollen, packets, today) { result is not none }

  // A packet is chosen only if there's no fresh pollen that day, and no packet that runs out
  // sooner.
  claim every other: Chance {
    if is_workable(other, seed, pollen, packets, today)
        and result is some(chance)
        and chance.date == other.date
        and chance.supply is :stored(chosen) {
      other.supply is :stored(packet) and chosen.days_left(today) <= packet.days_left(today)
    }
  }

  if not seed.is_growing { return none }
  first_bloom = try next_day_where(today, month => seed.season.has(month))
  together = next_day_where(today, month => {
    pollen.is_growing and pollen.season.has(month) and seed.season.has(month)
  })

  prove every other: Chance {
    if first_bloom <= other.date { days_between(first_bloom, other.date) >= 0 }
  } by {
    time.epoch_day_is_monotonic(other.date, first_bloom)
  }

  if together != first_bloom
      and best_packet(packets, pollen.id, today, first_bloom) is some(packet) {
    return Chance { date: first_bloom, supply: :stored(packet) }
  }

  Chance { date: try together, supply: :fresh }
}

// Of the packets that would do, this picks the one that runs out first.
fn best_packet(packets: [Packet], donor: PlantId, today: Date, needed: Date) -> Packet? {
  packets
    .filter(
      packet => packet.donor == donor and packet.is_good_on(today) and packet.is_good_on(needed)
    )
    .min_by(packet => packet.days_left(today))
}

// Returns the first day, from today on, that's in a suitable month.
fn next_day_where(today: Date, suits: fn(time.Month) -> Bool) -> Date? {
  claim if result is some(first) { first >= today and suits(first.month) }
  claim every day: Date {
    if day >= today and suits(day.month) { result is some(first) and first <= day }
  }

  if suits(today.month) { return today }
  for ahead in 1..12 {
    month = (today.month - 1 + ahead) % 12 + 1
    year = try time.Year.of(if month > today.month { today.year } else { today.year + 1 })
    if suits(month) { return Date { year, month, day: 1 } }
  }

  none
}
