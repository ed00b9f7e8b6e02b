import ../fixtures { cross, day, flowering, id }
import ../plant { Plant }
import ../records { Records }
import ../timing { Packet }

// A plant flowers in one month, or has none on record.
fn plant_of(number: Int, month: time.Month?) -> Plant {
  flowering(number, month.map(known => "{known}") else "")
}

type Days = Int where 0 <= it <= 400

test "the reason that's given against a cross is true of the records" (
  seed_month: time.Month?,
  pollen_month: time.Month?,
  is_growing: Bool,
  stored: (Days, Days)?,
) {
  today = day("2027-01-08")
  seed = plant_of(1, seed_month)
  pollen = Plant { ..plant_of(2, pollen_month), is_growing }
  var packets = List<Packet>()
  if stored is some((age, keeping_days)) {
    collected = Date.from_day_number(today.day_number() - age)
    packets.push(Packet { donor: id(2), collected, keeping_days })
  }

  collection = Collection.of(Records { plants: [seed, pollen], packets })
  if collection.advise(cross(1, 2), today) is not :no_chance { return }
  reason = obstacle(collection, cross(1, 2), today)
  expect (reason == "the seed parent has no flowering months on record") == (seed_month is none)
  expect match reason {
    "the seed parent has no flowering months on record" => true
    "the stored pollen won't keep until the seed parent flowers" =>
      stored is some((age, keeping_days)) and age <= keeping_days
    "the stored pollen is past its keeping time" =>
      stored is some((age, keeping_days)) and age > keeping_days
    "you don't grow the pollen parent, and have none of its pollen" =>
      stored is none and not is_growing
    "the pollen parent has no flowering months on record, and no pollen is stored" =>
      stored is none and is_growing and pollen_month is none
    "their flowering doesn't overlap, and no pollen is stored" =>
      stored is none and pollen_month is not none and pollen_month != seed_month
    else => false
  }
}
