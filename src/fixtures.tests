// Records for tests: short ways to write them, generated families, and the sample collection.
import json
import time { Date }
import ./collection { Collection }
import ./plant { Cross, Parents, Plant, PlantId }
import ./pod { Pod, PodNumber, Status }
import ./records { Records }
import ./season { Season }
import ./timing { Packet }

pub fn id(number: Int) -> PlantId { PlantId(u32(number)) }

pub fn cross(seed: Int, pollen: Int) -> Cross { Cross { seed: id(seed), pollen: id(pollen) } }

pub fn wild(number: Int, species: Str) -> Plant {
  Plant { id: id(number), name: "Plant {number}", origin: :species(species) }
}

pub fn bred(number: Int, seed: Int?, pollen: Int?) -> Plant {
  parents = Parents { seed: seed.map(n => id(n)), pollen: pollen.map(n => id(n)) }
  Plant { id: id(number), name: "Plant {number}", origin: :bred(parents) }
}

pub type Birth = wild(u8) | cross(u8, u8) | partly_known(u8?, u8?)
pub type Births = List<Birth> where 1 <= it.size <= 12

// Returns a family with no loops, in which each plant's id is its position.
pub fn family(births: [Birth]) -> List<Plant> {
  List.filled_by(births.size, at => match births[at] {
    :wild(species) => wild(at, "Species {species % 3}")
    _ if at == 0 => bred(at, none, none)
    :cross(seed, pollen) => bred(at, Int(seed) % at, Int(pollen) % at)
    :partly_known(seed, pollen) =>
      bred(at, seed.map(n => Int(n) % at), pollen.map(n => Int(n) % at))
  })
}

pub fn day(text: Str) -> Date { Date.read(text) else panic("it isn't a date") }

pub fn flowering(number: Int, months: Str) -> Plant {
  Plant { ..wild(number, "Species {number}"), season: Season.read(months) else panic("not months") }
}

pub fn packet(donor: Int, collected: Str, keeping_days: Size) -> Packet {
  Packet { donor: id(donor), collected: day(collected), keeping_days }
}

pub fn attempt(number: Int, seed: Int, pollen: Int, status: Status) -> Pod {
  Pod {
    number: PodNumber(u32(number)),
    seed_parent: id(seed),
    pollen_parent: id(pollen),
    pollinated: day("2027-01-01"),
    first_check: day("2027-01-15"),
    ripe: day("2027-05-01"),
    status,
  }
}

pub const sample_json: [u8] = embed "../sample/collection.json"

pub fn sample() -> Collection { Collection.of(json.decode_saved<Records>(sample_json)) }
