// Short ways for tests to write records.
import io
import json
import system { FakeDisk }
import time { Date }
import ./collection { Collection }
import ./labels
import ./plant { Cross, Parents, Plant, PlantId }
import ./pod { Pod, PodNumber, Status }
import ./records { Records }
import ./season { Season }
import ./timing { Packet }

pub fn id(number: Int) -> PlantId { PlantId(u32(number)) }

pub fn cross(seed: Int, pollen: Int) -> Cross { Cross { seed: id(seed), pollen: id(pollen) } }

pub fn wild(number: Int, species: Str) -> Plant {
  Plant { id: id(number), name: "Plant {number}", origin: :species(species) }
}

pub fn bred(number: Int, seed: Int?, pollen: Int?) -> Plant {
  parents = Parents { seed: seed.map(n => id(n)), pollen: pollen.map(n => id(n)) }
  Plant { id: id(number), name: "Plant {number}", origin: :bred(parents) }
}

pub type Birth = wild(u8) | cross(u8, u8) | partly_known(u8?, u8?)
pub type Births = List<Birth> where 1 <= it.size <= 12

// Returns a family with no loops, in which each plant's id is its position.
pub fn family(births: [Birth]) -> List<Plant> {
  List.filled_by(births.size, at => match births[at] {
    :wild(species) => wild(at, "Species {species % 3}")
    _ if at == 0 => bred(at, none, none)
    :cross(seed, pollen) => bred(at, Int(seed) % at, Int(pollen) % at)
    :partly_known(seed, pollen) =>
      bred(at, seed.map(n => Int(n) % at), pollen.map(n => Int(n) % at))
  })
}

pub fn day(text: Str) -> Date { Date.read(text) else panic("it isn't a date") }

pub fn flowering(number: Int, months: Str) -> Plant {
  Plant { ..wild(number, "Species {number}"), season: Season.read(months) else panic("not months") }
}

pub fn packet(donor: Int, collected: Str, keeping_days: Size) -> Packet {
  Packet { donor: id(donor), collected: day(collected), keeping_days }
}

pub fn attempt(number: Int, seed: Int, pollen: Int, status: Status) -> Pod {
  Pod {
    number: PodNumber(u32(number)),
    seed_parent: id(seed),
    pollen_parent: id(pollen),
    pollinated: day("2027-01-01"),
    first_check: day("2027-01-15"),
    ripe: day("2027-05-01"),
    status,
  }
}

pub const sample_json: [u8] = embed "../sample/collection.json"

pub fn sample() -> Collection { Collection.of(json.decode_saved<Records>(sample_json)) }

// The sample collection is in the folder "sample".
pub fn sample_disk() -> FakeDisk {
  var disk = FakeDisk.new()
  disk.files["sample/collection.json"] = copy sample_json
  disk
}

// Reads the sample folder's records without opening it, which would rewrite its calendar.
pub fn saved_records() -> Records {
  json.decode_saved<Records>(io.read("sample/collection.json"))
}

// Whether a calendar file has just the checks that are left on these pods.
pub fn lists_checks(calendar: Str, pods: [Pod]) -> Bool {
  var expected = List<Text>(), found = List<Text>()
  for pod in pods {
    if pod.status is :pollinated { expected.push("{pod.first_check} {pod.number} has it set?") }
    if pod.status is :pollinated | :swelling {
      expected.push("{pod.ripe} {pod.number} is it ripe?")
    }
  }

  var date = ""
  for line in calendar.replace("\r\n ", "").lines() {
    if line.strip_prefix("DTSTART;VALUE=DATE:") is some(digits) {
      date = "{digits[..4]}-{digits[4..6]}-{digits[6..]}"
    }

    if line.strip_prefix("SUMMARY:Pod ") is some(summary) {
      found.push("{date} {summary.cut(' ').0}{summary.cut_last(':').1 else ""}")
    }
  }

  found.sorted() == expected.sorted()
}

// The values of one property, for each event in the sample folder's calendar.
pub fn calendar_values(prefix: Str) -> List<Text> {
  io.read_text("sample/pods.ics")
    .lines()
    .filter_map(line => line.strip_prefix(prefix).map(value => "{value}"))
}

// The UID and the day of each event in the sample folder's calendar that isn't a pod's.
pub fn planned_events() -> List<Text> {
  var found = List<Text>(), uid = ""
  for line in io.read_text("sample/pods.ics").lines() {
    if line.strip_prefix("UID:") is some(text) { uid = text }
    if line.strip_prefix("DTSTART;VALUE=DATE:") is some(date) and not uid.contains("pod") {
      found.push("{uid} {date}")
    }
  }

  found
}

// This takes today to be 8 January 2027.
pub fn is_calendar_current() -> Bool {
  steps = Collection.of(saved_records()).plan(day("2027-01-08")).filter_map(entry => {
    date = "{try entry.step.first_day()}".replace("-", "")
    "orchid-cross-{entry.cross.seed}-{entry.cross.pollen} {date}"
  })

  lists_checks(io.read_text("sample/pods.ics"), saved_records().pods) and planned_events() == steps
}

// Reads the ancestry on one label from a folder's labels.html.
pub fn label_ancestry(title: Str, folder: Path = "sample") -> Text? {
  page = io.read_text("{folder}/labels.html")
  label = try page.cut_text("<h2>{title}</h2>").1
  (try label.cut_text("'ancestry'>").1).cut_text("</p>").0
}

pub fn are_labels_current() -> Bool {
  io.read_text("sample/labels.html") == labels.render(Collection.of(saved_records())).text()
}

// Makes the folder "new", with just these plants in it.
pub fn save_plants(plants: List<Plant>) {
  io.make_folders("new")
  io.save("new/collection.json", json.encode(Records { plants }))
}
