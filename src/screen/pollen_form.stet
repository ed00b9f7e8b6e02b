// The form for a packet of stored pollen.
import time { Date }
import ../collection { Collection }
import ../plant { PlantId }
import ../records { Change, Records }
import ../timing { Packet }
import ./fields { plant_field }
import ./numeric { Numeric, numeric_field }
import ./offers { Days, days_field }
import ./parsing { missing_days, read_days, read_past_date }
import ./plant_names { named_plant, read_required_plant }

// `at` is the packet's position in the records, or none for a new packet.
pub data PollenForm {
  at: Size? = none,
  donor: Text = "",
  collected: Numeric,
  keeping_days: Days = Days.offered(),
}

pub fn PollenForm.new(today: Date) -> PollenForm { PollenForm { collected: Numeric("{today}") } }

pub fn PollenForm.from_plant(donor: PlantId, collection: Collection, today: Date) -> PollenForm {
  PollenForm { ..PollenForm(today), donor: collection.name(donor) }
}

pub fn PollenForm.of(at: Size, collection: Collection) -> PollenForm {
  packet = collection.records.packets[at]
  PollenForm {
    at,
    donor: collection.name(packet.donor),
    collected: Numeric("{packet.collected}"),
    keeping_days: Days.recorded(packet.keeping_days),
  }
}

// She's offered the plant's figure, or else its last packet's.
fn offered_keeping(donor: PlantId?, records: Records) -> Size? {
  figure = records.plants.first_where(plant => plant.id == donor)?.keeping_days
  figure else records.packets.last_where(packet => packet.donor == donor)?.keeping_days
}

// Returns true when the form is submitted.
pub fn PollenForm.show(edit self, records: Records) -> Bool {
  plants = records.plants
  offer = offered_keeping(named_plant(plants, @donor), records)
  entered = [
    plant_field("From plant", edit @donor, "part of its name", plants),
    numeric_field("Collected on", edit @collected, "year-month-day"),
    days_field("Keeps for (days)", edit @keeping_days, "how long you trust it", offer),
  ]

  entered.has(true)
}

pub fn PollenForm.read(self, records: Records, today: Date) -> Change {
  // Days that she didn't give here are ones that she has stated for that same plant.
  claim if succeeds and @keeping_days.is_offer and result is :add_packet(packet) {
    records.plants.any(
      plant => plant.id == packet.donor and plant.keeping_days == packet.keeping_days
    )
      or records.packets.any(
        each => each.donor == packet.donor and each.keeping_days == packet.keeping_days
      )
  }

  donor = read_required_plant(records.plants, @donor, "plant that the pollen came from")
  collected = read_past_date(@collected.text, today)
  keeping_days = if @keeping_days.is_offer {
    offered_keeping(donor, records) else fail missing_days("the keeping time")
  } else {
    read_days(@keeping_days.text(), "the keeping time")
  }

  packet = Packet { donor, collected, keeping_days }
  if @at is some(at) { :replace_packet(at, packet) } else { :add_packet(packet) }
}
