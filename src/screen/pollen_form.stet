// The form for a packet of stored pollen.
import time { Date }
import ../collection { Collection }
import ../plant { Plant, PlantId }
import ../records { Change }
import ../timing { Packet }
import ./fields {
  Numeric, numeric_field, plant_field, read_days, read_past_date, read_required_plant,
}

// `at` is the packet's position in the records, or none for a new packet.
pub data PollenForm {
  at: Size? = none,
  donor: Text = "",
  collected: Numeric,
  keeping_days: Numeric = Numeric(),
}

pub fn PollenForm.new(today: Date) -> PollenForm { PollenForm { collected: Numeric("{today}") } }

// The keeping time starts as the plant's figure, or else its last packet's, or else blank.
pub fn PollenForm.from_plant(donor: PlantId, collection: Collection, today: Date) -> PollenForm {
  last = collection.records.packets.last_where(packet => packet.donor == donor)
  offered = collection.plant(donor).keeping_days else last?.keeping_days
  PollenForm {
    donor: collection.name(donor),
    collected: Numeric("{today}"),
    keeping_days: Numeric(if offered is some(days) { "{days}" } else { "" }),
  }
}

pub fn PollenForm.of(at: Size, collection: Collection) -> PollenForm {
  packet = collection.records.packets[at]
  PollenForm {
    at,
    donor: collection.name(packet.donor),
    collected: Numeric("{packet.collected}"),
    keeping_days: Numeric("{packet.keeping_days}"),
  }
}

// Returns true when the form is submitted.
pub fn PollenForm.show(edit self, plants: [Plant]) -> Bool {
  entered = [
    plant_field("From plant", edit @donor, "part of its name", plants),
    numeric_field("Collected on", edit @collected, "year-month-day"),
    numeric_field("Keeps for (days)", edit @keeping_days, "how long you trust it"),
  ]

  entered.has(true)
}

pub fn PollenForm.read(self, plants: [Plant], today: Date) -> Change {
  packet = Packet {
    donor: read_required_plant(plants, @donor, "plant that the pollen came from"),
    collected: read_past_date(@collected, today),
    keeping_days: read_days(@keeping_days, "the keeping time"),
  }

  if @at is some(at) { :replace_packet(at, packet) } else { :add_packet(packet) }
}
