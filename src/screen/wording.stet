// The sentences that describe a cross.
import time { Date }
import ../advice
import ../collection { Collection }
import ../kinship
import ../plan { NextStep, Outlook }
import ../plant { Cross }
import ../timing { Chance }

pub fn of_advice(collection: Collection, outlook: Outlook, today: Date) -> Text {
  match outlook.verdict {
    :suggested(chance, 0) => "{of_chance(chance, today)}."
    :suggested(chance, failures) => {
      "{of_chance(chance, today)}, despite {failures.with_noun("failure", "failures")}."
    }
    :pod_on_plant => "Under way: a pod of this cross is on the plant."
    :already_made => "Already made: this cross has given seed."
    :keeps_failing => "Not suggested: this cross keeps failing."
    :no_chance => "Not suggested: {obstacle(collection, outlook.cross, today)}."
  }
}

pub fn of_step(collection: Collection, outlook: Outlook, today: Date) -> Text {
  reason: Text = match outlook.step {
    :act(action) => return "{action}."
    :pod_on_plant => "its pod is on the plant"
    :already_made => "it has given seed"
    :keeps_failing => "it has failed three times"
    :seed_not_grown => "you don't grow the seed parent"
    :no_chance(_) => obstacle(collection, outlook.cross, today)
  }

  sentence = "No step: {reason}."
  if of_collecting(outlook.step) is some(line) { "{sentence}\n{line}" } else { sentence }
}

// What collecting pollen could do for a cross, as a line to follow the advice.
pub fn of_collecting(step: NextStep) -> Text? {
  match step {
    :act(action) if action is :collect(_) => "{action}."
    :no_chance(some(days)) => "Pollen that keeps {days.with_noun("day", "days")} would do."
    else => none
  }
}

fn of_chance(chance: Chance, today: Date) -> Text {
  month = time.month_names[chance.date.month - 1]
  when: Text = if chance.date == today { "now" } else { "from 1 {month}" }
  :stored(packet) = chance.supply else return "Suggested {when}, with fresh pollen"
  spare = packet.days_left(chance.date).with_noun("day", "days")
  "Suggested {when}, with pollen stored on {packet.collected} ({spare} to spare)"
}

fn obstacle(collection: Collection, cross: Cross, today: Date) -> Text {
  (seed, pollen) = (collection.plant(cross.seed), collection.plant(cross.pollen))
  if seed.season.is_empty() { return "the seed parent has no flowering months on record" }

  packets = collection.records.packets
  stored = packets.filter(packet => packet.donor == pollen.id and packet.collected <= today)
  if stored.any(packet => packet.is_good_on(today)) {
    return "the stored pollen won't keep until the seed parent flowers"
  }

  if not stored.is_empty() { return "the stored pollen is past its keeping time" }
  if not pollen.is_growing {
    return "you don't grow the pollen parent, and have none of its pollen"
  }

  if pollen.season.is_empty() {
    return "the pollen parent has no flowering months on record, and no pollen is stored"
  }

  "their flowering doesn't overlap, and no pollen is stored"
}

// Returns a line on how close the two plants are, and one on the forebears that they share.
pub fn of_kinship(collection: Collection, cross: Cross) -> (Text, Text) {
  shared = kinship.shared_forebears(collection.pedigree, cross)
  relationship =
    kinship.relationship(collection.plant(cross.seed), collection.plant(cross.pollen), shared)
  names = shared.map(forebear => collection.name(forebear.id))
  (
    "Kinship {percent(collection.kinship_of(cross))}: {relationship.words}",
    "Shared forebears: {if names.is_empty() { "none on record" } else { names.join(", ") }}",
  )
}

// The latest attempt comes first.
pub fn of_attempts(collection: Collection, cross: Cross) -> Text {
  pods = advice.attempts(collection.records.pods, cross)
  if pods.is_empty() { return "Attempts: none" }
  latest_first = pods.sorted_by(pod => pod.pollinated).reversed()
  "Attempts: {latest_first.map(pod => "{pod.pollinated} {pod.status.words}").join(", ")}"
}

// Rounding never makes a part look like nothing, or like the whole.
pub fn percent(fraction: F64) -> Text {
  if 0.0 < fraction < 0.001 { return "<0.1%" }
  if 0.999 < fraction < 1.0 { return ">99.9%" }
  "{(fraction * 1000.0).round() / 10.0}%"
}

expect [0.0, 0.0001, 0.0625, 0.5, 0.9999, 1.0].map(percent).join(" ")
  == "0% <0.1% 6.3% 50% >99.9% 100%"
