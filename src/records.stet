// The collector's records as they're saved, and the changes that she can make to them.
import json { Json }
import ./plant { Plant, PlantId }
import ./pod { Pod, PodNumber }
import ./timing { Packet }

pub data Records { plants: List<Plant> = [], packets: List<Packet> = [], pods: List<Pod> = [] }

pub Records is Json { is_saved = true }

// Why something wasn't accepted, in a sentence for the collector.
pub data Refusal { reason: Text }

pub Refusal is Shown {
  fn text(self) -> Text { @reason }
}

// A `put` replaces the record that has the same id or number, or else adds one. A packet has no
// number, and is known by its position.
pub type Change =
  | put_plant(Plant)
  | remove_plant(PlantId)
  | add_packet(Packet)
  | replace_packet(at: Size, packet: Packet)
  | remove_packet(Size)
  | put_pod(Pod)
  | remove_pod(PodNumber)

pub fn Records.after(take self, change: Change) -> Records {
  match change {
    :put_plant(plant) => match @plants.find_where(each => each.id == plant.id) {
      some(at) => @plants[at] = plant
      none => @plants.push(plant)
    }
    :remove_plant(id) => {
      if @use_of(id) is some(use) {
        fail Refusal { reason: "This plant can't be deleted: {use}." }
      }

      @plants.retain(plant => plant.id != id)
    }
    :add_packet(packet) => @packets.push(packet)
    :replace_packet(at, packet) => @packets[at] = packet
    :remove_packet(at) => _ = @packets.remove(at)
    :put_pod(pod) => match @pods.find_where(each => each.number == pod.number) {
      some(at) => @pods[at] = pod
      none => @pods.push(pod)
    }
    :remove_pod(number) => @pods.retain(pod => pod.number != number)
  }

  self
}

fn Records.use_of(self, id: PlantId) -> Text? {
  if @plants.first_where(plant => plant.is_child_of(id)) is some(child) {
    return "it's a parent of {child.name}"
  }

  if @pods.first_where(each => each.seed_parent == id or each.pollen_parent == id) is some(pod) {
    return "it's a parent of pod {pod.number}"
  }

  if @packets.any(packet => packet.donor == id) { "its pollen is in store" } else { none }
}

pub fn Records.next_plant_id(self) -> PlantId {
  PlantId(next_number(@plants.map(plant => u32(plant.id))))
}

pub fn Records.next_pod_number(self) -> PodNumber {
  PodNumber(next_number(@pods.map(pod => u32(pod.number))))
}

fn next_number(used: [u32]) -> u32 {
  highest = used.max() else return 1
  highest.checked_add(1) else fail Refusal { reason: "There's no number left after {highest}." }
}
