// The collector's records as they're saved, and the changes that she can make to them.
import json { Json }
import ./plant { Cross, Plant, PlantId }
import ./pod { Pod, PodNumber }
import ./pod_numbers { NumberRange }
import ./refusal { Refusal }
import ./timing { Packet }

pub data Records {
  plants: List<Plant> = [],
  packets: List<Packet> = [],
  pods: List<Pod> = [],
  // The highest that any pod had when one was last added or deleted. An older file has none, and a
  // pod that was added by hand may be above it.
  highest_pod_number: u32 = 0,
  // The numbers below the highest that she passed over, and may still give. An older file has none,
  // since its pods were numbered in turn, and its gaps are those of deleted pods.
  skipped_pod_numbers: List<NumberRange> = [],
  wanted: List<Cross> = [],
  // The highest id of a plant in any cross that has been marked or unmarked. A cross's UID is made
  // from its plants' ids, so those aren't used again.
  highest_wanted_id: u32 = 0,
}

pub Records is Json { is_saved = true }

// A `put` replaces the plant that has the same id, or else adds one. A pod is known by its number,
// and a packet by its position.
pub type Change =
  | put_plant(Plant)
  | remove_plant(PlantId)
  | add_packet(Packet)
  | replace_packet(at: Size, packet: Packet)
  | remove_packet(Size)
  | add_pod(Pod)
  | replace_pod(Pod)
  | remove_pod(PodNumber)
  | mark(Cross)
  | unmark(Cross)

// The change was made, and every other record is as it was, in the same order.
pub spec fn is_change(before: Records, change: Change, after: Records) -> Bool {
  plants_are_right = match change {
    :put_plant(plant) => is_put(before.plants, plant, after.plants, each => each.id == plant.id)
    :remove_plant(id) => after.plants == before.plants.filter(plant => plant.id != id)
    else => after.plants == before.plants
  }

  packets_are_right = match change {
    :add_packet(packet) => after.packets == before.packets + [packet]
    :replace_packet(at, packet) =>
      at < before.packets.size and after.packets == before.packets.with_item_at(at, packet)
    :remove_packet(at) => at < before.packets.size and after.packets == before.packets.without(at)
    else => after.packets == before.packets
  }

  pods_are_right = match change {
    :add_pod(pod) => after.pods == before.pods + [pod]
    :replace_pod(pod) => before.pods.find_where(each => each.number == pod.number) is some(at)
      and after.pods == before.pods.with_item_at(at, pod)
    :remove_pod(number) => after.pods == before.pods.filter(pod => pod.number != number)
    else => after.pods == before.pods
  }

  marks_are_right = match change {
    :mark(cross) => after.wanted == before.wanted + [cross]
    :unmark(cross) => after.wanted == before.wanted.filter(each => each != cross)
    else => after.wanted == before.wanted
  }

  plants_are_right and packets_are_right and pods_are_right and marks_are_right
}

spec fn is_put<T: Exact>(before: [T], item: T, after: [T], is_same: fn(T) -> Bool) -> Bool {
  match before.find_where(is_same) {
    some(at) => after == before.with_item_at(at, item)
    none => after == before + [item]
  }
}

spec fn Records.refers_to(self, id: PlantId) -> Bool {
  (any plant in @plants { plant.is_child_of(id) })
    or (any pod in @pods { pod.seed_parent == id or pod.pollen_parent == id })
    or (any packet in @packets { packet.donor == id })
    or (any cross in @wanted { cross.seed == id or cross.pollen == id })
}

pub fn Records.after(take self, change: Change) -> Records {
  // Only the deletion of a plant that's in use is refused, or a number that a new pod can't have.
  claim fails == match change {
    :remove_plant(id) => (old self).refers_to(id)
    :add_pod(pod) => not pod_numbers.can_give(old self, u32(pod.number))
    else => false
  }

  claim if succeeds { is_change(old self, change, result) }

  match change {
    :put_plant(plant) => match @plants.find_where(each => each.id == plant.id) {
      some(at) => @plants[at] = plant
      none => @plants.push(plant)
    }
    :remove_plant(id) => {
      if @use_of(id) is some(use) { fail use }
      @plants.retain(plant => plant.id != id)
    }
    :add_packet(packet) => @packets.push(packet)
    :replace_packet(at, packet) => @packets[at] = packet
    :remove_packet(at) => _ = @packets.remove(at)
    :add_pod(pod) => {
      pod_numbers.give(edit self, pod.number)
      @pods.push(pod)
    }
    :replace_pod(pod) => {
      at = @pods.find_where(each => each.number == pod.number) else panic("the pod is on record")
      @pods[at] = pod
    }
    :remove_pod(number) => {
      pod_numbers.retire(edit self, number)
      @pods.retain(pod => pod.number != number)
    }
    :mark(cross) => {
      @reserve_ids(cross)
      @wanted.push(cross)
    }
    :unmark(cross) => {
      @reserve_ids(cross)
      @wanted.retain(each => each != cross)
    }
  }

  self
}

// Only the record that she corrected or deleted goes. This follows from `is_change`, and stays as a
// check on that function.
pub proof fn no_other_record_is_lost(before: Records, change: Change) {
  claim if before.after(change) returns after {
    every plant in before.plants {
      after.plants.has(plant)
        or (change is :put_plant(put) and put.id == plant.id)
        or (change is :remove_plant(id) and id == plant.id)
    }
  }

  claim if before.after(change) returns after {
    every pod in before.pods {
      after.pods.has(pod)
        or (change is :replace_pod(corrected) and corrected.number == pod.number)
        or (change is :remove_pod(number) and number == pod.number)
    }
  }

  claim if before.after(change) returns after {
    every cross in before.wanted { after.wanted.has(cross) or change == :unmark(cross) }
  }
}

// A cross that loses its mark leaves its plants' ids used, and no change frees them.
pub proof fn wanted_ids_stay_used(before: Records, change: Change) {
  claim if before.after(change) returns after {
    after.highest_wanted_id >= before.highest_wanted_id and every cross in before.wanted {
      after.wanted.has(cross) or max(u32(cross.seed), u32(cross.pollen)) <= after.highest_wanted_id
    }
  }
}

fn Records.reserve_ids(edit self, cross: Cross) {
  @highest_wanted_id = max(@highest_wanted_id, max(u32(cross.seed), u32(cross.pollen)))
}

// What keeps a plant from being deleted.
pub type PlantUse = wanted(Cross) | child(PlantId) | pod(PodNumber) | packet

fn Records.use_of(self, id: PlantId) -> PlantUse? {
  if @wanted.first_where(each => each.has(id)) is some(cross) { return :wanted(cross) }
  if @plants.first_where(each => each.is_child_of(id)) is some(child) { return :child(child.id) }
  if @pods.first_where(each => each.cross().has(id)) is some(pod) { return :pod(pod.number) }
  if @packets.any(each => each.donor == id) { :packet } else { none }
}

pub fn Records.next_plant_id(self) -> PlantId {
  // So adding a plant never overwrites one.
  claim if succeeds {
    every plant in @plants { plant.id != result }
  }

  // Nor does a new plant's cross take over the UID of a deleted one's.
  claim if succeeds { u32(result) > @highest_wanted_id }

  PlantId(number_after(max(@highest_wanted_id, @plants.map(plant => u32(plant.id)).max() else 0)))
}

pub fn number_after(highest: u32) -> u32 {
  highest.checked_add(1) else fail Refusal { reason: "There's no number left after {highest}." }
}
