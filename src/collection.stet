// All that the collector has recorded, once it has been checked, and what follows from it.
import big
import time { Date }
import unicode
import ./advice { Advice }
import ./ancestry { Ancestry, find_traced, wild_source }
import ./kinship { Kinship }
import ./pedigree { Pedigree, has_every_parent, has_loop, is_on_record }
import ./plan { Outlook }
import ./plant { Cross, Parents, Plant, PlantId }
import ./pod { Pod }
import ./pod_numbers { NotFree }
import ./records { Change, PlantUse, Records }
import ./refusal { Refusal }

// A Collection never changes. To make a change, edit a copy of its records and build another.
pub type Collection {
  pub readonly records: Records,
  pub readonly pedigree: Pedigree,
  kinship: Kinship,
  // These three are in order of name. The last two are the table's rows and columns.
  pub readonly by_name: List<PlantId>,
  pub readonly seed_parents: List<PlantId>,
  pub readonly pollen_parents: List<PlantId>,
  pub readonly pods_by_need: List<Pod>,
  // This is in the pedigree's order.
  ancestries: List<Ancestry>,
}
  // So no plant in the records is its own ancestor.
  claim every plant in @records.plants { @pedigree.plants.has(plant) }
  claim every plant in @pedigree.plants { @records.plants.has(plant) }

  // Each plant's ancestry follows from what's recorded of it.
  claim @ancestries.size == @pedigree.plants.size
  claim every at, plant in @pedigree.plants {
    if plant.origin is :species(name) { @ancestries[at].is_all_from(wild_source(name)) }
  }

  claim every at, plant in @pedigree.plants {
    if plant.origin is :bred(parents) {
      @ancestries[at].is_bred_from(
        find_traced(@pedigree, @ancestries, parents.seed),
        find_traced(@pedigree, @ancestries, parents.pollen),
      )
    }
  }

  // So `Pedigree.position` finds every id that the records or these lists hold.
  claim every packet in @records.packets { @pedigree.has(packet.donor) }
  claim every pod in @records.pods {
    @pedigree.has(pod.seed_parent) and @pedigree.has(pod.pollen_parent)
  }

  claim every cross in @records.wanted { @pedigree.has(cross.seed) and @pedigree.has(cross.pollen) }
  claim every id in @by_name { @pedigree.has(id) }
  claim is_permutation(@pods_by_need, @records.pods)

  // The table has just the rows and columns that NOTES.md gives it.
  claim every id in @seed_parents { @pedigree.has(id) }
  claim every id in @pollen_parents { @pedigree.has(id) }
  claim every plant in @records.plants { @seed_parents.has(plant.id) == plant.is_growing }
  claim every plant in @records.plants {
    @pollen_parents.has(plant.id)
      == (plant.is_growing or any packet in @records.packets { packet.donor == plant.id })
  }

  // So a change to one pod can't touch another.
  claim @records.pods.all_distinct(pod => pod.number)

  // So no cross is planned twice.
  claim @records.wanted.all_distinct(cross => cross)

spec fn has_sound_parentage(plants: [Plant]) -> Bool {
  plants.all_distinct(plant => plant.id) and has_every_parent(plants) and not has_loop(plants)
}

spec fn has_sound_breeding(records: Records) -> Bool {
  (every packet in records.packets { is_on_record(records.plants, packet.donor) })
    and (every pod in records.pods {
      is_on_record(records.plants, pod.seed_parent)
        and is_on_record(records.plants, pod.pollen_parent)
    })
    and records.pods.all_distinct(pod => pod.number)
}

spec fn has_sound_marks(records: Records) -> Bool {
  (every cross in records.wanted {
    is_on_record(records.plants, cross.seed) and is_on_record(records.plants, cross.pollen)
  }) and records.wanted.all_distinct(cross => cross)
}

pub fn Collection.of(take records: Records) -> Collection {
  claim if succeeds { result.records == old records }

  // Sound records are always accepted.
  claim if has_sound_parentage(old records.plants)
      and has_sound_breeding(old records)
      and has_sound_marks(old records) {
    succeeds or check_names failed _
  }

  pedigree = Pedigree.of(records.plants) catch flaw { fail Refusal { reason: explain(flaw) } }
  check_names(records.plants)
  check_breeding(records, pedigree)
  check_marks(records.wanted, pedigree)

  by_name = records.plants.sorted_by(plant => unicode.name_key(plant.name))
  donors = Set.of(records.packets.map(packet => packet.donor))
  prove every plant in by_name { pedigree.has(plant.id) and records.plants.has(plant) }
  prove every first in by_name {
    every second in by_name { first.id != second.id or first == second }
  }

  pollen_parents = ids_where(by_name, plant => plant.is_growing or donors.has(plant.id))
  prove every id in donors {
    any packet in records.packets { packet.donor == id }
  }

  Collection {
    by_name: by_name.map(plant => plant.id),
    seed_parents: ids_where(by_name, plant => plant.is_growing),
    pollen_parents,
    pods_by_need: pod.in_order_of_need(records.pods),
    kinship: Kinship.of(pedigree),
    ancestries: ancestry.trace_all(pedigree),
    pedigree,
    records,
  }
}

fn ids_where(plants: [Plant], is_included: fn(Plant) -> Bool) -> List<PlantId> {
  claim every plant in plants { not is_included(plant) or result.has(plant.id) }
  claim every id in result {
    any plant in plants { plant.id == id and is_included(plant) }
  }

  plants.filter(is_included).map(plant => plant.id)
}

table explain(flaw: pedigree.Flaw) -> Str {
  :repeated_id    => "Two plants have the same id."
  :missing_parent => "A plant has a parent that isn't on record."
  :own_ancestor   => "A plant can't be its own ancestor."
}

fn check_names(plants: [Plant]) {
  claim succeeds == plants.all_distinct(plant => unicode.name_key(plant.name))

  var names = Set<Text>()
  for plant in plants {
    if not names.add(unicode.name_key(plant.name)) {
      fail Refusal { reason: "There's already a plant called {plant.name}." }
    }
  }
}

fn check_breeding(records: Records, pedigree: Pedigree) {
  claim succeeds
    == ((every packet in records.packets { pedigree.has(packet.donor) })
      and (every pod in records.pods {
        pedigree.has(pod.seed_parent) and pedigree.has(pod.pollen_parent)
      })
      and records.pods.all_distinct(pod => pod.number))

  if not records.packets.all(packet => pedigree.has(packet.donor)) {
    fail Refusal { reason: "Some pollen comes from a plant that isn't on record." }
  }

  if not records.pods.all(
    pod => pedigree.has(pod.seed_parent) and pedigree.has(pod.pollen_parent)
  ) {
    fail Refusal { reason: "A pod has a parent that isn't on record." }
  }

  if Set.of(records.pods.map(pod => pod.number)).size < records.pods.size {
    fail Refusal { reason: "Two pods have the same number." }
  }
}

fn check_marks(wanted: [Cross], pedigree: Pedigree) {
  claim succeeds
    == ((every cross in wanted { pedigree.has(cross.seed) and pedigree.has(cross.pollen) })
      and wanted.all_distinct(cross => cross))

  if not wanted.all(cross => pedigree.has(cross.seed) and pedigree.has(cross.pollen)) {
    fail Refusal { reason: "A wanted cross has a parent that isn't on record." }
  }

  if Set.of(wanted).size < wanted.size { fail Refusal { reason: "A cross is marked twice." } }
}

// Like `Records.after`, but it says why a change is refused in words, with the plants' names.
pub fn Collection.records_after(self, change: Change) -> Records {
  @records.after(change) catch e {
    reason: Text = match e {
      PlantUse(use) => "This plant can't be deleted: {@explain_use(use)}."
      NotFree(why) => @explain_number(why)
    }

    fail Refusal { reason }
  }
}

fn Collection.explain_use(self, use: PlantUse) -> Text {
  match use {
    :wanted(cross) => "it's a parent of the wanted cross {@cross_name(cross)}"
    :child(id) => "it's a parent of {@name(id)}"
    :pod(number) => "it's a parent of pod {number}"
    :packet => "its pollen is in store"
  }
}

fn Collection.explain_number(self, why: NotFree) -> Text {
  match why {
    :taken(pod) => "Pod {pod.number} is already on record:\n{@cross_name(pod.cross())}"
    :out_of_range => pod_numbers.out_of_range().reason
    :deleted(number) => "Pod {number} was deleted, and its number can't be used again."
  }
}

pub fn Collection.is_wanted(self, cross: Cross) -> Bool { @records.wanted.has(cross) }

pub fn Collection.plant(self, id: PlantId) -> read Plant { @pedigree.plant(id) }

pub const unknown_parent = "unknown"

pub fn Collection.name(self, id: PlantId?) -> Str {
  if id is some(known) { @plant(known).name } else { unknown_parent }
}

pub fn Collection.cross_name(self, cross: Cross) -> Text {
  @join_names(Parents { seed: cross.seed, pollen: cross.pollen })
}

pub fn Collection.parentage(self, plant: Plant) -> Text {
  if plant.species() is not none { return "wild species" }
  @join_names(plant.parents())
}

// By custom, the seed parent is written first.
fn Collection.join_names(self, parents: Parents) -> Text {
  "{@name(parents.seed)} × {@name(parents.pollen)}"
}

pub fn Collection.kinship_of(self, cross: Cross) -> F64 {
  @kinship.between(@pedigree.position(cross.seed), @pedigree.position(cross.pollen))
}

// A whole row of the table costs no more than one of its crosses.
pub fn Collection.kinship_row(self, seed: PlantId, pollen_parents: [PlantId]) -> List<F64> {
  row = @kinship.with_all(@pedigree.position(seed))
  pollen_parents.map(pollen => row[@pedigree.position(pollen)])
}

// This is none for an unknown parent.
spec fn Collection.traced(self, id: PlantId?) -> Ancestry? {
  find_traced(@pedigree, @ancestries, id)
}

pub fn Collection.ancestry(self, id: PlantId) -> read Ancestry {
  claim identical(@traced(id), some(result))

  // A wild plant is all its own species, or all unknown if that counts as blank.
  claim every plant in @records.plants {
    if plant.id == id and plant.origin is :species(name) { result.is_all_from(wild_source(name)) }
  }

  // A bred plant has half from each recorded parent, and a missing parent's half is unknown.
  claim every plant in @records.plants {
    if plant.id == id and plant.origin is :bred(parents) {
      result.is_bred_from(@traced(parents.seed), @traced(parents.pollen))
        and (@traced(parents.seed) is none) == (parents.seed is none)
        and (@traced(parents.pollen) is none) == (parents.pollen is none)
    }
  }

  // A label never passes off a plant with a missing parent as more than half known.
  claim every plant in @records.plants {
    if plant.id == id
        and plant.origin is :bred(parents)
        and (parents.seed is none or parents.pollen is none) {
      2 * result.parts_of(:unknown) >= big.power(2, result.halvings)
    }
  }

  @ancestries[@pedigree.position(id)]
}

pub fn Collection.cross_ancestry(self, cross: Cross) -> Ancestry {
  claim @traced(cross.seed) is some(first)
    and @traced(cross.pollen) is some(second)
    and result.is_bred_from(first, second)

  Ancestry.of_cross(@ancestry(cross.seed), @ancestry(cross.pollen))
}

pub fn Collection.advise(self, cross: Cross, today: Date) -> Advice {
  claim every seed in @records.plants {
    every pollen in @records.plants {
      if seed.id == cross.seed and pollen.id == cross.pollen {
        advice.is_right(result, seed, pollen, @records.packets, @records.pods, today)
      }
    }
  }

  advice.advise(@plant(cross.seed), @plant(cross.pollen), @records.packets, @records.pods, today)
}

// The advice is right for this cross, and the step follows from it.
spec fn Collection.is_outlook(self, outlook: Outlook, today: Date) -> Bool {
  every seed in @records.plants {
    every pollen in @records.plants {
      if seed.id == outlook.cross.seed and pollen.id == outlook.cross.pollen {
        advice.is_right(outlook.verdict, seed, pollen, @records.packets, @records.pods, today)
          and plan.is_right(outlook.step, outlook.verdict, seed, pollen, today)
      }
    }
  }
}

pub fn Collection.outlook(self, cross: Cross, today: Date) -> Outlook {
  claim result.cross == cross and @is_outlook(result, today)

  verdict = @advise(cross, today)
  step = plan.next_step(verdict, @plant(cross.seed), @plant(cross.pollen), today)
  Outlook { cross, verdict, step }
}

// Returns the wanted crosses by their steps' first days, and then those that have no step.
pub fn Collection.plan(self, today: Date) -> List<Outlook> {
  claim result.size == @records.wanted.size
  claim every cross in @records.wanted {
    any each in result { each.cross == cross }
  }

  claim every each in result { @is_outlook(each, today) }

  @records.wanted
    .map(cross => @outlook(cross, today))
    .sorted_by(
      each => (
        each.step.first_day().map(day => Int(day.day_number())) else Int.max_value(),
        unicode.name_key(@name(each.cross.seed)),
        unicode.name_key(@name(each.cross.pollen)),
      )
    )
}
