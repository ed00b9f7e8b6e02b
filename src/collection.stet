// All that the collector has recorded, once it has been checked, and what follows from it.
import time { Date }
import unicode
import ./advice { Advice }
import ./ancestry { Ancestry }
import ./kinship { Kinship }
import ./pedigree { Pedigree }
import ./plant { Plant, PlantId }
import ./pod { Pod }
import ./records { Records, Refusal }

// A Collection never changes. To make a change, edit a copy of its records and build another.
pub type Collection {
  pub readonly records: Records,
  pub readonly pedigree: Pedigree,
  pub readonly kinship: Kinship,
  // These three are in order of name. The last two are the table's rows and columns.
  pub readonly by_name: List<PlantId>,
  pub readonly seed_parents: List<PlantId>,
  pub readonly pollen_parents: List<PlantId>,
  pub readonly pods_by_need: List<Pod>,
  // This is in the pedigree's order.
  ancestries: List<Ancestry>,
}
  // So no plant in the records is its own ancestor.
  claim every plant in @records.plants { @pedigree.plants.has(plant) }

pub fn Collection.of(take records: Records) -> Collection {
  claim if succeeds { result.records == old records }

  pedigree = Pedigree.of(records.plants) catch flaw { fail Refusal { reason: explain(flaw) } }
  check_names(records.plants)
  check_breeding(records, pedigree)

  by_name = records.plants.sorted_by(plant => unicode.name_key(plant.name))
  donors = Set.of(records.packets.map(packet => packet.donor))
  Collection {
    by_name: by_name.map(plant => plant.id),
    seed_parents: by_name.filter(plant => plant.is_growing).map(plant => plant.id),
    pollen_parents: by_name
      .filter(plant => plant.is_growing or donors.has(plant.id))
      .map(plant => plant.id),
    pods_by_need: pod.in_order_of_need(records.pods),
    kinship: Kinship.of(pedigree),
    ancestries: ancestry.trace_all(pedigree),
    pedigree,
    records,
  }
}

table explain(flaw: pedigree.Flaw) -> Str {
  :repeated_id    => "Two plants have the same id."
  :missing_parent => "A plant has a parent that isn't on record."
  :own_ancestor   => "A plant can't be its own ancestor."
}

fn check_names(plants: [Plant]) {
  var names = Set<Text>()
  for plant in plants {
    if not names.add(unicode.name_key(plant.name)) {
      fail Refusal { reason: "There's already a plant called {plant.name}." }
    }
  }
}

fn check_breeding(records: Records, pedigree: Pedigree) {
  if not records.packets.all(packet => pedigree.has(packet.donor)) {
    fail Refusal { reason: "Some pollen comes from a plant that isn't on record." }
  }

  if not records.pods.all(
    pod => pedigree.has(pod.seed_parent) and pedigree.has(pod.pollen_parent)
  ) {
    fail Refusal { reason: "A pod has a parent that isn't on record." }
  }

  if Set.of(records.pods.map(pod => pod.number)).size < records.pods.size {
    fail Refusal { reason: "Two pods have the same number." }
  }
}

pub fn Collection.plant(self, id: PlantId) -> read Plant { @pedigree.plant(id) }

pub fn Collection.name(self, id: PlantId?) -> Str {
  if id is some(known) { @plant(known).name } else { "unknown" }
}

// By custom, the seed parent is written first.
pub fn Collection.cross_name(self, seed: PlantId?, pollen: PlantId?) -> Text {
  "{@name(seed)} × {@name(pollen)}"
}

pub fn Collection.parentage(self, plant: Plant) -> Text {
  match plant.origin {
    :species(_) => "wild species"
    :bred(parents) => @cross_name(parents.seed, parents.pollen)
  }
}

pub fn Collection.ancestry(self, id: PlantId) -> read Ancestry {
  @ancestries[@pedigree.position(id)]
}

pub fn Collection.cross_ancestry(self, seed: PlantId, pollen: PlantId) -> Ancestry {
  Ancestry.of_cross(@ancestry(seed), @ancestry(pollen))
}

pub fn Collection.advise(self, seed: PlantId, pollen: PlantId, today: Date) -> Advice {
  claim every bearer in @records.plants {
    every donor in @records.plants {
      if bearer.id == seed and donor.id == pollen {
        advice.is_right(result, bearer, donor, @records.packets, @records.pods, today)
      }
    }
  }

  advice.advise(@plant(seed), @plant(pollen), @records.packets, @records.pods, today)
}
