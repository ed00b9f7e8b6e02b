import ../fixtures { Births, family }

// Names that hold one another, and the word for a missing parent.
table Naming | stem: Str {
  plain      | "Plant"
  longer     | "Plant Plant"
  unlabeled  | "Unknown"
  doubtful   | "Vanda, origin unknown"
}

test "a plant's parents, typed as they're shown, are read as those parents" (
  births: Births,
  namings: [Naming; 12],
) {
  var plants = family(births)
  for at, edit plant in plants { plant.name = "{namings[at].stem} {at}" }
  collection = Collection.of(Records { plants })
  for plant in plants {
    :bred(parents) = plant.origin else continue
    form = PlantForm {
      ..PlantForm.of(plant, collection),
      seed: collection.name(parents.seed),
      pollen: collection.name(parents.pollen),
    }

    expect form.read(collection.records) == Change.put_plant(plant)
  }
}
