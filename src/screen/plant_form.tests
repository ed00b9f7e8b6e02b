import ../fixtures { Births, family }
import ../labels

// Names that hold one another, and the word for a missing parent.
table Naming | stem: Str {
  plain      | "Plant"
  longer     | "Plant Plant"
  unlabeled  | "Unknown"
  doubtful   | "Vanda, origin unknown"
}

test "a plant's parents, typed as they're shown, are read as those parents" (
  births: Births,
  namings: [Naming; 12],
) {
  var plants = family(births)
  for at, edit plant in plants { plant.name = "{namings[at].stem} {at}" }
  collection = Collection.of(Records { plants })
  for plant in plants {
    :bred(parents) = plant.origin else continue
    form = PlantForm {
      ..PlantForm.of(plant, collection),
      seed: collection.name(parents.seed),
      pollen: collection.name(parents.pollen),
    }

    expect form.read(collection.records) == Change.put_plant(plant)
  }
}

table Padding | text: Str {
  bare        | ""
  spaces      | "  "
  tab         | "\t"
  no_break    | "\u{a0}"
  ideographic | "\u{3000}"
}

data Spelling { before: Padding, capitals: [Bool; 7], after: Padding }

fn Spelling.of_unknown(self) -> Text {
  var word = ""
  for at, is_capital in @capitals {
    word.push(if is_capital { "UNKNOWN"[at] } else { "unknown"[at] })
  }

  "{@before.text}{word}{@after.text}"
}

test "a species of unknown, however it's typed or was saved, is the same as a blank one" (
  births: Births,
  spelling: Spelling,
) {
  blank = Collection.of(Records { plants: family(births) })
  var plants = family(births)
  for edit plant in plants {
    if plant.origin == :bred(Parents {}) { plant.origin = :species(spelling.of_unknown()) }
  }

  saved = Collection.of(Records { plants })
  expect labels.render(saved).text() == labels.render(blank).text()
  for plant in plants {
    form = PlantForm.of(plant, saved)
    expect form == PlantForm.of(blank.plant(plant.id), blank)
    if form.species.is_empty() {
      typed = PlantForm { ..form, species: spelling.of_unknown() }
      expect typed.read(saved.records) == Change.put_plant(blank.plant(plant.id))
    }
  }
}
