import io
import ../fixtures { sample, wild }
import ../folders { label_ancestry, sample_disk, save_records, saved_records }
import ../plant { Plant }
import ./driver { Driver, Field }
import ./keys { clear, down, end, escape, home }

with Fs, Disk, FileInfo, FileControl = sample_disk()

fn open_page(folder: Path = "sample") -> Driver {
  var screen = Driver.new(folder)
  screen.press("2")
  screen
}

test "plants are listed by name, with the ancestry of the one that's selected" {
  var screen = open_page()
  expect screen.shows("Mandai Pink Ple. Miss Joaquim × unknown May, Nov-Jan")
  screen.press(down)
  expect screen.highlighted.contains("Josephine") and screen.highlighted.contains("not grown")
  expect screen.shows("Ancestry: 1/2 Papilionanthe teres, 1/2 Vanda insignis")
}

test "plants are added to an empty collection, with parents given by part of a name" {
  io.make_folders("new")
  var screen = open_page("new")
  screen.add_plant("Borneo", [(:species, "Vanda dearei"), (:months, "jul-sep")])
  screen.press("aquince")
  screen.press_in(:seed, "born")
  expect screen.shows("→ Borneo")
  screen.press_in(:months, "1 2")
  screen.press_in(:grown, " \r")
  expect screen.highlighted.contains("quince") and screen.highlighted.contains("not grown")
  expect screen.shows("Ancestry: 1/2 Vanda dearei, 1/2 unknown parentage")
  expect open_page("new").shows("Borneo wild species Jul-Sep quince Borneo × unknown")
}

fn expect_refusal(name: Str, answers: [(Field, Str)], reason: Str) {
  var screen = open_page()
  screen.add_plant(name, answers)
  expect screen.shows(reason) and screen.app.dialog is not none
  expect screen.app.collection().records == sample().records
}

test "a form that's refused stays open and says why" {
  expect_refusal(" ", [], "A plant needs a name.")
  expect_refusal("MANDAI PINK", [], "There's already a plant called")
  expect_refusal("New", [(:seed, "zzz")], "No plant is called zzz.")
  expect_refusal("New", [(:seed, "ple.")], "Several plants match")
  expect_refusal("New", [(:species, "Vanda"), (:seed, "mandai")], "not both")
  expect_refusal("New", [(:months, "spring")], "Write months like")
}

test "a whole name can be chosen though a longer one contains it" {
  var screen = open_page()
  screen.add_plant("Mandai")
  screen.add_plant("New", [(:seed, "mandai")])
  expect screen.shows("New Mandai × unknown")
}

test "a correction can't make a plant its own ancestor" {
  var screen = open_page()
  screen.press("{down.repeat(5)}e")
  screen.fill([(:species, ""), (:seed, "mandai")])
  expect screen.shows("A plant can't be its own ancestor.")
  screen.press("\x1b")
  expect screen.app.dialog is none and screen.app.collection().records == sample().records
}

test "a correction reaches a plant's descendants" {
  var screen = open_page()
  screen.press("{down.repeat(5)}e")
  screen.fill([(:plant_name, "Zed"), (:species, "")])
  screen.press(home)
  expect screen.shows("Ancestry: 1/4 Papilionanthe hookeriana, 3/4 unknown parentage")
}

test "saving a form as it opened changes nothing" {
  var screen = open_page()
  screen.press("e\r{down}".repeat(9))
  expect screen.app.dialog is none and screen.app.collection().records == sample().records
}

test "a plant is deleted after a question, and undo brings it back" {
  var screen = open_page()
  screen.press("aZed\rd")
  expect screen.shows("Delete Zed?")
  screen.press("\r")
  expect not screen.shows("Zed")
  screen.press("u")
  expect screen.shows("Zed")
}

test "a form can be sent again after a full disk" {
  var screen = open_page()
  Fs.free_bytes = 0
  screen.press("aZed\r")
  expect screen.shows("Not saved")
  Fs.free_bytes = 1_000_000
  screen.press("\r")
  expect open_page().shows("Zed")
}

test "a parent that's typed as unknown, as the list shows it, is unknown" {
  var screen = open_page()
  if each(true, false) {
    screen.add_plant("Unknown collector's Vanda", [(:species, "Vanda tricolor")])
  }

  screen.add_plant("Kid", [(:seed, "dearei"), (:pollen, "unknown")])
  expect screen.shows("Ancestry: 1/2 Vanda dearei, 1/2 unknown parentage")
}

test "a plant that's really called Unknown can still be a parent" {
  var screen = open_page()
  screen.add_plant("Unknown", [(:species, "Vanda tricolor")])
  screen.add_plant("Kid", [(:seed, "dearei"), (:pollen, "unknown")])
  screen.press("e\r")
  expect screen.shows("Ancestry: 1/2 Vanda dearei, 1/2 Vanda tricolor")
}

test "a wild species of unknown counts as blank, whether it's typed or was saved" {
  was_saved = each(false, true)
  if was_saved {
    plant = Plant { ..wild(10, "unknown"), name: "Market Vanda" }
    save_records(sample().records.after(:put_plant(plant)))
  }

  var screen = open_page()
  if was_saved {
    screen.press(down)
  } else {
    screen.add_plant("Market Vanda", [(:species, " Unknown "), (:months, "Jan")])
  }

  expect screen.shows("Ancestry: 1 unknown parentage │")
  expect screen.highlighted.contains("unknown × unknown")
  expect label_ancestry("Market Vanda") == "1 unknown parentage"
  screen.press("e")
  expect screen.app.dialog is some(:plant(form)) and form.species == ""

  screen.press(escape)
  screen.go_to("mandai", "market")
  screen.press("\r")
  expect screen.shows(
    "1/8 12.5% Papilionanthe hookeriana 1/8 12.5% Papilionanthe teres 3/4 75% unknown parentage Kin"
  )
  expect screen.text.count("%") == 3 + 1
}

test "a wild species of unknown may have parents, and any other text is a species" {
  (species, seed, pollen, ancestry) = each(
    ("unknown", "Ple. teres", "V. dearei", "1/2 Papilionanthe teres, 1/2 Vanda dearei"),
    ("Vanda unknown", "", "", "1 Vanda unknown"),
    ("unknown?", "", "", "1 Unknown?"),
  )

  var screen = open_page()
  screen.add_plant("New", [(:species, species), (:seed, seed), (:pollen, pollen)])
  expect screen.shows("Ancestry: {ancestry} │")
}

test "a plant's keeping time is the form's last field, and is a number of days or blank" {
  (typed, days) = each(("", none), ("  ", none), ("0", some(0)), (" 90 ", some(90)))
  var screen = open_page()
  screen.add_plant("Newcomer", [
    (:species, "Vanda coerulea"),
    (:months, "Jan"),
    (:figure, each("-1", "soon")),
  ])
  expect screen.shows("Give the keeping time") and saved_records() == sample().records
  screen.fill([(:figure, typed)])
  expect screen.app.dialog is none and saved_records().plants[9].keeping_days == days

  // Another correction leaves it alone.
  screen.press("e{clear}Zed\r")
  expect saved_records().plants[9] is Plant { name: "Zed", .. }
  expect saved_records().plants[9].keeping_days == days
}

test "a file from before there were keeping times opens with none" {
  expect sample().records.plants.all(plant => plant.keeping_days is none)
}

fn Driver.expect_kept(edit self, use: Str) {
  @press("2{end}d\r")
  expect @shows("Delete Zed?") and @shows("This plant can't be deleted: {use}")
}

test "a deletion's refusal names a wanted cross first, then an offspring, a pod or pollen" {
  var screen = Driver.new()
  screen.add_plant("Zed", [(:species, "Vanda coerulea"), (:months, "Jan")])
  screen.press("3a")
  screen.fill([(:donor, "Zed"), (:keeping_days, "30")])
  screen.expect_kept("its pollen is in store.")

  screen.press("{escape}4a")
  screen.fill([(:seed, "Zed"), (:pollen, "Ple. teres")])
  screen.expect_kept("it's a parent of pod 5.")

  screen.press(escape)
  screen.add_plant("Kid", [(:seed, "Zed")])
  screen.expect_kept("it's a parent of Kid.")

  screen.press(escape)
  screen.mark("Mandai Pink", "Zed")
  screen.expect_kept("it's a parent of the wanted cross")
  expect screen.shows("│ Mandai Pink × Zed. │")
}
