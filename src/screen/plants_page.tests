import io
import ../fixtures { bred, sample, wild }
import ../folders { label_ancestry, sample_disk, save_plants, save_records, saved_records }
import ../plant { Plant }
import ./driver { Driver }
import ./keys { clear, down, escape, home }

with Fs, Disk, FileInfo, FileControl = sample_disk()

fn open_page(folder: Path = "sample") -> Driver {
  var screen = Driver.new(folder)
  screen.press("2")
  screen
}

test "plants are listed by name, with the ancestry of the one that's selected" {
  var screen = open_page()
  expect screen.shows("Mandai Pink Ple. Miss Joaquim × unknown May, Nov-Jan")
  screen.press(down)
  expect screen.highlighted.contains("Josephine") and screen.highlighted.contains("not grown")
  expect screen.shows("Ancestry: 1/2 Papilionanthe teres, 1/2 Vanda insignis")
}

test "plants are added to an empty collection, with parents given by part of a name" {
  io.make_folders("new")
  var screen = open_page("new")
  screen.press("aBorneo\tVanda dearei\t\t\tjul-sep\r")
  screen.press("aquince\t\tborn")
  expect screen.shows("→ Borneo")
  screen.press("\t\t1 2\t \r")
  expect screen.highlighted.contains("quince") and screen.highlighted.contains("not grown")
  expect screen.shows("Ancestry: 1/2 Vanda dearei, 1/2 unknown parentage")
  expect open_page("new").shows("Borneo wild species Jul-Sep quince Borneo × unknown")
}

test "a form that's refused stays open and says why" {
  (keys, reason) = each(
    (" ", "A plant needs a name."),
    ("MANDAI PINK", "There's already a plant called"),
    ("New\t\tzzz", "No plant is called zzz."),
    ("New\t\tple.", "Several plants match"),
    ("New\tVanda\tmandai", "not both"),
    ("New\t\t\t\tspring", "Write months like"),
  )

  var screen = open_page()
  screen.press("a{keys}\r")
  expect screen.shows(reason) and screen.app.dialog is not none
  expect screen.app.collection().records == sample().records
}

test "a whole name can be chosen though a longer one contains it" {
  var screen = open_page()
  screen.press("aMandai\raNew\t\tmandai\r")
  expect screen.shows("New Mandai × unknown")
}

test "a correction can't make a plant its own ancestor" {
  var screen = open_page()
  screen.press("{down.repeat(5)}e")
  screen.fill(["=", "", "mandai"])
  expect screen.shows("A plant can't be its own ancestor.")
  screen.press("\x1b")
  expect screen.app.dialog is none and screen.app.collection().records == sample().records
}

test "a correction reaches a plant's descendants" {
  var screen = open_page()
  screen.press("{down.repeat(5)}e")
  screen.fill(["Zed", ""])
  screen.press(home)
  expect screen.shows("Ancestry: 1/4 Papilionanthe hookeriana, 3/4 unknown parentage")
}

test "saving a form as it opened changes nothing" {
  var screen = open_page()
  screen.press("e\r{down}".repeat(9))
  expect screen.app.dialog is none and screen.app.collection().records == sample().records
}

test "a plant is deleted after a question, and undo brings it back" {
  var screen = open_page()
  screen.press("aZed\rd")
  expect screen.shows("Delete Zed?")
  screen.press("\r")
  expect not screen.shows("Zed")
  screen.press("u")
  expect screen.shows("Zed")
}

test "a form can be sent again after a full disk" {
  var screen = open_page()
  Fs.free_bytes = 0
  screen.press("aZed\r")
  expect screen.shows("Not saved")
  Fs.free_bytes = 1_000_000
  screen.press("\r")
  expect open_page().shows("Zed")
}

test "a plant is still selected when its new name is undone" {
  var screen = open_page()
  screen.press("e{clear}Zed\rud")
  expect screen.shows("Delete Mandai Pink?")
}

test "a parent that's typed as unknown, as the list shows it, is unknown" {
  var screen = open_page()
  if each(true, false) { screen.press("aUnknown collector's Vanda\tVanda tricolor\r") }
  screen.press("aKid\t\tdearei\tunknown\r")
  expect screen.shows("Ancestry: 1/2 Vanda dearei, 1/2 unknown parentage")
}

test "a plant that's really called Unknown can still be a parent" {
  var screen = open_page()
  screen.press("aUnknown\tVanda tricolor\raKid\t\tdearei\tunknown\re\r")
  expect screen.shows("Ancestry: 1/2 Vanda dearei, 1/2 Vanda tricolor")
}

test "a wild species of unknown counts as blank, whether it's typed or was saved" {
  was_saved = each(false, true)
  if was_saved {
    plant = Plant { ..wild(10, "unknown"), name: "Market Vanda" }
    save_records(sample().records.after(:put_plant(plant)))
  }

  var screen = open_page()
  screen.press(if was_saved { down } else { "aMarket Vanda\t Unknown \t\t\tJan\r" })
  expect screen.shows("Ancestry: 1 unknown parentage │")
  expect screen.highlighted.contains("unknown × unknown")
  expect label_ancestry("Market Vanda") == "1 unknown parentage"
  screen.press("e")
  expect screen.app.dialog is some(:plant(form)) and form.species == ""

  screen.press("{escape}1/mandai\tmarket\r\r")
  expect screen.shows(
    "1/8 12.5% Papilionanthe hookeriana 1/8 12.5% Papilionanthe teres 3/4 75% unknown parentage Kin"
  )
  expect screen.text.count("%") == 3 + 1
}

test "a wild species of unknown may have parents, and any other text is a species" {
  (fields, ancestry) = each(
    ("unknown\tPle. teres\tV. dearei", "1/2 Papilionanthe teres, 1/2 Vanda dearei"),
    ("Vanda unknown", "1 Vanda unknown"),
    ("unknown?", "1 Unknown?"),
  )

  var screen = open_page()
  screen.press("aNew\t{fields}\r")
  expect screen.shows("Ancestry: {ancestry} │")
}

test "an ancestry that doesn't fit pools its smallest species, and its label doesn't" {
  names = "amabilis aphrodite equestris sanderiana schilleriana stuartiana violacea".words().list()
  var plants = List.filled_by(7, at => wild(at + 1, "Phalaenopsis {names[at]}"))
  plants += [bred(8, 1, 2), bred(9, 3, 4), bred(10, 5, 6), bred(11, 7, none)]
  plants += [bred(12, 8, 9), bred(13, 10, 11), Plant { ..bred(14, 12, 13), name: "Moth" }]
  save_plants(plants)

  expect open_page("new").shows(
    "Ancestry: 1/8 Phalaenopsis amabilis, 1/8 Phalaenopsis aphrodite, 1/8 │ "
      + "│ Phalaenopsis equestris, 1/8 Phalaenopsis sanderiana, 1/8 Phalaenopsis │ "
      + "│ schilleriana, 1/4 from 2 other species, 1/8 unknown parentage │"
  )
  expect label_ancestry("Moth", "new")
    == names.map(name => "1/8 Phalaenopsis {name}, ").join("") + "1/8 unknown parentage"
}

test "a plant's keeping time is the form's last field, and is a number of days or blank" {
  (typed, days) = each(("", none), ("  ", none), ("0", some(0)), (" 90 ", some(90)))
  var screen = open_page()
  screen.press("aNewcomer\tVanda coerulea\t\t\tJan\t\t{each("-1", "soon")}\r")
  expect screen.shows("Give the keeping time") and saved_records() == sample().records
  screen.fill([typed])
  expect screen.app.dialog is none and saved_records().plants[9].keeping_days == days

  // Another correction leaves it alone.
  screen.press("e{clear}Zed\r")
  expect saved_records().plants[9] is Plant { name: "Zed", .. }
  expect saved_records().plants[9].keeping_days == days
}

test "a file from before there were keeping times opens with none" {
  expect sample().records.plants.all(plant => plant.keeping_days is none)
}
