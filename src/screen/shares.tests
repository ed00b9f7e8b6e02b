// How an ancestry's shares are fitted into the table's summary and the Plants page.
import ../fixtures { bred, wild }
import ../folders { label_ancestry, sample_disk, save_plants }
import ../plant { Plant }
import ../readers { read_fraction }
import ./driver { Driver }
import ./wording

with Fs, Disk, FileInfo, FileControl = sample_disk()

test "a long fraction doesn't push the unknown share's name out of the summary" {
  var plants: List<Plant> = [wild(100, "A"), bred(0, none, none)]
  for generation in 1..=60 { plants.push(bred(generation, generation - 1, 100)) }
  plants[61].name = "Deep"
  save_plants(plants)
  screen = Driver.new("new")
  expect screen.shows("1/1152921504606846976 <0.1% unknown") and screen.shows("parentage")
}

test "an ancestry that doesn't fit pools its smallest species, and its label doesn't" {
  names = "amabilis aphrodite equestris sanderiana schilleriana stuartiana violacea".words().list()
  var plants = List.filled_by(7, at => wild(at + 1, "Phalaenopsis {names[at]}"))
  plants += [bred(8, 1, 2), bred(9, 3, 4), bred(10, 5, 6), bred(11, 7, none)]
  plants += [bred(12, 8, 9), bred(13, 10, 11), Plant { ..bred(14, 12, 13), name: "Moth" }]
  save_plants(plants)

  var screen = Driver.new("new")
  screen.press("2")
  expect screen.shows(
    "Ancestry: 1/8 Phalaenopsis amabilis, 1/8 Phalaenopsis aphrodite, 1/8 │ "
      + "│ Phalaenopsis equestris, 1/8 Phalaenopsis sanderiana, 1/8 Phalaenopsis │ "
      + "│ schilleriana, 1/4 from 2 other species, 1/8 unknown parentage │"
  )
  expect label_ancestry("Moth", "new")
    == names.map(name => "1/8 Phalaenopsis {name}, ").join("") + "1/8 unknown parentage"
}

// Each generation's pollen parent is one of a dozen species, or is unknown.
type Line = List<u8?> where 1 <= it.size <= 40
type Columns = Int where 60 <= it <= 160
type NameSize = Int where 0 <= it <= 60

// The text in the last panel's first so many columns, with no spaces, since a row may end anywhere.
fn panel_text(screen: Driver, columns: Int) -> Text {
  rows = (screen.text.cut_text("╭").1 else "").lines().filter(row => row.starts_with("│"))
  rows
    .map(row => row.char_list()[2..2 + columns].map(char => "{char}").join(""))
    .join("")
    .replace(" ", "")
}

test "both pages show the unknown share, and the fractions on the Plants page add up to one" (
  line: Line,
  columns: Columns,
  name_size: NameSize,
) {
  padding = " x".repeat(name_size / 2)
  var plants = List.filled_by(12, at => wild(100 + at, "Species {at}{padding}")), unknown = 1.0
  plants.push(bred(0, none, none))
  for at, pollen in line {
    plants.push(bred(at + 1, at, pollen.map(species => 100 + Int(species) % 12)))
    unknown = (unknown + if pollen is none { 1.0 } else { 0.0 }) / 2.0
  }

  for edit plant in plants { plant.name += padding }
  plants[plants.size - 1].name = "Last"
  save_plants(plants)

  var screen = Driver.new("new", (columns, 24))
  summary = panel_text(screen, columns - 36)
  screen.press("2")
  shares = (panel_text(screen, columns - 4).cut_text("Ancestry:").1 else "").split(',').list()
  expect shares.last()?.ends_with("unknownparentage") == true
  fractions = shares.map(share => share[..share.skip(0, ascii_set("0123456789/"))])
  expect read_fraction(fractions[fractions.size - 1]) == unknown
  expect fractions.filter_map(text => read_fraction(text)).sum() == 1.0

  fraction = shares[shares.size - 1].trim_suffix("unknownparentage")
  expect summary.contains("{fraction}{wording.percent(unknown)}unknownparentage")
}

test "an unknown share whose fraction is too long for either page is shown as a percentage" {
  var plants: List<Plant> = [wild(9000, "A"), bred(0, none, none)]
  for generation in 1..=2000 { plants.push(bred(generation, generation - 1, 9000)) }
  for edit plant in plants { plant.is_growing = false }
  plants.push(Plant { ..bred(2001, 2000, none), name: "Deep" })
  save_plants(plants)

  var screen = Driver.new("new")
  expect screen.shows("50% unknown parentage")
  screen.press("2")
  expect screen.shows("Ancestry: 50% A, 50% unknown parentage") and screen.shows("Plant 100 ")
}
