import ./fixtures { Births, bred, family, wild }
import ./plant { Plant }
import ./readers { read_fraction }

fn of_last(plants: [Plant]) -> Ancestry {
  pedigree = Pedigree.of(plants)
  trace_all(pedigree)[pedigree.position(plants[plants.size - 1].id)]
}

test "a backcross is three quarters one species" {
  plants = [wild(1, "Vanda teres"), wild(2, "Vanda hookeriana"), bred(3, 1, 2), bred(4, 2, 3)]
  expect "{of_last(plants[..1])}" == "1 Vanda teres"
  expect "{of_last(plants)}" == "3/4 Vanda hookeriana, 1/4 Vanda teres"
}

test "unknown parentage keeps its own share, even beside a species of that name" {
  expect "{of_last([bred(1, none, none)])}" == "1 unknown parentage"
  descendants = [bred(2, 1, none), bred(3, none, 2)]
  expect "{of_last([wild(1, "unknown parentage")] + descendants)}"
    == "1/4 Unknown parentage, 3/4 unknown parentage"
  expect "{of_last([wild(1, "unknown")] + descendants)}" == "1 unknown parentage"
}

test "two spellings of a species are one share" {
  plants = [wild(1, "Vanda dearei"), wild(2, " vanda  DEAREI"), bred(3, 1, 2)]
  expect "{of_last(plants)}" == "1 Vanda dearei"
}

test "a share is still exact after seventy generations" {
  var plants: List<Plant> = [wild(100, "A"), wild(0, "B")]
  for generation in 1..=70 { plants.push(bred(generation, generation - 1, 100)) }
  expect "{of_last(plants)}"
    == "1180591620717411303423/1180591620717411303424 A, 1/1180591620717411303424 B"
}

// Follows every path up the family tree. A float is exact for so few generations.
fn plain_share(plants: [Plant], id: PlantId?, source: Source) -> F64 {
  known = id else return if source is :unknown { 1.0 } else { 0.0 }
  match plants[Int(u32(known))].origin {
    :species(name) => if source == :species(name) { 1.0 } else { 0.0 }
    :bred(parents) => {
      (plain_share(plants, parents.seed, source) + plain_share(plants, parents.pollen, source))
        / 2.0
    }
  }
}

test "the printed fractions match a plain model, and add up to one" (births: Births) {
  plants = family(births)
  var sum = 0.0
  for share in of_last(plants).shares() {
    printed = read_fraction(share.fraction()) else panic("it isn't a fraction")
    expect printed > 0.0 and printed == plain_share(plants, plants.last()?.id, share.source)
    sum += printed
  }

  expect sum == 1.0
}

test "a summary pools the smallest species, but never the unknown share" {
  var plants: List<Plant> = [bred(10, none, none)]
  for step in 1..=4 {
    plants += [wild(step, "S{step}"), bred(10 + step, 9 + step, step)]
  }

  ancestry = of_last(plants)
  expect ancestry.summary(5) == ancestry.shares()
  expect ancestry.summary(3).map(share => "{share}").join(", ")
    == "1/2 S4, 7/16 from 3 other species, 1/16 unknown parentage"
}

test "a summary with no unknown share pools from the last row" {
  var plants: List<Plant> = [wild(10, "S0")]
  for step in 1..=3 {
    plants += [wild(step, "S{step}"), bred(10 + step, 9 + step, step)]
  }

  expect of_last(plants).summary(3).map(share => "{share}").join(", ")
    == "1/2 S3, 1/4 S2, 1/4 from 2 other species"
}
