// The exact fraction of an orchid that comes from each wild species. Each generation halves the
// fractions, so they're counted in integers of any size, and no pedigree is too deep.
import big { Nat, power }
import unicode
import ./pedigree { Pedigree }
import ./plant { Parents, PlantId, is_blank_species }

pub type Source = species(Text) | unknown

// The orchid is cut into 2^halvings equal parts, and each part belongs to one source.
pub type Ancestry { pub readonly halvings: Size, parts: Map<Source, Nat> }
  // The fractions add up to exactly one.
  claim total(@parts) == power(2, @halvings)

spec fn total(parts: Map<Source, Nat>) -> Int { parts.values().sum(count => count.value()) }

spec fn parts_from(parts: Map<Source, Nat>, source: Source) -> Int {
  if parts.get(source) is some(count) { count.value() } else { 0 }
}

pub spec fn Ancestry.parts_of(self, source: Source) -> Int { parts_from(@parts, source) }

pub spec fn Ancestry.is_all_from(self, source: Source) -> Bool {
  @halvings == 0 and every other: Source {
    @parts_of(other) == if other == source { 1 } else { 0 }
  }
}

// Half of it comes from each parent. A parent that's none isn't known.
pub spec fn Ancestry.is_bred_from(self, seed: Ancestry?, pollen: Ancestry?) -> Bool {
  @halvings == max(seed?.halvings else 0, pollen?.halvings else 0) + 1 and every source: Source {
    @parts_of(source) == half_of(seed, source, @halvings) + half_of(pollen, source, @halvings)
  }
}

// Half of a parent's share, out of 2^halvings parts. All of an unknown parent's half is unknown.
spec fn half_of(parent: Ancestry?, source: Source, halvings: Int) -> Int {
  match parent {
    some(known) => known.parts_of(source) * power(2, halvings - 1 - known.halvings)
    none => if source is :unknown { power(2, halvings - 1) } else { 0 }
  }
}

pub fn Ancestry.pure(source: Source) -> Ancestry {
  claim result.is_all_from(source)

  var parts = Map<Source, Nat>()
  parts[source] = Nat.from_u64(1)
  Ancestry { halvings: 0, parts }
}

pub fn Ancestry.of_cross(seed: Ancestry, pollen: Ancestry) -> Ancestry {
  // Each source's fraction is the mean of the parents' fractions. That goes for `unknown` too, so
  // none of it passes to a species.
  claim result.is_bred_from(seed, pollen)

  finest = max(seed.halvings, pollen.halvings)
  var parts = Map<Source, Nat>()
  add_parts(edit parts, seed.parts, finest - seed.halvings)
  add_parts(edit parts, pollen.parts, finest - pollen.halvings)
  proof powers_multiply(seed.halvings, finest - seed.halvings)
  proof powers_multiply(pollen.halvings, finest - pollen.halvings)
  Ancestry { halvings: finest + 1, parts }
}

// Adds a parent's parts, after cutting each in half so many times.
fn add_parts(edit parts: Map<Source, Nat>, parent: Map<Source, Nat>, halvings: Size) {
  claim total(parts) == total(old parts) + total(parent) * power(2, halvings)
  claim every source: Source {
    parts_from(parts, source)
      == parts_from(old parts, source) + parts_from(parent, source) * power(2, halvings)
  }

  for source, count in parent {
    edit sum = parts.get_or_insert(source, Nat.zero())
    sum = sum.add(count.shl(halvings))
  }
}

proof fn powers_multiply(m: Int, n: Int) {
  require m >= 0, n >= 0
  claim power(2, m) * power(2, n) == power(2, m + n)
}

// A parent's ancestry, from a list that's in the pedigree's order.
pub spec fn find_traced(pedigree: Pedigree, traced: [Ancestry], parent: PlantId?) -> Ancestry? {
  traced.get(try pedigree.find(try parent))
}

// Returns the ancestry of each of the pedigree's plants, in its order.
pub fn trace_all(pedigree: Pedigree) -> List<Ancestry> {
  claim result.size == pedigree.plants.size
  claim every at, plant in pedigree.plants {
    if plant.origin is :species(name) { result[at].is_all_from(wild_source(name)) }
  }

  claim every at, plant in pedigree.plants {
    if plant.origin is :bred(parents) {
      result[at].is_bred_from(
        find_traced(pedigree, result, parents.seed),
        find_traced(pedigree, result, parents.pollen),
      )
    }
  }

  var traced = List<Ancestry>()
  for done, next in pedigree.plants {
    invariant traced.size == done
    invariant every at in 0..done {
      if pedigree.plants[at].origin is :bred(parents) {
        traced[at].is_bred_from(
          find_traced(pedigree, traced, parents.seed),
          find_traced(pedigree, traced, parents.pollen),
        )
      }
    }

    traced.push(match next.origin {
      :species(name) => Ancestry.pure(wild_source(name))
      :bred(parents) => of_parents(pedigree, traced, parents)
    })
  }

  traced
}

fn of_parents(pedigree: Pedigree, traced: [Ancestry], parents: Parents) -> Ancestry {
  claim result.is_bred_from(
    find_traced(pedigree, traced, parents.seed),
    find_traced(pedigree, traced, parents.pollen),
  )

  Ancestry.of_cross(
    of_parent(pedigree, traced, parents.seed),
    of_parent(pedigree, traced, parents.pollen),
  )
}

fn of_parent(pedigree: Pedigree, traced: [Ancestry], parent: PlantId?) -> Ancestry {
  id = parent else return Ancestry.pure(:unknown)
  traced[pedigree.position(id)]
}

pub fn wild_source(species: Str) -> Source {
  claim (result is :unknown) == is_blank_species(species)

  if is_blank_species(species) { :unknown } else { :species(botanical_spelling(species)) }
}

// Only the genus takes a capital. This also keeps "vanda  Dearei" from being a second species.
fn botanical_spelling(name: Str) -> Text {
  lower = unicode.words(unicode.name_key(name)).join(" ")
  initial = unicode.first_graphemes(lower, 1)
  unicode.upper(initial) + lower[initial.size..]
}

// One source's fraction, which is parts / 2^halvings.
pub data Share { source: Source, parts: Nat, halvings: Size }

// Lists the species from the largest share to the smallest, and then the unknown share, if any.
pub fn Ancestry.shares(self) -> List<Share> {
  claim result.sum(share => share.parts.value()) == power(2, @halvings)
  claim every share in result { share.halvings == @halvings }

  // Each source is listed once, with exactly its own share.
  claim every share in result { share.parts.value() == @parts_of(share.source) }
  claim result.all_distinct(share => share.source)
  claim every source: Source {
    @parts_of(source) == 0 or any share in result { share.source == source }
  }

  claim every at, share in result { share.source is not :unknown or at == result.size - 1 }

  var shares = @parts.map((source, parts) => Share { source, parts, halvings: @halvings })
  spec unsorted = shares
  prove unsorted.sum(share => share.parts.value()) == power(2, @halvings)
  prove every share in unsorted { share.parts.value() == @parts_of(share.source) }

  shares.sort_by(share => (-share.approximate(), share.name()))
  unknown_last(shares)
}

fn unknown_last(take shares: List<Share>) -> List<Share> {
  claim is_permutation(result, old shares)
  claim every at in 1..result.size {
    result[at - 1].source is not :unknown or result[at].source is :unknown
  }

  shares.sort_by(share => share.source is :unknown)
  shares
}

// Like `shares`, but pools the smallest species so as to fit in so many rows.
pub fn Ancestry.summary(self, rows: Size) -> List<Share> {
  require rows >= 2
  claim result.sum(share => share.parts.value()) == power(2, @halvings)
  claim result.size <= rows and every share in result { share.halvings == @halvings }

  // The unknown share is never pooled. It's the last row, and no other row is unknown.
  claim @parts_of(:unknown) == 0 or (result.last() is some(last) and last.source is :unknown)
  claim every at, share in result {
    if share.source is :unknown {
      at == result.size - 1 and share.parts.value() == @parts_of(:unknown)
    }
  }

  // Only the last species' row can be a pool. Those above it have exactly their own shares.
  claim every at in 1..result.size {
    if result[at].source is :species(_) {
      result[at - 1].parts.value() == @parts_of(result[at - 1].source)
    }
  }

  // Nothing is pooled if there's room.
  claim if @parts.size <= rows {
    every share in result { share.parts.value() == @parts_of(share.source) }
  }

  shares = @shares()
  if shares.size <= rows { return shares }
  unknown_rows = if shares[shares.size - 1].source is :unknown { 1 } else { 0 }
  (start, end) = (rows - 1 - unknown_rows, shares.size - unknown_rows)
  pooled = Share {
    source: :species("from {end - start} other species"),
    parts: sum_of_parts(shares[start..end]),
    halvings: @halvings,
  }

  shares[..start] + [pooled] + shares[end..]
}

fn sum_of_parts(shares: [Share]) -> Nat {
  claim result.value() == shares.sum(share => share.parts.value())

  var sum = Nat.zero()
  for share in shares { sum = sum.add(share.parts) }
  sum
}

pub fn Share.name(self) -> Text {
  match @source {
    :species(name) => name
    :unknown => "unknown parentage"
  }
}

// The exact fraction in its lowest terms, such as "3/8".
pub fn Share.fraction(self) -> Text {
  twos = @parts.trailing_zeros() else return "0"
  if twos == @halvings { return "1" }
  "{@parts.shr(twos)}/{Nat.from_u64(1).shl(@halvings - twos)}"
}

pub fn Share.approximate(self) -> F64 {
  whole = Nat.from_u64(1).shl(@halvings)
  @parts.to_integer().divide_to_float(whole.to_integer()) else panic("a share is at most one")
}

pub Share is Shown {
  fn text(self) -> Text { "{@fraction()} {@name()}" }
}

pub Ancestry is Shown {
  fn text(self) -> Text { @shares().map(share => "{share}").join(", ") }
}
