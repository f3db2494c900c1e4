// The expected share of each founding variety in a plant, as exact fractions.
import big { Nat }
import text_search

// Where a share comes from. A variety is known by its name.
pub type Source = variety(Text) | unknown

// A plant is cut into 2^halvings equal parts, and each part comes from one source. The counts are
// big numbers because every generation of crossing doubles them.
pub type Ancestry { parts: Map<Source, Nat>, halvings: Size }
  // The shares sum to one.
  claim total(@parts) == big.power(2, @halvings)

spec fn total(parts: Map<Source, Nat>) -> Int { parts.values().sum(count => count.value()) }

spec fn count_in(parts: Map<Source, Nat>, source: Source) -> Int {
  if parts.get(source) is some(count) { count.value() } else { 0 }
}

// A source's share is `part(source) / whole()`.
pub spec fn Ancestry.part(self, source: Source) -> Int { count_in(@parts, source) }
pub spec fn Ancestry.whole(self) -> Int { big.power(2, @halvings) }

pub spec fn Ancestry.is_all(self, source: Source) -> Bool {
  every other: Source {
    @part(other) == if other == source { @whole() } else { 0 }
  }
}

// Whether each share is the mean of the parents' shares, with the denominators multiplied out.
pub spec fn Ancestry.is_mean_of(self, mother: Ancestry, father: Ancestry) -> Bool {
  every source: Source {
    2 * @part(source) * mother.whole() * father.whole()
      == (mother.part(source) * father.whole() + father.part(source) * mother.whole()) * @whole()
  }
}

// Whether each share is half the mother's, with the other half of the plant unknown.
pub spec fn Ancestry.is_half_unknown(self, mother: Ancestry) -> Bool {
  every source: Source {
    2 * @part(source) * mother.whole()
      == (mother.part(source) + (if source is :unknown { mother.whole() } else { 0 })) * @whole()
  }
}

pub fn Ancestry.all_from(source: Source) -> Ancestry {
  claim result.is_all(source)

  var parts = Map<Source, Nat>()
  parts[source] = Nat.from_u64(1)
  Ancestry { parts, halvings: 0 }
}

pub fn Ancestry.of_cross(mother: Ancestry, father: Ancestry) -> Ancestry {
  claim result.is_mean_of(mother, father)

  halvings = max(mother.halvings, father.halvings)
  var parts = Map<Source, Nat>()
  add_parts(edit parts, mother.parts, halvings - mother.halvings)
  add_parts(edit parts, father.parts, halvings - father.halvings)

  proof big.exponents_add(2, mother.halvings, halvings - mother.halvings)
  proof big.exponents_add(2, father.halvings, halvings - father.halvings)
  prove big.power(2, halvings + 1) == 2 * big.power(2, halvings)
  Ancestry { parts, halvings: halvings + 1 }
}

pub fn Ancestry.of_unknown_father(mother: Ancestry) -> Ancestry {
  claim result.is_half_unknown(mother)

  Ancestry.of_cross(mother, Ancestry.all_from(:unknown))
}

// Adds a parent's parts to `parts`, after halving each of them `splits` times.
fn add_parts(edit parts: Map<Source, Nat>, parent: Map<Source, Nat>, splits: Size) {
  claim total(parts) == total(old parts) + total(parent) * big.power(2, splits)
  claim every source: Source {
    count_in(parts, source)
      == count_in(old parts, source) + count_in(parent, source) * big.power(2, splits)
  }

  for source, count in parent {
    added = count.shl(splits)
    parts[source] = if parts.get(source) is some(had) { had.add(added) } else { added }
  }
}

// Returns the variety's name if the plant is wholly of one known variety.
pub fn Ancestry.pure_variety(self) -> Text? {
  if @parts.size == 1 and @parts.keys() is [:variety(name)] { name } else { none }
}

data Fraction { numerator: Nat, denominator: Nat }

// Reduces count / 2^halvings.
fn lowest_terms(count: Nat, halvings: Size) -> Fraction {
  claim result.denominator.value() > 0
  claim result.numerator.value() * big.power(2, halvings)
    == count.value() * result.denominator.value()

  var numerator = count, left = halvings
  while left > 0 and not numerator.is_odd() {
    numerator = numerator.shr(1)
    left -= 1
  }

  Fraction { numerator, denominator: Nat.from_u64(1).shl(left) }
}

fn Fraction.text(self) -> Text {
  if @numerator == @denominator { "all" } else { "{@numerator}/{@denominator}" }
}

fn Source.text(self) -> Str {
  match self {
    :variety(name) => name
    :unknown => "unknown"
  }
}

// Lists the shares from the largest down, with ties by name, and the unknown share last.
pub fn Ancestry.text(self) -> Text {
  var shares = @parts.entry_list()
  shares.sort_by(share => text_search.fold(share.key.text()))
  shares.sort_with((a, b) => a.value.compare(b.value) > 0)
  shares.sort_by(share => share.key is :unknown)
  shares.map(share => "{lowest_terms(share.value, @halvings).text()} {share.key.text()}").join(", ")
}
