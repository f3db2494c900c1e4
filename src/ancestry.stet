// The expected share of each founding variety in a plant, as exact fractions.
import big { Nat }
import ./varieties { Name, Source }

// A plant is cut into 2^halvings equal parts, and each part comes from one source. The counts are
// big numbers because every generation of crossing doubles them.
pub type Ancestry { parts: Map<Source, Nat>, halvings: Size }
  // The shares sum to one.
  claim total(@parts) == big.power(2, @halvings)

spec fn total(parts: Map<Source, Nat>) -> Int { parts.values().sum(count => count.value()) }

spec fn count_in(parts: Map<Source, Nat>, source: Source) -> Int {
  if parts.get(source) is some(count) { count.value() } else { 0 }
}

// A source's share is `part(source) / whole()`.
pub spec fn Ancestry.part(self, source: Source) -> Int { count_in(@parts, source) }
pub spec fn Ancestry.whole(self) -> Int { big.power(2, @halvings) }

pub spec fn Ancestry.is_all(self, source: Source) -> Bool {
  every other: Source {
    @part(other) == if other == source { @whole() } else { 0 }
  }
}

// Whether each share is the mean of the parents' shares, with the denominators multiplied out.
pub spec fn Ancestry.is_mean_of(self, mother: Ancestry, father: Ancestry) -> Bool {
  every source: Source {
    2 * @part(source) * mother.whole() * father.whole()
      == (mother.part(source) * father.whole() + father.part(source) * mother.whole()) * @whole()
  }
}

// Whether each share is half the mother's, with the other half of the plant unknown.
pub spec fn Ancestry.is_half_unknown(self, mother: Ancestry) -> Bool {
  every source: Source {
    2 * @part(source) * mother.whole()
      == (mother.part(source) + (if source is :unknown { mother.whole() } else { 0 })) * @whole()
  }
}

pub fn Ancestry.all_from(source: Source) -> Ancestry {
  claim result.is_all(source)

  var parts = Map<Source, Nat>()
  parts[source] = Nat.from_u64(1)
  Ancestry { parts, halvings: 0 }
}

pub fn Ancestry.of_cross(mother: Ancestry, father: Ancestry) -> Ancestry {
  claim result.is_mean_of(mother, father)

  halvings = max(mother.halvings, father.halvings)
  var parts = Map<Source, Nat>()
  add_parts(edit parts, mother.parts, halvings - mother.halvings)
  add_parts(edit parts, father.parts, halvings - father.halvings)

  proof big.exponents_add(2, mother.halvings, halvings - mother.halvings)
  proof big.exponents_add(2, father.halvings, halvings - father.halvings)
  prove big.power(2, halvings + 1) == 2 * big.power(2, halvings)
  Ancestry { parts, halvings: halvings + 1 }
}

pub fn Ancestry.of_unknown_father(mother: Ancestry) -> Ancestry {
  claim result.is_half_unknown(mother)

  Ancestry.of_cross(mother, Ancestry.all_from(:unknown))
}

// Adds a parent's parts to `parts`, after halving each of them `splits` times.
fn add_parts(edit parts: Map<Source, Nat>, parent: Map<Source, Nat>, splits: Size) {
  claim total(parts) == total(old parts) + total(parent) * big.power(2, splits)
  claim every source: Source {
    count_in(parts, source)
      == count_in(old parts, source) + count_in(parent, source) * big.power(2, splits)
  }

  for source, count in parent {
    added = count.shl(splits)
    parts[source] = if parts.get(source) is some(had) { had.add(added) } else { added }
  }
}

// Returns the variety's name if the plant is wholly of one known variety.
pub fn Ancestry.pure_variety(self) -> Name? {
  if @parts.size == 1 and @parts.keys() is [:variety(name)] { name } else { none }
}

pub data Fraction { numerator: Nat, denominator: Nat }

// Reduces count / 2^halvings.
fn lowest_terms(count: Nat, halvings: Size) -> Fraction {
  claim result.denominator.value() > 0
  claim result.numerator.value() * big.power(2, halvings)
    == count.value() * result.denominator.value()

  var numerator = count, left = halvings
  while left > 0 and not numerator.is_odd() {
    numerator = numerator.shr(1)
    left -= 1
  }

  Fraction { numerator, denominator: Nat.from_u64(1).shl(left) }
}

pub data Share { source: Source, fraction: Fraction }

// Whether a list has each of the plant's sources once, with its exact share, and sums to one.
pub spec fn Ancestry.is_listed_in(self, shares: [Share]) -> Bool {
  (every share in shares { @has_share(share) })
    and (every source: Source {
      @part(source) == 0 or any share in shares { share.source == source }
    })
    and shares.all_distinct(share => share.source)
    and shares.sum(share => @part(share.source)) == @whole()
}

spec fn Ancestry.has_share(self, share: Share) -> Bool {
  denominator = share.fraction.denominator.value()
  denominator > 0
    and share.fraction.numerator.value() * @whole() == @part(share.source) * denominator
}

// Lists the shares from the largest down, with ties by name, and the unknown share last.
fn Ancestry.shares(self) -> List<Share> {
  claim @is_listed_in(result)

  var parts = @parts.entry_list()
  prove parts.sum(part => part.value.value()) == @whole()
  parts.sort_by(part => part.key.sort_key())
  parts.sort_with((a, b) => a.value.compare(b.value) > 0)
  parts.sort_by(part => part.key is :unknown)
  prove is_permutation(parts, @parts.entry_list())
  prove every part in parts { @part(part.key) == part.value.value() }
  proof permutation_sum(parts, @parts.entry_list(), part => part.value.value())
  prove parts.all_distinct(part => part.key)
  prove every source: Source {
    @part(source) == 0 or any part in parts { part.key == source }
  }

  shares =
    parts.map(part => Share { source: part.key, fraction: lowest_terms(part.value, @halvings) })
  prove every at, part in parts { shares[at].source == part.key and @has_share(shares[at]) }
  prove shares.all_distinct(share => share.source)
  prove every source: Source {
    @part(source) == 0 or any share in shares { share.source == source }
  }

  shares
}

spec fn words_for(share: Share) -> [u8] {
  (above, below) = (share.fraction.numerator.value(), share.fraction.denominator.value())
  amount = if above == below { "all".bytes } else { decimal(above) + "/" + decimal(below) }
  amount + " " + if share.source is :variety(name) { name.text.bytes } else { "unknown".bytes }
}

fn Share.text(self) -> Text {
  claim result == words_for(self)

  Fraction { numerator, denominator } = @fraction
  if numerator.compare(denominator) == 0 { return "all {@source.text()}" }
  "{numerator.decimal()}/{denominator.decimal()} {@source.text()}"
}

// Whether a text spells out all of the plant's shares, and nothing else.
pub spec fn Ancestry.is_written_as(self, text: [u8]) -> Bool {
  any shares: List<Share> {
    @is_listed_in(shares) and text == shares.map(share => words_for(share)).join(", ")
  }
}

pub fn Ancestry.text(self) -> Text {
  claim @is_written_as(result)

  @shares().map(share => share.text()).join(", ")
}
