// A slow model of a family, written from README.md and NOTES.md. It shares no code with the
// program, and follows every path back to the founders.

// Plants are known by their positions. Received seed has imagined plants for its parents.
pub type Seed =
  | bought(Variety)
  | bred(mother: u8, Pollen, Flower)
  | received(Hybrid, mother: u8, father: u8)

pub type Variety = habanero | poblano | serrano | unknown

// What the grower recorded of the father, and of the flower.
pub type Pollen = unstated | unknown | own | of(u8)
pub type Flower = unstated | bagged | open

pub type Side = name(Variety) | cross(Side, Side)

// The limits keep a family's positions within a u8, and its paths few enough to follow.
pub data Hybrid { mother: Side, father: Side, selfings: Selfings }
  where mother.count_names() + father.count_names() <= 8

pub type Selfings = Int where 0 <= it <= 3

fn Side.count_names(self) -> Int {
  if self is :cross(mother, father) { mother.count_names() + father.count_names() } else { 1 }
}

// Adds every generation before the hybrid's own to `imagined`, whose positions start at `first`.
pub fn Hybrid.breed(self, edit imagined: List<Seed>, first: Int) -> Seed {
  var mother = @mother.breed(edit imagined, first), father = @father.breed(edit imagined, first)
  for _ in 0..@selfings {
    imagined.push(:bred(mother, :of(father), :unstated))
    mother = u8(first + imagined.size - 1)
    father = mother
  }

  :received(self, mother, father)
}

fn Side.breed(self, edit imagined: List<Seed>, first: Int) -> u8 {
  seed: Seed = match self {
    :name(variety) => :bought(variety)
    :cross(mother, father) =>
      :bred(mother.breed(edit imagined, first), :of(father.breed(edit imagined, first)), :unstated)
  }

  imagined.push(seed)
  u8(first + imagined.size - 1)
}

// A mother and then a father, as far as they're known.
fn parents(seed: Seed) -> List<u8> {
  match seed {
    :bought(_) => []
    :bred(mother, :of(father), _) | :received(_, mother, father) => [mother, father]
    :bred(mother, :own, _) | :bred(mother, :unstated, :bagged) => [mother, mother]
    :bred(mother, _, _) => [mother]
  }
}

// A plant's own entry has to give the father of a protected flower's seed.
pub fn is_only_for_packets(seed: Seed) -> Bool { seed is :bred(_, :unstated, :bagged) }

pub fn is_own_ancestor(seeds: [Seed], plant: Int) -> Bool {
  var ancestors = Set.of(parents(seeds[plant]))
  for _ in seeds {
    for ancestor in ancestors.keys() { ancestors.extend(parents(seeds[ancestor])) }
  }

  ancestors.has(u8(plant))
}

const whole = 1 << 24

// A plant's share of a variety, out of `whole`.
fn share(seeds: [Seed], plant: Int, variety: Variety) -> Int {
  if seeds[plant] is :bought(own) {
    return if own == variety { whole } else { 0 }
  }

  known = parents(seeds[plant])
  from_stranger = if known.size == 1 and variety is :unknown { whole } else { 0 }
  (known.sum(parent => share(seeds, parent, variety)) + from_stranger) / 2
}

pub fn shares_text(seeds: [Seed], plant: Int) -> Text {
  var parts = Variety.all.map(variety => (variety, share(seeds, plant, variety)))
  parts.retain(((_, part)) => part > 0)
  parts.sort_by(((variety, part)) => (variety is :unknown, -part))
  shown = parts.map(((variety, part)) => {
    common = part.gcd(whole)
    fraction = if part == whole { "all" } else { "{part / common}/{whole / common}" }
    "{fraction} {variety.name}"
  })

  shown.join(", ")
}

fn pure_variety(seeds: [Seed], plant: Int) -> Variety? {
  Variety.all.first_where(variety => variety != :unknown and share(seeds, plant, variety) == whole)
}

// A plant of one variety goes back only to the very same parent. For a mixed plant, another of that
// parent's variety counts too.
fn counts_as(seeds: [Seed], plant: Int, parent: Int, mate: Int) -> Bool {
  if parent == mate { return true }
  if pure_variety(seeds, plant) is not none { return false }
  pure_variety(seeds, parent) is some(variety) and pure_variety(seeds, mate) == variety
}

// Whether a plant is self-pollinated, or comes of two plants with the same parents.
fn is_inbred(seeds: [Seed], plant: Int) -> Bool {
  [mother, father] = parents(seeds[plant]) else return false
  grandparents = parents(seeds[mother]).sorted()
  mother == father or (grandparents.size == 2 and grandparents == parents(seeds[father]).sorted())
}

// Whether `mate` is a parent of this or an earlier generation of the plant's cross, or stands in
// for one. Unlike the program, this looks up the father's side too.
fn is_cross_back(seeds: [Seed], plant: Int, mate: Int) -> Bool {
  parents(seeds[plant]).any(parent => {
    counts_as(seeds, plant, parent, mate)
      or (is_inbred(seeds, plant) and is_cross_back(seeds, parent, mate))
  })
}

// The plant that a line of inbreeding began with, and how many generations ago.
fn line_start(seeds: [Seed], plant: Int) -> (Int, Int) {
  if not is_inbred(seeds, plant) { return (plant, 0) }
  (start, generations) = line_start(seeds, parents(seeds[plant])[1])
  (start, generations + 1)
}

data CrossBack { child: Int, parent: Int }

fn cross_back(seeds: [Seed], start: Int) -> CrossBack? {
  [a, b] = parents(seeds[start]) else return none
  if is_cross_back(seeds, b, a) { return CrossBack { child: b, parent: a } }
  if is_cross_back(seeds, a, b) { CrossBack { child: a, parent: b } } else { none }
}

fn times_back(seeds: [Seed], cross: CrossBack) -> Int {
  earlier = cross_back(seeds, line_start(seeds, cross.child).0) else return 1
  is_again = counts_as(seeds, cross.child, earlier.parent, cross.parent)
  if is_again { times_back(seeds, earlier) + 1 } else { 1 }
}

pub fn label_text(seeds: [Seed], plant: Int) -> Text {
  (start, generations) = line_start(seeds, plant)
  code = if cross_back(seeds, start) is some(cross) {
    "BC{times_back(seeds, cross)}" + if generations > 0 { "F{generations + 1}" } else { "" }
  } else if parents(seeds[start]).size == 2 {
    "F{generations + 1}"
  } else {
    "S{generations}"
  }

  match parents(seeds[plant]) {
    [] => "founder"
    [_] => "unknown father"
    _ if seeds[plant] is :received(_, _, _) => "{code} received seed"
    [mother, father] if mother == father => "{code} self-pollinated"
    _ if generations > 0 => "{code} sibling cross"
    _ if cross_back(seeds, plant) is not none => "{code} cross back to a parent"
    else => "F1 first cross"
  }
}

pub fn caption(seeds: [Seed], plant: Int) -> Text {
  "{label_text(seeds, plant)}; {shares_text(seeds, plant)}"
}
