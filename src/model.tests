// A slow model of a family, written from README.md and NOTES.md. It shares no code with the
// program, and follows every path back to the founders.

// Plants are known by their positions.
pub type Seed = bought(Variety) | bred(mother: u8, Pollen, Flower)
pub type Variety = habanero | poblano | serrano | unknown

// What the grower recorded of the father, and of the flower.
pub type Pollen = unstated | unknown | own | of(u8)
pub type Flower = unstated | bagged | open

// A mother and then a father, as far as they're known.
fn parents(seed: Seed) -> List<u8> {
  match seed {
    :bought(_) => []
    :bred(mother, :of(father), _) => [mother, father]
    :bred(mother, :own, _) | :bred(mother, :unstated, :bagged) => [mother, mother]
    :bred(mother, _, _) => [mother]
  }
}

pub fn is_own_ancestor(seeds: [Seed], plant: Int) -> Bool {
  var ancestors = Set.of(parents(seeds[plant]))
  for _ in seeds {
    for ancestor in ancestors.keys() { ancestors.extend(parents(seeds[ancestor])) }
  }

  ancestors.has(u8(plant))
}

const whole = 1 << 16

// A plant's share of a variety, out of `whole`.
fn share(seeds: [Seed], plant: Int, variety: Variety) -> Int {
  if seeds[plant] is :bought(own) {
    return if own == variety { whole } else { 0 }
  }

  known = parents(seeds[plant])
  from_stranger = if known.size == 1 and variety is :unknown { whole } else { 0 }
  (known.sum(parent => share(seeds, parent, variety)) + from_stranger) / 2
}

pub fn shares_text(seeds: [Seed], plant: Int) -> Text {
  var parts = Variety.all.map(variety => (variety, share(seeds, plant, variety)))
  parts.retain(((_, part)) => part > 0)
  parts.sort_by(((variety, part)) => (variety is :unknown, -part))
  shown = parts.map(((variety, part)) => {
    common = part.gcd(whole)
    fraction = if part == whole { "all" } else { "{part / common}/{whole / common}" }
    "{fraction} {variety.name}"
  })

  shown.join(", ")
}
