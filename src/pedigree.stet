// Who descends from whom. Plants and packets are known by their positions in one list.
import graph
import ./ancestry { Ancestry }
import ./varieties { Source, Varieties }

pub type Origin =
  | founder(Source)
  | selfed(mother: Size)
  | unknown_father(mother: Size)
  | crossed(mother: Size, father: Size)
  | received(mother: Size, father: Size, selfings: Size)  // crossed and then selfed by someone else

pub fn Origin.has_parent(self, plant: Int) -> Bool {
  match self {
    :founder(_) => false
    :selfed(mother) | :unknown_father(mother) => plant == mother
    :crossed(mother, father) | :received(mother, father, _) => plant == mother or plant == father
  }
}

pub spec fn Origin.has_first_spelling(self, varieties: Varieties) -> Bool {
  :founder(:variety(name)) = self else return true
  varieties.is_first_spelling(name)
}

// A family in which no plant is its own ancestor.
pub type Pedigree {
  pub readonly origins: List<Origin>,
  pub readonly order: List<Size>,  // every plant once, and after its parents
  pub readonly ranks: List<Size>,  // each plant's place in that order
}
  where order.size == origins.size
    and ranks.size == origins.size
    and (every rank, plant in order { plant < ranks.size and ranks[plant] == rank })
    and (every plant, rank in ranks { rank < order.size and order[rank] == plant })
    and (every plant, origin in origins { origin.has_parents_below(ranks[plant], ranks) })

fn Origin.has_parents_below(self, rank: Size, ranks: [Size]) -> Bool {
  match self {
    :founder(_) => true
    :selfed(mother) | :unknown_father(mother) => mother < ranks.size and ranks[mother] < rank
    :crossed(mother, father) | :received(mother, father, _) =>
      max(mother, father) < ranks.size and max(ranks[mother], ranks[father]) < rank
  }
}

// Each plant has the next as a parent, and the last has the first.
pub data Cycle { plants: List<Size> }

// Fails with a Cycle if a plant is its own ancestor. Every parent has to be among the origins.
pub fn Pedigree.new(origins: [Origin]) -> Pedigree {
  claim if succeeds { result.origins == origins }

  family = graph.Graph.of(origins, (edges, origin) => match origin {
    :founder(_) => {}
    :selfed(mother) | :unknown_father(mother) => edges.add(mother)
    :crossed(mother, father) | :received(mother, father, _) => edges.add_all([mother, father])
  })

  sorted = family.reverse_toposort() catch cycle {
    fail Cycle { plants: cycle.nodes.map(node => Size(node)) }
  }

  order = sorted.map(node => Size(node))
  var ranks = List<Size>.filled(origins.size, 0)
  for rank, plant in order { ranks[plant] = rank }

  Pedigree { origins, order, ranks }
}

// Going from a plant to a parent, any number of times, never leads back to that plant.
pub proof fn no_plant_is_its_own_ancestor(family: Pedigree, chain: [Int]) {
  require chain.size >= 2, every plant in chain { 0 <= plant < family.origins.size }
  require every i in 1..chain.size { family.origins[chain[i - 1]].has_parent(chain[i]) }
  claim chain[chain.size - 1] != chain[0]

  prove every i in 1..chain.size { family.ranks[chain[i]] < family.ranks[chain[0]] }
}

// Whether a plant's shares are what its parents' shares in `known` make them.
spec fn is_inherited(shares: Ancestry, origin: Origin, known: Map<Size, Ancestry>) -> Bool {
  match origin {
    :founder(source) => shares.is_all(source)
    :selfed(mother) => known.has(mother) and identical(shares, known[mother])
    :unknown_father(mother) => known.has(mother) and shares.is_half_unknown(known[mother])
    :crossed(mother, father) | :received(mother, father, _) =>
      known.has(mother) and known.has(father) and shares.is_mean_of(known[mother], known[father])
  }
}

fn inherit(origin: Origin, known: Map<Size, Ancestry>) -> Ancestry {
  claim is_inherited(result, origin, known)

  match origin {
    :founder(source) => Ancestry.all_from(source)
    :selfed(mother) => known[mother]
    :unknown_father(mother) => Ancestry.of_unknown_father(known[mother])
    :crossed(mother, father) | :received(mother, father, _) =>
      Ancestry.of_cross(known[mother], known[father])
  }
}

pub fn Pedigree.ancestries(self) -> Map<Size, Ancestry> {
  claim every plant, origin in @origins {
    result.has(plant) and is_inherited(result[plant], origin, result)
  }

  var known = Map<Size, Ancestry>()
  for rank, next in @order {
    invariant every plant in 0..@origins.size { known.has(plant) == (@ranks[plant] < rank) }
    invariant every plant, origin in @origins {
      if known.has(plant) { is_inherited(known[plant], origin, known) }
    }

    known[next] = inherit(@origins[next], known)
  }

  known
}
