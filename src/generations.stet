// Works out the generation label of each plant in a pedigree.
import ./ancestry { Ancestry }
import ./label { Kind, Label }
import ./pedigree { Origin, Pedigree }

pub fn labels(family: Pedigree, ancestries: Map<Size, Ancestry>) -> Map<Size, Label> {
  claim every plant, origin in family.origins {
    result.has(plant) and suits(result[plant], origin, result)
  }

  claim every plant, origin in family.origins {
    if origin is :crossed(mother, father) {
      result.has(plant) and suits_cross(result[plant], mother, father, family.origins, result)
    }
  }

  var known = Map<Size, Label>()
  for rank, next in family.order {
    invariant every plant in 0..family.origins.size {
      known.has(plant) == (family.ranks[plant] < rank)
    }

    invariant every plant, origin in family.origins {
      if known.has(plant) { suits(known[plant], origin, known) }
    }

    invariant every plant, origin in family.origins {
      if known.has(plant) and origin is :crossed(mother, father) {
        suits_cross(known[plant], mother, father, family.origins, known)
      }
    }

    elders = Elders { origins: family.origins, ancestries, labels: known }
    known[next] = elders.label_for(family.origins[next])
  }

  known
}

// What a label has to say of an origin. It leaves open which kind of cross a cross is.
spec fn suits(given: Label, origin: Origin, known: Map<Size, Label>) -> Bool {
  match origin {
    :founder(_) => given.kind is :founder
    :unknown_father(_) => given.kind is :unknown_father
    :crossed(_, _) => given.kind is :first_cross | :sibling_cross | :backcross
    :selfed(mother) => given.kind is :selfed and follows(given, mother, known)
    :received(_, _, selfings) => given.kind is :received and given.generations_since == selfings
  }
}

// Just a cross of siblings is called one, and counts on from them. A cross with a parent is always
// a cross back. This leaves open which other crosses go back, and how many times.
spec fn suits_cross(
  given: Label,
  mother: Size,
  father: Size,
  origins: [Origin],
  known: Map<Size, Label>,
) -> Bool {
  (some(hers), some(his)) = (origins.get(mother), origins.get(father)) else return false
  if have_same_parents(hers, his) {
    given.kind is :sibling_cross and follows(given, mother, known)
  } else if hers.has_parent(father) or his.has_parent(mother) {
    given.kind is :backcross
  } else {
    given.kind is :first_cross | :backcross
  }
}

spec fn have_same_parents(one: Origin, other: Origin) -> Bool {
  match (one, other) {
    (:selfed(a), :selfed(b)) => a == b
    (:crossed(a, b), :crossed(c, d)) => (a == c and b == d) or (a == d and b == c)
    (:received(a, b, m), :received(c, d, n)) => a == c and b == d and m == n
    else => false
  }
}

spec fn follows(given: Label, mother: Size, known: Map<Size, Label>) -> Bool {
  known.has(mother)
    and given.start == known[mother].start
    and given.generations_since == known[mother].generations_since + 1
}

// A view of the family in which all of the next plant's ancestors have their labels.
type Elders {
  origins: [Origin],
  ancestries: read Map<Size, Ancestry>,
  labels: read Map<Size, Label>,
}

fn Elders.label_for(self, origin: Origin) -> Label {
  claim suits(result, origin, @labels)
  claim if origin is :crossed(mother, father) {
    suits_cross(result, mother, father, @origins, @labels)
  }

  match origin {
    :founder(_) => Label { kind: :founder, start: :no_known_cross }
    :unknown_father(_) => Label { kind: :unknown_father, start: :no_known_cross }
    :selfed(mother) => @generation_after(mother, :selfed)
    :crossed(mother, father) => @label_for_cross(mother, father)
    :received(mother, father, selfings) => Label {
      kind: :received,
      start: @label_for_cross(mother, father).start,
      generations_since: selfings,
    }
  }
}

fn Elders.label_for_cross(self, mother: Size, father: Size) -> Label {
  if @are_siblings(mother, father) { return @generation_after(mother, :sibling_cross) }
  if @goes_back_to(mother, father) { return @backcross(mother, father) }
  if @goes_back_to(father, mother) { return @backcross(father, mother) }
  Label { kind: :first_cross, start: :cross }
}

fn Elders.generation_after(self, parent: Size, kind: Kind) -> Label {
  before = @labels[parent]
  Label { kind, start: before.start, generations_since: before.generations_since + 1 }
}

fn Elders.backcross(self, plant: Size, parent: Size) -> Label {
  earlier = match @labels[plant].start {
    :backcross(times, last) if @counts_as(plant, last, parent) => times
    else => 0
  }

  Label { kind: :backcross, start: :backcross(earlier + 1, parent) }
}

// Whether two plants are known to have both parents in common.
fn Elders.are_siblings(self, a: Size, b: Size) -> Bool {
  other = @origins[b]
  match @origins[a] {
    :founder(_) | :unknown_father(_) => false
    :selfed(mother) => other == :selfed(mother)
    :crossed(mother, father) =>
      other == :crossed(mother, father) or other == :crossed(father, mother)
    :received(_, _, _) => other == @origins[a]
  }
}

// Whether `mate` is a parent of `plant`, or of an earlier generation of the same cross.
fn Elders.goes_back_to(self, plant: Size, mate: Size) -> Bool {
  @parents_in_line(plant).any(parent => @counts_as(plant, parent, mate))
}

// Whether crossing `plant` with `mate` goes back to `parent`. A parent seldom lives that long, so
// for a mixed plant, another of the parent's variety may stand in for it.
fn Elders.counts_as(self, plant: Size, parent: Size, mate: Size) -> Bool {
  parent == mate or (@ancestries[plant].pure_variety() is none and @are_one_variety(parent, mate))
}

// The parents of each generation, from the plant's back to the one that its label counts from.
fn Elders.parents_in_line(self, plant: Size) -> List<Size> {
  claim every parent: Size {
    if @origins.get(plant) is some(origin) and origin.has_parent(parent) { result.has(parent) }
  }

  var parents = List<Size>(), child = plant
  for _ in 0..=@labels[plant].generations_since {
    match @origins[child] {
      :founder(_) => {}
      :selfed(mother) | :unknown_father(mother) => {
        parents.push(mother)
        child = mother
      }
      :crossed(mother, father) => {
        parents.extend([mother, father])
        child = mother  // The count only goes on past siblings, who have the same parents.
      }
      // The selfed generations between are left out. They have this plant's shares, so nothing can
      // stand in for one.
      :received(mother, father, _) => return parents + [mother, father]
    }
  }

  parents
}

fn Elders.are_one_variety(self, a: Size, b: Size) -> Bool {
  @ancestries[a].pure_variety() is some(name) and @ancestries[b].pure_variety() == name
}
