import ./varieties { Name }

const poblano = 0
const habanero = 1
const other_poblano = 2
const serrano = 3
const hybrid = 4

// Adds plants to those above, numbered from 5, and returns the last one's label.
fn last_label(added: List<Origin>) -> Text {
  var origins: List<Origin> = [
    :founder(:variety(Name("Poblano"))),
    :founder(:variety(Name("Habanero"))),
    :founder(:variety(Name("Poblano"))),
    :founder(:variety(Name("Serrano"))),
    :crossed(poblano, habanero),
  ]
  origins.extend(added)
  family = Pedigree(origins)
  labels(family, family.ancestries())[origins.size - 1].text()
}

test "a cross with a new plant is a first cross" {
  expect last_label([]) == "F1 first cross"
  expect last_label([:crossed(hybrid, serrano)]) == "F1 first cross"
  expect last_label([:crossed(hybrid, serrano), :crossed(5, poblano)]) == "F1 first cross"
}

test "self-pollinating counts on from the mother" {
  expect last_label([:selfed(hybrid)]) == "F2 self-pollinated"
  expect last_label([:selfed(hybrid), :selfed(5)]) == "F3 self-pollinated"
  expect last_label([:crossed(hybrid, poblano), :selfed(5)]) == "BC1F2 self-pollinated"
  expect last_label([:selfed(poblano), :selfed(5)]) == "S2 self-pollinated"
}

test "an unknown father starts the count again" {
  expect last_label([:selfed(hybrid), :unknown_father(5)]) == "unknown father"
  expect last_label([:selfed(hybrid), :unknown_father(5), :selfed(6)]) == "S1 self-pollinated"
}

test "a cross back to a parent, either way round and from any generation" {
  expected = "BC1 cross back to a parent"
  expect last_label([:crossed(hybrid, poblano)]) == expected
  expect last_label([:crossed(habanero, hybrid)]) == expected
  expect last_label([:selfed(hybrid), :selfed(5), :crossed(6, habanero)]) == expected
  expect last_label([:selfed(hybrid), :crossed(5, hybrid)]) == expected
  expect last_label([:unknown_father(hybrid), :crossed(5, hybrid)]) == expected
}

test "crosses back are counted while they go to the same parent" {
  once = Origin.crossed(hybrid, poblano)
  expect last_label([once, :crossed(poblano, 5)]) == "BC2 cross back to a parent"
  expect last_label([once, :selfed(5), :crossed(6, poblano)]) == "BC2 cross back to a parent"
  expect last_label([once, :crossed(5, other_poblano)]) == "BC2 cross back to a parent"
  expect last_label([once, :crossed(5, hybrid)]) == "BC1 cross back to a parent"
}

test "only a known variety stands in for a parent, and only for a mixed plant's" {
  expect last_label([:crossed(hybrid, other_poblano)]) == "BC1 cross back to a parent"
  expect last_label([:selfed(poblano), :crossed(hybrid, 5)]) == "BC1 cross back to a parent"
  expect last_label([:selfed(poblano), :crossed(5, other_poblano)]) == "F1 first cross"
  expect last_label([:founder(:unknown), :founder(:unknown), :crossed(5, serrano), :crossed(7, 6)])
    == "F1 first cross"
}

test "siblings give the next generation, unless their fathers are unknown" {
  expect last_label([:crossed(habanero, poblano), :crossed(hybrid, 5)]) == "F2 sibling cross"
  expect last_label([:selfed(hybrid), :selfed(hybrid), :crossed(5, 6)]) == "F3 sibling cross"
  expect last_label([:unknown_father(hybrid), :unknown_father(hybrid), :crossed(5, 6)])
    == "F1 first cross"
}

test "a sibling cross after a cross back counts on from it" {
  once = Origin.crossed(hybrid, poblano)
  expect last_label([once, once, :crossed(5, 6)]) == "BC1F2 sibling cross"
  expect last_label([once, once, :crossed(5, 6), :selfed(7)]) == "BC1F3 self-pollinated"
}

test "a cross back after a sibling cross finds the parents on either side" {
  siblings: List<Origin> = [:crossed(habanero, poblano), :crossed(hybrid, 5)]
  expect last_label(siblings + [:crossed(6, each(poblano, other_poblano, habanero, hybrid, 5))])
    == "BC1 cross back to a parent"
  expect last_label(siblings + [:crossed(6, serrano)]) == "F1 first cross"

  once = Origin.crossed(hybrid, poblano)
  expect last_label([once, once, :crossed(5, 6), :crossed(7, poblano)])
    == "BC2 cross back to a parent"
}

test "received seed has its cross's code, counted on by each self-pollination" {
  expect last_label([:received(other_poblano, serrano, 0)]) == "F1 received seed"
  expect last_label([:received(other_poblano, serrano, 98)]) == "F99 received seed"
  expect last_label([:received(hybrid, other_poblano, 0)]) == "BC1 received seed"
  expect last_label([:received(other_poblano, hybrid, 1)]) == "BC1F2 received seed"
}

test "later generations count on from received seed, or go back to its parents" {
  seed = Origin.received(other_poblano, serrano, 2)
  expect last_label([seed, :selfed(5)]) == "F4 self-pollinated"
  expect last_label([seed, seed, :crossed(5, 6)]) == "F4 sibling cross"
  expect last_label([seed, :selfed(5), :crossed(6, poblano)]) == "BC1 cross back to a parent"
  expect last_label([seed, :crossed(5, habanero)]) == "F1 first cross"
}
