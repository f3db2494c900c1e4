import ./varieties { Name }

test "shares pass down, in whatever order the plants are listed" {
  shares = Pedigree([
    :unknown_father(1),
    :selfed(2),
    :crossed(3, 4),
    :founder(:variety(Name("Poblano"))),
    :founder(:variety(Name("Habanero"))),
  ]).ancestries()

  expect shares[1].text() == "1/2 Habanero, 1/2 Poblano"
  expect shares[0].text() == "1/4 Habanero, 1/4 Poblano, 1/2 unknown"
}

test "a plant can't be its own ancestor, through its mother or its father" {
  expect Pedigree([:selfed(0)]) fails Cycle { plants: [0] }
  expect Pedigree([
    :founder(:unknown),
    :crossed(0, 2),
    :unknown_father(1),
    :selfed(2),
  ]) fails Cycle { plants: [1, 2] }
}
