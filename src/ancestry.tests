import ./varieties { Name }

fn variety(name: Str) -> Ancestry { Ancestry.all_from(:variety(Name(name))) }

test "each parent gives half, in lowest terms" {
  hybrid = Ancestry.of_cross(variety("Poblano"), variety("Habanero"))
  expect hybrid.text() == "1/2 Habanero, 1/2 Poblano"
  expect Ancestry.of_cross(hybrid, hybrid).text() == "1/2 Habanero, 1/2 Poblano"
  expect Ancestry.of_cross(hybrid, variety("Poblano")).text() == "3/4 Poblano, 1/4 Habanero"
  expect Ancestry.of_cross(variety("Poblano"), variety("Poblano")).text() == "all Poblano"
}

test "unknown shares add up, and come last" {
  unknown = Ancestry.all_from(:unknown)
  once = Ancestry.of_cross(variety("Poblano"), unknown)
  expect Ancestry.of_cross(once, unknown).text() == "1/4 Poblano, 3/4 unknown"
}

test "shares stay exact past 64 generations" {
  var plant = variety("Habanero")
  for _ in 0..70 { plant = Ancestry.of_cross(plant, variety("Poblano")) }
  expect plant.text()
    == "1180591620717411303423/1180591620717411303424 Poblano, 1/1180591620717411303424 Habanero"
}

test "only a plant of one known variety is pure" {
  expect Ancestry.of_cross(variety("Poblano"), variety("Poblano")).pure_variety()?.text == "Poblano"
  expect Ancestry.of_cross(variety("Poblano"), variety("Serrano")).pure_variety() is none
  expect Ancestry.all_from(:unknown).pure_variety() is none
}
