fn variety(name: Str) -> Ancestry { Ancestry.all_from(:variety(name)) }

test "each parent gives half, in lowest terms" {
  hybrid = Ancestry.of_cross(variety("Poblano"), variety("Habanero"))
  expect hybrid.text() == "1/2 Habanero, 1/2 Poblano"
  expect Ancestry.of_cross(hybrid, hybrid).text() == "1/2 Habanero, 1/2 Poblano"
  expect Ancestry.of_cross(hybrid, variety("Poblano")).text() == "3/4 Poblano, 1/4 Habanero"
  expect Ancestry.of_cross(variety("Poblano"), variety("Poblano")).text() == "all Poblano"
}

test "unknown shares add up, and come last" {
  unknown = Ancestry.all_from(:unknown)
  once = Ancestry.of_cross(variety("Poblano"), unknown)
  expect Ancestry.of_cross(once, unknown).text() == "1/4 Poblano, 3/4 unknown"
}

test "shares stay exact past 64 generations" {
  var plant = variety("Habanero")
  for _ in 0..70 { plant = Ancestry.of_cross(plant, variety("Poblano")) }
  expect plant.text()
    == "1180591620717411303423/1180591620717411303424 Poblano, 1/1180591620717411303424 Habanero"
}

test "only a plant of one known variety is pure" {
  expect Ancestry.of_cross(variety("Poblano"), variety("Poblano")).pure_variety() == "Poblano"
  expect Ancestry.of_cross(variety("Poblano"), variety("Serrano")).pure_variety() is none
  expect Ancestry.all_from(:unknown).pure_variety() is none
}

test variety_name {
  "Capsicum annuum* var. x"   => "Capsicum annuum var. x"
  "PI_159236 (_C. chinense_)" => "PI_159236 (C. chinense)"
  "7*Pot, PI__1, ñ_ñ"         => "7*Pot, PI__1, ñ_ñ"
  "Aji\u{301}_1"              => "Aji\u{301}_1"
  "PI\u{200B}_1"              => "PI\u{200B}_1"
  "Poblano** - __Largo"       => "Poblano - Largo"
  "Poblano * Largo  rojo"     => "Poblano Largo  rojo"
}

test "what can't be seen doesn't tell varieties apart, even inside a word" {
  unseen = each("\u{200B}", "\u{2060}", "\u{FEFF}", "\u{200D}", "\u{E0001}", "\u{7F}")
  expect variety_key("P{unseen}I{unseen}_1 {unseen}") == variety_key("PI_1")
  expect variety_key("PI_1") != variety_key(each("PI1", "PI 1", "PI*1"))
}
