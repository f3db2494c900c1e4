fn shown(written: Str) -> Text { Name(written).text }

test shown {
  "Capsicum annuum* var. x"   => "Capsicum annuum var. x"
  "PI_159236 (_C. chinense_)" => "PI_159236 (C. chinense)"
  "7*Pot, PI__1, ñ_ñ"         => "7*Pot, PI__1, ñ_ñ"
  "Aji\u{301}_1"              => "Aji\u{301}_1"
  "PI\u{200B}_1"              => "PI\u{200B}_1"
  "Poblano** - __Largo"       => "Poblano - Largo"
  "Poblano * Largo  rojo"     => "Poblano Largo  rojo"
}

test "what can't be seen doesn't tell varieties apart, even inside a word" {
  unseen = each("\u{200B}", "\u{2060}", "\u{FEFF}", "\u{200D}", "\u{E0001}", "\u{7F}")
  expect Name("P{unseen}I{unseen}_1 {unseen}").key() == Name("PI_1").key()
  expect Name("PI_1").key() != Name(each("PI1", "PI 1", "PI*1")).key()
}

test "a variety is known by any of its spellings, and has the first" {
  known = Varieties([Name("Chile de **Árbol**"), Name("chile de arbol"), Name("Ají, rojo")])
  expect known.source(Name("CHILE DE  ARBOL")).text() == "Chile de Árbol"
  expect known.source(Name("?")) == :unknown and known.has(Name("Unknown"))
  expect known.most_commas == 1

  longer = Name("Chile de árbol seco")
  expect known.has_start_of(longer) and not known.has(longer)
}
