import ./expected { add_father, refusal }
import ./notebook
import ./varieties { Name }

const founders = "# Plant: Güera\nVariety: Jalapeño\n# Plant: Fuego\nVariety: Habanero\n"

// A notebook in which Rosa's heading is on line 5, and these records follow it.
fn rosa(records: Str) -> Text { "{founders}# Plant: Rosa\n{records}" }

fn origins_in(document: Str) -> List<Origin> { trace_family(notebook.parse(document)).origins }

fn origin_of(records: Str) -> Origin { origins_in(rosa(records))[2] }

test "with no father, seed is self-pollinated only if its packet's flower was protected" {
  unprotected = each("", "Protected flower: no", "Protected flower:", "Father:", "It selfed?")
  expect origin_of("Mother: Güera\n{unprotected}") == :unknown_father(0)

  packet = "Sown from: A\n# Packet: A\nMother: Güera"
  expect origin_of("{packet}\n{unprotected}") == :unknown_father(0)
  expect origin_of("{packet}\nProtected flower: Yes") == :selfed(0)
}

test "what the grower says of the father is believed" {
  seed = "Mother: Güera\nProtected flower: {each("yes", "no", "")}\nFather:"
  expect origin_of("{seed} {each("Self", "Güera")}") == :selfed(0)
  expect origin_of("{seed} {each("Unknown", "?")}") == :unknown_father(0)
  expect origin_of("{seed} Fuego") == :crossed(0, 1)
}

test "names match in any case, and varieties without their accents too" {
  expect origin_of("Mother: GU\u{308}ERA") == :unknown_father(0)
  expect origin_of("Variety: {each("jalapeno", "JALAPEN\u{303}O")}")
    == :founder(:variety(Name("Jalapeño")))
  expect origin_of("Variety: Unknown") == :founder(:unknown)
}

test "a plant has the parents of its packet, which may share its name" {
  expect origin_of("Sown from: Rosa\n# Packet: Rosa\nMother: Fuego\nFather: Güera")
    == :crossed(1, 0)
}

test "a cycle is spelled out, even through a packet" {
  records = "Sown from: A\n# Packet: A\nMother: Luz\n# Plant: Luz\nMother: Fuego\nFather: Rosa"
  expect refusal(rosa(records))
    == "5: Rosa is listed as its own ancestor: "
      + "Rosa (line 5, sown from A), a child of Luz (line 9), a child of Rosa"
}

test "records that are missing, unclear or at odds are refused" {
  expect refusal(rosa("Father: Fuego"))
    == `5: Rosa needs a "Mother:" line, or "Variety:" if it's a founder`
  expect refusal(rosa("Mother: Guera")) == `6: there's no plant named "Guera"`
  expect refusal(rosa("Mother: Fuego\nFather: self?")) == `7: there's no plant named "self?"`
  expect refusal(rosa("Sown from: Fuego")) == `6: there's no packet named "Fuego"`
  expect refusal(rosa("Mother: ?"))
    == `6: give an unknown mother her own entry, with "Variety: unknown"`
  expect refusal(rosa("Mother: Fuego\nProtected flower: maybe"))
    == `7: "Protected flower:" has to be yes or no`
  expect refusal(rosa("Variety: Ancho\nFather: Fuego"))
    == `7: Rosa can't have both "Variety:" and "Father:"`
  expect refusal(rosa("Sown from: A\nMother: Fuego"))
    == `7: Rosa can't have both "Sown from:" and "Mother:"`
  expect refusal(rosa("Sown from: A\n# Packet: A\nSown from: A"))
    == "8: only a plant can be sown from a packet"
  expect refusal(rosa("# Plant: ROSA")) == `6: line 5 already has a plant named "ROSA"`
  expect refusal(rosa("# Plant: Self"))
    == `6: a plant can't be named "Self", which is a kind of father`
}

test "a star in a name doesn't turn a cross into a self-pollination" {
  expect refusal(rosa("Mother: Fuego\nFather: Fuego*\n# Plant: Fuego*\nVariety: Serrano"))
    == `8: line 3 already has a plant named "Fuego"`
}

table NamePiece | text: Str {
  letter        | "a"
  capital       | "A"
  star          | "*"
  underscore    | "_"
  hyphen        | "-"
  colon         | ":"
  space         | " "
  hard_space    | "\u{A0}"
}

test "a record that copies a heading's name finds that entry, and no other" (
  hers: List<NamePiece>,
  his: List<NamePiece>,
) {
  mother = hers.map(piece => piece.text).join("")
  father = his.map(piece => piece.text).join("")
  parents = "# Plant: {mother}\nVariety: ?\n# Plant: {father}\nVariety: ?\n"
  _ = origins_in(parents) catch mistake {
    expect mistake.message == "this plant has no name"
      or mistake.message.starts_with("line 1 already has a plant named")
    return
  }

  packet = "# Packet: {father}\nMother: {mother}\nFather: {father}\n"
  document = "{parents}{packet}# Plant: Rosa\nSown from: {father}"
  expect origins_in(document)[3] == :crossed(0, 1)
}

test "a plant with a picture in its heading can be a parent" {
  expect origin_of("Mother: Luz\n# Plant: Luz ![pods](luz.jpg)\nVariety: ?") == :unknown_father(3)
}

test "a comment isn't part of a variety's name" {
  expect origin_of("Variety: Habanero <!-- from the market -->")
    == :founder(:variety(Name("Habanero")))
  expect refusal(rosa("Variety: Habanero <!-- {each("or not", "pale --> orange")}"))
    == `6: a variety's name can't have "<!--" or "-->" in it`
}

test "a record that's commented out or fenced off doesn't make seed self-pollinated" {
  hidden = each("Hot. <!-- wrong pot\nFather: self\n-->", "- ```\n  Father: self\n  ```")
  expect origin_of("Mother: Güera\n{hidden}") == :unknown_father(0)
}

test "a plant's own flowers, under an underlined heading, don't make it self-pollinated" {
  flowers = "Flowers in May\n--------------\nProtected flower: yes"
  expect origin_of("Mother: Güera\n\n{flowers}") == :unknown_father(0)
}

test "an extra space doesn't make a second variety" {
  document = "# Plant: A\nVariety: Chile de agua\n# Plant: B\nVariety: Chile de  agua"
  origins = origins_in(document)
  expect origins[0] == origins[1]
}

table Gap    | text: Str {
  space      | " "
  tab        | "\t"
  hard_space | "\u{A0}"
  thin_space | "\u{2009}"
}

test "a variety is shown as first spelled, however its words are spaced" (
  first: Gap,
  others: List<Gap>,
) {
  gap = first.text + others.map(other => other.text).join("")
  respelled = each("Chile de árbol", "CHILE DE ARBOL").replace(" ", gap)
  document = "# Plant: A\nVariety: Chile de árbol\n# Plant: B\nVariety: {respelled}"
  expect origins_in(document)[1] == :founder(:variety(Name("Chile de árbol")))
}

test "a variety can't end a comment, since its name is copied to other lines" {
  expect refusal(rosa("Variety: Poblano --> Ancho"))
    == `6: a variety's name can't have "<!--" or "-->" in it`
}

test "leaving out a variety's stars doesn't make a comment's mark" {
  record = each("Variety: A -*-> B", "Received as: F1 of A <_!-- B")
  expect refusal(rosa(record)).contains(`"<!--" or "-->" in`)
}

test "a variety is unknown despite a character that can't be seen" {
  expect origin_of("Variety: {each("**unknown**", "? ")}\u{200B}") == :founder(:unknown)
}

test "an entry whose records are all commented out is refused" {
  expect refusal(rosa("Hot <!-- or not\nMother: Fuego\nTaste -->"))
    == `5: Rosa needs a "Mother:" line, or "Variety:" if it's a founder`
}

test "a plant's own flowers, under a bold line, don't make it self-pollinated" {
  expect refusal(rosa("Mother: Güera\n\n**Flowers in May**\n- Protected flower: yes"))
    == "9: Rosa has a protected flower, but no father. {add_father}"
}

test "a packet whose father can't be read isn't taken for self-pollinated" {
  father = each("- [x] Father: Fuego", "- Father:\n  Fuego", "Father: <!-- Fuego -->")
  expect refusal(rosa("Sown from: A\n# Packet: A\nMother: Güera\nProtected flower: yes\n{father}"))
    == "9: A has a protected flower, but no father is read on line 10. {add_father} in its place"
}

test "a protected packet is self-pollinated, beside a line that isn't its own unread father" {
  other = each(
    "Fathr: Fuego",
    "> Father: Fuego",
    "- ~~Father: Fuego~~",
    "- [x] Mother: Fuego",
    "- [x] Father: Fuego\nFather: self",
    "# Notes\nFather:",
    "# Packet: B\nMother: Güera\n- [x] Father: Fuego",
  )
  expect origin_of("Sown from: A\n# Packet: A\nMother: Güera\nProtected flower: yes\n{other}")
    == :selfed(0)
}

test "a suspect line counts anywhere in its own entry, and not in the next heading" {
  packet = "Sown from: A\n# Packet: A\nMother: Güera\nProtected flower: yes"
  suspect = each(
    "- ### Father: Fuego",
    "> Hot <!-- or\nmild --> Father: Fuego",
    "Hot <!-- Father: Fuego",
    "<!-- so --> the father: Fuego <!-- or\nnot -->",
  )
  expect refusal(rosa("{packet}\n{suspect}"))
    .starts_with("9: A has a protected flower, but no father")

  other = each("# My father: tips", "\nTips\n---\nMy father: hot", "~~~\nMy father: hot\n~~~")
  expect origin_of("{packet}\n{other}") == :selfed(0)
}

test "a mistake in a received cross is reported at its line, with what to change" {
  expect refusal(rosa("Hot.\n- **received AS:** F2 of A x B x C"))
    == `7: "Received as:" has more than two sides in a cross. Add parentheses, as in "(A x B) x C"`
}

test "received seed has no other record, unless one of the two is blank" {
  (key, value) = each(
    ("Variety", "Ancho"),
    ("Mother", "Fuego"),
    ("Father", "self"),
    ("Protected flower", "yes"),
    ("Protected flower", "no"),
    ("Sown from", "A"),
  )
  entry = each("Mother: A\n# Plant: A", "Sown from: A\n# Packet: A")
  seed = "Received as: F2 of Mitla"
  message = "A can't have both \"Received as:\" and \"{key}:\". Delete one of them"
  expect refusal(rosa("{entry}\n{seed}\n{key}: {value}")) == "9: {message}"
  expect refusal(rosa("{entry}\n{key}: {value}\n{seed}")) == "8: {message}"
  expect refusal(rosa("{entry}\n{seed}\n{key}:")) == "accepted"
  expect origin_of("Received as:\nMother: Güera") == :unknown_father(0)
}
