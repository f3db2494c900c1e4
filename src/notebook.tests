import ./expected { add_father, refusal }
import ./relabel

test "records are found among tasting notes" {
  [rosa, packet] = parse("""
    # Plant care
    ## Plant: Rosa [blue pot]
    Taste: smoky
    Mother: Ancho
    Too hot for Abuela.
    > Father: said it needs salt
    Father:
    ### packet : 26-A
    """).entries
    else panic("two entries")

  expect (rosa.subject, rosa.name, packet.subject, packet.name) == (:plant, "Rosa", :packet, "26-A")
  expect rosa.records.map(record => record.line.number) == [4, 7]
  expect rosa.stated(:mother)?.field.value == "Ancho"
  expect rosa.stated(:father) is none
}

test "any heading ends an entry" {
  found = parse("## Plant: Rosa\n### Flowers in May\nProtected flower: yes\nVariety: is good")
  expect found.entries[0].records.is_empty()
  expect found.strays.map(record => record.line.number) == [3]
}

test "an entry needs a name, and has each record once" {
  expect parse("# Plant: [founder]") fails Problem { line: 1, message: "this plant has no name" }
  expect parse("# Plant: Rosa\nFather: A\nFather: B") fails Problem {
    line: 3,
    message: "Rosa already has \"Father:\" on line 2",
  }
}

test "code in two lists doesn't hide the entries between them" {
  code = "- ```\n  pH 6.5\n  ```\n"
  expect parse("{code}# Packet: 25-A\n{code}").entries.size == 1
}

test "a divider below a heading or a record doesn't end the entry" {
  above = each("", "Mother: Ancho\n", "Earlier ancestry: all Poblano?\n")
  expect parse("# Plant: Rosa\n{above}---\nFather: Verde").strays.is_empty()
}

test "a father isn't passed over in silence" {
  seed = "# Packet: A\nMother: Ancho\nProtected flower: yes\n"
  expect parse("{seed}Father\u{A0}: Verde").entries[0].stated(:father)?.field.value == "Verde"

  message = `"Father:" is only read at the start of a line, or after "- "`
  expect parse("{seed}- [x] Father: Verde").warnings() == [Problem { line: 4, message }]
}

test "a reminder isn't passed over in silence, when a new heading parts it from its packet" {
  found = parse("# Packet: A\nVariety: Poblano\n## To do\nRewrite packet: it said Serrano")
  expect found.warnings().map(warning => warning.line) == [4]
}

table Mark   | text: Str {
  space      | " "
  hard_space | "\u{A0}"
  no_width   | "\u{200B}"
  hyphen     | "-"
  dot        | "•"
  number     | "1."
  star       | "*"
  question   | "?"
  unticked   | "[ ]"
  ticked     | "[X]"
}

test "whatever marks are around its key, a record is either read or warned of" (
  topic: Topic,
  before: List<Mark>,
  after: List<Mark>,
) {
  key = before.map(mark => mark.text).join("") + topic.title + after.map(mark => mark.text).join("")
  found = parse("# Plant: Rosa\n{each("", "<!-- sure --> ")}{key}: F1 of A")
  is_read = found.entries[0].stated(topic)?.field.value == "F1 of A"
  expect found.warnings().count(warning => warning.line == 2) == if is_read { 0 } else { 1 }
}

test "however a protected packet's father is written, he's read or the edit stops" (
  before: List<Mark>,
  after: List<Mark>,
) {
  key = before.map(mark => mark.text).join("") + "Father" + after.map(mark => mark.text).join("")
  father = "{key}:{each(" B", "", "\n  B")}\n"
  (above, below) = each((father, ""), ("", father))
  top = "# Packet: C\n{above}Mother: A\nProtected flower: yes\n"
  parents = "# Plant: A\nVariety: Poblano\n# Plant: B\nVariety: Serrano\n"
  document = top + below + parents
  if parse(document).entries[0].stated(:father) is not none {
    expect relabel.run(document).changes[0].after == "F1 first cross; 1/2 Poblano, 1/2 Serrano"
  } else {
    expect refusal(document).starts_with("{top.count("\n")}: ")
  }
}

test "a suspect line is warned of only in an entry with a mother and no father" {
  (records, count) = each(
    ("Mother: A", 1),
    ("Mother: A\nFather:", 1),
    ("Mother: A\nFather: ?", 0),
    ("Variety: A", 0),
    ("Sown from: A", 0),
  )
  expect parse("# Plant: Rosa\n{records}\nMy father said: hot").warnings().size == count
}

test "outside an entry, any record but a variety is warned of" {
  topic = each(Topic.all)
  found = parse("# Plant: Rosa\n# Notes\n{topic.title}: yes")
  expect found.warnings().is_empty() == (topic is :variety)
}

test "a father who's quoted, struck out or commented out gets no warning" {
  note = each("> Father: A", "- ~~Father: A~~", "<!-- Father: A -->")
  expect parse("# Plant: Rosa\n{note}{each("", "\nMother: B")}").warnings().is_empty()
}

const suspect = "this line may name a father, but isn't read. {add_father}"

test "a father in code, a table or a sentence isn't a marked record, but is suspect" {
  entry = "# Plant: Rosa\n{each("`Father: A`", "| Father: A |", "My Father: A")}"
  expect parse(entry).warnings().is_empty()
  expect parse("{entry}\nMother: B").warnings() == [Problem { line: 2, message: suspect }]
}

test "warnings are in the order of their lines, and a marked key's is the one that's shown" {
  document = "# Plant: Rosa\nMother: B\nMy father: hot\n1. Variety: my father: mild\n"
    + "# Notes\nMother: B\n# Plant: Luz\nMother: B\nMy father: sweet"
  warnings = parse(document).warnings()
  expect warnings.map(warning => warning.line) == [3, 4, 6, 9]
  expect warnings[1].message == `"Variety:" is only read at the start of a line, or after "- "`
}

test "a father in doubt is sought on a blank record, then a marked one, then a suspect line" {
  (notes, line) = each(
    ("My father: hot\n1. Father: A\nFather:", 8),
    ("My father: hot\n1. Father: A\n2. Father: A", 7),
    ("1. Variety: my father: mild\nMy father: hot", 6),
  )
  expect refusal("# Plant: A\nVariety: ?\n# Packet: B\nMother: A\nProtected flower: yes\n{notes}")
    .starts_with("5: B has a protected flower, but no father is read on line {line}.")
}
