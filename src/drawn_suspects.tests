// Draws lines of notes from words that may name a father, and from markup that may hide them.
import ./expected { check_second_run, reminder_of }
import ./relabel
import ./reminders

// None of these lets the line be read as a father.
table Opening    | text: Text                          | is_quote: Bool {
  words          | "Note: "                            | false
  letter         | "a) "                               | false
  dot            | "• "                                | false
  indented       | "  a. "                             | false
  cell           | "| "                                | false
  html           | "<b>"                               | false
  after_comment  | "<!-- note: --> (1) "               | false
  after_long     | "<!-- was\n> wrong --> "            | false
  shares         | "Expected ancestry: ask "           | false
  earlier_shares | "Earlier ancestry: "                | false
  reminder       | reminder_of("unknown father") + " " | false
  quote          | " > "                               | true
  listed_quote   | "- > "                              | true
}

table Part     | text: Str                   | is_father: Bool {
  father       | "Father "                   | true
  capitals     | "**FATHER**"                | true
  underscored  | "_father_"                  | true
  possessive   | "father's "                 | true
  in_code      | "`<!--father`"              | true
  colon        | ": "                        | false
  word         | "(pollen) "                 | false
  grandfather  | "grandfather "              | false
  fatherly     | "fatherly "                 | false
  comment      | "<!-- father: Verde -->"    | false
  long_comment | "<!-- father:\nfather: -->" | false
  struck       | "~~father: Verde~~"         | false
}

// The lines that are suspect, counting the note's first as 0.
fn suspect_lines(opening: Opening, parts: [Part]) -> List<Int> {
  var suspects = List<Int>(), line = opening.text.count("\n"), has_father = false
  for part in parts {
    if part.is_father { has_father = true }
    if part is :colon and has_father { _ = suspects.push_unique(line) }
    if part is :long_comment {
      line += 1
      has_father = false
    }
  }

  suspects.filter(found => found > 0 or not opening.is_quote)
}

test "a suspect line stops the edit or is warned of, until a father is given" (
  opening: Opening,
  parts: List<Part>,
) {
  note = opening.text + parts.map(part => part.text).join("") + each("", "\n---")
  suspects = suspect_lines(opening, parts).map(line => line + 7)
  (flower, father) = (each("yes", "no"), each("Taste: hot", "Father: self"))
  document = "# Plant: A\nVariety: B\n# Packet: C\nMother: A\nProtected flower: {flower}\n"
    + "{father}\n{note}\n"
  is_settled = father.starts_with("Father")

  first = relabel.run(document) catch mistake {
    expect flower == "yes" and not is_settled and not suspects.is_empty()
    expect mistake.line == 5 and mistake.message.contains("line {suspects[0]}.")
    return
  }

  expect flower == "no" or is_settled or suspects.is_empty()
  if not is_settled {
    expect first.warnings.map(warning => warning.line) == suspects
  }

  expect first.changes[1].after.starts_with("S1") == (flower == "yes" or is_settled)

  // What the command writes, moves or ticks off is never a new reason to stop.
  check_second_run(first)
  check_second_run(reminders.tick_off_and_relabel(first.document, ["C"]))
}

test "the command's own words are never suspect, whatever a variety is called" {
  variety = each("Father Kino: red", "Ají: rojo")
  records = "# Plant: A\nVariety: {variety}\n# Packet: C\nMother: A\nProtected flower: no\n"
  var document = relabel.run(records).document.replace("flower: no", "flower: yes")
  for done in [List<Text>(), [], ["C"], []] {
    outcome = reminders.tick_off_and_relabel(document, done)
    expect outcome.warnings == [] and outcome.document.contains("C [S1 self-pollinated]")
    document = outcome.document.replace("done.\n", "done. Tin: blue\n")
  }
}
