// Draws headings of every kind, and notes that look like one, between a packet's records.
import ./expected { check_second_run }
import ./relabel
import ./reminders

table Title | text: Str {
  plain     | "Next year"
  bold      | "<b>Next year</b>"
  anchored  | "<a id=\"x\"></a>Next year"
  address   | "<https://example.com>"
  heart     | "<3 for next year"
  entry     | "Packet: Z"
}

table ListMark | text: Str {
  bullet       | "- "
  tabbed       | "*\t"
  number       | "12. "
}

// The lines from the record of the packet's mother down to the heading.
table Above   | text: Str                       | has_bullet: Bool {
  record      | "Mother: A"                     | false
  note        | "Mother: A\n\nHot"              | false
  after_list  | "- Mother: A\n\nHot"            | false
  divider     | "- Mother: A\n\n---"            | false
  listed      | "- Mother: A"                   | true
  numbered    | "Mother: A\n1.\tHot"            | true
  longer_item | "* Mother: A\n  Hot\n\n  Sweet" | true
}

type Spaces = Int where 0 <= it <= 5

fn has_heading(above: Above, between: Str) -> Bool {
  top = "# Plant: A\nVariety: B\n# Packet: C\n{above.text}\n"
  document = "{top}{between}\nProtected flower: yes\n"
  outcome = relabel.run(document)
  check_second_run(outcome)

  // A heading starts no entry, and the record below it is either read or warned of.
  [_, packet] = outcome.changes else panic("two entries")
  if outcome.warnings.is_empty() {
    expect packet.after == "S1 self-pollinated; all B"
    return false
  }

  expect packet.after == "unknown father; 1/2 B, 1/2 unknown"
  expect outcome.warnings.map(warning => warning.line) == [document.count("\n")]
  true
}

test "a heading in a list ends an entry" (
  above: Above,
  spaces: Spaces,
  marks: (ListMark, List<ListMark>),
  title: Title,
) {
  margin = " ".repeat(spaces) + marks.0.text + marks.1.map(mark => mark.text).join("")
  expect has_heading(above, "{margin}{each("#", "###")} {title.text}")
  expect not has_heading(above, "{margin}#3 {title.text}")
}

test "underlined text ends an entry, unless it's indented under a bullet or as code" {
  (above, title, spaces) = (each(Above.all), each(Title.all), each(0..=5))
  is_note = spaces >= 4 or (above.has_bullet and spaces >= 2)
  expect has_heading(above, "\n{" ".repeat(spaces)}{title.text}\n{each("---", "==")}") != is_note
}

test "with no blank line above it, less of an indent keeps underlined text a note" {
  (above, spaces) = (each(Above.all), each(0..=5))
  least = if above.has_bullet { 1 } else if above is :divider { 4 } else { 2 }
  expect has_heading(above, "{" ".repeat(spaces)}Next year\n---") == (spaces < least)
}

test "a divider makes no heading of a comment, a block of HTML or other markup" {
  markup = each(
    "<!-- Next year -->",
    "<!-- soon --> Next year",
    "</details>",
    "<DIV align=\"center\">Hot</DIV>",
    "<img src=\"pods.jpg\">",
    "<br/>",
    "> Hot",
    "| Hot |",
    "-\tHot",
    "",
  )
  expect not has_heading(each(Above.all), "\n{each("", " ")}{markup}\n---")
}

table Piece | text: Str {
  blank     | ""
  note      | "Hot"
  bullet    | "- Hot"
  record    | "Variety:"
  divider   | "---"
  title     | "Next year\n---"
}

type Pieces = List<(Spaces, Piece)> where it.size <= 3

fn lines_of(pieces: Pieces) -> Text {
  pieces.map(((spaces, piece)) => "{" ".repeat(spaces)}{piece.text}\n").join("")
}

test "no line that the command adds or ticks off makes a heading, or undoes one" (
  above: Pieces,
  spaces: Spaces,
  below: Pieces,
) {
  words = each("Rewrite packet:", "Rewrite packet: soon", "Expected ancestry: ask Luz", "Father:")
  line = "{" ".repeat(spaces)}{each("", "- ")}{words}\n"
  document = "# Plant: A\nVariety: B\n# Packet: C\nMother: A\n"
    + "{lines_of(above)}{line}{lines_of(below)}Protected flower: no\n"
  first = relabel.run(document) catch mistake {
    expect mistake.message.contains(`already has "Variety:"`)
    return
  }

  ticked = reminders.tick_off_and_relabel(first.document, ["C"])
  again = relabel.run(ticked.document)
  expect ticked.changes == [] and again.document == ticked.document
  expect is_flower_unread(again) == is_flower_unread(first)
}

fn is_flower_unread(outcome: relabel.Outcome) -> Bool {
  outcome.warnings.any(warning => warning.message.contains("Protected flower"))
}
