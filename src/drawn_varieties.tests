// Draws ways to write one variety's name, which mustn't change what a notebook means.
import ./expected { settled }
import ./relabel

table Mark       | text: Str  | is_seen: Bool {
  star           | "*"        | true
  underscore     | "_"        | true
  no_width_space | "\u{200B}" | false
  word_joiner    | "\u{2060}" | false
  byte_order     | "\u{FEFF}" | false
  non_joiner     | "\u{200C}" | false
  selector       | "\u{FE0F}" | false
}

// A mark can go before any of these pieces or after the last, and isn't then inside a word.
const pieces = ["Ají", " ", "PI_15", ",", " ", "(", "rojo", ")"]
const name = "Ají PI_15, (rojo)"

data Spelling { marks: List<(u8, Mark)> }

fn Spelling.text(self) -> Text {
  var text = ""
  for at in 0..=pieces.size {
    for (place, mark) in @marks {
      if Int(place) % (pieces.size + 1) == at { text.add(mark.text) }
    }

    text.add(pieces.get(at) else "")
  }

  text
}

fn as_seen(text: Str) -> Text {
  var seen: Text = text
  for mark in Mark.all {
    if not mark.is_seen { seen = seen.replace(mark.text, "") }
  }

  seen
}

// The other variety is so close by name that a mark could change the order of their shares.
fn notebook(first: Str, second: Str, received: Str) -> Text {
  """
    # Plant: A
    Variety: {first}
    # Plant: B
    Variety: {second}
    # Plant: C
    Received as: F2 of {received} x Ají Tabasco
    # Packet: D
    Mother: C
    Father: A
    # Packet: E
    Mother: C
    Father: self
    # Packet: F
    Mother: A
    Father: B

    """
}

fn captions(document: Str) -> List<Text> {
  relabel.run(document).changes.map(change => change.after)
}

test "however a variety is marked up, the labels and shares look as if it weren't" (
  first: Spelling,
  second: Spelling,
  received: Spelling,
) {
  document = notebook(first.text(), second.text(), received.text())
  expect captions(document).map(caption => as_seen(caption)) == captions(notebook(name, name, name))
  expect settled(document) succeeds
}

test "old shares that differ only in their marks are replaced, and list no packet" (
  before: Spelling,
  now: Spelling,
) {
  labeled = relabel.run(notebook(now.text(), name, name)).document

  // Marks at the end of a line aren't part of its value.
  was = before.text().trim_end_chars(ascii_set("*_"))
  tie = each("1/2 {was}, 1/2 Ají Tabasco", "1/2 Ají Tabasco, 1/2 {was}")
  if was == name { return }

  outdated = labeled.split('\n')
    .map(line => match as_seen(line).trim_prefix("Expected ancestry: ") {
      shares if shares == "all {name}" => "Expected ancestry: all {was}"
      shares if shares.starts_with("1/2") => "Expected ancestry: {tie}"
      else => "{line}"
    })

  outcome = relabel.run(outdated.join("\n"))
  expect outcome.document == labeled and outcome.rewrites == []
}

test "a packet is still listed if more than marks has changed" (before: Spelling) {
  was = before.text()
  (label, shares) = each(
    ("F1 first cross", "3/4 {was}, 1/4 Ají Tabasco"),
    ("BC1 cross back to a parent", "3/4 Ají Tabasco, 1/4 {was}"),
    ("BC1 cross back to a parent", "3/4 {was}, 1/4 Serrano"),
    ("BC1 cross back to a parent", "1/2 {was}, 1/4 {name}, 1/4 Ají Tabasco"),
  )
  document = notebook(name, name, name)
    .replace("Packet: D\n", "Packet: D [{label}]\nExpected ancestry: {shares}\n")
  outcome = relabel.run(document)
  expect outcome.rewrites.map(rewrite => rewrite.packet) == ["D"]
  expect not outcome.document.contains("Earlier ancestry")
}
