import ./expected { reminder_of, settled }
import ./notebook
import ./relabel

const patio = """
  # Plant: A
  Variety: Poblano
  # Plant: B
  Variety: Serrano
  # Packet: C
  Mother: A
  Father: B

  """

fn labeled(document: Str) -> Text { relabel.run(document).document }

test "a line of shares that the grower has written on is kept below the new one" {
  written = each(
    "1/2 Poblano, 1/2 Serrano (I doubt it)",
    "1/2 Poblano, 1/2 Serrano I think",
    "1/2 Poblano, 1/2 Serrano?",
    "1/2 Poblano, 1/2 Serrano-ish",
    "1/2 Poblano, 1/2 Serrano🌶",
    "1/2 Poblano, 1/2 Serrano, 1/4 sprouted",
    "1/2 Poblano from Abuela, 1/2 Serrano",
    "about 1/2 Poblano, 1/2 Serrano",
    "1/3 Poblano, 2/3 Serrano",
    "1/3 Poblano, 1/3 Serrano",
    "3/1 odds",
    "1/2 sprouted",
    "1/0 Poblano",
    "all a guess",
    "ask Abuela",
  )
  variety = each("Serrano", "Tabasco")
  corrected = patio.replace("Serrano", variety)
  document = settled("{corrected}Expected ancestry: {written}\n")
  expect document == "{labeled(corrected)}Earlier ancestry: {written}\n{reminder_of(written)}\n"
}

test "a kept line has the same bullet, emphasis and line ending" {
  style = each("  - **KEY:** VALUE", "**KEY: VALUE**", "* __KEY__ : *VALUE*  ")
  top = "# Plant: A [founder]\r\nVariety: Poblano\r\n"
  shares = style.replace("KEY", "Expected ancestry")
  earlier = style.replace("KEY", "Earlier ancestry").replace("VALUE", "all Serrano, I hope")
  expect labeled(top + shares.replace("VALUE", "all Serrano, I hope"))
    == "{top}{shares.replace("VALUE", "all Poblano")}\r\n{earlier}"
}

test "the same remark on a founder's line and a descendant's is kept on both" {
  (variety, remark, correction) = each(
    ("Serrano", " I think", "Serrano"),
    ("Serrano", " (mislabeled)", "Serrano"),
    ("Serrano", "?", "Serrano"),
    ("Serrano", " (mislabeled)", "Tabasco"),
    ("unknown", " so far", "Tabasco"),
  )
  document = labeled(patio.replace("Serrano", variety))
    .replace("Variety: {variety}", "Variety: {correction}")
    .replace("all {variety}", "all {variety}{remark}")
    .replace("1/2 {variety}", "1/2 {variety}{remark}")
  expect labeled(document).contains("\nEarlier ancestry: all {variety}{remark}\n")
  expect labeled(document).contains("\nEarlier ancestry: 1/2 Poblano, 1/2 {variety}{remark}\n")
}

test "correcting a variety of several words leaves no old shares behind" {
  wrong = each("Chile de árbol", "Trinidad 7-Pot", "Bishop's Crown")
  before = labeled(patio.replace("Serrano", wrong))
  after = labeled(before.replace("Variety: {wrong}", "Variety: Serrano"))
  expect after.cut_text("Rewrite packet:").0 == labeled(patio)
}

test "shortening a variety's name is a correction, though its end looks like a remark" {
  wrong = each("Serrano Tampiqueño", "Serrano (purple)", "Serrano?")
  before = labeled(patio.replace("Serrano", wrong))
  after = relabel.run(before.replace("Variety: {wrong}", "Variety: Serrano"))
  expect after.document.contains("Expected ancestry: 1/2 Poblano, 1/2 Serrano\n")
  expect after.rewrites.map(rewrite => rewrite.packet) == ["C"]
}

test "a remark in a comment stays on its line, and lists no packet" {
  remarked = labeled(patio).replace("1/2 Serrano", "1/2 Serrano <!-- I doubt it -->")
  expect labeled(remarked) == remarked
  expect labeled(remarked.replace("Father: B", "Father: A"))
    .contains("Expected ancestry: all Poblano <!-- I doubt it -->\nRewrite packet:")
}

test "correcting a parent leaves no old shares behind, though a variety has a comma" {
  wrong = patio.replace("Poblano", "Poblano, red")
  after = labeled(labeled(wrong).replace("Father: B", "Father: ?"))
  expect after.cut_text("Rewrite packet:").0 == labeled(wrong.replace("Father: B", "Father: ?"))
}

table VarietyPiece | text: Str {
  word             | " Serrano"
  accent           | "í"
  comma            | ","
  aside            | " (red)"
  whole            | ", all"
  share            | ", 1/2"
}

test "whatever its varieties are called, a packet keeps no shares from before a correction" (
  hers: List<VarietyPiece>,
  his: List<VarietyPiece>,
) {
  wrong = patio
    .replace("Serrano", "Serrano" + his.map(piece => piece.text).join(""))
    .replace("Poblano", "Poblano" + hers.map(piece => piece.text).join(""))
  right = "Father: {each("?", "self")}"
  after = labeled(labeled(wrong).replace("Father: B", right))
  expect after.cut_text("Rewrite packet:").0 == labeled(wrong.replace("Father: B", right))
}

test "a comment beside a remark isn't copied" {
  top = "# Plant: A [founder]\nVariety: Poblano\nExpected ancestry: <!-- May --> "
  expect labeled("{top}ask Abuela<!-- or Luz -->")
    == "{top}all Poblano\nEarlier ancestry: ask Abuela<!-- or Luz -->"
}

test "wherever a comment is on a line of shares, the notebook still has it just once" {
  line = " {each("all Poblano", "*all Serrano*", "**ask Abuela** ")}"
  for at in 0..=line.size {
    document = "# Plant: A\nVariety: Poblano\nExpected ancestry:{line[..at]}<!-- ñ -->{line[at..]}"
    expect labeled(document).count("<!-- ñ -->") == 1
  }
}

test "a note under the shares stays there when a remark gets its own line" {
  top = "# Plant: A [founder]\n- Variety: Poblano\n- Expected ancestry: "
  expect labeled("{top}all Serrano, I hope\n  - the seeds look pale\n")
    == "{top}all Poblano\n  - the seeds look pale\n- Earlier ancestry: all Serrano, I hope\n"
}

test "moving a remark past a note never changes what's in a comment" {
  marks = ["", " <!--", " -->", " <!-- so -->"]
  (above, remark, note, below) = (each(marks), each(marks), each(marks), each(marks))
  document = "# Packet: A\nVariety: B\nHot{above}\nExpected ancestry: ask Luz{remark}\n"
    + "  - pale{note}\nFather:\nSweet{below}"
  before = notebook.parse(document).entries[0]
  if before.record(:ancestry) is none { return }

  moved = labeled(document) catch mistake {
    expect document.lines()[mistake.line - 1].ends_with("<!--")
    expect not remark.is_empty() and not note.is_empty()
    return
  }

  after = notebook.parse(moved).entries[0]
  expect after.records.map(record => record.topic).filter(topic => topic is not :reminder)
    == before.records.map(record => record.topic)
  expect after.body.size == before.body.size + 2 and after.record(:reminder) is not none
  expect labeled(moved) == moved
}

const swap = "# Packet: Swap\nReceived as: F3 of Poblano x Serrano\n"
const sown = "# Plant: Luz\nSown from: Swap\n"

test "a received variety is known by its name, wherever its old shares are" {
  wrong = "{swap}{sown}# Plant: Sol\nMother: Luz\nFather: self\n".replace(
    "Serrano",
    each("Habanero (red)", "Habanero, red", "Poblano rojo"),
  )
  expect labeled(labeled(wrong).replace("Father: self", "Father: ?"))
    == labeled(wrong.replace("Father: self", "Father: ?"))
}

test "a remark among received seed's shares is kept, unless it's plain and on another line too" {
  (shares, copied) = each(
    ("1/2 Poblano, 1/2 ask Abuela", ""),
    ("1/2 ask Abuela, 1/2 ask Abuela", ""),
    ("1/2 Poblano, 1/2 Serrano I think", "1/2 Poblano, 1/2 Serrano I think"),
    ("1/2 Poblano, 1/2 Tabasco (maybe)", "1/2 Poblano, 1/2 Tabasco (maybe)"),
  )
  document = labeled("{swap}Expected ancestry: {shares}\n{sown}Expected ancestry: {copied}\n")
  expect document.count("\nEarlier ancestry: {shares}\n") == if copied.is_empty() { 1 } else { 2 }
}

test "the same remark on two plants from a received packet is kept on both" {
  remarked = "{sown}Expected ancestry: 1/2 Poblano, 1/2 ask Abuela\n"
  expect labeled(swap + remarked + remarked.replace("Luz", "Sol")).count("Earlier ancestry") == 2
}
