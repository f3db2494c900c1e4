import ./expected { check_second_run, reminder_of, settled }

test "a label goes beside the heading, and the shares below the records" {
  outcome = run("## Plant: Ancho\n- Variety: Poblano\n\nMild.\n")
  expect outcome.document
    == "## Plant: Ancho [founder]\n- Variety: Poblano\n- Expected ancestry: all Poblano\n\nMild.\n"
  expect outcome.changes
    == [Change { subject: :plant, name: "Ancho", before: none, after: "founder; all Poblano" }]
}

test "an old label and old shares are replaced where they stand" {
  outcome = run("""
    # Plant: Ancho [blue pot] [F1 first cross] died [in May
    **Expected ancestry:** all Serrano
    Variety: Poblano
    """)

  expect outcome.document == """
    # Plant: Ancho [blue pot] [founder] died [in May
    **Expected ancestry:** all Poblano
    Variety: Poblano
    """
  expect outcome.changes[0].before == "F1 first cross; all Serrano"
}

test "the grower's own brackets are kept, and a blank line of shares is filled in" {
  expect run("# Plant: A [my first cross]\nExpected ancestry:\nVariety: ?").document
    == "# Plant: A [my first cross] [founder]\nExpected ancestry: all unknown\nVariety: ?"
}

test "a note with a label's words, but no code, isn't overwritten" {
  expect run("## Plant: Luz [first cross]\nVariety: ?").document.lines()[0]
    == "## Plant: Luz [first cross] [founder]"
}

test "with any code and wording, brackets are replaced only if they're in a label's form" {
  (words, takes_code) = each(
    ("founder", false),
    ("unknown father", false),
    ("first cross", true),
    ("self-pollinated", true),
    ("sibling cross", true),
    ("cross back to a parent", true),
    ("received seed", true),
  )
  codes = ["F1 ", "F12 ", "S2 ", "BC1 ", "BC2F10 "]
  others = ["F ", "f2 ", "F2", "F2  ", "BC ", "BCF2 ", "F1 F2 ", "2025 ", " "]
  prefix = each(each(codes), each(others), "")
  note = "[{prefix}{words}]"
  is_label = if takes_code { codes.has(prefix) } else { prefix.is_empty() }

  outcome = run("# Packet: A {note}\nVariety: ?")
  expect outcome.document.lines()[0]
    == if is_label { "# Packet: A [founder]" } else { "# Packet: A {note} [founder]" }
  expect outcome.rewrites.is_empty() == not is_label
}

test "a link or an aside in a heading is kept, even with a label's words" {
  note = each(
    "[F1 first cross](photo.jpg)",
    "[first cross][photo]",
    "[photo][first cross]",
    "[pot][F1 first cross](photo.jpg)",
    "![F1 first cross][photo]",
    "[sister of Rosa [F1 first cross]]",
    "[[F1 first cross]]",
    "[2025 first cross]",
    "[pot] ![F1 first cross]",
    "[pot] \\[F1 first cross]",
    "[pot] ~~not [F1 first cross]~~",
    "[pot] `[F1 first cross]` ``[founder]``",
    "[pot] <!-- was [F1 first cross] -->",
    "[pot] ` ~~ <!--",
  )
  labeled = settled("## Plant: B {note}\nMother: A\n## Plant: A\nVariety: ?")
  expect labeled.lines()[0] == "## Plant: B {note} [unknown father]"
}

test "a label is still replaced when the grower's text touches it" {
  (before, after) = each(
    ("", ""),
    (" ", ", died"),
    (" ", " (died)"),
    (" [pot] **", "**"),
    (" ", "[died"),
    (" 3]", ""),
  )
  expect run("# Plant: A{before}[F1 first cross]{after}\nVariety: ?").document.lines()[0]
    == "# Plant: A{before}[founder]{after}"
}

test "a label that touches other brackets stops the edit" {
  heading = each(
    "[blue pot][F1 first cross]",
    "[F1 first cross][photo]",
    "[[pot]][F1 first cross]",
    "[F1 first cross][photo](luz.jpg)",
  )
  message = `the label "[F1 first cross]" touches other square brackets. Put a space between them`
  expect run("\n# Plant: Luz {heading}\nVariety: ?") fails Problem { line: 2, message }
}

test "a second label stops the edit" {
  heading = each(
    "[F1 first cross] next to B [unknown father]",
    "[blue pot][F1 first cross] [unknown father]",
  )
  message = `this heading has the label "[F1 first cross]", and also "[unknown father]". `
    + "Delete all but one label"
  expect run("\n# Plant: Luz {heading}\nVariety: ?") fails Problem { line: 2, message }
}

test "the marks around the shares are kept" {
  line = each("**Expected ancestry: all Serrano**", "Expected ancestry:  _all Serrano_ *")
  expect run("# Plant: A\nVariety: Poblano\n{line}").document.lines()[2..]
    == [line.replace("Serrano", "Poblano")]
}

test "a variety with a footnote's star doesn't make its packet change on every run" {
  first = run("# Packet: A\nVariety: Poblano *")
  expect first.rewrites.is_empty()
  check_second_run(first)
}

test "a byte-order mark, CR LF and a missing last newline are kept" {
  expect run("\u{FEFF}# Plant: A\r\nVariety: Pequín").document
    == "\u{FEFF}# Plant: A [founder]\r\nVariety: Pequín\r\nExpected ancestry: all Pequín"
}

test "a new line doesn't turn a divider into a heading's underline" {
  (under, below) = each(("  ---\n", ""), ("  hot\n", "---\n"))
  expect settled("# Plant: A\nVariety: ?\n{under}{below}")
    == "# Plant: A [founder]\nVariety: ?\n{under}Expected ancestry: all unknown\n{below}"
}

const packet = "# Packet: A [founder]\nExpected ancestry: all Poblano\n"

test "a packet stays listed until its reminder is deleted" {
  reminder = reminder_of("founder; all Poblano") + "\n"
  first = run("{packet}Variety: Serrano\n")
  expect first.document
    == "# Packet: A [founder]\nExpected ancestry: all Serrano\n{reminder}Variety: Serrano\n"
  expect first.rewrites == [Rewrite { packet: "A", caption: "founder; all Serrano" }]

  check_second_run(first)
  expect run(first.document.replace(reminder, "")).rewrites.is_empty()
}

test "a respelled variety isn't worth rewriting a packet for" {
  outcome = run("{packet}Variety: poblano\n")
  expect outcome.changes.size == 1 and outcome.rewrites.is_empty()
}

test "a received cross in place of a variety relabels its descendants, and lists their packets" {
  before = run("""
    # Packet: Swap
    Variety: Poblano x Habanero
    # Plant: Luz
    Sown from: Swap
    # Packet: A
    Mother: Luz
    Father: self
    """)
  expect before.changes[2].after == "S1 self-pollinated; all Poblano x Habanero"

  expect run(before.document.replace("Variety:", "Received as: F3 of")).rewrites == [
    Rewrite { packet: "Swap", caption: "F3 received seed; 1/2 Habanero, 1/2 Poblano" },
    Rewrite { packet: "A", caption: "F4 self-pollinated; 1/2 Habanero, 1/2 Poblano" },
  ]
}
