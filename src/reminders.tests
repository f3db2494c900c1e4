import ./relabel

const reminder = `Rewrite packet: it said "founder; all Serrano". Delete this line when done.`
const packet = "# Packet: A\nVariety: Poblano\n"

test "only a named packet's reminder is deleted, and not a plant's of that name" {
  others = "# Plant: A\nVariety: ?\n{reminder}\n# Packet: AB\nVariety: ?\n{reminder}\n"
  ticked = tick_off("{packet}{reminder}\n{others}", ["A"])
  expect ticked.document == packet + others and ticked.packets == ["A"]
}

test "packets are given once each, as in their headings and in the notebook's order" {
  document = "# Packet: **Zeta** [pot]\n{reminder}\n# Packet: M\n{packet}{reminder}\n"
  expect tick_off(document, ["a", "M", "ZETA", "A"]).packets == ["Zeta", "A"]
}

test "a name matches just when it would in \"Sown from\"" {
  (name, is_match) = each(
    ("para toño", true),
    (" PARA TON\u{303}O ", true),
    ("**Para Toño**", true),
    ("_Para Toño_ <!-- tin -->", true),
    ("Para Tono", false),
    ("Para  Toño", false),
    ("Para", false),
    ("Para Toño [founder]", false),
    ("", false),
  )
  document = "# Packet: Para Toño [founder]\nVariety: ?\n{reminder}\n"
  sown = "{document}# Plant: Luz\nSown from: {name}\n"
  if is_match {
    expect relabel.run(sown).changes.size == 2
    expect tick_off(document, [name]).packets == ["Para Toño"]
  } else {
    expect relabel.run(sown) fails _
    expect tick_off(document, [name]) fails WrongNames { names: [name] }
  }
}

test "each wrong name is reported once, even if a plant has it" {
  expect tick_off("{packet}# Plant: Rosa\nVariety: ?", ["Z", "A", "Rosa", "z"]) fails WrongNames {
    names: ["Z", "Rosa"],
  }
}

test "a deleted line leaves no blank line, and the line endings stay as they were" {
  line = each(
    "{reminder}",
    "  * {reminder} ",
    reminder.replace("Rewrite packet:", "**rewrite PACKET:**"),
  )
  below = each("", "\n", "\n\n", "\nHot", "\n\nHot\n")
  newline = each("\n", "\r\n")
  above = "\u{FEFF}# Packet: A\nVariety: Pequín"
  expect tick_off("{above}\n{line}{below}".replace("\n", newline), ["A"]).document
    == "{above}{below}".replace("\n", newline)
}

test "what only looks like a reminder stays" {
  lookalike = each(
    "> {reminder}",
    "```\n{reminder}\n```",
    "<!--\n{reminder}\n-->",
    "- [x] {reminder}",
    "## To do\n{reminder}",
  )
  ticked = tick_off(packet + lookalike, ["A"])
  expect ticked.document == packet + lookalike and ticked.packets.is_empty()
}
