import ./expected { reminder_of }
import ./relabel

const reminder = reminder_of("founder; all Serrano")
const packet = "# Packet: A\nVariety: Poblano\n"

test "only a named packet's reminder is deleted, and not a plant's of that name" {
  others = "# Plant: A\nVariety: ?\n{reminder}\n# Packet: AB\nVariety: ?\n{reminder}\n"
  ticked = tick_off("{packet}{reminder}\n{others}", ["A"])
  expect ticked.document == packet + others and ticked.packets == ["A"]
}

test "packets are given once each, as in their headings and in the notebook's order" {
  document = "# Packet: **Zeta** [pot]\n{reminder}\n# Packet: M\n{packet}{reminder}\n"
  expect tick_off(document, ["a", "M", "ZETA", "A"]).packets == ["Zeta", "A"]
}

test "a name matches just when it would in \"Sown from\"" {
  (name, is_match) = each(
    ("para toño", true),
    (" PARA TON\u{303}O ", true),
    ("**Para Toño**", true),
    ("_Para Toño_ <!-- tin -->", true),
    ("Para Tono", false),
    ("Para  Toño", false),
    ("Para", false),
    ("Para Toño [founder]", false),
    ("", false),
  )
  document = "# Packet: Para Toño [founder]\nVariety: ?\n{reminder}\n"
  sown = "{document}# Plant: Luz\nSown from: {name}\n"
  if is_match {
    expect relabel.run(sown).changes.size == 2
    expect tick_off(document, [name]).packets == ["Para Toño"]
  } else {
    expect relabel.run(sown) fails _
    expect tick_off(document, [name]) fails WrongNames { names: [name] }
  }
}

test "each wrong name is reported once, even if a plant has it" {
  expect tick_off("{packet}# Plant: Rosa\nVariety: ?", ["Z", "A", "Rosa", "z"]) fails WrongNames {
    names: ["Z", "Rosa"],
  }
}

test "a deleted line leaves no blank line, and the line endings stay as they were" {
  line = each(
    "{reminder}",
    "  * {reminder} ",
    reminder.replace("Rewrite packet:", "**rewrite PACKET:**"),
  )
  below = each("", "\n", "\n\n", "\nHot", "\n\nHot\n")
  newline = each("\n", "\r\n")
  above = "\u{FEFF}# Packet: A\nVariety: Pequín"
  expect tick_off("{above}\n{line}{below}".replace("\n", newline), ["A"]).document
    == "{above}{below}".replace("\n", newline)
}

test "what only looks like a reminder stays" {
  lookalike = each(
    "> {reminder}",
    "```\n{reminder}\n```",
    "<!--\n{reminder}\n-->",
    "- [x] {reminder}",
    "## To do\n{reminder}",
  )
  ticked = tick_off(packet + lookalike, ["A"])
  expect ticked.document == packet + lookalike and ticked.packets.is_empty()
}

fn rekeyed(document: Str) -> Text { document.replace("Rewrite packet", "Earlier reminder") }

test "a line that I've written on stays as a note, and its packet is ticked off" {
  line = each(
    "{reminder} Ask Toño for an envelope.",
    "- {reminder} <!-- blue tin -->",
    "{reminder} <!-- blue\n\ntin -->",
    "  * **Rewrite packet:** the ink has faded",
    "Rewrite packet: <!-- soon -->",
    reminder.replace("it said", "the big one said"),
    reminder.replace("Serrano", "Serrano (in pencil)"),
    reminder.replace("founder", "founder, I think"),
    reminder.replace("Serrano", `Serrano". The tin says "hot`),
  )
  ticked = tick_off("{packet}{line}\n", ["A"])
  expect ticked.document == rekeyed("{packet}{line}\n") and ticked.packets == ["A"]

  after = relabel.run(ticked.document)
  expect after.rewrites.is_empty() and after.warnings.is_empty()
}

test "a blank reminder is deleted" {
  expect tick_off("{packet}- Rewrite packet: \n", ["A"]).document == packet
}

test "whatever a reminder quotes, the line that the command wrote is deleted" {
  (label, shares) = each(
    (" [F1 first cross]", ""),
    ("", "all Serrano"),
    (" [F1 first cross]", "1/2 Scotch Bonnet, 1/2 unknown"),
    (" [founder]", `all Ají "Limón", tall; hot`),
    (" [founder]", "all Habanero (red)"),
    (" [founder]", "all Poblano x Habanero"),
    ("", `ask Luz; she said "no".`),
  )
  founder = "# Plant: B\nVariety: Ají \"Limón\", tall; hot\n"
  reminded =
    relabel.run("{founder}# Packet: A{label}\nVariety: Poblano\nExpected ancestry: {shares}")
  (above, line) = reminded.document.cut_text("\nRewrite packet:")
  expect line is not none and tick_off(reminded.document, ["A"]).document == above
}

test "a note that's indented under a reminder stays under that line" {
  below = each("  - in the blue tin\n", "\n\tin the blue tin", "  ```\npH\n```\n")
  document = "{packet}- {reminder}\n{below}"
  expect tick_off(document, ["A"]).document == rekeyed(document)
}

test "a note beside a reminder doesn't hold it there" {
  expect tick_off("{packet}  - {reminder}\n  - Hot\n", ["A"]).document == "{packet}  - Hot\n"
}

test "ticking off undoes no heading, which would bring another section's records in" {
  lines = each("- Hot\n{reminder}\n", "{reminder}\n  ---\n")
  document = "{packet}{lines}\n  Next year\n---\nProtected flower: yes\n"
  ticked = tick_off(document, ["A"])
  expect ticked.document == rekeyed(document) and relabel.run(ticked.document).warnings.size == 1
}

test "ticking off makes no heading, which would hide the records below it" {
  (before, after): (Text, Text) = each(
    ("Hot\n{reminder}\n", "Hot\n- {rekeyed(reminder)}\n"),
    ("Hot\n* {reminder}\n", "Hot\n* {rekeyed(reminder)}\n"),
    ("{reminder} Soon.\n", "- {rekeyed(reminder)} Soon.\n"),
    ("\n {reminder} Soon.\n", "\n - {rekeyed(reminder)} Soon.\n"),
    ("{reminder}\n", ""),
    ("Hot\n{reminder}\n\n", "Hot\n\n"),
    ("- Hot\n{reminder}\n", "- Hot\n"),
    ("```\n```\n{reminder}\n", "```\n```\n"),
    ("Earlier ancestry: ?\n{reminder}\n", "Earlier ancestry: ?\n"),
  )
  above = "# Plant: B\nVariety: ?\n# Packet: A\nMother: B\n"
  below = "{each("---", "==")}\nFather: self\n"
  newline = each("\n", "\r\n")
  ticked = tick_off("{above}{before}{below}".replace("\n", newline), ["A"])
  expect ticked.document == "{above}{after}{below}".replace("\n", newline)
  expect relabel.run(ticked.document).changes[1].after == "S1 self-pollinated; all unknown"
}
