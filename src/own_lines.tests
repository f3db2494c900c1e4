import ./expected { reminder_of }

test "a reminder is taken apart as it was put together, whatever it quotes" (words: Text) {
  quoted: Text = each(words, reminder_of(words))
  line = "- {reminder_of(quoted)} Soon."
  parts = Reminder { before: "- Rewrite packet: ", quoted, after: " Soon." }
  expect Reminder.find_in(line) == parts and parts.text() == line
}

test "one quotation mark doesn't both open and close a reminder" {
  expect Reminder.find_in(reminder_of("").replace(`""`, `"`)) is none
}

test shares_in {
  "founder; all Poblano" => "all Poblano"
  "founder"              => none
  "ask Luz; or Ana"      => "ask Luz; or Ana"
}

test "a new key keeps the marks around the old one" {
  expect Earlier.reminder.rekey("  * **REWRITE packet:** soon") == "  * **Earlier reminder:** soon"
  expect Earlier.ancestry.rekey("_Expected ancestry_ : ") == "_Earlier ancestry_ : "
}
