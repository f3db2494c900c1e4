// The command's own lines: how a reminder is worded and taken apart, and what becomes of a line of
// the command's once the grower has written on it.
import ./entries { Topic }
import ./label

const caption_separator = "; "

// A label and its shares on one line, as they'd go on a packet. An old caption may lack either.
pub fn caption(parts: [Str]) -> Text { parts.join(caption_separator) }

// Returns what a caption has besides its label.
pub fn shares_in(said: Str) -> Str? {
  (first, rest) = said.cut_text(caption_separator)
  if label.is_label(first) { rest } else { said }
}

const reminder_opening = `it said "`
const reminder_closing = `". Delete this line when done.`

// The caption that a reminder quotes, and the text on either side of the command's words.
pub data Reminder { before: Str = "", quoted: Str, after: Str = "" }

pub fn Reminder.text(self) -> Text {
  "{@before}{reminder_opening}{@quoted}{reminder_closing}{@after}"
}

// Undoes `text`. It takes the widest quotation, since the caption may have quotation marks too.
pub fn Reminder.find_in(text: Str) -> Reminder? {
  (before, some(opened)) = text.cut_text(reminder_opening) else return none
  (quoted, some(after)) = opened.cut_last_text(reminder_closing) else return none
  Reminder { before, quoted, after }
}

// The key that a line gets when the command has finished with it, but can't delete it. Such a line
// is the grower's note, and no record. It's still recognized, so that a divider doesn't make it a
// heading, and so that a reminder can go if the remark that it quotes is kept here.
pub table Earlier | was: Topic | title: Str {
  ancestry        | :ancestry  | "Earlier ancestry"
  reminder        | :reminder  | "Earlier reminder"
}

pub fn Earlier.titled(key: Str) -> Earlier? {
  Earlier.all.first_where(earlier => earlier.title.equals_no_case_ascii(key))
}

// Puts this key in place of the old one, in a record's line or the start of it.
pub fn Earlier.rekey(self, line: Str) -> Text {
  key_at = line.bytes.find_where(byte => byte.is_letter()) else panic("a record has a key")
  "{line[..key_at]}{@title}{line[key_at + @was.title.size..]}"
}
