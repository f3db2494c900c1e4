// Finds the notes that may name a father who isn't read, so that crossed seed isn't taken for
// self-pollinated. The rule is simple, and the grower settles a false alarm with a "Father" record.
import unicode
import ./entries { Entry }
import ./markdown/blocks { standing_text }
import ./markdown/headings { heading_title }
import ./markdown/lines { Line }
import ./own_lines { Reminder }
import ./remarks { Varieties }

// Returns the numbers of the suspect lines. Only an entry with a mother and no father has any.
pub fn find(entry: Entry, varieties: Varieties) -> List<Int> {
  if entry.stated(:mother) is none or entry.stated(:father) is not none { return [] }

  var found = List<Int>()
  for line in entry.body {
    numbers = suspects_in(line)
    if not numbers.is_empty() and is_note(line, entry, varieties) { found.append(numbers) }
  }

  // A line that's underlined or in a list may not have been meant as a heading.
  if entry.ending.first() is some(line) and heading_title(line) is none {
    found.append(suspects_in(line))
  }

  found
}

// A remark on the shares or on a reminder is a note too. It may move to a line of its own, and the
// run after that has to come out the same.
fn is_note(line: Line, entry: Entry, varieties: Varieties) -> Bool {
  record = entry.records.first_where(found => found.line.number == line.number) else return true
  record.topic is :reminder
    or (record.topic is :ancestry and not varieties.has_only_shares(record.field.value))
}

fn suspects_in(line: Line) -> List<Int> {
  var found = List<Int>()
  if not line.text.lower_ascii().contains("father") { return found }

  own_words = without_quoted_father(line.text)
  for at, text in standing_text(Line { ..line, text: own_words }) {
    if has_father_before_colon(text) { found.push(line.number + at) }
  }

  found
}

// What a reminder quotes, such as "unknown father", is the command's writing.
fn without_quoted_father(text: Str) -> Text {
  reminder = Reminder.find_in(text) else return text
  quoted = reminder.quoted.lower_ascii().replace("father", " ")
  Reminder { ..reminder, quoted }.text()
}

fn has_father_before_colon(text: Str) -> Bool {
  (before, some(_)) = text.cut_last(':') else return false
  words = unicode.split_where(before, char => not unicode.is_letter(char))
  words.any(word => word.equals_no_case_ascii("father"))
}
