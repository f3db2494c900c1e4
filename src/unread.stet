// Finds the lines of an entry that aren't read, though they may have been meant as records. Above
// all, a father who's passed over could make crossed seed self-pollinated.
import unicode
import ./entries { Entry, Record, Topic }
import ./markdown/blocks { standing_text }
import ./markdown/fields { field_on }
import ./markdown/headings { heading_title }
import ./markdown/lines { Line }
import ./own_lines { Reminder }
import ./problem { Problem }
import ./remarks { has_only_shares }
import ./varieties { Varieties }

// A line may be both a near miss and suspect, as "1. Father: Verde" is.
pub data UnreadLine {
  number: Int,
  near_miss: Topic?,  // the record that it would be, but for the marks around its key
  is_suspect: Bool,   // whether it may name the father of an entry that has only a mother
}

pub const father_advice = `Add "Father:" with a name, "self" or "unknown"`

// A line that's both gets the warning for a near miss, which says more exactly what's wrong.
pub fn UnreadLine.warning(self) -> Problem {
  message = match @near_miss {
    some(topic) => "\"{topic.title}:\" is only read at the start of a line, or after \"- \""
    none => "this line may name a father, but isn't read. {father_advice}"
  }

  Problem { line: @number, message }
}

// In an entry that states no father, returns the line where the grower most likely meant to. That's
// his blank record, or else his near miss, or else a suspect line.
pub fn likeliest_father_line(entry: Entry, lines: [UnreadLine]) -> Int? {
  entry.record(:father)?.line.number
    else lines.first_where(line => line.near_miss is some(:father))?.number
    else lines.first_where(line => line.is_suspect)?.number
}

// Returns an entry's unread lines in order, and each just once.
pub fn find(entry: Entry, varieties: Varieties) -> List<UnreadLine> {
  lacks_father = entry.stated(:mother) is not none and entry.stated(:father) is none
  var found = List<UnreadLine>()
  for line in entry.body {
    if not line.text.has(':') { continue }  // Both kinds need one.

    record = entry.records.first_where(known => known.line.number == line.number)
    if record is none and near_miss_on(line) is some(topic) {
      found.push(UnreadLine { number: line.number, near_miss: topic, is_suspect: false })
    }

    if lacks_father and mentions_father(line) and may_hold_note(record, varieties) {
      mark_suspects(edit found, line)
    }
  }

  // A line that's underlined or in a list may not have been meant as a heading.
  if lacks_father and entry.ending.first() is some(line) and heading_title(line) is none {
    mark_suspects(edit found, line)
  }

  found
}

fn near_miss_on(line: Line) -> Topic? {
  if line.kind is not :prose { return none }
  field = try field_on(line)
  Topic.titled(field.bare_key())
}

// This quick test spares most lines the slower ones.
fn mentions_father(line: Line) -> Bool { line.text.lower_ascii().contains("father") }

// A remark on the shares or on a reminder is a note too. It may move to a line of its own, and the
// run after that has to come out the same.
fn may_hold_note(on_line: read Record?, varieties: Varieties) -> Bool {
  record = on_line else return true
  record.topic is :reminder
    or (record.topic is :ancestry and not has_only_shares(record.field.value, varieties))
}

// The rule is simple, and the grower settles a false alarm with a "Father" record.
fn mark_suspects(edit found: List<UnreadLine>, line: Line) {
  own_words = without_quoted_father(line.text)
  for at, text in standing_text(Line { ..line, text: own_words }) {
    if not has_father_before_colon(text) { continue }

    number = line.number + at
    if edit found.last() is some(last) and last.number == number {
      last.is_suspect = true
    } else {
      found.push(UnreadLine { number, near_miss: none, is_suspect: true })
    }
  }
}

// What a reminder quotes, such as "unknown father", is the command's writing.
fn without_quoted_father(text: Str) -> Text {
  reminder = Reminder.find_in(text) else return text
  quoted = reminder.quoted.lower_ascii().replace("father", " ")
  Reminder { ..reminder, quoted }.text()
}

fn has_father_before_colon(text: Str) -> Bool {
  (before, some(_)) = text.cut_last(':') else return false
  words = unicode.split_where(before, char => not unicode.is_letter(char))
  words.any(word => word.equals_no_case_ascii("father"))
}
