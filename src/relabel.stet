// Writes every entry's label and shares into a notebook.
import text_search
import ./captions
import ./label
import ./markdown { Edit, Line, Span }
import ./notebook { Entry, Record, Subject, Topic }
import ./problem { Problem }
import ./remarks { Varieties }

// An entry's label and shares, before and after. A new entry has nothing before.
pub data Change { subject: Subject, name: Text, before: Text?, after: Text }

// A paper packet that's out of date, and what it should say.
pub data Rewrite { packet: Text, caption: Text }

pub data Outcome {
  document: Text,
  changes: List<Change>,
  rewrites: List<Rewrite>,
  warnings: List<Problem>,
}

// Fails with the first Problem in the notebook.
pub fn run(document: Str) -> Outcome {
  book = notebook.parse(document)
  fresh = captions.for_entries(book.entries)
  varieties = Varieties(book.entries)
  newline = markdown.line_ending(document)

  var edits = List<Edit>(), changes = List<Change>(), rewrites = List<Rewrite>()
  for position, entry in book.entries {
    generation = fresh[position].label
    shares = fresh[position].shares
    edits.push(label_edit(entry.heading, generation))
    edits.push(shares_edit(entry, shares, varieties, newline))

    before = written_caption(entry)
    after = caption([generation, shares])
    if before != after {
      changes.push(Change { subject: entry.subject, name: entry.name, before, after })
    }

    if entry.subject is :packet {
      if entry.record(:reminder) is not none {
        rewrites.push(Rewrite { packet: entry.name, caption: after })
      } else if before is some(outdated) and is_worth_rewriting(outdated, after) {
        rewrites.push(Rewrite { packet: entry.name, caption: after })
        edits.push(reminder_edit(entry, outdated, newline))
      }
    }
  }

  Outcome {
    document: markdown.apply(document, edits),
    changes,
    rewrites,
    warnings: book.warnings(),
  }
}

// A label and its shares on one line, as they'd go on a packet.
fn caption(parts: [Str]) -> Text { parts.join("; ") }

// A change to a variety's capitals or accents isn't worth a new packet.
fn is_worth_rewriting(before: Str, after: Str) -> Bool {
  text_search.fold(before) != text_search.fold(after)
}

fn written_caption(entry: Entry) -> Text? {
  var parts = List<Str>()
  if find_label(entry.heading) is some(found) { parts.push(found.text) }
  if entry.stated(:ancestry) is some(record) { parts.push(record.field.value) }
  if parts.is_empty() { none } else { caption(parts) }
}

fn find_label(heading: Line) -> Span? {
  heading.bracketed().first_where(span => label.is_label(span.text))
}

fn label_edit(heading: Line, generation: Str) -> Edit {
  if find_label(heading) is some(found) {
    return Edit { start: found.start, end: found.start + found.text.size, text: generation }
  }

  Edit.insertion(heading.start + heading.text.trim_end().size, " [{generation}]")
}

fn shares_edit(entry: Entry, shares: Str, varieties: Varieties, newline: Str) -> Edit {
  record = entry.record(:ancestry) else return new_record(entry, :ancestry, shares, newline)
  field = record.field
  if field.value.is_empty() { return Edit.insertion(field.after_key, " {shares}") }
  if field.value == shares or varieties.has_only_shares(field.value) {
    Edit { start: field.value_start, end: field.value_start + field.value.size, text: shares }
  } else {
    Edit.insertion(field.value_start, "{shares}{break_before_remark(record, newline)}")
  }
}

// Ends the line of shares, and starts one in the same style for what was on it. A remark stays
// with the old shares, since it may not be true of the new ones.
fn break_before_remark(record: Record, newline: Str) -> Text {
  (line, value_at) = (record.line.text, record.field.value_start - record.line.start)
  key_at = line.bytes.find_where(byte => byte.is_letter()) else panic("a record has a key")
  closing = line[value_at + record.field.value.size..]
  after_key = line[key_at + record.topic.title.size..value_at]
  "{closing}{newline}{line[..key_at]}Earlier ancestry{after_key}"
}

// The reminder is saved along with the new label, so it outlasts a report that nobody read.
fn reminder_edit(packet: Entry, outdated: Str, newline: Str) -> Edit {
  new_record(packet, :reminder, "it said \"{outdated}\". Delete this line when done.", newline)
}

// Adds a line below the entry's shares, or else below its last record, with the same bullet.
fn new_record(entry: Entry, topic: Topic, value: Str, newline: Str) -> Edit {
  last = entry.records.last() else panic("an entry with no records has no origin")
  above = entry.record(:ancestry) else last
  Edit.insertion(above.line.end(), "{newline}{above.field.bullet}{topic.title}: {value}")
}
