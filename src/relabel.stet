// Writes every entry's label and shares into a notebook.
import text_search
import ./captions { Caption }
import ./entries { Entry, Record, Subject, Topic }
import ./label
import ./markdown/asides { has_comment_mark }
import ./markdown/blocks { has_open_comment }
import ./markdown/brackets { bracketed, has_brackets_touching }
import ./markdown/edits { Edit, apply, fit, line_ending, with_edits }
import ./markdown/lines { Line, Span }
import ./notebook
import ./own_lines { Earlier, Reminder, caption }
import ./problem { Problem }
import ./remarks { differ_only_in_marks, has_only_shares }
import ./varieties { Varieties }

// An entry's label and shares, before and after. A new entry has nothing before.
pub data Change { subject: Subject, name: Text, before: Text?, after: Text }

// A paper packet that's out of date, and what it should say.
pub data Rewrite { packet: Text, caption: Text }

pub data Outcome {
  document: Text,
  changes: List<Change>,
  rewrites: List<Rewrite>,
  ticked_off: List<Text> = [],
  warnings: List<Problem>,
  edits: ProofOnly<List<Edit>>,
}

// Fails with the first Problem in the notebook.
pub fn run(document: Str) -> Outcome {
  // The new notebook is the old one, apart from the edits.
  claim if succeeds {
    fit(document, result.edits) and result.document == with_edits(document, result.edits)
  }

  // No edit takes away anything but an old label or old shares, though a remark may move.
  claim if succeeds {
    notebook.parse(document) returns book and every change in result.edits {
      keeps_notes(change, document, book.varieties)
        or any entry in book.entries { moves_remark(change, entry, document) }
    }
  }

  // Each entry gets its own label and its own shares.
  claim if succeeds {
    notebook.parse(document) returns book
      and captions.for_entries(book) returns own
      and every position, entry in book.entries {
        captions.is_label_of(own[position].label, position, book)
          and captions.are_shares_of(own[position].shares, position, book)
          and write_caption(result.edits, entry, own[position])
      }
  }

  // No heading has a second label, which would be left stale, or one that touches other brackets.
  claim if succeeds {
    notebook.parse(document) returns book
      and every entry in book.entries { has_clear_label(entry.heading) }
  }

  // A packet that's out of date is listed, and has a reminder that keeps it so.
  claim if succeeds {
    notebook.parse(document) returns book
      and captions.for_entries(book) returns own
      and every position, entry in book.entries {
        is_listed_if_due(entry, own[position], book.varieties, result.rewrites, result.edits)
      }
  }

  book = notebook.parse(document)
  fresh = captions.for_entries(book)
  varieties = book.varieties
  newline = line_ending(document)

  var edits = List<Edit>(), changes = List<Change>(), rewrites = List<Rewrite>()
  for position, entry in book.entries {
    invariant every change in edits {
      keeps_notes(change, document, varieties)
        or any owner in book.entries { moves_remark(change, owner, document) }
    }

    invariant every done in 0..position { write_caption(edits, book.entries[done], fresh[done]) }
    invariant every done in 0..position {
      is_listed_if_due(book.entries[done], fresh[done], varieties, rewrites, edits)
    }

    refuse_unclear_label(entry)
    Caption { label: generation, shares } = fresh[position]
    edits.push(label_edit(entry.heading, generation))
    edits.push(shares_edit(document, entry, shares, varieties, newline))

    before = written_caption(entry)
    after = caption([generation, shares])
    if before != after {
      changes.push(Change { subject: entry.subject, name: entry.name, before, after })
    }

    if entry.subject is :packet {
      if entry.record(:reminder) is not none {
        rewrites.push(Rewrite { packet: entry.name, caption: after })
      } else if before is some(outdated)
          and is_worth_rewriting(entry, outdated, fresh[position], varieties) {
        rewrites.push(Rewrite { packet: entry.name, caption: after })
        edits.push(reminder_edit(entry, outdated, newline))
      }
    }
  }

  Outcome {
    document: apply(document, edits),
    changes,
    rewrites,
    warnings: book.warnings(),
    edits: proof_only(edits),
  }
}

// What counts as a label, or as only shares, is tested and not proved.
spec fn keeps_notes(change: Edit, document: Str, varieties: Varieties) -> Bool {
  change.start == change.end or any removed: Text {
    appears_at(document, removed, change.start)
      and change.end == change.start + removed.size
      and (removed == change.text or label.is_label(removed) or has_only_shares(removed, varieties))
  }
}

spec fn takes_only_label(change: Edit, document: Str) -> Bool {
  change.start == change.end or any removed: Text {
    appears_at(document, removed, change.start)
      and change.end == change.start + removed.size
      and (removed == change.text or label.is_label(removed))
  }
}

// The edit writes back both the notes under the entry's shares, and then what was on that line.
spec fn moves_remark(change: Edit, entry: Entry, document: [u8]) -> Bool {
  record = entry.record(:ancestry) else return false
  line_end = record.line.start + record.line.text.size
  change.start == record.field.value_start
    and change.end == entry.end_of_notes(record)
    and 0 <= change.start <= line_end <= change.end <= document.size
    and change.text.ends_with(document[change.start..line_end])
    and any at in 0..=change.text.size - (change.end - change.start) {
      appears_at(change.text, document[line_end..change.end], at)
    }
}

spec fn write_caption(edits: [Edit], entry: Entry, own: Caption) -> Bool {
  (any change in edits { writes_label(change, entry.heading, own.label) })
    and any change in edits { writes_shares(change, entry, own.shares) }
}

spec fn has_clear_label(heading: Line) -> Bool {
  every span in bracketed(heading) {
    if label.is_label(span.text) {
      find_label(heading) == span and not has_brackets_touching(heading, span)
    }
  }
}

// The label takes the old one's place, or else goes at the end of the heading.
spec fn writes_label(change: Edit, heading: Line, generation: Str) -> Bool {
  if find_label(heading) is some(found) {
    change.start == found.start
      and change.end == found.start + found.text.size
      and change.text == generation
  } else {
    change.start == change.end == heading.start + heading.text.trim_end().size
      and change.text == " [".bytes + generation + "]"
  }
}

// The shares start the value of the entry's line of shares, or else of a new one after a record.
spec fn writes_shares(change: Edit, entry: Entry, shares: Str) -> Bool {
  record = entry.record(:ancestry)
    else return entry.records.last() is some(last)
      and change.start == entry.end_of_notes(last)
      and change.text.ends_with("Expected ancestry: ".bytes + shares)

  field = record.field
  if field.value.size == 0 {
    return change.start == field.after_key and change.text == " ".bytes + shares
  }

  change.start == field.value_start
    and if change.text == shares {
      change.end == change.start + field.value.size
    } else {
      change.text.starts_with(shares) and change.text.bytes[shares.size..].has('\n')
    }
}

spec fn is_listed_if_due(
  entry: Entry,
  own: Caption,
  varieties: Varieties,
  rewrites: [Rewrite],
  edits: [Edit],
) -> Bool {
  if entry.subject is :plant { return true }

  now = caption([own.label, own.shares])
  is_listed = any rewrite in rewrites { rewrite.packet == entry.name and rewrite.caption == now }
  if entry.record(:reminder) is not none { return is_listed }

  before = written_caption(entry) else return true
  text_search.fold(before) == text_search.fold(now)
    or has_only_new_marks(entry, own, varieties)
    or (is_listed and any change in edits { writes_reminder(change, entry, before) })
}

spec fn writes_reminder(change: Edit, packet: Entry, outdated: Str) -> Bool {
  (any record in packet.records { change.start == packet.end_of_notes(record) })
    and change.text.ends_with(
      "Rewrite packet: it said \"".bytes + outdated + "\". Delete this line when done."
    )
}

// A change to a variety's capitals, accents or marks isn't worth a new packet.
fn is_worth_rewriting(packet: Entry, said: Str, own: Caption, varieties: Varieties) -> Bool {
  now = caption([own.label, own.shares])
  said != now
    and text_search.fold(said) != text_search.fold(now)
    and not has_only_new_marks(packet, own, varieties)
}

// Whether the label is the same, and the shares differ by stars, underscores or unseen characters.
fn has_only_new_marks(entry: Entry, own: Caption, varieties: Varieties) -> Bool {
  find_label(entry.heading)?.text == own.label
    and entry.stated(:ancestry) is some(record)
    and differ_only_in_marks(record.field.value, own.shares, varieties)
}

fn written_caption(entry: Entry) -> Text? {
  var parts = List<Str>()
  if find_label(entry.heading) is some(found) { parts.push(found.text) }
  if entry.stated(:ancestry) is some(record) { parts.push(record.field.value) }
  if parts.is_empty() { none } else { caption(parts) }
}

fn find_label(heading: Line) -> Span? {
  bracketed(heading).first_where(span => label.is_label(span.text))
}

// A label that touches other brackets may be part of a link, and of two, one may be a note.
fn refuse_unclear_label(entry: Entry) {
  claim if succeeds { has_clear_label(entry.heading) }

  first = find_label(entry.heading) else return
  quoted = "the label \"[{first.text}]\""
  for other in bracketed(entry.heading) {
    if other != first and label.is_label(other.text) {
      fail entry.problem(
        "this heading has {quoted}, and also \"[{other.text}]\". Delete all but one label"
      )
    }
  }

  if has_brackets_touching(entry.heading, first) {
    fail entry.problem("{quoted} touches other square brackets. Put a space between them")
  }
}

fn label_edit(heading: Line, generation: Str) -> Edit {
  claim writes_label(result, heading, generation)
  claim every document: Text {
    if heading.is_in(document) { takes_only_label(result, document) }
  }

  if find_label(heading) is some(found) {
    return Edit { start: found.start, end: found.start + found.text.size, text: generation }
  }

  Edit.insertion(heading.start + heading.text.trim_end().size, " [{generation}]")
}

fn shares_edit(
  document: Str,
  entry: Entry,
  shares: Str,
  varieties: Varieties,
  newline: Str,
) -> Edit {
  claim if succeeds and newline.has('\n') { writes_shares(result, entry, shares) }
  claim if succeeds and entry.is_in(document) {
    keeps_notes(result, document, varieties) or moves_remark(result, entry, document)
  }

  record = entry.record(:ancestry) else return new_record(entry, :ancestry, shares, newline)
  field = record.field
  if field.value.is_empty() { return Edit.insertion(field.after_key, " {shares}") }
  if field.value == shares or has_only_shares(field.value, varieties) {
    return Edit {
      start: field.value_start,
      end: field.value_start + field.value.size,
      text: shares,
    }
  }

  // A remark moves to a new line with the old shares, since it may not be true of the new ones.
  end = entry.end_of_notes(record)
  remark = document[field.value_start..record.line.end()]
  notes = document[record.line.end()..end]
  if has_comment_mark(remark) and has_comment_mark(notes) { refuse_open_comment(entry) }

  (closing, opening) = marks_around_remark(record)
  text = "{shares}{closing}{notes}{newline}{opening}{remark}"
  prove appears_at(text, notes, shares.size + closing.size)
  Edit { start: field.value_start, end, text }
}

// Once marks have changed places, a "<!--" that was just text could comment out a record.
fn refuse_open_comment(entry: Entry) {
  line = entry.body.first_where(found => has_open_comment(found)) else return
  message =
    `this "<!--" is never closed. Close or delete it, so that a remark on the shares can move`
  fail Problem { line: line.number, message }
}

// Returns what ends the line of shares, and what starts one in the same style for what was on it.
fn marks_around_remark(record: Record) -> (Str, Text) {
  (line, value_at) = (record.line.text, record.field.value_start - record.line.start)

  // The marks around the value are copied, but not a comment.
  closing = line[value_at + record.field.value.size..].cut('<').0
  (closing, Earlier.ancestry.rekey(line[..value_at].cut('<').0))
}

// The reminder is saved along with the new label, so it outlasts a report that nobody read.
fn reminder_edit(packet: Entry, outdated: Str, newline: Str) -> Edit {
  claim result.start == result.end and writes_reminder(result, packet, outdated)

  new_record(packet, :reminder, Reminder { quoted: outdated }.text(), newline)
}

// Adds a line below the entry's shares, or else below its last record, and past that one's notes.
// It has the same bullet and indent.
fn new_record(entry: Entry, topic: Topic, value: Str, newline: Str) -> Edit {
  last = entry.records.last() else panic("an entry with no records has no origin")
  above = entry.record(:ancestry) else last
  Edit.insertion(entry.end_of_notes(above), "{newline}{above.field.bullet}{topic.title}: {value}")
}
