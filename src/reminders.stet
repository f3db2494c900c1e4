// Ticks off the packets that the grower has rewritten, by deleting their reminders.
import unicode
import ./entries { Entry, Record }
import ./markdown/asides { has_comment_mark }
import ./markdown/edits { Edit, apply, deletion, fit, is_deleted_by, with_edits }
import ./markdown/fields { field_on, unpadded }
import ./markdown/lines { Line }
import ./notebook { would_end_elsewhere }
import ./own_lines { Earlier, Reminder }
import ./relabel { Outcome }
import ./remarks { has_only_past_shares }
import ./varieties { Varieties }

// The notebook without some reminders, and the names of the packets that had them.
data Ticked { document: Text, packets: List<Text>, edits: ProofOnly<List<Edit>> }

// Names that no packet has, as the grower gave them.
pub data WrongNames { names: List<Text> }

// Relabels a notebook as if the grower had first deleted the named packets' reminders. So a packet
// whose label changes now, after it was rewritten, gets a new one.
pub fn tick_off_and_relabel(document: Str, done: [Text]) -> Outcome {
  // With no names, it's an ordinary run.
  claim if succeeds and done.is_empty() {
    relabel.run(document) returns ordinary
      and result.document == ordinary.document
      and result.changes == ordinary.changes
      and result.rewrites == ordinary.rewrites
      and result.warnings == ordinary.warnings
      and result.ticked_off.is_empty()
  }

  // With names, it's an ordinary run on the notebook that ticking them off leaves.
  claim if succeeds and not done.is_empty() {
    tick_off(document, done) returns ticked
      and relabel.run(ticked.document) returns ordinary
      and result.document == ordinary.document
      and result.changes == ordinary.changes
      and result.rewrites == ordinary.rewrites
      and result.ticked_off == ticked.packets
  }

  if done.is_empty() { return relabel.run(document) }

  // A mistake comes before a wrong name. It and the warnings have the grower's line numbers.
  warnings = relabel.run(document).warnings
  ticked = tick_off(document, done)
  Outcome { ..relabel.run(ticked.document), ticked_off: ticked.packets, warnings }
}

fn tick_off(document: Str, done: [Text]) -> Ticked {
  // A wrong name stops it.
  claim if succeeds {
    notebook.parse(document) returns book and every name in done {
      any entry in book.entries { is_packet_named(entry, name) }
    }
  }

  // Nothing changes but the reminders of packets that were named.
  claim if succeeds {
    notebook.parse(document) returns book
      and fit(document, result.edits)
      and result.document == with_edits(document, result.edits)
      and every change in result.edits {
        any entry in book.entries { is_due(entry, done) and ticks_off(change, entry, document) }
      }
  }

  // Each of those is ticked off, and just those are reported.
  claim if succeeds {
    notebook.parse(document) returns book
      and (every name in result.packets {
        any entry in book.entries { is_due(entry, done) and entry.name == name }
      })
      and every entry in book.entries {
        if is_due(entry, done) { is_ticked_off(entry, result.packets, result.edits, document) }
      }
  }

  book = notebook.parse(document)
  refuse_wrong_names(done, book.entries)

  keys = Set.of(done.map(name => given_key(name)))
  var edits = List<Edit>(), packets = List<Text>()
  for position, entry in book.entries {
    invariant every change in edits {
      any owner in book.entries { is_due(owner, done) and ticks_off(change, owner, document) }
    }

    invariant every name in packets {
      any owner in book.entries { is_due(owner, done) and owner.name == name }
    }

    invariant every at in 0..position {
      if is_due(book.entries[at], done) {
        is_ticked_off(book.entries[at], packets, edits, document)
      }
    }

    if entry.subject is :plant or not keys.has(unicode.name_key(entry.name)) { continue }
    reminder = entry.record(:reminder) else continue
    if is_holding_notes(entry, reminder) or has_own_words(entry, reminder, book.varieties) {
      edits.push(rekeying(entry, reminder))
    } else {
      edits.push(deletion(reminder.line, document))
    }

    packets.push(entry.name)
  }

  Ticked { document: apply(document, edits), packets, edits: proof_only(edits) }
}

spec fn is_packet_named(entry: Entry, name: Str) -> Bool {
  entry.subject is :packet and unicode.name_key(entry.name) == unicode.name_key(unpadded(name))
}

spec fn is_due(entry: Entry, done: [Text]) -> Bool {
  entry.record(:reminder) is not none and any name in done { is_packet_named(entry, name) }
}

spec fn is_ticked_off(packet: Entry, reported: [Text], edits: [Edit], document: Str) -> Bool {
  (any name in reported { name == packet.name })
    and any change in edits { ticks_off(change, packet, document) }
}

// A reminder is deleted only if no note is under it, and none is before or after the command's
// words. Otherwise it keeps all that follows its key.
spec fn ticks_off(change: Edit, packet: Entry, document: Str) -> Bool {
  reminder = packet.record(:reminder) else return false
  line = reminder.line
  if not is_deleted_by(line, change, document) { return keeps_all_after_key(change, line) }
  packet.end_of_notes(reminder) == line.start + line.text.size
    and has_nothing_around_words(reminder)
}

spec fn has_nothing_around_words(reminder: Record) -> Bool {
  value = reminder.field.value
  not reminder.line.text.contains("<!--")
    and (value.size == 0
      or (value.starts_with(`it said "`) and value.ends_with(`". Delete this line when done.`)))
}

spec fn keeps_all_after_key(change: Edit, line: Line) -> Bool {
  key_at = line.text.bytes.find_where(byte => byte.is_letter()) else return false
  after_key = key_at + "Rewrite packet".size
  change.start == line.start
    and change.end == line.start + line.text.size
    and after_key <= line.text.size
    and change.text.ends_with("Earlier reminder".bytes + line.text.bytes[after_key..])
}

// A name is trimmed and matched just as the value of "Sown from" is.
fn given_key(name: Str) -> Text { unicode.name_key(unpadded(name)) }

fn refuse_wrong_names(done: [Text], entries: [Entry]) {
  claim succeeds == every name in done {
    any entry in entries { is_packet_named(entry, name) }
  }

  var keys = Set<Text>()
  for position, entry in entries {
    invariant every key in keys {
      any packet in entries {
        packet.subject is :packet and unicode.name_key(packet.name) == key
      }
    }

    invariant every at in 0..position {
      if entries[at].subject is :packet { keys.has(unicode.name_key(entries[at].name)) }
    }

    if entry.subject is :packet { keys.add(unicode.name_key(entry.name)) }
  }

  if done.all(name => keys.has(given_key(name))) { return }

  // Adding its key keeps a wrong name that's given twice from being reported twice.
  fail WrongNames { names: done.filter(name => keys.add(given_key(name))) }
}

// Whether deleting the line would put a note under another line, or change what's a heading.
fn is_holding_notes(packet: Entry, reminder: Record) -> Bool {
  packet.end_of_notes(reminder) != reminder.line.end() or would_end_elsewhere(packet, reminder, [])
}

// Whether the line may have something that the grower wrote, and that's nowhere else.
fn has_own_words(packet: Entry, reminder: Record, varieties: Varieties) -> Bool {
  claim result or has_nothing_around_words(reminder)

  if has_comment_mark(reminder.line.text) { return true }
  if reminder.field.value.is_empty() { return false }

  words = Reminder.find_in(reminder.field.value) else return true
  if not words.before.is_empty() or not words.after.is_empty() { return true }

  shares = own_lines.shares_in(words.quoted) else return false
  not has_only_past_shares(shares, varieties) and not has_earlier_ancestry(packet, shares)
}

fn has_earlier_ancestry(packet: Entry, shares: Str) -> Bool {
  packet.body.any(
    line => field_on(line) is some(field)
      and Earlier.titled(field.key) is some(:ancestry)
      and field.value == shares
  )
}

// Turns a reminder into a plain note. Above a divider it needs a bullet, or it would be a heading.
fn rekeying(packet: Entry, reminder: Record) -> Edit {
  claim keeps_all_after_key(result, reminder.line)

  line = reminder.line
  note = Earlier.reminder.rekey(line.text)
  is_heading = would_end_elsewhere(packet, reminder, [Line { ..line, text: note }])
  bullet: Str = if is_heading { "- " } else { "" }
  indent = line.text.size - line.text.trim_start().size
  Edit { start: line.start, end: line.end(), text: "{note[..indent]}{bullet}{note[indent..]}" }
}
