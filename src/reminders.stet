// Ticks off the packets that the grower has rewritten, by deleting their reminders.
import unicode
import ./label
import ./markdown { Edit }
import ./notebook { Entry, Record }
import ./relabel { Outcome }
import ./remarks { Varieties }

// The notebook without some reminders, and the names of the packets that had them.
data Ticked { document: Text, packets: List<Text> }

// Names that no packet has, as the grower gave them.
pub data WrongNames { names: List<Text> }

// Relabels a notebook as if the grower had first deleted the named packets' reminders. So a packet
// whose label changes now, after it was rewritten, gets a new one.
pub fn tick_off_and_relabel(document: Str, done: [Text]) -> Outcome {
  if done.is_empty() { return relabel.run(document) }

  // A mistake comes before a wrong name. It and the warnings have the grower's line numbers.
  warnings = relabel.run(document).warnings
  ticked = tick_off(document, done)
  Outcome { ..relabel.run(ticked.document), ticked_off: ticked.packets, warnings }
}

fn tick_off(document: Str, done: [Text]) -> Ticked {
  book = notebook.parse(document)
  refuse_wrong_names(done, book.entries)

  keys = Set.of(done.map(name => given_key(name)))
  varieties = Varieties(book.entries)
  var edits = List<Edit>(), packets = List<Text>()
  for entry in book.entries {
    if entry.subject is :plant or not keys.has(unicode.name_key(entry.name)) { continue }
    reminder = entry.record(:reminder) else continue
    if is_holding_notes(entry, reminder) or has_own_words(entry, reminder, varieties) {
      edits.push(rekeying(entry, reminder))
    } else {
      edits.push(reminder.line.deletion(document))
    }

    packets.push(entry.name)
  }

  Ticked { document: markdown.apply(document, edits), packets }
}

// A name is trimmed and matched just as the value of "Sown from" is.
fn given_key(name: Str) -> Text { unicode.name_key(markdown.unpadded(name)) }

fn refuse_wrong_names(done: [Text], entries: [Entry]) {
  var keys = Set<Text>()
  for entry in entries {
    if entry.subject is :packet { keys.add(unicode.name_key(entry.name)) }
  }

  var names = List<Text>()
  for name in done {
    // Adding its key keeps a wrong name that's given twice from being reported twice.
    if keys.add(given_key(name)) { names.push(name) }
  }

  if not names.is_empty() { fail WrongNames { names } }
}

// Whether deleting the line would put a note under another line, or turn one into a heading.
fn is_holding_notes(packet: Entry, reminder: Record) -> Bool {
  packet.end_of_notes(reminder) != reminder.line.end() or packet.is_shielding_text(reminder)
}

// Whether the line may have something that the grower wrote, and that's nowhere else.
fn has_own_words(packet: Entry, reminder: Record, varieties: Varieties) -> Bool {
  if markdown.has_comment_mark(reminder.line.text) { return true }
  if reminder.field.value.is_empty() { return false }

  opened = reminder.field.value.strip_prefix(notebook.reminder_opening) else return true
  quoted = opened.strip_suffix(notebook.reminder_closing) else return true
  (first, rest) = quoted.cut_text("; ")
  shares = if label.is_label(first) { rest else return false } else { quoted }
  not varieties.has_only_past_shares(shares) and not has_earlier_ancestry(packet, shares)
}

fn has_earlier_ancestry(packet: Entry, shares: Str) -> Bool {
  key = notebook.earlier_ancestry.lower_ascii()
  packet.body.any(
    line => line.field() is some(field) and field.key == key and field.value == shares
  )
}

// Turns a reminder into a plain note. Above a divider it needs a bullet, or it would be a heading.
fn rekeying(packet: Entry, reminder: Record) -> Edit {
  line = reminder.line
  is_underlined = packet.lines_below(reminder).first() is some(below) and below.underlines(line)
  bullet: Str = if is_underlined { "- " } else { "" }
  marks = line.text[..reminder.key_offset()]
  Edit {
    start: line.start,
    end: line.start + marks.size + reminder.topic.title.size,
    text: "{bullet}{marks}{notebook.earlier_reminder}",
  }
}
