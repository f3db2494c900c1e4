// Ticks off the packets that the grower has rewritten, by deleting their reminders.
import unicode
import ./markdown { Edit }
import ./notebook { Entry }

// The notebook without some reminders, and the names of the packets that had them.
pub data Ticked { document: Text, packets: List<Text> }

// Names that no packet has, as the grower gave them.
pub data WrongNames { names: List<Text> }

pub fn tick_off(document: Str, done: [Text]) -> Ticked {
  book = notebook.parse(document)
  refuse_wrong_names(done, book.entries)

  keys = Set.of(done.map(name => given_key(name)))
  var edits = List<Edit>(), packets = List<Text>()
  for entry in book.entries {
    if entry.subject is :plant or not keys.has(unicode.name_key(entry.name)) { continue }
    reminder = entry.record(:reminder) else continue
    edits.push(reminder.line.deletion(document))
    packets.push(entry.name)
  }

  Ticked { document: markdown.apply(document, edits), packets }
}

// A name is trimmed and matched just as the value of "Sown from" is.
fn given_key(name: Str) -> Text { unicode.name_key(markdown.unpadded(name)) }

fn refuse_wrong_names(done: [Text], entries: [Entry]) {
  var keys = Set<Text>()
  for entry in entries {
    if entry.subject is :packet { keys.add(unicode.name_key(entry.name)) }
  }

  var names = List<Text>()
  for name in done {
    // Adding its key keeps a wrong name that's given twice from being reported twice.
    if keys.add(given_key(name)) { names.push(name) }
  }

  if not names.is_empty() { fail WrongNames { names } }
}
