// Finds the plants and packets in a notebook, and the records among their notes.
import ./entries { Entry, Record, Subject, Topic }
import ./markdown/blocks { joined_lines }
import ./markdown/brackets { before_brackets }
import ./markdown/fields { field_on, unpadded }
import ./markdown/headings { count_above_heading, heading_title }
import ./markdown/lines { Line }
import ./own_lines { Earlier }
import ./problem { Problem }
import ./remarks { known_varieties }
import ./unread { UnreadLine }
import ./varieties { Varieties }

pub data Notebook {
  entries: List<Entry>,
  unread_lines: List<List<UnreadLine>>,  // each entry's, at the same position
  strays: List<Record>,                  // records in no entry, as under a mistyped heading
  varieties: Varieties,
} where unread_lines.size == entries.size

pub fn parse(document: Str) -> Notebook {
  claim if succeeds {
    every entry in result.entries { entry.is_in(document) }
  }

  var entries = List<Entry>(), strays = List<Record>(), entry_end = 0
  lines = joined_lines(document)
  for at, line in lines {
    if line.kind is not :prose {
      // Code and comments aren't read.
    } else if heading_title(line) is some(title) {
      entry = entry_titled(title, line, lines[at + 1..]) else continue
      entry_end = at + 1 + entry.body.size
      entries.push(entry)
    } else if record_on(line) is some(record) {
      if at < entry_end {
        entries[entries.size - 1].add(record)
      } else if record.topic is not :variety {
        strays.push(record)
      }
    }
  }

  varieties = known_varieties(entries)
  unread_lines = entries.map(entry => unread.find(entry, varieties))
  Notebook { entries, unread_lines, strays, varieties }
}

// What the grower should hear of, though it needn't stop the edit.
pub fn Notebook.warnings(self) -> List<Problem> {
  headings = `a heading such as "## Plant: NAME" or "## Packet: NAME"`
  if @entries.is_empty() {
    return [Problem { line: 1, message: "nothing here has {headings}" }]
  }

  var warnings = @strays.map(
    stray => stray.problem("\"{stray.topic.title}:\" is only read directly under {headings}")
  )
  for lines in @unread_lines { warnings.append(lines.map(line => line.warning())) }

  // This only puts the strays in their places among the entries. No line has two warnings.
  warnings.sort_by(warning => warning.line)
  warnings
}

// Reads a title such as "Plant: Rosa [blue pot]", whose name ends at the first bracket.
fn entry_titled(title: Str, heading: Line, below: [Line]) -> Entry? {
  (word, some(rest)) = title.cut(':') else return none
  subject = try Subject.from_name(word.trim().lower_ascii())
  name = unpadded(before_brackets(rest))
  if name.is_empty() {
    fail Problem { line: heading.number, message: "this {subject.name} has no name" }
  }

  size = count_above_heading(below, is_underlined_title)
  Entry { subject, name, heading, body: below[..size], ending: below[size..].first_items(2) }
}

// The command may have put a line above a divider, which mustn't change what's read. An earlier
// reminder gets a bullet for that, unless the divider is one of the notes under it.
fn is_underlined_title(line: Line, divider: Line) -> Bool {
  key = field_on(line)?.key else return true
  match Earlier.titled(key) {
    some(:ancestry) => false
    some(:reminder) => line.count_under([divider]) == 0
    none => Topic.titled(key) is none
  }
}

// Whether putting these lines in place of a record's would make a heading, or undo the next one.
pub fn would_end_elsewhere(entry: Entry, record: Record, replacement: [Line]) -> Bool {
  below = entry.lines_below(record)
  body = entry.body[..entry.body.size - below.size - 1] + replacement + below
  count_above_heading(body + entry.ending, is_underlined_title) != body.size
}

fn record_on(line: Line) -> Record? {
  field = try field_on(line)
  Record { topic: try Topic.titled(field.key), line, field }
}
