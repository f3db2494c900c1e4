// Finds the plants and packets in a notebook, and the records among their notes.
import ./markdown/blocks { joined_lines }
import ./markdown/brackets { before_brackets }
import ./markdown/fields { Field, field_on, unpadded }
import ./markdown/headings { count_above_heading, heading_title }
import ./markdown/lines { Line }
import ./problem { Problem }
import ./received { Hybrid }
import ./remarks { Varieties }
import ./suspects

pub table Topic | title: Str {
  variety       | "Variety"
  mother        | "Mother"
  father        | "Father"
  protected     | "Protected flower"
  sown_from     | "Sown from"
  received      | "Received as"
  ancestry      | "Expected ancestry"
  reminder      | "Rewrite packet"
}

// The key of the line that keeps a remark on old shares. It's never read.
pub const earlier_ancestry = "Earlier ancestry"

// The key that a reminder gets when it's ticked off but its line has to stay. It's never read.
pub const earlier_reminder = "Earlier reminder"

// The words around the old label and shares in a reminder.
pub const reminder_opening = `it said "`
pub const reminder_closing = `". Delete this line when done.`

pub data Record { topic: Topic, line: Line, field: Field }

pub fn Record.key_offset(self) -> Size {
  @line.text.bytes.find_where(byte => byte.is_letter()) else panic("a record has a key")
}

pub type Subject = plant | packet

// An entry runs from its heading to the next heading of any level, so that a section about a
// plant's own flowers is never taken for the record of the seed that it grew from.
pub data Entry {
  subject: Subject,
  name: Str,
  heading: Line,
  body: List<Line>,
  ending: List<Line>,  // the next heading and the line below it, which may be its underline
  records: List<Record> = [],
  near_misses: List<Record> = [],  // lines that would be records, but for some marks
  suspects: List<Int> = [],        // the numbers of the lines that may name its missing father
  hybrid: Hybrid? = none,          // what its "Received as" record says
}

pub data Notebook {
  entries: List<Entry>,
  strays: List<Record>,  // records that belong to no entry, as under a mistyped heading
  varieties: Varieties,
}

// Whether the heading, and each record's line and value, are where the entry says that they are.
pub spec fn Entry.is_in(self, document: Str) -> Bool {
  @heading.is_in(document) and every record in @records {
    record.line.is_in(document)
      and appears_at(document, record.field.value, record.field.value_start)
  }
}

pub fn parse(document: Str) -> Notebook {
  claim if succeeds {
    every entry in result.entries { entry.is_in(document) }
  }

  var entries = List<Entry>(), strays = List<Record>(), entry_end = 0
  lines = joined_lines(document)
  for at, line in lines {
    if line.kind is not :prose {
      // Code and comments aren't read.
    } else if heading_title(line) is some(title) {
      entry = entry_titled(title, line, lines[at + 1..]) else continue
      entry_end = at + 1 + entry.body.size
      entries.push(entry)
    } else if record_on(line) is some(record) {
      if at < entry_end {
        entries[entries.size - 1].add(record)
      } else if record.topic is not :variety {
        strays.push(record)
      }
    } else if at < entry_end and near_miss_on(line) is some(record) {
      entries[entries.size - 1].near_misses.push(record)
    }
  }

  varieties = Varieties(entries)
  for edit entry in entries { entry.suspects = suspects.find(entry, varieties) }

  Notebook { entries, strays, varieties }
}

pub const father_advice = `Add "Father:" with a name, "self" or "unknown"`

// What the grower should hear of, though it needn't stop the edit.
pub fn Notebook.warnings(self) -> List<Problem> {
  headings = `a heading such as "## Plant: NAME" or "## Packet: NAME"`
  if @entries.is_empty() {
    return [Problem { line: 1, message: "nothing here has {headings}" }]
  }

  near_misses = @entries.flat_map(entry => entry.near_misses)
  message = "this line may name a father, but isn't read. {father_advice}"
  var unread = @strays.map(stray => stray.only_read("directly under {headings}"))
    + near_misses.map(missed => missed.only_read(`at the start of a line, or after "- "`))
    + @entries.flat_map(entry => entry.suspects).map(line => Problem { line, message })
  unread.sort_by(warning => warning.line)
  unread.dedup_by(warning => warning.line)
  unread
}

fn Record.only_read(self, place: Str) -> Problem {
  @problem("\"{@topic.title}:\" is only read {place}")
}

// Reads a title such as "Plant: Rosa [blue pot]", whose name ends at the first bracket.
fn entry_titled(title: Str, heading: Line, below: [Line]) -> Entry? {
  (word, some(rest)) = title.cut(':') else return none
  subject = try Subject.from_name(word.trim().lower_ascii())
  name = unpadded(before_brackets(rest))
  if name.is_empty() {
    fail Problem { line: heading.number, message: "this {subject.name} has no name" }
  }

  size = count_above_heading(below, is_underlined_title)
  Entry { subject, name, heading, body: below[..size], ending: below[size..].first_items(2) }
}

// The command may have put a line above a divider, which mustn't change what's read. An earlier
// reminder gets a bullet for that, unless the divider is one of the notes under it.
fn is_underlined_title(line: Line, divider: Line) -> Bool {
  key = field_on(line)?.key else return true
  topic_titled(key) is none
    and key != earlier_ancestry.lower_ascii()
    and (key != earlier_reminder.lower_ascii() or line.count_under([divider]) == 0)
}

fn record_on(line: Line) -> Record? {
  field = try field_on(line)
  Record { topic: try topic_titled(field.key), line, field }
}

fn near_miss_on(line: Line) -> Record? {
  field = try field_on(line)
  Record { topic: try topic_titled(field.bare_key()), line, field }
}

fn topic_titled(key: Str) -> Topic? {
  Topic.all.first_where(topic => topic.title.equals_no_case_ascii(key))
}

fn Entry.add(edit self, take record: Record) {
  if @record(record.topic) is some(first) {
    fail record.problem("{@name} already has \"{first.topic.title}:\" on line {first.line.number}")
  }

  if record.topic is :received and not record.field.value.is_empty() {
    @hybrid = received.parse(record.field.value) catch mistake {
      fail record.problem("\"{record.topic.title}:\" {mistake.advice}")
    }
  }

  @records.push(record)
}

pub fn Entry.record(self, topic: Topic) -> Record? {
  claim if result is some(found) {
    found.topic == topic and @records.has(found)
  } else {
    every other in @records { other.topic != topic }
  }

  @records.first_where(record => record.topic == topic)
}

// Returns the record unless it's missing or left blank.
pub fn Entry.stated(self, topic: Topic) -> Record? {
  claim if @record(topic) is some(found) and found.field.value.size > 0 {
    result == found
  } else {
    result is none
  }

  record = try @record(topic)
  if record.field.value.is_empty() { none } else { record }
}

// The varieties that an entry's own records name, in order.
pub fn Entry.varieties(self) -> List<Str> {
  if @hybrid is some(hybrid) { return hybrid.varieties() }
  if @stated(:variety) is some(record) { [record.field.value] } else { [] }
}

// Where a record and the notes that are indented under it end, which is where a new line goes.
pub fn Entry.end_of_notes(self, record: Record) -> Int {
  below = @lines_below(record)
  last = below[..record.line.count_under(below)].last() else record.line
  last.end()
}

fn Entry.lines_below(self, record: Record) -> [Line] {
  @body[@body.partition_point(line => line.number <= record.line.number)..]
}

// Whether putting these lines in place of a record's would make a heading, or undo the next one.
pub fn Entry.would_end_elsewhere(self, record: Record, replacement: [Line]) -> Bool {
  below = @lines_below(record)
  body = @body[..@body.size - below.size - 1] + replacement + below
  count_above_heading(body + @ending, is_underlined_title) != body.size
}

pub fn Entry.problem(self, message: Str) -> Problem { Problem { line: @heading.number, message } }
pub fn Record.problem(self, message: Str) -> Problem { Problem { line: @line.number, message } }
