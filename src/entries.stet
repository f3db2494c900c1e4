// A plant or a packet in the notebook, and its records.
import ./markdown/fields { Field }
import ./markdown/lines { Line }
import ./problem { Problem }
import ./received { Hybrid }
import ./varieties { Name }

pub table Topic | title: Str {
  variety       | "Variety"
  mother        | "Mother"
  father        | "Father"
  protected     | "Protected flower"
  sown_from     | "Sown from"
  received      | "Received as"
  ancestry      | "Expected ancestry"
  reminder      | "Rewrite packet"
}

pub fn Topic.titled(key: Str) -> Topic? {
  Topic.all.first_where(topic => topic.title.equals_no_case_ascii(key))
}

pub data Record { topic: Topic, line: Line, field: Field }

pub type Subject = plant | packet

// An entry runs from its heading to the next heading of any level, so that a section about a
// plant's own flowers is never taken for the record of the seed that it grew from.
pub data Entry {
  subject: Subject,
  name: Str,
  heading: Line,
  body: List<Line>,
  ending: List<Line>,  // the next heading and the line below it, which may be its underline
  records: List<Record> = [],
  hybrid: Hybrid? = none,  // what its "Received as" record says
}

// Whether the heading, and each record's line and value, are where the entry says that they are.
pub spec fn Entry.is_in(self, document: Str) -> Bool {
  @heading.is_in(document) and every record in @records {
    record.line.is_in(document)
      and appears_at(document, record.field.value, record.field.value_start)
  }
}

pub fn Entry.add(edit self, take record: Record) {
  if @record(record.topic) is some(first) {
    fail record.problem("{@name} already has \"{first.topic.title}:\" on line {first.line.number}")
  }

  if record.topic is :received and not record.field.value.is_empty() {
    @hybrid = received.parse(record.field.value) catch mistake {
      fail record.problem("\"{record.topic.title}:\" {mistake.advice}")
    }
  }

  @records.push(record)
}

pub fn Entry.record(self, topic: Topic) -> Record? {
  claim if result is some(found) {
    found.topic == topic and @records.has(found)
  } else {
    every other in @records { other.topic != topic }
  }

  @records.first_where(record => record.topic == topic)
}

// Returns the record unless it's missing or left blank.
pub fn Entry.stated(self, topic: Topic) -> Record? {
  claim if @record(topic) is some(found) and found.field.value.size > 0 {
    result == found
  } else {
    result is none
  }

  record = try @record(topic)
  if record.field.value.is_empty() { none } else { record }
}

pub spec fn says(entry: Entry, topic: Topic, word: Str) -> Bool {
  entry.stated(topic) is some(record) and record.field.value.equals_no_case_ascii(word)
}

// The varieties that an entry's own records name, in order.
pub fn Entry.varieties(self) -> List<Name> {
  if @hybrid is some(hybrid) { return hybrid.varieties() }
  if @stated(:variety) is some(record) { [Name(record.field.value)] } else { [] }
}

// Where a record and the notes that are indented under it end, which is where a new line goes.
pub fn Entry.end_of_notes(self, record: Record) -> Int {
  below = @lines_below(record)
  last = below[..record.line.count_under(below)].last() else record.line
  last.end()
}

pub fn Entry.lines_below(self, record: Record) -> [Line] {
  @body[@body.partition_point(line => line.number <= record.line.number)..]
}

pub fn Entry.problem(self, message: Str) -> Problem { Problem { line: @heading.number, message } }
pub fn Record.problem(self, message: Str) -> Problem { Problem { line: @line.number, message } }
