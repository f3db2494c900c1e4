// A document's lines, with their indents and list marks. Each keeps its position, so that it can be
// edited without touching the text around it. This folder has as much Markdown as a notebook needs.
import unicode

// The text leaves off the line's ending, and `start` is its offset in the document, in bytes. A
// block of code or a comment is one Line, however long, so that nothing is put inside it.
pub data Line { number: Int, start: Int, text: Str, kind: LineKind = :prose }

// A comment that opens after other text is part of that line of prose.
pub type LineKind = prose | code | comment

pub fn Line.end(self) -> Int { @start + @text.size }

pub spec fn Line.is_in(self, document: Str) -> Bool { appears_at(document, @text, @start) }

internal fn all_lines(document: Str) -> List<Line> {
  claim every line in result { line.is_in(document) }

  body = document.trim_prefix("\u{FEFF}")
  var lines = List<Line>(), start = document.size - body.size
  for text in body.split('\n') {
    invariant _rest.remaining().is_empty()
      or (0 <= start <= document.size and _rest.remaining() == document.bytes[start..].parts('\n'))

    lines.push(Line { number: lines.size + 1, start, text: text.trim_suffix("\r") })
    start += text.size + 1
  }

  lines
}

const bullets = ascii_set("-*+")
const digits = ascii_set("0123456789")
const blanks = ascii_set(" \t")

// Leaves out the indent, and the bullets or numbers of all the list items that start on a line.
internal fn without_list_marks(line: Str) -> Str {
  var text = line.trim_start()
  while text.find_in(blanks) is some(end) and is_list_mark(text[..end]) {
    text = text[end..].trim_start()
  }

  text
}

fn is_list_mark(word: [u8]) -> Bool {
  if word is [mark] { bullets.has(mark) } else { word[word.skip(0, digits)..] is ['.' | ')'] }
}

// Leaves out the indent and one bullet at most.
internal fn without_bullet(line: Str) -> Str {
  text = line.trim_start()
  has_bullet = text.bytes is [mark, next, ..] and bullets.has(mark) and blanks.has(next)
  if has_bullet { text[1..].trim_start() } else { text }
}

internal fn Line.is_list_item(self) -> Bool {
  without_list_marks(@text).size < @text.trim_start().size
}

// Counts the lines from the top of `below` that are indented under this one.
pub fn Line.count_under(self, below: [Line]) -> Size {
  claim result <= below.size
  claim every at in 0..result { below[at].is_blank() or below[at].indent() > @indent() }
  claim result == 0 or not below[result - 1].is_blank()

  // A line with this indent, put after those, would have no note under it.
  claim every next in result..below.size {
    if not below[next].is_blank() and (every at in result..next { below[at].is_blank() }) {
      below[next].indent() <= @indent()
    }
  }

  var count = 0
  for at, line in below {
    if line.is_blank() { continue }
    if line.indent() <= @indent() { break }
    count = at + 1
  }

  count
}

pub fn Line.is_blank(self) -> Bool { unicode.trim(@text).is_empty() }

const tab_width = 4

// In Markdown, a line that's indented this far is code, whatever it looks like.
internal const code_indent = 4

pub fn Line.indent(self) -> Int { width(@text.bytes[..@text.skip(0, blanks)]) }

// The columns that an indent takes up, along with any list marks in it.
internal fn width(margin: [u8]) -> Int {
  var column = 0
  for byte in margin {
    column += if byte == '\t' { tab_width - column % tab_width } else { 1 }
  }

  column
}

// A piece of the document, and its offset there.
pub data Span { start: Int, text: Str }

pub spec fn Line.holds(self, text: Str, start: Int) -> Bool {
  appears_at(@text, text, start - @start)
}
