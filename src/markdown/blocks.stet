// Joins the lines of each block of code or comment into one, so that nothing in it is read.
import ../problem { Problem }
import ./asides { leaves_comment_open }
import ./headings { has_heading_marks, heading_title }
import ./lines { Line, LineKind, all_lines, code_indent, width, without_list_marks }

// A run of lines that aren't read.
type Block = comment | code(fence: Text, column: Int)

fn Block.kind(self) -> LineKind {
  match self {
    :comment => :comment
    :code(_, _) => :code
  }
}

fn block_opened_by(line: Str) -> Block? {
  text = without_list_marks(line)
  if text.starts_with("<!--") and leaves_comment_open(text) { return :comment }

  size = max(text.skip(0, "~"), text.skip(0, "`"))
  if size < 3 or (text.starts_with("`") and text[size..].has('`')) { return none }
  :code(text[..size], width(line[..line.size - text.size]))
}

fn Block.is_closed_by(self, line: Line) -> Bool {
  text = line.text.trim()
  match self {
    :comment => text.cut_text("-->").1 is some(rest) and not leaves_comment_open(rest)
    :code(fence, column) => text.starts_with(fence)
      and text.bytes.all(byte => byte == fence[0])
      and line.indent() < column + code_indent
  }
}

// Fails if a code block or a comment is left open, since it would hide the rest of the document. A
// comment that opens after text stays in that text's line, even if it has line breaks.
pub fn joined_lines(document: Str) -> List<Line> {
  claim if succeeds {
    every line in result { line.is_in(document) }
  }

  lines = all_lines(document)
  var joined = List<Line>(), end = 0
  for at, line in lines {
    if line.start < end { continue }
    block = block_opened_by(line.text)
    closing = if block is some(open) {
      open.last_line(lines, at)
    } else {
      last_joined_to(lines, at)
    }

    last = closing
      else fail Problem { line: line.number, message: "this code block or comment is never closed" }
    end = lines[last].end()
    kind = block?.kind() else :prose
    joined.push(Line { ..line, text: document[line.start..end], kind })
  }

  joined
}

fn Block.last_line(self, lines: [Line], first: Size) -> Size? {
  for at in first + 1..lines.size {
    if @is_closed_by(lines[at]) { return at }
  }

  none
}

// Finds the line on which the comments that open in the first one have closed. An opening mark is
// just text if a heading or another such mark comes before its end, which isn't in fenced code.
fn last_joined_to(lines: [Line], first: Size) -> Size {
  if not leaves_comment_open(lines[first].text) or heading_title(lines[first]) is not none {
    return first
  }

  var last = first, last_fenced = first
  for at in first + 1..lines.size {
    (inside, after) = lines[at].text.cut_text("-->")
    if inside.contains("<!--") or has_heading_marks(lines[at]) { break }
    if at > last_fenced
        and block_opened_by(lines[at].text) is some(block)
        and block is not :comment {
      last_fenced = block.last_line(lines, at) else last_fenced
    }

    if at <= last_fenced { continue }
    rest = after else continue
    last = at
    if not leaves_comment_open(rest) { break }
  }

  last
}

pub fn has_open_comment(line: Line) -> Bool {
  line.kind is :prose and leaves_comment_open(line.text)
}

// Returns the text of each line that's joined in this one, without what the grower has set aside:
// fenced code, a quotation, comments and struck-out text.
pub fn standing_text(joined: Line) -> List<Text> {
  if joined.kind is :code { return [] }

  var texts = List<Text>(), is_in_comment = false
  lines = joined.text.split('\n').list()
  for at, line in lines {
    rest = if is_in_comment { line.cut_text("-->").1 } else { line }
    (text, is_open) = without_asides(rest else "", can_open: at + 1 < lines.size)
    is_in_comment = rest is none or is_open
    texts.push(if at == 0 and without_list_marks(line).starts_with(">") { "" } else { text })
  }

  texts
}

// Puts a space for each comment and struck-out text, and says whether a comment is left open.
fn without_asides(text: Str, can_open: Bool) -> (Text, Bool) {
  var kept = "", copied_to = 0
  for aside in asides.all_in(text) {
    match aside.kind {
      :code => {}  // It hides nothing from a reader.
      :unclosed_comment => if can_open { return (kept + text[copied_to..aside.start], true) }
      :struck_out | :comment => {
        kept.add("{text[copied_to..aside.start]} ")
        copied_to = aside.end
      }
    }
  }

  (kept + text[copied_to..], false)
}
