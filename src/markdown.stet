// As much Markdown as a notebook needs. Each piece keeps its position, so that it can be edited
// without touching the text around it.
import unicode
import ./markdown/asides { leaves_comment_open }
import ./problem { Problem }

// The text leaves off the line's ending, and `start` is its offset in the document, in bytes. A
// block of code or a comment is one Line, however long, so that nothing is put inside it.
pub data Line { number: Int, start: Int, text: Str, kind: LineKind = :prose }

// A comment that opens after other text is part of that line of prose.
pub type LineKind = prose | code | comment

pub fn Line.end(self) -> Int { @start + @text.size }

pub spec fn Line.is_in(self, document: Str) -> Bool { appears_at(document, @text, @start) }

fn all_lines(document: Str) -> List<Line> {
  claim every line in result { line.is_in(document) }

  body = document.trim_prefix("\u{FEFF}")
  var lines = List<Line>(), start = document.size - body.size
  for text in body.split('\n') {
    invariant _rest.remaining().is_empty()
      or (0 <= start <= document.size and _rest.remaining() == document.bytes[start..].parts('\n'))

    lines.push(Line { number: lines.size + 1, start, text: text.trim_suffix("\r") })
    start += text.size + 1
  }

  lines
}

// A run of lines that aren't read.
type Block = comment | code(fence: Text, column: Int)

fn Block.kind(self) -> LineKind {
  match self {
    :comment => :comment
    :code(_, _) => :code
  }
}

fn block_opened_by(line: Str) -> Block? {
  text = without_list_marks(line)
  if text.starts_with("<!--") and leaves_comment_open(text) { return :comment }

  size = max(text.skip(0, "~"), text.skip(0, "`"))
  if size < 3 or (text.starts_with("`") and text[size..].has('`')) { return none }
  :code(text[..size], width(line[..line.size - text.size]))
}

const bullets = ascii_set("-*+")
const digits = ascii_set("0123456789")
const blanks = ascii_set(" \t")

// Leaves out the indent, and the bullets or numbers of all the list items that start on a line.
fn without_list_marks(line: Str) -> Str {
  var text = line.trim_start()
  while text.find_in(blanks) is some(end) and is_list_mark(text[..end]) {
    text = text[end..].trim_start()
  }

  text
}

fn is_list_mark(word: [u8]) -> Bool {
  if word is [mark] { bullets.has(mark) } else { word[word.skip(0, digits)..] is ['.' | ')'] }
}

// Leaves out the indent and one bullet at most.
fn without_bullet(line: Str) -> Str {
  text = line.trim_start()
  has_bullet = text.bytes is [mark, next, ..] and bullets.has(mark) and blanks.has(next)
  if has_bullet { text[1..].trim_start() } else { text }
}

pub fn Line.has_open_comment(self) -> Bool { @kind is :prose and leaves_comment_open(@text) }

fn Block.is_closed_by(self, line: Line) -> Bool {
  text = line.text.trim()
  match self {
    :comment => text.cut_text("-->").1 is some(rest) and not leaves_comment_open(rest)
    :code(fence, column) => text.starts_with(fence)
      and text.bytes.all(byte => byte == fence[0])
      and line.indent() < column + code_indent
  }
}

// Fails if a code block or a comment is left open, since it would hide the rest of the document. A
// comment that opens after text stays in that text's line, even if it has line breaks.
pub fn joined_lines(document: Str) -> List<Line> {
  claim if succeeds {
    every line in result { line.is_in(document) }
  }

  lines = all_lines(document)
  var joined = List<Line>(), end = 0
  for at, line in lines {
    if line.start < end { continue }
    block = block_opened_by(line.text)
    closing = if block is some(open) {
      open.last_line(lines, at)
    } else {
      last_joined_to(lines, at)
    }

    last = closing
      else fail Problem { line: line.number, message: "this code block or comment is never closed" }
    end = lines[last].end()
    kind = block?.kind() else :prose
    joined.push(Line { ..line, text: document[line.start..end], kind })
  }

  joined
}

fn Block.last_line(self, lines: [Line], first: Size) -> Size? {
  for at in first + 1..lines.size {
    if @is_closed_by(lines[at]) { return at }
  }

  none
}

// Finds the line on which the comments that open in the first one have closed. An opening mark is
// just text if a heading or another such mark comes before its end, which isn't in fenced code.
fn last_joined_to(lines: [Line], first: Size) -> Size {
  if not leaves_comment_open(lines[first].text) or lines[first].heading() is not none {
    return first
  }

  var last = first, last_fenced = first
  for at in first + 1..lines.size {
    (inside, after) = lines[at].text.cut_text("-->")
    if inside.contains("<!--") or lines[at].has_heading_marks() { break }
    if at > last_fenced
        and block_opened_by(lines[at].text) is some(block)
        and block is not :comment {
      last_fenced = block.last_line(lines, at) else last_fenced
    }

    if at <= last_fenced { continue }
    rest = after else continue
    last = at
    if not leaves_comment_open(rest) { break }
  }

  last
}

// Returns what follows the # marks, if the line is a heading that isn't in a list.
pub fn Line.heading(self) -> Str? { after_heading_marks(@text.trim()) }

fn after_heading_marks(text: Str) -> Str? {
  title = text[text.skip(0, "#")..]
  if text.starts_with("#") and title.bytes.first() is none | some(' ' | '\t') {
    title.trim()
  } else {
    none
  }
}

fn Line.has_heading_marks(self) -> Bool {
  after_heading_marks(without_list_marks(@text).trim_end()) is not none
}

// Counts the lines above the first heading of any kind. Plain text with a row of dashes or equal
// signs below it is one, unless it's a note under another line or `is_title` says otherwise.
pub fn count_above_heading(lines: [Line], is_title: fn(Line, Line) -> Bool) -> Size {
  var outer = List<Line>()  // the lines that this one is indented under
  for at, line in lines {
    if line.is_blank() { continue }
    if line.has_heading_marks() { return at }

    while outer.last() is some(inner) and inner.indent() >= line.indent() { _ = outer.pop() }
    if lines.get(at + 1) is some(below) and is_rule(below.text) and line.is_plain_text() {
      is_after_blank = at > 0 and lines[at - 1].is_blank()
      is_note = outer.any(
        above => line.indent() - above.indent() >= note_indent(above.style(), is_after_blank)
      )
      if not is_note and is_title(line, below) { return at }
    }

    outer.push(line)
  }

  lines.size
}

type Style = list_item | plain_text | other

fn Line.style(self) -> Style {
  if @is_list_item() { :list_item } else if @is_plain_text() { :plain_text } else { :other }
}

// How much further in than a line its note has to be, for no divider to make a heading of that.
table note_indent(above: Style, is_after_blank: Bool) -> Int {
  :list_item  | false => 1
  :list_item  | true  => 2
  :plain_text | false => 2
  _           | _     => code_indent
}

fn is_rule(text: Str) -> Bool {
  marks = text.trim()
  marks.size > 1 and (marks.skip(0, "-") == marks.size or marks.skip(0, "=") == marks.size)
}

fn Line.is_list_item(self) -> Bool { without_list_marks(@text).size < @text.trim_start().size }

fn Line.is_plain_text(self) -> Bool {
  text = @text.trim()
  @kind is :prose
    and @indent() < code_indent
    and text.bytes is not ['>' | '|', ..]
    and not is_rule(text)
    and not is_html_block(text)
    and not @is_list_item()
}

// The tags that start a block of HTML in CommonMark, whatever follows them on the line.
const block_tags = """
  address article aside base basefont blockquote body caption center col colgroup dd details dialog
  dir div dl dt fieldset figcaption figure footer form frame frameset h1 h2 h3 h4 h5 h6 head header
  hr html iframe legend li link main menu menuitem nav noframes ol optgroup option p param pre
  script search section style summary table tbody td textarea tfoot th thead title tr track ul
  """

const tag_ends = ascii_set(" \t/>")

// Whether a line starts with a comment or one of those tags, or is any one tag by itself.
fn is_html_block(text: Str) -> Bool {
  opened = text.strip_prefix("<") else return false
  if opened.bytes is ['!' | '?', ..] { return true }

  tag = opened.trim_prefix("/")
  name = tag[..(tag.find_in(tag_ends) else tag.size)]
  is_name = name.bytes is ['a'..='z' | 'A'..='Z', ..] and not name.has(':') and not name.has('@')
  block_tags.words().any(known => known.equals_no_case_ascii(name))
    or (is_name and tag.find('>') == tag.size - 1)
}

// Counts the lines from the top of `below` that are indented under this one.
pub fn Line.count_under(self, below: [Line]) -> Size {
  claim result <= below.size
  claim every at in 0..result { below[at].is_blank() or below[at].indent() > @indent() }
  claim result == 0 or not below[result - 1].is_blank()

  // A line with this indent, put after those, would have no note under it.
  claim every next in result..below.size {
    if not below[next].is_blank() and (every at in result..next { below[at].is_blank() }) {
      below[next].indent() <= @indent()
    }
  }

  var count = 0
  for at, line in below {
    if line.is_blank() { continue }
    if line.indent() <= @indent() { break }
    count = at + 1
  }

  count
}

fn Line.is_blank(self) -> Bool { unicode.trim(@text).is_empty() }

const tab_width = 4

// In Markdown, a line that's indented this far is code, whatever it looks like.
const code_indent = 4

fn Line.indent(self) -> Int { width(@text.bytes[..@text.skip(0, blanks)]) }

// The columns that an indent takes up, along with any list marks in it.
fn width(margin: [u8]) -> Int {
  var column = 0
  for byte in margin {
    column += if byte == '\t' { tab_width - column % tab_width } else { 1 }
  }

  column
}

// A piece of the document, and its offset there.
pub data Span { start: Int, text: Str }

pub spec fn Line.holds(self, text: Str, start: Int) -> Bool {
  appears_at(@text, text, start - @start)
}

pub spec fn Line.holds_in_brackets(self, span: Span) -> Bool {
  at = span.start - @start
  @holds(span.text, span.start)
    and 1 <= at
    and at + span.text.size < @text.size
    and @text[at - 1] == '['
    and @text[at + span.text.size] == ']'
}

// Returns what stands in plain brackets. That leaves out inline links and pictures, and whatever is
// escaped, struck out, in code or in a comment.
pub fn Line.bracketed(self) -> List<Span> {
  claim every span in result { @holds_in_brackets(span) }

  var found = List<Span>()
  for pair in outer_pairs(@text) {
    if @text.get(pair.open - 1) is some('!' | '\\') or @text.get(pair.close + 1) == '(' { continue }
    found.push(Span { start: @start + pair.open + 1, text: @text[pair.open + 1..pair.close] })
  }

  found
}

// Whether another pair of brackets is directly before or after the pair around `span`.
pub fn Line.has_brackets_touching(self, span: Span) -> Bool {
  open = span.start - @start - 1
  close = open + 1 + span.text.size
  outer_pairs(@text).any(other => other.close == open - 1 or other.open == close + 1)
}

data Pair { open: Size, close: Size }

spec fn Pair.is_in(self, text: [u8]) -> Bool {
  @open < @close < text.size and text[@open] == '[' and text[@close] == ']'
}

const square_brackets = ascii_set("[]")

// Finds the pairs of square brackets that aren't inside another pair, an aside or a link's address.
fn outer_pairs(text: [u8]) -> List<Pair> {
  claim every pair in result { pair.is_in(text) }

  // No search for the end of an address goes past this, so each byte is searched just once.
  last_parenthesis = text.find_last(')') else 0
  var pairs = List<Pair>(), unclosed = List<Size>(), at = 0
  while text[at..].find_in(square_brackets) is some(distance) {
    invariant every open in unclosed { open < at and open < text.size and text[open] == '[' }

    if asides.around(text, at + distance, from: at) is some(aside) {
      at = aside.end
      continue
    }

    at += distance
    if text[at] == '[' {
      unclosed.push(at)
    } else if text[at] == ']' and unclosed.pop() is some(open) {
      while pairs.last() is some(inner) and inner.open > open { _ = pairs.pop() }
      pairs.push(Pair { open, close: at })
      if text.get(at + 1) == '(' and at < last_parenthesis { at += text[at..].find_or_end(')') }
    }

    at += 1
  }

  pairs
}

// Returns what's before the first bracket, or before the picture or the aside that it's part of.
pub fn before_brackets(text: Str) -> Str {
  bracket = text.find('[') else return text
  if asides.around(text, bracket) is some(aside) { return text[..aside.start] }
  text[..bracket].trim_suffix("!").trim_suffix("\\")
}

// Returns the text of each line that's joined in this one, without what the grower has set aside:
// fenced code, a quotation, comments and struck-out text.
pub fn Line.standing_text(self) -> List<Text> {
  if @kind is :code { return [] }

  var texts = List<Text>(), is_in_comment = false
  lines = @text.split('\n').list()
  for at, line in lines {
    rest = if is_in_comment { line.cut_text("-->").1 } else { line }
    (text, is_open) = without_asides(rest else "", can_open: at + 1 < lines.size)
    is_in_comment = rest is none or is_open
    texts.push(if at == 0 and without_list_marks(line).starts_with(">") { "" } else { text })
  }

  texts
}

// Puts a space for each comment and struck-out text, and says whether a comment is left open.
fn without_asides(text: Str, can_open: Bool) -> (Text, Bool) {
  var kept = "", copied_to = 0
  for aside in asides.all_in(text) {
    match aside.kind {
      :code => {}  // It hides nothing from a reader.
      :unclosed_comment => if can_open { return (kept + text[copied_to..aside.start], true) }
      :struck_out | :comment => {
        kept.add("{text[copied_to..aside.start]} ")
        copied_to = aside.end
      }
    }
  }

  (kept + text[copied_to..], false)
}

// A line such as "Mother: Rosa" or "- **Mother:** Rosa". The key is in lower case.
pub data Field { bullet: Str, key: Text, value: Str, after_key: Int, value_start: Int }

const emphasis = ascii_set("*_")

// A field may follow one bullet, but not a number or the other list marks that a fence or a heading
// may. A line that's added below it copies its bullet, and would then repeat a number or start a
// new list.
pub fn Line.field(self) -> Field? {
  claim if result is some(found) { @holds(found.value, found.value_start) }

  colon = try @text.find(':')
  key = without_bullet(@text[..colon])

  // In "**Mother:** Rosa", the marks that open the key close after the colon.
  marks = key[..key.skip(0, emphasis)]
  rest = if key.ends_with(marks) {
    @text[colon + 1..]
  } else {
    @text[colon + 1..].trim_prefix(marks)
  }

  value = without_padding(Span { start: @end() - rest.size, text: rest })
  Field {
    bullet: @text[..colon - key.size],
    key: unicode.trim_where(key, is_padding).lower_ascii(),
    value: value.text,
    after_key: @end() - rest.size,
    value_start: value.start,
  }
}

// The key without a checkbox, a number or other marks, unless those set the whole line aside.
pub fn Field.bare_key(self) -> Text {
  words = unpadded(@key).replace("[x]", "")
  unicode.trim_where(words, char => {
    not unicode.is_letter(char) and char is not '>' | '|' | '~' | '`' | '<'
  })
}

fn is_padding(char: Char) -> Bool { char.is_space() or char is '*' | '_' }

// Trims text just as a field's value is trimmed.
pub fn unpadded(text: Str) -> Str { without_padding(Span { start: 0, text }).text }

// Trims any mix of spaces, comments and marks of emphasis.
fn without_padding(span: Span) -> Span {
  claim appears_at(span.text, result.text, result.start - span.start)

  var start = 0, end = 0
  for (from, to) in asides.outside_comments(span.text) {
    for (offset, char) in unicode.char_indices(span.text[from..to]) {
      if is_padding(char) { continue }
      if end == 0 { start = from + offset }
      end = from + offset + char.utf8_size()
    }
  }

  Span { start: span.start + start, text: span.text[start..end] }
}

// Splits text at spaces and around each sign, but never inside a comment. Each word is trimmed as a
// field's value is, and is left out if nothing remains.
pub fn words_and_signs(text: Str, signs: [Char]) -> List<Span> {
  var words = List<Span>(), start = 0
  for (from, to) in asides.outside_comments(text) {
    for (offset, char) in unicode.char_indices(text[from..to]) {
      is_sign = signs.has(char)
      if not is_sign and not char.is_space() { continue }

      at = from + offset
      add_word(edit words, Span { start, text: text[start..at] })
      start = at + char.utf8_size()
      if is_sign { words.push(Span { start: at, text: text[at..start] }) }
    }
  }

  add_word(edit words, Span { start, text: text[start..] })
  words
}

fn add_word(edit words: List<Span>, padded: Span) {
  from padded

  word = without_padding(padded)
  if not word.text.is_empty() { words.push(word) }
}

// The line ending for any line that's added to this document.
pub fn line_ending(document: Str) -> Text {
  claim result.has('\n')

  if document.cut('\n').0.ends_with("\r") { "\r\n" } else { "\n" }
}

// Puts `text` in place of the bytes from `start` up to `end`.
pub data Edit { start: Int, end: Int, text: Text } where start <= end

pub fn Edit.insertion(at: Int, text: Str) -> Edit { Edit { start: at, end: at, text } }

// Takes out a line and its ending. A last line that has none takes the ending before it.
pub fn Line.deletion(self, document: Str) -> Edit {
  claim if @is_in(document) { @is_deleted_by(result, document) }

  after = document[@end()..]
  if after.starts_with("\n") { return Edit { start: @start, end: @end() + 1, text: "" } }
  if after.starts_with("\r\n") { return Edit { start: @start, end: @end() + 2, text: "" } }

  above = document[..@start].trim_suffix("\n").trim_suffix("\r")
  Edit { start: above.size, end: @end(), text: "" }
}

// The edit takes out the whole line, and nothing else but a line ending beside it.
pub spec fn Line.is_deleted_by(self, change: Edit, document: [u8]) -> Bool {
  end = @start + @text.size
  change.text.size == 0
    and 0 <= change.start <= @start
    and end <= change.end <= document.size
    and change.end - change.start <= @text.size + 2
    and every at in change.start..change.end { @start <= at < end or document[at] is '\r' | '\n' }
}

// The document with each edit's text in its place, and every other byte as it was.
pub spec fn with_edits(document: [u8], edits: [Edit]) -> [u8] {
  last = edits.last() else return document
  if not (0 <= last.start <= last.end <= document.size) { return document }
  with_edits(document[..last.start], edits[..edits.size - 1])
    + last.text.bytes
    + document[last.end..]
}

// Whether the edits are in order, apart from each other and inside the document.
pub spec fn fit(document: [u8], edits: [Edit]) -> Bool {
  every at, change in edits {
    (if at == 0 { 0 } else { edits[at - 1].end }) <= change.start <= change.end <= document.size
  }
}

// Panics if the edits don't fit.
pub fn apply(document: Str, edits: [Edit]) -> Text {
  claim fit(document, edits) and result == with_edits(document, edits)

  var edited = "", copied_to = 0
  for at, change in edits {
    invariant every end in copied_to..=document.size {
      with_edits(document.bytes[..end], edits[..at])
        == edited.bytes + document.bytes[copied_to..end]
    }

    edited.add(document[copied_to..change.start])
    edited.add(change.text)
    copied_to = change.end
  }

  edited + document[copied_to..]
}
