// Tells headings, with # marks or an underline, from the notes that look like them.
import ./lines { Line, code_indent, without_list_marks }

// Returns what follows the # marks, if the line is a heading that isn't in a list.
pub fn heading_title(line: Line) -> Str? { after_heading_marks(line.text.trim()) }

fn after_heading_marks(text: Str) -> Str? {
  title = text[text.skip(0, "#")..]
  if text.starts_with("#") and title.bytes.first() is none | some(' ' | '\t') {
    title.trim()
  } else {
    none
  }
}

// Unlike `heading_title`, this also looks past list marks.
internal fn has_heading_marks(line: Line) -> Bool {
  after_heading_marks(without_list_marks(line.text).trim_end()) is not none
}

// Counts the lines above the first heading of any kind. Plain text with a row of dashes or equal
// signs below it is one, unless it's a note under another line or `is_title` says otherwise.
pub fn count_above_heading(lines: [Line], is_title: fn(Line, Line) -> Bool) -> Size {
  var outer = List<Line>()  // the lines that this one is indented under
  for at, line in lines {
    if line.is_blank() { continue }
    if has_heading_marks(line) { return at }

    while outer.last() is some(inner) and inner.indent() >= line.indent() { _ = outer.pop() }
    if lines.get(at + 1) is some(below) and is_rule(below.text) and is_plain_text(line) {
      is_after_blank = at > 0 and lines[at - 1].is_blank()
      is_note = outer.any(
        above => line.indent() - above.indent() >= note_indent(style_of(above), is_after_blank)
      )
      if not is_note and is_title(line, below) { return at }
    }

    outer.push(line)
  }

  lines.size
}

type Style = list_item | plain_text | other

fn style_of(line: Line) -> Style {
  if line.is_list_item() { :list_item } else if is_plain_text(line) { :plain_text } else { :other }
}

// How much further in than a line its note has to be, for no divider to make a heading of that.
table note_indent(above: Style, is_after_blank: Bool) -> Int {
  :list_item  | false => 1
  :list_item  | true  => 2
  :plain_text | false => 2
  _           | _     => code_indent
}

fn is_rule(text: Str) -> Bool {
  marks = text.trim()
  marks.size > 1 and (marks.skip(0, "-") == marks.size or marks.skip(0, "=") == marks.size)
}

fn is_plain_text(line: Line) -> Bool {
  text = line.text.trim()
  line.kind is :prose
    and line.indent() < code_indent
    and text.bytes is not ['>' | '|', ..]
    and not is_rule(text)
    and not is_html_block(text)
    and not line.is_list_item()
}

// The tags that start a block of HTML in CommonMark, whatever follows them on the line.
const block_tags = """
  address article aside base basefont blockquote body caption center col colgroup dd details dialog
  dir div dl dt fieldset figcaption figure footer form frame frameset h1 h2 h3 h4 h5 h6 head header
  hr html iframe legend li link main menu menuitem nav noframes ol optgroup option p param pre
  script search section style summary table tbody td textarea tfoot th thead title tr track ul
  """

const tag_ends = ascii_set(" \t/>")

// Whether a line starts with a comment or one of those tags, or is any one tag by itself.
fn is_html_block(text: Str) -> Bool {
  opened = text.strip_prefix("<") else return false
  if opened.bytes is ['!' | '?', ..] { return true }

  tag = opened.trim_prefix("/")
  name = tag[..(tag.find_in(tag_ends) else tag.size)]
  is_name = name.bytes is ['a'..='z' | 'A'..='Z', ..] and not name.has(':') and not name.has('@')
  block_tags.words().any(known => known.equals_no_case_ascii(name))
    or (is_name and tag.find('>') == tag.size - 1)
}
