// Reads a line as a key and a value, and a value as words.
import unicode
import ./asides
import ./lines { Line, Span, without_bullet }

// A line such as "Mother: Rosa" or "- **Mother:** Rosa". The key is in lower case.
pub data Field { bullet: Str, key: Text, value: Str, after_key: Int, value_start: Int }

const emphasis = ascii_set("*_")

// A field may follow one bullet, but not a number or the other list marks that a fence or a heading
// may. A line that's added below it copies its bullet, and would then repeat a number or start a
// new list.
pub fn field_on(line: Line) -> Field? {
  claim if result is some(found) { line.holds(found.value, found.value_start) }

  colon = try line.text.find(':')
  key = without_bullet(line.text[..colon])

  // In "**Mother:** Rosa", the marks that open the key close after the colon.
  marks = key[..key.skip(0, emphasis)]
  rest = if key.ends_with(marks) {
    line.text[colon + 1..]
  } else {
    line.text[colon + 1..].trim_prefix(marks)
  }

  value = without_padding(Span { start: line.end() - rest.size, text: rest })
  Field {
    bullet: line.text[..colon - key.size],
    key: unicode.trim_where(key, is_padding).lower_ascii(),
    value: value.text,
    after_key: line.end() - rest.size,
    value_start: value.start,
  }
}

// The key without a checkbox, a number or other marks, unless those set the whole line aside.
pub fn Field.bare_key(self) -> Text {
  words = unpadded(@key).replace("[x]", "")
  unicode.trim_where(words, char => {
    not unicode.is_letter(char) and char is not '>' | '|' | '~' | '`' | '<'
  })
}

fn is_padding(char: Char) -> Bool { char.is_space() or char is '*' | '_' }

// Trims text just as a field's value is trimmed.
pub fn unpadded(text: Str) -> Str { without_padding(Span { start: 0, text }).text }

// Trims any mix of spaces, comments and marks of emphasis.
fn without_padding(span: Span) -> Span {
  claim appears_at(span.text, result.text, result.start - span.start)

  var start = 0, end = 0
  for (from, to) in asides.outside_comments(span.text) {
    for (offset, char) in unicode.char_indices(span.text[from..to]) {
      if is_padding(char) { continue }
      if end == 0 { start = from + offset }
      end = from + offset + char.utf8_size()
    }
  }

  Span { start: span.start + start, text: span.text[start..end] }
}

// Splits text at spaces and around each sign, but never inside a comment. Each word is trimmed as a
// field's value is, and is left out if nothing remains.
pub fn words_and_signs(text: Str, signs: [Char]) -> List<Span> {
  var words = List<Span>(), start = 0
  for (from, to) in asides.outside_comments(text) {
    for (offset, char) in unicode.char_indices(text[from..to]) {
      is_sign = signs.has(char)
      if not is_sign and not char.is_space() { continue }

      at = from + offset
      add_word(edit words, Span { start, text: text[start..at] })
      start = at + char.utf8_size()
      if is_sign { words.push(Span { start: at, text: text[at..start] }) }
    }
  }

  add_word(edit words, Span { start, text: text[start..] })
  words
}

fn add_word(edit words: List<Span>, padded: Span) {
  from padded

  word = without_padding(padded)
  if not word.text.is_empty() { words.push(word) }
}
