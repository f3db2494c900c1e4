// Finds the asides in a line: `code`, ~~struck-out text~~ and <!-- comments -->. There are two ways
// to read a line, and they differ on purpose:
// - In a heading or a note, every kind counts, and each hides the marks inside it. So a "<!--" in
//   code opens no comment. Use `all_in` or `around`.
// - In a name or a record's value, only comments count, since a backtick or a tilde there is part
//   of the name. Use `outside_comments`.

// An unclosed comment is just its opening mark. Whether it hides more depends on the lines below.
pub type Kind = code | struck_out | comment | unclosed_comment

pub data Aside { kind: Kind, start: Size, end: Size }

// The first row that matches wins. Other marks that are never closed are plain text.
table Form    | kind: Kind        | opening: Str | closing: Str {
  double_code | :code             | "``"         | "``"
  code        | :code             | "`"          | "`"
  struck_out  | :struck_out       | "~~"         | "~~"
  comment     | :comment          | "<!--"       | "-->"
  unclosed    | :unclosed_comment | "<!--"       | ""
}

const any_opener = ascii_set("`~<")
const comment_opener = ascii_set("<")

// Finds the first aside that starts in `from..to` with one of the openers. It may end past `to`.
inline fn first_between(text: [u8], from: Int, to: Int, openers: AsciiSet) -> Aside? {
  var at = from
  while text[at..to].find_in(openers) is some(distance) {
    at += distance
    if starting_at(text, at) is some(aside) { return aside }
    at += 1
  }

  none
}

fn starting_at(text: [u8], start: Size) -> Aside? {
  for form in Form.all {
    rest = text[start..].strip_prefix(form.opening) else continue
    size = rest.find_bytes(form.closing) else continue
    end = start + form.opening.size + size + form.closing.size
    return Aside { kind: form.kind, start, end }
  }

  none
}

// Goes through the asides of every kind, in order.
pub fn all_in(text: [u8]) -> Asides { Asides { text } }

pub type Asides { text: [u8], at: Size = 0 }

pub Asides is Iterator {
  fn next(edit self) -> Aside? {
    aside = try first_between(@text, @at, @text.size, any_opener)
    @at = aside.end
    aside
  }
}

// Returns the aside that `position` is in, reading on from a place that's in none.
pub fn around(text: [u8], position: Int, from: Int = 0) -> Aside? {
  var at = from
  loop {
    aside = try first_between(text, at, position, any_opener)
    if aside.end > position { return aside }
    at = aside.end
  }
}

// Goes through the start and the end of each stretch of text that's in no closed comment.
pub fn outside_comments(text: [u8]) -> Stretches { Stretches { text } }

pub type Stretches { text: [u8], at: Size = 0 }

pub Stretches is Iterator {
  fn next(edit self) -> (Size, Size)? {
    if @at == @text.size { return none }

    start = @at
    found = first_between(@text, start, @text.size, comment_opener)
    @at = found?.end else @text.size
    if found is some(aside) and aside.kind is :comment {
      (start, aside.start)
    } else {
      (start, @at)
    }
  }
}

pub fn leaves_comment_open(text: [u8]) -> Bool {
  all_in(text).any(aside => aside.kind is :unclosed_comment)
}

pub fn has_comment_mark(text: Str) -> Bool { text.contains("<!--") or text.contains("-->") }
