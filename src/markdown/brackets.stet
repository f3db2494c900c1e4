// Finds the square brackets in a heading, which is where a label goes.
import ./asides
import ./lines { Line, Span }

pub spec fn holds_in_brackets(line: Line, span: Span) -> Bool {
  at = span.start - line.start
  line.holds(span.text, span.start)
    and 1 <= at
    and at + span.text.size < line.text.size
    and line.text[at - 1] == '['
    and line.text[at + span.text.size] == ']'
}

// Returns what stands in plain brackets. That leaves out inline links and pictures, and whatever is
// escaped, struck out, in code or in a comment.
pub fn bracketed(line: Line) -> List<Span> {
  claim every span in result { holds_in_brackets(line, span) }

  var found = List<Span>()
  for pair in outer_pairs(line.text) {
    if line.text.get(pair.open - 1) is some('!' | '\\') or line.text.get(pair.close + 1) == '(' {
      continue
    }

    found.push(Span {
      start: line.start + pair.open + 1,
      text: line.text[pair.open + 1..pair.close],
    })
  }

  found
}

// Whether another pair of brackets is directly before or after the pair around `span`.
pub fn has_brackets_touching(line: Line, span: Span) -> Bool {
  open = span.start - line.start - 1
  close = open + 1 + span.text.size
  outer_pairs(line.text).any(other => other.close == open - 1 or other.open == close + 1)
}

data Pair { open: Size, close: Size }

spec fn Pair.is_in(self, text: [u8]) -> Bool {
  @open < @close < text.size and text[@open] == '[' and text[@close] == ']'
}

const square_brackets = ascii_set("[]")

// Finds the pairs of square brackets that aren't inside another pair, an aside or a link's address.
fn outer_pairs(text: [u8]) -> List<Pair> {
  claim every pair in result { pair.is_in(text) }

  // No search for the end of an address goes past this, so each byte is searched just once.
  last_parenthesis = text.find_last(')') else 0
  var pairs = List<Pair>(), unclosed = List<Size>(), at = 0
  while text[at..].find_in(square_brackets) is some(distance) {
    invariant every open in unclosed { open < at and open < text.size and text[open] == '[' }

    if asides.around(text, at + distance, from: at) is some(aside) {
      at = aside.end
      continue
    }

    at += distance
    if text[at] == '[' {
      unclosed.push(at)
    } else if text[at] == ']' and unclosed.pop() is some(open) {
      while pairs.last() is some(inner) and inner.open > open { _ = pairs.pop() }
      pairs.push(Pair { open, close: at })
      if text.get(at + 1) == '(' and at < last_parenthesis { at += text[at..].find_or_end(')') }
    }

    at += 1
  }

  pairs
}

// Returns what's before the first bracket, or before the picture or the aside that it's part of.
pub fn before_brackets(text: Str) -> Str {
  bracket = text.find('[') else return text
  if asides.around(text, bracket) is some(aside) { return text[..aside.start] }
  text[..bracket].trim_suffix("!").trim_suffix("\\")
}
