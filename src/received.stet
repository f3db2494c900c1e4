// Reads the record of hybrid seed that was bought or swapped, such as "F3 of Poblano x Habanero".
import ./markdown/asides { has_comment_mark }
import ./markdown/fields { words_and_signs }
import ./markdown/lines { Span }
import ./varieties { Name }

const max_generation = 99
const max_nesting = 20

pub table Mistake | advice: Str {
  bad_code        | "needs a code from F1 to F99, or one such as BC1 or BC1F2. Write one first"
  no_of           | `needs "of" after its code. Write it as in "F3 of Poblano x Habanero"`
  missing_side    | `is missing a side of a cross. Add a variety, or "unknown"`
  third_side      | `has more than two sides in a cross. Add parentheses, as in "(A x B) x C"`
  unpaired        | "has an unpaired parenthesis. Add the other one, or delete it"
  too_deep        | "has crosses in parentheses more than 20 deep. Leave out the earliest"
  needless_pair   | "has parentheses around a whole cross. Delete them, or add the other side"
  after_pair      | `has a name that begins with a parenthesis. Move that, or add a missing "x"`
  sign_in_name    | `has "x" or "×" in a name's parentheses. Delete it, or add an "x" before them`
  capital_x       | `has a lone "X" that doesn't end a name. Write "x" or "×" to join two sides`
  comment_mark    | `has "<!--" or "-->" in a variety's name. Move it out, or delete it`
}

pub type Generation = Int where 1 <= it <= max_generation

// The number of crosses back is there only if the grower wrote it.
pub data Code { times_back: Int? = none, generation: Generation }

// An imagined plant. Its parents are earlier plants of the same record.
pub type Plant = founder(written: Str) | crossed(mother: Size, father: Size)

// The founders are in the order that they were mentioned. The parents are those of the last cross.
pub data Hybrid { code: Code, plants: List<Plant>, mother: Size, father: Size }

pub fn Hybrid.varieties(self) -> List<Name> {
  @plants.filter_map(plant => if plant is :founder(written) { Name(written) } else { none })
}

// Fails with a Mistake.
pub fn parse(text: Str) -> Hybrid {
  words = words_and_signs(text, ['(', ')', '×'])
  code = read_code(words.first()?.text else "") else fail Mistake.bad_code
  if not (words.get(1) is some(word) and word.text.equals_no_case_ascii("of")) {
    fail Mistake.no_of
  }

  if not are_paired(words) { fail Mistake.unpaired }

  var reader = Reader { text, words: words[2..] }
  (mother, father) = reader.cross(0)
  Hybrid { code, plants: reader.plants, mother, father }
}

fn read_code(word: Str) -> Code? {
  capitals = word.upper_ascii()
  (before, after) = capitals.cut('F')
  generation = try Generation.of(try read_number(after else "1"))
  if before.is_empty() and after is not none { return Code { generation } }
  Code { times_back: try read_number(try before.strip_prefix("BC")), generation }
}

fn read_number(digits: Str) -> Int? {
  if digits.starts_with("0") { none } else { digits.parse_digits(10) }
}

fn are_paired(words: [Span]) -> Bool {
  var open = 0
  for word in words {
    open += change_in_depth(word.text)
    if open < 0 { return false }
  }

  open == 0
}

table change_in_depth(word: Str) -> Int {
  "("  => 1
  ")"  => -1
  else => 0
}

// The words are those of `text`, and their parentheses are paired.
type Reader { text: Str, words: [Span], at: Size = 0, plants: List<Plant> = [] }

fn Reader.is_at(self, word: Str) -> Bool { @words.get(@at)?.text == word }
fn Reader.is_at_sign(self) -> Bool { @is_at("x") or @is_at("×") }
fn Reader.is_at_close(self) -> Bool { @at == @words.size or @is_at(")") }
fn Reader.is_past_side(self) -> Bool { @is_at_sign() or @is_at_close() }

fn Reader.add(edit self, take plant: Plant) -> Size {
  @plants.push(plant)
  @plants.size - 1
}

// Reads up to a closing parenthesis or the end, and returns the mother and the father.
fn Reader.cross(edit self, depth: Int) -> (Size, Size) {
  mother = @side(depth)
  if @is_at_close() {
    if @plants[mother] is not :founder(_) { fail Mistake.needless_pair }
    return (mother, @add(@plants[mother]))
  }

  @at += 1
  father = @side(depth)
  if @is_at_sign() { fail Mistake.third_side }
  (mother, father)
}

fn Reader.side(edit self, depth: Int) -> Size {
  if @is_past_side() { fail Mistake.missing_side }
  if not @is_at("(") { return @founder() }
  if depth == max_nesting { fail Mistake.too_deep }

  @at += 1
  (mother, father) = @cross(depth + 1)
  @at += 1
  if not @is_past_side() { fail Mistake.after_pair }
  @add(:crossed(mother, father))
}

fn Reader.founder(edit self) -> Size {
  start = @words[@at].start
  var open = 0
  while open > 0 or not @is_past_side() {
    if @is_at_sign() { fail Mistake.sign_in_name }
    must_end = @is_at("X")
    open += change_in_depth(@words[@at].text)
    @at += 1
    if must_end and (open > 0 or not @is_past_side()) { fail Mistake.capital_x }
  }

  last = @words[@at - 1]
  written = @text[start..last.start + last.text.size]
  if has_comment_mark(Name(written).text) { fail Mistake.comment_mark }
  @add(:founder(written))
}
