// A generation label, and how it's written.

// How the seed was made.
pub table Kind   | words: Str               | has_code: Bool {
  founder        | "founder"                | false
  first_cross    | "first cross"            | true
  selfed         | "self-pollinated"        | true
  sibling_cross  | "sibling cross"          | true
  backcross      | "cross back to a parent" | true
  received       | "received seed"          | true
  unknown_father | "unknown father"         | false
}

// What the generations are counted from.
pub type Start = no_known_cross | cross | backcross(times: Int, parent: Size)

// A label that was written in any other form would be taken for the grower's on the next run.
pub data Label { kind: Kind, start: Start, generations_since: Size = 0 }
  where kind.has_code == (start is not :no_known_cross or generations_since > 0)

pub fn Label.times_back(self) -> Int? {
  if @start is :backcross(times, _) { times } else { none }
}

// The breeder's short form. A cross is itself F1, so the generation after it is F2.
fn Label.code(self) -> Text? {
  match (@start, @generations_since) {
    (:no_known_cross, 0) => none
    (:no_known_cross, since) => "S{since}"
    (:cross, since) => "F{since + 1}"
    (:backcross(times, _), 0) => "BC{times}"
    (:backcross(times, _), since) => "BC{times}F{since + 1}"
  }
}

pub fn Label.text(self) -> Text {
  claim result.ends_with("self-pollinated") == (@kind is :selfed)
  claim result.ends_with("received seed") == (@kind is :received)

  if @code() is some(code) { "{code} {@kind.words}" } else { @kind.words }
}

// Tells a label from a note of the grower's, such as "blue pot" or "first cross".
pub fn is_label(text: Str) -> Bool {
  (first, rest) = text.cut(' ')
  has_code = is_code(first)
  words = if has_code { rest else return false } else { text }
  Kind.all.any(kind => kind.words == words and kind.has_code == has_code)
}

fn is_code(word: Str) -> Bool {
  if word.strip_prefix("BC") is some(numbers) {
    (times, generation) = numbers.cut('F')
    return is_number(times) and is_number(generation else times)
  }

  word.bytes is ['F' | 'S', ..] and is_number(word[1..])
}

fn is_number(text: Str) -> Bool {
  not text.is_empty() and text.bytes.all(byte => byte.is_digit())
}

expect is_label(each("founder", "unknown father", "F1 first cross", "BC2F10 self-pollinated"))
expect not is_label(each("", "F2", "blue pot", "my first cross", "2025 first cross", "B founder"))
expect not is_label(each("BCF2 founder", "BC1Fall founder", "Spring founder"))
expect not is_label("{each("B", "BCF2", "BC1Fall", "Spring")} first cross")

test "every label that's written is known again" (kind: Kind, times: u8, since: u8) {
  start: Start = each(:no_known_cross, :cross, :backcross(times, 0))
  if kind.has_code == (start is not :no_known_cross or since > 0) {
    expect is_label(Label { kind, start, generations_since: since }.text())
  }
}
