// A generation label, and how it's written.

// How the seed was made.
pub table Kind   | words: Str {
  founder        | "founder"
  first_cross    | "first cross"
  selfed         | "self-pollinated"
  sibling_cross  | "sibling cross"
  backcross      | "cross back to a parent"
  unknown_father | "unknown father"
}

// What the generations are counted from.
pub type Start = no_known_cross | cross | backcross(times: Int, parent: Size)

pub data Label { kind: Kind, start: Start, generations_since: Int = 0 }

// The breeder's short form. A cross is itself F1, so the generation after it is F2.
fn Label.code(self) -> Text? {
  match (@start, @generations_since) {
    (:no_known_cross, 0) => none
    (:no_known_cross, since) => "S{since}"
    (:cross, since) => "F{since + 1}"
    (:backcross(times, _), 0) => "BC{times}"
    (:backcross(times, _), since) => "BC{times}F{since + 1}"
  }
}

pub fn Label.text(self) -> Text {
  if @code() is some(code) { "{code} {@kind.words}" } else { @kind.words }
}

// Tells a label from a note of the grower's, such as "blue pot" or "my first cross".
pub fn is_label(text: Str) -> Bool {
  (code, rest) = text.cut(' ')
  is_code = code.bytes.all(byte => byte is 'B' | 'C' | 'F' | 'S' | '0'..='9')
  words = if is_code { rest else return false } else { text }
  Kind.all.any(kind => kind.words == words)
}

expect is_label(each("founder", "unknown father", "F1 first cross", "BC2F10 self-pollinated"))
expect not is_label(each("", "F2", "blue pot", "my first cross"))
