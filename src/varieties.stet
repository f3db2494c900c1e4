// A variety's name, and the varieties that a notebook has. A plain Str is always a name as it was
// written, marks and all. Make a Name of it once, and ask that for any other form.
import text_search
import unicode

// A name as the command shows it.
pub type Name { pub readonly text: Text }

// Leaves out stars and underscores, unless they're between two letters or digits. Characters that
// can't be seen stay, since some scripts need them to be shown right.
pub fn Name.new(written: Str) -> Name {
  if not written.has('*') and not written.has('_') { return Name { text: written } }

  var name = "", gap = "", last = ' '
  for char in written.chars {
    if char is '*' | '_' or is_unseen(char) {
      gap.push_char(char)
      continue
    }

    kept = if is_alphanumeric(last) and is_alphanumeric(char) { gap } else { without_emphasis(gap) }
    name.add(kept)

    // Marks that were a word by themselves don't leave two spaces.
    if kept == gap or not last.is_space() or not char.is_space() { name.push_char(char) }
    gap.clear()
    last = char
  }

  Name { text: name + without_emphasis(gap) }
}

fn without_emphasis(text: Str) -> Text { text.replace("*", "").replace("_", "") }

// An accent that's typed as a character of its own is part of its letter.
fn is_alphanumeric(char: Char) -> Bool {
  unicode.is_letter(char)
    or unicode.category(char) is :decimal_number | :nonspacing_mark | :spacing_mark
}

// What a reader sees of the name.
pub fn Name.as_seen(self) -> Text {
  if not @text.chars.any(is_unseen) { return @text }
  unicode.trim(unicode.split_where(@text, is_unseen).join(""))
}

// Names that look alike but for capitals, accents or spacing have one key, and are one variety.
pub fn Name.key(self) -> Text { unicode.words(text_search.fold(@as_seen())).join(" ") }

fn is_unseen(char: Char) -> Bool {
  match char {
    ' '..='~' => false
    '\u{0}'..='\u{9F}' => not char.is_space()  // the control characters
    else => unicode.is_default_ignorable(char)
  }
}

// Where a share comes from.
pub type Source = variety(Name) | unknown

pub fn Source.text(self) -> Str {
  match self {
    :variety(name) => name.text
    :unknown => "unknown"
  }
}

// Orders tied shares. Unlike a name's key, it keeps the spacing.
pub fn Source.sort_key(self) -> Text {
  match self {
    :variety(name) => text_search.fold(name.as_seen())
    :unknown => "unknown"
  }
}

pub spec fn is_source_of(source: Source, written: Str) -> Bool {
  is_unknown =
    Name(written).as_seen() == "?" or Name(written).as_seen().equals_no_case_ascii("unknown")
  match source {
    :unknown => is_unknown
    :variety(name) => not is_unknown and name.key() == Name(written).key()
  }
}

// These words stand for an unknown parent too.
pub fn means_unknown(word: Str) -> Bool { word == "?" or word.equals_no_case_ascii("unknown") }

// The names that this run or an earlier one may write among the shares.
pub type Varieties {
  first_spellings: Map<Text, Name>,
  pub readonly most_commas: Int,  // in any name that a record has now
}
  claim every key, name in @first_spellings { name.key() == key }

// Takes the names in the notebook's records, in order.
pub fn Varieties.new(names: [Name]) -> Varieties {
  var known = Varieties { first_spellings: Map(), most_commas: 0 }
  for name in names { known.add(name) }

  known.add(Name("unknown"))
  known.most_commas = known.first_spellings.map((key, _) => key.count(", ")).max() else 0
  known
}

pub fn Varieties.add(edit self, name: Name) { _ = @first_spellings.get_or_insert(name.key(), name) }

pub fn Varieties.has(self, name: Name) -> Bool { @first_spellings.has(name.key()) }

// Whether a name is one of these, or begins with one.
pub fn Varieties.has_start_of(self, name: Name) -> Bool {
  key = name.key()
  @first_spellings.has(key) or @first_spellings.any((known, _) => key.starts_with(known))
}

// Gives a variety its first spelling, so that it has one share. The name has to be one of these.
pub fn Varieties.source(self, name: Name) -> Source {
  if means_unknown(name.as_seen()) { return :unknown }
  :variety(@first_spellings[name.key()])
}

pub spec fn Varieties.is_first_spelling(self, name: Name) -> Bool {
  @first_spellings.get(name.key()) == name
}
