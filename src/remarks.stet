// Tells the shares that the command wrote from a line that the grower has added to. A variety's
// name is free text, and may since have been corrected, so what isn't clearly one is a remark.
import big { Nat }
import system
import unicode
import ./ancestry { as_seen, variety_key }
import ./entries { Entry }

// The keys of the names that an earlier run may have written, and the most commas in any of them.
pub type Varieties { names: Set<Text>, most_commas: Int }

pub fn Varieties.new(entries: [Entry]) -> Varieties {
  var names = Set.of(entries.flat_map(entry => entry.varieties()).map(name => variety_key(name)))
  names.add("unknown")
  most_commas = names.map(name => name.count(", ")).max() else 0
  var varieties = Varieties { names, most_commas }
  varieties.names.add_all(varieties.former_names(entries))
  varieties
}

// A name that was just corrected is still on the line of its founder or its received seed, and on a
// descendant's.
fn Varieties.former_names(self, entries: [Entry]) -> Set<Text> {
  var mentions = Map<Text, Int>()
  for entry in entries {
    line = entry.stated(:ancestry)?.field.value else continue
    if entry.hybrid is none and not line.starts_with("all ") { continue }
    for name in @names_in(line) else [] {
      if not is_one_word(name) { mentions[name] = 0 }
    }
  }

  mentions.retain((name, _) => is_plain(name) and not begins_with_any(name, @names))
  if mentions.is_empty() { return Set() }

  for entry in entries {
    line = entry.stated(:ancestry)?.field.value else continue
    var names = @names_in(line) else continue
    names.sort()
    names.dedup()  // A name that's twice on one line isn't yet on another.
    for name in names {
      if mentions.has(name) { mentions[name] += 1 }
    }
  }

  mentions.retain((_, count) => count > 1)
  Set.of(mentions.map((name, _) => variety_key(name)))
}

fn is_plain(name: Str) -> Bool {
  name.chars.all(char => char is '-' | '\'' or not unicode.is_punctuation_or_symbol(char))
}

fn is_one_word(name: Str) -> Bool { name.chars.all(is_in_word) }

fn is_in_word(char: Char) -> Bool {
  not char.is_space() and not unicode.is_punctuation_or_symbol(char)
}

fn begins_with_any(name: Str, keys: Set<Text>) -> Bool {
  key = variety_key(name)
  keys.has(key) or keys.any(known => key.starts_with(known))
}

// Whether a line has only shares, so that replacing it loses nothing of the grower's.
pub fn Varieties.has_only_shares(self, line: Str) -> Bool {
  names = @names_in(line) else return false
  names.all(name => is_one_word(name) or @names.has(variety_key(name)))
}

// Whether a line has only shares, whose varieties may have left the notebook since.
pub fn Varieties.has_only_past_shares(self, line: Str) -> Bool {
  names = @names_in(line) else return false
  names.all(name => is_plain(name) or @names.has(variety_key(name)))
}

// Whether two lines give the same shares, and differ by stars, underscores or unseen characters in
// their names. Those may have put tied shares in another order.
pub fn Varieties.differ_only_in_marks(self, one: Str, other: Str) -> Bool {
  (as_seen(one) != one or as_seen(other) != other)
    and @sorted_shares(one) is some(shares)
    and @sorted_shares(other) == shares
}

fn Varieties.sorted_shares(self, line: Str) -> List<Text>? {
  shares = try @shares_in(line)
  shares.map(share => "{share.amount} {variety_key(share.name)}").sorted()
}

fn Varieties.names_in(self, line: Str) -> List<Str>? {
  shares = try @shares_in(line)
  shares.map(share => share.name)
}

data WrittenShare { amount: Str, name: Str }

// Returns each fraction and the text after it, if they sum to one. The last runs to the line's end.
fn Varieties.shares_in(self, line: Str) -> List<WrittenShare>? {
  if line.strip_prefix("all ") is some(name) { return [WrittenShare { amount: "all", name }] }

  // The sum so far is count / 2^halvings.
  var shares = List<WrittenShare>(), rest = line, count = Nat.zero(), halvings = 0
  loop {
    (amount, some(after)) = rest.cut(' ') else return none
    (numerator, exponent) = try read_fraction(amount)
    common = max(halvings, exponent)
    count = count.shl(common - halvings).add(numerator.shl(common - exponent))
    halvings = common
    if count.trailing_zeros() == halvings and count.count_ones() == 1 {
      return shares + [WrittenShare { amount, name: after }]
    }

    end = try @comma_after_name(after)
    shares.push(WrittenShare { amount, name: after[..end] })
    rest = after[end + ", ".size..]
  }
}

// Finds the first comma that isn't part of a variety's name.
fn Varieties.comma_after_name(self, text: Str) -> Int? {
  var comma: Int = try text.find_bytes(", ")
  var end = comma
  for _ in 0..@most_commas {
    distance = text[comma + 1..].find_bytes(", ") else break
    comma += 1 + distance
    if @names.has(variety_key(text[..comma])) { end = comma }
  }

  end
}

// Reads "3/8" as (3, 3), since a share's denominator is always a power of two.
fn read_fraction(word: Str) -> (Nat, Int)? {
  (above, below) = word.cut('/')
  denominator = try Nat.parse_decimal(try below, system.no_limit)
  if denominator.count_ones() != 1 { return none }
  (try Nat.parse_decimal(above, system.no_limit), denominator.bit_length() - 1)
}
