// Tells the shares that the command wrote from a line that the grower has added to. A variety's
// name is free text, and may since have been corrected, so what isn't clearly one is a remark.
import big { Nat }
import system
import unicode
import ./entries { Entry }
import ./varieties { Name, Varieties }

// The varieties that the records name, and those that they named at the last run.
pub fn known_varieties(entries: [Entry]) -> Varieties {
  var varieties = Varieties(entries.flat_map(entry => entry.varieties()))
  former = former_names(entries, varieties)
  for name in former { varieties.add(name) }

  varieties
}

// A name that was just corrected is still on the line of its founder or its received seed, and on a
// descendant's.
fn former_names(entries: [Entry], varieties: Varieties) -> List<Name> {
  var mentions = Map<Text, Int>()
  for entry in entries {
    line = entry.stated(:ancestry)?.field.value else continue
    if entry.hybrid is none and not line.starts_with("all ") { continue }
    for name in names_in(line, varieties) else [] {
      if not is_one_word(name) { mentions[name] = 0 }
    }
  }

  mentions.retain((name, _) => is_plain(name) and not varieties.has_start_of(Name(name)))
  if mentions.is_empty() { return [] }

  for entry in entries {
    line = entry.stated(:ancestry)?.field.value else continue
    var names = names_in(line, varieties) else continue
    names.sort()
    names.dedup()  // A name that's twice on one line isn't yet on another.
    for name in names {
      if mentions.has(name) { mentions[name] += 1 }
    }
  }

  mentions.retain((_, count) => count > 1)
  mentions.map((name, _) => Name(name))
}

fn is_plain(name: Str) -> Bool {
  name.chars.all(char => char is '-' | '\'' or not unicode.is_punctuation_or_symbol(char))
}

fn is_one_word(name: Str) -> Bool { name.chars.all(is_in_word) }

fn is_in_word(char: Char) -> Bool {
  not char.is_space() and not unicode.is_punctuation_or_symbol(char)
}

// Whether a line has only shares, so that replacing it loses nothing of the grower's.
pub fn has_only_shares(line: Str, varieties: Varieties) -> Bool {
  names = names_in(line, varieties) else return false
  names.all(name => is_one_word(name) or varieties.has(Name(name)))
}

// Whether a line has only shares, whose varieties may have left the notebook since.
pub fn has_only_past_shares(line: Str, varieties: Varieties) -> Bool {
  names = names_in(line, varieties) else return false
  names.all(name => is_plain(name) or varieties.has(Name(name)))
}

// Whether two lines give the same shares, and differ by stars, underscores or unseen characters in
// their names. Those may have put tied shares in another order.
pub fn differ_only_in_marks(one: Str, other: Str, varieties: Varieties) -> Bool {
  (Name(one).as_seen() != one or Name(other).as_seen() != other)
    and sorted_shares(one, varieties) is some(shares)
    and sorted_shares(other, varieties) == shares
}

fn sorted_shares(line: Str, varieties: Varieties) -> List<Text>? {
  shares = try shares_in(line, varieties)
  shares.map(share => "{share.amount} {Name(share.name).key()}").sorted()
}

fn names_in(line: Str, varieties: Varieties) -> List<Str>? {
  shares = try shares_in(line, varieties)
  shares.map(share => share.name)
}

data WrittenShare { amount: Str, name: Str }

// Returns each fraction and the text after it, if they sum to one. The last runs to the line's end.
fn shares_in(line: Str, varieties: Varieties) -> List<WrittenShare>? {
  if line.strip_prefix("all ") is some(name) { return [WrittenShare { amount: "all", name }] }

  // The sum so far is count / 2^halvings.
  var shares = List<WrittenShare>(), rest = line, count = Nat.zero(), halvings = 0
  loop {
    (amount, some(after)) = rest.cut(' ') else return none
    (numerator, exponent) = try read_fraction(amount)
    common = max(halvings, exponent)
    count = count.shl(common - halvings).add(numerator.shl(common - exponent))
    halvings = common
    if count.trailing_zeros() == halvings and count.count_ones() == 1 {
      return shares + [WrittenShare { amount, name: after }]
    }

    end = try comma_after_name(after, varieties)
    shares.push(WrittenShare { amount, name: after[..end] })
    rest = after[end + ", ".size..]
  }
}

// Finds the first comma that isn't part of a variety's name.
fn comma_after_name(text: Str, varieties: Varieties) -> Int? {
  var comma: Int = try text.find_bytes(", ")
  var end = comma
  for _ in 0..varieties.most_commas {
    distance = text[comma + 1..].find_bytes(", ") else break
    comma += 1 + distance
    if varieties.has(Name(text[..comma])) { end = comma }
  }

  end
}

// Reads "3/8" as (3, 3), since a share's denominator is always a power of two.
fn read_fraction(word: Str) -> (Nat, Int)? {
  (above, below) = word.cut('/')
  denominator = try Nat.parse_decimal(try below, system.no_limit)
  if denominator.count_ones() != 1 { return none }
  (try Nat.parse_decimal(above, system.no_limit), denominator.bit_length() - 1)
}
