// Turns what the grower recorded into a pedigree, with one origin for each entry. After those come
// the plants that are imagined for received seed.
import unicode
import ./entries { Entry, Record, Subject, Topic }
import ./markdown/asides { has_comment_mark }
import ./notebook { Notebook }
import ./pedigree { Origin, Pedigree }
import ./problem { Problem }
import ./received
import ./unread { UnreadLine, father_advice, likeliest_father_line }
import ./varieties { Name, Source, Varieties, means_unknown }

// What the grower wrote about a seed's father.
type Father = unstated | unknown | itself | named(Size)

fn seed_origin(mother: Size, father: Father, is_protected: Bool) -> Origin {
  spec is_said_selfed = father is :itself or father == :named(mother)

  // Seed from an unprotected flower is never self-pollinated without the grower saying so.
  claim if not is_protected and result is :selfed(_) { is_said_selfed }
  claim (result is :selfed(_)) == (is_said_selfed or (is_protected and father is :unstated))

  // Its parents are just the plants that the grower named.
  claim every plant: Size {
    result.has_parent(plant) == (plant == mother or father == :named(plant))
  }

  match father {
    :named(plant) if plant != mother => :crossed(mother, plant)
    :named(_) | :itself => :selfed(mother)
    :unstated if is_protected => :selfed(mother)
    :unstated | :unknown => :unknown_father(mother)
  }
}

// Whether the entry at `position` is the plant or the packet that a record names.
spec fn is_named(entries: [Entry], position: Int, subject: Subject, record: Record?) -> Bool {
  0 <= position < entries.size
    and entries[position].subject == subject
    and record is some(naming)
    and unicode.name_key(entries[position].name) == unicode.name_key(naming.field.value)
}

spec fn says(entry: Entry, topic: Topic, word: Str) -> Bool {
  entry.stated(topic) is some(record) and record.field.value.equals_no_case_ascii(word)
}

spec fn says_unknown(entry: Entry, topic: Topic) -> Bool {
  says(entry, topic, "unknown") or entry.stated(topic)?.field.value == "?"
}

// The father is given as "self" or as the mother, or isn't given and the flower was protected.
spec fn is_recorded_selfed(seed: Entry) -> Bool {
  mother = seed.stated(:mother) else return false
  father = seed.stated(:father) else return says(seed, :protected, "yes")
  says(seed, :father, "self")
    or (not says_unknown(seed, :father)
      and unicode.name_key(father.field.value) == unicode.name_key(mother.field.value))
}

spec fn is_father_in_doubt(entry: Entry, unread_lines: [UnreadLine]) -> Bool {
  has_sign_of_father = entry.record(:father) is not none
    or any line in unread_lines { line.is_suspect or line.near_miss is some(:father) }
  says(entry, :protected, "yes")
    and entry.stated(:father) is none
    and (entry.subject is :plant or has_sign_of_father)
}

// Whether an origin is what the records of a seed say.
spec fn is_recorded_in(origin: Origin, position: Int, entries: [Entry]) -> Bool {
  seed = entries.get(position) else return false
  if (origin is :received(_, _, _)) != (seed.stated(:received) is not none) { return false }

  first = first_imagined_for(position, entries)
  (origin is :selfed(_)) == is_recorded_selfed(seed) and match origin {
    :founder(source) =>
      seed.stated(:variety) is some(record) and is_source_of(source, record.field.value)
    :selfed(mother) => is_named(entries, mother, :plant, seed.stated(:mother))
    :unknown_father(mother) => is_named(entries, mother, :plant, seed.stated(:mother))
      and (seed.stated(:father) is none or says_unknown(seed, :father))
    :crossed(mother, father) => is_named(entries, mother, :plant, seed.stated(:mother))
      and is_named(entries, father, :plant, seed.stated(:father))
    :received(mother, father, selfings) => seed.hybrid is some(hybrid)
      and mother == first + hybrid.mother
      and father == first + hybrid.father
      and selfings + 1 == hybrid.code.generation
  }
}

spec fn is_source_of(source: Source, written: Str) -> Bool {
  is_unknown =
    Name(written).as_seen() == "?" or Name(written).as_seen().equals_no_case_ascii("unknown")
  match source {
    :unknown => is_unknown
    :variety(name) => not is_unknown and name.key() == Name(written).key()
  }
}

// Each record's imagined plants follow the last record's, so that no two records share one.
spec fn first_imagined_for(position: Int, entries: [Entry]) -> Int {
  claim result >= entries.size

  if not (0 < position <= entries.size) { return entries.size }
  first_imagined_for(position - 1, entries) + (entries[position - 1].hybrid?.plants.size else 0)
}

// Whether the origins from `first` on are the founders and the crosses in an entry's record.
spec fn has_imagined(origins: [Origin], first: Int, entry: Entry) -> Bool {
  hybrid = entry.hybrid else return true
  every at, plant in hybrid.plants {
    0 <= first + at < origins.size and is_imagined_as(origins[first + at], plant, first)
  }
}

spec fn is_imagined_as(origin: Origin, plant: received.Plant, first: Int) -> Bool {
  match plant {
    :founder(name) => origin is :founder(source) and is_source_of(source, name)
    :crossed(mother, father) =>
      origin is :crossed(a, b) and a == first + mother and b == first + father
  }
}

// An entry's seed is recorded in the packet that it was sown from, or else in the entry itself.
spec fn is_origin_of(origin: Origin, position: Int, entries: [Entry]) -> Bool {
  entry = entries.get(position) else return false
  if entry.stated(:sown_from) is none { return is_recorded_in(origin, position, entries) }
  any packet in 0..entries.size {
    is_named(entries, packet, :packet, entry.stated(:sown_from))
      and is_recorded_in(origin, packet, entries)
  }
}

// Whether the grower called an entry's seed self-pollinated, there or in its packet's entry.
pub spec fn is_called_selfed(entry: Entry, entries: [Entry]) -> Bool {
  if entry.stated(:sown_from) is none { return is_recorded_selfed(entry) }
  any packet in 0..entries.size {
    is_named(entries, packet, :packet, entry.stated(:sown_from))
      and is_recorded_selfed(entries[packet])
  }
}

// Whether an entry has a "Received as" record, or the packet that it was sown from has.
pub spec fn is_called_received(entry: Entry, entries: [Entry]) -> Bool {
  entry.stated(:received) is not none or any packet in 0..entries.size {
    is_named(entries, packet, :packet, entry.stated(:sown_from))
      and entries[packet].stated(:received) is not none
  }
}

spec fn have_distinct_names(entries: [Entry]) -> Bool {
  every later, entry in entries {
    every earlier in 0..later {
      entries[earlier].subject != entry.subject
        or unicode.name_key(entries[earlier].name) != unicode.name_key(entry.name)
    }
  }
}

// Fails with the first Problem in the records.
pub fn trace_family(book: Notebook) -> Pedigree {
  claim if succeeds { have_distinct_names(book.entries) }
  claim if succeeds {
    result.origins.size == first_imagined_for(book.entries.size, book.entries)
      and every position, entry in book.entries {
        is_origin_of(result.origins[position], position, book.entries)
          and has_imagined(result.origins, first_imagined_for(position, book.entries), entry)
      }
  }

  claim if succeeds {
    every position, entry in book.entries {
      (result.origins[position] is :received(_, _, _)) == is_called_received(entry, book.entries)
    }
  }

  claim if succeeds {
    every position, entry in book.entries {
      (result.origins[position] is :selfed(_)) == is_called_selfed(entry, book.entries)
    }
  }

  // A plant is self-pollinated only by its own "Father" line, or by its packet.
  claim if succeeds {
    every position, entry in book.entries {
      if entry.subject is :plant and result.origins[position] is :selfed(_) {
        entry.stated(:father) is not none or entry.stated(:sown_from) is not none
      }
    }
  }

  // A protected flower with no father stops the edit, except in a packet with no sign of one.
  claim if succeeds {
    every position, entry in book.entries {
      not is_father_in_doubt(entry, book.unread_lines[position])
    }
  }

  // A packet with a suspect line is self-pollinated only by its "Father" record.
  claim if succeeds {
    every position, entry in book.entries {
      if entry.subject is :packet and result.origins[position] is :selfed(_) {
        entry.stated(:father) is not none
          or every line in book.unread_lines[position] { not line.is_suspect }
      }
    }
  }

  // No variety's share is split between two spellings.
  claim if succeeds {
    every one in result.origins {
      every other in result.origins {
        if one is :founder(:variety(a)) and other is :founder(:variety(b)) {
          (a == b) == (a.key() == b.key())
        }
      }
    }
  }

  index = Index(book.entries, book.varieties)
  var origins = List<Origin>()
  for position in 0..book.entries.size {
    invariant origins.size == position
    invariant every done, origin in origins { is_origin_of(origin, done, book.entries) }

    // Each founder so far has its variety as it was first spelled.
    invariant every origin in origins { index.has_first_spelling(origin) }

    origins.push(index.origin(position, book.unread_lines))
  }

  index.add_imagined(edit origins)

  // Recorded and imagined founders take their names from one list of spellings.
  prove every origin in origins { index.has_first_spelling(origin) }
  Pedigree(origins) catch pedigree.Cycle(cycle) { fail cycle_problem(book.entries, cycle.plants) }
}

fn cycle_problem(entries: [Entry], cycle: [Size]) -> Problem {
  steps = cycle.map(plant => {
    entry = entries[plant]
    packet = if entry.stated(:sown_from) is some(sown) {
      ", sown from {sown.field.value}"
    } else {
      ""
    }

    "{entry.name} (line {entry.heading.number}{packet})"
  })

  first = entries[cycle[0]]
  chain = steps.join(", a child of ")
  first.problem("{first.name} is listed as its own ancestor: {chain}, a child of {first.name}")
}

fn means_itself(word: Str) -> Bool { word.equals_no_case_ascii("self") }

// Looks up entries and varieties by name.
type Index {
  entries: [Entry],
  positions: Map<(Subject, Text), Size>,
  varieties: read Varieties,
  first_imagined: List<Size>,  // where each entry's imagined plants start in the pedigree
}
  claim every key, position in @positions {
    position < @entries.size
      and key.0 == @entries[position].subject
      and key.1 == unicode.name_key(@entries[position].name)
  }
  claim every position, first in @first_imagined { first == first_imagined_for(position, @entries) }

fn Index.new(entries: [Entry], varieties: Varieties) -> Index {
  claim if succeeds {
    identical(result.entries, entries) and have_distinct_names(entries)
  }

  var positions = Map<(Subject, Text), Size>()
  var first_imagined = List<Size>(), family_size: Size = entries.size
  for position, entry in entries {
    // The family so far is all the entries, and the imagined plants of those above this one.
    invariant first_imagined.size == position
      and family_size == first_imagined_for(position, entries)

    // Each entry so far knows where its own imagined plants start.
    invariant every done, first in first_imagined { first == first_imagined_for(done, entries) }

    if entry.subject is :plant and (means_unknown(entry.name) or means_itself(entry.name)) {
      fail entry.problem("a plant can't be named \"{entry.name}\", which is a kind of father")
    }

    key = (entry.subject, unicode.name_key(entry.name))
    if positions.get(key) is some(first) {
      line = entries[first].heading.number
      fail entry.problem("line {line} already has a {entry.subject.name} named \"{entry.name}\"")
    }

    positions[key] = position
    first_imagined.push(family_size)
    if entry.hybrid is some(hybrid) { family_size += hybrid.plants.size }
  }

  Index { entries, positions, varieties, first_imagined }
}

spec fn Index.has_first_spelling(self, origin: Origin) -> Bool {
  :founder(:variety(name)) = origin else return true
  @varieties.is_first_spelling(name)
}

fn Index.add_imagined(self, edit origins: List<Origin>) {
  require origins.size == @entries.size
  claim origins.size == first_imagined_for(@entries.size, @entries)
  claim every position, entry in @entries {
    origins[position] == (old origins)[position]
      and has_imagined(origins, first_imagined_for(position, @entries), entry)
  }

  claim every plant in @entries.size..origins.size { @has_first_spelling(origins[plant]) }

  for position, entry in @entries {
    invariant origins.size == first_imagined_for(position, @entries)
    invariant every plant in 0..@entries.size { origins[plant] == (old origins)[plant] }
    invariant every plant in @entries.size..origins.size { @has_first_spelling(origins[plant]) }
    invariant every done in 0..position {
      has_imagined(origins, first_imagined_for(done, @entries), @entries[done])
    }

    hybrid = entry.hybrid else continue
    origins.append(hybrid.plants.map(plant => @imagined_origin(plant, @first_imagined[position])))
  }
}

fn Index.imagined_origin(self, plant: received.Plant, first: Size) -> Origin {
  claim is_imagined_as(result, plant, first) and @has_first_spelling(result)

  match plant {
    :founder(name) => :founder(@varieties.source(Name(name)))
    :crossed(mother, father) => :crossed(first + mother, first + father)
  }
}

fn Index.origin(self, position: Size, unread_lines: [List<UnreadLine>]) -> Origin {
  require position < @entries.size
  claim if succeeds { is_origin_of(result, position, @entries) }
  claim if succeeds { @has_first_spelling(result) }
  claim if succeeds {
    not is_father_in_doubt(@entries[position], unread_lines[position])
  }

  claim if succeeds and @entries[position].stated(:received) is not none {
    @entries[position].stated(:sown_from) is none
  }

  claim if succeeds and @entries[position].subject is :packet {
    @entries[position].stated(:sown_from) is none
  }

  entry = @entries[position]
  if entry.stated(:received) is some(record) {
    refuse_other_records(entry, record)
    hybrid = entry.hybrid else panic("a record of received seed is parsed when it's found")
    first = @first_imagined[position]
    return :received(first + hybrid.mother, first + hybrid.father, hybrid.code.generation - 1)
  }

  sown = entry.stated(:sown_from) else return @recorded_origin(position, unread_lines)
  if entry.subject is :packet { fail sown.problem("only a plant can be sown from a packet") }

  refuse_other_records(entry, sown)
  @origin(@find(:packet, sown), unread_lines)
}

fn Index.recorded_origin(self, position: Size, unread_lines: [List<UnreadLine>]) -> Origin {
  require position < @entries.size
  claim if succeeds and @entries[position].stated(:received) is none {
    is_recorded_in(result, position, @entries)
  }

  claim if succeeds {
    not is_father_in_doubt(@entries[position], unread_lines[position])
  }

  entry = @entries[position]
  if entry.stated(:variety) is some(variety) {
    refuse_other_records(entry, variety)
    name = Name(variety.field.value)
    if has_comment_mark(name.text) {
      fail variety.problem(`a variety's name can't have "<!--" or "-->" in it`)
    }

    return :founder(@varieties.source(name))
  }

  mother = entry.stated(:mother) else fail entry.problem(
    "{entry.name} needs a \"Mother:\" line, or \"Variety:\" if it's a founder"
  )

  if means_unknown(mother.field.value) {
    fail mother.problem("give an unknown mother her own entry, with \"Variety: unknown\"")
  }

  origin = seed_origin(@find(:plant, mother), @father(entry), was_protected(entry))
  refuse_doubtful_selfing(entry, unread_lines[position])
  origin
}

// A protected flower stands in for a father only in a packet that shows no sign of having one. In
// a plant's entry, it may be a note about that plant's own flowers.
fn refuse_doubtful_selfing(entry: Entry, unread_lines: [UnreadLine]) {
  claim if succeeds { not is_father_in_doubt(entry, unread_lines) }

  flower = entry.stated(:protected) else return
  if not was_protected(entry) or entry.stated(:father) is not none { return }

  lack = "{entry.name} has a protected flower, but no father"
  if likeliest_father_line(entry, unread_lines) is some(line) {
    fail flower.problem("{lack} is read on line {line}. {father_advice} in its place")
  }

  if entry.subject is :plant { fail flower.problem("{lack}. {father_advice}") }
}

// A variety, a packet or a received cross settles an origin, so any other record would be ignored.
fn refuse_other_records(entry: Entry, deciding: Record) {
  advice = if deciding.topic is :received { ". Delete one of them" } else { "" }
  for topic in [Topic.variety, :mother, :father, :protected, :sown_from] {
    if topic != deciding.topic and entry.stated(topic) is some(other) {
      fail other.problem(
        "{entry.name} can't have both \"{deciding.topic.title}:\" and \"{topic.title}:\"{advice}"
      )
    }
  }
}

fn Index.father(self, entry: Entry) -> Father {
  record = entry.stated(:father) else return :unstated
  if means_unknown(record.field.value) { return :unknown }
  if means_itself(record.field.value) { return :itself }
  :named(@find(:plant, record))
}

fn was_protected(entry: Entry) -> Bool {
  record = entry.stated(:protected) else return false
  match record.field.value.lower_ascii() {
    "yes" => true
    "no" => false
    else => fail record.problem("\"{record.topic.title}:\" has to be yes or no")
  }
}

fn Index.find(self, subject: Subject, record: Record) -> Size {
  @positions.get((subject, unicode.name_key(record.field.value)))
    else fail record.problem("there's no {subject.name} named \"{record.field.value}\"")
}
