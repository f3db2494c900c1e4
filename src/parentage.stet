// Turns what the grower recorded into a pedigree, with one origin for each entry. After those come
// the plants that are imagined for received seed.
import unicode
import ./checks { is_father_in_doubt, was_protected }
import ./entries { Entry, Topic, says }
import ./imagined { first_imagined_for, has_imagined }
import ./index { Index, have_distinct_names, is_named, means_itself }
import ./markdown/asides { has_comment_mark }
import ./notebook { Notebook }
import ./pedigree { Origin, Pedigree }
import ./problem { Problem }
import ./varieties { Name, is_source_of, means_unknown }

// What the grower wrote about a seed's father.
type Father = unstated | unknown | itself | named(Size)

fn seed_origin(mother: Size, father: Father, is_protected: Bool) -> Origin {
  spec is_said_selfed = father is :itself or father == :named(mother)

  // Seed from an unprotected flower is never self-pollinated without the grower saying so.
  claim (result is :selfed(_)) == (is_said_selfed or (is_protected and father is :unstated))

  // Its parents are just the plants that the grower named.
  claim every plant: Size {
    result.has_parent(plant) == (plant == mother or father == :named(plant))
  }

  match father {
    :named(plant) if plant != mother => :crossed(mother, plant)
    :named(_) | :itself => :selfed(mother)
    :unstated if is_protected => :selfed(mother)
    :unstated | :unknown => :unknown_father(mother)
  }
}

spec fn says_unknown(entry: Entry, topic: Topic) -> Bool {
  says(entry, topic, "unknown") or entry.stated(topic)?.field.value == "?"
}

// The father is given as "self" or as the mother, or isn't given and the flower was protected.
spec fn is_recorded_selfed(seed: Entry) -> Bool {
  mother = seed.stated(:mother) else return false
  father = seed.stated(:father) else return says(seed, :protected, "yes")
  says(seed, :father, "self")
    or (not says_unknown(seed, :father)
      and unicode.name_key(father.field.value) == unicode.name_key(mother.field.value))
}

// Whether an origin is what the records of a seed say.
spec fn is_recorded_in(origin: Origin, position: Int, entries: [Entry]) -> Bool {
  seed = entries.get(position) else return false
  if (origin is :received(_, _, _)) != (seed.stated(:received) is not none) { return false }

  first = first_imagined_for(position, entries)
  (origin is :selfed(_)) == is_recorded_selfed(seed) and match origin {
    :founder(source) =>
      seed.stated(:variety) is some(record) and is_source_of(source, record.field.value)
    :selfed(mother) => is_named(entries, mother, :plant, seed.stated(:mother))
    :unknown_father(mother) => is_named(entries, mother, :plant, seed.stated(:mother))
      and (seed.stated(:father) is none or says_unknown(seed, :father))
    :crossed(mother, father) => is_named(entries, mother, :plant, seed.stated(:mother))
      and is_named(entries, father, :plant, seed.stated(:father))
    :received(mother, father, selfings) => seed.hybrid is some(hybrid)
      and mother == first + hybrid.mother
      and father == first + hybrid.father
      and selfings + 1 == hybrid.code.generation
  }
}

// An entry's seed is recorded in the packet that it was sown from, or else in the entry itself.
spec fn is_origin_of(origin: Origin, position: Int, entries: [Entry]) -> Bool {
  entry = entries.get(position) else return false
  if entry.stated(:sown_from) is none { return is_recorded_in(origin, position, entries) }
  any packet in 0..entries.size {
    is_named(entries, packet, :packet, entry.stated(:sown_from))
      and is_recorded_in(origin, packet, entries)
  }
}

// Whether the grower called an entry's seed self-pollinated, there or in its packet's entry.
pub spec fn is_called_selfed(entry: Entry, entries: [Entry]) -> Bool {
  if entry.stated(:sown_from) is none { return is_recorded_selfed(entry) }
  any packet in 0..entries.size {
    is_named(entries, packet, :packet, entry.stated(:sown_from))
      and is_recorded_selfed(entries[packet])
  }
}

// Whether an entry has a "Received as" record, or the packet that it was sown from has.
pub spec fn is_called_received(entry: Entry, entries: [Entry]) -> Bool {
  entry.stated(:received) is not none or any packet in 0..entries.size {
    is_named(entries, packet, :packet, entry.stated(:sown_from))
      and entries[packet].stated(:received) is not none
  }
}

// Fails with the first Problem in the records.
pub fn trace_family(book: Notebook) -> Pedigree {
  claim if succeeds { have_distinct_names(book.entries) }
  claim if succeeds {
    result.origins.size == first_imagined_for(book.entries.size, book.entries)
      and every position, entry in book.entries {
        is_origin_of(result.origins[position], position, book.entries)
          and has_imagined(result.origins, first_imagined_for(position, book.entries), entry)
      }
  }

  claim if succeeds {
    every position, entry in book.entries {
      (result.origins[position] is :received(_, _, _)) == is_called_received(entry, book.entries)
    }
  }

  claim if succeeds {
    every position, entry in book.entries {
      (result.origins[position] is :selfed(_)) == is_called_selfed(entry, book.entries)
    }
  }

  // A plant is self-pollinated only by its own "Father" line, or by its packet.
  claim if succeeds {
    every position, entry in book.entries {
      if entry.subject is :plant and result.origins[position] is :selfed(_) {
        entry.stated(:father) is not none or entry.stated(:sown_from) is not none
      }
    }
  }

  // A protected flower with no father stops the edit, except in a packet with no sign of one.
  claim if succeeds {
    every position, entry in book.entries {
      not is_father_in_doubt(entry, book.unread_lines[position])
    }
  }

  // A packet with a suspect line is self-pollinated only by its "Father" record.
  claim if succeeds {
    every position, entry in book.entries {
      if entry.subject is :packet and result.origins[position] is :selfed(_) {
        entry.stated(:father) is not none
          or every line in book.unread_lines[position] { not line.is_suspect }
      }
    }
  }

  // No variety's share is split between two spellings.
  claim if succeeds {
    every one in result.origins {
      every other in result.origins {
        if one is :founder(:variety(a)) and other is :founder(:variety(b)) {
          (a == b) == (a.key() == b.key())
        }
      }
    }
  }

  first_imagined = imagined.first_positions(book.entries)
  lookups = Lookups { book, index: Index(book.entries), first_imagined }
  var origins = List<Origin>()
  for position in 0..book.entries.size {
    invariant origins.size == position
    invariant every done, origin in origins { is_origin_of(origin, done, book.entries) }

    // Each founder so far has its variety as it was first spelled.
    invariant every origin in origins { origin.has_first_spelling(book.varieties) }

    origins.push(find_origin(position, lookups))
  }

  imagined.add_origins(edit origins, book.entries, book.varieties)

  // Recorded and imagined founders take their names from one list of spellings.
  prove every origin in origins { origin.has_first_spelling(book.varieties) }
  Pedigree(origins) catch pedigree.Cycle(cycle) { fail cycle_problem(book.entries, cycle.plants) }
}

fn cycle_problem(entries: [Entry], cycle: [Size]) -> Problem {
  steps = cycle.map(plant => {
    entry = entries[plant]
    packet = if entry.stated(:sown_from) is some(sown) {
      ", sown from {sown.field.value}"
    } else {
      ""
    }

    "{entry.name} (line {entry.heading.number}{packet})"
  })

  first = entries[cycle[0]]
  chain = steps.join(", a child of ")
  first.problem("{first.name} is listed as its own ancestor: {chain}, a child of {first.name}")
}

// All that an origin is looked up in.
type Lookups { book: read Notebook, index: Index, first_imagined: List<Size> }
  claim identical(@index.entries, @book.entries)
  claim every position, first in @first_imagined {
    first == first_imagined_for(position, @book.entries)
  }

// A plant that's sown has the origin of its packet. Any other entry records its own.
fn find_origin(position: Size, lookups: Lookups) -> Origin {
  spec entries = lookups.book.entries
  require position < lookups.book.entries.size
  claim if succeeds { is_origin_of(result, position, entries) }
  claim if succeeds { result.has_first_spelling(lookups.book.varieties) }
  claim if succeeds {
    not is_father_in_doubt(entries[position], lookups.book.unread_lines[position])
  }

  claim if succeeds and entries[position].stated(:received) is not none {
    entries[position].stated(:sown_from) is none
  }

  claim if succeeds and entries[position].subject is :packet {
    entries[position].stated(:sown_from) is none
  }

  entry = lookups.book.entries[position]
  sown = entry.stated(:sown_from) else return recorded_origin(position, lookups)
  checks.refuse_conflicts(entry)
  recorded_origin(lookups.index.find(:packet, sown), lookups)
}

// The origin that an entry's own records give, whether it was received, is a founder or was bred.
fn recorded_origin(position: Size, lookups: Lookups) -> Origin {
  require position < lookups.book.entries.size
  claim if succeeds { is_recorded_in(result, position, lookups.book.entries) }
  claim if succeeds {
    not is_father_in_doubt(lookups.book.entries[position], lookups.book.unread_lines[position])
  }

  Lookups { book, index, first_imagined } = lookups
  entry = book.entries[position]
  checks.refuse_conflicts(entry)
  if entry.stated(:received) is not none {
    hybrid = entry.hybrid else panic("a record of received seed is parsed when it's found")
    first = first_imagined[position]
    return :received(first + hybrid.mother, first + hybrid.father, hybrid.code.generation - 1)
  }

  if entry.stated(:variety) is some(variety) {
    name = Name(variety.field.value)
    if has_comment_mark(name.text) {
      fail variety.problem(`a variety's name can't have "<!--" or "-->" in it`)
    }

    return :founder(book.varieties.source(name))
  }

  origin = seed_origin(find_mother(entry, index), find_father(entry, index), was_protected(entry))
  checks.refuse_doubtful_selfing(entry, book.unread_lines[position])
  origin
}

fn find_mother(entry: Entry, index: Index) -> Size {
  record = entry.stated(:mother) else fail entry.problem(
    "{entry.name} needs a \"Mother:\" line, or \"Variety:\" if it's a founder"
  )

  if means_unknown(record.field.value) {
    fail record.problem("give an unknown mother her own entry, with \"Variety: unknown\"")
  }

  index.find(:plant, record)
}

fn find_father(entry: Entry, index: Index) -> Father {
  record = entry.stated(:father) else return :unstated
  if means_unknown(record.field.value) { return :unknown }
  if means_itself(record.field.value) { return :itself }
  :named(index.find(:plant, record))
}
