// Imagines the founders and crosses behind received seed. In a pedigree they come after the
// entries.
import ./entries { Entry }
import ./pedigree { Origin }
import ./received
import ./varieties { Name, Varieties, is_source_of }

// Each record's imagined plants follow the last record's, so that no two records share one.
pub spec fn first_imagined_for(position: Int, entries: [Entry]) -> Int {
  claim result >= entries.size

  if not (0 < position <= entries.size) { return entries.size }
  first_imagined_for(position - 1, entries) + (entries[position - 1].hybrid?.plants.size else 0)
}

// Whether the origins from `first` on are the founders and the crosses in an entry's record.
pub spec fn has_imagined(origins: [Origin], first: Int, entry: Entry) -> Bool {
  hybrid = entry.hybrid else return true
  every at, plant in hybrid.plants {
    0 <= first + at < origins.size and is_imagined_as(origins[first + at], plant, first)
  }
}

spec fn is_imagined_as(origin: Origin, plant: received.Plant, first: Int) -> Bool {
  match plant {
    :founder(written) => origin is :founder(source) and is_source_of(source, written)
    :crossed(mother, father) =>
      origin is :crossed(a, b) and a == first + mother and b == first + father
  }
}

// Returns where each entry's imagined plants start in the pedigree.
pub fn first_positions(entries: [Entry]) -> List<Size> {
  claim result.size == entries.size
  claim every position, first in result { first == first_imagined_for(position, entries) }

  var firsts = List<Size>(), family_size: Size = entries.size
  for position, entry in entries {
    // The family so far is all the entries, and the imagined plants of those above this one.
    invariant firsts.size == position and family_size == first_imagined_for(position, entries)

    // Each entry so far knows where its own imagined plants start.
    invariant every done, first in firsts { first == first_imagined_for(done, entries) }

    firsts.push(family_size)
    if entry.hybrid is some(hybrid) { family_size += hybrid.plants.size }
  }

  firsts
}

pub fn add_origins(edit origins: List<Origin>, entries: [Entry], varieties: Varieties) {
  require origins.size == entries.size
  claim origins.size == first_imagined_for(entries.size, entries)
  claim every position, entry in entries {
    origins[position] == (old origins)[position]
      and has_imagined(origins, first_imagined_for(position, entries), entry)
  }

  claim every plant in entries.size..origins.size { origins[plant].has_first_spelling(varieties) }

  for position, entry in entries {
    invariant origins.size == first_imagined_for(position, entries)
    invariant every plant in entries.size..origins.size {
      origins[plant].has_first_spelling(varieties)
    }

    hybrid = entry.hybrid else continue
    first = origins.size
    origins.append(hybrid.plants.map(plant => imagined_origin(plant, first, varieties)))
  }
}

fn imagined_origin(plant: received.Plant, first: Size, varieties: Varieties) -> Origin {
  claim is_imagined_as(result, plant, first) and result.has_first_spelling(varieties)

  match plant {
    :founder(written) => :founder(varieties.source(Name(written)))
    :crossed(mother, father) => :crossed(first + mother, first + father)
  }
}
