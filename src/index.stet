// Looks up plants and packets by name.
import unicode
import ./entries { Entry, Record, Subject }
import ./varieties { means_unknown }

pub type Index { pub readonly entries: [Entry], positions: Map<(Subject, Text), Size> }
  claim every key, position in @positions {
    position < @entries.size
      and key.0 == @entries[position].subject
      and key.1 == unicode.name_key(@entries[position].name)
  }

pub spec fn have_distinct_names(entries: [Entry]) -> Bool {
  every later, entry in entries {
    every earlier in 0..later {
      entries[earlier].subject != entry.subject
        or unicode.name_key(entries[earlier].name) != unicode.name_key(entry.name)
    }
  }
}

pub fn means_itself(word: Str) -> Bool { word.equals_no_case_ascii("self") }

// Fails if an entry couldn't be found by its name.
pub fn Index.new(entries: [Entry]) -> Index {
  claim if succeeds {
    identical(result.entries, entries) and have_distinct_names(entries)
  }

  var positions = Map<(Subject, Text), Size>()
  for position, entry in entries {
    if entry.subject is :plant and (means_unknown(entry.name) or means_itself(entry.name)) {
      fail entry.problem("a plant can't be named \"{entry.name}\", which is a kind of father")
    }

    key = (entry.subject, unicode.name_key(entry.name))
    if positions.get(key) is some(first) {
      line = entries[first].heading.number
      fail entry.problem("line {line} already has a {entry.subject.name} named \"{entry.name}\"")
    }

    positions[key] = position
  }

  Index { entries, positions }
}

// Whether the entry at `position` is the plant or the packet that a record names.
pub spec fn is_named(entries: [Entry], position: Int, subject: Subject, record: Record?) -> Bool {
  0 <= position < entries.size
    and entries[position].subject == subject
    and record is some(naming)
    and unicode.name_key(entries[position].name) == unicode.name_key(naming.field.value)
}

pub fn Index.find(self, subject: Subject, record: Record) -> Size {
  @positions.get((subject, unicode.name_key(record.field.value)))
    else fail record.problem("there's no {subject.name} named \"{record.field.value}\"")
}
