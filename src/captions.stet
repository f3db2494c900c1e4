// Works out the words that belong to each entry. They come afresh from the records on every run,
// so a correction reaches every descendant.
import ./generations
import ./notebook { Entry }
import ./parentage

pub data Caption { label: Text, shares: Text }

// Returns a caption for each entry, or fails with the first Problem in the records.
pub fn for_entries(entries: [Entry]) -> List<Caption> {
  claim if succeeds { result.size == entries.size }
  claim if succeeds {
    every position, caption in result {
      is_label_of(caption.label, position, entries)
        and are_shares_of(caption.shares, position, entries)
    }
  }

  family = parentage.trace_family(entries)
  ancestries = family.ancestries()
  labels = generations.labels(family, ancestries)
  var captions = List<Caption>()
  for position in 0..entries.size {
    captions.push(Caption { label: labels[position].text(), shares: ancestries[position].text() })
  }

  captions
}

// Whether a text is the entry's own label, and says "self-pollinated" just when the grower did.
pub spec fn is_label_of(text: [u8], position: Size, entries: [Entry]) -> Bool {
  position < entries.size
    and text.ends_with("self-pollinated") == parentage.is_called_selfed(entries[position], entries)
    and parentage.trace_family(entries) returns family
    and generations.labels(family, family.ancestries()).get(position) is some(own)
    and text == own.text()
}

// Whether a text spells out all of the entry's own shares.
pub spec fn are_shares_of(text: [u8], position: Size, entries: [Entry]) -> Bool {
  parentage.trace_family(entries) returns family
    and family.ancestries().get(position) is some(own)
    and own.is_written_as(text)
}
