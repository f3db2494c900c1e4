// Works out the words that belong to each entry. They come afresh from the records on every run,
// so a correction reaches every descendant.
import ./entries { Entry }
import ./generations
import ./label { Label }
import ./notebook { Notebook }
import ./parentage

pub data Caption { label: Text, shares: Text }

// Returns a caption for each entry, or fails with the first Problem in the records.
pub fn for_entries(book: Notebook) -> List<Caption> {
  claim if succeeds { result.size == book.entries.size }
  claim if succeeds {
    every position, caption in result {
      is_label_of(caption.label, position, book) and are_shares_of(caption.shares, position, book)
    }
  }

  // Nobody saw the flower that received seed came from.
  claim if succeeds {
    every position, entry in book.entries {
      if parentage.is_called_received(entry, book.entries) {
        not result[position].label.ends_with("self-pollinated")
      }
    }
  }

  family = parentage.trace_family(book)
  ancestries = family.ancestries()
  labels = generations.labels(family, ancestries)
  var captions = List<Caption>()
  for position, entry in book.entries {
    refuse_wrong_backcross(entry, labels[position])
    captions.push(Caption { label: labels[position].text(), shares: ancestries[position].text() })
  }

  captions
}

// A number of crosses back that the grower wrote has to be the one that the cross gets.
fn refuse_wrong_backcross(entry: Entry, own: Label) {
  hybrid = entry.hybrid else return
  written = hybrid.code.times_back else return
  if own.times_back() == written { return }

  record = entry.stated(:received) else panic("a hybrid is read from its record")
  (truth, prefix): (Text, Text) = match own.times_back() {
    some(times) => ("is BC{times}", "BC{times}")
    none => ("doesn't go back to a parent", "")
  }

  fail record.problem(
    "\"{record.topic.title}:\" says BC{written}, but its cross {truth}. "
      + "Change the code to {prefix}F{hybrid.code.generation}, or correct the cross"
  )
}

// Whether a text is the entry's own label, and says "self-pollinated" or "received seed" just when
// the grower did.
pub spec fn is_label_of(text: [u8], position: Size, book: Notebook) -> Bool {
  position < book.entries.size
    and text.ends_with("self-pollinated")
      == parentage.is_called_selfed(book.entries[position], book.entries)
    and text.ends_with("received seed")
      == parentage.is_called_received(book.entries[position], book.entries)
    and parentage.trace_family(book) returns family
    and generations.labels(family, family.ancestries()).get(position) is some(own)
    and text == own.text()
}

// Whether a text spells out all of the entry's own shares.
pub spec fn are_shares_of(text: [u8], position: Size, book: Notebook) -> Bool {
  parentage.trace_family(book) returns family
    and family.ancestries().get(position) is some(own)
    and own.is_written_as(text)
}
