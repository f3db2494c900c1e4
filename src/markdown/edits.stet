// Changes parts of a document, and leaves every other byte as it was.
import ./lines { Line }

// The line ending for any line that's added to this document.
pub fn line_ending(document: Str) -> Text {
  claim result.has('\n')

  if document.cut('\n').0.ends_with("\r") { "\r\n" } else { "\n" }
}

// Puts `text` in place of the bytes from `start` up to `end`.
pub data Edit { start: Int, end: Int, text: Text } where start <= end

pub fn Edit.insertion(at: Int, text: Str) -> Edit { Edit { start: at, end: at, text } }

// Takes out a line and its ending. A last line that has none takes the ending before it.
pub fn deletion(line: Line, document: Str) -> Edit {
  claim if line.is_in(document) { is_deleted_by(line, result, document) }

  after = document[line.end()..]
  if after.starts_with("\n") {
    return Edit { start: line.start, end: line.end() + 1, text: "" }
  }

  if after.starts_with("\r\n") {
    return Edit { start: line.start, end: line.end() + 2, text: "" }
  }

  above = document[..line.start].trim_suffix("\n").trim_suffix("\r")
  Edit { start: above.size, end: line.end(), text: "" }
}

// The edit takes out the whole line, and nothing else but a line ending beside it.
pub spec fn is_deleted_by(line: Line, change: Edit, document: [u8]) -> Bool {
  end = line.start + line.text.size
  change.text.size == 0
    and 0 <= change.start <= line.start
    and end <= change.end <= document.size
    and change.end - change.start <= line.text.size + 2
    and every at in change.start..change.end {
      line.start <= at < end or document[at] is '\r' | '\n'
    }
}

// The document with each edit's text in its place, and every other byte as it was.
pub spec fn with_edits(document: [u8], edits: [Edit]) -> [u8] {
  last = edits.last() else return document
  if not (0 <= last.start <= last.end <= document.size) { return document }
  with_edits(document[..last.start], edits[..edits.size - 1])
    + last.text.bytes
    + document[last.end..]
}

// Whether the edits are in order, apart from each other and inside the document.
pub spec fn fit(document: [u8], edits: [Edit]) -> Bool {
  every at, change in edits {
    (if at == 0 { 0 } else { edits[at - 1].end }) <= change.start <= change.end <= document.size
  }
}

// Panics if the edits don't fit.
pub fn apply(document: Str, edits: [Edit]) -> Text {
  claim fit(document, edits) and result == with_edits(document, edits)

  var edited = "", copied_to = 0
  for at, change in edits {
    invariant every end in copied_to..=document.size {
      with_edits(document.bytes[..end], edits[..at])
        == edited.bytes + document.bytes[copied_to..end]
    }

    edited.add(document[copied_to..change.start])
    edited.add(change.text)
    copied_to = change.end
  }

  edited + document[copied_to..]
}
