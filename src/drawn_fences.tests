// Draws blocks of code with every kind of margin, and with contents that look like their end.
import ./drawn_notes { Decoy }
import ./expected { check_second_run }
import ./relabel

table MarginPart | text: Str {
  space          | " "
  tab            | "\t"
  bullet         | "- "
  tabbed_bullet  | "*\t"
  number         | "12. "
  tabbed_number  | "1)\t"
}

table Fence | text: Str | shorter: Str | other: Str {
  ticks     | "```"     | "``"         | "~~~"
  long      | "````"    | "```"        | "~~~~"
  tildes    | "~~~"     | "~~"         | "```"
}

// How many columns further in than the opening fence a line is.
type Depth = Int where 0 <= it <= 3

type Content =
  | decoy(Decoy)
  | deeper_fence(Depth)
  | shorter_fence
  | other_fence
  | titled_fence
  | listed_fence
  | comment_opening
  | comment_closing

data Code {
  is_after_comment_mark: Bool,
  margin: List<MarginPart>,
  fence: Fence,
  contents: List<Content>,
  closing: Depth?,  // none is at the left edge
  has_tabs: Bool,
}

// The indent that puts a line this many columns further in than the opening fence.
fn Code.indent(self, depth: Int) -> Text {
  var spaces = ""
  for byte in @margin.map(part => part.text).join("").bytes {
    spaces.push(' ')
    while byte == '\t' and spaces.size % 4 != 0 { spaces.push(' ') }
  }

  spaces.add(" ".repeat(depth))
  if @has_tabs { spaces.replace("    ", "\t") } else { spaces }
}

fn Code.text(self) -> Text {
  fence = @fence.text
  lines = @contents.map(
    content => @indent(0) + match content {
      :decoy(decoy) => "{decoy.line}\n"
      :deeper_fence(depth) => "{" ".repeat(4 + depth)}{fence}\n"
      :shorter_fence => "{@fence.shorter}\n"
      :other_fence => "{@fence.other}\n"
      :titled_fence => "{fence}csv\n"
      :listed_fence => "- {fence}\n"
      :comment_opening => "<!--\n"
      :comment_closing => "A --> B\n"
    }
  )

  above: Str = if @is_after_comment_mark { "Type <!-- to hide a note.\n" } else { "Log\n" }
  opening = @margin.map(part => part.text).join("") + fence
  closing = (@closing.map(depth => @indent(depth)) else "") + fence
  "{above}{opening}\n{lines.join("")}{closing}\n"
}

test "fenced code is never read or changed, and hides nothing outside it" (blocks: List<Code>) {
  var document = "# Plant: A\nVariety: B\n"
  var labeled = "# Plant: A [founder]\nVariety: B\nExpected ancestry: all B\n"
  for packet, code in blocks {
    document.add("# Packet: {packet}\n{code.text()}Mother: A\n")
    labeled.add("# Packet: {packet} [unknown father]\n{code.text()}Mother: A\n")
    labeled.add("Expected ancestry: 1/2 B, 1/2 unknown\n")
  }

  newline = each("\n", "\r\n")
  outcome = relabel.run(document.replace("\n", newline))
  expect outcome.document == labeled.replace("\n", newline) and outcome.warnings == []
  check_second_run(outcome)
}
