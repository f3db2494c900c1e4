// The grower's own writing in a drawn notebook, much of which looks like the command's.

pub data Notes {
  in_heading: List<Aside> = [],
  above_records: List<Note> = [],
  below_records: List<Note> = [],
  is_bulleted: Bool = false,
  after_values: Unseen = :nothing,
  sections: List<(Heading, Decoy)> = [],
}

pub table Heading | markup: Str {
  top             | "# Flowers"
  deep            | "  ###### Flowers ##"
  dashes          | "\nFlowers: in May\n---"
  equal_signs     | "**2026**\n====== "
}

// Text that a reader of the rendered page wouldn't see.
pub table Unseen | markup: Str {
  nothing        | ""
  spaces         | " \u{A0}"
  comment        | " <!-- Father: self -->"
  comments       | "<!-- checked --> <!-- twice --> "
  long_comment   | " <!-- or was it\n\nFather: self\n-->"
}

pub table Aside | markup: Str {
  pot           | "[blue pot]"
  dated         | "[2025 first cross]"
  no_code       | "[first cross]"
  extra_code    | "[F1 founder]"
  link          | "[F1 first cross](photo.jpg)"
  reference     | "[first cross][photo]"
  inside_link   | "[my [founder] in May](photos/[founder].jpg)"
  inside_wiki   | "[[see [founder] list]]"
  wiki_link     | "[[F2 self-pollinated]]"
  struck        | "~~not [F1 first cross]~~ [ñ]"
  code          | "`[founder]` []"
  comment       | "<!-- [founder] --> [🌶]"
  picture       | "![F1 first cross](photo.jpg)"
  escaped       | "\\[founder]"
  bold          | "**[blue pot]**"
  unclosed      | "[died: in May"
}

pub table Decoy | line: Str {
  heading       | "## Plant: 0 [founder]"
  father        | "Father: self"
  protected     | "Protected flower: yes"
  shares        | "Expected ancestry: all poblano"
  reminder      | "- Rewrite packet: soon"
}

fn Decoy.without_heading_marks(self) -> Str { @line.trim_prefix("## ") }

pub table Margin | markup: Str {
  flush          | ""
  indented       | "  "
  bulleted       | "* "
  numbered       | "12. "
}

// A note that's indented under the line above it, though some of its own lines aren't.
pub table Subnote | markup: Str {
  item            | "  - check the tag"
  deeper          | "      1. twice"
  one_space       | " and so on"
  tabbed          | "\t\t- pale seeds"
  after_blanks    | "\n \t\n  So I think."
  quoted          | "  > Father: self"
  fenced          | "  ```\n\nFather: self\n# pH\n```"
  listed_fence    | "  - ~~~\n    pH 6.5\n    ~~~"
  commented       | "  <!--\nFather: self\n# Old\n\n--> or so"
  long_comment    | "  - hot <!-- or\n\nmild -->"
}

// Writes the notes under a line that has this indent.
pub fn subnote_lines(notes: [Subnote], indent: Str) -> Text {
  notes.flat_map(note => note.markup.split('\n').map(line => "{indent}{line}\n")).join("")
}

pub type Note =
  | blank
  | spaces
  | dividers
  | tasting(Text)
  | quoted(Decoy)
  | fenced(Margin, Decoy)
  | commented(Margin, Decoy)
  | commented_twice(Decoy)
  | commented_after_text(Decoy)
  | about_comments
  | in_table(Decoy)
  | indented(Subnote)

fn Note.lines(self) -> Text {
  match self {
    :blank => "\n"
    :spaces => " \t\u{A0}\n"
    :dividers =>
      "\n---\n---\n- hot\n---\n- and\n  sweet\n---\n> ay\n---\nso\n```\n```\n---\nand\n-\n"
    :tasting(text) => "Taste {text.replace("\n", "\nand ")}  \n"
    :quoted(decoy) => "> {decoy.line}\n"
    :fenced(margin, decoy) => "{margin.markup}```\n{decoy.line}\n```\n"
    :commented(margin, decoy) => "{margin.markup}<!--\n{decoy.line}\n-->\n"
    :commented_twice(decoy) => "<!--\n--> <!--\n{decoy.line}\n-->\n"
    :commented_after_text(decoy) => {
      line = decoy.without_heading_marks()  // In Markdown, such a comment can't hide a heading.
      "Hot <!--\n{line}\n--> and sweet <!-- --> <!--\n{line}\n-->\n"
    }
    :about_comments => "Type `<!--` to hide\na note --> like so, but <!-- is never closed here\n"
    :in_table(decoy) => "| {decoy.line} | 8/10 |\n"
    :indented(note) => subnote_lines([note], "")
  }
}

pub fn Notes.asides(self) -> Text { @in_heading.map(aside => " {aside.markup}").join("") }

// Whether a line outside any comment, code or quotation may have the word "father".
pub fn Notes.may_be_suspect(self) -> Bool {
  (@above_records + @below_records).any(note => match note {
    :tasting(text) => text.lower_ascii().contains("father")
    :in_table(decoy) => decoy is :father
    else => false
  })
}

pub fn Notes.bullet(self) -> Text {
  if @is_bulleted { "- " } else { "" }
}

// Keeps a "<!--" or a "-->" among the records from making a comment with one in these notes.
pub fn Notes.leave_no_marks_to_pair(edit self) {
  @above_records.push(:tasting("<!-- -->"))
  @below_records.insert(0, :tasting("<!-- -->"))
}

// How many of the notes below the records are indented under the last one.
fn Notes.count_under_records(self) -> Int {
  var count = 0
  for at, note in @below_records {
    if note is :indented(_) | :fenced(:indented, _) | :commented(:indented, _) {
      count = at + 1
    } else if note is not :blank | :spaces {
      break
    }
  }

  count
}

pub fn Notes.under_records(self) -> Text {
  @below_records[..@count_under_records()].map(note => note.lines()).join("")
}

// Puts the notes around the grower's records, and any lines that the command adds to those.
pub fn Notes.around(self, records: Str, added: Str = "") -> Text {
  above = @above_records.map(note => note.lines()).join("")
  below = @below_records[@count_under_records()..].map(note => note.lines()).join("")
  sections =
    @sections.map(((heading, decoy)) => "{heading.markup}\n{decoy.without_heading_marks()}\n")

  // A "<!--" above the records and a "-->" below them would comment them out.
  has_closing = @below_records.any(note => note is :tasting(text) and text.contains("-->"))
  closing = if has_closing { "Hot -->\n" } else { "" }
  "{above}{closing}{records}{@under_records()}{added}{below}{sections.join("")}"
}
