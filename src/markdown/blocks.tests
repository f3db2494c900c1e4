fn prose(document: Str) -> Text {
  joined_lines(document).filter(found => found.kind is :prose).map(found => found.text).join("|")
}

test "lines know where they start, past a byte-order mark and CR LF" {
  expect joined_lines("\u{FEFF}a\r\nb")
    == [Line { number: 1, start: 3, text: "a" }, Line { number: 2, start: 6, text: "b" }]
}

test "code blocks and comments are skipped, and have to be closed" {
  expect prose("a\n````md\n```\nb\n````\nc\n~~~\nd\n~~~\n<!--\ne\n-->\nf") == "a|c|f"
  expect prose("```inline```\n<!-- short -->\na") == "```inline```|<!-- short -->|a"
  expect prose("a\n{each("```", "<!--")}\nb") fails Problem { line: 2, .. }
}

test "a block knows whether it's code or a comment" {
  expect joined_lines("```\n<!--\n```\n<!--\n```\n-->\na <!--\n-->").map(found => found.kind)
    == [:code, :comment, :prose]
}

test "a comment that opens after text hides nothing past a heading" {
  expect prose("a <!--\nb\n# c\n-->") == "a <!--|b|# c|-->"
  expect prose("a <!--\n- # c\n-->") == "a <!--|- # c|-->"
  expect prose("# a <!--\nb\n-->") == "# a <!--|b|-->"
}

test "a comment that opens after text may hold a fence, but doesn't end inside code" {
  for inside in ["```\nb\n```", "```"] { expect joined_lines("a <!--\n{inside}\n-->").size == 1 }

  expect prose("a <!--\n```\n-->\n```\nb") == "a <!--|b"
}

test "a comment may start a list item, whatever marks that has" {
  expect prose("{each("- ", "-\t", "1. - ")}<!--\n# a\n-->\nb") == "b"
}
