pub fn line_of(text: Str) -> Line { Line { number: 1, start: 0, text } }

test "a tab indents to the next fourth column" {
  four = each("\t", "  \t", "    ")
  expect line_of("{four}a").count_under([line_of("     b"), line_of("\t c"), line_of("   \td")])
    == 2
  expect line_of("   a").count_under([line_of("{four}b")]) == 1
}
