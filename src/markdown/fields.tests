import ./lines { line_of }

test "a field may be in a list, or in bold" {
  bullet = each("", "- ", "  * ")
  text = "{bullet}{each("Mother:", "MOTHER :", "**Mother:**", "__Mother__:")} Güera  "
  expect field_on(line_of(text)) == Field {
    bullet,
    key: "mother",
    value: "Güera",
    after_key: text.size - " Güera  ".size,
    value_start: text.size - "Güera  ".size,
  }
}

test "a number or a second bullet is part of a field's key" {
  expect field_on(line_of("1. Mother: A"))?.key == "1. mother"
  expect field_on(line_of("- - Mother: A"))?.key == "- mother"
}

test "emphasis isn't part of a value" {
  expect field_on(
    line_of(each("**Variety: Poblano**", "Variety: *Poblano*", "Variety: Poblano *"))
  )?.value == "Poblano"
}
