import ./lines { line_of }

test "a heading has a space after its marks" {
  expect heading_title(line_of("## Plant: Rosa ")) == "Plant: Rosa"
  expect heading_title(line_of(each("#3 was hotter", "Rosa", ""))) is none
}
