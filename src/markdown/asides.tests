fn listed(text: Str) -> Text {
  all_in(text).map(aside => "{aside.kind.name} {text[aside.start..aside.end]}").join("|")
}

test listed {
  "a `b` ~~c~~ <!-- d -->" => "code `b`|struck_out ~~c~~|comment <!-- d -->"
  "``a ` b``"              => "code ``a ` b``"
  "`<!--` a -->"           => "code `<!--`"
  "<!-- ` --> `"           => "comment <!-- ` -->"
  "a <!-- `b`"             => "unclosed_comment <!--|code `b`"
  "` ~~ <b>"               => ""
}

fn uncommented(text: Str) -> Text {
  outside_comments(text).map(((start, end)) => text[start..end]).join("")
}

test uncommented {
  "a<!-- b --><!-- c -->ñ" => "añ"
  "`a<!--` b -->~~c~~"     => "`a~~c~~"
  "a <!-- b <!--"          => "a <!-- b <!--"
  ""                       => ""
}

test "a place is in an aside only if that opens where the reading starts, or later" {
  text = "(`) [ `a`"
  expect around(text, 4) == Aside { kind: :code, start: 1, end: 7 }
  expect around(text, 4, from: 3) is none
  expect around(text, 7) is none
}
