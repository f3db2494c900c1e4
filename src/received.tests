// The cross that was read, with square brackets around each inner one.
fn outline(cross: Str) -> Text {
  text = "F1 of {cross}"
  hybrid = parse(text)
  var sides = List<Text>()
  for plant in hybrid.plants {
    sides.push(match plant {
      :founder(name) => "{name}"
      :crossed(mother, father) => "[{sides[mother]}|{sides[father]}]"
    })
  }

  "{sides[hybrid.mother]}|{sides[hybrid.father]}"
}

test outline {
  "Poblano x Habanero"                  => "Poblano|Habanero"
  "Poblano×Chiltepín"                   => "Poblano|Chiltepín"
  "Chile de  agua\u{A0}x\t?"            => "Chile de  agua|?"
  "Mitla"                               => "Mitla|Mitla"
  "Tex-x-Mex wax xl, red"               => "Tex-x-Mex wax xl, red|Tex-x-Mex wax xl, red"
  "(Mitla) x A"                         => "[Mitla|Mitla]|A"
  "A × ( (B × C) × D )"                 => "A|[[B|C]|D]"
  "(A x B)x(C x D)"                     => "[A|B]|[C|D]"
  "(A (red) x B (big (hot)) 2) x C(1)"  => "[A (red)|B (big (hot)) 2]|C(1)"
  "(Pepper X x Pepper X)×X"             => "[Pepper X|Pepper X]|X"
  "**(_A_ *x* B *)** x *C*"             => "[A|B]|C"
  "A <!-- or (B x C --> x <!--\nX -->D" => "A|D"
}

test "each mention of a name is a founder of its own" {
  expect parse(each("F2 of Mitla", "f2 OF Mitla x Mitla")) == Hybrid {
    code: Code { generation: 2 },
    plants: [:founder("Mitla"), :founder("Mitla")],
    mother: 0,
    father: 1,
  }
}

test "a code is F1 to F99, with or without a number of crosses back" {
  for generation in 1..=99 {
    expect parse("F{generation} of A").code == Code { generation }
    expect parse("bc12F{generation} of A").code == Code { times_back: 12, generation }
  }

  expect parse("BC2 of A").code == Code { times_back: 2, generation: 1 }
}

test "any other code is refused" {
  codes = "F0 F100 F01 F F-1 F+1 F2, F2F3 FF2 2 S1 BC BC0 BC01 BCF2 BC1F BC1F0 BC1F100 F2BC1 F２"
  for code in codes.words().list() + ["", "BC99999999999999999999"] {
    expect parse("{code} of A x B") fails :bad_code
  }
}

test "any other form is refused" {
  expect parse(each("F2", "F2 A x B", "F2 from A")) fails :no_of
  for cross in ["", "A x", "x B", "×", "A x x B", "A x ()", "(A x) x B", "A x ** x B"] {
    expect outline(cross) fails :missing_side
  }

  for cross in ["A x B x C", "(A x B × C) x D"] { expect outline(cross) fails :third_side }
  for cross in ["(A x B x C", "A x B)", "A) x (B", "A (red x B"] {
    expect outline(cross) fails :unpaired
  }

  for cross in ["(A x B)", "(A)", "((A x B)) x C"] { expect outline(cross) fails :needless_pair }
  for cross in ["(red) A x B", "(A x B) X C", "(A x B)(C x D)"] {
    expect outline(cross) fails :after_pair
  }

  for cross in ["A (B x C)", "A (2×) x B", "A (x)"] { expect outline(cross) fails :sign_in_name }
  for cross in ["A X B", "X A", "A X (red)", "A (type X)"] {
    expect outline(cross) fails :capital_x
  }

  for cross in ["A <!-- so --> B x C", "A --> x B", "A x B <!--"] {
    expect outline(cross) fails :comment_mark
  }
}

test "crosses go 20 deep, however deep a name's own parentheses are" {
  name = "A {"(".repeat(30)}red{")".repeat(30)}"
  expect outline("(".repeat(20) + name + " x B)".repeat(20) + " x B") succeeds
  expect outline("(".repeat(21) + "A" + " x B)".repeat(21) + " x B") fails :too_deep
  expect outline("B x (".repeat(21) + "A" + ")".repeat(21)) fails :too_deep
}
