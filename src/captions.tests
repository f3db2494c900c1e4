import ./expected { refusal }
import ./notebook

// A plant that's sown from a received packet, whose record is on line 4.
fn sown_from(record: Str) -> Text {
  "# Plant: Luz\nSown from: Swap\n# Packet: Swap\nReceived as: {record}"
}

fn sown_label(record: Str) -> Text {
  document = sown_from(record)
  for_entries(notebook.parse(document))[0].label
}

test "a cross back may be written with its own number, or with none" {
  expect sown_label("{each("F1", "BC1", "bc1f1")} of (A x B) x a") == "BC1 received seed"
  expect sown_label("{each("F3", "BC2F3")} of B x (B x (A x B))") == "BC2F3 received seed"
}

test "any other number of crosses back is refused" {
  expect refusal(sown_from("BC1F3 of ((A x B) x A) x A"))
    == `4: "Received as:" says BC1, but its cross is BC2. `
      + "Change the code to BC2F3, or correct the cross"

  cross = each("A", "A x B", "(A x A) x A", "(A x ?) x ?", "((A x B) x A) x B", "(A x B) x (A x B)")
  expect refusal(sown_from("BC1 of {cross}"))
    == `4: "Received as:" says BC1, but its cross doesn't go back to a parent. `
      + "Change the code to F1, or correct the cross"
}
