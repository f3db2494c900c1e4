// Stops the edit if one entry's records are at odds with each other, or leave its father in doubt.
import ./entries { Entry, Topic, says }
import ./unread { UnreadLine, father_advice, likeliest_father_line }

// A received cross, a packet or a variety settles an origin, so any other record would be ignored.
pub fn refuse_conflicts(entry: Entry) {
  // Only a plant is sown, and then it wasn't received and has no protected flower of its own.
  claim if succeeds and entry.stated(:sown_from) is not none {
    entry.subject is :plant and entry.stated(:received) is none and entry.stated(:protected) is none
  }

  deciding =
    entry.stated(:received) else entry.stated(:sown_from) else entry.stated(:variety) else return
  if deciding.topic is :sown_from and entry.subject is :packet {
    fail deciding.problem("only a plant can be sown from a packet")
  }

  advice = if deciding.topic is :received { ". Delete one of them" } else { "" }
  for topic in [Topic.variety, :mother, :father, :protected, :sown_from] {
    if topic != deciding.topic and entry.stated(topic) is some(other) {
      fail other.problem(
        "{entry.name} can't have both \"{deciding.topic.title}:\" and \"{topic.title}:\"{advice}"
      )
    }
  }
}

pub fn was_protected(entry: Entry) -> Bool {
  record = entry.stated(:protected) else return false
  match record.field.value.lower_ascii() {
    "yes" => true
    "no" => false
    else => fail record.problem("\"{record.topic.title}:\" has to be yes or no")
  }
}

pub spec fn is_father_in_doubt(entry: Entry, unread_lines: [UnreadLine]) -> Bool {
  has_sign_of_father = entry.record(:father) is not none
    or any line in unread_lines { line.is_suspect or line.near_miss is some(:father) }
  says(entry, :protected, "yes")
    and entry.stated(:father) is none
    and (entry.subject is :plant or has_sign_of_father)
}

// A protected flower stands in for a father only in a packet that shows no sign of having one. In
// a plant's entry, it may be a note about that plant's own flowers.
pub fn refuse_doubtful_selfing(entry: Entry, unread_lines: [UnreadLine]) {
  claim if succeeds { not is_father_in_doubt(entry, unread_lines) }

  flower = entry.stated(:protected) else return
  if not was_protected(entry) or entry.stated(:father) is not none { return }

  lack = "{entry.name} has a protected flower, but no father"
  if likeliest_father_line(entry, unread_lines) is some(line) {
    fail flower.problem("{lack} is read on line {line}. {father_advice} in its place")
  }

  if entry.subject is :plant { fail flower.problem("{lack}. {father_advice}") }
}
