// What several files of tests expect of a run. The wording is written out here, and not taken from
// the program, so that a slip in the program's can't change both.
import ./relabel { Outcome }

// The line that reminds the grower of what a paper packet says.
pub fn reminder_of(said: Str) -> Text {
  "Rewrite packet: it said \"{said}\". Delete this line when done."
}

pub const add_father = `Add "Father:" with a name, "self" or "unknown"`

// The mistake that stops the edit, as "LINE: MESSAGE", or else "accepted".
pub fn refusal(document: Str) -> Text {
  _ = relabel.run(document) catch mistake { return "{mistake.line}: {mistake.message}" }
  "accepted"
}

// Runs again on a notebook that was just saved, and expects nothing to change.
pub fn check_second_run(saved: Outcome) {
  again = relabel.run(saved.document)
  expect again.document == saved.document
  expect again.changes == [] and again.rewrites == saved.rewrites
}

// The notebook as a run leaves it, and as a second run has to.
pub fn settled(document: Str) -> Text {
  outcome = relabel.run(document)
  check_second_run(outcome)
  outcome.document
}
