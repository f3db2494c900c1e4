// What the command tells the grower after a run.
import printf
import ./entries { Topic }
import ./relabel { Outcome }

pub fn text(outcome: Outcome, is_dry_run: Bool) -> Text {
  var lines = List<Text>()
  for change in outcome.changes {
    lines.push("{change.subject.name} {change.name}: {change.after}")
    if change.before is some(before) { lines.push("  was: {before}") }
  }

  count = outcome.changes.size.with_noun("entry", "entries")
  lines.push(
    if outcome.changes.is_empty() {
      "Every label in the notebook is up to date."
    } else if is_dry_run {
      "Would update {count}. Nothing was saved."
    } else {
      "Updated {count}."
    }
  )

  if not outcome.ticked_off.is_empty() {
    names = outcome.ticked_off.join(", ")
    lines.push(if is_dry_run { "Would tick off: {names}" } else { "Ticked off: {names}" })
  }

  if not outcome.rewrites.is_empty() {
    lines.extend(["", "Packets to rewrite:"])
    for rewrite in outcome.rewrites { lines.push("  {rewrite.packet}: {rewrite.caption}") }
    if not is_dry_run {
      lines.push("When one is done, delete its \"{Topic.reminder.title}:\" line from the notebook.")
    }
  }

  lines.map(line => printf.replace_control_chars(line)).join("\n")
}
