// Follows the example in README.md, and expects what that shows.
import server/scenarios { run_command }
import ./main { label_and_correct, saved_text, with_notebook }

const readme: [u8] = embed "../README.md"
const sample: [u8] = embed "../examples/patio.md"

// Whether README.md has just this text as an indented block.
fn is_shown(text: Str) -> Bool {
  block = text.trim().replace("\n", "\n    ").replace("\n    \n", "\n\n")
  readme.contains("\n\n    {block}\n\n")
}

// Rosa's heading and records.
fn rosa() -> Text {
  document = saved_text()
  document.split_text("\n\n").first_where(part => part.starts_with("## Plant: Rosa"))
    else panic("the sample has Rosa")
}

test "the example runs as README.md shows it" with scenarios {
  with_notebook(sample.utf8_lossy(), () => {
    expect is_shown(rosa())
    expect run_command("patio.md").exit_code == 0
    expect rosa().contains("[F1 first cross]") and is_shown(rosa())

    label_and_correct("Father: Verde", "Father: Chispa")
    report = run_command("patio.md").stdout
    expect report.find_bytes("Updated") is some(at) and is_shown(report[at..])
    expect is_shown(run_command("--done 25-A --done 26-A patio.md").stdout)
  })
}
