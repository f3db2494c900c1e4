// Runs the real main on a simulated machine. The tests here are of its options, its files and its
// saving. The main_*.tests files have one subject each, and share these helpers.
import server/scenarios {
  CommandResult, check_all_or_nothing, check_concurrent, read_file, run_command, write_file,
}

pub const patio = """
  # Plant: Ancho
  Variety: Poblano
  # Plant: Fuego
  Variety: Habanero
  # Plant: Rosa
  Mother: Ancho
  Father: Fuego
  # Packet: A
  Mother: Rosa
  Father: self
  # Packet: B
  Mother: Fuego

  """

pub const labeled_founders = """
  ## Plant: Ancho [founder]
  - Variety: Poblano
  - Expected ancestry: all Poblano

  ## Plant: Verde [founder]
  - Variety: Serrano
  - Expected ancestry: all Serrano


  """

pub const up_to_date = "Every label in the notebook is up to date.\n"

// Runs a scene on a machine where patio.md holds the document.
pub fn with_notebook(document: Str, scene: fn()) {
  scenarios.run(main, autostart: false, files: [("patio.md", document)], scene)
}

pub fn saved_text() -> Text { read_file("patio.md") else panic("the notebook is gone") }

// Runs a command that has to leave the notebook as it is.
pub fn run_unchanged(arguments: Str) -> CommandResult {
  before = saved_text()
  ended = run_command(arguments)
  expect saved_text() == before
  ended
}

// Expects a mistake on this line to stop the edit, and returns the message about it.
pub fn refusal_at(line: Int, arguments: Str = "patio.md") -> Text {
  refused = run_unchanged(arguments)
  place = "chili-labels: patio.md:{line}: "
  expect refused.exit_code == 1 and refused.stdout.is_empty()
  expect refused.stderr.starts_with(place)
  refused.stderr.trim_prefix(place)
}

// Expects this report, with no "Received as" line changed. A second run then has to change nothing,
// and list the same packets.
pub fn check_two_runs(stdout: Str) {
  before = saved_text()
  expect run_command("patio.md") == CommandResult { stdout }

  after = saved_text()
  expect received_lines(after) == received_lines(before)

  list = stdout.cut_text("\n\n").1.map(packets => "\n{packets}") else ""
  expect run_unchanged("patio.md") == CommandResult { stdout: up_to_date + list }
}

fn received_lines(document: Str) -> List<Str> {
  document.lines().filter(line => line.contains("Received as"))
}

// Has the notebook labeled, and then edits it as the grower would.
pub fn label_and_correct(wrong: Str, right: Str) {
  expect run_command("patio.md").exit_code == 0
  write_file("patio.md", saved_text().replace(wrong, right))
}

test "a dry run saves nothing" with scenarios {
  with_notebook(patio, () => {
    expect run_unchanged("--dry-run patio.md").stdout
      .ends_with("Would update 5 entries. Nothing was saved.\n")
  })
}

test "a dry run lists the packets to rewrite, and leaves them for a real run" with scenarios {
  with_notebook(patio, () => {
    label_and_correct("Father: self", "Father: Ancho")
    change = """
      packet A: BC1 cross back to a parent; 3/4 Poblano, 1/4 Habanero
        was: F2 self-pollinated; 1/2 Habanero, 1/2 Poblano
      """
    list = "\nPackets to rewrite:\n  A: BC1 cross back to a parent; 3/4 Poblano, 1/4 Habanero\n"
    expect run_unchanged("--dry-run patio.md")
      == CommandResult { stdout: "{change}\nWould update 1 entry. Nothing was saved.\n{list}" }

    expect run_command("patio.md").stdout.starts_with("{change}\nUpdated 1 entry.\n{list}")
    expect run_unchanged("-n patio.md") == CommandResult { stdout: up_to_date + list }
  })
}

test "a control character stays in the notebook, and out of the report" with scenarios {
  with_notebook("# Plant: A\u{1B}c\nVariety: ?\n", () => {
    stdout = run_command("patio.md").stdout
    expect stdout.starts_with("plant A") and not stdout.has(0x1b)
    expect saved_text().starts_with("# Plant: A\u{1B}c [founder]\n")
  })
}

test "a mistyped option saves nothing" with scenarios {
  with_notebook(patio, () => { expect run_unchanged("--dryrun patio.md").exit_code == 2 })
}

test "a notebook that's missing or isn't UTF-8 is refused" with scenarios {
  flag = each("", "--dry-run")
  with_notebook(patio, () => {
    expect run_command("{flag} x")
      == CommandResult { exit_code: 2, stderr: "chili-labels: \"x\": no such file or folder\n" }
    expect read_file("x") is none

    write_file("latin1.md", concat([patio, [0xf1]]))
    expect run_command("{flag} latin1.md").exit_code == 2
  })
}

test "whatever fails, the notebook is the old one or the new one" with scenarios {
  with_notebook(patio, () => check_all_or_nothing("patio.md"))
}

test "whatever fails, a packet's new label is never saved without its reminder" with scenarios {
  with_notebook(patio, () => {
    label_and_correct("Father: Fuego", "Father: unknown")
    check_all_or_nothing("patio.md")
  })
}

test "two runs at once act as if one came after the other" with scenarios {
  second = each("patio.md", "--dry-run patio.md")
  with_notebook(patio, () => check_concurrent("patio.md", second))
}
