// These tests run the real main on a simulated machine.
import server/scenarios {
  CommandResult, check_all_or_nothing, check_concurrent, read_file, run_command, write_file,
}
import ./expected { add_father }

const patio = """
  # Plant: Ancho
  Variety: Poblano
  # Plant: Fuego
  Variety: Habanero
  # Plant: Rosa
  Mother: Ancho
  Father: Fuego
  # Packet: A
  Mother: Rosa
  Father: self
  # Packet: B
  Mother: Fuego

  """

const up_to_date = "Every label in the notebook is up to date.\n"

// Runs a scene on a machine where patio.md holds the document.
fn with_notebook(document: Str, scene: fn()) {
  scenarios.run(main, autostart: false, files: [("patio.md", document)], scene)
}

fn saved_text() -> Text { read_file("patio.md") else panic("the notebook is gone") }

// Runs a command that has to leave the notebook as it is.
fn run_unchanged(arguments: Str) -> CommandResult {
  before = saved_text()
  ended = run_command(arguments)
  expect saved_text() == before
  ended
}

// Expects a mistake on this line to stop the edit, and returns the message about it.
fn refusal_at(line: Int, arguments: Str = "patio.md") -> Text {
  refused = run_unchanged(arguments)
  place = "chili-labels: patio.md:{line}: "
  expect refused.exit_code == 1 and refused.stdout.is_empty()
  expect refused.stderr.starts_with(place)
  refused.stderr.trim_prefix(place)
}

// Expects this report, with no "Received as" line changed. A second run then has to change nothing,
// and list the same packets.
fn check_two_runs(stdout: Str) {
  before = saved_text()
  expect run_command("patio.md") == CommandResult { stdout }

  after = saved_text()
  expect received_lines(after) == received_lines(before)

  list = stdout.cut_text("\n\n").1.map(packets => "\n{packets}") else ""
  expect run_unchanged("patio.md") == CommandResult { stdout: up_to_date + list }
}

fn received_lines(document: Str) -> List<Str> {
  document.lines().filter(line => line.contains("Received as"))
}

// Has the notebook labeled, and then edits it as the grower would.
fn label_and_correct(wrong: Str, right: Str) {
  expect run_command("patio.md").exit_code == 0
  write_file("patio.md", saved_text().replace(wrong, right))
}

test "a first run labels every entry, and a second changes nothing" with scenarios {
  stdout = """
    plant Ancho: founder; all Poblano
    plant Fuego: founder; all Habanero
    plant Rosa: F1 first cross; 1/2 Habanero, 1/2 Poblano
    packet A: F2 self-pollinated; 1/2 Habanero, 1/2 Poblano
    packet B: unknown father; 1/2 Habanero, 1/2 unknown
    Updated 5 entries.

    """
  with_notebook(patio, () => {
    check_two_runs(stdout)
    expect saved_text().contains("# Packet: A [F2 self-pollinated]\n")
  })
}

test "a correction relabels the descendants, and lists their packets" with scenarios {
  with_notebook(patio, () => {
    label_and_correct("Father: Fuego", "Father: unknown")
    stdout = """
      plant Rosa: unknown father; 1/2 Poblano, 1/2 unknown
        was: F1 first cross; 1/2 Habanero, 1/2 Poblano
      packet A: S1 self-pollinated; 1/2 Poblano, 1/2 unknown
        was: F2 self-pollinated; 1/2 Habanero, 1/2 Poblano
      Updated 2 entries.

      Packets to rewrite:
        A: S1 self-pollinated; 1/2 Poblano, 1/2 unknown
      When one is done, delete its "Rewrite packet:" line from the notebook.

      """
    expect run_command("patio.md") == CommandResult { stdout }
  })
}

const labeled_founders = """
  ## Plant: Ancho [founder]
  - Variety: Poblano
  - Expected ancestry: all Poblano

  ## Plant: Verde [founder]
  - Variety: Serrano
  - Expected ancestry: all Serrano


  """

test "a new line doesn't come between a record and the note under it" with scenarios {
  packets = """
    ## Packet: 25-A
    - Mother: Ancho
    - Father: Verde
      - not sure of this, check the tag

    ## Packet: 25-B [F1 first cross]
    - Mother: Ancho
    - Expected ancestry: 1/2 Poblano, 1/2 Serrano
      - the seeds look pale

    """
  labeled = """
    ## Packet: 25-A [F1 first cross]
    - Mother: Ancho
    - Father: Verde
      - not sure of this, check the tag
    - Expected ancestry: 1/2 Poblano, 1/2 Serrano

    ## Packet: 25-B [unknown father]
    - Mother: Ancho
    - Expected ancestry: 1/2 Poblano, 1/2 unknown
      - the seeds look pale
    - Rewrite packet: it said "F1 first cross; 1/2 Poblano, 1/2 Serrano". Delete this line when done.

    """
  stdout = """
    packet 25-A: F1 first cross; 1/2 Poblano, 1/2 Serrano
    packet 25-B: unknown father; 1/2 Poblano, 1/2 unknown
      was: F1 first cross; 1/2 Poblano, 1/2 Serrano
    Updated 2 entries.

    Packets to rewrite:
      25-B: unknown father; 1/2 Poblano, 1/2 unknown
    When one is done, delete its "Rewrite packet:" line from the notebook.

    """
  with_notebook(labeled_founders + packets, () => {
    check_two_runs(stdout)
    expect saved_text() == labeled_founders + labeled
  })
}

test "a father in doubt or an unclear label stops the edit, at its line" with scenarios {
  protected = "- Mother: Ancho\n- Protected flower: yes\n"
  crossed = "- Mother: Ancho\n- Expected ancestry: 1/2 Poblano, 1/2"
  (entry, line, word): (Text, Int, Str) = each(
    (
      "## Plant: Luz\n- Mother: Ancho\n\n**Flowers in May**\n- Protected flower: yes\n",
      13,
      "Father",
    ),
    ("## Packet: 25-A\n{protected}- Father:\n  Verde\n", 11, "Father"),
    ("## Packet: 25-A\n{protected}- [x] Father: Verde\n", 11, "Father"),
    ("## Plant: Luz [blue pot][F1 first cross]\n{crossed} Serrano\n", 9, "the label"),
    ("## Plant: Luz [unknown father] [F1 first cross]\n{crossed} unknown\n", 9, "the label"),
  )
  with_notebook(labeled_founders + entry, () => { expect refusal_at(line).contains(word) })
}

test "a protected flower is accepted in a packet, or with a father" with scenarios {
  entries = """
    ## Packet: 25-A
    - Mother: Ancho
    - Protected flower: yes

    ## Plant: Sol
    - Sown from: 25-A

    ## Plant: Mar
    - Mother: Ancho
    - Father: self
    - Protected flower: yes

    ## Plant: Luz [first cross] [F1 first cross]
    - Mother: Ancho
    - Father: unknown
    - Protected flower: yes
    - Expected ancestry: 1/2 Poblano, 1/2 Serrano

    ## Plant: Rosa [first cross]
    - Mother: Ancho
    - Father: Verde

    """
  stdout = """
    packet 25-A: S1 self-pollinated; all Poblano
    plant Sol: S1 self-pollinated; all Poblano
    plant Mar: S1 self-pollinated; all Poblano
    plant Luz: unknown father; 1/2 Poblano, 1/2 unknown
      was: F1 first cross; 1/2 Poblano, 1/2 Serrano
    plant Rosa: F1 first cross; 1/2 Poblano, 1/2 Serrano
    Updated 5 entries.

    """
  with_notebook(labeled_founders + entries, () => {
    expect run_command("patio.md") == CommandResult { stdout }
    expect saved_text().contains("## Plant: Luz [first cross] [unknown father]\n")
    expect saved_text().contains("## Plant: Rosa [first cross] [F1 first cross]\n")
  })
}

test "a dry run saves nothing" with scenarios {
  with_notebook(patio, () => {
    expect run_unchanged("--dry-run patio.md").stdout
      .ends_with("Would update 5 entries. Nothing was saved.\n")
  })
}

test "a dry run lists the packets to rewrite, and leaves them for a real run" with scenarios {
  with_notebook(patio, () => {
    label_and_correct("Father: self", "Father: Ancho")
    change = """
      packet A: BC1 cross back to a parent; 3/4 Poblano, 1/4 Habanero
        was: F2 self-pollinated; 1/2 Habanero, 1/2 Poblano
      """
    list = "\nPackets to rewrite:\n  A: BC1 cross back to a parent; 3/4 Poblano, 1/4 Habanero\n"
    expect run_unchanged("--dry-run patio.md")
      == CommandResult { stdout: "{change}\nWould update 1 entry. Nothing was saved.\n{list}" }

    expect run_command("patio.md").stdout.starts_with("{change}\nUpdated 1 entry.\n{list}")
    expect run_unchanged("-n patio.md") == CommandResult { stdout: up_to_date + list }
  })
}

test "a control character stays in the notebook, and out of the report" with scenarios {
  with_notebook("# Plant: A\u{1B}c\nVariety: ?\n", () => {
    stdout = run_command("patio.md").stdout
    expect stdout.starts_with("plant A") and not stdout.has(0x1b)
    expect saved_text().starts_with("# Plant: A\u{1B}c [founder]\n")
  })
}

test "a mistyped option saves nothing" with scenarios {
  with_notebook(patio, () => { expect run_unchanged("--dryrun patio.md").exit_code == 2 })
}

test "a plant listed as its own ancestor stops the edit" with scenarios {
  with_notebook(patio, () => {
    label_and_correct("Variety: Poblano", "Mother: Rosa")
    expect refusal_at(1)
      == "Ancho is listed as its own ancestor: "
        + "Ancho (line 1), a child of Rosa (line 7), a child of Ancho. Nothing was changed.\n"
  })
}

test "a mistyped heading gets a warning, as does a notebook with no entries" with scenarios {
  headings = `a heading such as "## Plant: NAME" or "## Packet: NAME"`
  with_notebook(patio.replace("Packet: B", "Packet B"), () => {
    mistyped = run_command("patio.md")
    expect mistyped.exit_code == 0
    expect mistyped.stderr
      == "chili-labels: patio.md:12: warning: \"Mother:\" is only read directly under {headings}\n"

    write_file("patio.md", "")
    expect run_command("patio.md").stderr
      == "chili-labels: patio.md:1: warning: nothing here has {headings}\n"
  })
}

test "a notebook that's missing or isn't UTF-8 is refused" with scenarios {
  flag = each("", "--dry-run")
  with_notebook(patio, () => {
    expect run_command("{flag} x")
      == CommandResult { exit_code: 2, stderr: "chili-labels: \"x\": no such file or folder\n" }
    expect read_file("x") is none

    write_file("latin1.md", concat([patio, [0xf1]]))
    expect run_command("{flag} latin1.md").exit_code == 2
  })
}

test "whatever fails, the notebook is the old one or the new one" with scenarios {
  with_notebook(patio, () => check_all_or_nothing("patio.md"))
}

test "whatever fails, a packet's new label is never saved without its reminder" with scenarios {
  with_notebook(patio, () => {
    label_and_correct("Father: Fuego", "Father: unknown")
    check_all_or_nothing("patio.md")
  })
}

test "two runs at once act as if one came after the other" with scenarios {
  second = each("patio.md", "--dry-run patio.md")
  with_notebook(patio, () => check_concurrent("patio.md", second))
}

test "received seed is labeled, and its selfed seed counts on from its code" with scenarios {
  document = """
    ## Packet: Swap
    - Received as: F3 of Poblano x Habanero

    ## Plant: Luz
    - Sown from: Swap

    ## Packet: 26-A
    - Mother: Luz
    - Protected flower: yes

    ## Packet: 26-B
    - Mother: Luz

    ## Plant: Tienda
    - Received as: F1 of Mitla

    ## Packet: 26-C
    - Mother: Tienda
    - Father: self

    """
  stdout = """
    packet Swap: F3 received seed; 1/2 Habanero, 1/2 Poblano
    plant Luz: F3 received seed; 1/2 Habanero, 1/2 Poblano
    packet 26-A: F4 self-pollinated; 1/2 Habanero, 1/2 Poblano
    packet 26-B: unknown father; 1/4 Habanero, 1/4 Poblano, 1/2 unknown
    plant Tienda: F1 received seed; all Mitla
    packet 26-C: F2 self-pollinated; all Mitla
    Updated 6 entries.

    """
  with_notebook(document, () => check_two_runs(stdout))
}

test "plants from one received packet are siblings, and can be crossed back" with scenarios {
  document = """
    ## Plant: Ancho
    - Variety: Poblano

    ## Packet: Swap
    - Received as: F3 of Poblano x Habanero

    ## Plant: Luz
    - Sown from: Swap

    ## Plant: Sol
    - Sown from: Swap

    ## Plant: Mar
    - Received as: F3 of Poblano x Habanero

    ## Plant: Nube
    - Mother: Luz
    - Father: Sol

    ## Packet: 26-A
    - Mother: Luz
    - Father: Mar

    ## Packet: 26-B
    - Mother: Luz
    - Father: Ancho

    ## Packet: 27-A
    - Mother: Ancho
    - Father: Nube

    """
  stdout = """
    plant Ancho: founder; all Poblano
    packet Swap: F3 received seed; 1/2 Habanero, 1/2 Poblano
    plant Luz: F3 received seed; 1/2 Habanero, 1/2 Poblano
    plant Sol: F3 received seed; 1/2 Habanero, 1/2 Poblano
    plant Mar: F3 received seed; 1/2 Habanero, 1/2 Poblano
    plant Nube: F4 sibling cross; 1/2 Habanero, 1/2 Poblano
    packet 26-A: F1 first cross; 1/2 Habanero, 1/2 Poblano
    packet 26-B: BC1 cross back to a parent; 3/4 Poblano, 1/4 Habanero
    packet 27-A: BC1 cross back to a parent; 3/4 Poblano, 1/4 Habanero
    Updated 9 entries.

    """
  with_notebook(document, () => check_two_runs(stdout))
}

test "a received cross may nest, and its varieties are the notebook's" with scenarios {
  document = """
    ## Plant: Luz
    - Received as: F2 of (Poblano x Chiltepín) x Poblano

    ## Plant: Ancho
    - Variety: poblano

    ## Plant: Chispa
    - Variety: chiltepin

    ## Packet: 26-A
    - Mother: Luz
    - Father: Ancho

    ## Packet: 26-B
    - Mother: Luz
    - Father: Chispa

    ## Packet: Uno
    - Received as: bc2 OF Poblano × ((Poblano × Chiltepin) × Poblano)

    ## Packet: Dos
    - Received as: F4 of (Pepper X x ?) x Habanero (red)

    """
  stdout = """
    plant Luz: BC1F2 received seed; 3/4 Poblano, 1/4 Chiltepín
    plant Ancho: founder; all Poblano
    plant Chispa: founder; all Chiltepín
    packet 26-A: BC2 cross back to a parent; 7/8 Poblano, 1/8 Chiltepín
    packet 26-B: F1 first cross; 5/8 Chiltepín, 3/8 Poblano
    packet Uno: BC2 received seed; 7/8 Poblano, 1/8 Chiltepín
    packet Dos: F4 received seed; 1/2 Habanero (red), 1/4 Pepper X, 1/4 unknown
    Updated 7 entries.

    """
  with_notebook(document, () => check_two_runs(stdout))
}

test "received seed with a wrong cross or code, or with a mother, stops the edit" with scenarios {
  swap = "## Packet: Swap\n- Received as:"
  luz = "## Plant: Ancho\n- Variety: Poblano\n\n## Plant: Luz\n- Received as:"
  (document, line) = each(
    ("{swap} F2 of Poblano x Habanero x Serrano\n", 2),
    ("{swap} BC2 of (Poblano x Habanero) x Poblano\n", 2),
    ("{luz} F3 of Poblano x Habanero\n- Mother: Ancho\n", 6),
  )
  with_notebook(document, () => { expect refusal_at(line).contains("Received as") })
}

test "a corrected cross lists the received packet too, and leaves no old shares" with scenarios {
  document = """
    ## Plant: Ancho [founder]
    - Variety: Poblano
    - Expected ancestry: all Poblano

    ## Packet: Swap [F3 received seed]
    - Received as: F2 of Poblano x Habanero
    - Expected ancestry: 1/2 Poblano, 1/2 Scotch Bonnet

    ## Plant: Luz [F3 received seed]
    - Sown from: Swap
    - Expected ancestry: 1/2 Poblano, 1/2 Scotch Bonnet

    ## Packet: 26-A [F4 self-pollinated]
    - Mother: Luz
    - Father: self
    - Expected ancestry: 1/2 Poblano, 1/2 Scotch Bonnet

    ## Packet: 26-B [S1 self-pollinated]
    - Mother: Ancho
    - Father: self
    - Expected ancestry: all Poblano

    """
  stdout = """
    packet Swap: F2 received seed; 1/2 Habanero, 1/2 Poblano
      was: F3 received seed; 1/2 Poblano, 1/2 Scotch Bonnet
    plant Luz: F2 received seed; 1/2 Habanero, 1/2 Poblano
      was: F3 received seed; 1/2 Poblano, 1/2 Scotch Bonnet
    packet 26-A: F3 self-pollinated; 1/2 Habanero, 1/2 Poblano
      was: F4 self-pollinated; 1/2 Poblano, 1/2 Scotch Bonnet
    Updated 3 entries.

    Packets to rewrite:
      Swap: F2 received seed; 1/2 Habanero, 1/2 Poblano
      26-A: F3 self-pollinated; 1/2 Habanero, 1/2 Poblano
    When one is done, delete its "Rewrite packet:" line from the notebook.

    """
  with_notebook(document, () => {
    check_two_runs(stdout)
    saved = saved_text()
    expect not saved.contains("Earlier ancestry") and saved.count("Rewrite packet:") == 2
  })
}

const reminded_patio = """
  ## Plant: Ancho [founder]
  - Variety: Poblano
  - Expected ancestry: all Poblano

  ## Plant: Chispa [founder]
  - Variety: Chiltepín
  - Expected ancestry: all Chiltepín

  ## Plant: Rosa [F1 first cross]
  - Mother: Ancho
  - Father: Chispa
  - Expected ancestry: 1/2 Chiltepín, 1/2 Poblano

  ## Packet: 25-A [F2 self-pollinated]
  - Mother: Rosa
  - Protected flower: yes
  - Expected ancestry: 1/2 Chiltepín, 1/2 Poblano
  - Rewrite packet: it said "F2 self-pollinated; 1/2 Poblano, 1/2 Serrano". Delete this line when done.

  In the blue tin.

  ## Packet: 25-B [S1 self-pollinated]
  - Mother: Ancho
  - Father: self
  - Expected ancestry: all Poblano

  ## Packet: Para Toño [unknown father]
  - Mother: Rosa
  - Expected ancestry: 1/4 Chiltepín, 1/4 Poblano, 1/2 unknown
  - Rewrite packet: it said "unknown father; 1/4 Poblano, 1/4 Serrano, 1/2 unknown". Delete this line when done.

  ## Packet: 26-A [BC1 cross back to a parent]
  - Mother: Rosa
  - Father: Ancho
  - Expected ancestry: 3/4 Poblano, 1/4 Chiltepín
  - Rewrite packet: it said "BC1 cross back to a parent; 3/4 Poblano, 1/4 Serrano". Delete this line when done.

  """

test "packets are ticked off as I go, and only their lines are deleted" with scenarios {
  with_notebook(reminded_patio, () => {
    first = """
      Every label in the notebook is up to date.
      Ticked off: 25-A

      Packets to rewrite:
        Para Toño: unknown father; 1/4 Chiltepín, 1/4 Poblano, 1/2 unknown
        26-A: BC1 cross back to a parent; 3/4 Poblano, 1/4 Chiltepín
      When one is done, delete its "Rewrite packet:" line from the notebook.

      """
    expect run_command("--done 25-A patio.md") == CommandResult { stdout: first }

    dry = """
      Every label in the notebook is up to date.
      Would tick off: 26-A

      Packets to rewrite:
        Para Toño: unknown father; 1/4 Chiltepín, 1/4 Poblano, 1/2 unknown

      """
    expect run_unchanged("--dry-run --done 26-a patio.md") == CommandResult { stdout: dry }

    names = `--done 26-a --done 25-B --done "PARA TOÑO" --done 26-A --done 25-A`
    expect run_command("{names} patio.md")
      == CommandResult { stdout: "{up_to_date}Ticked off: Para Toño, 26-A\n" }

    kept = reminded_patio.split('\n').filter(line => not line.contains("Rewrite packet")).join("\n")
    expect saved_text() == kept
    expect run_unchanged("--done 26-A patio.md") == CommandResult { stdout: up_to_date }
  })
}

test "a run that ticks off packets updates the notebook too" with scenarios {
  corrected = reminded_patio.replace("Father: self", "Father: unknown")
  stdout = """
    packet 25-B: unknown father; 1/2 Poblano, 1/2 unknown
      was: S1 self-pollinated; all Poblano
    plant Luz: F2 self-pollinated; 1/2 Chiltepín, 1/2 Poblano
    Updated 2 entries.
    Ticked off: 25-A, 26-A

    Packets to rewrite:
      25-B: unknown father; 1/2 Poblano, 1/2 unknown
      Para Toño: unknown father; 1/4 Chiltepín, 1/4 Poblano, 1/2 unknown
    When one is done, delete its "Rewrite packet:" line from the notebook.

    """
  with_notebook("{corrected}\n## Plant: Luz\n- Sown from: 25-A\n", () => {
    expect run_command("--done 26-A --done 25-A patio.md") == CommandResult { stdout }
  })
}

test "a name that no packet has changes nothing" with scenarios {
  flag = each("", "--dry-run")
  (names, quoted) = each(("Rosa", `"Rosa"`), ("Rosa --done 27-Z", `"Rosa" or "27-Z"`))
  stderr = "chili-labels: patio.md: there's no packet named {quoted}. Nothing was changed.\n"
  stdout = """
    Every label in the notebook is up to date.

    Packets to rewrite:
      25-A: F2 self-pollinated; 1/2 Chiltepín, 1/2 Poblano
      Para Toño: unknown father; 1/4 Chiltepín, 1/4 Poblano, 1/2 unknown
      26-A: BC1 cross back to a parent; 3/4 Poblano, 1/4 Chiltepín
    When one is done, delete its "Rewrite packet:" line from the notebook.

    """
  with_notebook(reminded_patio, () => {
    expect run_unchanged("{flag} --done 25-A --done {names} patio.md")
      == CommandResult { exit_code: 2, stderr }
    expect run_command("patio.md") == CommandResult { stdout }

    write_file("patio.md", patio)
    expect run_unchanged("{flag} --done {names} patio.md") == CommandResult { exit_code: 2, stderr }
  })
}

test "a mistake in the notebook comes before a wrong name" with scenarios {
  mistaken = reminded_patio.replace("Father: Chispa", "Father: Rosa")
  name = each("27-Z", "25-A")
  with_notebook(mistaken, () => {
    expect refusal_at(9, "--done {name} patio.md").contains("own ancestor")
  })
}

test "a line that's ticked off doesn't shift a mistake's or a warning's number" with scenarios {
  below = each("## Plant: Luz\n- Mother: Nadie\n", "## Notes\n- Mother: Rosa\n")
  with_notebook(reminded_patio + below, () => {
    expect run_command("--done 25-A patio.md").stderr.starts_with("chili-labels: patio.md:38: ")
  })
}

test "a named packet whose label changes in that run is listed afresh" with scenarios {
  corrected =
    reminded_patio.replace("Father: self", "Father: ?").replace("flower: yes", "flower: no")
  summary = """
    Updated 2 entries.
    Ticked off: 25-A, Para Toño, 26-A

    Packets to rewrite:
      25-A: unknown father; 1/4 Chiltepín, 1/4 Poblano, 1/2 unknown
      25-B: unknown father; 1/2 Poblano, 1/2 unknown
    """
  command = `--done 25-A --done 25-B --done "Para Toño" --done 26-A patio.md`
  with_notebook(corrected, () => {
    expect run_command(command).stdout.contains(summary)
    expect saved_text().contains(`it said "F2 self-pollinated; 1/2 Chiltepín, 1/2 Poblano".`)
    expect saved_text().count("Rewrite packet:") == 2

    expect run_command(command).stdout.ends_with("up to date.\nTicked off: 25-A, 25-B\n")
  })
}

test "the help shows how to tick off a packet" with scenarios {
  with_notebook(reminded_patio, () => {
    expect run_command("--help").stdout.contains("--done PACKET")
  })
}

test "whatever fails, all the named packets are ticked off or none is" with scenarios {
  with_notebook(reminded_patio, () => check_all_or_nothing("--done 25-A --done 26-A patio.md"))
}

test "two runs at once lose neither's tick" with scenarios {
  second = each("--done 26-A patio.md", "--done 25-A patio.md", "patio.md")
  with_notebook(reminded_patio, () => check_concurrent("--done 25-A patio.md", second))
}

test "code hides no packet after a tab, and isn't closed by a fence that it shows" with scenarios {
  log = "-\t```\n\tlog\n\t```\n"
  template = "\n```\nTemplate:\n    ```\n    Father: self\n    ```\n```\n"
  entries = """
    ## Plant: Rosa [F1 first cross]
    - Mother: Ancho
    - Father: unknown
    - Expected ancestry: 1/2 Poblano, 1/2 Serrano
    {log}
    ## Packet: A [F2 self-pollinated]
    - Mother: Rosa
    - Protected flower: yes
    - Expected ancestry: 1/2 Poblano, 1/2 Serrano

    ## Notes
    {log}
    ## Packet: B
    - Mother: Ancho
    {template}
    """
  stdout = """
    plant Rosa: unknown father; 1/2 Poblano, 1/2 unknown
      was: F1 first cross; 1/2 Poblano, 1/2 Serrano
    packet A: S1 self-pollinated; 1/2 Poblano, 1/2 unknown
      was: F2 self-pollinated; 1/2 Poblano, 1/2 Serrano
    packet B: unknown father; 1/2 Poblano, 1/2 unknown
    Updated 3 entries.

    Packets to rewrite:
      A: S1 self-pollinated; 1/2 Poblano, 1/2 unknown
    When one is done, delete its "Rewrite packet:" line from the notebook.

    """
  with_notebook(labeled_founders + entries, () => {
    expect run_command("patio.md") == CommandResult { stdout }
    expect saved_text().ends_with(template)
  })
}

test "another section's notes don't make open seed self-pollinated" with scenarios {
  heading = each(
    "- ### Next year",
    "<b>Next year</b>\n---------",
    "<a id=\"x\"></a>Next year\n=========",
    " Next year\n---------",
  )
  entries = "## Packet: A\nMother: Ancho\n\n{heading}\nProtected flower: yes\n\n"
    + "## Packet: E\n- Mother: Ancho\n  the one in the blue pot\n---\n- Father: Verde\n"
  stdout = """
    packet A: unknown father; 1/2 Poblano, 1/2 unknown
    packet E: F1 first cross; 1/2 Poblano, 1/2 Serrano
    Updated 2 entries.

    """
  stderr = "chili-labels: patio.md:{13 + heading.count("\n")}: warning: \"Protected flower:\" is "
    + "only read directly under a heading such as \"## Plant: NAME\" or \"## Packet: NAME\"\n"
  with_notebook(labeled_founders + entries, () => {
    expect run_command("patio.md") == CommandResult { stdout, stderr }
  })
}

test "a note that may name a protected packet's father stops the edit" with scenarios {
  (note, line) = each(
    ("a) Father: Verde", 12),
    ("- Father (pollen): Verde", 12),
    ("<b>Father:</b> Verde", 12),
    ("• Father: Verde\n---", 12),
    ("<!-- was Chispa,\nwrong tag --> Father: Verde", 13),
  )
  document = "{labeled_founders}## Packet: A\n- Mother: Ancho\n- Protected flower: yes\n{note}\n"
  with_notebook(document, () => {
    expect refusal_at(11)
      == "A has a protected flower, but no father is read on line {line}. "
        + "{add_father} in its place. Nothing was changed.\n"
  })
}

test "such a note is only warned of with no protected flower, and some don't count" with scenarios {
  entries = """
    ## Packet: A
    - Mother: Ancho
    - Protected flower: yes
    - Father: self

    My father said: too mild.

    ## Packet: B [S1 self-pollinated]
    - Mother: Ancho
    - Protected flower: yes
    - Expected ancestry: all Poblano
    - Rewrite packet: it said "unknown father; 1/2 Poblano, 1/2 unknown". Delete this line when done.

    > Father: Verde

    ~~Father: Verde~~
    <!-- Father: Verde -->
    For my grandfather: ten seeds.
    Taste: my father liked it.

    ## Plant: Luz
    - Mother: Ancho
      a. Father: Verde

    """
  stdout = """
    packet A: S1 self-pollinated; all Poblano
    plant Luz: unknown father; 1/2 Poblano, 1/2 unknown
    Updated 2 entries.

    Packets to rewrite:
      B: S1 self-pollinated; all Poblano
    When one is done, delete its "Rewrite packet:" line from the notebook.

    """
  stderr = "chili-labels: patio.md:31: warning: this line may name a father, but isn't read. "
    + "{add_father}\n"
  with_notebook(labeled_founders + entries, () => {
    expect run_command("patio.md") == CommandResult { stdout, stderr }
  })
}

test "stars, underscores and unseen characters don't garble or split a variety" with scenarios {
  entries = """
    ## Plant: Monte
    - Variety: *Capsicum annuum* var. glabriusculum

    ## Plant: Pi
    - Variety: PI_159236 (_C. chinense_)

    ## Packet: A
    - Received as: F2 of **Poblano** Largo x Poblano Largo

    ## Plant: Nuevo
    - Variety: Poblano\u{200B}

    ## Plant: Rosa
    - Mother: Ancho
    - Father: Verde

    ## Packet: B
    - Mother: Rosa
    - Father: Nuevo

    """
  stdout = """
    plant Monte: founder; all Capsicum annuum var. glabriusculum
    plant Pi: founder; all PI_159236 (C. chinense)
    packet A: F2 received seed; all Poblano Largo
    plant Nuevo: founder; all Poblano
    plant Rosa: F1 first cross; 1/2 Poblano, 1/2 Serrano
    packet B: BC1 cross back to a parent; 3/4 Poblano, 1/4 Serrano
    Updated 6 entries.

    """
  with_notebook(labeled_founders + entries, () => check_two_runs(stdout))
}

test "garbled shares are replaced, and their packet isn't listed" with scenarios {
  document = """
    ## Plant: Monte [founder]
    - Variety: *Capsicum annuum* var. glabriusculum
    - Expected ancestry: all Capsicum annuum* var. glabriusculum

    ## Packet: A [S1 self-pollinated]
    - Mother: Monte
    - Father: self
    - Expected ancestry: all Capsicum annuum* var. glabriusculum

    """
  stdout = """
    plant Monte: founder; all Capsicum annuum var. glabriusculum
      was: founder; all Capsicum annuum* var. glabriusculum
    packet A: S1 self-pollinated; all Capsicum annuum var. glabriusculum
      was: S1 self-pollinated; all Capsicum annuum* var. glabriusculum
    Updated 2 entries.

    """
  with_notebook(document, () => {
    expect run_command("patio.md") == CommandResult { stdout }
    expect saved_text() == document.replace("all Capsicum annuum*", "all Capsicum annuum")
  })
}

test "within one variety, the BC number goes up only for the very same parent" with scenarios {
  entries = """
    ## Plant: Rosa
    - Mother: Ancho
    - Father: self

    ## Plant: Luz
    - Mother: Rosa
    - Father: Ancho

    ## Packet: A
    - Mother: Luz
    - Father: Rosa

    ## Packet: B
    - Mother: Luz
    - Father: Ancho

    ## Plant: Sol
    - Sown from: A

    ## Packet: C
    - Mother: Sol
    - Father: self

    ## Plant: Mar
    - Mother: Ancho
    - Father: Verde

    ## Plant: Nube
    - Mother: Mar
    - Father: Ancho

    ## Packet: D
    - Mother: Nube
    - Father: Rosa

    """
  stdout = """
    plant Rosa: S1 self-pollinated; all Poblano
    plant Luz: BC1 cross back to a parent; all Poblano
    packet A: BC1 cross back to a parent; all Poblano
    packet B: BC2 cross back to a parent; all Poblano
    plant Sol: BC1 cross back to a parent; all Poblano
    packet C: BC1F2 self-pollinated; all Poblano
    plant Mar: F1 first cross; 1/2 Poblano, 1/2 Serrano
    plant Nube: BC1 cross back to a parent; 3/4 Poblano, 1/4 Serrano
    packet D: BC2 cross back to a parent; 7/8 Poblano, 1/8 Serrano
    Updated 9 entries.

    """
  with_notebook(labeled_founders + entries, () => check_two_runs(stdout))
}
