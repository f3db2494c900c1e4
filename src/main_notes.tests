// Runs the command on records that are among the grower's notes, code and headings.
import server/scenarios { CommandResult, run_command, write_file }
import ./expected { add_father }
import ./main { check_two_runs, labeled_founders, patio, refusal_at, saved_text, with_notebook }

test "a new line doesn't come between a record and the note under it" with scenarios {
  packets = """
    ## Packet: 25-A
    - Mother: Ancho
    - Father: Verde
      - not sure of this, check the tag

    ## Packet: 25-B [F1 first cross]
    - Mother: Ancho
    - Expected ancestry: 1/2 Poblano, 1/2 Serrano
      - the seeds look pale

    """
  labeled = """
    ## Packet: 25-A [F1 first cross]
    - Mother: Ancho
    - Father: Verde
      - not sure of this, check the tag
    - Expected ancestry: 1/2 Poblano, 1/2 Serrano

    ## Packet: 25-B [unknown father]
    - Mother: Ancho
    - Expected ancestry: 1/2 Poblano, 1/2 unknown
      - the seeds look pale
    - Rewrite packet: it said "F1 first cross; 1/2 Poblano, 1/2 Serrano". Delete this line when done.

    """
  stdout = """
    packet 25-A: F1 first cross; 1/2 Poblano, 1/2 Serrano
    packet 25-B: unknown father; 1/2 Poblano, 1/2 unknown
      was: F1 first cross; 1/2 Poblano, 1/2 Serrano
    Updated 2 entries.

    Packets to rewrite:
      25-B: unknown father; 1/2 Poblano, 1/2 unknown
    When one is done, delete its "Rewrite packet:" line from the notebook.

    """
  with_notebook(labeled_founders + packets, () => {
    check_two_runs(stdout)
    expect saved_text() == labeled_founders + labeled
  })
}

test "code hides no packet after a tab, and isn't closed by a fence that it shows" with scenarios {
  log = "-\t```\n\tlog\n\t```\n"
  template = "\n```\nTemplate:\n    ```\n    Father: self\n    ```\n```\n"
  entries = """
    ## Plant: Rosa [F1 first cross]
    - Mother: Ancho
    - Father: unknown
    - Expected ancestry: 1/2 Poblano, 1/2 Serrano
    {log}
    ## Packet: A [F2 self-pollinated]
    - Mother: Rosa
    - Protected flower: yes
    - Expected ancestry: 1/2 Poblano, 1/2 Serrano

    ## Notes
    {log}
    ## Packet: B
    - Mother: Ancho
    {template}
    """
  stdout = """
    plant Rosa: unknown father; 1/2 Poblano, 1/2 unknown
      was: F1 first cross; 1/2 Poblano, 1/2 Serrano
    packet A: S1 self-pollinated; 1/2 Poblano, 1/2 unknown
      was: F2 self-pollinated; 1/2 Poblano, 1/2 Serrano
    packet B: unknown father; 1/2 Poblano, 1/2 unknown
    Updated 3 entries.

    Packets to rewrite:
      A: S1 self-pollinated; 1/2 Poblano, 1/2 unknown
    When one is done, delete its "Rewrite packet:" line from the notebook.

    """
  with_notebook(labeled_founders + entries, () => {
    expect run_command("patio.md") == CommandResult { stdout }
    expect saved_text().ends_with(template)
  })
}

test "code that's never closed stops the edit" with scenarios {
  with_notebook("{labeled_founders}## Packet: A\n- Mother: Ancho\n\n```\npH 6.5\n", () => {
    expect refusal_at(12) == "this code block or comment is never closed. Nothing was changed.\n"
  })
}

test "another section's notes don't make open seed self-pollinated" with scenarios {
  heading = each(
    "- ### Next year",
    "<b>Next year</b>\n---------",
    "<a id=\"x\"></a>Next year\n=========",
    " Next year\n---------",
  )
  entries = "## Packet: A\nMother: Ancho\n\n{heading}\nProtected flower: yes\n\n"
    + "## Packet: E\n- Mother: Ancho\n  the one in the blue pot\n---\n- Father: Verde\n"
  stdout = """
    packet A: unknown father; 1/2 Poblano, 1/2 unknown
    packet E: F1 first cross; 1/2 Poblano, 1/2 Serrano
    Updated 2 entries.

    """
  stderr = "chili-labels: patio.md:{13 + heading.count("\n")}: warning: \"Protected flower:\" is "
    + "only read directly under a heading such as \"## Plant: NAME\" or \"## Packet: NAME\"\n"
  with_notebook(labeled_founders + entries, () => {
    expect run_command("patio.md") == CommandResult { stdout, stderr }
  })
}

test "a mistyped heading gets a warning, as does a notebook with no entries" with scenarios {
  headings = `a heading such as "## Plant: NAME" or "## Packet: NAME"`
  with_notebook(patio.replace("Packet: B", "Packet B"), () => {
    mistyped = run_command("patio.md")
    expect mistyped.exit_code == 0
    expect mistyped.stderr
      == "chili-labels: patio.md:12: warning: \"Mother:\" is only read directly under {headings}\n"

    write_file("patio.md", "")
    expect run_command("patio.md").stderr
      == "chili-labels: patio.md:1: warning: nothing here has {headings}\n"
  })
}

test "a protected flower is accepted in a packet, or with a father" with scenarios {
  entries = """
    ## Packet: 25-A
    - Mother: Ancho
    - Protected flower: yes

    ## Plant: Sol
    - Sown from: 25-A

    ## Plant: Mar
    - Mother: Ancho
    - Father: self
    - Protected flower: yes

    ## Plant: Luz [first cross] [F1 first cross]
    - Mother: Ancho
    - Father: unknown
    - Protected flower: yes
    - Expected ancestry: 1/2 Poblano, 1/2 Serrano

    ## Plant: Rosa [first cross]
    - Mother: Ancho
    - Father: Verde

    """
  stdout = """
    packet 25-A: S1 self-pollinated; all Poblano
    plant Sol: S1 self-pollinated; all Poblano
    plant Mar: S1 self-pollinated; all Poblano
    plant Luz: unknown father; 1/2 Poblano, 1/2 unknown
      was: F1 first cross; 1/2 Poblano, 1/2 Serrano
    plant Rosa: F1 first cross; 1/2 Poblano, 1/2 Serrano
    Updated 5 entries.

    """
  with_notebook(labeled_founders + entries, () => {
    expect run_command("patio.md") == CommandResult { stdout }
    expect saved_text().contains("## Plant: Luz [first cross] [unknown father]\n")
    expect saved_text().contains("## Plant: Rosa [first cross] [F1 first cross]\n")
  })
}

test "a father in doubt or an unclear label stops the edit, at its line" with scenarios {
  protected = "- Mother: Ancho\n- Protected flower: yes\n"
  crossed = "- Mother: Ancho\n- Expected ancestry: 1/2 Poblano, 1/2"
  (entry, line, word): (Text, Int, Str) = each(
    (
      "## Plant: Luz\n- Mother: Ancho\n\n**Flowers in May**\n- Protected flower: yes\n",
      13,
      "Father",
    ),
    ("## Packet: 25-A\n{protected}- Father:\n  Verde\n", 11, "Father"),
    ("## Packet: 25-A\n{protected}- [x] Father: Verde\n", 11, "Father"),
    ("## Plant: Luz [blue pot][F1 first cross]\n{crossed} Serrano\n", 9, "the label"),
    ("## Plant: Luz [unknown father] [F1 first cross]\n{crossed} unknown\n", 9, "the label"),
  )
  with_notebook(labeled_founders + entry, () => { expect refusal_at(line).contains(word) })
}

test "a note that may name a protected packet's father stops the edit" with scenarios {
  (note, line) = each(
    ("a) Father: Verde", 12),
    ("- Father (pollen): Verde", 12),
    ("<b>Father:</b> Verde", 12),
    ("• Father: Verde\n---", 12),
    ("<!-- was Chispa,\nwrong tag --> Father: Verde", 13),
  )
  document = "{labeled_founders}## Packet: A\n- Mother: Ancho\n- Protected flower: yes\n{note}\n"
  with_notebook(document, () => {
    expect refusal_at(11)
      == "A has a protected flower, but no father is read on line {line}. "
        + "{add_father} in its place. Nothing was changed.\n"
  })
}

test "such a note is only warned of with no protected flower, and some don't count" with scenarios {
  entries = """
    ## Packet: A
    - Mother: Ancho
    - Protected flower: yes
    - Father: self

    My father said: too mild.

    ## Packet: B [S1 self-pollinated]
    - Mother: Ancho
    - Protected flower: yes
    - Expected ancestry: all Poblano
    - Rewrite packet: it said "unknown father; 1/2 Poblano, 1/2 unknown". Delete this line when done.

    > Father: Verde

    ~~Father: Verde~~
    <!-- Father: Verde -->
    For my grandfather: ten seeds.
    Taste: my father liked it.

    ## Plant: Luz
    - Mother: Ancho
      a. Father: Verde

    """
  stdout = """
    packet A: S1 self-pollinated; all Poblano
    plant Luz: unknown father; 1/2 Poblano, 1/2 unknown
    Updated 2 entries.

    Packets to rewrite:
      B: S1 self-pollinated; all Poblano
    When one is done, delete its "Rewrite packet:" line from the notebook.

    """
  stderr = "chili-labels: patio.md:31: warning: this line may name a father, but isn't read. "
    + "{add_father}\n"
  with_notebook(labeled_founders + entries, () => {
    expect run_command("patio.md") == CommandResult { stdout, stderr }
  })
}

test "a father behind a checkbox gets just the warning about his marks" with scenarios {
  packet = "## Packet: A\n- Mother: Ancho\n- Protected flower: no\n- [x] Father: Verde\n"
  stdout = "packet A: unknown father; 1/2 Poblano, 1/2 unknown\nUpdated 1 entry.\n"
  stderr = "chili-labels: patio.md:12: warning: "
    + "\"Father:\" is only read at the start of a line, or after \"- \"\n"
  with_notebook(labeled_founders + packet, () => {
    expect run_command("patio.md") == CommandResult { stdout, stderr }
  })
}
