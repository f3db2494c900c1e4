// Runs the command with --done, which ticks off the packets that have been rewritten.
import server/scenarios {
  CommandResult, check_all_or_nothing, check_concurrent, run_command, write_file,
}
import ./expected { reminder_of }
import ./main {
  labeled_founders, patio, refusal_at, run_unchanged, saved_text, up_to_date, with_notebook,
}

const reminded_patio = """
  ## Plant: Ancho [founder]
  - Variety: Poblano
  - Expected ancestry: all Poblano

  ## Plant: Chispa [founder]
  - Variety: Chiltepín
  - Expected ancestry: all Chiltepín

  ## Plant: Rosa [F1 first cross]
  - Mother: Ancho
  - Father: Chispa
  - Expected ancestry: 1/2 Chiltepín, 1/2 Poblano

  ## Packet: 25-A [F2 self-pollinated]
  - Mother: Rosa
  - Protected flower: yes
  - Expected ancestry: 1/2 Chiltepín, 1/2 Poblano
  - Rewrite packet: it said "F2 self-pollinated; 1/2 Poblano, 1/2 Serrano". Delete this line when done.

  In the blue tin.

  ## Packet: 25-B [S1 self-pollinated]
  - Mother: Ancho
  - Father: self
  - Expected ancestry: all Poblano

  ## Packet: Para Toño [unknown father]
  - Mother: Rosa
  - Expected ancestry: 1/4 Chiltepín, 1/4 Poblano, 1/2 unknown
  - Rewrite packet: it said "unknown father; 1/4 Poblano, 1/4 Serrano, 1/2 unknown". Delete this line when done.

  ## Packet: 26-A [BC1 cross back to a parent]
  - Mother: Rosa
  - Father: Ancho
  - Expected ancestry: 3/4 Poblano, 1/4 Chiltepín
  - Rewrite packet: it said "BC1 cross back to a parent; 3/4 Poblano, 1/4 Serrano". Delete this line when done.

  """

test "the help shows how to tick off a packet" with scenarios {
  with_notebook(reminded_patio, () => {
    expect run_command("--help").stdout.contains("--done PACKET")
  })
}

test "packets are ticked off as I go, and only their lines are deleted" with scenarios {
  with_notebook(reminded_patio, () => {
    first = """
      Every label in the notebook is up to date.
      Ticked off: 25-A

      Packets to rewrite:
        Para Toño: unknown father; 1/4 Chiltepín, 1/4 Poblano, 1/2 unknown
        26-A: BC1 cross back to a parent; 3/4 Poblano, 1/4 Chiltepín
      When one is done, delete its "Rewrite packet:" line from the notebook.

      """
    expect run_command("--done 25-A patio.md") == CommandResult { stdout: first }

    dry = """
      Every label in the notebook is up to date.
      Would tick off: 26-A

      Packets to rewrite:
        Para Toño: unknown father; 1/4 Chiltepín, 1/4 Poblano, 1/2 unknown

      """
    expect run_unchanged("--dry-run --done 26-a patio.md") == CommandResult { stdout: dry }

    names = `--done 26-a --done 25-B --done "PARA TOÑO" --done 26-A --done 25-A`
    expect run_command("{names} patio.md")
      == CommandResult { stdout: "{up_to_date}Ticked off: Para Toño, 26-A\n" }

    kept = reminded_patio.split('\n').filter(line => not line.contains("Rewrite packet")).join("\n")
    expect saved_text() == kept
    expect run_unchanged("--done 26-A patio.md") == CommandResult { stdout: up_to_date }
  })
}

test "a run that ticks off packets updates the notebook too" with scenarios {
  corrected = reminded_patio.replace("Father: self", "Father: unknown")
  stdout = """
    packet 25-B: unknown father; 1/2 Poblano, 1/2 unknown
      was: S1 self-pollinated; all Poblano
    plant Luz: F2 self-pollinated; 1/2 Chiltepín, 1/2 Poblano
    Updated 2 entries.
    Ticked off: 25-A, 26-A

    Packets to rewrite:
      25-B: unknown father; 1/2 Poblano, 1/2 unknown
      Para Toño: unknown father; 1/4 Chiltepín, 1/4 Poblano, 1/2 unknown
    When one is done, delete its "Rewrite packet:" line from the notebook.

    """
  with_notebook("{corrected}\n## Plant: Luz\n- Sown from: 25-A\n", () => {
    expect run_command("--done 26-A --done 25-A patio.md") == CommandResult { stdout }
  })
}

test "a named packet whose label changes in that run is listed afresh" with scenarios {
  corrected =
    reminded_patio.replace("Father: self", "Father: ?").replace("flower: yes", "flower: no")
  summary = """
    Updated 2 entries.
    Ticked off: 25-A, Para Toño, 26-A

    Packets to rewrite:
      25-A: unknown father; 1/4 Chiltepín, 1/4 Poblano, 1/2 unknown
      25-B: unknown father; 1/2 Poblano, 1/2 unknown
    """
  command = `--done 25-A --done 25-B --done "Para Toño" --done 26-A patio.md`
  with_notebook(corrected, () => {
    expect run_command(command).stdout.contains(summary)
    expect saved_text().contains(`it said "F2 self-pollinated; 1/2 Chiltepín, 1/2 Poblano".`)
    expect saved_text().count("Rewrite packet:") == 2

    expect run_command(command).stdout.ends_with("up to date.\nTicked off: 25-A, 25-B\n")
  })
}

test "a remark on old shares gets its own line, which outlasts the reminder" with scenarios {
  remarked = "1/2 Poblano, 1/2 Serrano (I doubt it)"
  records = "- Mother: Ancho\n- Father: ?\n- Expected ancestry:"
  document = "{labeled_founders}## Packet: A [F1 first cross]\n{records} {remarked}\n"
  relabeled = "{labeled_founders}## Packet: A [unknown father]\n"
    + "{records} 1/2 Poblano, 1/2 unknown\n- Earlier ancestry: {remarked}\n"
  caption = "A: unknown father; 1/2 Poblano, 1/2 unknown\n"
  change = "packet {caption}  was: F1 first cross; {remarked}\n"
  list = "\nPackets to rewrite:\n  {caption}"
  advice = "When one is done, delete its \"Rewrite packet:\" line from the notebook.\n"
  with_notebook(document, () => {
    expect run_unchanged("-n patio.md")
      == CommandResult { stdout: "{change}Would update 1 entry. Nothing was saved.\n{list}" }

    expect run_command("patio.md")
      == CommandResult { stdout: "{change}Updated 1 entry.\n{list}{advice}" }
    expect saved_text() == "{relabeled}- {reminder_of("F1 first cross; {remarked}")}\n"

    expect run_command("--done A patio.md")
      == CommandResult { stdout: "{up_to_date}Ticked off: A\n" }
    expect saved_text() == relabeled
  })
}

test "one run keeps my words on one reminder, and renews another" with scenarios {
  reminder = reminder_of("unknown father; 1/2 Poblano, 1/2 unknown")
  packets = """
    ## Packet: -A [S1 self-pollinated]
    - Mother: Ancho
    - Father: self
    - Expected ancestry: all Poblano
    - {reminder} Needs a new envelope.

    ## Packet: B [S1 self-pollinated]
    - Mother: Ancho
    - Father: Verde
    - Expected ancestry: all Poblano
    - {reminder}

    """
  ticked = """
    ## Packet: -A [S1 self-pollinated]
    - Mother: Ancho
    - Father: self
    - Expected ancestry: all Poblano
    - {reminder.replace("Rewrite packet", "Earlier reminder")} Needs a new envelope.

    ## Packet: B [F1 first cross]
    - Mother: Ancho
    - Father: Verde
    - Expected ancestry: 1/2 Poblano, 1/2 Serrano
    - {reminder_of("S1 self-pollinated; all Poblano")}

    """
  stdout = """
    packet B: F1 first cross; 1/2 Poblano, 1/2 Serrano
      was: S1 self-pollinated; all Poblano
    Updated 1 entry.
    Ticked off: -A, B

    Packets to rewrite:
      B: F1 first cross; 1/2 Poblano, 1/2 Serrano
    When one is done, delete its "Rewrite packet:" line from the notebook.

    """
  with_notebook(labeled_founders + packets, () => {
    expect run_command("--done=-A --done B patio.md") == CommandResult { stdout }
    expect saved_text() == labeled_founders + ticked
  })
}

test "a name that no packet has changes nothing" with scenarios {
  flag = each("", "--dry-run")
  (names, quoted) = each(("Rosa", `"Rosa"`), ("Rosa --done 27-Z", `"Rosa" or "27-Z"`))
  stderr = "chili-labels: patio.md: there's no packet named {quoted}. Nothing was changed.\n"
  stdout = """
    Every label in the notebook is up to date.

    Packets to rewrite:
      25-A: F2 self-pollinated; 1/2 Chiltepín, 1/2 Poblano
      Para Toño: unknown father; 1/4 Chiltepín, 1/4 Poblano, 1/2 unknown
      26-A: BC1 cross back to a parent; 3/4 Poblano, 1/4 Chiltepín
    When one is done, delete its "Rewrite packet:" line from the notebook.

    """
  with_notebook(reminded_patio, () => {
    expect run_unchanged("{flag} --done 25-A --done {names} patio.md")
      == CommandResult { exit_code: 2, stderr }
    expect run_command("patio.md") == CommandResult { stdout }

    write_file("patio.md", patio)
    expect run_unchanged("{flag} --done {names} patio.md") == CommandResult { exit_code: 2, stderr }
  })
}

test "a mistake in the notebook comes before a wrong name" with scenarios {
  mistaken = reminded_patio.replace("Father: Chispa", "Father: Rosa")
  name = each("27-Z", "25-A")
  with_notebook(mistaken, () => {
    expect refusal_at(9, "--done {name} patio.md").contains("own ancestor")
  })
}

test "a line that's ticked off doesn't shift a mistake's or a warning's number" with scenarios {
  below = each("## Plant: Luz\n- Mother: Nadie\n", "## Notes\n- Mother: Rosa\n")
  with_notebook(reminded_patio + below, () => {
    expect run_command("--done 25-A patio.md").stderr.starts_with("chili-labels: patio.md:38: ")
  })
}

test "whatever fails, all the named packets are ticked off or none is" with scenarios {
  with_notebook(reminded_patio, () => check_all_or_nothing("--done 25-A --done 26-A patio.md"))
}

test "two runs at once lose neither's tick" with scenarios {
  second = each("--done 26-A patio.md", "--done 25-A patio.md", "patio.md")
  with_notebook(reminded_patio, () => check_concurrent("--done 25-A patio.md", second))
}
