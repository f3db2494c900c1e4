// Runs the command for its main job: labels, shares and the packets that a correction lists.
import server/scenarios { CommandResult, run_command }
import ./main {
  check_two_runs, label_and_correct, labeled_founders, patio, refusal_at, saved_text, with_notebook,
}

test "a first run labels every entry, and a second changes nothing" with scenarios {
  stdout = """
    plant Ancho: founder; all Poblano
    plant Fuego: founder; all Habanero
    plant Rosa: F1 first cross; 1/2 Habanero, 1/2 Poblano
    packet A: F2 self-pollinated; 1/2 Habanero, 1/2 Poblano
    packet B: unknown father; 1/2 Habanero, 1/2 unknown
    Updated 5 entries.

    """
  with_notebook(patio, () => {
    check_two_runs(stdout)
    expect saved_text().contains("# Packet: A [F2 self-pollinated]\n")
  })
}

test "a correction relabels the descendants, and lists their packets" with scenarios {
  with_notebook(patio, () => {
    label_and_correct("Father: Fuego", "Father: unknown")
    stdout = """
      plant Rosa: unknown father; 1/2 Poblano, 1/2 unknown
        was: F1 first cross; 1/2 Habanero, 1/2 Poblano
      packet A: S1 self-pollinated; 1/2 Poblano, 1/2 unknown
        was: F2 self-pollinated; 1/2 Habanero, 1/2 Poblano
      Updated 2 entries.

      Packets to rewrite:
        A: S1 self-pollinated; 1/2 Poblano, 1/2 unknown
      When one is done, delete its "Rewrite packet:" line from the notebook.

      """
    expect run_command("patio.md") == CommandResult { stdout }
  })
}

test "a plant listed as its own ancestor stops the edit" with scenarios {
  with_notebook(patio, () => {
    label_and_correct("Variety: Poblano", "Mother: Rosa")
    expect refusal_at(1)
      == "Ancho is listed as its own ancestor: "
        + "Ancho (line 1), a child of Rosa (line 7), a child of Ancho. Nothing was changed.\n"
  })
}

test "within one variety, the BC number goes up only for the very same parent" with scenarios {
  entries = """
    ## Plant: Rosa
    - Mother: Ancho
    - Father: self

    ## Plant: Luz
    - Mother: Rosa
    - Father: Ancho

    ## Packet: A
    - Mother: Luz
    - Father: Rosa

    ## Packet: B
    - Mother: Luz
    - Father: Ancho

    ## Plant: Sol
    - Sown from: A

    ## Packet: C
    - Mother: Sol
    - Father: self

    ## Plant: Mar
    - Mother: Ancho
    - Father: Verde

    ## Plant: Nube
    - Mother: Mar
    - Father: Ancho

    ## Packet: D
    - Mother: Nube
    - Father: Rosa

    """
  stdout = """
    plant Rosa: S1 self-pollinated; all Poblano
    plant Luz: BC1 cross back to a parent; all Poblano
    packet A: BC1 cross back to a parent; all Poblano
    packet B: BC2 cross back to a parent; all Poblano
    plant Sol: BC1 cross back to a parent; all Poblano
    packet C: BC1F2 self-pollinated; all Poblano
    plant Mar: F1 first cross; 1/2 Poblano, 1/2 Serrano
    plant Nube: BC1 cross back to a parent; 3/4 Poblano, 1/4 Serrano
    packet D: BC2 cross back to a parent; 7/8 Poblano, 1/8 Serrano
    Updated 9 entries.

    """
  with_notebook(labeled_founders + entries, () => check_two_runs(stdout))
}

test "stars, underscores and unseen characters don't garble or split a variety" with scenarios {
  entries = """
    ## Plant: Monte
    - Variety: *Capsicum annuum* var. glabriusculum

    ## Plant: Pi
    - Variety: PI_159236 (_C. chinense_)

    ## Packet: A
    - Received as: F2 of **Poblano** Largo x Poblano Largo

    ## Plant: Nuevo
    - Variety: Poblano\u{200B}

    ## Plant: Rosa
    - Mother: Ancho
    - Father: Verde

    ## Packet: B
    - Mother: Rosa
    - Father: Nuevo

    """
  stdout = """
    plant Monte: founder; all Capsicum annuum var. glabriusculum
    plant Pi: founder; all PI_159236 (C. chinense)
    packet A: F2 received seed; all Poblano Largo
    plant Nuevo: founder; all Poblano
    plant Rosa: F1 first cross; 1/2 Poblano, 1/2 Serrano
    packet B: BC1 cross back to a parent; 3/4 Poblano, 1/4 Serrano
    Updated 6 entries.

    """
  with_notebook(labeled_founders + entries, () => check_two_runs(stdout))
}

test "new capitals and accents list no packet, and a comment on the shares stays" with scenarios {
  document = """
    ## Plant: Flaco [founder]
    - Variety: Chile de Árbol
    - Expected ancestry: all chile de arbol

    ## Packet: A [S1 self-pollinated]
    - Mother: Flaco
    - Protected flower: yes
    - Expected ancestry: all chile de arbol <!-- blue tin -->

    """
  stdout = """
    plant Flaco: founder; all Chile de Árbol
      was: founder; all chile de arbol
    packet A: S1 self-pollinated; all Chile de Árbol
      was: S1 self-pollinated; all chile de arbol
    Updated 2 entries.

    """
  with_notebook(document, () => {
    check_two_runs(stdout)
    expect saved_text() == document.replace("all chile de arbol", "all Chile de Árbol")
  })
}

test "garbled shares are replaced, and their packet isn't listed" with scenarios {
  document = """
    ## Plant: Monte [founder]
    - Variety: *Capsicum annuum* var. glabriusculum
    - Expected ancestry: all Capsicum annuum* var. glabriusculum

    ## Packet: A [S1 self-pollinated]
    - Mother: Monte
    - Father: self
    - Expected ancestry: all Capsicum annuum* var. glabriusculum

    """
  stdout = """
    plant Monte: founder; all Capsicum annuum var. glabriusculum
      was: founder; all Capsicum annuum* var. glabriusculum
    packet A: S1 self-pollinated; all Capsicum annuum var. glabriusculum
      was: S1 self-pollinated; all Capsicum annuum* var. glabriusculum
    Updated 2 entries.

    """
  with_notebook(document, () => {
    expect run_command("patio.md") == CommandResult { stdout }
    expect saved_text() == document.replace("all Capsicum annuum*", "all Capsicum annuum")
  })
}
