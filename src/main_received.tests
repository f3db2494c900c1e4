// Runs the command on hybrid seed that was bought or swapped.
import server/scenarios
import ./main { check_two_runs, refusal_at, saved_text, with_notebook }

test "received seed is labeled, and its selfed seed counts on from its code" with scenarios {
  document = """
    ## Packet: Swap
    - Received as: F3 of Poblano x Habanero

    ## Plant: Luz
    - Sown from: Swap

    ## Packet: 26-A
    - Mother: Luz
    - Protected flower: yes

    ## Packet: 26-B
    - Mother: Luz

    ## Plant: Tienda
    - Received as: F1 of Mitla

    ## Packet: 26-C
    - Mother: Tienda
    - Father: self

    """
  stdout = """
    packet Swap: F3 received seed; 1/2 Habanero, 1/2 Poblano
    plant Luz: F3 received seed; 1/2 Habanero, 1/2 Poblano
    packet 26-A: F4 self-pollinated; 1/2 Habanero, 1/2 Poblano
    packet 26-B: unknown father; 1/4 Habanero, 1/4 Poblano, 1/2 unknown
    plant Tienda: F1 received seed; all Mitla
    packet 26-C: F2 self-pollinated; all Mitla
    Updated 6 entries.

    """
  with_notebook(document, () => check_two_runs(stdout))
}

test "plants from one received packet are siblings, and can be crossed back" with scenarios {
  document = """
    ## Plant: Ancho
    - Variety: Poblano

    ## Packet: Swap
    - Received as: F3 of Poblano x Habanero

    ## Plant: Luz
    - Sown from: Swap

    ## Plant: Sol
    - Sown from: Swap

    ## Plant: Mar
    - Received as: F3 of Poblano x Habanero

    ## Plant: Nube
    - Mother: Luz
    - Father: Sol

    ## Packet: 26-A
    - Mother: Luz
    - Father: Mar

    ## Packet: 26-B
    - Mother: Luz
    - Father: Ancho

    ## Packet: 27-A
    - Mother: Ancho
    - Father: Nube

    """
  stdout = """
    plant Ancho: founder; all Poblano
    packet Swap: F3 received seed; 1/2 Habanero, 1/2 Poblano
    plant Luz: F3 received seed; 1/2 Habanero, 1/2 Poblano
    plant Sol: F3 received seed; 1/2 Habanero, 1/2 Poblano
    plant Mar: F3 received seed; 1/2 Habanero, 1/2 Poblano
    plant Nube: F4 sibling cross; 1/2 Habanero, 1/2 Poblano
    packet 26-A: F1 first cross; 1/2 Habanero, 1/2 Poblano
    packet 26-B: BC1 cross back to a parent; 3/4 Poblano, 1/4 Habanero
    packet 27-A: BC1 cross back to a parent; 3/4 Poblano, 1/4 Habanero
    Updated 9 entries.

    """
  with_notebook(document, () => check_two_runs(stdout))
}

test "a received cross may nest, and its varieties are the notebook's" with scenarios {
  document = """
    ## Plant: Luz
    - Received as: F2 of (Poblano x Chiltepín) x Poblano

    ## Plant: Ancho
    - Variety: poblano

    ## Plant: Chispa
    - Variety: chiltepin

    ## Packet: 26-A
    - Mother: Luz
    - Father: Ancho

    ## Packet: 26-B
    - Mother: Luz
    - Father: Chispa

    ## Packet: Uno
    - Received as: bc2 OF Poblano × ((Poblano × Chiltepin) × Poblano)

    ## Packet: Dos
    - Received as: F4 of (Pepper X x ?) x Habanero (red)

    """
  stdout = """
    plant Luz: BC1F2 received seed; 3/4 Poblano, 1/4 Chiltepín
    plant Ancho: founder; all Poblano
    plant Chispa: founder; all Chiltepín
    packet 26-A: BC2 cross back to a parent; 7/8 Poblano, 1/8 Chiltepín
    packet 26-B: F1 first cross; 5/8 Chiltepín, 3/8 Poblano
    packet Uno: BC2 received seed; 7/8 Poblano, 1/8 Chiltepín
    packet Dos: F4 received seed; 1/2 Habanero (red), 1/4 Pepper X, 1/4 unknown
    Updated 7 entries.

    """
  with_notebook(document, () => check_two_runs(stdout))
}

test "received seed with a wrong cross or code, or with a mother, stops the edit" with scenarios {
  swap = "## Packet: Swap\n- Received as:"
  luz = "## Plant: Ancho\n- Variety: Poblano\n\n## Plant: Luz\n- Received as:"
  (document, line) = each(
    ("{swap} F2 of Poblano x Habanero x Serrano\n", 2),
    ("{swap} BC2 of (Poblano x Habanero) x Poblano\n", 2),
    ("{luz} F3 of Poblano x Habanero\n- Mother: Ancho\n", 6),
  )
  with_notebook(document, () => { expect refusal_at(line).contains("Received as") })
}

test "a corrected cross lists the received packet too, and leaves no old shares" with scenarios {
  document = """
    ## Plant: Ancho [founder]
    - Variety: Poblano
    - Expected ancestry: all Poblano

    ## Packet: Swap [F3 received seed]
    - Received as: F2 of Poblano x Habanero
    - Expected ancestry: 1/2 Poblano, 1/2 Scotch Bonnet

    ## Plant: Luz [F3 received seed]
    - Sown from: Swap
    - Expected ancestry: 1/2 Poblano, 1/2 Scotch Bonnet

    ## Packet: 26-A [F4 self-pollinated]
    - Mother: Luz
    - Father: self
    - Expected ancestry: 1/2 Poblano, 1/2 Scotch Bonnet

    ## Packet: 26-B [S1 self-pollinated]
    - Mother: Ancho
    - Father: self
    - Expected ancestry: all Poblano

    """
  stdout = """
    packet Swap: F2 received seed; 1/2 Habanero, 1/2 Poblano
      was: F3 received seed; 1/2 Poblano, 1/2 Scotch Bonnet
    plant Luz: F2 received seed; 1/2 Habanero, 1/2 Poblano
      was: F3 received seed; 1/2 Poblano, 1/2 Scotch Bonnet
    packet 26-A: F3 self-pollinated; 1/2 Habanero, 1/2 Poblano
      was: F4 self-pollinated; 1/2 Poblano, 1/2 Scotch Bonnet
    Updated 3 entries.

    Packets to rewrite:
      Swap: F2 received seed; 1/2 Habanero, 1/2 Poblano
      26-A: F3 self-pollinated; 1/2 Habanero, 1/2 Poblano
    When one is done, delete its "Rewrite packet:" line from the notebook.

    """
  with_notebook(document, () => {
    check_two_runs(stdout)
    saved = saved_text()
    expect not saved.contains("Earlier ancestry") and saved.count("Rewrite packet:") == 2
  })
}
