# chili-labels

Keeps the generation labels and ancestry right in a chili breeder's notebook. You record each plant's parents among your tasting notes. The command writes a label beside each heading and fills in the expected share of each founding variety. Correct a parent and run it again, and it relabels the descendants and lists the seed packets to rewrite.

## Try it
Build it with `stet build`, which writes tmp/main. Then:

    cp examples/patio.md tmp/patio.md
    tmp/main --dry-run tmp/patio.md    # shows what would change
    tmp/main tmp/patio.md              # updates the notebook in place

In tmp/patio.md, change Rosa's `Father: Verde` to `Father: Chispa`, and run the last command again. Its report ends with:

    Packets to rewrite:
      25-A: F2 self-pollinated; 1/2 Chiltepín, 1/2 Poblano
      26-A: BC1 cross back to a parent; 3/4 Poblano, 1/4 Chiltepín
    When one is done, delete its "Rewrite packet:" line from the notebook.

A mistake in the notebook, such as a plant that's its own ancestor, is reported with its line, changes nothing and exits with 1. A wrong command line, or a file that can't be read or saved, exits with 2.

## The notebook
It's one Markdown file, in UTF-8. An entry starts at a heading such as `## Plant: Rosa` or `## Packet: 25-A`, and ends at the next `#` heading of any level. Entries can be in any order. These lines are read, with or without a bullet or bold type, and the rest is your notes.

| Line | Meaning |
|-|-|
| `Variety: Poblano` | A founder: a plant or seed that you didn't breed. It can be `unknown`. |
| `Mother: Ancho` | The plant that bore the seed. |
| `Father: Verde` | The plant that gave the pollen, or `self`, or `unknown`. |
| `Protected flower: yes` | The flower that made the seed was bagged, or otherwise kept from insects. |
| `Sown from: 25-A` | The plant has that packet's parents. |

Each entry needs one of `Variety`, `Mother` and `Sown from`. With no `Father`, seed from a protected flower is self-pollinated, and any other has an unknown father.

The command writes the label in brackets and the `Expected ancestry` line, and replaces them when they're out of date. If you've written on that line, all that it said moves to an `Earlier ancestry` line below, which is yours.

    ## Plant: Rosa [blue pot] [F1 first cross]
    - Mother: Ancho
    - Father: Chispa
    - Expected ancestry: 1/2 Chiltepín, 1/2 Poblano

When a packet's label or shares change, it also gets a `Rewrite packet` line, and is listed on every run until you delete that.

| Label | For |
|-|-|
| `founder` | An entry with a `Variety`. |
| `F1 first cross` | A cross of two plants that isn't one of those below. |
| `F2 self-pollinated` | The next generation from one plant: F2, F3 and so on. After a cross back they're BC1F2, BC1F3, and after a founder or an unknown father S1, S2. |
| `BC1 cross back to a parent` | A plant crossed with its parent, or with a parent of an earlier generation of the same cross. Going back to that parent again gives BC2. |
| `F2 sibling cross` | The next generation from two plants with the same parents. |
| `unknown father` | Half of the ancestry is the mother's, and half is unknown. |

## What's proved and what's tested
Proved for every family, once its records have been read:
- The shares are exact and sum to one, including any unknown share. Each parent gives half, in every generation, and reducing a fraction keeps its value.
- Seed is labeled self-pollinated exactly when its father is given as `self` or as its mother, or its flower was protected and no father is given. It's then one generation after its mother.
- A dry run saves nothing.

Checked on every run: that the plants are put in an order with parents first. It's proved that no plant in such an order is its own ancestor.

Only tested:
- Reading the records, and writing the labels and shares as text without touching your notes.
- Which kind of cross a cross is, and its number.
- That a plant listed as its own ancestor is reported, and the notebook left alone.
- That a correction reaches every descendant's entry, and which packets are listed.
- That a crash, a power cut or a failing disk leaves the old notebook or the new one, and that two runs can overlap.
