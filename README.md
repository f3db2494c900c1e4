# chili-labels

Keeps the generation labels and ancestry right in a chili breeder's notebook. You record each plant's parents among your tasting notes. The command writes a label beside each heading and fills in the expected share of each founding variety. Correct a parent and run it again, and it relabels the descendants and lists the seed packets to rewrite.

## Try it
Build it with `stet build`, which writes tmp/main. Then:

    cp examples/patio.md tmp/patio.md
    tmp/main --dry-run tmp/patio.md    # shows what would change
    tmp/main tmp/patio.md              # updates the notebook in place

In tmp/patio.md, change Rosa's `Father: Verde` to `Father: Chispa`, and run the last command again. Its report ends with:

    Packets to rewrite:
      25-A: F2 self-pollinated; 1/2 Chiltepín, 1/2 Poblano
      26-A: BC1 cross back to a parent; 3/4 Poblano, 1/4 Chiltepín
    When one is done, delete its "Rewrite packet:" line from the notebook.

Once you've rewritten them, [tick them off](#ticking-off-packets):

    tmp/main --done 25-A --done 26-A tmp/patio.md

A mistake in the notebook, such as a plant that's its own ancestor, is reported with its line, changes nothing and exits with 1. A wrong command line, or a file that can't be read or saved, exits with 2. If the report can't be printed, as on a full disk, it exits with 101, and the notebook has already been updated.

## The notebook
It's one Markdown file, in UTF-8, and its keywords are in English. An entry starts at a heading such as `## Plant: Rosa` or `## Packet: 25-A`, and ends at the next heading of any level, even one that's underlined or in a list, such as `- ### Next year`. Entries can be in any order. These lines are read, with or without a bullet or bold type, and the rest is your notes.

| Line | Meaning |
|-|-|
| `Variety: Poblano` | A founder: a plant or seed that you didn't breed. It can be `unknown`. |
| `Mother: Ancho` | The plant that bore the seed. |
| `Father: Verde` | The plant that gave the pollen, or `self`, or `unknown`. He's believed, even for an unprotected flower. |
| `Protected flower: yes` | The flower that made the seed was bagged, or otherwise kept from insects. |
| `Sown from: 25-A` | The plant has that packet's parents. |
| `Received as: F3 of Poblano x Habanero` | Hybrid seed that you bought or swapped. See [Received seed](#received-seed). |

In `Variety` and `Received as`, stars and underscores aren't part of a name, unless they're between two letters or digits, as in `PI_159236`. So `**Poblano** Largo` is Poblano Largo. Varieties also match despite characters that can't be seen, such as a zero-width space. Old shares that differ only in these ways are replaced, and list no packet.

Each entry needs one of `Variety`, `Mother`, `Sown from` and `Received as`. With a `Mother` and no `Father`, seed has an unknown father, unless it has `Protected flower: yes`. Then:

- A plant stops the edit, since that line may be about its own flowers. Add `Father:` with a name, `self` or `unknown`.
- So does a packet whose `Father` line is blank, or that has a suspect line, such as `- [x] Father: Verde` or `Father (pollen): Verde`.
- Any other packet is self-pollinated, as are the plants sown from it.

In an entry with a `Mother` and no `Father`, a line of your notes is **suspect** if it has the word `father`, in any case, with a colon somewhere after it. That holds even if it's underlined, and for what you've added to an `Expected ancestry` or `Rewrite packet` line. Comments, fenced code, `>` lines and `~~struck-out text~~` don't count. With a protected flower a suspect line stops the edit, and otherwise it gets a warning. Settle a false alarm, such as `My father said: too mild`, by adding `Father:` with a name, `self` or `unknown`.

The rule's limit is that it needs that word and a colon after it, on one line. A protected packet with `Fathr: Verde`, `Pollen: Verde` or `The father was Verde` is still labeled self-pollinated. So is one that names him only in its heading, under a later heading or inside a reminder's quotation marks.

The command writes the label in brackets and the `Expected ancestry` line, and replaces them when they're out of date. If you've written on that line, all that it said moves to an `Earlier ancestry` line below, which is yours. A `<!-- comment -->` after the shares stays where it is.

    ## Plant: Rosa [blue pot] [F1 first cross]
    - Mother: Ancho
    - Father: Chispa
    - Expected ancestry: 1/2 Chiltepín, 1/2 Poblano

The command puts no mark on its writing. So any text on the `Expected ancestry` line that reads as shares is replaced, even your own `all guesswork` or `1/2 sprouted, 1/2 rotted`. The other way round, old shares such as `all Habanero (red)` look like a remark once that variety is corrected, and leave a needless `Earlier ancestry` line.

When a packet's label or shares change, it also gets a `Rewrite packet` line, and is listed on every run until you delete that or tick it off. A remark on its shares counts as a change, unless it's in a comment. A change to just its parents' names doesn't.

A new `Expected ancestry` line follows the entry's last record, and an `Earlier ancestry` or `Rewrite packet` line follows the shares. It has that line's bullet and indent, and goes below any notes that are indented further, even past blank lines among them. It never lands inside code or a comment, and lines that are already there don't move.

| Label | For |
|-|-|
| `founder` | An entry with a `Variety`. |
| `F1 first cross` | A cross of two plants that isn't one of those below. |
| `F2 self-pollinated` | The next generation from one plant: F2, F3 and so on. After a cross back they're BC1F2, BC1F3, and after a founder or an unknown father S1, S2. |
| `BC1 cross back to a parent` | A plant crossed with its parent, or with a parent of an earlier generation of the same cross. Going back to that parent again gives BC2. For a mixed plant, another of that parent's variety counts too. |
| `F2 sibling cross` | The next generation from two plants with the same parents. |
| `F3 received seed` | An entry with `Received as`, or a plant sown from one. |
| `unknown father` | Half of the ancestry is the mother's, and half is unknown. |

A label is only `founder` or `unknown father` with no code, or one of the other five wordings after a code such as `F2`. Anything else in brackets, such as `[first cross]`, is yours, and stays.

An entry's heading stops the edit if it has two labels, or a label that touches another pair of square brackets, as in `[blue pot][F1 first cross]`. Delete one label, or add a space. Other links, pictures, `[[double brackets]]`, and text that's escaped, struck out, in code or in a comment are never labels. So if you turn a label into one of those, as in `[F1 first cross](died)`, it's no longer corrected, and the heading gets a new label.

## Ticking off packets
`--done PACKET` makes an ordinary run that also deletes that packet's `Rewrite packet` line, and takes it off the list. Give it once for each packet. A name matches as it does in `Sown from`, and one that starts with a dash is written `--done=-A`. The report gets one more line:

    Every label in the notebook is up to date.
    Ticked off: 25-A, 26-A

With `--dry-run`, that line begins `Would tick off:`, and nothing is saved. A packet with no `Rewrite packet` line is left out of it. A name that no packet has changes nothing and exits with 2, though a mistake in the notebook comes first.

- If a named packet's label or shares change in that same run, what you rewrote is already out of date. It gets a new `Rewrite packet` line, and stays on the list.
- If you've written on the line or indented a note under it, or if deleting it would make or undo an underlined heading, the packet is ticked off but the line stays. It then begins `Earlier reminder`, and is yours to delete.

Inside the line's quotation marks, plain words after a share, as in `all Serrano in pencil`, can't be told from a variety's name, and are deleted with the line. The other way round, a variety such as `Habanero (red)` that's no longer in the notebook can look like your writing, and leave a needless `Earlier reminder` line.

## Received seed
For hybrid seed that you bought or swapped, write its generation and its cross:

    ## Packet: Swap [F3 received seed]
    - Received as: F3 of Poblano x Habanero
    - Expected ancestry: 1/2 Habanero, 1/2 Poblano

It's as if you had a founder for each mention of a name, had made the crosses, and had then self-pollinated. So a plant from this packet gives F4 when it's self-pollinated or crossed with another from the packet, and BC1 when it's crossed with any Poblano. Plants from two records aren't siblings, even if the records read the same.

- **The cross** is two sides joined by `×`, or by `x` as a word of its own. A side is a variety, `unknown`, `?`, or another cross in parentheses, 20 deep at most. A name alone stands for both sides, as in `F1 of Mitla`.
- **A name** may have paired parentheses, as in `Habanero (red)`, but can't begin with one or contain a joining sign. A lone capital `X` can only end it, as in `Pepper X`.
- **The code** is F1 to F99, where F1 is the seed of the last cross. It and `of` match in any case. `F2 of (Poblano x Habanero) x Poblano` is labeled `BC1F2 received seed`. There you may write `BC1F2` for `F2`, and `BC1` or `BC1F1` for `F1`.

Any other code or form stops the edit, as does a BC number that isn't the cross's, or another record of the seed in that entry, even `Protected flower`.

`Variety: Poblano x Habanero` is still one founder. If you put `Received as` in its place, the old `all Poblano x Habanero` looks like a remark on Poblano, and leaves `Earlier ancestry` lines that you can delete.

## Limits
- Underlined text stays a note if it's two or three columns in, directly below a record with no bullet, though Markdown shows it as a heading. Put a blank line above it.
- `PI\_159236` is read as `PI\159236`, which is another variety. Write `PI_159236`, without the backslash.

## What's proved and what's tested
The proofs are about runs that accept the notebook. They start from the headings and records that were found in it, and end at the text that's handed over to be saved. So these jobs are only tested, for every rule below:

- **Reading the Markdown:** finding the headings, labels and records, telling them from notes, code and comments, and deciding which entry a record belongs to. A record that's missed counts as one that you never wrote.
- **Matching names** of plants, packets and varieties, and leaving the marks out of a variety's.
- **Finding the notes that are indented under a line.** Only one step of that, counting them by their indents, is proved.
- **Reading back what was saved:** that the next run finds the label, the shares and the reminder, and changes nothing.
- **The report:** that it shows what the run worked out, and all that a dry run shows.

| Proved | Only tested |
|-|-|
| An entry's parents or variety are those in its records, or in the records of the packet that it was sown from. | |
| Each heading is given its own entry's label. At most one old label was found there, and that's the one that's corrected. | How labels and codes such as `F2` are spelled. Whether a label touches other brackets, and that the saved heading has exactly one. |
| A label ends in `self-pollinated` exactly when the father is given as `self` or as the mother, or a packet has a protected flower and no father was read. That goes for the packet's plants too. The seed is then one generation after its mother. | |
| A protected flower with no father is never accepted in a plant's own entry. Nor is it in a packet where a suspect line was found, or a `Father` line that's blank or has marks around its key. A packet where a suspect line was found is self-pollinated only by its `Father` record. | Finding such lines. |
| A cross is a sibling cross exactly when the two plants have the same known parents, and is then one generation on. A cross with a plant's own mother or father is a cross back. | Crosses back to an earlier generation, or to another plant of a parent's variety. The numbers in `F1` and `BC2`. |
| Received seed comes from the founders and crosses that were read in its record, and no other record shares those plants. Only it and the plants sown from it are labeled `received seed`, and they're never labeled `self-pollinated`. | Reading the code and the cross, and refusing a wrong BC number. That it and its descendants get the same codes and shares as if every generation had been recorded. That the `Received as` line is never changed. |
| Shares are exact and sum to one, including any unknown share. Each parent gives half. An entry is given its own shares, with none left out or repeated. Varieties whose names match have one share between them. | The shares' order, that they're in lowest terms, and the layout of the line around them. |
| A new line goes after the notes that were found under a record. | That those are all its notes, and that the line keeps out of code and comments. The line's bullet, and that a reminder follows the shares and not another record. |
| Nothing is taken out of the notebook but ticked-off reminders, and text that reads as a label or as only shares. All else stays, in order, except that a remark on the shares moves past the notes under that line. | Which text reads that way. A note of yours that does is replaced. That only the entry's own label and shares are taken out, and that nothing else is added. |
| A packet is put on the list if it has a reminder that isn't ticked off. It's also put there, and has a reminder, if its old and new wording differ by more than capitals and accents, unless it has the same label and shares that were found to differ only in marks. | That the wording that's compared has both the label and the shares. Finding that shares differ only in stars, underscores or unseen characters. That no other packet is listed. |
| `--done` edits the reminder of each packet that you name, and no other line, and then makes an ordinary run. Without `--done`, nothing is ticked off. | That those packets leave the list, that the other records read as before, and that no blank line is left. |
| A reminder is deleted only if no note was found under it, it has no comment, and it's blank or begins and ends with the command's words. Otherwise it keeps all that follows `Rewrite packet`. | Telling your words from the command's inside the quotation marks. That no note becomes a heading, and that the command's own lines are deleted. |
| With `--dry-run`, nothing is saved. Without it, the relabeled notebook is handed over to be saved, or the run fails. Nothing is saved if a mistake is found, or if you give a name that no packet has. | That a crash, a power cut or a failing disk leaves the old notebook or the new one, and that two runs can overlap. |

Checked on every run: that the edits don't overlap, that a label has a code just when its wording needs one, and that the plants are put in an order with parents first. It's proved that no plant in such an order is its own ancestor, so a notebook that lists one is never changed.

Also only tested: that a sound notebook is accepted, the warnings, the messages and the exit codes.

The tests in src/drawn.tests draw whole notebooks, with every kind of record and with notes that look like the command's own writing. They compare the text, before and after a correction, and the list of packets with those of a slow model in src/model.tests, which breeds every generation of received seed. They also correct and tick off packets over several runs. The files beside it draw blocks of code, headings, suspect lines and ways to mark up a variety's name.
