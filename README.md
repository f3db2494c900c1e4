# chili-labels

This command keeps the generation labels and ancestry right in a chili breeder's Markdown notebook. You record each plant's parents among your tasting notes:

    ## Plant: Rosa [blue pot]
    - Mother: Ancho
    - Father: Verde

The command adds a label to the heading, and the expected share of each founding variety:

    ## Plant: Rosa [blue pot] [F1 first cross]
    - Mother: Ancho
    - Father: Verde
    - Expected ancestry: 1/2 Poblano, 1/2 Serrano

When you correct a parent, it relabels the descendants and lists the seed packets to rewrite.

## Label a notebook
Build the command, and run it on a copy of the sample notebook:

    stet build
    cp examples/patio.md tmp/patio.md
    tmp/main tmp/patio.md

It updates the notebook in place, and prints each entry that changed. Add `--dry-run` to see the changes without saving them.

A mistake in the notebook, such as a plant that's its own ancestor, stops the edit. The command then names the line, saves nothing and exits with 1. It exits with 2 if the command line is wrong, or if the file can't be read or saved.

## Correct a parent
In tmp/patio.md, change Rosa's `Father: Verde` to `Father: Chispa`, and run `tmp/main tmp/patio.md` again. The report ends like this:

    Updated 4 entries.

    Packets to rewrite:
      25-A: F2 self-pollinated; 1/2 Chiltepín, 1/2 Poblano
      26-A: BC1 cross back to a parent; 3/4 Poblano, 1/4 Chiltepín
    When one is done, delete its "Rewrite packet:" line from the notebook.

Each of those packets now has a `Rewrite packet` line. This reminder quotes what the paper said, and keeps the packet on the list. If you had written a remark on its old shares, you'll find both on an `Earlier ancestry` line.

## Tick off packets
Once you've rewritten the paper packets, delete their reminders, or have the command do it:

    tmp/main --done 25-A --done 26-A tmp/patio.md

It answers:

    Every label in the notebook is up to date.
    Ticked off: 25-A, 26-A

If a packet's label or shares change in that same run, it gets a new reminder and stays on the list. If you've written on a reminder or indented a note under it, the packet is ticked off, but the line stays as an `Earlier reminder`. Both kinds of `Earlier` line are yours to delete.

## Write your own notebook
A notebook is one file in UTF-8. An entry starts at a heading such as `## Plant: Rosa` or `## Packet: 25-A`, and ends at the next heading of any level. Entries can be in any order. The command reads these records, with or without a bullet or bold type, and the rest is your notes.

| Record | Meaning |
|-|-|
| `Variety: Poblano` | This is a founder, which you didn't breed. Its variety can be `unknown`. |
| `Mother: Ancho` | This plant bore the seed. |
| `Father: Verde` | This plant gave the pollen. You can also write `self` or `unknown`. |
| `Protected flower: yes` | The flower that made the seed was kept from insects. |
| `Sown from: 25-A` | The plant has that packet's parents. |
| `Received as: F3 of Poblano x Habanero` | You bought or swapped this hybrid seed. A cross can have another inside it, as in `F2 of (Poblano x Habanero) x Poblano`. |

Each entry needs just one of `Variety`, `Mother`, `Sown from` and `Received as`. Seed with a mother and no `Father` has an unknown father, except that a packet from a protected flower is self-pollinated.

Two cases are too doubtful for that, and stop the edit until you add `Father:` with a name, `self` or `unknown`. One is a protected flower in a plant's entry, since you may have meant that plant's own flowers. The other is a protected packet with a blank `Father` record or a *suspect line*. That's a note with the word `father` and then a colon, such as `Father (pollen): Verde`. Without a protected flower, a suspect line only gets a warning.

| Label | Meaning |
|-|-|
| `founder` | The seed is of a `Variety`. |
| `F1 first cross` | Two plants were crossed, and no label below applies. |
| `F2 self-pollinated` | This is the next generation from one plant. After a cross back the count goes BC1F2, BC1F3, and after a founder or an unknown father it goes S1, S2. |
| `BC1 cross back to a parent` | A plant was crossed with its parent, or with a parent of an earlier generation of the same cross. Going back to that parent again gives BC2. |
| `F2 sibling cross` | This is the next generation from two plants with the same parents. |
| `F3 received seed` | The seed has a `Received as` record. Its descendants count on from there. |
| `unknown father` | Half of the ancestry is the mother's, and half is unknown. |

[NOTES.md](NOTES.md) has the finer rules.

## Limits
Most of these give no warning.

**Entries and records can be missed.**
- Two `~~~~` dividers, or a code fence that you forgot to close, can hide entries. Divide with `***`, and close every fence.
- `## **Plant: B**` starts no entry. Write `## Plant: B`.
- A record is only its first line, so don't wrap a cross or the shares.
- A protected packet is still labeled self-pollinated if it says `Fathr: Verde`, `Pollen: Verde` or `The father was Verde`, or names him under a subheading. Put `Father: Verde` beside the mother.
- A note such as `# of seeds: 40` ends its entry, however far it's indented. Write `Seeds: 40`.

**Notes can be read as records,** and can make open seed self-pollinated.
- Plans, indented quotations, and text in `<pre>` or under an HTML heading are read. Begin each such line with `>`.
- Underlined text stays a note if it's numbered, or if it's two or three columns in, directly below a record with no bullet. End the entry with a `#` heading instead.
- A comment that opens in a heading doesn't hide the lines below. Open it on its own line.

**A variety's name can be misread.**
- Punctuation is part of a name, so `Poblano.`, `"Poblano"` and `Poblano<br>` aren't Poblano. Write the bare name.
- A cross is taken for one name after `Variety:`, or if it has `✕`. Write it after `Received as:`, with `x`.
- `PI\_159236` is read as `PI\159236`. Write it without the backslash.
- `Habanero(red)` isn't `Habanero (red)`, and Japanese or Korean names that look alike can differ. Copy each name from its first mention.

**Your writing and the command's can be confused.** Keep your remarks on lines of their own.
- Words that read as shares, such as `all guesswork`, are replaced on the `Expected ancestry` line. Plain words inside a reminder's quotation marks can be deleted with it.
- Old shares such as `all Habanero (red)` can look like your remark, and leave a needless `Earlier` line.
- Bolding the last name in the shares by hand leaves its closing stars. A label that you link, or bold inside its brackets, goes stale beside a new one. Leave both plain.

**The report can mislead you.**
- After a second correction, ticking packets off one at a time can take an outdated one off the list. Run without `--done` first, and check the paper against that list.
- A packet is listed needlessly if you write `Expected ancestry: ?`, or change the spaces in a variety's name. Leave that line out, or just tick the packet off.
- A warning's line number is from before the run added its lines. Run again for the current one.
- If the report can't be printed, the command exits with 101, but it has already saved the notebook.
- A second hard link to the notebook keeps the old text. Use a symbolic link.

## What's proved and what's only tested
The proofs cover runs that accept the notebook, from the headings and records that were found to the text that's handed over to be saved. Reading the Markdown and matching names are only tested, so a record that's missed counts as one that you never wrote. Within those bounds, these rules are proved:

- Each entry has the parents or the variety in its records or its packet's, and is given its own label and shares. No second label was found in its heading.
- Shares are exact, and sum to one with any unknown share. Each parent gives half, and varieties whose names match have one share.
- Seed is labeled self-pollinated exactly when its father is `self` or its mother, or its packet has a protected flower and no father was read. The two doubtful cases above are never accepted. Finding suspect lines is only tested.
- A cross is a sibling cross exactly when both plants have the same known parents. That and self-pollinating each add one generation. A cross with a plant's own parent is a cross back. Other crosses back, and the numbers in `F1` and `BC2`, are only tested.
- Received seed comes from the cross that was read in its record. Only it and the plants sown from it are labeled `received seed`, and they're never labeled self-pollinated. That its descendants count on as if you had bred it is only tested.
- Nothing is taken out of the notebook but ticked-off reminders, and text that reads as a label or as only shares. A new line goes after the notes that were found under a record. Recognizing that text and those notes is only tested.
- A packet is listed while it has a reminder. It gets one if its wording changes by more than capitals, accents or marks in a variety's name. Spotting those marks, comparing both the label and the shares, and listing no other packet are only tested.
- `--done` edits just the reminders of the packets that you name, and then makes an ordinary run. It keeps a line that has a comment, words around the command's, or a note that was found under it.
- Nothing is saved in a dry run, after a mistake is found, or if you name a packet that doesn't exist.

Every run checks that it has put parents before their children. It's proved that no plant in such an order is its own ancestor.

The rest is only tested, partly on generated notebooks that are compared with a slow model. That includes the spelling of labels, the order of shares, the layout of new lines, the report and its exit codes, and that a sound notebook is accepted. It's also only tested that a second run changes nothing, that two runs can overlap, and that a crash or a power cut leaves either the old notebook or the new one.
