# Reviews

## 2027-01-08, of d58f896
Six bugs, all in how the Markdown is read. None was found in `--done`, in the arithmetic of shares or in saving.

### What I tried
- About 90 handwritten notebooks and command lines: notes that look like records or like the command's writing, the same remark twice, a notebook quoted inside another, odd crosses, odd names after `--done`, and the gaps below.
- About 35,000 random runs that mixed corrections and `--done` with notes, dividers, code, comments and CR LF. None panicked, lost a note or changed on a second run, and each dry run gave the real run's list.
- A link, a pipe, a folder, the report appended to the notebook, and runs that were killed. Six `--done` runs at once, with a note appended meanwhile, kept all six ticks and the note.
- 40,040 entries in 40 generations (67 MB once labeled). Correcting a founder took 2 s.

### Bugs, worst first
Each notebook begins with these two plants. Every run exited with 0 and gave no warning.

    ## Plant: Ancho
    - Variety: Poblano
    ## Plant: Verde
    - Variety: Serrano

**1. A crossed packet is labeled self-pollinated when its `Father` line has some kinds of marks.**

    ## Packet: A
    Mother: Ancho
    Protected flower: yes
    • Father: Verde
    ---

- Right: the edit stops, as it does without the `---`. README.md promises that for a `Father` line that "isn't read because of the marks around its key". Reading the father would do too.
- Got: `S1 self-pollinated; all Poblano`.
- The same happens with no `---` for `a) Father: Verde`, `<b>Father:</b> Verde`, `- :bee: Father: Verde` and `<!-- note: by brush --> Father: Verde`. With no colon in that comment, the edit stops.
- In a plant with no protected flower, `  a. Father: Verde`, or `• Father: Verde` above `---`, gives `unknown father` without the warning that NOTES.md promises.

**2. Two closed blocks of code hide the entries between them, if a tab follows their bullets.** Label this notebook without the two blocks. Then add them, change Rosa's father to `unknown`, and run again. Each `→` is a tab.

    ## Plant: Rosa
    - Mother: Ancho
    - Father: Verde
    -→```
    →log
    →```

    ## Packet: A
    - Mother: Rosa
    - Protected flower: yes

    ## Notes
    -→```
    →log
    →```

- Right: A becomes `S1 self-pollinated; 1/2 Poblano, 1/2 unknown` and is listed to rewrite (rules 4 and 5), as it is with spaces for the tabs.
- Got: `Updated 1 entry.` A keeps `F2 self-pollinated` and `1/2 Serrano`, and isn't listed.

**3. Fenced code is read and edited, if it shows an indented fence.**

    ## Packet: A
    - Mother: Ancho

    ```
    Template:
        ```
        Father: self
        ```
    ```

- Right: `unknown father`, with the code untouched. In Markdown a fence that's four columns further in closes nothing, so this is one block. Fenced code isn't read (NOTES.md), and a new line "never lands inside code" (README.md).
- Got: this unprotected seed is `S1 self-pollinated`, against rule 2, and `Expected ancestry: all Poblano` is written inside the block. A sample `## Plant: Demo` entry in that place is labeled too.

**4. A variety that's partly in italics or bold is written with a stray mark, and can be split in two.**

    ## Plant: Monte
    - Variety: *Capsicum annuum* var. glabriusculum
    ## Packet: B
    - Received as: F2 of **Poblano** Largo x Poblano Largo

- Right: Monte's variety has both of its stars or neither, and B is `all Poblano Largo`. NOTES.md says that in `Received as`, stars around a word aren't part of it.
- Got: `all Capsicum annuum* var. glabriusculum`, and `1/2 Poblano Largo, 1/2 Poblano** Largo`.
- With those two spellings on `Variety` lines, a cross back from one to the other is labeled `F1 first cross`.

**5. An indented note that begins with `# ` is parted from its line.**

    ## Packet: A
    - Mother: Ancho
    - Father: Verde
          # of seeds: 40

- Right: the note stays directly under `Father` (rule 8). This far in, it's no heading in Markdown.
- Got: `Expected ancestry` is put between them, and later `Rewrite packet` is too, so the note ends up under the reminder.

**6. A comment that opens in a heading, and closes on a later line, is read.**

    ## Packet: A [tin] <!-- first guess
    Father: self
    -->
    Mother: Ancho

- Right: `unknown father`, or the edit stops. By NOTES.md, a `<!--` after other text is a comment if it's closed before the next heading.
- Got: `S1 self-pollinated`, written after the `<!--`. Without `[tin]`, the packet's name is `A <!-- first guess`. A test in src/markdown.tests expects these lines to be read, so it may be NOTES.md that's wrong.

### For the owner to decide
These follow README.md or NOTES.md, or neither rules them out. I saw each one, and each could hurt.

- **A protected packet is self-pollinated though it names a father.** `Father (pollen): Verde` and `` `Father`: Verde `` get no warning. `Father: Verde` under a subheading, or below a sentence with `---` under it, gets a warning, but the wrong label is saved.
- **Your words can be deleted.** `--done` deletes `and I gave 12 seeds to Ana` if it's typed just inside a reminder's closing quotation mark. `Expected ancestry: all from Ana's garden in Oaxaca` is replaced if both a packet and its plant have it. So is `all guesswork`, even once. A packet's reminder quotes such words, until it's ticked off.
- **A record is only its first line.** `Received as: F2 of Poblano`, with `x Habanero` wrapped onto the next, gives `all Poblano`. If an editor wraps the shares, their second half stays as a note, and the packet is listed needlessly.
- **Anything else in a variety's value is part of its name.** `F2 of Poblano ✕ Habanero` (with ✕, not ×) is one variety, and `"Poblano x Habanero"` in quotation marks gives `1/2 "Poblano`. `Variety: Poblano\` and `Poblano<br>`, which are Markdown's line breaks, aren't Poblano, so a cross back to one is an F1.
- **An entry that's quoted by indenting it is taken for yours.** Its label is overwritten, and it takes any of your records that follow it. A protected packet lost its father that way, and became self-pollinated.
- **A plan is taken for a record.** `Father: self` under `**Plan for next year**` makes an unprotected packet self-pollinated.
- **A fence that you forget to close can hide entries.** If a later block opens with ` ```csv `, the entries between them are skipped with no warning.
- **A label that's made into a link goes stale**, as in `[F1 first cross](died)`, and stays beside the new one.
- **A second hard link to the notebook keeps the old text.** A symbolic link works.
