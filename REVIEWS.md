# Reviews

## 2027-01-08, of d58f896
Six bugs, all in how the Markdown is read. None was found in `--done`, in the arithmetic of shares or in saving.

### What I tried
- About 90 handwritten notebooks and command lines: notes that look like records or like the command's writing, the same remark twice, a notebook quoted inside another, odd crosses, odd names after `--done`, and the gaps below.
- About 35,000 random runs that mixed corrections and `--done` with notes, dividers, code, comments and CR LF. None panicked, lost a note or changed on a second run, and each dry run gave the real run's list.
- A link, a pipe, a folder, the report appended to the notebook, and runs that were killed. Six `--done` runs at once, with a note appended meanwhile, kept all six ticks and the note.
- 40,040 entries in 40 generations (67 MB once labeled). Correcting a founder took 2 s.

### Bugs, worst first
Each notebook begins with these two plants. Every run exited with 0 and gave no warning.

    ## Plant: Ancho
    - Variety: Poblano
    ## Plant: Verde
    - Variety: Serrano

**1. A crossed packet is labeled self-pollinated when its `Father` line has some kinds of marks.**

    ## Packet: A
    Mother: Ancho
    Protected flower: yes
    • Father: Verde
    ---

- Right: the edit stops, as it does without the `---`. README.md promises that for a `Father` line that "isn't read because of the marks around its key". Reading the father would do too.
- Got: `S1 self-pollinated; all Poblano`.
- The same happens with no `---` for `a) Father: Verde`, `<b>Father:</b> Verde`, `- :bee: Father: Verde` and `<!-- note: by brush --> Father: Verde`. With no colon in that comment, the edit stops.
- In a plant with no protected flower, `  a. Father: Verde`, or `• Father: Verde` above `---`, gives `unknown father` without the warning that NOTES.md promises.

**2. Two closed blocks of code hide the entries between them, if a tab follows their bullets.** Label this notebook without the two blocks. Then add them, change Rosa's father to `unknown`, and run again. Each `→` is a tab.

    ## Plant: Rosa
    - Mother: Ancho
    - Father: Verde
    -→```
    →log
    →```

    ## Packet: A
    - Mother: Rosa
    - Protected flower: yes

    ## Notes
    -→```
    →log
    →```

- Right: A becomes `S1 self-pollinated; 1/2 Poblano, 1/2 unknown` and is listed to rewrite (rules 4 and 5), as it is with spaces for the tabs.
- Got: `Updated 1 entry.` A keeps `F2 self-pollinated` and `1/2 Serrano`, and isn't listed.

**3. Fenced code is read and edited, if it shows an indented fence.**

    ## Packet: A
    - Mother: Ancho

    ```
    Template:
        ```
        Father: self
        ```
    ```

- Right: `unknown father`, with the code untouched. In Markdown a fence that's four columns further in closes nothing, so this is one block. Fenced code isn't read (NOTES.md), and a new line "never lands inside code" (README.md).
- Got: this unprotected seed is `S1 self-pollinated`, against rule 2, and `Expected ancestry: all Poblano` is written inside the block. A sample `## Plant: Demo` entry in that place is labeled too.

**4. A variety that's partly in italics or bold is written with a stray mark, and can be split in two.**

    ## Plant: Monte
    - Variety: *Capsicum annuum* var. glabriusculum
    ## Packet: B
    - Received as: F2 of **Poblano** Largo x Poblano Largo

- Right: Monte's variety has both of its stars or neither, and B is `all Poblano Largo`. NOTES.md says that in `Received as`, stars around a word aren't part of it.
- Got: `all Capsicum annuum* var. glabriusculum`, and `1/2 Poblano Largo, 1/2 Poblano** Largo`.
- With those two spellings on `Variety` lines, a cross back from one to the other is labeled `F1 first cross`.

**5. An indented note that begins with `# ` is parted from its line.**

    ## Packet: A
    - Mother: Ancho
    - Father: Verde
          # of seeds: 40

- Right: the note stays directly under `Father` (rule 8). This far in, it's no heading in Markdown.
- Got: `Expected ancestry` is put between them, and later `Rewrite packet` is too, so the note ends up under the reminder.

**6. A comment that opens in a heading, and closes on a later line, is read.**

    ## Packet: A [tin] <!-- first guess
    Father: self
    -->
    Mother: Ancho

- Right: `unknown father`, or the edit stops. By NOTES.md, a `<!--` after other text is a comment if it's closed before the next heading.
- Got: `S1 self-pollinated`, written after the `<!--`. Without `[tin]`, the packet's name is `A <!-- first guess`. A test in src/markdown.tests expects these lines to be read, so it may be NOTES.md that's wrong.

### For the owner to decide
These follow README.md or NOTES.md, or neither rules them out. I saw each one, and each could hurt.

- **A protected packet is self-pollinated though it names a father.** `Father (pollen): Verde` and `` `Father`: Verde `` get no warning. `Father: Verde` under a subheading, or below a sentence with `---` under it, gets a warning, but the wrong label is saved.
- **Your words can be deleted.** `--done` deletes `and I gave 12 seeds to Ana` if it's typed just inside a reminder's closing quotation mark. `Expected ancestry: all from Ana's garden in Oaxaca` is replaced if both a packet and its plant have it. So is `all guesswork`, even once. A packet's reminder quotes such words, until it's ticked off.
- **A record is only its first line.** `Received as: F2 of Poblano`, with `x Habanero` wrapped onto the next, gives `all Poblano`. If an editor wraps the shares, their second half stays as a note, and the packet is listed needlessly.
- **Anything else in a variety's value is part of its name.** `F2 of Poblano ✕ Habanero` (with ✕, not ×) is one variety, and `"Poblano x Habanero"` in quotation marks gives `1/2 "Poblano`. `Variety: Poblano\` and `Poblano<br>`, which are Markdown's line breaks, aren't Poblano, so a cross back to one is an F1.
- **An entry that's quoted by indenting it is taken for yours.** Its label is overwritten, and it takes any of your records that follow it. A protected packet lost its father that way, and became self-pollinated.
- **A plan is taken for a record.** `Father: self` under `**Plan for next year**` makes an unprotected packet self-pollinated.
- **A fence that you forget to close can hide entries.** If a later block opens with ` ```csv `, the entries between them are skipped with no warning.
- **A label that's made into a link goes stale**, as in `[F1 first cross](died)`, and stays beside the new one.
- **A second hard link to the notebook keeps the old text.** A symbolic link works.

## 2027-01-08, of cb97f8a
Five more bugs. The first two give a wrong `self-pollinated`, though on uncommon Markdown. The code hasn't changed since the review above, so its bugs and gaps stand, and aren't repeated.

### What I tried
- Labels and shares against a model of my own, written from README.md and NOTES.md: all 264,600 ways to breed four plants from four founders, and 5,100 larger families, with shuffled entries, swapped parents and many tied shares. Only bug 3 differed.
- 4,000 received crosses and their descendants, against the same families written out in full. Every code and share matched. F99 and 20 levels work, and 21 levels are refused.
- 24,000 notebooks with random marks in a heading, a variety or a line of shares. None panicked or changed on a second run.
- Handwritten notebooks: other kinds of headings and line endings, cycles, and about 30 pairs of spellings of a variety, in several scripts.
- Odd and very long file names, broken links, a save that exceeds the limit on file size, closed and full outputs, other encodings and malformed options. Nothing was lost or wrongly saved. I ran as root, so I didn't see a save refused for its permissions.
- A 100 MB picture on one line, 2,000 generations, 20,000 varieties corrected at once, and a cycle of 100,000 plants. Each took under a second.

### Bugs, worst first
Each notebook begins with Ancho and Verde, as above. Every run exited with 0 and gave no warning.

**1. Some headings don't end an entry, so open seed is labeled self-pollinated by another section's notes.**

    ## Packet: A
    Mother: Ancho

    <b>Next year</b>
    ---------
    Protected flower: yes

- Right: `unknown father` and a warning, as with a plain `Next year`. An entry "ends at the next heading of any level, even an underlined one" (README.md), and rule 2 rules out the label.
- Got: `S1 self-pollinated; all Poblano`.
- The same happens if the underlined text is `Next year` after one space, or `<a id="x"></a>Next year`, and under `- ### Next year`. All are headings in Markdown.

**2. A father is passed over if he's on the line where a comment closes.** This is like the first review's bug 1, but the comment has no colon.

    ## Packet: A
    Mother: Ancho
    Protected flower: yes
    <!-- was Chispa,
    wrong tag --> Father: Verde

- Right: the edit stops, as README.md promises for a `Father` line that marks keep from being read. He's outside the comment, so reading him would do too.
- Got: `S1 self-pollinated; all Poblano`.

**3. Within one variety, the BC number goes up for a cross back to a different parent.**

    ## Plant: Rosa
    - Mother: Ancho
    - Father: self
    ## Plant: Luz
    - Mother: Rosa
    - Father: Ancho
    ## Packet: A
    - Mother: Luz
    - Father: Rosa

- Right: A is `BC1`, as it is if Rosa's father is Verde. Luz went back to Ancho, and A goes back to Rosa. BC2 is for going back "to that parent again" (README.md), and Rosa can't stand in for Ancho, since Luz "is itself of one variety" (NOTES.md).
- Got: `BC2 cross back to a parent`. Descendants inherit the number, as in `BC2F2`.
- The same happens if Rosa is a cross of two Poblano plants. The model in src/model.tests counts as the program does, so the tests can't show this.

**4. One variety is split in two by a character that can't be seen.** `·` stands for a zero-width space, U+200B, which can come along with a name that's pasted from a web page.

    ## Plant: Nuevo
    - Variety: Poblano·
    ## Plant: Rosa
    - Mother: Ancho
    - Father: Verde
    ## Packet: A
    - Mother: Rosa
    - Father: Nuevo

- Right: A is `BC1 cross back to a parent; 3/4 Poblano, 1/4 Serrano`. The names read the same, and they do match if the extra character is a soft hyphen or a direction mark.
- Got: `F1 first cross; 1/2 Poblano, 1/4 Poblano, 1/4 Serrano`.
- Shares are also split by U+2060 and U+FEFF, and between the composed and decomposed forms of `ハバネロ` or `청양`. So are `Habanero (red)` and `Habanero(red)`, though varieties match "however their words are spaced" (NOTES.md).

**5. A new packet is listed to rewrite if its shares have a placeholder.**

    ## Packet: A
    - Mother: Ancho
    - Father: Verde
    - Expected ancestry: ?

- Right: A isn't listed. "A packet's first label is reported, but isn't listed as one to rewrite" (NOTES.md). README.md counts a remark on a packet's shares as a change, but this one has never had shares.
- Got: it's listed, with `Rewrite packet: it said "?"`.

### For the owner to decide
- **An outdated packet can be ticked off if you tick them off one at a time.** Make README.md's correction, and rewrite 25-A and 26-A. Then change Rosa's father to `unknown`. `--done 25-A --done 26-A` keeps both on the list. `--done 25-A` and then `--done 26-A` takes 26-A off, though its paper is just as wrong. Only the first run's report shows its new shares.
- **Two dividers of tildes, `~~~~~~~~`, hide the entries between them**, since in Markdown they fence code. After a correction those packets are stale and unlisted, with no warning.
- **More notes are taken for records**, and can make open seed self-pollinated: those inside `<pre>`, under `<h3>Plan</h3>`, or under an underlined `2. Next year`. `Expected ancestry` is written inside the `<pre>` too.
- **A warning's line number is from before the run added its lines.** In the saved notebook it can point to another entry. Mine pointed to another plant's sound `Father` line.
- **A new line can split a sentence**, if an indented note is wrapped onto a line with no indent. The indented notes after that then hang under `Expected ancestry`.
- **A label that's put in bold goes stale**, as in `[**F2 self-pollinated**] [S1 self-pollinated]`.
- **An extra space lists packets needlessly.** Add a plant of `Chile de agua` above the first one, with two spaces before `agua`, and that variety's packets are listed to rewrite.
