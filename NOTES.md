# Notes

## Rules that always hold
These are about the notebook as it's read. README.md gives the limits of that reading.

1. A plant's or a packet's shares are exact fractions that sum to one, including any unknown share. Each parent gives half.
2. Nothing is labeled self-pollinated unless I say so, by a `Father` record or by a packet's protected flower. That flower is never enough beside a suspect line. A sown plant goes by its packet, and received seed never has that label.
3. My notebook isn't changed by a dry run, by a run with a wrong name, or if a plant is listed as its own ancestor.
4. After a run that succeeds, each entry has its right shares and exactly one label, the right one. So no descendant keeps old ones after a correction.
5. I'm told of every packet whose label or shares changed, until I delete its reminder or name it with `--done`. That holds even if I undo the correction, since I may have rewritten the paper meanwhile.
6. My own notes, brackets and records are never changed or lost, even if the power fails, and an indented note stays under its line. A heading's label, text on the `Expected ancestry` line that reads as shares, and a reminder that reads as the command wrote it are the command's.
7. A second run succeeds and changes nothing.
8. Received seed, and all that descends from it, has the same codes and shares as if I had a founder for each mention of a name, had made the crosses and had then self-pollinated. The imagined plants belong to one record, so plants from two records aren't siblings. They're never written or reported.
9. Fenced code is never read or changed, and hides nothing outside it.

## Other rules

### Markdown
- Lines that start with `>`, fenced code and comments aren't read. A fence or a comment that starts a line or a list item, and is left open, stops the edit. A `<!--` after other text is a comment only if it's closed before the next heading or `<!--`, and not inside fenced code.
- A fence may follow any bullets and numbers, each with spaces or tabs after it. A fence that's four or more columns further in than the opening one closes nothing.
- Only spaces and tabs indent a line, and a tab goes to the next fourth column. A block of code or a comment is indented as far as its first line.
- A `#` heading in a list ends an entry, but can't start one. The same goes for plain text with a row of `-` or `=` directly below it, unless it's a record or an `Earlier ancestry` line. Plain text may begin with up to three spaces or with a tag such as `<b>`, but not with a comment or a block's tag such as `<div>`, and isn't one tag by itself.
- Underlined text is a note if it's two columns further in than a bullet that it's under. With no blank line above it, one column is enough under a bullet, and two under plain text.

### Names and records
- A name ends at its heading's first `[`, or where the picture, code, comment or struck-out text around that begins. It matches in any case, after `--done` too. Accents count, as do any closing `#` marks.
- Stars, underscores and comments around a name or a value aren't part of it, and stay where they are.
- A plant and a packet may share a name, but two plants or two packets may not. No plant can be named `self`, `unknown` or `?`. As a father or a variety, `?` means unknown.
- A `Father` record is believed, whether or not the flower was protected. An unknown mother needs her own entry, with `Variety: unknown`.
- A blank record counts as missing, except for a protected packet's `Father`. A record that's given twice stops the edit, as does a name with no entry, or another record of the seed beside `Variety`, `Sown from` or `Received as`. Only the first mistake that's found is reported.
- A record is read anywhere in its entry, even just below a quotation. One outside any entry gets a warning, unless it's a `Variety`. So does a notebook with no entries, and a record that isn't read because of the marks around its key, such as a number, a checkbox or a bullet other than `-`, `*` and `+`. A line gets one warning at most.
- A line is suspect only in an entry with a `Mother` and a missing or blank `Father`. The word is a run of letters in any case, so `Father's` and `_father_` count, and the colon may be anywhere later on that line. It counts in a table, in `code` within a line, in underlined text, and in what I add to the shares or a reminder. It doesn't in the entry's heading, comments, fenced code, struck-out text, what a reminder quotes, or a `>` line, even after a bullet.

### Varieties
- Varieties match despite capitals, accents, extra spaces and characters that can't be seen, which are Unicode's default ignorable ones and control characters. Each is shown as first spelled.
- A run of stars and underscores is left out of a variety's name, unless it's between two letters or digits, as in `PI__1`. One that stood alone takes a space with it. A `<!--` or `-->` inside the name stops the edit.

### Received seed
- The code is F1 to F99, where F1 is the seed of the last cross. It and `of` match in any case, and its numbers have no leading zeros. A cross that goes back is labeled with its BC number, and I may write that too: `BC1F2` for `F2`, and `BC1` or `BC1F1` for `F1`.
- A cross is two sides joined by `×`, or by `x` as a word of its own. A side is a variety, `unknown`, `?`, or another cross in parentheses, 20 deep at most. A name alone stands for both sides, as in `F1 of Mitla` or `(Mitla) x Poblano`.
- A word ends at a space, a parenthesis or `×`, and stars, underscores and comments around it aren't part of it. So `(A x B)x C` is a cross.
- A name may have paired parentheses, which don't count toward the 20 levels, but can't begin with one or contain a joining sign. A lone capital `X` can only end it, as in `Pepper X`.
- Any other code or form stops the edit, as do a wrong BC number, doubled parentheses, and parentheses around the whole cross.

### Labels and shares
- In a cross back and its BC number, any plant that's wholly of a parent's variety stands in for that parent, unless the plant that it's crossed with is itself of one variety.
- A label is only `founder` or `unknown father` with no code, or another label's words after a code. So `[first cross]` is my note. So are links, pictures, brackets inside a pair of my own, and text that's escaped, struck out, in code or in a comment.
- A heading stops the edit if it has two labels, or a label that touches another pair of square brackets. A lone `[` or `]` isn't a pair.
- Shares go from the largest down, with ties by name, and the unknown share last. A whole share is written `all`.
- Old shares are dropped only if they sum to one, and each is followed by just a name. That's one word, a variety in the notebook, or a former variety: plain words that follow `all` on one line, name a share on another, and don't begin with a present variety. A name among the shares of an entry with its own `Received as` line counts as one that follows `all`.
- A new `Expected ancestry` line follows the entry's last record, and an `Earlier ancestry` line or a reminder follows the shares. It has that line's bullet and indent, and goes below any notes that are indented further, even past blank lines among them. It never lands inside code or a comment.
- When a remark on the shares moves to its own line, a comment after it goes along. If the remark and the notes that it passes both have a `<!--` or `-->`, an unclosed `<!--` in that entry stops the edit, since the move could comment out a record.

### Packets to rewrite
- A remark on a packet's shares lists it, unless it's in a comment. So do two of its shares becoming one. Its first label doesn't, and nor does a change to just its parents' names, or to a variety's capitals, accents, stars, underscores or unseen characters, even if those marks reorder tied shares.
- A reminder reads as the command's if it's blank, or has just the command's words around a label, shares or both, and no `<!--` or `-->`. Each share's name is a variety in the notebook or plain words, unless those shares are also on an `Earlier ancestry` line of that entry.
- A reminder also stays as an `Earlier reminder` if deleting it would make or undo an underlined heading. It gets a bullet if it would itself become one, which a divider that's indented under it doesn't cause.
- `--done` never ticks off a plant, and leaves a packet with no reminder out of its report. A dry run says `Would tick off:`. A name that starts with a dash is written `--done=-A`.
- Names that no packet has are all reported, and exit with 2, but a mistake in the notebook comes first. A mistake or a warning has its line's number from before any line was deleted.
- A notebook that ends with a deleted line and no newline still ends with no newline.
