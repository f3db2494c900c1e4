# Notes

## Rules that always hold
1. A plant's or a packet's shares are exact fractions that sum to one, including any unknown share. Each parent gives half.
2. Seed from an unprotected flower is never labeled self-pollinated unless I say so. A plant is self-pollinated only by its `Father` line or its packet.
3. If a plant is listed as its own ancestor, my notebook isn't changed.
4. When I correct a parent, no descendant keeps an old label or old shares.
5. I'm told of every packet whose label or shares changed, until I say that it's rewritten.
6. My own notes are never changed or lost, even if the power fails. A heading's label, and text on the `Expected ancestry` line that reads as shares, are the command's. So is a `Rewrite packet` line that reads as the command wrote it.
7. After a run that succeeds, each entry's heading has exactly one label, the right one, and all my own brackets.
8. An indented note stays under the line that I put it under, and a second run succeeds and changes nothing.
9. Received seed, and all that descends from it, has the same codes and shares as if I had bred it and recorded every generation. The imagined plants belong to one record, and are never written or reported.
10. Received seed is never itself labeled self-pollinated.
11. My `Received as` line is never changed.
12. A packet that I didn't name with `--done` is never ticked off. Without that option, none is.
13. A dry run saves nothing, and nor does a run with a wrong name.
14. Fenced code is never read or changed, and hides nothing outside it.
15. A packet with a suspect line and no `Father` record is never labeled self-pollinated.

## Other rules
- A name ends at its heading's first `[`, or where the picture, code, comment or struck-out text around that begins. It matches in any case. Accents count, as do any closing `#` marks, but stars and underscores around it don't. A plant and a packet may share a name, but two plants or two packets may not.
- A record is read anywhere in its entry: also when it's indented, under a bullet or a bold line such as "Flowers in May", or just below a quotation.
- Plain text with a row of `-` or `=` directly below it is an underlined heading, unless it's a record. It ends an entry, but can't start one, and nor can a `#` heading in a list. Plain text may begin with up to three spaces or with a tag such as `<b>`, but not with a comment or a block's tag such as `<div>`, and isn't one tag by itself.
- Underlined text is a note, and no heading, if it's two columns further in than a bullet that it's under. With no blank line above it, one column is enough under a bullet, and two under plain text.
- Brackets inside a pair of my own, as in `[sister of Rosa [F1 first cross]]`, are part of my note, and never a label. A lone `[` or `]` isn't a pair, so a label may touch one.
- No plant can be named `self`, `unknown` or `?`. As a father or a variety, `?` means unknown.
- Varieties match in any case, with or without accents, however their words are spaced, and are shown as first spelled. Changing one's capitals or accents lists no packets.
- A run of stars and underscores is kept or left out of a variety's name as a whole, so `PI__1` keeps both. One that stood alone takes a space with it. Characters that can't be seen are Unicode's default ignorable ones and control characters, and a name is shown with those that it was first spelled with.
- A packet is listed when two of its shares become one, as `1/2 Poblano Largo, 1/2 Poblano** Largo` do. It isn't when marks in a name only reorder tied shares.
- Shares go from the largest down, with ties by name, and the unknown share last. A whole share is written `all`.
- Old shares are dropped only if they sum to one, and each is followed by just a name. That's one word, a variety in the notebook, or a former variety: plain words that follow `all` on one line, name a share on another, and don't begin with a present variety. A name among the shares of an entry with its own `Received as` line counts as one that follows `all`.
- A cross that's neither between siblings nor back to a parent is `F1 first cross`, even between cousins, two plants of one variety, or a BC1 and the other founder of its line.
- In a cross back, any plant that's wholly of a parent's variety stands in for that parent, unless the plant that it's crossed with is itself of one variety. That goes for the BC number too.
- `Father: unknown` holds even for a protected flower. An unknown mother needs her own entry, with `Variety: unknown`.
- A blank record counts as missing, except for a protected packet's `Father`. A record that's given twice stops the edit, as does a name with no entry, or another record of the seed beside `Variety`, `Sown from` or `Received as`. Only the first mistake that's found is reported.
- In `Received as`, a word ends at a space, a parenthesis or `×`. So `(A x B)x C` is a cross, and `Habanero (x)` and `Pepper (type X)` stop the edit. Stars, underscores and comments around a word aren't part of it.
- A name alone is a cross inside parentheses too, as in `(Mitla) x Poblano`, and so is `unknown` or `?` alone. Parentheses around the whole cross, or doubled ones, stop the edit. A name's own don't count toward the 20 levels. A code's numbers have no leading zeros.
- A record outside any entry gets a warning, unless it's a `Variety`. So does a notebook with no entries, and a record that isn't read because of the marks around its key, such as a number, a checkbox or a bullet other than `-`, `*` and `+`. None of these stops the edit, unless the line is suspect and the flower was protected.
- For a suspect line, a word is a run of letters, so `father's` and `_father_` count. So does the word in a table or in `code` within a line. A `>` after a bullet starts a `>` line too. A blank `Father:` doesn't settle a false alarm. A line gets one warning at most.
- Lines that start with `>`, fenced code and comments aren't read. A fence or a comment that starts a line or a list item, and is left open, stops the edit. A `<!--` after other text is a comment only if it's closed before the next heading or `<!--`, and not inside fenced code.
- A fence may follow any bullets and numbers, each with spaces or tabs after it. A fence that's four or more columns further in than the opening one closes nothing.
- Only spaces and tabs indent a line, and a tab goes to the next fourth column. A block of code or a comment is indented as far as its first line.
- A comment before or after a name or a value isn't part of it, and stays where it is. A `<!--` or `-->` inside a variety's name stops the edit.
- When a remark on the shares moves to its own line, a comment after it goes along. If the remark and the notes that it passes both have a `<!--` or `-->`, an unclosed `<!--` in that entry stops the edit, since the move could comment out a record.
- A packet's first label is reported, but isn't listed as one to rewrite. A reminder stays even if the correction is undone, since the paper may have been rewritten meanwhile.
- A name after `--done` matches as in `Sown from`, so stars, underscores and comments around it don't count. The message for a wrong name gives every wrong one. A mistake or a warning has its line's number from before any line was deleted.
- A `Rewrite packet` line reads as the command's if it's blank, or has just the command's words around a label, shares or both, and no `<!--` or `-->`. Each share's name is a variety in the notebook or plain words, unless those shares are also on an `Earlier ancestry` line of that entry.
- A note depends on a `Rewrite packet` line if it's indented under it, or if deleting the line would change whether it's an underlined heading. An `Earlier reminder` line gets a bullet if it would itself become a heading. A divider that's indented under it doesn't make it one.
- A plant's `Rewrite packet` line is never ticked off. A notebook that ends with a deleted line and no newline still ends with no newline.
