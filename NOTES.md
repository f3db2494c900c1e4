# Notes

## Open questions
- SPEC.md gives no layout for the notebook. It's taken to be one Markdown file, which the grower corrects in an editor before running the command. Its keywords are in English. Should Spanish ones work too?
- None of the spec's four labels fits a bought plant, or a cross of two siblings. They get `founder` and `sibling cross`. Any other cross that isn't back to a parent is a first cross, even between cousins. Is that what the grower would write?
- If the grower names a father for an unprotected flower, that's believed, though a bee may have come first. Should it count as an unknown father?

## Rules that always hold
1. A plant's or a packet's shares are exact fractions that sum to one, including any unknown share. Each parent gives half.
2. Seed from an unprotected flower is never labeled self-pollinated unless I say so.
3. If a plant is listed as its own ancestor, my notebook isn't changed.
4. When I correct a parent, no descendant keeps an old label or old shares.
5. I'm told of every packet that needs rewriting, and of no other.
6. My own notes are never changed or lost, even if the power fails.
