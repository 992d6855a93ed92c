# Notes

## Open questions about the spec
- **What does the threshold measure?** The spec names no unit. Here it's distance in Oklab times
  100, so black and white are 100 apart. Someone who expects CIEDE2000 needs other numbers.
- **How do vision and lighting combine?** Here each kind of vision under each light is a condition.
  Only the listed ones are checked, so typical vision has to be listed too.
- **Which changes are the "small" ones?** Here resolving pairs comes first, and then the least total
  change. So two slight repaints beat one larger one, and a pair that passes today may be given up
  if that leaves fewer unresolved in all.
- **May a proposal make a pair worse?** Here it may, even a pair with a locked color such as a fire
  exit. The pair is listed as unresolved, but nothing marks it as newly failing. A pair that fails
  either way may get closer too, as Dinosaurs / Rainforest does in the example. Forbidding both
  would be safer, but would leave more pairs unresolved.
- **Is a color that's in no group a mistake?** The spec says both "every pair" and "which ones must
  be told apart". Here such a color is compared with nothing, and there's no warning.
- **When are two names the same?** Here only if they match byte for byte, so "Oceans" and "Oceans "
  can be two colors that look alike in the report. They could be refused as a repeat.
- **Which way should a distance be rounded?** Here the limits apply to the distance as it's printed.
  So by unrounded Oklab, a pair that passes can be up to 0.02 under the threshold, and a replacement
  up to 0.03 beyond `max_change`. A margin would rule that out, and fail pairs that just pass.
- **Must every candidate be compared with every other?** The spec says so, and here they all are,
  though many are settled 16 by 16 from their bounds. The search never reads most of the answers.
  With 100,000 paints, that table is about 40% of the time and most of the memory, and comparing
  only on demand would give the same proposals.

## Rules that must always hold
1. A color that I locked never changes.
2. Every replacement is an exact entry from my paint range, and no further from my color than I
   allowed.
3. A pair passes only if it meets my threshold under every condition.
4. Every pair that's left unresolved is listed, with the condition that defeats it.
5. Every unresolved pair has a color that I'm told to give a pattern or a label.
6. The proposal never has more failing pairs than my design, and never repaints a color, or a group
   of colors, for nothing.
7. I'm told that a proposal is the best possible only if it is.

## Other rules that a user would notice
- The condition that's named for a pair is the one that brings it closest, or the first of a tie.
- A color that isn't replaced stays as it is, even if it isn't in the paint range.
- Two colors that needn't be told apart may be given the same paint.
- Paints may share a name or a color. Of two that are the same color, the earlier is proposed.
- The search is limited by a count of its work, so the same input always gives the same proposal.
- A locked color may be told to take a pattern or a label. No label is spare, but a different set
  might be smaller.
- A design is refused if it has an unknown field, a repeated name, or nothing to check. So is a
  range with no paints or with two columns called `name` or `color`, and a name that's blank or
  holds a control character.
- A threshold is above 0, and it and `max_change` have at most two decimal places.
- `--preview` refuses to overwrite an input.
