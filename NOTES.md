# Notes

## Open questions about the spec
None.

## Rules that must always hold
1. A color that I locked never changes.
2. Every replacement is an exact entry from my paint range, and no further from my color than I
   allowed.
3. A pair passes only if it meets my threshold under every condition.
4. Every pair that's left unresolved is listed, with the condition that defeats it.
5. Every unresolved pair has a color that I'm told to give a pattern or a label.
6. The proposal never has more failing pairs than my design, and never repaints a color, or a group
   of colors, for nothing.
7. I'm told that a proposal is the best possible only if it is.
8. Every unresolved pair that the proposal brings closer is listed as worse, with its true
   distances, and no other pair is.
9. Every color is either compared with another or listed as not checked.

## Other rules that a user would notice
- The condition that's named for a pair is the one that brings it closest, or the first of a tie.
- A proposal may give up a pair that passes, even one with a locked color, or bring a failing pair
  closer, if that leaves fewer unresolved in all.
- A pair is made worse if it's left unresolved and its distance is less than as designed. Both are
  the least under any condition, as printed, and the two conditions may differ.
- The pairs made worse are listed after the unresolved ones and before the labels. Those that are
  newly failing come first, and each kind keeps the order of the unresolved list. In the preview,
  such a pair's caption ends with its distance as designed.
- The colors in no group are listed after the report's first line, in the design's order, locked or
  not, with or without paints. They don't affect the exit code.
- A blank line separates the report's sections, and an empty one is left out.
- The limits apply to a distance as it's printed. So by unrounded Oklab, a pair that passes can be
  up to 0.02 under the threshold, and a replacement up to 0.03 beyond `max_change`.
- Two names are the same only if they match byte for byte, so "Oceans" and "Oceans " are two colors.
- Only the listed kinds of vision and lighting are checked.
- A color that isn't replaced stays as it is, even if it isn't in the paint range.
- Two colors that needn't be told apart may be given the same paint.
- Paints may share a name or a color. Of two that are the same color, the earlier is proposed.
- The search is limited by a count of its work, so the same input always gives the same proposal.
- A locked color may be told to take a pattern or a label. No label is spare, but a different set
  might be smaller.
- A design is refused if it has an unknown field, a repeated name, or nothing to check. So is a
  range with no paints or with two columns called `name` or `color`, and a name that's blank or
  holds a control character.
- A threshold is above 0, and it and `max_change` have at most two decimal places.
- `--preview` refuses to overwrite an input.
