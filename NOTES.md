# Notes

## Open questions about the spec
None.

## Rules that must always hold
1. A color that I locked never changes.
2. Every replacement is an exact entry from my paint range, and no further from my color than I
   allowed.
3. A pair passes only if it meets my threshold under every condition.
4. Every pair that's left unresolved is listed, with the condition that defeats it.
5. Every unresolved pair has a color that I'm told to give a pattern or a label.
6. The proposal never has more failing essential pairs than my design. It has more failing pairs in
   all only if it has fewer failing essential ones.
7. I'm told that a proposal is the best possible only if it is. Of the choices that make no
   essential pair worse, the best has the fewest unresolved essential pairs, then the fewest
   unresolved pairs in all, and then the least total change.
8. Every unresolved pair that the proposal brings closer is listed as worse, with its true
   distances, and no other pair is.
9. Every color is either compared with another or listed as not checked.
10. No essential pair is ever made worse, even when the search stops at its limit. One that passes
    as designed still passes, and one that fails ends at least as far apart.
11. Nothing is repainted in vain. Without any one replacement, an essential pair would be made
    worse, or more essential pairs would fail, or as many of those and more pairs in all. Without
    any group of them, an essential pair would be made worse, or a pair that passes would fail.
12. The preview never replaces a file's contents, unless they're an earlier preview.
13. A color in no group never changes the replacements, the listed pairs, the labels or the exit
    code, even when the search stops at its limit.
14. If every pair is resolved with none essential, then every pair is resolved whichever of them I
    make essential, at the same effort.

## Other rules that a user would notice
- The condition that's named for a pair is the one that brings it closest, or the first of a tie.
- A proposal may give up a pair that passes, even one with a locked color, or bring a failing pair
  closer, so long as that pair isn't essential.
- A pair that's given several ways counts once, and is essential if any of them says so.
- An essential color isn't locked and adds no pair, so one that's in no group is still not checked.
- The paints that a design gets with no pair essential are proposed only if they resolve every pair,
  and the search that respects its essential pairs doesn't.
- If any pair is essential, the report's first line counts them.
- Essential pairs come first among those that fail as designed, those that are left unresolved and
  the preview's unresolved rows. Each kind is in the order of the design's colors. They're marked in
  a fourth column, and their captions end with ". Essential".
- No line is padded at its end. A name is printed as it's read, even if it ends in a space.
- A pair is made worse if it's left unresolved and its distance is less than as designed. Both are
  the least under any condition, as printed, and the two conditions may differ.
- The pairs made worse are listed after the unresolved ones and before the labels. Those that are
  newly failing come first, and each kind keeps the order of the unresolved list. In the preview,
  such a pair's caption ends with its distance as designed.
- The colors in no group are listed after the report's first line, in the design's order, locked or
  not, with or without paints. They're drawn in the preview.
- A blank line separates the report's sections, and an empty one is left out.
- The limits apply to a distance as it's printed. So by unrounded Oklab, a pair that passes can be
  up to 0.02 under the threshold, and a replacement up to 0.03 beyond `max_change`.
- Every name, in the design and the range, is read as if U+200E, U+200F and U+061C weren't in it. So
  a name with only those marks and spaces is blank, and a paint's name is trimmed once they're gone.
  Only names are read that way: not colors, fields or a range's headings.
- Otherwise two names are the same only if they match byte for byte, so "Oceans" and "Oceans " are
  two colors.
- Only the listed kinds of vision and lighting are checked.
- A color that isn't replaced stays as it is, even if it isn't in the paint range.
- Two colors that needn't be told apart may be given the same paint.
- Paints may share a name or a color. Of two that are the same color, the earlier is proposed.
- The search is limited by a count of its work, so the same input always gives the same proposal.
- A bare color isn't told to take a pattern or a label, unless it's left unresolved against another
  bare color that goes without. Every color that isn't bare and is left unresolved against a bare
  one is told to, even if it's locked or essential, and even if that takes more labels.
- A bare color that's listed is marked with every bare color that it's left unresolved against,
  listed or not, in the design's order. A color that isn't bare is never marked. Its label counts as
  needed even if its bare partner is listed too, since that one's label may be impossible.
- Otherwise, of two colors that are both bare or both not, the one in fewer unresolved pairs goes
  without a label if it can. All of its unresolved pairs count. A tie favors a locked color, and
  then the earlier. The list is in the design's order.
- No label is spare: each serves a pair whose other color has none, or is bare when this one isn't.
  A different set might be smaller.
- Being bare changes only where the labels go, in the report and the preview. It doesn't lock a
  color or add a pair. `bare` is false if it's left out, and anything but true or false is refused.
- A design is refused if it has an unknown field, a repeated name, or no group in either
  `tell_apart` or `essential`. So is a range with no paints or with two columns called `name` or
  `color`, and a name that's blank or holds a control character.
- A threshold is above 0, and it and `max_change` have at most two decimal places.
- An earlier preview starts with `<svg `, and its second line is `<title>Exhibit colors</title>`.
  Its lines may end in LF or CR LF. An empty file may be replaced even if it can't be read.
- `--preview` always refuses an input, and the file that the report is redirected to, by any name
  or link. A refusal prints no report and changes nothing.
- `/dev/stdout`, `/dev/stderr`, `/dev/fd/N`, `/proc/self/fd/N` and a direct link to one of those are
  streams, even if they're redirected to a file. A longer chain of links counts as that file.
