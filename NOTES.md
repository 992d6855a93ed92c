# Notes

## Rules that must always hold
1. A color that I locked never changes.
2. Every replacement is an exact entry from my paint range, and no further from my color than I
   allowed.
3. A pair passes only if it meets my threshold under every condition.
4. Every pair that's left unresolved is listed with the condition that defeats it, which is the one
   that brings it closest, or the first of a tie.
5. Every unresolved pair has a color that I'm told to give a pattern or a label.
6. The proposal never has more failing essential pairs than my design. It has more failing pairs in
   all only if it has fewer failing essential ones.
7. I'm told that a proposal is the best possible only if it is. Of the choices that make no
   essential pair worse, the best has the fewest unresolved essential pairs, then the fewest
   unresolved pairs in all, and then the least total change.
8. A pair is made worse if it's left unresolved and is closer than as designed. Both distances are
   the least under any condition, as printed, and the two conditions may differ. That may befall any
   pair that isn't essential, even one with a locked color, but never an essential one, even when
   the search stops at its limit. Every such pair is listed as worse, with its true distances, and
   no other pair is.
9. Every color is either compared with another or listed as not checked. One in no group never
   changes the replacements, the listed pairs, the labels or the exit code, even when the search
   stops at its limit.
10. Nothing is repainted in vain. Without any one replacement, an essential pair would be made
    worse, or more essential pairs would fail, or as many of those and more pairs in all. Without
    any group of them, an essential pair would be made worse, or a pair that passes would fail.
11. If every pair is resolved with none essential, then every pair is resolved whichever of them I
    make essential, at the same effort.
12. The preview replaces only an empty file, even one that can't be read, or an earlier preview,
    which starts with `<svg ` and has `<title>Exhibit colors</title>` as its second line, with LF or
    CR LF line ends. It never replaces an input or the report's file, by any name or link. A refusal
    prints no report and changes nothing. `/dev/stdout`, `/dev/stderr`, `/dev/fd/N`,
    `/proc/self/fd/N` and a direct link to one of those are streams, even if they're redirected to
    a file, but a longer chain of links counts as that file.

## Other rules that a user would notice
### Input
- A design is refused if it has an unknown field, a repeated name, or a `bare` that isn't true or
  false. So is a range with no paints or with two columns called `name` or `color`, and a name
  that's blank or holds a control character.
- A threshold is above 0, and it and `max_change` have at most two decimal places. They apply to a
  distance as it's printed. So by unrounded Oklab, a pair that passes can be up to 0.02 under the
  threshold, and a replacement up to 0.03 beyond `max_change`.
- Direction marks are dropped only from names, and not from colors, fields or a range's headings. A
  name with only those marks and spaces is blank, and a paint's name is trimmed once they're gone.
  Otherwise names must match byte for byte, so "Oceans" and "Oceans " are two colors.
- A pair that's given several ways counts once, and is essential if any of them says so. Making a
  color essential or bare doesn't lock it or add a pair.

### The proposal
- A color that isn't replaced needn't be in the paint range, and two colors that needn't be told
  apart may be given the same paint.
- Paints may share a name or a color. Of two that are the same color, the earlier is proposed.
- The search is limited by a count of its work, so the same input always gives the same proposal.

### Labels
- Of two colors that are both bare or both not, the one in fewer unresolved pairs goes without a
  label if it can. All of its unresolved pairs count. A tie favors a locked color, and then the
  earlier. The list is in the design's order.
- A bare color that's listed names every bare color that it's left unresolved against, listed or
  not, in the design's order. A color that isn't bare names none.

### The report and the preview
- The colors in no group are listed in the design's order, locked or not, with or without paints.
  They're drawn in the preview.
- Essential pairs come first in each list of failing pairs and in the preview's unresolved rows.
  Each kind is in the order of the design's colors. The report says "essential" in a fourth column,
  and their captions end with ". Essential".
- The pairs made worse are listed after the unresolved ones and before the labels. Those that are
  newly failing come first, and each kind keeps the order of the unresolved list. In the preview,
  such a pair's caption ends with its distance as designed.
- A blank line separates the report's sections, and an empty one is left out. No line is padded at
  its end. A name is printed as it's read, even if it ends in a space.
