# Reviews

## 2027-01-09, at 8f19095 (bare colors)
**No bug found.**

### What was tried
- 12,000 small designs against a separate brute-force model, with locked, essential and bare colors
  together, ties, odd matrices, and limits set on a distance or 0.01 from it. The best score, the
  lists of pairs, the labels, the exit code and every swatch agreed.
- Odd names and numbers, repeated fields, and files that are cut short, doubled or have a BOM. Each
  was read rightly or refused with 2. So were 300 CSV files of up to 9,000 rows, some with decoy rows
  inside quoted cells.
- A preview aimed at an input through links and other paths, piped inputs, and full or closed outputs.
- Up to 20,000 colors, 1,000,000 paints or 400 conditions, though not all at once. Nothing panicked.
  The slowest took 18 s: 200 essential colors with 100,000 paints, all within `max_change`. With
  30,000 paints, 200 essential colors took at most 5 s.
- Searches that stop at their limit. In 16 designs, no one more repaint would have helped, and no two
  neighboring replacements only traded one failure for another. A range that was given twice always
  got the earlier paint. The museum's report was the same on one core, and under Valgrind.

### For the owner to decide
These look deliberate, or could fairly be wanted. Each was seen, and the likeliest to hurt is first.

1. **A bare color can be told to take a pattern, and the report doesn't say that it's bare.** Mark
   Fire exit and Museum red bare in example/map.json, and Museum red is listed and numbered in the
   preview, which is what the ticket set out to stop. This is the open question in NOTES.md. A
   proposal can also cause it, in a design that had no such pair. Take typical vision, a threshold
   of 10, a `max_change` of 12 and the one paint #969696. Brand (#787878, bare) must differ from
   three locked colors: Floor (#a0a0a0, bare), Shop (#707070) and Cafe (#686868). Without the paint,
   Shop and Cafe are listed. With it, Brand is repainted, Floor / Brand newly fails, and only Brand
   is listed. Should such a pair be named as one that no label can serve?
2. **Most failures can remain when only some colors are essential.** README.md warns of this, and
   the ticket accepts it, only for designs whose pairs are all essential. Take 200 random colors that
   must all differ, 30,000 random paints, the example's conditions and a threshold of 5, at which
   2,245 pairs fail. With no essential color, 488 are left. With 50 essential, 1,767 are left, and
   608 of those are essential. The report does say that the search stopped. Should the warning
   cover these too?
3. **Listing a light stops the check in neutral light.** With the example's four kinds of vision and
   a threshold of 10, #f212cc / #061ae8 fails at 8.89 under protanopia. Add only the example's dim
   warm light, and "Every pair passes as designed", with exit code 0. NOTES.md gives this rule, but
   README.md says to list the identity only for vision. Should it say so for lighting too?
4. **A higher `--effort` can do worse,** as README.md says. A museum of 200 colors left 34, 30, 32
   and 28 pairs unresolved at efforts 1 to 4.
5. **The preview replaces any file that isn't an input of that run.** `map.json --preview paints.csv`,
   with the picture's name forgotten, turns the paint range into an SVG without a word. And
   `--preview out > out` loses the report.
6. **A name with a direction mark (U+200E or U+200F) is refused** as holding a control character.
   Hebrew and Arabic names often carry one unseen, and one such paint refuses the whole range.
