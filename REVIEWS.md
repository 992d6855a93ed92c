# Reviews

The bug below and points 1, 5, 6 and 7 have since been mended. The owner decided that points 2, 3, 4
and 8 need no change to the program.

## 2027-01-09, at 8f19095 (bare colors)
**No bug found.**

### What was tried
- 12,000 small designs against a separate brute-force model, with locked, essential and bare colors
  together, ties, odd matrices, and limits set on a distance or 0.01 from it. The best score, the
  lists of pairs, the labels, the exit code and every swatch agreed.
- Odd names and numbers, repeated fields, and files that are cut short, doubled or have a BOM. Each
  was read rightly or refused with 2. So were 300 CSV files of up to 9,000 rows, some with decoy rows
  inside quoted cells.
- A preview aimed at an input through links and other paths, piped inputs, and full or closed outputs.
- Up to 20,000 colors, 1,000,000 paints or 400 conditions, though not all at once. Nothing panicked.
  The slowest took 18 s: 200 essential colors with 100,000 paints, all within `max_change`. With
  30,000 paints, 200 essential colors took at most 5 s.
- Searches that stop at their limit. In 16 designs, no one more repaint would have helped, and no two
  neighboring replacements only traded one failure for another. A range that was given twice always
  got the earlier paint. The museum's report was the same on one core, and under Valgrind.

### For the owner to decide
These look deliberate, or could fairly be wanted. Each was seen, and the likeliest to hurt is first.

1. **A bare color can be told to take a pattern, and the report doesn't say that it's bare.** Mark
   Fire exit and Museum red bare in example/map.json, and Museum red is listed and numbered in the
   preview, which is what the ticket set out to stop. This is the open question in NOTES.md. A
   proposal can also cause it, in a design that had no such pair. Take typical vision, a threshold
   of 10, a `max_change` of 12 and the one paint #969696. Brand (#787878, bare) must differ from
   three locked colors: Floor (#a0a0a0, bare), Shop (#707070) and Cafe (#686868). Without the paint,
   Shop and Cafe are listed. With it, Brand is repainted, Floor / Brand newly fails, and only Brand
   is listed. Should such a pair be named as one that no label can serve?
2. **Most failures can remain when only some colors are essential.** README.md warns of this, and
   the ticket accepts it, only for designs whose pairs are all essential. Take 200 random colors that
   must all differ, 30,000 random paints, the example's conditions and a threshold of 5, at which
   2,245 pairs fail. With no essential color, 488 are left. With 50 essential, 1,767 are left, and
   608 of those are essential. The report does say that the search stopped. Should the warning
   cover these too?
3. **Listing a light stops the check in neutral light.** With the example's four kinds of vision and
   a threshold of 10, #f212cc / #061ae8 fails at 8.89 under protanopia. Add only the example's dim
   warm light, and "Every pair passes as designed", with exit code 0. NOTES.md gives this rule, but
   README.md says to list the identity only for vision. Should it say so for lighting too?
4. **A higher `--effort` can do worse,** as README.md says. A museum of 200 colors left 34, 30, 32
   and 28 pairs unresolved at efforts 1 to 4.
5. **The preview replaces any file that isn't an input of that run.** `map.json --preview paints.csv`,
   with the picture's name forgotten, turns the paint range into an SVG without a word. And
   `--preview out > out` loses the report.
6. **A name with a direction mark (U+200E or U+200F) is refused** as holding a control character.
   Hebrew and Arabic names often carry one unseen, and one such paint refuses the whole range.

## 2027-01-09, at 777d8bd (a second look)
**One bug found, a mild one.** The six points above still stand.

### Bug: a color that's in no group can change the paints and the exit code
Run this from the project's top, and then give each design to the program with p.csv:

```python
import json, random
r = random.Random(48)
color = lambda: f"#{r.getrandbits(24):06x}"
d = json.load(open("example/map.json")) | {"threshold": 7}
d["colors"] = [{"name": f"c{i}", "color": color()} for i in range(18)]
d["tell_apart"] = [[c["name"] for c in d["colors"]]]
open("p.csv", "w").write("name,color\n" + "".join(f"p{i},{color()}\n" for i in range(3000)))
json.dump(d, open("without.json", "w"))
d["colors"].append({"name": "Wall", "color": "#ffffff"})
json.dump(d, open("with.json", "w"))
```

- **The right answer** is the same for both, but for Wall being listed as not checked. README.md says
  that such a color "is compared with nothing", and NOTES.md that they "don't affect the exit code".
- **What it did.** without.json gets "Every pair then passes" and exit code 0. with.json gets other
  paints, c3 / c13 left 0.19 apart, a label on c13, and exit code 1. If Wall is locked, the answer is
  that of without.json.
- **How often.** Of 200 such designs, with seeds 0 to 199, 160 exit with 0. One white color in no group
  turned 4 of those to 1, and 200 such colors turned 20.
- **Why it's mild.** Both reports are true, both say that the search stopped at its limit, and
  `--effort 2` mends this case.

### What was tried
- 4,000 designs of 2 to 513 colors and up to 4,097 paints, with sizes at the edges of the SIMD groups,
  many identical colors, and chains, stars and crowds of pairs. The counts and exit codes agreed with a
  separate model. One more repaint never helped, in a sample from each. Shuffling the colors, paints
  and kinds of vision never changed a score that was called the best.
- 108 runs on designs that were built from a known answer. All but two resolved every pair, with no
  more change than that answer. Those two had every pair essential, as in point 7.
- 2,100 colors that are all essential to each other, and chains of 5,000, for overflow and deep
  recursion. Nothing panicked. A chain of 12,000 at `--effort 100` was stopped after a minute.
- README.md's figures for how often the search finishes with 150 and 3,000 paints. They hold with
  essential colors too.
- 31 odd CSV files, such as spreadsheets' exports, and odd command lines. Each was read rightly or
  refused. A preview that fails partway leaves the old one whole, and so do eight runs at once.
- The preview has still not been seen as a picture, since nothing here draws SVG.

### For the owner to decide
7. **Making every pair essential can lose a full solution, in a small design too.** Take the example's
   paints and conditions, a threshold of 10, a `max_change` of 30, and one group of #640c93, #a1983d,
   #a9d9f6, #488432, #8503af, #2c581f, #b7539f, #c6a2c8, #be7f1e and #9ddef9. Every pair is resolved.
   Mark all ten essential, and one pair is left, with exit code 4, though the first answer breaks no
   rule. `--effort 10` finds it, but a design of 18 colors still had a pair left at `--effort 100`,
   after three minutes. This befell 5 of 259 designs of 8 to 20 colors that otherwise exit with 0. The
   ticket accepts failures in crowded designs. Does that cover these?
8. **A few paints can take longer than README.md's "three or four seconds".** 200 essential colors that
   must all differ, under 12 conditions, with 20 paints, took 15 s at a threshold of 40 and a
   `max_change` of 30. That threshold is far above a usual one, and at 8 the slowest took 5 s.
