# exhibit-colors

Visitors with different color vision may see two routes on a museum map as the same. This command
checks an exhibit's colors under each kind of vision and lighting that you give it. It proposes
nearby paints from your range, draws preview swatches, and says where a pattern or a label is still
needed.

    stet build -o exhibit-colors
    ./exhibit-colors example/map.json example/paints.csv --preview map.svg

```text
Checked 23 pairs under 8 conditions, at a threshold of 10.00.

5 pairs fail as designed:
  Fire exit / Museum red   4.96 apart  under deuteranopia in daylight
  Museum red / Rainforest  7.96 apart  under deuteranopia in dim warm light
  Dinosaurs / Rainforest   3.93 apart  under protanopia in dim warm light
  Rainforest / Oceans      7.97 apart  under tritanopia in daylight
  Oceans / Space           3.09 apart  under deuteranopia in dim warm light

Replace 4 colors:
  Rainforest     #6aa84f -> #92a94c  Soft Olive 4  4.82 away
  Oceans         #2e86c1 -> #258ed0  Sky 4         2.81 away
  Space          #7d5bbe -> #634ca9  Soft Iris 4   6.65 away
  Ancient Egypt  #e8c547 -> #bdcc8e  Soft Olive 2  8.02 away
No other choice of paints within 12.00 does better.

2 pairs are left unresolved:
  Fire exit / Museum red  4.96 apart  under deuteranopia in daylight
  Dinosaurs / Rainforest  2.60 apart  under deuteranopia in dim warm light

The replacements make 1 pair worse:
  Dinosaurs / Rainforest  3.93 as designed  2.60 as proposed  already failing

Give each of these a pattern or a label of its own:
  Museum red
  Rainforest
```

- A proposal may give up a pair to resolve others. Each unresolved pair that it brings closer is
  listed as worse, and as `newly failing` if it passed as designed. To forbid that, make the pair
  [essential](#essential-pairs).
- To keep patterns and labels off a color, make it [bare](#bare-colors).
- Leave out the paints to only check a design: `./exhibit-colors example/map.json`.
- A color that's in no group is compared with nothing, and doesn't affect the proposal. The report
  lists any such colors after its first line.
- `--preview FILE` draws an SVG of the colors under every condition, before and after. It
  replaces a file only if that's empty or an earlier preview, and isn't where the report is going.
  Otherwise it refuses, with exit code 2, or 3 if the file can't be read to tell. FILE may also be a
  pipe or a device, such as `/dev/stdout`.
- `--effort N` searches up to N times as long. The report says if that could help.

It exits with 0 if every pair passes once the replacements are made, 4 if an essential pair is
unresolved, 1 if only others are, 2 for bad input, and 3 if the report or the preview can't be
written.

## The design
A design is a JSON file such as [example/map.json](example/map.json).

| Field | What it holds |
|-|-|
| `threshold` | The least distance at which two colors count as distinct |
| `max_change` | How far a replacement may be from the color that it replaces. The default is 10 |
| `colors` | Each has a `name`, a `color` as `#rrggbb`, `"locked": true` if it mustn't change, `"essential": true` if all of its pairs are essential, and `"bare": true` to keep patterns and labels off it |
| `tell_apart` | Groups of names. Every two colors in a group must be told apart |
| `essential` | The same, for essential pairs. Either list may be empty or left out, but not both |
| `vision` | Each has a `name` and a 3 by 3 `matrix`. List typical vision too, as the identity |
| `lighting` | The same, and optional. Each kind of vision under each light is one condition, so list neutral light too |

A matrix acts on linear RGB, and its rows give red, green and blue. Lighting acts first, and the
final color is clipped to sRGB. The example's vision matrices are those of Machado, Oliveira and
Fernandes (2009), and its dim light is made up.

A distance is measured in Oklab, times 100, so black and white are 100 apart and 2 is barely
noticeable. It's worked out in whole hundredths, to within 0.03.

The paint range is a CSV file with the columns `name` and `color`, such as
[example/paints.csv](example/paints.csv). Other columns are ignored.

In both files, a name is read without the unseen direction marks that Hebrew and Arabic text often
carries (U+200E, U+200F and U+061C).

## Essential pairs
An essential pair is never made worse. If it passes as designed it still passes, though it may come
closer. If it fails, it ends at least as far apart. Essential pairs are also mended first, even if
more of the others then fail. The report counts them in its first line, and lists them first:

```text
2 pairs are left unresolved:
  Rainforest / Oceans     9.58 apart  under deuteranopia    essential
  Dinosaurs / Rainforest  6.96 apart  under typical vision
```

If every pair would be resolved with none essential, then every pair is resolved whichever are.
Otherwise each one leaves the search less room, so a crowded design with many essential pairs may
keep most of its failures. For 200 random colors whose pairs are all essential, with 30,000 paints,
it resolves 380 of 520 failing pairs at a threshold of 2, but only 223 of 1,049 at 3.

## Bare colors
A bare color is left off the list of patterns and labels. Each color that's left unresolved against
it is listed in its place, even if that one is locked or essential, and even if that takes more
labels. The preview follows the list. Nothing else changes, so a bare color may still be repainted.

There's one exception. Every unresolved pair gets a label, so **if two bare colors are left
unresolved against each other, one of them is listed anyway.** The list and the preview's caption
then say why, as in `Brand (bare, but so is Floor)`. The colors that aren't bare are still listed if
they're unresolved against either. To have such a pair mended first, make it essential.

## How it chooses
Of the choices that make no essential pair worse, it looks for the fewest unresolved essential
pairs, then the fewest in all, and then the least total change. The candidates are your colors and
every paint within `max_change` of an unlocked one. SIMD code compares each with every other under
all conditions. It takes candidates that look alike 16 at a time, and the boxes around two such
groups usually show that all of their pairs pass or that all fail. It compares the rest pair by
pair, and keeps one bit for each of those answers. A branch-and-bound search works from that table.
If the colors all depend on each other, it usually finishes for ten of them with 150 paints, or
eight with 3,000, but only half the time for six with 30,000. If it doesn't, annealing finds a good
answer that may not be the best, and that a higher `--effort` usually improves, but can make worse.
Last, any replacements that have only made room for each other are taken back. An essential pair
that fails as designed has a limit of its own, so its candidates are measured against that as the
search goes. If a design has essential pairs, and the search stops at its limit with any pair
unresolved, it's run again with none essential. That answer is taken if it resolves every pair.

On four cores with AVX-512, a design of 200 colors under 12 conditions, with a preview, takes:

| Paints | Time | Memory |
|-|-|-|
| 30,000 | 0.05 s | 48 MB |
| 100,000 | 0.09 s | 225 MB |

With AVX2 alone it takes about half as long again. Most of the memory is the table, which grows
about threefold when the candidates double. [test/museum.py](test/museum.py) makes those inputs.
With every pair essential, each takes about 0.6 s. If few paints are near each color, the search can
take several seconds, or over ten at a very high threshold.

## What's proved and what's tested
A distance below is the rounded one that the report prints.

These are proved of the proposal, for every design and range:
- A locked color never changes.
- Every replacement has the name and the color of one entry of the range, and is within
  `max_change`.
- A pair passes only if its final colors meet the threshold under every condition.
- Every other pair is listed, with the condition that brings it closest and its distance there.
- Every unresolved pair that's closer than as designed is listed as worse, with its least distance
  before and after, and no other pair is. It's called newly failing if, and only if, it passed as
  designed.
- No essential pair is made worse, even if the search stops at its limit. One that's left unresolved
  failed as designed, and is at least as far apart as it was.
- If every pair is resolved with none essential, then every pair is resolved whichever are
  essential, at the same effort.
- The proposal never has more failing essential pairs than the design. If it has as many, it has no
  more failing pairs in all.
- Each replacement is needed. Without it, an essential pair would be made worse, or more essential
  pairs would fail, or as many of those and more pairs in all. Without any group of replacements, an
  essential pair would be made worse, or some pair that passes would fail.
- If the proposal is called the best, no other choice of paints within `max_change` does better
  without making an essential pair worse. Better means fewer failing essential pairs, then fewer
  failing pairs in all, and then less total change.

These proofs cover the SIMD code and the search that really run, and not just a model of them.

These are proved of the patterns and labels:
- Every unresolved pair has a label on at least one of its colors.
- If a color that isn't bare is left unresolved against a bare one, it gets a label.
- A bare color gets a label only if it's left unresolved against another bare color that has none.
- No label is spare. Each is either the only label of some unresolved pair, or is there in place of
  a bare color's. A different set of labels may still be smaller.

These are proved of the input, once its text has been turned into values:
- A design has its file's colors and limits. Its pairs are just the colors that share a group of
  `tell_apart` or `essential`, and its conditions are each kind of vision under each light.
- Its essential pairs are just those that share a group of `essential`, and the other pairs that
  have an essential color.
- Each color is either compared with another or listed as not checked, and never both.
- Once a paint has been read, its name stays with its color.

It's also proved that the preview is the only file that's written, and only after the check of
what's there has passed.

The proofs stop at these, which are only tested:
- **How a color looks.** The proofs take the matrices' arithmetic and Oklab's as given. Tests
  compare them with a separate version.
- **Reading the files:** turning JSON and CSV into values, and accepting each valid file. That
  includes reading every paint of the range, each with the name and the color of its own row, and
  dropping direction marks from names. Tests compare the fast CSV reader with the CSV library.
- **What's shown:** the report, the preview and the exit code. What's proved above is of the lists
  that they're made from. [test/large.py](test/large.py) checks the printed pairs, their order and
  marks, the unchecked colors, the paints, the labels and the unresolved pairs' captions against a
  separate model. Another test reads back every swatch of one preview.
- **How well the search does.** No proof says that it finishes, or that it improves anything if it's
  cut short. Tests compare it with the plain search in [src/plain.tests](src/plain.tests), and with
  an exhaustive one on up to 2,500 paints.
- **That a large design's report and preview don't change by accident.** test/museum.py checks every
  byte of two, which have no essential pair and no bare color.
- **That a color in no group changes nothing else.** Tests add such colors to drawn designs, and
  compare the answers wherever the work runs out.
- **That a higher `--effort` searches for longer.**
- **Which color goes without a label** where either could. Tests compare that with a plain version,
  for every set of pairs among five colors, whichever of them are bare.
- **The words that mark a bare color that's listed,** and which colors they name.
- **That marking a color bare changes only the labels.**
- **That the earlier of two paints of one color is proposed.**
- **Which files that check lets `--preview` replace.** Tests draw files that are nearly previews,
  and [test/previews.py](test/previews.py) tries links, pipes and redirections. The check runs
  before the search and again just before the save, so it can only miss what another program writes
  during the save.
- **That the command doesn't panic.** The proofs are about runs that finish. Indexes, overflow and
  the range of a look are checked as it runs.

The proposal's claims are on `propose` in [src/plan.stet](src/plan.stet) and on
`essentials_lose_no_solution` in [src/rules.stet](src/rules.stet), those about worse pairs are on `worse_pairs_are_listed` in
[src/verdict.stet](src/verdict.stet), and those about labels are on `needed` in
[src/labels.stet](src/labels.stet). The lemmas are in src/proofs/, src/costs.stet and
src/bounds.stet, and none of them is compiled.
