# exhibit-colors

Visitors with different color vision may see two routes on a museum map as the same. This command
checks that an exhibit's colors can be told apart under each kind of vision and lighting that you
give it. Where they can't, it proposes nearby paints from your range. It also draws preview
swatches, and says where a pattern or a label is still needed.

## An example
You give it two files. The first is a *design*, which has your colors, the ones that must be told
apart, and the kinds of vision to check. This is [example/signs.json](example/signs.json):

```json
{
  "threshold": 10,
  "max_change": 12,
  "colors": [
    { "name": "Fire exit", "color": "#1e8449", "locked": true },
    { "name": "Museum red", "color": "#c0392b", "locked": true },
    { "name": "Oceans", "color": "#2e86c1" },
    { "name": "Space", "color": "#7d5bbe" }
  ],
  "tell_apart": [["Fire exit", "Museum red", "Oceans", "Space"]],
  "vision": [
    { "name": "typical vision", "matrix": [[1, 0, 0], [0, 1, 0], [0, 0, 1]] },
    {
      "name": "deuteranopia",
      "matrix": [
        [0.367322, 0.860646, -0.227968],
        [0.280085, 0.672501, 0.047413],
        [-0.011820, 0.042940, 0.968881]
      ]
    }
  ]
}
```

The second is your *range* of paints. These are a few rows of
[example/paints.csv](example/paints.csv):

```csv
name,color
Brick 1,#eeaaa0
Sky 4,#258ed0
Soft Iris 4,#634ca9
```

Every two colors in a `tell_apart` group are a *pair*. Each kind of vision is a *condition*, or if
you list lights too, each kind of vision under each light is. A pair *passes* if its colors are at
least the `threshold` apart under every condition, on a scale where black and white are 100 apart
and 2 is barely noticeable. A pair that still fails once the replacements are made is *unresolved*.

Build the command and run it from this folder:

```sh
stet build -o exhibit-colors
./exhibit-colors example/signs.json example/paints.csv --preview map.svg
```

```text
Checked 6 pairs under 2 conditions, at a threshold of 10.00.

2 pairs fail as designed:
  Fire exit / Museum red  4.96 apart  under deuteranopia
  Oceans / Space          4.72 apart  under deuteranopia

Replace 1 color:
  Space  #7d5bbe -> #634ca9  Soft Iris 4  6.65 away
No other choice of paints within 12.00 does better.

1 pair is left unresolved:
  Fire exit / Museum red  4.96 apart  under deuteranopia

Give each of these a pattern or a label of its own:
  Museum red
```

One new paint separates Oceans from Space. Fire exit and Museum red are both locked, so no paint can
help them, and one of them needs a pattern or a label. The picture in map.svg shows the colors under
every condition, before and after. [example/map.json](example/map.json) is a larger design, with
four kinds of vision and two lights.

## Running it
Leave out the paints to only check a design, as in `./exhibit-colors example/signs.json`.

`--preview FILE` draws the swatches as an SVG picture. It replaces a file only if that's empty or an
earlier preview, and is neither an input nor where the report is going. Otherwise it refuses, with
exit code 2, or 3 if the file can't be read to tell. FILE may also be a pipe or a device, such as
`/dev/stdout`.

`--effort N` searches up to N times as long. The report says if that could help.

| Exit code | What it means |
|-|-|
| 0 | Every pair passes once the replacements are made. |
| 1 | Some pairs are unresolved, but none is [essential](#essential-pairs). |
| 2 | The input is bad. |
| 3 | The report or the preview can't be written. |
| 4 | An essential pair is unresolved. |

## Writing a design
| Field | What it holds |
|-|-|
| `threshold` | This is the least distance at which two colors count as distinct. |
| `max_change` | This is how far a replacement may be from the color that it replaces. The default is 10. |
| `colors` | Each has a `name` and a `color` as `#rrggbb`. Add `"locked": true` if it mustn't change. It can also be [`essential`](#essential-pairs) or [`bare`](#bare-colors). |
| `tell_apart` | Each group lists names, and every two of its colors must be told apart. |
| `essential` | These groups make essential pairs. Either list may be empty or left out, but not both. |
| `vision` | Each kind has a `name` and a 3 by 3 `matrix`. |
| `lighting` | Each light has the same two fields. This list is optional. |

**Only the listed kinds of vision and light are checked.** So list typical vision, and if you list
any light, list neutral light too. The matrix for each of those is the identity, as above.

A color that's in no group is compared with nothing, and doesn't affect the proposal. The report
lists any such colors after its first line.

A matrix acts on linear RGB, and its rows give red, green and blue. Lighting acts first, and the
final color is clipped to sRGB. The examples' vision matrices are those of Machado, Oliveira and
Fernandes (2009), and the dim light in map.json is made up. A distance is measured in Oklab, times
100. It's worked out in whole hundredths, to within 0.03.

The range needs the columns `name` and `color`, and any others are ignored. In both files, a name is
read without the unseen direction marks that Hebrew and Arabic text often carries (U+200E, U+200F
and U+061C).

### Essential pairs
A pair is essential if its colors share a group of `essential`, or if one of them has
`"essential": true`. It's never made worse. If it passes as designed it still passes, though it may
come closer. If it fails, it ends at least as far apart. Essential pairs are also mended first, even
if more of the others then fail. The report counts them in its first line, and lists them first.

If every pair would be resolved with none essential, then every pair is resolved whichever are.
Otherwise each one leaves the search less room, so **a crowded design with many essential pairs may
keep most of its failures.** For 200 random colors whose pairs are all essential, with 30,000
paints, it resolves 380 of 520 failing pairs at a threshold of 2, but only 223 of 1,049 at 3.

### Bare colors
A color with `"bare": true` is left off the list of patterns and labels. Each color that's left
unresolved against it is listed in its place, even if that one is locked or essential, and even if
that takes more labels. The preview follows the list. Nothing else changes, so a bare color may
still be repainted.

There's one exception. Every unresolved pair gets a label, so **if two bare colors are left
unresolved against each other, one of them is listed anyway.** The list and the preview's caption
then say why, as in `Brand (bare, but so is Floor)`. The colors that aren't bare are still listed if
they're unresolved against either. To have such a pair mended first, make it essential.

## How it chooses
Each unlocked color may stay as it is, or become any paint within `max_change` of it. Of the choices
that make no essential pair worse, the best has:

1. the fewest unresolved essential pairs,
2. then the fewest unresolved pairs in all,
3. and then the least total change.

So a proposal may give up one pair to resolve others. The report lists each unresolved pair that it
brings closer as worse, and as `newly failing` if it passed as designed. To forbid that, make the
pair essential.

The report says whether the search finished or stopped at its limit. If the colors all depend on
each other, it usually finishes for ten of them with 150 paints, or eight with 3,000, but only half
the time for six with 30,000. If it stops, its answer may not be the best. A higher `--effort`
usually improves that answer, but can make it worse.

### How long it takes
On four cores with AVX-512, a design of 200 colors under 12 conditions, with a preview, takes about
0.05 s and 48 MB with 30,000 paints, or 0.09 s and 225 MB with 100,000.
[test/museum.py](test/museum.py) makes those inputs. With every pair essential, each takes about
0.6 s, and with AVX2 alone it takes about half as long again. **If few paints are near each color,
the search can take several seconds,** or over ten at a very high threshold.

## What's proved and what's only tested
A proof holds for every design and range, on every run that finishes. The proofs cover the SIMD code
and the search that really run, and not just a model of them. They end at the lists that the report
is printed from, and a distance in them is the rounded one that it prints.

### Proved
**Your colors are respected.** A locked color never changes. Every replacement has the name and the
color of one entry of the range, and is within `max_change`.

**No failure is hidden.** A pair passes only if its final colors meet the threshold under every
condition. Every other pair is listed, with the condition that brings it closest and its distance
there. Just those that are closer than as designed are listed as worse, with their true distances,
and just those of them that passed as designed are called newly failing.

**Essential pairs are safe.** None is made worse, even if the search stops at its limit. If every
pair is resolved with none essential, then every pair is resolved whichever are, at the same effort.

**The proposal is no worse than your design.** It never has more failing essential pairs, and if it
has as many, it has no more failing pairs in all. It's called the best only if no other choice does
better, in the order given above.

**Nothing is repainted in vain.** Undoing any one replacement would make an essential pair worse, or
leave more essential pairs failing, or as many of those and more pairs in all. Undoing any group of
them would make an essential pair worse, or make a passing pair fail.

**Every unresolved pair has a label** on at least one of its colors. A color that isn't bare gets
one if it's unresolved against a bare color. A bare color gets one only if it's unresolved against
another bare color that has none. Each label is some pair's only one or stands in for a bare
color's, though a different set of labels may be smaller.

**The design is what your file says,** once its text has been turned into values. That covers its
colors, limits, pairs, essential pairs and conditions. Each color is either compared with another or
listed as not checked, and never both. Once a paint has been read, its name stays with its color.

**The preview is the only file that's written,** and only after the check of what's there has
passed.

### Only tested
**How a color looks** is taken as given by the proofs. Tests compare the arithmetic of the matrices
and of Oklab with a separate version.

**Reading the files** is tested: that each valid file is accepted, that every paint is read with the
name and the color of its own row, and that names lose their direction marks. Tests compare the fast
CSV reader with the CSV library.

**The report, the preview and the exit code** are tested, including the words that say why a bare
color is listed. [test/large.py](test/large.py) checks the printed lists and the unresolved pairs'
captions against a separate model, and another test reads back every swatch of one preview.
test/museum.py checks every byte for two large designs that have no essential pair and no bare
color.

**How well the search does** is tested against the plain search in
[src/plain.tests](src/plain.tests), and an exhaustive one on up to 2,500 paints. No proof says that
it finishes, that it improves anything if it's cut short, or that a higher `--effort` searches for
longer.

**Ties and side effects** are tested: which color goes without a label where either could, that the
earlier of two paints of one color is proposed, that making a color bare changes only the labels,
and that a color in no group changes nothing else.

**Which files a preview may replace** is tested on files that are nearly previews, and by
[test/previews.py](test/previews.py) on links, pipes and redirections. The check runs before the
search and again just before the save, so it can only miss what another program writes during the
save.

**That the command doesn't panic** is only tested. Indexes, overflow and the range of a color's look
are checked as it runs.

## For programmers
The *candidates* are the design's colors and every paint within `max_change` of an unlocked one. The
search has four steps.

1. SIMD code compares each candidate with every other under all conditions. It takes candidates that
   look alike 16 at a time, and the boxes around two such groups usually show that all of their
   pairs pass or that all fail. It compares the rest pair by pair, and keeps one bit for each
   answer. That table is most of the memory, and grows about threefold when the candidates double.
2. A branch-and-bound search works from the table, helped by annealing if it doesn't soon finish. An
   essential pair that fails as designed has a limit of its own, so its candidates are measured
   against that as the search goes.
3. Any replacements that have only made room for each other are taken back.
4. If a design has essential pairs, and the search stops at its limit with any pair unresolved, it's
   run again with none essential. That answer is taken if it resolves every pair.

The proposal's claims are on `propose` in [src/plan.stet](src/plan.stet), and
[src/rules.stet](src/rules.stet) has their terms and `essentials_lose_no_solution`. Those about
worse pairs are on `worse_pairs_are_listed` in [src/verdict.stet](src/verdict.stet), and those about
labels are on `needed` in [src/labels.stet](src/labels.stet). The lemmas are in src/proofs/,
src/costs.stet and src/bounds.stet, and none of them is compiled.

The tests of the whole command are in src/main.tests and src/scenes/, and the scripts in test/ run
the built program. To check everything, run `stet prove --thorough` and then
`stet test --thorough --scripts`. [NOTES.md](NOTES.md) has the finer rules.
