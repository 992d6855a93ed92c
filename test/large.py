#!/usr/bin/env python3
"""Runs the built program on large inputs, and checks its report against the rules.

The color arithmetic here is written separately from the program's.
"""
import functools
import itertools
import math
import random
import re
from pathlib import Path
from xml.etree import ElementTree

from harness import EXAMPLE, random_color, run, write_paints

CONDITIONS = {
    f"{eye['name']} in {lamp['name']}":
        tuple(tuple(map(tuple, kind["matrix"])) for kind in (lamp, eye))
    for eye in EXAMPLE["vision"]
    for lamp in EXAMPLE["lighting"]
}
TO_CONES = [
    [0.4122214708, 0.5363325363, 0.0514459929],
    [0.2119034982, 0.6806995451, 0.1073969566],
    [0.0883024619, 0.2817188376, 0.6299787005],
]
TO_OKLAB = [
    [0.2104542553, 0.7936177850, -0.0040720468],
    [1.9779984951, -2.4285922050, 0.4505937099],
    [0.0259040371, 0.7827717662, -0.8086757660],
]


def apply(matrix, vector):
    return [sum(a * b for a, b in zip(row, vector)) for row in matrix]


@functools.cache
def look(color, matrices):
    levels = [byte / 255 for byte in bytes.fromhex(color[1:])]
    light = [x / 12.92 if x <= 0.04045 else ((x + 0.055) / 1.055) ** 2.4 for x in levels]
    for matrix in matrices:
        light = apply(matrix, light)
    cones = apply(TO_CONES, [min(max(x, 0), 1) for x in light])
    return [round(x * 10_000) for x in apply(TO_OKLAB, [x ** (1 / 3) for x in cones])]


def distance(first, second, matrices=()):
    gaps = [a - b for a, b in zip(look(first, matrices), look(second, matrices))]
    return math.isqrt(sum(gap * gap for gap in gaps)) / 100


def failures(colors, pairs, threshold):
    found = []
    for first, second in pairs:
        apart = {name: distance(colors[first], colors[second], matrices)
                 for name, matrices in CONDITIONS.items()}
        worst = min(apart, key=apart.get)
        if apart[worst] < threshold:
            found.append((first, second, f"{apart[worst]:.2f}", worst))
    return found


def worsened(designed, unresolved, threshold):
    """Returns the report's rows for the pairs that are made worse, without their padding."""
    newly, already = [], []
    for first, second, now, _ in unresolved:
        was = min(distance(designed[first], designed[second], matrices)
                  for matrices in CONDITIONS.values())
        if float(now) < was:
            row = f"{first} / {second} {was:.2f} as designed {now} as proposed"
            if was < threshold:
                already.append(f"{row} already failing")
            else:
                newly.append(f"{row} newly failing")
    return newly + already


@functools.cache
def least_distance(first, second):
    return min(distance(first, second, matrices) for matrices in CONDITIONS.values())


def spare_group(name, designed, proposed, floors):
    """Returns repainted colors that could all go back with this one, if there are any, and leave
    each pair in `floors` at least that far apart."""
    group = {name}
    while True:
        colors = proposed | {member: designed[member] for member in group}
        broken = [(a, b) for (a, b), floor in floors.items()
                  if (a in group or b in group) and least_distance(colors[a], colors[b]) < floor]
        if not broken:
            return group
        if any(colors[a] == designed[a] and colors[b] == designed[b] for a, b in broken):
            return None
        group.update(*broken)


def listed_pairs(section):
    """Returns each row's pair, distance and condition, and the pairs that are marked essential."""
    pattern = r"^  (\S+) / (\S+) +(\S+) apart  under (.+?)( {2,}essential)?$"
    rows = re.findall(pattern, section, re.M)
    return [row[:4] for row in rows], {row[:2] for row in rows if row[4]}


def with_marks(failing, essential):
    return failing, {row[:2] for row in failing} & essential


def pairs_in(groups):
    return {pair for group in groups for pair in itertools.combinations(sorted(group), 2)}


def labels_for(names, unresolved, locked, bare):
    """Returns the colors that need a label. Each has a turn to go without, bare ones first."""
    partners = {name: set() for name in names}
    for first, second, _, _ in unresolved:
        partners[first].add(second)
        partners[second].add(first)
    plain = set()
    for name in sorted(names, key=lambda n: (n not in bare, len(partners[n]), n not in locked)):
        if not partners[name] & plain and (name in bare or not partners[name] & bare):
            plain.add(name)
    return [name for name in names if name not in plain]


def bare_mark(name, unresolved, bare):
    """Returns what follows a color's name on the list of labels."""
    if name not in bare:
        return ""
    others = sorted({other for row in unresolved if name in row[:2] for other in row[:2]}
                    & bare - {name})
    return f" (bare, but so {'is' if len(others) == 1 else 'are'} {', '.join(others)})"


def check(color_count, group_size, paint_count, threshold, max_change, passing_pairs=0,
          essential_colors=0, essential_groups=0, bare_colors=0):
    """Returns the report as far as its labels."""
    rng = random.Random(color_count)
    colors = {f"c{i:03}": random_color(rng) for i in range(color_count)}
    paints = {f"p{i}": random_color(rng) for i in range(paint_count)}
    locked = set(list(colors)[::7])
    if passing_pairs:
        passing = [(a, b) for a, b in itertools.combinations(colors, 2)
                   if least_distance(colors[a], colors[b]) >= threshold]
        groups = rng.sample(passing, passing_pairs) + [rng.sample(list(colors), group_size)]
    else:
        groups = [rng.sample(list(colors), group_size) for _ in range(color_count)]
    marked = rng.sample(list(colors), essential_colors)
    bare = set(rng.sample(list(colors), bare_colors))
    essential = pairs_in(groups[:essential_groups])
    essential |= {(a, b) for a, b in pairs_in(groups) if a in marked or b in marked}
    pairs = sorted(pairs_in(groups), key=lambda pair: (pair not in essential, pair))
    design = {
        "threshold": threshold,
        "max_change": max_change,
        "colors": [{"name": name, "color": color, "locked": name in locked,
                    "essential": name in marked, "bare": name in bare}
                   for name, color in colors.items()],
        "tell_apart": groups[essential_groups:],
        "essential": groups[:essential_groups],
    }
    write_paints(paints)
    exit_code, report = run(design, "paints.csv", "--preview", "preview.svg")
    assert " \n" not in report, report
    first_line, *sections = report.split("\n\n")
    note = f" ({len(essential):,} essential)" if essential else ""
    assert first_line.startswith(f"Checked {len(pairs):,} pairs{note} under "), first_line
    ungrouped = [name for name in colors if not any(name in group for group in groups)]
    if ungrouped:
        assert sections.pop(0).splitlines()[1:] == [f"  {name}" for name in ungrouped]
    as_designed, replaced, unresolved, *made_worse, labeled = sections

    before = failures(colors, pairs, threshold)
    assert listed_pairs(as_designed) == with_marks(before, essential)

    *rows, search_note = replaced.splitlines()[1:]
    assert search_note == "The search stopped at its limit, so a higher --effort may do better."
    designed = dict(colors)
    for row in rows:
        name, old, _, new, paint, change, _ = row.split()
        assert name not in locked and old == colors[name] and new == paints[paint], row
        assert float(change) == distance(old, new) <= max_change, row
        colors[name] = new

    after = failures(colors, pairs, threshold)
    assert listed_pairs(unresolved) == with_marks(after, essential)
    assert exit_code == (4 if any(row[:2] in essential for row in after) else 1)
    assert len(after) < len(before) / 2

    floors = {(a, b): min(least_distance(designed[a], designed[b]), threshold)
              for a, b in essential}
    for (a, b), floor in floors.items():
        assert least_distance(colors[a], colors[b]) >= floor, f"{a} / {b} is made worse"

    worse = worsened(designed, after, threshold)
    assert len(made_worse) == bool(worse) == (len(essential) < len(pairs))
    if worse:
        heading, *rows = made_worse[0].splitlines()
        count = "1 pair" if len(worse) == 1 else f"{len(worse)} pairs"
        assert heading == f"The replacements make {count} worse:"
        assert [" ".join(row.split()) for row in rows] == worse
        assert len({(row.index(" as designed"), row.index(" as proposed")) for row in rows}) == 1

    captions = [text for text in ElementTree.parse("preview.svg").getroot().itertext()
                if " apart under " in text]
    notes = {(words[0], words[2]): f". It was {words[3]} as designed"
             for words in map(str.split, worse)} | dict.fromkeys(essential, ". Essential")
    assert captions == [f"{a} / {b}: {apart} apart under {condition}" + notes.get((a, b), "")
                        for a, b, apart, condition in after]

    passing = set(pairs) - {(first, second) for first, second, _, _ in after}
    floors |= dict.fromkeys(passing, threshold)
    for name in colors:
        if colors[name] != designed[name]:
            group = spare_group(name, designed, colors, floors)
            assert group is None, f"{sorted(group)} are repainted for nothing"

    marked_labels = re.findall(r"^  (c\d+)(.*)$", labeled, re.M)
    labels = [name for name, _ in marked_labels]
    assert all(first in labels or second in labels for first, second, _, _ in after)
    assert labels == labels_for(colors, after, locked, bare)
    assert labeled.splitlines()[1:] == [f"  {n}{bare_mark(n, after, bare)}" for n in labels]
    picture = Path("preview.svg").read_text()
    caption = r"\. (c\d+): [^<]*\. Needs a pattern or a label([^<]*)<"
    assert re.findall(caption, picture) == marked_labels
    return report.removesuffix(labeled)


# A whole museum's signs, and several makers' ranges together.
museum = check(color_count=200, group_size=4, paint_count=30_000, threshold=10, max_change=15)

# Making half of its colors bare moves only the labels.
assert museum == check(color_count=200, group_size=4, paint_count=30_000, threshold=10,
                       max_change=15, bare_colors=100)

# One crowded map, on which every color must differ from every other.
check(color_count=24, group_size=24, paint_count=3_000, threshold=6, max_change=10)

# A museum whose many pairs pass, but for those of one new map. Making room for that map tempts the
# search to shuffle colors that were fine.
check(color_count=130, group_size=12, paint_count=3_000, threshold=10, max_change=30,
      passing_pairs=3_000)

# The whole museum again, with some of its pairs essential and then with all of them.
check(color_count=200, group_size=4, paint_count=30_000, threshold=10, max_change=15,
      essential_colors=20, essential_groups=20)
check(color_count=200, group_size=4, paint_count=30_000, threshold=10, max_change=15,
      essential_groups=200)

# Every two of its colors are an essential pair, and then some are bare too.
crowded = check(color_count=200, group_size=200, paint_count=30_000, threshold=2, max_change=10,
                essential_colors=200)
assert crowded == check(color_count=200, group_size=200, paint_count=30_000, threshold=2,
                        max_change=10, essential_colors=200, bare_colors=60)
