#!/usr/bin/env python3
"""Runs the built program on large inputs, and checks its report against the rules in model.py."""
import itertools
import random
import re
from dataclasses import dataclass, replace
from pathlib import Path
from xml.etree import ElementTree

import model
from harness import random_color, run, write_paints


@dataclass(frozen=True)
class Recipe:
    """How to draw a design and a range."""
    color_count: int
    group_size: int
    paint_count: int
    threshold: int
    max_change: int
    passing_pairs: int = 0  # If there are any, these and one group are the only groups.
    essential_colors: int = 0
    essential_groups: int = 0
    bare_colors: int = 0


def pairs_in(groups):
    return {pair for group in groups for pair in itertools.combinations(sorted(group), 2)}


def draw_groups(rng, recipe, colors):
    names = list(colors)
    if not recipe.passing_pairs:
        return [rng.sample(names, recipe.group_size) for _ in names]
    passing = [(a, b) for a, b in itertools.combinations(names, 2)
               if model.least_distance(colors[a], colors[b]) >= recipe.threshold]
    return rng.sample(passing, recipe.passing_pairs) + [rng.sample(names, recipe.group_size)]


class Exhibit:
    """A design and a range that are drawn by a recipe. `fields` is what the program is given."""

    def __init__(self, recipe):
        rng = random.Random(recipe.color_count)
        self.threshold, self.max_change = recipe.threshold, recipe.max_change
        self.colors = {f"c{i:03}": random_color(rng) for i in range(recipe.color_count)}
        self.paints = {f"p{i}": random_color(rng) for i in range(recipe.paint_count)}
        names = list(self.colors)
        self.locked = set(names[::7])
        self.groups = draw_groups(rng, recipe, self.colors)
        essential_colors = set(rng.sample(names, recipe.essential_colors))
        self.bare = set(rng.sample(names, recipe.bare_colors))

        pairs = pairs_in(self.groups)
        self.essential = pairs_in(self.groups[:recipe.essential_groups])
        self.essential |= {pair for pair in pairs if essential_colors.intersection(pair)}
        self.pairs = sorted(pairs, key=lambda pair: (pair not in self.essential, pair))
        self.fields = {
            "threshold": self.threshold,
            "max_change": self.max_change,
            "colors": [{"name": name, "color": color, "locked": name in self.locked,
                        "essential": name in essential_colors, "bare": name in self.bare}
                       for name, color in self.colors.items()],
            "tell_apart": self.groups[recipe.essential_groups:],
            "essential": self.groups[:recipe.essential_groups],
        }


def check_heading(exhibit, first_line, unchecked):
    """`unchecked` has the section on colors in no group, if there is one."""
    note = f" ({len(exhibit.essential):,} essential)" if exhibit.essential else ""
    assert first_line.startswith(f"Checked {len(exhibit.pairs):,} pairs{note} under "), first_line
    rows = [f"  {name}" for name in exhibit.colors
            if not any(name in group for group in exhibit.groups)]
    assert [section.splitlines()[1:] for section in unchecked] == ([rows] if rows else [])


def check_failures(exhibit, section, colors):
    """Returns the pairs that fail in these colors, which must be just those in the section."""
    failing = model.failures(colors, exhibit.pairs, exhibit.threshold)
    pattern = r"^  (\S+) / (\S+) +(\S+) apart  under (.+?)( {2,}essential)?$"
    rows = re.findall(pattern, section, re.M)
    assert [row[:4] for row in rows] == failing
    assert {row[:2] for row in rows if row[4]} == {row[:2] for row in failing} & exhibit.essential
    return failing


def check_replacements(exhibit, section):
    """Returns the colors as proposed."""
    *rows, search_note = section.splitlines()[1:]
    assert search_note == "The search stopped at its limit, so a higher --effort may do better."
    colors = dict(exhibit.colors)
    for row in rows:
        name, old, _, new, paint, change, _ = row.split()
        assert name not in exhibit.locked, row
        assert old == colors[name] and new == exhibit.paints[paint], row
        assert float(change) == model.distance(old, new) <= exhibit.max_change, row
        colors[name] = new
    return colors


def essential_floors(exhibit):
    """Returns the least distance at which each essential pair may end."""
    designed = exhibit.colors
    return {(a, b): min(model.least_distance(designed[a], designed[b]), exhibit.threshold)
            for a, b in exhibit.essential}


def check_no_harm(exhibit, proposed):
    for (a, b), floor in essential_floors(exhibit).items():
        assert model.least_distance(proposed[a], proposed[b]) >= floor, f"{a} / {b} is made worse"


def check_none_in_vain(exhibit, proposed, unresolved):
    passing = set(exhibit.pairs) - {row[:2] for row in unresolved}
    floors = essential_floors(exhibit) | dict.fromkeys(passing, exhibit.threshold)
    for name, color in proposed.items():
        if color != exhibit.colors[name]:
            group = model.spare_group(name, exhibit.colors, proposed, floors)
            assert group is None, f"{sorted(group)} are repainted for nothing"


def check_worse(exhibit, sections, worse):
    """`sections` has the one on pairs that are made worse, if there is one."""
    assert len(sections) == bool(worse) == (len(exhibit.essential) < len(exhibit.pairs))
    if worse:
        heading, *rows = sections[0].splitlines()
        count = "1 pair" if len(worse) == 1 else f"{len(worse)} pairs"
        assert heading == f"The replacements make {count} worse:"
        assert [" ".join(row.split()) for row in rows] == worse
        assert len({(row.index(" as designed"), row.index(" as proposed")) for row in rows}) == 1


def check_captions(exhibit, picture, unresolved, worse):
    captions = [text for text in ElementTree.fromstring(picture).itertext()
                if " apart under " in text]
    notes = {(words[0], words[2]): f". It was {words[3]} as designed"
             for words in map(str.split, worse)} | dict.fromkeys(exhibit.essential, ". Essential")
    assert captions == [f"{a} / {b}: {apart} apart under {condition}" + notes.get((a, b), "")
                        for a, b, apart, condition in unresolved]


def check_labels(exhibit, section, picture, unresolved):
    rows = re.findall(r"^  (c\d+)(.*)$", section, re.M)
    labels = [name for name, _ in rows]
    assert all(first in labels or second in labels for first, second, _, _ in unresolved)
    assert labels == model.labels_for(exhibit.colors, unresolved, exhibit.locked, exhibit.bare)
    assert section.splitlines()[1:] == [
        f"  {name}{model.bare_reason(name, unresolved, exhibit.bare)}" for name in labels]
    assert re.findall(r"\. (c\d+): [^<]*\. Needs a pattern or a label([^<]*)<", picture) == rows


def check(recipe):
    """Returns the report as far as its labels."""
    exhibit = Exhibit(recipe)
    write_paints(exhibit.paints)
    exit_code, report = run(exhibit.fields, "paints.csv", "--preview", "preview.svg")
    picture = Path("preview.svg").read_text()
    assert " \n" not in report, report

    first_line, *sections = report.split("\n\n")
    unchecked = [sections.pop(0)] if " in no group, " in sections[0] else []
    as_designed, replaced, left, *made_worse, labeled = sections
    check_heading(exhibit, first_line, unchecked)
    failing = check_failures(exhibit, as_designed, exhibit.colors)
    proposed = check_replacements(exhibit, replaced)
    unresolved = check_failures(exhibit, left, proposed)
    assert exit_code == (4 if any(row[:2] in exhibit.essential for row in unresolved) else 1)
    assert len(unresolved) < len(failing) / 2

    check_no_harm(exhibit, proposed)
    check_none_in_vain(exhibit, proposed, unresolved)
    worse = model.worsened(exhibit.colors, unresolved, exhibit.threshold)
    check_worse(exhibit, made_worse, worse)
    check_captions(exhibit, picture, unresolved, worse)
    check_labels(exhibit, labeled, picture, unresolved)
    return report.removesuffix(labeled)


# A whole museum's signs, and several makers' ranges together.
museum = Recipe(color_count=200, group_size=4, paint_count=30_000, threshold=10, max_change=15)

# Making half of its colors bare moves only the labels.
assert check(museum) == check(replace(museum, bare_colors=100))

# One crowded map, on which every color must differ from every other.
check(Recipe(color_count=24, group_size=24, paint_count=3_000, threshold=6, max_change=10))

# A museum whose many pairs pass, but for those of one new map. Making room for that map tempts the
# search to shuffle colors that were fine.
check(Recipe(color_count=130, group_size=12, paint_count=3_000, threshold=10, max_change=30,
             passing_pairs=3_000))

# The whole museum again, with some of its pairs essential and then with all of them.
check(replace(museum, essential_colors=20, essential_groups=20))
check(replace(museum, essential_groups=200))

# Every two of its colors are an essential pair, and then some are bare too.
crowded = replace(museum, group_size=200, threshold=2, max_change=10, essential_colors=200)
assert check(crowded) == check(replace(crowded, bare_colors=60))
