#!/usr/bin/env python3
"""Runs the built program on designs that it only just resolves within its limit."""
import random

from harness import EXAMPLE_PAINTS, random_color, run, write_paints

RESOLVED = """The search stopped at its limit, so a higher --effort may do better.

Every pair then passes.
"""


def all_apart(colors, **limits):
    named = [{"name": f"c{i}", "color": color} for i, color in enumerate(colors)]
    return limits | {"colors": named, "tell_apart": [[each["name"] for each in named]]}


def resolved(design, paints):
    """Returns the report, which must end with every pair resolved."""
    exit_code, report = run(design, paints)
    assert exit_code == 0 and report.endswith(RESOLVED), (exit_code, report)
    return report


# A color in no group is listed, and changes nothing else.
rng = random.Random(48)
colors = [random_color(rng) for _ in range(18 + 3_000)]
design = all_apart(colors[:18], threshold=7)
write_paints({f"p{i}": color for i, color in enumerate(colors[18:])})
without_wall = resolved(design, "paints.csv")
design["colors"].append({"name": "Wall", "color": "#ffffff"})
assert resolved(design, "paints.csv") == without_wall.replace(
    "\n\n", "\n\n1 color is in no group, so not checked:\n  Wall\n\n", 1)

# Making every pair essential keeps the paints that resolve them all.
design = all_apart(["#640c93", "#a1983d", "#a9d9f6", "#488432", "#8503af", "#2c581f", "#b7539f",
                    "#c6a2c8", "#be7f1e", "#9ddef9"], threshold=10, max_change=30)
ordinary = resolved(design, EXAMPLE_PAINTS)
for color in design["colors"]:
    color["essential"] = True
essential = resolved(design, EXAMPLE_PAINTS)
assert essential.startswith("Checked 45 pairs (45 essential) under 8 conditions"), essential
assert essential.partition("\nReplace ")[2] == ordinary.partition("\nReplace ")[2], essential
