#!/usr/bin/env python3
"""Runs the built program, $PROGRAM, on designs that it only just resolves within its limit."""
import json
import os
import random
import subprocess
from pathlib import Path

EXAMPLE = Path(__file__).resolve().parent.parent / "example"
MAP = json.loads((EXAMPLE / "map.json").read_text())
RESOLVED = """The search stopped at its limit, so a higher --effort may do better.

Every pair then passes.
"""


def all_apart(colors, **limits):
    named = [{"name": f"c{i}", "color": color} for i, color in enumerate(colors)]
    return MAP | limits | {"colors": named, "tell_apart": [[each["name"] for each in named]]}


def resolved(design, paints):
    """Returns the report, which must end with every pair resolved."""
    Path("design.json").write_text(json.dumps(design))
    run = subprocess.run([os.environ["PROGRAM"], "design.json", paints], capture_output=True,
                         text=True)
    assert (run.returncode, run.stderr) == (0, "") and run.stdout.endswith(RESOLVED), run
    return run.stdout


# A color in no group is listed, and changes nothing else.
rng = random.Random(48)
colors = [f"#{rng.getrandbits(24):06x}" for _ in range(18 + 3_000)]
design = all_apart(colors[:18], threshold=7)
Path("paints.csv").write_text(
    "name,color\n" + "".join(f"p{i},{color}\n" for i, color in enumerate(colors[18:])))
without_wall = resolved(design, "paints.csv")
design["colors"].append({"name": "Wall", "color": "#ffffff"})
assert resolved(design, "paints.csv") == without_wall.replace(
    "\n\n", "\n\n1 color is in no group, so not checked:\n  Wall\n\n", 1)

# Making every pair essential keeps the paints that resolve them all.
design = all_apart(["#640c93", "#a1983d", "#a9d9f6", "#488432", "#8503af", "#2c581f", "#b7539f",
                    "#c6a2c8", "#be7f1e", "#9ddef9"], threshold=10, max_change=30)
unmarked = resolved(design, EXAMPLE / "paints.csv")
for color in design["colors"]:
    color["essential"] = True
marked = resolved(design, EXAMPLE / "paints.csv")
assert marked.startswith("Checked 45 pairs (45 essential) under 8 conditions"), marked
assert marked.partition("\nReplace ")[2] == unmarked.partition("\nReplace ")[2], marked
