#!/usr/bin/env python3
"""Runs the built program on a whole museum's design, and checks every byte that it writes.

The proposals in the digests are those of the search in src/plain.tests.
"""
import hashlib
import random
from pathlib import Path

from harness import EXAMPLE, random_color, run, write_paints

COOL_LIGHT = {"name": "cool light", "matrix": [[0.8, 0, 0], [0, 0.88, 0], [0, 0, 0.95]]}


def check(paint_count, expected_digest):
    rng = random.Random(1)
    names = [f"Route {i}" for i in range(200)]
    design = {
        "threshold": 8,
        "max_change": 10,
        "colors": [{"name": name, "color": random_color(rng), "locked": i % 7 == 0}
                   for i, name in enumerate(names)],
        "tell_apart": [rng.sample(names, 8) for _ in range(50)],
        "lighting": EXAMPLE["lighting"] + [COOL_LIGHT],
    }
    write_paints({f"Maker {i % 5} Shade {i}": random_color(rng) for i in range(paint_count)})
    exit_code, report = run(design, "paints.csv", "--preview", "preview.svg")
    assert exit_code == 1, exit_code
    digest = hashlib.sha256(report.encode() + Path("preview.svg").read_bytes()).hexdigest()[:16]
    assert digest == expected_digest, digest


check(30_000, "62c60f9f0199811f")
check(100_000, "ac855e82b4f66fcf")
