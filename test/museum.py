#!/usr/bin/env python3
"""Runs the built program, $PROGRAM, on a whole museum's design, and checks every byte it writes.

The proposals in the digests are those of the search in src/plain.tests.
"""
import hashlib
import json
import os
import random
import subprocess
import time
from pathlib import Path

EXAMPLE = json.loads((Path(__file__).parent.parent / "example/map.json").read_text())
COOL_LIGHT = {"name": "cool light", "matrix": [[0.8, 0, 0], [0, 0.88, 0], [0, 0, 0.95]]}


def write_inputs(paint_count):
    rng = random.Random(1)
    names = [f"Route {i}" for i in range(200)]
    Path("design.json").write_text(json.dumps({
        "threshold": 8,
        "max_change": 10,
        "colors": [{"name": name, "color": f"#{rng.getrandbits(24):06x}", "locked": i % 7 == 0}
                   for i, name in enumerate(names)],
        "tell_apart": [rng.sample(names, 8) for _ in range(50)],
        "vision": EXAMPLE["vision"],
        "lighting": EXAMPLE["lighting"] + [COOL_LIGHT],
    }))
    rows = [f"Maker {i % 5} Shade {i},#{rng.getrandbits(24):06x}\n" for i in range(paint_count)]
    Path("paints.csv").write_text("name,color\n" + "".join(rows))


def check(paint_count, expected_digest):
    write_inputs(paint_count)
    started = time.monotonic()
    command = [os.environ["PROGRAM"], "design.json", "paints.csv", "--preview", "preview.svg"]
    run = subprocess.run(command, capture_output=True)
    print(f"{paint_count} paints: {time.monotonic() - started:.3f} s")
    assert (run.returncode, run.stderr) == (1, b""), run
    digest = hashlib.sha256(run.stdout + Path("preview.svg").read_bytes()).hexdigest()[:16]
    assert digest == expected_digest, digest


check(30_000, "62c60f9f0199811f")
check(100_000, "ac855e82b4f66fcf")
