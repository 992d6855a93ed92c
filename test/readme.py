#!/usr/bin/env python3
"""Checks that the example in README.md runs as it's shown there."""
import re
import subprocess
from pathlib import Path

from harness import EXAMPLE_PAINTS, PROGRAM, TESTS

readme = (TESTS.parent / "README.md").read_text()
shown = dict(re.findall(r"^```(\w+)\n(.*?)^```$", readme, re.M | re.S))
Path("example").symlink_to(TESTS.parent / "example")
assert shown["json"] == Path("example/signs.json").read_text()
assert set(shown["csv"].splitlines()) <= set(EXAMPLE_PAINTS.read_text().splitlines())

_, *arguments = shown["sh"].splitlines()[-1].split()
ran = subprocess.run([PROGRAM, *arguments], capture_output=True, text=True)
assert (ran.returncode, ran.stdout, ran.stderr) == (1, shown["text"], ""), ran
assert Path("map.svg").exists()
