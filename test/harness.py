"""What the scripts share: the example, writing inputs, and running the built program, $PROGRAM."""
import json
import os
import subprocess
import time
from pathlib import Path

PROGRAM = os.environ["PROGRAM"]
TESTS = Path(__file__).resolve().parent
EXAMPLE_DESIGN = TESTS.parent / "example/map.json"
EXAMPLE_PAINTS = TESTS.parent / "example/paints.csv"
EXAMPLE = json.loads(EXAMPLE_DESIGN.read_text())


def random_color(rng):
    return f"#{rng.getrandbits(24):06x}"


def write_paints(paints):
    """Writes paints.csv, from a dictionary of names and colors."""
    rows = [f"{name},{color}\n" for name, color in paints.items()]
    Path("paints.csv").write_text("name,color\n" + "".join(rows))


def run(fields, *arguments):
    """Runs the example's design with these fields replaced, and returns the exit code and the
    report. There must be no error."""
    design = EXAMPLE | fields
    Path("design.json").write_text(json.dumps(design))
    started = time.monotonic()
    ran = subprocess.run([PROGRAM, "design.json", *arguments], capture_output=True)
    print(f"{len(design['colors'])} colors: {time.monotonic() - started:.3f} s")
    assert ran.stderr == b"", ran
    return ran.returncode, ran.stdout.decode()
