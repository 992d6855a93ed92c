#!/usr/bin/env python3
"""Aims the preview of the built program at real files, links, pipes and streams."""
import itertools
import os
import subprocess
import tempfile
import time
from pathlib import Path

from harness import EXAMPLE_DESIGN, PROGRAM, TESTS

COMMAND = [PROGRAM, EXAMPLE_DESIGN, "--preview"]

# Only a development build says this, which is the build that a plain `stet test --scripts` runs.
HARD_LINK_NOTE = (b"A saved file had other names (hard links), which still have the old contents."
                  b" (said once an hour)\n")


def run(target, stdout=subprocess.PIPE, stderr=subprocess.PIPE):
    ran = subprocess.run([*COMMAND, target], stdout=stdout, stderr=stderr, timeout=60)
    return ran.returncode, ran.stdout or b"", (ran.stderr or b"").replace(HARD_LINK_NOTE, b"")


def refusal(target):
    return 2, b"", f"exhibit-colors: --preview would overwrite {target}\n".encode()


def new_file(contents):
    """Returns a file in a folder of its own, and every other way to name it."""
    folder = Path(tempfile.mkdtemp(dir="."))
    file = folder / "file"
    file.write_bytes(contents)
    (folder / "link").symlink_to("file")
    (folder / "chain").symlink_to(folder.resolve() / "link")
    (folder / "here").symlink_to(".")
    os.link(file, folder / "hard")
    return file, [file, file.resolve(), folder / "link", folder / "chain", folder / "here/file",
                  folder / "hard"]


_, REPORT, _ = run("first.svg")
PICTURE = Path("first.svg").read_bytes()
EARLIER = PICTURE.replace(b"Oceans", b"Rivers")
PRECIOUS = [b"name,color\nGray,#969696\n", b"\n", b"\0" * 100, b"<svg >\n<title>Map</title>\n"]

# Whatever it's called, a file is replaced just if it's empty or a preview, and isn't the report's.
for contents, way, has_report in itertools.product([b"", EARLIER, *PRECIOUS], range(6), [0, 1]):
    file, names = new_file(contents)
    target = names[way]
    with file.open("ab") as appended:
        result = run(target, stdout=appended if has_report else subprocess.PIPE)
    if has_report or contents in PRECIOUS:
        assert result == refusal(target), (target, result)
        assert target.read_bytes() == file.read_bytes() == contents, target
    else:
        assert result == (1, REPORT, b"") and target.read_bytes() == PICTURE, (target, result)

# A stream gets the preview after whatever it has, even if it's redirected to a file.
Path("to-stdout").symlink_to("/dev/stdout")
for target in ["/dev/stdout", "/dev/fd/1", "to-stdout"]:
    assert run(target) == (1, PICTURE + REPORT, b""), target
    for contents in [b"", *PRECIOUS]:
        file, _ = new_file(contents)
        with file.open("ab") as appended:
            assert run(target, stdout=appended) == (1, b"", b""), target
        assert file.read_bytes() == contents + PICTURE + REPORT, target

file, _ = new_file(b"a log\n")
with file.open("ab") as appended:
    assert run("/dev/stderr", stderr=appended) == (1, REPORT, b"")
assert file.read_bytes() == b"a log\n" + PICTURE
assert run("/dev/null", stdout=subprocess.DEVNULL) == (1, b"", b"")

# But no stream gets it if that's where the design came from.
design = EXAMPLE_DESIGN.read_bytes()
file, _ = new_file(design)
with file.open("r+b") as both_ways:
    stream = f"/dev/fd/{both_ways.fileno()}"
    ran = subprocess.run([PROGRAM, stream, "--preview", stream], capture_output=True,
                         pass_fds=[both_ways.fileno()], timeout=60)
assert (ran.returncode, ran.stdout, ran.stderr) == refusal(stream), ran
assert file.read_bytes() == design

os.mkfifo("pipe")
reader = subprocess.Popen(["timeout", "60", "cat", "pipe"], stdout=subprocess.PIPE)
assert run("pipe") == (1, REPORT, b"") and reader.communicate()[0] == PICTURE

# Runs that share a preview all succeed, and leave it whole.
runs = [subprocess.Popen([*COMMAND, "shared.svg"], stdout=subprocess.DEVNULL) for _ in range(8)]
assert [each.wait() for each in runs] == [1] * 8 and Path("shared.svg").read_bytes() == PICTURE

# A file that's made during a search is left alone too. This search takes about a second.
search = subprocess.Popen(
    [PROGRAM, TESTS / "inputs/levels.json", TESTS / "inputs/grays.csv",
     "--effort", "1000", "--preview", "late.svg"],
    stdout=subprocess.PIPE, stderr=subprocess.PIPE)
time.sleep(0.1)
with open("late.svg", "xb") as late:
    late.write(PRECIOUS[0])
printed = search.communicate()
assert (search.returncode, *printed) == refusal("late.svg"), printed
assert Path("late.svg").read_bytes() == PRECIOUS[0]
