#!/usr/bin/env python3
"""Builds both of the example's courses, takes them as a pupil, and compares one with README.md."""
import sys
from pathlib import Path
from textwrap import indent

sys.dont_write_bytecode = True
from program import build, printed_by
from pupil import Handout, read_folder, take_course

project = Path(__file__).resolve().parent.parent
sketch = project / "examples" / "bloementuin"


def stages_of(course):
    printed_by(build(sketch, "out", course))
    return take_course(Path("out"))


# The long course ends with the program that the teacher runs, less her markers.
finished = {
    name: b"".join(line for line in data.splitlines(True) if b"@@" not in line)
    for name, data in read_folder(sketch).items() if name != "lessons.txt"
}
long = stages_of("lang")
assert len(long) == 8 and long[-1] == finished

short = stages_of("kort")
assert len(short) == 5
assert ["bloem.js" in files for files in short] == [False, False, True, True, True]
assert not any(b"fill" in data for files in short for data in files.values())
assert not any(b"random" in data or b"toeval" in data for data in read_folder(Path("out")).values())

# README.md shows what this build prints, and one of its steps.
readme = (project / "README.md").read_bytes().decode()
assert indent(printed_by(build(sketch, "kort", "kort")), "    ") in readme
for rows in Handout(Path("kort/02-bloem/handout.html")).steps[1]["listings"]:
    assert "".join(f"    {number} {'+' if tag == 'ins' else ' '} {text}\n"
                   for tag, number, text in rows) in readme
