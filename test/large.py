#!/usr/bin/env python3
"""Builds workshops that are far larger, and far more repetitive, than a class would need."""
import os
import subprocess
import sys
from pathlib import Path

sys.dont_write_bytecode = True
from pupil import take_course


def build(name, lesson_count, lines, picture=b"", part_count=0):
    sketch, out = Path(name), Path(f"{name}-out")
    sketch.mkdir()
    names = [f"l{n}" for n in range(lesson_count)]
    parts = "".join(f"part p{n}: Deel\n" for n in range(part_count))
    plan = "".join(f"lesson {each}: Les\n{parts}" for each in names)
    (sketch / "lessons.txt").write_text(f"{plan}course x: {' '.join(names)}\n")
    (sketch / "s.js").write_text("".join(f"{line}\n" for line in lines))
    (sketch / "picture.png").write_bytes(picture)
    subprocess.run([os.environ["PROGRAM"], "build", sketch, "x", out],
                   check=True, timeout=120, stdout=subprocess.DEVNULL)
    stages = take_course(out)
    assert len(stages) == lesson_count * max(part_count, 1) + 1
    finished = "".join(f"{line}\n" for line in lines if "@@" not in line).encode()
    assert stages[-1] == {"s.js": finished, "picture.png": picture}


# 20,000 lines in 120 lessons, whose folders need three digits to sort.
lines = []
for n in range(2000):
    lines += [f"function f{n}() {{", "  push();", "  fill(0);", f"  // @@ add l{n % 120}",
              "  circle(x, y, 5);", "  // @@ end", "  stroke(0);", "  pop();", "}", ""]
build("long", 120, lines, picture=bytes(range(256)) * 1000)

# 5,000 lines in 10 lessons of 12 parts.
lines = []
for n in range(1000):
    lines += [f"function f{n}() {{", f"  // @@ add l{n % 10}.p{n // 10 % 12}", "  circle(x, y, 5);",
              "  // @@ end", "}"]
build("parts", 10, lines, part_count=12)

# Only a context that reaches the end of the file tells these places apart.
lines = []
for n in range(10):
    lines += ["step();"] * 500 + [f"// @@ add l{n % 2}", "step();", "// @@ end"]
build("same", 2, lines)
