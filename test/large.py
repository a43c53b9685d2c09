#!/usr/bin/env python3
"""Builds workshops that are far larger, and far more repetitive, than a class would need."""
import sys
from pathlib import Path

sys.dont_write_bytecode = True
from program import build, printed_by, write_sketch
from pupil import take_course


def take_all(name, lesson_count, lines, picture=b"", part_count=0, settings="", kept=None):
    sketch, out = Path(name), Path(f"{name}-out")
    names = [f"l{n}" for n in range(lesson_count)]
    parts = "".join(f"part p{n}: Deel\n" for n in range(part_count))
    plan = "".join(f"lesson {each}: Les\n{parts}" for each in names)
    write_sketch(sketch, {"lessons.txt": f"{settings}{plan}course x: {' '.join(names)}\n",
                          "s.js": "".join(f"{line}\n" for line in lines), "picture.png": picture})
    printed_by(build(sketch, out))
    stages = take_course(out)
    assert len(stages) == lesson_count * max(part_count, 1) + 1
    finished = "".join(f"{line}\n" for line in kept or lines if "@@" not in line).encode()
    assert stages[-1] == {"s.js": finished, "picture.png": picture}


# 20,000 lines in 120 lessons, whose folders need three digits to sort.
lines = []
for n in range(2000):
    lines += [f"function f{n}() {{", "  push();", "  fill(0);", f"  // @@ add l{n % 120}",
              "  circle(x, y, 5);", "  // @@ end", "  stroke(0);", "  pop();", "}", ""]
take_all("long", 120, lines, picture=bytes(range(256)) * 1000)

# 5,000 lines in 10 lessons of 12 parts.
lines = []
for n in range(1000):
    lines += [f"function f{n}() {{", f"  // @@ add l{n % 10}.p{n // 10 % 12}", "  circle(x, y, 5);",
              "  // @@ end", "}"]
take_all("parts", 10, lines, part_count=12)

# Only a context that reaches the end of the file tells these places apart.
lines = []
for n in range(10):
    lines += ["step();"] * 500 + [f"// @@ add l{n % 2}", "step();", "// @@ end"]
take_all("same", 2, lines)

# Shortened, these deletions of 2,000 lines each look alike, but for the lines far above them.
lines = []
for n in range(10):
    lines += [f"function f{n}() {{", *["step();"] * 50, "// @@ start", "a();", "b();",
              *[f"dot({n});"] * 1996, "c();", "d();", f"// @@ remove l{n % 2}", *["step();"] * 50]
kept = [line for n in range(10) for line in [f"function f{n}() {{", *["step();"] * 100]]
take_all("shortened", 2, lines, settings="shorten: 999\n", kept=kept)
assert "… 1996 more lines …" in Path("shortened-out/01-l0/handout.html").read_bytes().decode()

# Only the end of the file tells this deletion's last lines from those far below, as the no-break
# spaces don't. The picture is valid UTF-8, and full of what looks like markers.
plain, pasted = ["step(1, 2);"] * 3000, ["\u00a0step(1,\u00a02);"] * 3000
kept = ["setup();", *plain, *plain, "c();", "d();", *pasted, "done();"]
passage = ["// @@ start", "a();", "b();", "dot(1);", "dot(2);", "c();", "d();", "// @@ remove l0"]
take_all("far", 1, kept[:3001] + passage + kept[3001:], settings="shorten: 5\n", kept=kept,
         picture=b"P5 1000 1000 255\n" + b"\0\1\n#@@|\3" * 125_000)
assert "… 2 more lines …" in Path("far-out/01-l0/handout.html").read_bytes().decode()
