#!/usr/bin/env python3
"""Compares the built program with a plain model, on random workshops full of repeated lines."""
import os
import random
import subprocess
import sys
from pathlib import Path

sys.dont_write_bytecode = True
from pupil import take_course

LESSONS = ["a", "b", "c", "d", "ë"]
LINES = ["x();", "  x();", "\tx(); ", "y();", "}", "}", "", " ", "<b>&amp;'\"</pre>", "één 🌷"]


def random_items(rng, depth):
    """Lines and passages. A passage is (first lesson or None, changes, versions, last or None)."""
    items = []
    for _ in range(rng.randrange(5 if depth else 14)):
        if depth < 3 and rng.random() < 0.3:
            first, last, *changes = rng.sample(LESSONS, rng.randint(2, 4))
            versions = [random_items(rng, depth + 1) for _ in range(len(changes) + 1)]
            items.append((rng.choice([first, first, None]), changes, versions,
                          rng.choice([last, None, None])))
        else:
            items.append(rng.choice(LINES))
    return items


def annotated(items):
    for item in items:
        if isinstance(item, str):
            yield item
            continue
        first, changes, versions, last = item
        markers = [f"add {first}" if first else "start"] + [f"change {name}" for name in changes]
        for marker, version in zip(markers, versions):
            yield f"// @@ {marker}"
            yield from annotated(version)
        yield f"// @@ remove {last}" if last else "// @@ end"


def shown(items, taught):
    for item in items:
        if isinstance(item, str):
            yield item
            continue
        first, changes, versions, last = item
        if (first is None or first in taught) and last not in taught:
            latest = max([0] + [i + 1 for i, name in enumerate(changes) if name in taught])
            yield from shown(versions[latest], taught)


def expected_files(files, taught, newline):
    found = {}
    for name, items in files.items():
        lines = list(shown(items, taught))
        if "".join(lines).strip() or all(isinstance(item, str) for item in items):
            found[name] = "".join(line + newline for line in lines).encode()
    return found


built = 0
for seed in range(300):
    rng = random.Random(seed)
    needs = {name: [need for need in LESSONS[:i] if rng.random() < 0.1]
             for i, name in enumerate(LESSONS)}
    course = rng.sample(LESSONS, rng.randint(1, len(LESSONS)))
    files = {name: random_items(rng, 0) for name in ["s.js", "lib/t & u.js"]}
    newline = rng.choice(["\n", "\r\n"])

    sketch, out = Path(f"sketch-{seed}"), Path(f"out-{seed}")
    (sketch / "lib").mkdir(parents=True)
    plan = [f"lesson {name}: Les\nneeds: {', '.join(needs[name])}\n" for name in LESSONS]
    (sketch / "lessons.txt").write_bytes(f"{''.join(plan)}course x: {' '.join(course)}\n".encode())
    for name, items in files.items():
        (sketch / name).write_bytes("".join(line + newline for line in annotated(items)).encode())

    run = subprocess.run([os.environ["PROGRAM"], "build", sketch, "x", out], capture_output=True)
    if any(need not in course[:i] for i, name in enumerate(course) for need in needs[name]):
        assert run.returncode == 1 and b"needs" in run.stderr and not out.exists(), (seed, run)
        continue

    assert run.returncode == 0, (seed, run)
    expected = [expected_files(files, course[:n], newline) for n in range(len(course) + 1)]
    assert take_course(out, newline) == expected, seed
    built += 1

assert 100 < built < 300, built
