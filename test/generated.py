#!/usr/bin/env python3
"""Compares the built program with a plain model, on random workshops full of repeated lines."""
import os
import random
import re
import subprocess
import sys
from collections import Counter
from pathlib import Path

sys.dont_write_bytecode = True
from pupil import take_course

LESSONS = ["a", "b", "c", "d", "ë"]
LINES = ["x();", "  x();", "\tx(); ", "y();", "}", "}", "", " ", "<b>&amp;'\"</pre>", "één 🌷",
         "// note", "@@count = 1", "a | b", "/* c */", "// ───"]
COMMENTS = [("//", ""), ("#", ""), ("--", ""), (";", ""), ("%", ""), ("/*", "*/"), ("<!--", "-->")]
ENCODINGS = ["utf-16-le", "utf-16-be", "utf-32-le", "utf-32-be"]
BOM = "\ufeff"


def random_items(rng, depth):
    """Lines and passages. A passage is (first lesson or None, changes, versions, last or None)."""
    items = []
    for _ in range(rng.randrange(5 if depth else 14)):
        if depth < 3 and rng.random() < 0.3:
            first, last, *changes = rng.sample(LESSONS, rng.randint(2, 4))
            versions = [random_items(rng, depth + 1) for _ in range(len(changes) + 1)]
            items.append((rng.choice([first, first, None]), changes, versions,
                          rng.choice([last, None, None])))
        else:
            items.append(rng.choice(LINES))
    return items


def comment(rng, words):
    opener, closer = rng.choice(COMMENTS)
    gaps = rng.choices(["", " ", " ", "\t "], k=3)
    return f"{opener}{gaps[0]}@@{gaps[1]}{words}{gaps[2]}{closer}"


def annotated(rng, items):
    """Each line as the teacher writes it, and whether it has a marker."""
    for item in items:
        if not isinstance(item, str):
            first, changes, versions, last = item
            markers = [f"add {first}" if first else "start"] + [f"change {x}" for x in changes]
            for marker, version in zip(markers, versions):
                yield rng.choice(["", "  ", "\t"]) + comment(rng, marker), True
                yield from annotated(rng, version)
            yield comment(rng, f"remove {last}" if last else "end"), True
        elif item == item.rstrip() and rng.random() < 0.15:
            indent = rng.randint(0, len(item) - len(item.lstrip()))
            yield item[:indent] + comment(rng, f"| {item[indent:]}"), True
        else:
            yield item, False


class File:
    """A random file, as one of many editors might save it."""

    def __init__(self, rng):
        self.items = random_items(rng, 0)
        lines = list(annotated(rng, self.items))
        self.lines = [line for line, _ in lines]
        self.markers = [at for at, (_, has_marker) in enumerate(lines) if has_marker]
        self.bom = rng.choice(["", "", BOM])
        endings = rng.choice([["\n"], ["\r\n"], ["\r"], ["\n", "\r\n"]])
        self.endings = rng.choices(endings, k=len(lines))
        if lines and self.lines[-1] and rng.random() < 0.3:
            self.endings[-1] = ""

    def saved(self, encoding="utf-8"):
        return (self.bom + "".join(map(str.__add__, self.lines, self.endings))).encode(encoding)

    def expected(self, taught):
        """What a pupil gets after these lessons, or None."""
        if not self.markers:
            return self.saved()
        lines = list(shown(self.items, taught))
        newline = "\r\n" if "\r\n" in self.endings else "\n"
        if "".join(lines).strip():
            return (self.bom + "".join(line + newline for line in lines)).encode()


def shown(items, taught):
    for item in items:
        if isinstance(item, str):
            yield item
            continue
        first, changes, versions, last = item
        if (first is None or first in taught) and last not in taught:
            latest = max([0] + [i + 1 for i, name in enumerate(changes) if name in taught])
            yield from shown(versions[latest], taught)


def markers_of(items):
    """Each line as `annotated` gives them: for an add or a change, its lesson, the lesson that adds
    its passage, and the lessons lower down in that passage. For any other line, None."""
    for item in items:
        if not isinstance(item, str):
            first, changes, versions, last = item
            lessons = [first, *changes, last]
            for at, version in enumerate(versions):
                yield lessons[at] and (lessons[at], first, lessons[at + 1:])
                yield from markers_of(version)
        yield None


def expected_warnings(files, course):
    for name, file in sorted(files.items()):
        for at, marker in enumerate(markers_of(file.items)):
            if marker and marker[0] in course:
                lesson, first, lower = marker
                earlier = [other for other in course[:course.index(lesson)] if other in lower]
                start = f"  warning: {name}:{at + 1}: the version for `{lesson}` is never shown, as"
                if first and first not in course:
                    yield f"{start} the course skips `{first}`"
                elif earlier:
                    yield f"{start} `{earlier[0]}` is taught first"


def expected_files(files, taught):
    found = {name: file.expected(taught) for name, file in files.items()}
    return {name: data for name, data in found.items() if data is not None}


def spoiled(rng, file):
    """The file with one slip, and what the refusal has to say after its name."""
    at = rng.choice(file.markers)
    line = file.lines[at]
    slips = [
        f"y {line}",
        re.sub(r"^.*?@@\s*", rng.choice(["' @@ ", "/// @@ ", "@@ ", "// @@@ "]), line),
        re.sub(r"@@\s*", "@@ x", line, count=1),
        re.sub(r"^.*?@@", "<!-- @@", line.removesuffix("-->")),
    ]
    if rng.random() < 0.3:
        return file.saved(rng.choice(ENCODINGS)), ": a file with markers has to be saved as UTF-8"
    file.lines[at] = rng.choice(slips)
    return file.saved(), f":{at + 1}: "


def build(sketch, out):
    return subprocess.run([os.environ["PROGRAM"], "build", sketch, "x", out], capture_output=True)


seen = Counter()
for seed in range(400):
    rng = random.Random(seed)
    needs = {name: [need for need in LESSONS[:i] if rng.random() < 0.1]
             for i, name in enumerate(LESSONS)}
    course = rng.sample(LESSONS, rng.randint(1, len(LESSONS)))
    files = {name: File(rng) for name in ["s.js", "lib/t & u.js"]}

    sketch, out = Path(f"sketch-{seed}"), Path(f"out-{seed}")
    (sketch / "lib").mkdir(parents=True)
    plan = [f"language: {rng.choice(['en', 'nl'])}\n"]
    plan += [f"lesson {name}: Les {name}\nneeds: {', '.join(needs[name])}\n" for name in LESSONS]
    (sketch / "lessons.txt").write_bytes(f"{''.join(plan)}course x: {' '.join(course)}\n".encode())
    for name, file in files.items():
        (sketch / name).write_bytes(file.saved())

    run = build(sketch, out)
    if any(need not in course[:i] for i, name in enumerate(course) for need in needs[name]):
        assert run.returncode == 1 and b"needs" in run.stderr and not out.exists(), (seed, run)
        seen["refused course"] += 1
        continue

    assert run.returncode == 0, (seed, run)
    expected = [expected_files(files, course[:n]) for n in range(len(course) + 1)]
    assert take_course(out) == expected, seed
    folders = [f"{n + 1:02}-{name}" for n, name in enumerate(course)]
    assert sorted(os.listdir(out)) == [".unfold"] + folders, seed
    for folder, name in zip(folders, course):
        assert f"<h1>Les {name}</h1>".encode() in (out / folder / "handout.html").read_bytes(), seed

    warnings = list(expected_warnings(files, course))
    assert run.stdout.decode().splitlines()[1 + len(course):] == warnings, (seed, run)
    for cause in ["skips", "taught first"]:
        seen[cause] += any(cause in warning for warning in warnings)

    name, file = rng.choice(list(files.items()))
    if not file.markers:
        seen["no markers"] += 1
        continue

    seen["byte order mark"] += file.bom != ""
    seen["no last newline"] += file.endings[-1] == ""
    seen["commented-out code"] += any("|" in file.lines[at] for at in file.markers)

    data, complaint = spoiled(rng, file)
    (sketch / name).write_bytes(data)
    run = build(sketch, out)
    assert run.returncode == 1, (seed, data, run)
    assert run.stderr.decode().startswith(f"unfold: {name}{complaint}"), (seed, data, run)
    seen["slip"] += 1

assert len(seen) == 8 and min(seen.values()) > 20 and seen["slip"] > 100, seen
