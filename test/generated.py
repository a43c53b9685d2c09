#!/usr/bin/env python3
"""Compares the built program with a plain model, on random workshops full of repeated lines."""
import os
import random
import re
import sys
from collections import Counter
from pathlib import Path

sys.dont_write_bytecode = True
from program import build, write_sketch
from pupil import Handout, take_course

LESSONS = ["a", "b", "c", "d", "ë"]
LINES = ["x();", "  x();", "\tx(); ", "y();", "}", "}", "", " ", "<b>&amp;'\"</pre>", "één 🌷",
         "// note", "@@count = 1", "a | b", "/* c */", "// ───"]
COMMENTS = [("//", ""), ("#", ""), ("--", ""), (";", ""), ("%", ""), ("/*", "*/"), ("<!--", "-->")]
ENCODINGS = ["utf-16-le", "utf-16-be", "utf-32-le", "utf-32-be"]
BOM = "\ufeff"


class Plan:
    """Random lessons, needs and a course. A unit is a part, or a lesson that has none."""

    def __init__(self, rng, has_parts):
        self.rng = rng
        self.parts = {name: [f"{name}.{part}" for part in rng.sample(LESSONS, rng.randint(0, 3))]
                      if has_parts else [] for name in LESSONS}
        self.units = [unit for name in LESSONS for unit in self.units_of(name)]
        self.needs = {}
        for i, name in enumerate(LESSONS):
            for owner in [name, *self.parts[name]]:
                self.needs[owner] = [self.any_unit(above) for above in LESSONS[:i]
                                     if rng.random() < (0.05 if has_parts else 0.1)]
        self.course = rng.sample(LESSONS, rng.randint(1, len(LESSONS)))
        self.last = {name: self.any_unit(name) for name in self.course}
        self.taught = [unit for name in self.course for unit in self.taught_of(name)]

    def units_of(self, lesson):
        return self.parts[lesson] or [lesson]

    def any_unit(self, lesson):
        return self.rng.choice(self.parts[lesson]) if self.parts[lesson] else lesson

    def taught_of(self, lesson):
        units = self.units_of(lesson)
        return units[:units.index(self.last[lesson]) + 1]

    def spelled(self, unit):
        lesson = unit.split(".")[0]
        return self.rng.choice([unit, lesson]) if [unit] == self.parts[lesson][-1:] else unit

    def saved(self):
        lines = [f"language: {self.rng.choice(['en', 'nl'])}"]
        for name in LESSONS:
            lines += [f"lesson {name}: Les {name}", self.needs_line(name)]
            for part in self.parts[name]:
                lines += [f"part {part.split('.')[1]}: Title({part})", f"> Words({part})",
                          self.needs_line(part), f"see: Sight({part})"]
        lines.append(f"course x: {' '.join(self.spelled(self.last[x]) for x in self.course)}")
        return "".join(f"{line}\n" for line in lines).encode()

    def needs_line(self, owner):
        return f"needs: {', '.join(map(self.spelled, self.needs[owner]))}"

    def refusal(self):
        """What's said of the first need that isn't met, or None."""
        for i, name in enumerate(self.course):
            earlier = [unit for other in self.course[:i] for unit in self.taught_of(other)]
            for owner in [name, *self.taught_of(name)]:
                for need in self.needs[owner]:
                    if need not in self.taught:
                        return f"skips `{need}`, which `{owner}` needs"
                    if need not in earlier:
                        return f"has `{need}` too late: `{owner}` needs it first"


def random_items(rng, units, depth, size):
    """Lines and passages. A passage is (first lesson or None, changes, versions, last or None)."""
    items = []
    for _ in range(rng.randrange(size if depth else 14)):
        if depth < 3 and rng.random() < 0.3:
            first, last, *changes = rng.sample(units, rng.randint(2, 4))
            versions = [random_items(rng, units, depth + 1, size)
                        for _ in range(len(changes) + 1)]
            items.append((rng.choice([first, first, None]), changes, versions,
                          rng.choice([last, None, None])))
        else:
            items.append(rng.choice(LINES))
    return items


def comment(rng, words):
    opener, closer = rng.choice(COMMENTS)
    gaps = rng.choices(["", " ", " ", "\t "], k=3)
    return f"{opener}{gaps[0]}@@{gaps[1]}{words}{gaps[2]}{closer}"


def annotated(rng, plan, items):
    """Each line as the teacher writes it, and whether it has a marker."""
    for item in items:
        if not isinstance(item, str):
            first, changes, versions, last = item
            markers = [f"add {plan.spelled(first)}" if first else "start"]
            markers += [f"change {plan.spelled(x)}" for x in changes]
            for marker, version in zip(markers, versions):
                yield rng.choice(["", "  ", "\t"]) + comment(rng, marker), True
                yield from annotated(rng, plan, version)
            yield comment(rng, f"remove {plan.spelled(last)}" if last else "end"), True
        elif item == item.rstrip() and rng.random() < 0.15:
            indent = rng.randint(0, len(item) - len(item.lstrip()))
            yield item[:indent] + comment(rng, f"| {item[indent:]}"), True
        else:
            yield item, False


class File:
    """A random file, as one of many editors might save it."""

    def __init__(self, rng, plan, passage_size):
        self.items = random_items(rng, plan.units, 0, passage_size)
        lines = list(annotated(rng, plan, self.items))
        self.lines = [line for line, _ in lines]
        self.markers = [at for at, (_, has_marker) in enumerate(lines) if has_marker]
        self.bom = rng.choice(["", "", BOM])
        endings = rng.choice([["\n"], ["\r\n"], ["\r"], ["\n", "\r\n"]])
        self.endings = rng.choices(endings, k=len(lines))
        if lines and self.lines[-1] and rng.random() < 0.3:
            self.endings[-1] = ""

    def saved(self, encoding="utf-8"):
        return (self.bom + "".join(map(str.__add__, self.lines, self.endings))).encode(encoding)

    def expected(self, taught):
        """What a pupil gets after these lessons, or None."""
        if not self.markers:
            return self.saved()
        lines = list(shown(self.items, taught))
        newline = "\r\n" if "\r\n" in self.endings else "\n"
        if "".join(lines).strip():
            return (self.bom + "".join(line + newline for line in lines)).encode()


def shown(items, taught):
    for item in items:
        if isinstance(item, str):
            yield item
            continue
        first, changes, versions, last = item
        if (first is None or first in taught) and last not in taught:
            latest = max([0] + [i + 1 for i, name in enumerate(changes) if name in taught])
            yield from shown(versions[latest], taught)


def markers_of(items):
    """Each line as `annotated` gives them: for an add or a change, its lesson, the lesson that adds
    its passage, and the lessons lower down in that passage. For any other line, None."""
    for item in items:
        if not isinstance(item, str):
            first, changes, versions, last = item
            lessons = [first, *changes, last]
            for at, version in enumerate(versions):
                yield lessons[at] and (lessons[at], first, lessons[at + 1:])
                yield from markers_of(version)
        yield None


def expected_warnings(files, course):
    for name, file in sorted(files.items()):
        for at, marker in enumerate(markers_of(file.items)):
            if marker and marker[0] in course:
                lesson, first, lower = marker
                earlier = [other for other in course[:course.index(lesson)] if other in lower]
                start = f"  warning: {name}:{at + 1}: the version for `{lesson}` is never shown, as"
                if first and first not in course:
                    yield f"{start} the course skips `{first}`"
                elif earlier:
                    yield f"{start} `{earlier[0]}` is taught first"


def expected_files(files, taught):
    found = {name: file.expected(taught) for name, file in files.items()}
    return {name: data for name, data in found.items() if data is not None}


def expected_list(plan, out):
    """The lines for the lessons and their parts. A count is that of the handout's steps."""
    rows = []
    for n, name in enumerate(plan.course):
        folder = f"{n + 1:02}-{name}"
        handout = Handout(out / folder / "handout.html")
        ends = [0] + [end for _, end in handout.stops]
        parts = [f"    part {i + 1}: {edits(ends[i + 1] - ends[i])}, Title({part})"
                 for i, part in enumerate(plan.taught_of(name)) if plan.parts[name]]
        rows.append((folder, edits(len(handout.steps)), f"Les {name}", parts))
    width = max(len(count) for _, count, _, _ in rows)
    for folder, count, title, parts in rows:
        yield f"  {folder}  {count:{width}}  {title}"
        yield from parts


def edits(count):
    return f"{count} edit{'s' * (count != 1)}"


def spoiled(rng, file):
    """The file with one slip, and what the refusal has to say after its name."""
    at = rng.choice(file.markers)
    line = file.lines[at]
    slips = [
        f"y {line}",
        re.sub(r"^.*?@@\s*", rng.choice(["' @@ ", "/// @@ ", "@@ ", "// @@@ "]), line),
        re.sub(r"@@\s*", "@@ x", line, count=1),
        re.sub(r"^.*?@@", "<!-- @@", line.removesuffix("-->")),
    ]
    if rng.random() < 0.3:
        return file.saved(rng.choice(ENCODINGS)), ": a file with markers has to be saved as UTF-8"
    file.lines[at] = rng.choice(slips)
    return file.saved(), f":{at + 1}: "


seen = Counter()
for seed in range(1000):
    rng = random.Random(seed)
    plan = Plan(rng, has_parts=seed >= 400)
    course, taught = plan.course, plan.taught
    shortens = seed >= 800
    files = {name: File(rng, plan, 12 if shortens else 5) for name in ["s.js", "lib/t & u.js"]}

    sketch, out = Path(f"sketch-{seed}"), Path(f"out-{seed}")
    write_sketch(sketch, {"lessons.txt": plan.saved() + b"shorten: 5\n" * shortens})
    write_sketch(sketch, {name: file.saved() for name, file in files.items()})

    run = build(sketch, out)
    if refusal := plan.refusal():
        assert run.returncode == 1 and not out.exists(), (seed, run)
        assert run.stderr.endswith(f": course `x` {refusal}\n"), (seed, run)
        seen["refused for a part"] += "." in refusal
        seen["refused course"] += 1
        continue

    assert run.returncode == 0, (seed, run)
    expected = [expected_files(files, taught[:n]) for n in range(len(taught) + 1)]
    assert take_course(out) == expected, seed
    folders = [f"{n + 1:02}-{name}" for n, name in enumerate(course)]
    assert sorted(os.listdir(out)) == [".unfold"] + folders, seed
    for folder, name in zip(folders, course):
        page = (out / folder / "handout.html").read_bytes().decode()
        assert f"<h1>Les {name}</h1>" in page, seed
        parts = plan.taught_of(name) if plan.parts[name] else []
        words = [f"{kind}({part})" for part in parts for kind in ["Title", "Words", "Sight"]]
        assert re.findall(r"(?:Title|Words|Sight)\(.*?\)", page) == words, seed
        seen["shortened"] += "…" in page
        seen["parts left off"] += parts != plan.parts[name]

    warnings = list(expected_warnings(files, taught))
    listed = run.stdout.splitlines()[1:]
    assert listed == [*expected_list(plan, out), *warnings], (seed, run)
    for cause in ["skips", "taught first"]:
        seen[cause] += any(cause in warning for warning in warnings)

    name, file = rng.choice(list(files.items()))
    if not file.markers:
        seen["no markers"] += 1
        continue

    seen["byte order mark"] += file.bom != ""
    seen["no last newline"] += file.endings[-1] == ""
    seen["commented-out code"] += any("|" in file.lines[at] for at in file.markers)

    data, complaint = spoiled(rng, file)
    write_sketch(sketch, {name: data})
    run = build(sketch, out)
    assert run.returncode == 1, (seed, data, run)
    assert run.stderr.startswith(f"unfold: {name}{complaint}"), (seed, data, run)
    seen["slip"] += 1

assert len(seen) == 11 and min(seen.values()) > 20 and seen["slip"] > 100, seen
