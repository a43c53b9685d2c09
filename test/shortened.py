#!/usr/bin/env python3
"""Builds random workshops with and without `shorten:`. Their passages differ mostly in the middle,
which is just what a shortened step leaves out."""
import random
import sys
from collections import Counter
from pathlib import Path

sys.dont_write_bytecode = True
from program import build, check, printed_by, write_sketch
from pupil import LEFT_OUT, Handout, make_edit, places_of, take_course, texts

PLAN = "lesson a: A\nlesson b: B\npart p: P\npart q: Q\ncourse x: a, b\n"
UNITS = ["a", "b.p", "b.q"]


def random_program(rng):
    def filler():
        return rng.choices(["x();", "x();", "x();", "  x();", "y();", "}"], k=rng.randint(0, 3))

    lines = ["setup();"] * rng.randint(0, 1)
    sizes = rng.choices([1, 2, 3, 4, 20], k=2)
    for _ in range(rng.randint(2, 5)):
        middle = [f"dot({rng.randrange(3)});"] * rng.choice(sizes)
        ending = rng.choice([[f"// @@ remove {rng.choice(UNITS)}"],
                             [f"// @@ change {rng.choice(UNITS)}",
                              *["loop();"] * rng.randint(1, 9), "// @@ end"]])
        lines += [*filler(), "x();", "x();", "// @@ start", "a();", "b();", *middle, "c();", "d();",
                  *ending, *["x();", "x();"] * (rng.random() < 0.9)]
    return "".join(f"{line}\n" for line in lines)


def monotonous_program(rng):
    """One passage, whose first and last lines can stand anywhere, in it or around it."""
    def lines(least, most):
        return "".join(rng.choices(["x = 1\n", "\u00a0 x\u2009= 1\n", "y();\n"],
                                   k=rng.randint(least, most)))

    return f"{lines(0, 6)}// @@ start\n{lines(5, 20)}// @@ remove b\n{lines(1, 6)}"


def results_of(name, plan, program):
    """What's printed, the program after each unit, and all the steps."""
    sketch, out = Path(name), Path(f"{name}-out")
    write_sketch(sketch, {"lessons.txt": plan, "s.js": program})
    printed = [printed_by(check(sketch)), printed_by(build(sketch, out))]
    steps = [step for page in sorted(out.glob("*/handout.html")) for step in Handout(page).steps]
    return printed, take_course(out), steps


def shortened(find, limit):
    """With more lines to delete than the limit, only the first two and the last two are shown."""
    marked = [at for at, (tag, _, _) in enumerate(find) if tag == "del"]
    middle = marked[2:-2] if len(marked) > limit else []
    return [LEFT_OUT if at in middle else row for at, row in enumerate(find)]


seen = Counter()
for seed in range(500):
    rng = random.Random(seed)
    program = random_program(rng) if seed < 300 else monotonous_program(rng)
    limit = rng.randint(5, 8)
    plan = f"language: {rng.choice(['en', 'nl'])}\n{PLAN}"
    printed, stages, full_steps = results_of(f"full-{seed}", plan, program)
    *same, short_steps = results_of(f"short-{seed}", f"{plan}shorten: {limit}\n", program)
    assert same == [printed, stages] and len(short_steps) == len(full_steps), seed

    lines = stages[0]["s.js"].decode().splitlines()
    for full, short in zip(full_steps, short_steps):
        assert short["orders"] == full["orders"], seed
        (find, outcome), (short_find, short_outcome) = full["listings"], short["listings"]
        expected = shortened(find, limit)
        if len(places_of(expected, lines)) == 1:
            assert short["listings"] == [expected, outcome], seed
            seen["shortened" if LEFT_OUT in expected else "in full"] += 1
        elif LEFT_OUT not in short_find:
            everything = [["span", 0, line] for line in lines]
            everything[find[0][1] - 1:find[-1][1]] = expected
            assert len(places_of(everything, lines)) > 1 and short == full, seed
            seen["no context would do"] += 1
        else:
            above = find[0][1] - short_find[0][1]
            assert above >= 0 and short_find[above:above + len(find)] == expected, seed
            assert short_outcome[above:above + len(outcome)] == outcome, seed
            seen["more context"] += 1
        seen["just at the limit"] += len(texts(find, "del")) == limit
        seen["much to type"] += len(texts(outcome, "ins")) > limit
        make_edit(lines, full["orders"][1], find, outcome)

assert len(seen) == 6 and min(seen.values()) > 20, seen
