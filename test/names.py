#!/usr/bin/env python3
"""On a real disk, a name is either written by build, or refused by check and build alike."""
import os
import subprocess
import sys
from itertools import count

sys.dont_write_bytecode = True
from program import build, check, write_sketch

cases = count()


def open_below(top, name, flags):
    """Goes a folder at a time, since the whole path may be longer than the system allows."""
    *folders, file = f"{top}/{name}".split("/")
    at = os.open(".", os.O_RDONLY)
    for part in folders:
        if flags & os.O_CREAT and part not in os.listdir(at):
            os.mkdir(part, dir_fd=at)
        above, at = at, os.open(part, os.O_RDONLY, dir_fd=at)
        os.close(above)
    os.close(os.open(file, flags, 0o666, dir_fd=at))
    os.close(at)


def is_written(name, lesson="a", culprit="petal", part_count=0):
    sketch = f"s{next(cases)}"
    out = f"{sketch}-out"
    open_below(sketch, name, os.O_CREAT)
    parts = "".join(f"part p{n}: P\n" for n in range(part_count))
    plan = f"lesson z: Z\nlesson {lesson}: A\n{parts}course x: z {lesson}\n"
    write_sketch(sketch, {"lessons.txt": plan})

    checked, built = check(sketch), build(sketch, out)
    case = (name[:20], len(name), len(lesson), checked.returncode, built.returncode,
            built.stderr[-80:])
    assert (checked.returncode, checked.stderr) == (built.returncode, built.stderr), case
    if built.returncode == 0:
        open_below(out, f"02-{lesson}/solution/{name}", os.O_RDONLY)
    else:
        assert built.returncode == 1 and not os.path.exists(out), case
        assert built.stderr.startswith(f"unfold: {culprit}"), case
    subprocess.run(["rm", "-rf", sketch, out], check=True)
    return built.returncode == 0


def path_of_size(size):
    return ("petal" + ("/" + "a" * 199) * 21)[:size]


faults = []


def expect(verdict, *args, **more):
    try:
        assert is_written(*args, **more) == verdict, (args[0][:20], len(args[0]), verdict)
    except AssertionError as fault:
        faults.append(fault)


# The last two characters stand for bytes that aren't UTF-8.
for c in [*map(chr, range(1, 0xa2)), *"\u200e\u2028\u202e\ufeff\U0010fe80\udc85\udcff"]:
    expect(" " <= c <= "~" or c >= "\xa0", f"petal{c}list.txt")
expect(False, "petal\tlists/one.txt")

for depth in [125, 126, 127, 200]:
    expect(depth <= 126, "/".join(["petal"] * depth))

for lesson in ["a", "a" * 40]:
    room = 4096 - len(f"02-{lesson}/solution/")
    for size in [room - 1, room, room + 1, 4100]:
        expect(size <= room, path_of_size(size), lesson)

# The name part-1000 is the first that's longer than solution.
room = 4096 - len("02-a/part-1000/")
for size in [room, room + 1]:
    expect(size <= room, path_of_size(size), part_count=1001)

for lesson in ["a" * 252, "a" * 253, "ë" * 126, "ë" * 127]:
    expect(len(lesson.encode()) <= 252, "petal", lesson, culprit="lessons.txt:3: ")

if faults:
    sys.exit(f"{len(faults)} names went wrong:\n" + "\n".join(map(str, faults)))
