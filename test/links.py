#!/usr/bin/env python3
"""Links on a real disk: none is handed out, and none leads a build to the teacher's own files."""
import os
import sys
from pathlib import Path

sys.dont_write_bytecode = True
from program import build, write_sketch


def outcome(out):
    run = build("sketch", out)
    return run.returncode, run.stderr


write_sketch("sketch", {"lessons.txt": "lesson a: A\ncourse x: a\n", "s.js": "x();\n"})
assert outcome("out") == (0, "")

# OUT is the sketch by another name, or a link to an earlier build.
os.symlink("sketch", "alias")
assert outcome("alias/out") == (2, "unfold: OUT has to be outside the sketch's folder\n")
assert sorted(os.listdir("sketch")) == ["lessons.txt", "s.js"]
os.symlink("out", "shortcut")
assert outcome("shortcut")[0] == 2 and Path("shortcut").is_symlink()

# A link in OUT is the teacher's work, even if it reads as the file that was built there.
built = Path("out/01-a/starter/s.js")
built.unlink()
built.symlink_to("../solution/s.js")
code, message = outcome("out")
assert code == 2 and f"{built} isn't as a build left it" in message and built.is_symlink(), message

for target in ["s.js", "../out", "missing"]:
    os.symlink(target, "sketch/link")
    code, message = outcome("other")
    assert code == 1 and message.startswith("unfold: link: this is a link"), message
    assert not Path("other").exists()
    os.unlink("sketch/link")

# An ignored link isn't followed, and no path leads through one.
os.symlink("../out", "sketch/link")
Path("sketch/notes").mkdir()
os.symlink("missing", "sketch/notes/link")
os.mkfifo("sketch/notes/pipe")
plan = "ignore: link\nignore: notes\nlesson a: A\ncourse x: a\n"
Path("sketch/lessons.txt").write_text(plan)
assert outcome("other") == (0, "") and os.listdir("other/01-a/solution") == ["s.js"]
Path("sketch/lessons.txt").write_text(f"{plan}ignore: link/01-a\n")
code, message = outcome("other")
assert code == 1 and message.startswith("unfold: lessons.txt:5: there's no file"), message

# `copy:` doesn't let a link through.
for path, link in [("link", "link"), ("notes", "notes/link")]:
    Path("sketch/lessons.txt").write_text(plan.replace(f"ignore: {path}", f"copy: {path}"))
    code, message = outcome("other")
    assert code == 1 and message.startswith(f"unfold: {link}: this is a link"), message
