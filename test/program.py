"""Runs the built program, for the scripts beside this file."""
import os
import subprocess
from pathlib import Path


def write_sketch(folder, files):
    """`files` has the text or the bytes for each path inside the folder."""
    for name, contents in files.items():
        path = Path(folder, name)
        path.parent.mkdir(parents=True, exist_ok=True)
        path.write_bytes(contents.encode() if isinstance(contents, str) else contents)


def run(*args):
    """What it printed is decoded as it is, with no line endings changed."""
    done = subprocess.run([os.environ["PROGRAM"], *args], capture_output=True, timeout=120)
    done.stdout, done.stderr = done.stdout.decode(), done.stderr.decode()
    return done


def check(sketch):
    return run("check", sketch)


def build(sketch, out, course="x"):
    return run("build", sketch, course, out)


def printed_by(done):
    """The output of a run that has to succeed."""
    assert (done.returncode, done.stderr) == (0, ""), done
    return done.stdout
