#!/usr/bin/env python3
"""Runs README.md's examples, and compares what they print with what it shows."""
import os
import pathlib
import re
import subprocess

from harness import PROGRAM

project = pathlib.Path(__file__).resolve().parent.parent
readme = (project / "README.md").read_text()


def blocks(language):
    return "".join(re.findall(rf"^```{language}\n(.*?)^```$", readme, re.MULTILINE | re.DOTALL))


# The program is already built, so this takes the place of the first line.
build, commands = blocks("sh").split("\n", 1)
assert build == "stet build -o tmp/miqat", build
os.mkdir("tmp")
os.symlink(PROGRAM, "tmp/miqat")
os.symlink(project / "example", "example")

# `timeout` stops the daemon too, if the examples hang.
printed = subprocess.check_output(
    ["timeout", "40", "sh", "-ec", f"trap 'kill $! 2> /dev/null || true; wait' EXIT\n{commands}"],
    env={**os.environ, "TMPDIR": "."},
    text=True,
)
assert printed == blocks("text"), printed
