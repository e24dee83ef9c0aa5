#!/usr/bin/env python3
"""Runs the examples in README.md with $PROGRAM, and checks that they print what it shows."""
import os
import re
import shlex
import shutil
import subprocess
import textwrap
from pathlib import Path

project = Path(__file__).resolve().parent.parent
shutil.copytree(project / "example", "example")
os.mkdir("out")


def run(arguments):
    command = [os.environ["PROGRAM"], *arguments]
    done = subprocess.run(command, capture_output=True, encoding="utf-8", timeout=60)
    assert done.returncode == 0, done.stderr
    return done.stdout


# An example is a run of indented lines. Strips are the start of the last command's output.
readme = (project / "README.md").read_text(encoding="utf-8")
output, samples = "", 0
for block in re.findall(r"(?<=\n\n)    .*\n(?:\n?    .*\n)*", readme):
    text = textwrap.dedent(block)
    if text.startswith("+-"):
        assert output.startswith(text), f"the command doesn't print:\n{text}"
        samples += 1
    elif text.startswith("junction "):
        Path("map").write_text(text, encoding="utf-8")
    elif text.startswith("rider "):
        Path("riders").write_text(text, encoding="utf-8")
    else:
        program, *arguments = shlex.split(text.splitlines()[-1])
        assert program == "out/strips", text
        output = run(arguments)

assert samples > 0 and Path("out/strips.html").exists()
assert "Jan van der Berg" in run(["map", "riders", "--width", "80"])
