#!/usr/bin/env python3
"""Runs the example in README.md with the built program, $PROGRAM. It runs in an empty folder.

Each indented line that starts with "$ " is a command, and has to print the indented lines under it.
"""
import os
import pathlib
import re
import shutil
import subprocess

project = pathlib.Path(__file__).resolve().parent.parent
shutil.copytree(project / "example", "example")
os.mkdir("tmp")

readme = (project / "README.md").read_text()
steps = re.findall(r"^    \$ (.*)\n((?:    [^$].*\n|\n)*)", readme, re.MULTILINE)
assert len(steps) == readme.count("\n    $ ") > 0

for command, shown in steps:
    if command == "stet build -o tmp/towncount":
        os.symlink(os.environ["PROGRAM"], "tmp/towncount")
        continue

    expected = re.sub(r"^    ", "", shown, flags=re.MULTILINE).strip("\n")
    done = subprocess.run(command, shell=True, capture_output=True, text=True)
    assert (done.stdout.strip("\n"), done.stderr) == (expected, ""), done
    assert done.returncode == ("PROVISIONAL" in expected), done
