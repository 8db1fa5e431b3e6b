#!/usr/bin/env python3
"""Runs the commands in README.md's example, and expects them to print what it shows."""
import os
import re
import shutil
import subprocess
from pathlib import Path

project = Path(__file__).resolve().parent.parent
shutil.copytree(project / "example", "example")
os.mkdir("tmp")
os.symlink(os.environ["PROGRAM"], "tmp/main")

readme = (project / "README.md").read_text(encoding="utf-8")
steps = re.findall(r"^    \$ (.*)\n((?:\n*    (?!\$ ).*\n)*)", readme, re.MULTILINE)
assert steps, "README.md has no example"
for command, shown in steps:
    run = subprocess.run(command, shell=True, stdout=subprocess.PIPE, stderr=subprocess.STDOUT)
    assert run.stdout.decode() == re.sub("(?m)^    ", "", shown), (command, run.stdout.decode())
