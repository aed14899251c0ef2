#!/usr/bin/env python3
"""Runs the example in README.md, and checks that it prints just what's shown there."""
import os
import re
import shutil
import subprocess
from pathlib import Path

project = Path(__file__).resolve().parent.parent
readme = (project / "README.md").read_text()


def block(language):
    return re.search(f"```{language}\n(.*?)```", readme, re.DOTALL).group(1)


shutil.copytree(project / "example", "example")
os.mkdir("out")
os.symlink(os.environ["PROGRAM"], "out/trailclock")
assert block("csv") == Path("example/visits.csv").read_text()

steps = block("console").split("$ ")[1:]
assert steps
for step in steps:
    command, shown = step.split("\n", 1)
    printed = subprocess.run(command, shell=True, check=True, stdout=subprocess.PIPE, text=True).stdout
    assert printed == shown, f"{command} printed:\n{printed}"
