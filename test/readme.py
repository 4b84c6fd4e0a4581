#!/usr/bin/env python3
"""Runs each `$` command in README.md on the built program, $PROGRAM, and compares what it prints."""
import os
import re
import subprocess
from pathlib import Path
from textwrap import dedent

project = Path(__file__).resolve().parent.parent
Path("examples").symlink_to(project / "examples")
Path("out").mkdir()
Path("out/oldlinks").symlink_to(os.environ["PROGRAM"])

blocks = re.findall(r"^    \$ .*\n(?:    .*\n)*", (project / "README.md").read_text("utf-8"), re.MULTILINE)
assert blocks, "README.md has no examples"
for block in blocks:
    for example in re.split(r"^\$ ", dedent(block), flags=re.MULTILINE)[1:]:
        start, end, shown = example.partition("\nEND\n" if "<<'END'" in example else "\n")
        result = subprocess.run(start + end, shell=True, capture_output=True, text=True)
        assert (result.returncode, result.stdout, result.stderr) == (0, shown, ""), result
