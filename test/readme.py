#!/usr/bin/env python3
"""Runs each command in README.md with the built program, $PROGRAM.

What it prints has to begin with the indented block that follows the command's own.
"""
import os
import re
import shlex
import subprocess
import textwrap
from pathlib import Path

project = Path(__file__).resolve().parent.parent
readme = (project / "README.md").read_text(encoding="utf-8")
blocks = [textwrap.dedent(block) for block in re.findall(r"^    .*\n(?:\n?    .*\n)*", readme, re.M)]
examples = [
    (arguments, shown)
    for block, shown in zip(blocks, blocks[1:])
    for arguments in re.findall(r"^tmp/main (.*)", block, re.M)
]

assert len(examples) == readme.count("tmp/main ") > 0
for arguments, shown in examples:
    command = [os.environ["PROGRAM"], *shlex.split(arguments)]
    printed = subprocess.check_output(command, cwd=project, encoding="utf-8")
    assert printed.startswith(shown), f"{arguments} printed:\n{printed}"
