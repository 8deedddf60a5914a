#!/usr/bin/env python3
"""Runs each example in README.md, and checks that it prints just what's shown."""

import os
import re
import shlex
import subprocess
import textwrap
from pathlib import Path

ROOT = Path(__file__).resolve().parent.parent

# An example is an indented block that starts with a $. Its command may go on after a backslash.
EXAMPLE = re.compile(r"^    \$ ((?:.*\\\n)*.*)\n((?:\n*    .*\n)*)", re.MULTILINE)

examples = EXAMPLE.findall((ROOT / "README.md").read_text(encoding="utf-8"))
assert examples, "README.md has no examples"
for command, shown in examples:
    program, *arguments = shlex.split(command.replace("\\\n", ""))
    assert program == "tmp/main", command
    printed = subprocess.check_output([os.environ["PROGRAM"], *arguments], cwd=ROOT, text=True)
    assert printed == textwrap.dedent(shown), f"{command}\nprinted:\n{printed}"
