#!/usr/bin/env python3
"""Every command that README.md shows runs, and prints what it's shown to print."""
import os
import re
import shutil
from pathlib import Path

from helpers import oncue

PROJECT = Path(__file__).resolve().parent.parent
README = (PROJECT / "README.md").read_text(encoding="utf-8")

shutil.copytree(PROJECT / "example", "example")
Path("tmp").mkdir()
os.chdir("example")

commands = re.findall(r"(?m)^    \.\./tmp/main (.*)", README)
assert {command.split()[0] for command in commands} == {"make", "play", "record", "fit", "cues"}
for command in commands:
    printed = oncue(command).stdout
    if command.startswith("cues"):
        assert printed and "".join(f"    {line}\n" for line in printed.splitlines()) in README, printed
