#!/usr/bin/env python3
"""Runs README.md's examples in order, and checks that each prints what's shown."""
import os
import re
import shutil
import subprocess
import textwrap
from pathlib import Path

TOP = Path(__file__).resolve().parent.parent
EXAMPLE = re.compile(r"^    \$ (.*)\n((?:    [^$].*\n|\n)*)", re.MULTILINE)

os.mkdir("demo")
shutil.copy(TOP / "demo/make_tracks.py", "demo")
for command, shown in EXAMPLE.findall((TOP / "README.md").read_text(encoding="utf-8")):
    if command == "stet release -o out/one-voice":
        os.mkdir("out")
        os.symlink(os.environ["PROGRAM"], "out/one-voice")
    elif command == "cd demo":
        os.chdir("demo")
    else:
        printed = subprocess.check_output(f"{command} 2>&1", shell=True, text=True, timeout=30)
        assert printed.strip() == textwrap.dedent(shown).strip(), (command, printed)

assert Path("both.wav").exists(), "the first example wasn't found"
