#!/usr/bin/env python3
"""Of two damaged files, the first is named, even if the second's damage could be found sooner."""
import os
import subprocess
from pathlib import Path

from helpers import wav

track = wav(b"Az", rate=8000, riff_size=0)
Path("slow").write_bytes(track + bytes(5_000_000) + track)
Path("quick").write_bytes(track + track)
command = [os.environ["PROGRAM"], "slow", "quick", "-o", "out.wav"]
done = subprocess.run(command, capture_output=True, timeout=30)
assert done.stderr.startswith(b"one-voice: slow: it has more samples"), done.stderr
