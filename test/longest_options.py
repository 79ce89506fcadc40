#!/usr/bin/env python3
"""Checks that options of any length play a short track, through the built program."""
import os
import struct
import subprocess
from pathlib import Path

from helpers import FLOATS, INTEGERS, wav

HEADING = "speaker  spoken           played            late  trimmed\n"


def run(samples, encoding, rate, options):
    """Plays a track of 32-bit samples, and returns the list and the output."""
    Path("ann.wav").write_bytes(wav(samples, rate, bits=32, encoding=encoding))
    command = [os.environ["PROGRAM"], "ann.wav", "-o", "both.wav", "--force", *options]
    done = subprocess.run(command, capture_output=True, text=True, timeout=60)
    assert (done.returncode, done.stderr) == (0, ""), (rate, options, done.returncode, done.stderr)
    assert sorted(os.listdir()) == ["ann.wav", "both.wav"], (rate, options)
    return done.stdout, Path("both.wav").read_bytes()


def check_largest_pool():
    listing, _ = run(b"AAAAzzzz" * 8, INTEGERS, 200_000, ["--pool", "24h"])
    assert listing == HEADING + "ann.wav  0:00.00-0:00.01  0:00.00-0:00.01  0.00s    0.00s\n"


def check_longest_times():
    """A track that's all speech is played as it is, whatever the options."""
    names = ["--pool", "--lead-in", "--tail", "--max-pause", "--catch-up"]
    longest = [[name, "24h"] for name in names]
    for rate in [1000, 96_000, 768_000]:
        second = struct.pack("<ff", 0.5, -0.5) * (rate // 2)
        usual = run(second, FLOATS, rate, [])
        for options in [*longest, sum(longest, [])]:
            assert run(second, FLOATS, rate, options) == usual, (rate, options)


check_largest_pool()
check_longest_times()
