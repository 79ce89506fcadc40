#!/usr/bin/env python3
"""Compares the built program with a slow, exact model of `auto` and `--leak`, on drawn lessons.

There are no lead-ins, tails or pauses, so each remark is just a run of speech.
"""
import array
import itertools
import math
import os
import random
import subprocess
import wave
from fractions import Fraction

from helpers import parse_interval

RATE = 1000
CHUNK = 10
rng = random.Random(1)


def draw_track(chunks):
    """Returns chunks of noise that changes now and then, with louder bursts. The last is short."""
    samples, noise = [], -50
    while len(samples) < chunks * CHUNK:
        if rng.random() < 0.03:
            noise = rng.uniform(-60, -30)
        size = 32767 * 10 ** (rng.choice([noise, noise, rng.uniform(-45, -5)]) / 20)
        samples += [round(rng.uniform(-size, size)) for _ in range(rng.randrange(400))]
    del samples[chunks * CHUNK - rng.randrange(CHUNK):]
    return [samples[at:at + CHUNK] for at in range(0, len(samples), CHUNK)]


def encode(chunks):
    return array.array("h", itertools.chain(*chunks)).tobytes()


def power_of(chunk):
    spread = len(chunk) * sum(sample**2 for sample in chunk) - sum(chunk) ** 2
    return Fraction(spread, (len(chunk) * 32768) ** 2)


def thresholds_of(powers, choice):
    """Returns the threshold of each stretch."""
    found = []
    for at in range(0, max(len(powers), 1), 1000):
        stretch = sorted(powers[at:at + 1000])
        if choice != "auto":
            found.append(int(choice))
        elif found and len(stretch) < 1000:
            found.append(found[-1])
        elif stretch and (noise := stretch[len(stretch) // 10]):
            found.append(min(max(math.ceil(10 * math.log10(noise)) + 10, -45), -25))
        else:
            found.append(-45)
    return found


def judge(powers, thresholds, margin):
    """Returns the power of each speaker's speech by its time, and their counts of leaks."""
    speech, leaks = [{} for _ in powers], [0] * len(powers)
    loud = [
        (time, power, speaker)
        for speaker, track in enumerate(powers)
        for time, power in enumerate(track)
        if power >= 10 ** (thresholds[speaker][time // 1000] / 10)
    ]
    for time, power, speaker in sorted(loud, key=lambda chunk: (chunk[0], -chunk[1])):
        others = speech[:speaker] + speech[speaker + 1:]
        near = (other.get(at, 0) for other in others for at in range(time - 10, time + 1))
        if any(source >= power * 10 ** (margin / 10) for source in near):
            leaks[speaker] += 1
        else:
            speech[speaker][time] = power
    return speech, leaks


def check_lesson():
    sizes = [0, 9, 999, 1000, 1001, 1999, 2000, 3000, rng.randrange(4000), rng.randrange(4000)]
    tracks = [draw_track(size) for size in rng.choices(sizes, k=rng.randint(1, 4))]
    names = [str(speaker) for speaker in range(len(tracks))]
    for name, track in zip(names, tracks):
        with wave.open(name, "wb") as file:
            file.setparams((1, 2, RATE, 0, "NONE", ""))
            file.writeframes(encode(track))

    choices, margin = rng.choices(["auto", "auto", "-50", "-30"], k=len(tracks)), rng.randint(3, 30)
    options = f"--threshold {','.join(choices)} --leak {margin} -o out --force"
    timing = "--lead-in 0s --tail 0s --max-pause 0s --pool 10m"
    command = [os.environ["PROGRAM"], *names, *options.split(), *timing.split()]
    done = subprocess.run(command, capture_output=True, text=True, timeout=30, check=True)
    listing, summary = done.stdout.split("\n\n")

    powers = [[power_of(chunk) for chunk in track] for track in tracks]
    thresholds = list(map(thresholds_of, powers, choices))
    speech, leaks = judge(powers, thresholds, margin)
    for line, name, used, count in zip(summary.splitlines(), names, thresholds, leaks, strict=True):
        levels = " to ".join(map(str, sorted({min(used), max(used)})))
        assert line == f"{name}: threshold {levels}, leak {count / 100:.2f}s", (command, line)

    with wave.open("out") as file:
        output = file.readframes(file.getnframes())
    heard, last_began, last_ended = [[] for _ in tracks], 0, 0
    for name, spoken, played, *_ in map(str.split, listing.splitlines()[1:]):
        began, ended = parse_interval(spoken, RATE // CHUNK)
        start, end = parse_interval(played, RATE // CHUNK)
        assert began >= last_began and start >= last_ended, (command, spoken)
        assert output.startswith(encode(tracks[int(name)][began:ended]), 2 * CHUNK * start)
        heard[int(name)] += range(began, ended)
        last_began, last_ended = began, end
    assert heard == [list(times) for times in speech], command


for _ in range(60):
    check_lesson()
