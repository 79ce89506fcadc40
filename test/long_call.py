#!/usr/bin/env python3
"""Runs the built program on an hour's call, and checks its output with Python's own WAV reader.

Ann and Bo are the two channels of one file, and Cy has a file of her own. Each word is a tone that
swells and fades, so its first and last samples are too soft to be classified as speech.
"""
import array
import filecmp
import math
import os
import random
import subprocess
import wave

from helpers import parse_interval

RATE = 16_000
SECONDS = 3600
rng = random.Random(1)


def make_word():
    size, pitch = rng.randint(RATE // 5, RATE // 2), rng.uniform(100, 300)
    return array.array("h", (
        round(8000 * math.sin(math.pi * i / size) ** 4 * math.sin(math.tau * pitch * i / RATE))
        + rng.randint(-20, 20)
        for i in range(size)
    ))


WORDS = [make_word() for _ in range(50)]
remarks = []  # (first sample, speaker, words)


def make_track(name):
    track = array.array("h", (rng.randint(-20, 20) for _ in range(RATE))) * SECONDS
    at = rng.randint(RATE, 3 * RATE)
    while at < len(track) - 20 * RATE:
        words = rng.choices(WORDS, k=rng.randint(1, 12))
        remarks.append((at, name, words))
        for word in words:
            track[at:at + len(word)] = word
            at += len(word) + rng.choice([0, RATE // 20, RATE // 10, RATE * 6 // 10])
        at += rng.randint(2 * RATE, 18 * RATE)
    return track


def save(path, channels):
    frames = array.array("h", [0]) * (len(channels[0]) * len(channels))
    for index, channel in enumerate(channels):
        frames[index::len(channels)] = channel
    with wave.open(path, "wb") as file:
        file.setparams((len(channels), 2, RATE, 0, "NONE", ""))
        file.writeframes(frames)


save("call.wav", [make_track("call.wav:1"), make_track("call.wav:2")])
save("cy.wav", [make_track("cy.wav")])
command = [os.environ["PROGRAM"], "call.wav", "cy.wav", "-o", "out.wav"]
result = subprocess.run(command, capture_output=True, text=True)
assert (result.returncode, result.stderr) == (0, ""), result.stderr

with wave.open("out.wav") as file:
    assert file.getparams()[:3] == (1, 2, RATE)
    output = file.readframes(file.getnframes())

rows = [line.split() for line in result.stdout.splitlines()[1:]]
assert len(rows) == len(remarks)
last_began = last_ended = 0
for row in rows:
    name, spoken, played, late, trimmed = row
    (began, ended), (start, end) = parse_interval(spoken, RATE), parse_interval(played, RATE)
    assert began >= last_began and start >= last_ended, row
    assert round(float(late[:-1]) * RATE) == start - began, row
    assert round(float(trimmed[:-1]) * RATE) == (ended - began) - (end - start), row
    last_began, last_ended = began, end

    # Every word is there, sample for sample, and the first is exactly as late as the list says.
    first, _, words = remarks.pop(next(i for i, each in enumerate(remarks) if each[1] == name))
    at = 2 * (first + start - began)
    assert output.startswith(words[0].tobytes(), at), row
    for word in words:
        at = output.index(word.tobytes(), at, 2 * end) + 2 * len(word)

# The labels change nothing else, and cover just the intervals that were checked above.
command[-1:] = ["labeled.wav", "--labels"]
labeled = subprocess.run(command, capture_output=True, text=True)
assert (labeled.returncode, labeled.stdout, labeled.stderr) == (0, result.stdout, "")
assert filecmp.cmp("out.wav", "labeled.wav", shallow=False)
with open("labeled.txt", newline="") as file:
    for label, (name, _, played, late, _) in zip(file, rows, strict=True):
        start, end = parse_interval(played, RATE)
        title = name if late == "0.00s" else f"{name} ({late} late)"
        assert label == f"{start / RATE:.2f}\t{end / RATE:.2f}\t{title}\n", label

assert sum(row[3] != "0.00s" for row in rows) > 100, "the call has too few overlaps"
assert sum(row[4] != "0.00s" for row in rows) > 100, "too few pauses were trimmed"
