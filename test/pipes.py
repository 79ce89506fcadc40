#!/usr/bin/env python3
"""Checks that the built program treats tracks in pipes as it does the same bytes in files."""
import itertools
import os
import random
import struct
import subprocess
import threading
from pathlib import Path

from helpers import wav

rng = random.Random(1)
GIB = 1 << 30
UNKNOWN_SIZE = 4 * GIB - 1


def streamed(samples, size):
    """Returns a track whose header gives that size for its samples, and 0 for the whole file."""
    return wav(samples, rate=8000, data_size=size, riff_size=0)


def run(arguments, **stdin):
    """Returns the exit code, the list, the messages and the output, if there is one."""
    out = Path("out.wav")
    out.unlink(missing_ok=True)
    command = [os.environ["PROGRAM"], *arguments, "-o", out]
    done = subprocess.run(command, capture_output=True, timeout=30, **stdin)
    return done.returncode, done.stdout, done.stderr, out.exists() and out.read_bytes()


def from_file(track):
    Path("in.wav").write_bytes(track)
    with open("in.wav", "rb") as file:
        return run(["/dev/stdin"], stdin=file)


def from_pipe(track):
    return run(["/dev/stdin"], input=track)


def check_sizes():
    samples = rng.randbytes(800)
    comment = b"LIST\4\0\0\0INFO"
    drawn = [rng.randrange(4 * GIB) for _ in range(100)]
    for size in [0, 400, 800, 2 * GIB - 65_537, 2 * GIB + 65_537, 4 * GIB - 65_537, *drawn]:
        track = streamed(samples, size) + comment
        assert from_pipe(track) == from_file(track), f"a size of {size}"

    # The one difference is that a size near 2 or 4 GiB is a placeholder in a pipe.
    whole = from_file(streamed(samples, len(samples)))
    assert whole[0] == 0
    for size in [2 * GIB - 65_536, 2 * GIB - 4096, 2 * GIB + 65_536, 4 * GIB - 65_536, UNKNOWN_SIZE]:
        assert from_pipe(streamed(samples, size)) == whole, f"a placeholder of {size}"


def id3v2(size):
    return b"ID3\4\0\0" + bytes(size >> shift & 127 for shift in [21, 14, 7, 0]) + rng.randbytes(size)


def ape_without_header(version, size):
    item = struct.pack("<II", size, 0) + b"Cover\0" + rng.randbytes(size)
    return item + b"APETAGEX" + struct.pack("<IIII8x", version, len(item) + 32, 1, 0)


def tags():
    """Returns a tag of each kind. Those with a picture are more than a pipe holds."""
    apes = [ape_without_header(1000, 6), ape_without_header(2000, 300_000)]
    return [b"TAG" + rng.randbytes(125), id3v2(9), id3v2(300_000), *apes]


def check_tags():
    track = streamed(rng.randbytes(800), 800)
    whole = from_file(track)
    damaged = b"one-voice: /dev/stdin: it has more samples than its header says, or a damaged end\n"
    for tag, read in itertools.product(tags(), [from_file, from_pipe]):
        assert read(track + tag) == read(track + tag + bytes(100_000) + tag + b"\n") == whole, tag[:20]
        for ending in [tag[:-1], tag + track + tag, b"Az" + tag]:
            assert read(track + ending) == (1, b"", damaged, False), ending[:20]


def write_in_step(tracks):
    """Opens every pipe, writes a piece to each in turn, and closes none until all are written."""
    pipes = {name: open(name, "wb", buffering=0) for name in tracks}
    for at in range(0, max(map(len, tracks.values())), 1000):
        for name, track in tracks.items():
            pipes[name].write(track[at:at + 1000])
    for pipe in pipes.values():
        pipe.close()


def check_one_writer(options):
    names = ["ann", "bo", "cy"]
    for order in itertools.permutations(names):
        tracks = {}
        for name in order:
            samples = rng.randbytes(rng.randrange(300_000))  # Most are more than a pipe holds.
            tracks[name] = streamed(samples, len(samples))
            Path(name).write_bytes(tracks[name])
        expected = run(names + options)
        assert expected[0] == 0

        for name in names:
            os.remove(name)
            os.mkfifo(name)
        threading.Thread(target=write_in_step, args=[tracks], daemon=True).start()
        assert run(names + options) == expected, f"pipes opened as {order}"
        for name in names:
            os.remove(name)


def check_tags_in_step():
    """The writer can't close the first pipe until the second's tag has been read."""
    for tag in tags():
        tracks = {name: streamed(rng.randbytes(800), 800) + tag for name in ["ann", "bo"]}
        for name in tracks:
            os.mkfifo(name)
        threading.Thread(target=write_in_step, args=[tracks], daemon=True).start()
        assert run(list(tracks))[0] == 0, tag[:20]
        for name in tracks:
            os.remove(name)


def check_auto_streams():
    """With `auto`, most of a ten-minute track has been written out before its pipe is closed."""
    os.mkdir("streamed")
    command = [os.environ["PROGRAM"], "/dev/stdin", "-o", "streamed/out.wav", "--threshold", "auto"]
    with subprocess.Popen(command, stdin=subprocess.PIPE, stdout=subprocess.DEVNULL) as running:
        running.stdin.write(streamed(b"Az" * 500 + bytes(4_800_000), UNKNOWN_SIZE))
        running.stdin.flush()
        assert sum(file.stat().st_size for file in Path("streamed").iterdir()) > 2_400_000
    assert running.returncode == 0


check_sizes()
check_tags()
check_tags_in_step()
check_one_writer([])
check_one_writer(["--threshold", "auto,-45,auto", "--leak", "3"])
check_auto_streams()
