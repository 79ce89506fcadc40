#!/usr/bin/env python3
"""Tries every kind of output on the built program, and checks every file in the folder after it."""
import itertools
import os
import struct
import subprocess
import tempfile
from pathlib import Path


def wav(samples):
    layout = struct.pack("<IHHIIHH", 16, 1, 1, 1000, 1000, 1, 8)
    body = b"WAVEfmt " + layout + b"data" + struct.pack("<I", len(samples)) + samples
    return b"RIFF" + struct.pack("<I", len(body)) + body


TRACK = wav(b"Az" * 5)  # This is one loud chunk, so playing it gives the same file.
FILES = {"ann": TRACK, "bo": wav(b"Bz" * 5), "empty": b"", 'Zoë "2"': b"Zoe", "folder/old": b"old"}
LINKS = {
    "to-ann": "ann",
    "to-old": "folder/old",
    "to-link": "to-old",
    "to-new": "new",
    "to-folder": "folder",
    "to-pipe": "pipe",
}
HARD_LINK_NOTICE = (  # The library's save prints this, but only in a development build.
    "A saved file had other names (hard links), which still have the old contents."
    " (said once an hour)\n"
)


def files_in(top):
    found = (path for path in top.rglob("*") if path.is_file() and not path.is_symlink())
    return {str(path.relative_to(top)): path.read_bytes() for path in found}


def run(*arguments):
    """Returns the exit code, the messages, and what's in each file that changed or went missing."""
    top = Path(tempfile.mkdtemp(dir="."))
    (top / "folder").mkdir()
    os.mkfifo(top / "pipe")
    for name, contents in FILES.items():
        (top / name).write_bytes(contents)
    for name, target in LINKS.items():
        (top / name).symlink_to(target)
    for name in ["ann", "bo"]:
        os.link(top / name, top / f"also-{name}")

    before = files_in(top)
    command = [os.environ["PROGRAM"], *arguments]
    done = subprocess.run(command, cwd=top, capture_output=True, encoding="utf-8", timeout=30)
    after = files_in(top)
    assert (done.stdout != "") == (done.returncode == 0), arguments
    assert {name: os.readlink(top / name) for name in LINKS} == LINKS, arguments
    changed = [name for name in before | after if before.get(name) != after.get(name)]
    messages = done.stderr.removeprefix(HARD_LINK_NOTICE)
    return done.returncode, messages, {name: after.get(name) for name in changed}


def saved(name):
    return 0, "", {name: TRACK}


def failed(message):
    return 1, f"one-voice: {message}\n", {}


def refused(message):
    return 2, f"one-voice: {message} (see --help)\n", {}


# Each output, with the file that it leads to or the error that it gets.
NAMES_OF_ANN = ["ann", "./ann", "to-ann", "also-ann"]
TAKEN = {
    "bo": "bo",
    "folder/../bo": "bo",
    "also-bo": "also-bo",
    "empty": "empty",
    'Zoë "2"': 'Zoë "2"',
    "to-old": "folder/old",
    "to-link": "folder/old",
}
FREE = {"new": "new", "folder/new": "folder/new", "to-new": "new"}
UNUSABLE = {
    "folder": "folder: it's a folder",
    "to-folder": "folder: it's a folder",
    "pipe": "pipe: it's a pipe, a socket or a device that can't be used here",
    "to-pipe": "pipe: it's a pipe, a socket or a device that can't be used here",
    "/dev/null": "/dev/null (it's a pipe or a device): the path or the operation is invalid",
    "bo/": "bo/: the path or the operation is invalid",
    "new/../bo": "new/../bo: no such file or folder",
}


def expected(tracks, out, is_forced):
    if out in NAMES_OF_ANN:
        return refused("--out is one of the tracks")
    if out in TAKEN and not is_forced:
        return refused(f"{out} already exists, so choose another --out, or add --force to replace it")
    if "missing" in tracks:
        return failed("missing: no such file or folder")
    if out in UNUSABLE:
        return failed(UNUSABLE[out])
    return saved((TAKEN | FREE)[out])


def check_outputs():
    outputs = [*NAMES_OF_ANN, *TAKEN, *FREE, *UNUSABLE]
    track_lists = [["ann"], ["missing", "ann"]]
    for tracks, out, flags in itertools.product(track_lists, outputs, [[], ["--force"]]):
        found = run(*tracks, "-o", out, *flags)
        assert found == expected(tracks, out, "--force" in flags), (tracks, out, flags, found)


check_outputs()
