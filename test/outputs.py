#!/usr/bin/env python3
"""Tries every kind of output and labels' file on the built program, and checks every file after."""
import itertools
import os
import struct
import subprocess
import tempfile
from pathlib import Path

from helpers import wav

TRACK = wav(b"Az" * 5, rate=1000)  # This is one loud chunk, so playing it gives the same file.
FILES = {
    "ann": TRACK,
    "bo": wav(b"Bz" * 5, rate=1000),
    "empty": b"",
    'Zoë "2"': b"Zoe",
    "folder/old": b"old",
}
LINKS = {
    "to-ann": "ann",
    "to-old": "folder/old",
    "to-link": "to-old",
    "to-new": "new",
    "to-folder": "folder",
    "to-pipe": "pipe",
}
HARD_LINK_NOTICE = (  # The library's save prints this, but only in a development build.
    "A saved file had other names (hard links), which still have the old contents."
    " (said once an hour)\n"
)


def files_in(top):
    found = (path for path in top.rglob("*") if path.is_file() and not path.is_symlink())
    return {str(path.relative_to(top)): path.read_bytes() for path in found}


def run_fully(arguments, more_links):
    """Returns the finished process, and what's in each file that changed or went missing."""
    links = LINKS | more_links
    top = Path(tempfile.mkdtemp(dir="."))
    (top / "folder").mkdir()
    os.mkfifo(top / "pipe")
    for name, contents in FILES.items():
        (top / name).write_bytes(contents)
    for name, target in links.items():
        (top / name).symlink_to(target)
    for name in ["ann", "bo"]:
        os.link(top / name, top / f"also-{name}")

    before = files_in(top)
    command = [os.environ["PROGRAM"], *arguments]
    done = subprocess.run(command, cwd=top, capture_output=True, encoding="utf-8", timeout=30)
    after = files_in(top)
    assert {name: os.readlink(top / name) for name in links} == links, arguments
    changed = [name for name in before | after if before.get(name) != after.get(name)]
    done.stderr = done.stderr.removeprefix(HARD_LINK_NOTICE)
    return done, {name: after.get(name) for name in changed}


def run(*arguments):
    """Returns the exit code, the messages and the changes."""
    done, changes = run_fully(arguments, {})
    assert (done.stdout != "") == (done.returncode == 0), arguments
    return done.returncode, done.stderr, changes


def saved(name):
    return 0, "", {name: TRACK}


def failed(message):
    return 1, f"one-voice: {message}\n", {}


def refused(message):
    return 2, f"one-voice: {message} (see --help)\n", {}


# Each output, with the file that it leads to or the error that it gets.
NAMES_OF_ANN = ["ann", "./ann", "to-ann", "also-ann"]
TAKEN = {
    "bo": "bo",
    "folder/../bo": "bo",
    "also-bo": "also-bo",
    "empty": "empty",
    'Zoë "2"': 'Zoë "2"',
    "to-old": "folder/old",
    "to-link": "folder/old",
}
FREE = {"new": "new", "folder/new": "folder/new", "to-new": "new"}
UNUSABLE = {
    "folder": "folder: it's a folder",
    "to-folder": "folder: it's a folder",
    "pipe": "pipe: it's a pipe, a socket or a device that can't be used here",
    "to-pipe": "pipe: it's a pipe, a socket or a device that can't be used here",
    "/dev/null": "/dev/null (it's a pipe or a device): the path or the operation is invalid",
    "bo/": "bo/: the path or the operation is invalid",
    "new/../bo": "new/../bo: no such file or folder",
}


def expected(tracks, out, is_forced):
    if out in NAMES_OF_ANN:
        return refused("--out is one of the tracks")
    if out in TAKEN and not is_forced:
        return refused(f"{out} already exists, so choose another --out, or add --force to replace it")
    if "missing" in tracks:
        return failed("missing: no such file or folder")
    if out in UNUSABLE:
        return failed(UNUSABLE[out])
    return saved((TAKEN | FREE)[out])


def check_outputs():
    outputs = [*NAMES_OF_ANN, *TAKEN, *FREE, *UNUSABLE]
    track_lists = [["ann"], ["missing", "ann"]]
    for tracks, out, flags in itertools.product(track_lists, outputs, [[], ["--force"]]):
        found = run(*tracks, "-o", out, *flags)
        assert found == expected(tracks, out, "--force" in flags), (tracks, out, flags, found)


LABELS = b"0.00\t0.01\tann\n"
LIST = (
    "speaker  spoken           played            late  trimmed\n"
    "ann      0:00.00-0:00.01  0:00.00-0:00.01  0.00s    0.00s\n"
)
UNUSABLE_FOR_LABELS = {
    "folder": "it's a folder",
    "pipe": "it's a pipe, a socket or a device that can't be used here",
    "/dev/null": "the path or the operation is invalid",
    "out.txt": "the path or the operation is invalid",  # A link to itself can't be looked up.
    "out.wav": "it's the same file as --out",
}


def run_with_labels(out, links, flags):
    """Returns the exit code, the messages and the changes. Only a refused run prints no list."""
    done, changes = run_fully(["ann", "-o", out, "--labels", *flags], links)
    assert done.stdout == ("" if done.returncode == 2 else LIST), (out, links, flags)
    return done.returncode, done.stderr, changes


def expected_with_labels(target, is_forced):
    if target in NAMES_OF_ANN:
        return refused("the labels' file out.txt is one of the tracks, so choose another --out")
    if target in TAKEN and not is_forced:
        return refused("out.txt already exists, so choose another --out, or add --force to replace it")
    if target in UNUSABLE_FOR_LABELS:
        return 1, f"one-voice: out.txt: {UNUSABLE_FOR_LABELS[target]}\n", {"out.wav": TRACK}
    return 0, "", {"out.wav": TRACK, (TAKEN | FREE)[target]: LABELS}


def check_labels():
    targets = [*NAMES_OF_ANN, *TAKEN, *FREE, *UNUSABLE_FOR_LABELS]
    for target, flags in itertools.product(targets, [[], ["--force"]]):
        found = run_with_labels("out.wav", {"out.txt": target}, flags)
        assert found == expected_with_labels(target, "--force" in flags), (target, flags, found)

    # They go beside the name that was typed, in any folder, even if that's a link.
    for out, track, labels in [
        ("folder/new.wav", "folder/new.wav", "folder/new.txt"),
        ("folder/.wav", "folder/.wav", "folder/.txt"),
        ("\udcff.WAV", "\udcff.WAV", "\udcff.txt"),
        ("to-new", "new", "to-new.txt"),
    ]:
        assert run_with_labels(out, {}, []) == (0, "", {track: TRACK, labels: LABELS}), out

    message = "one-voice: out.txt: it's the same file as --out\n"
    assert run_with_labels("out.wav", {"out.wav": "out.txt"}, []) == (1, message, {"out.txt": TRACK})

    longest = "x" * os.pathconf(".", "PC_NAME_MAX")
    message = f"one-voice: {longest}.txt: the path or the operation is invalid\n"
    assert run_with_labels(longest, {}, []) == (1, message, {longest: TRACK})


def check_advice():
    """Follows each refusal's advice, which has to name just the files that are then replaced."""
    targets = ["to-ann", "bo", "also-bo", "empty", "to-link", "new", "folder", "pipe"]
    for out, labels, flags in itertools.product(targets, [*targets, "out.txt"], [[], ["--labels"]]):
        links = {"out.wav": out, "out.txt": labels}
        arguments = ["ann", "-o", "out.wav", *flags]
        refusal, _ = run_fully(arguments, links)
        if "--force" not in refusal.stderr:
            continue

        _, changes = run_fully([*arguments, "--force"], links)
        replaced = changes.keys() & TAKEN.values()
        named = {TAKEN[target] for name, target in links.items() if name in refusal.stderr}
        is_hopeless = out in UNUSABLE or (flags and labels in NAMES_OF_ANN)
        assert replaced == (set() if is_hopeless else named), (links, flags, refusal.stderr)


def check_redirections():
    Path("ann").write_bytes(TRACK)
    for redirection, kept in [
        ("> out.txt 2>&1", f"{LIST}one-voice: out.txt: it's where the list goes\n"),
        ("2> out.txt > list", "one-voice: out.txt: it's where the warnings go\n"),
    ]:
        command = f'"$PROGRAM" ann -o out.wav --labels --force {redirection}'
        assert subprocess.run(command, shell=True, timeout=30).returncode == 1
        assert Path("out.txt").read_text() == kept and Path("out.wav").read_bytes() == TRACK

        # Since --force leaves that file alone, a refusal doesn't name it.
        command = command.replace(" --force", "")
        assert subprocess.run(command, shell=True, timeout=30).returncode == 2
        assert Path("out.txt").read_text().startswith("one-voice: out.wav already exists, so")


check_outputs()
check_labels()
check_advice()
check_redirections()
