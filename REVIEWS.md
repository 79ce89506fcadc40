# Reviews

## 2027-01-08, at ae60cf8
One bug was found. It needs an unusual file, but drops speech without a word.

### Bug: sound after a tag, or after samples that look like one, is dropped
This Python makes two tracks:

    import struct
    def wav(samples, size):  # 8-bit mono, 8,000 Hz
        return struct.pack("<4sI8sIHHIIHH4sI", b"RIFF", 36 + size, b"WAVEfmt ",
                           16, 1, 1, 8000, 8000, 1, 8, b"data", size) + samples
    second = b"Az" * 4000
    part = wav(second, 8000) + b"TAG" + bytes(125)
    open("joined.wav", "wb").write(part + part)
    open("stopped.wav", "wb").write(wav(second + bytes([84, 65, 71]) + second * 9, 8000))

joined.wav is two recordings of a second each, with ID3v1 tags, joined as `cat` would. stopped.wav has ten seconds of speech and a header that says one. It has no tag, but its next three samples spell `TAG`.

- **Input:** `one-voice joined.wav -o out.wav`, and the same for stopped.wav.
- **Right answer:** exit with 1, save nothing, and say `it has more samples than its header says, or a damaged end`. NOTES.md says that such a track is refused, and its rule 4 that sound is lost only when the pool is full. That's the answer without the tags, or with 72 in place of 71.
- **What it did:** it exited with 0, saved just the first second, and listed one remark, 0:00.00-0:01.00. There was no `lost` row and no warning. It does the same with ID3v2 and APE tags, with samples that spell `ID3`, and through a pipe.

### For the owner to decide
Each of these was seen. They're allowed by the rules, or left open, but could hurt a user.

1. **`--force` can destroy a file that was never mentioned.** With an old lesson.wav, and my own notes in lesson.txt, `-o lesson.wav --labels` is refused with a message about lesson.wav alone: "add --force to replace it". Doing so replaces the notes too. A read-only file is replaced as well. Should the refusal name both files?
2. **`auto` can drop speech with no warning.** Ten unbroken seconds at -30 dBFS vanished from a track that had a louder remark too. So did three seconds at -30 in a last, short stretch, after a fan at -36 had stopped. The only sign is the threshold shown. README.md gives the first limit, but not the second.
3. **So can `--leak`, or a fixed threshold.** With `--leak 12`, two seconds at -26 under another's -12 show only as `leak 2.00s`. For a speaker at -47, one click is enough to prevent the warning that no speech was found.
4. **Old labels stay beside a new track,** after a forced run without `--labels`. They then give the wrong times and speakers, and nothing says so.
5. **A file that appears during a run is replaced without `--force`.** Two overlapping runs with one output both exited with 0, and the slower one replaced the other's track and labels.
6. **The list can be lost in a run that exits with 0,** and with it the times of what was lost. `-o o.wav --labels --force | tee o.txt` left just the labels in o.txt, and `-o o.wav --force > o.wav` left just the track.
7. **A pipe hides what's behind it.** One with a placeholder size that broke off after 2.5 of its 10 seconds was taken as whole. `<(cat ann.wav) bo.wav -o ann.wav --force` replaces ann.wav.
8. **A track that's rewritten in place during a run,** at the same size, is played as part old and part new, with no warning.
9. **`--pool` doesn't limit the sound that's read ahead to find pauses.** Two 20-minute tracks at 48 kHz, with `--pool 1s --max-pause 10m`, took 113 MB.

### What else was tried, and held
- 2,000 random conversations against a separate model, with every encoding, uneven rates and ends, `auto`, `--leak`, and options down to zero. The track, the list's rows, the lines after it and the labels all matched. About 500 of them filled the pool.
- 41 odd names for the output and 19 for a speaker, and the list or the warnings sent to a socket, a terminal, a full device or nowhere.
- Files and pipes that were cut short, joined, nested or empty, or held NaN. One track given twice, and the output fed back in.
- Signals, a pipe that stalled for 75 s, a track that was truncated or renamed over during a run, and a size limit that stopped the track or just the labels.
- Remarks of 60.00s and 60.01s, options of 24 hours, 256 channels (1.4 s), 2,000 tracks (0.3 s), and an output of 4.4 GB (10 s).
