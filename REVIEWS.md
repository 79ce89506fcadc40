# Reviews

## 2027-01-08, at ae60cf8
One bug was found. It needs an unusual file, but drops speech without a word.

### Bug: sound after a tag, or after samples that look like one, is dropped
This Python makes two tracks:

    import struct
    def wav(samples, size):  # 8-bit mono, 8,000 Hz
        return struct.pack("<4sI8sIHHIIHH4sI", b"RIFF", 36 + size, b"WAVEfmt ",
                           16, 1, 1, 8000, 8000, 1, 8, b"data", size) + samples
    second = b"Az" * 4000
    part = wav(second, 8000) + b"TAG" + bytes(125)
    open("joined.wav", "wb").write(part + part)
    open("stopped.wav", "wb").write(wav(second + bytes([84, 65, 71]) + second * 9, 8000))

joined.wav is two recordings of a second each, with ID3v1 tags, joined as `cat` would. stopped.wav has ten seconds of speech and a header that says one. It has no tag, but its next three samples spell `TAG`.

- **Input:** `one-voice joined.wav -o out.wav`, and the same for stopped.wav.
- **Right answer:** exit with 1, save nothing, and say `it has more samples than its header says, or a damaged end`. NOTES.md says that such a track is refused, and its rule 4 that sound is lost only when the pool is full. That's the answer without the tags, or with 72 in place of 71.
- **What it did:** it exited with 0, saved just the first second, and listed one remark, 0:00.00-0:01.00. There was no `lost` row and no warning. It does the same with ID3v2 and APE tags, with samples that spell `ID3`, and through a pipe.

### For the owner to decide
Each of these was seen. They're allowed by the rules, or left open, but could hurt a user.

1. **`--force` can destroy a file that was never mentioned.** With an old lesson.wav, and my own notes in lesson.txt, `-o lesson.wav --labels` is refused with a message about lesson.wav alone: "add --force to replace it". Doing so replaces the notes too. A read-only file is replaced as well. Should the refusal name both files?
2. **`auto` can drop speech with no warning.** Ten unbroken seconds at -30 dBFS vanished from a track that had a louder remark too. So did three seconds at -30 in a last, short stretch, after a fan at -36 had stopped. The only sign is the threshold shown. README.md gives the first limit, but not the second.
3. **So can `--leak`, or a fixed threshold.** With `--leak 12`, two seconds at -26 under another's -12 show only as `leak 2.00s`. For a speaker at -47, one click is enough to prevent the warning that no speech was found.
4. **Old labels stay beside a new track,** after a forced run without `--labels`. They then give the wrong times and speakers, and nothing says so.
5. **A file that appears during a run is replaced without `--force`.** Two overlapping runs with one output both exited with 0, and the slower one replaced the other's track and labels.
6. **The list can be lost in a run that exits with 0,** and with it the times of what was lost. `-o o.wav --labels --force | tee o.txt` left just the labels in o.txt, and `-o o.wav --force > o.wav` left just the track.
7. **A pipe hides what's behind it.** One with a placeholder size that broke off after 2.5 of its 10 seconds was taken as whole. `<(cat ann.wav) bo.wav -o ann.wav --force` replaces ann.wav.
8. **A track that's rewritten in place during a run,** at the same size, is played as part old and part new, with no warning.
9. **`--pool` doesn't limit the sound that's read ahead to find pauses.** Two 20-minute tracks at 48 kHz, with `--pool 1s --max-pause 10m`, took 113 MB.

### What else was tried, and held
- 2,000 random conversations against a separate model, with every encoding, uneven rates and ends, `auto`, `--leak`, and options down to zero. The track, the list's rows, the lines after it and the labels all matched. About 500 of them filled the pool.
- 41 odd names for the output and 19 for a speaker, and the list or the warnings sent to a socket, a terminal, a full device or nowhere.
- Files and pipes that were cut short, joined, nested or empty, or held NaN. One track given twice, and the output fed back in.
- Signals, a pipe that stalled for 75 s, a track that was truncated or renamed over during a run, and a size limit that stopped the track or just the labels.
- Remarks of 60.00s and 60.01s, options of 24 hours, 256 channels (1.4 s), 2,000 tracks (0.3 s), and an output of 4.4 GB (10 s).

## 2027-01-08, at 3db9bba
A second look at the same code, so the bug above is still there. Two small bugs were found, and neither loses sound. This Python makes their tracks:

    import struct
    def wav(name, *parts, end=b""):  # hundredths of a second of silence, speech, silence
        samples = b"".join((b"Az" if i % 2 else b"\x80\x80") * 40 * n for i, n in enumerate(parts))
        open(name, "wb").write(struct.pack("<4sI8sIHHIIHH4sI", b"RIFF", 36 + len(samples),
            b"WAVEfmt ", 16, 1, 1, 8000, 8000, 1, 8, b"data", len(samples)) + samples + end)
    wav("ann.wav", 200, 50, 50)
    wav("bo.wav", 200, 50, 50)
    wav("bo-later.wav", 201, 50, 49)
    item = struct.pack("<II", 6, 0) + b"Title\0Lesson"
    footer = b"APETAGEX" + struct.pack("<IIII", 2000, len(item) + 32, 1, 0) + bytes(8)
    wav("tagged.wav", 200, 50, 50, end=item + footer)

### Bug: when two people begin together, the silence before them is played twice
- **Input:** `one-voice ann.wav bo.wav -o out.wav`. Both speak from 2.00 to 2.50, after silence.
- **Right answer:** Bo plays at 0:02.65-0:03.45, straight after Ann, and is 0.80s late. The only silence before them has already been played in full, before Ann. The spec has pauses shortened to catch up, and NOTES.md has a silence kept, but nothing adds one. With bo-later.wav, which begins 10 ms later, he does play at 0:02.65.
- **What it did:** it put 0.58s of new silence after Ann, and played Bo at 0:03.23-0:04.03, 1.38s late. With four who begin together, each of the last three gets such a gap.
- **Note:** `Run.check_gaps`, in src/conversation.tests, expects this gap, and NOTES.md's line on silences can be read to allow it. Nothing says that it's meant. If it is, NOTES.md should.

### Bug: a whole track with an APE tag is refused, if the tag has no header
- **Input:** `one-voice tagged.wav -o out.wav`. Its tag has just the items and the footer, as APEv2 allows and APEv1 requires. Such files are rare.
- **Right answer:** exit with 0, and play it as ann.wav is played. NOTES.md says that an APE tag may follow the samples, and the same tag with a header is accepted.
- **What it did:** it exited with 1, saved nothing, and said `it has more samples than its header says, or a damaged end`. It says the same of 100 zeros and then a line break, though NOTES.md allows both, and each is accepted alone.

### For the owner to decide
Each of these was seen. The numbers go on from the list above.

10. **With an unknown size in the header, whatever follows the samples is played as sound,** with exit 0 and no warning. A 30 KB tag became a remark of loud noise. When two such stereo recordings with 78-byte headers were joined, the speakers changed places in the second. In 24-bit mono, the second became unbroken noise.
11. **A click can put an answer before its question.** Ann speaks from 1.2 to 1.7, and Bo answers at 1.9. A 10 ms click at -40 dBFS in Bo's track, at 1.0, has his whole answer played first. Should a remark need more than one chunk of speech to take its turn?
12. **A stereo recording of one person has every remark played twice,** with no warning, even with `--leak 3`. README.md says to make it mono first, but it's an easy mistake. Should two channels that are the same get a warning?
13. **Speech can be lost while the pool holds pauses.** Bo said six half-second words, a second apart, under Ann's ten seconds. With `--pool 5s`, 0.96s was lost, with his last word, while 1.15s of his pauses were kept. With `--catch-up 0` nothing was lost, but the warning suggests only a larger pool.
14. **A label doesn't show that its remark is incomplete.** A remark that lost all its speech, and kept 0.10s of its tail, got an ordinary label over pure silence.
15. **Short mutes defeat `auto`, with no warning.** A fan at -38 dBFS, with 1.1s of pure silence in every ten, left the threshold at -45. The fan was played as six remarks, each too short for the warning about noise, and the other speaker was 8 to 12 seconds late.
16. **`--leak` misses the end of an echo that's over 100 ms late,** as one over a delayed connection may be. With an echo 300 ms late and 20 dB down, `--leak 12` played its last 200 ms as the other speaker's remark.

### What else was tried, and held
- 750 valid files with odd, empty and large sections around the samples, in every encoding and three kinds of format section. Each played as its bare samples do. Those, and 750 with damaged headers, gave the same answer from a file as from a pipe that was fed in uneven pieces, down to a byte. None panicked.
- 41 odd, wrong or repeated options, and outputs named through a link and `..`, or by a descriptor.
- Ctrl-C to a whole pipeline, 60 times, and during a run on files, 10 times. The old track and labels were kept each time, and the runs on files left no temporary file. A signal that was ignored at the start, as under `nohup`, stays ignored.
- A named pipe that was closed and opened again, one pipe given twice, closed standard streams, and 10,240 warnings to a reader that stalled for 12 s.
- A list of 2.16 million rows, with as many labels (2.7 s, 1.3 GB). Time and memory grew in step with the rows. 256 channels at 768,000 Hz and 32 bits, with `auto` and `--leak`, took 4 s and 1.8 GB for 1.1s of sound.
