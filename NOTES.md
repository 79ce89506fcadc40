# Notes

## Rules that must always hold
1. I never hear two people at once, and nobody's remark is interrupted by another.
2. Remarks play in the order they began.
3. Speech reaches me sample for sample, with its lead-in. Only silence is ever shortened.
4. Sound is lost only when the pool is full, and every loss is listed with its speaker.
5. The list tells the truth about when each remark was played, and how late.
6. The sound that waits never takes more room than the pool, however long the conversation.
7. Without `--force`, no file that I had when the run started is changed. A track is never changed, even with it, and a failed run leaves no half-written track.
8. The warning about noise names every speaker who has a played remark of over a minute, and nobody else.
9. Sound that reaches its speaker's threshold is speech, unless it's a leak of another's louder speech, which is itself played or listed as lost. The leak shown counts all such leaks.
10. With `auto`, a speaker's thresholds depend on their own sound alone, and are never above -25.
11. With `--labels`, every played remark has exactly one label, which covers just that remark in the output and names its speaker.
12. The track, the list and the warnings are the same with `--labels` as without it, unless rule 7 refuses the run.
13. A track is played to its last sample or refused, and a whole track is never refused for a whole tag.
14. A refusal that suggests `--force` names every file that it would replace.
15. A silence in which nobody spoke is never kept more than once.

## Other rules
These are the ones that neither SPEC.md nor README.md gives.

### Finding speech
- **Loudness.** A constant offset in the samples doesn't count.
- **`auto`.** A speaker's stretches have only their own chunks, so a short last chunk counts, and the silence that extends a shorter track doesn't. The size of the quietest tenth is rounded down, and the noise is rounded up to a whole dBFS. An empty track has a threshold of -45.
- **Leaks.** A leak may be a lead-in, a tail or a pause, but never begins a remark by itself. Speech that's exactly `--leak` louder makes one, and so that rounding doesn't decide that, it may fall short by a billionth of its power.

### Playing
- **Ties.** Remarks whose speech begins in the same chunk play in the order of the command line, and then of the channels.
- **Pauses.** A pause is trimmed by the backlog at the time it's spoken, and no further once it's waiting. Its limit falls in a straight line from `--max-pause` to nothing, at `--catch-up` or at a full pool if that comes first. A remark keeps its turn through its pauses, and they aren't trimmed while it plays as it's spoken.
- **Gaps.** A silence in which nobody spoke is kept before a late remark, up to the limit for a pause. Of remarks that begin in the same chunk, only the first can have it, even if that one is lost.
- **A full pool** keeps what's waiting, and loses the newest sound, from the remarks that began last.

### Warnings
- **Noise.** These warnings come before all others, in the speakers' order, whether or not sound was lost. Each gives the speaker's longest played remark as it was spoken, with its lead-in, its tail and whatever was trimmed or lost, rounded as in the list. It suggests `auto` only to a speaker who isn't on it.
- **No speech.** A speaker with none gets a warning on standard error, which suggests a higher `--leak` if they had leaks, and otherwise a lower `--threshold`.

### Reading tracks
- **Missing samples.** A track with fewer samples than its header says is refused, unless the size stands for an unknown one. In a file that's only 0xffffffff, and in a pipe it's any size within 64 KiB of 2 or 4 GiB.
- **Padding.** Samples or a section of an odd size may be followed by a byte of padding, which can't be printable ASCII. It isn't one of the 7 stray bytes.
- **Tags.** An ID3v2 tag has to be of version 2.2, 2.3 or 2.4. An APE tag with no header has to be well-formed items, and then a footer that gives their size. A tag that's cut to 7 bytes or fewer counts as stray bytes. Past the size that the header gives for the whole file, what begins like a tag is never taken for a section.
- **Damaged ends.** What follows a track's samples is read only once every track's samples have ended. Of several tracks with damaged ends, the first is named, or if any track is a pipe, the first that's found.

### Saving
- **The output** is a whole number of chunks. One of over 4 GiB has an unknown size in its header.
- **Where files are saved.** The output and the labels each have to go to a file, even with `--force`. A link is followed and stays a link, and one that leads to nothing needs no `--force`. If standard output is redirected to a file, `-o /dev/stdout` is refused as a file that exists, or with `--force` as a device.
- **The order of errors.** An output that's one of the tracks is reported first, then one that exists, then the same two for the labels' file, then a track that can't be opened, and then a wrong count of thresholds.
- **The labels** are named after the output as it was typed, even if that's a link. Its final `.wav` may mix small and capital letters, and may be the whole name. Their times are rounded as the list's are, so where a chunk isn't exactly 10 ms, as at 22,050 Hz, they may be up to 5 ms from the remark's edges.
- **Only the labels fail,** even with `--force`, if their name can't be looked up, isn't a file, or leads to the output or to a file that the list or the warnings are redirected to. Their error isn't shown if the list couldn't be printed.
- **The refusal of an output that exists** doesn't name a labels' file that's a track, isn't a file, can't be looked up, or is where the list or the warnings go. Two names that lead to one file are both given.
- **Temporary files.** A run that's killed outright or runs out of memory leaves a hidden one beside the output, until the next run that starts to save that output. That file is the program's own, so rule 7 doesn't cover it, even if it's read through a link or standard input. A track with such a name is refused, so that it isn't removed.
