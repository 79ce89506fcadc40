# Notes

## Rules that must always hold
1. I never hear two people at once, and nobody's remark is interrupted by another.
2. Remarks play in the order they began.
3. Speech reaches me sample for sample, with its lead-in. Only silence is ever shortened.
4. Sound is lost only when the pool is full, and every lost stretch is listed with its speaker.
5. The list tells the truth about when each remark was played, and how late.
6. The sound that waits never takes more room than the pool, however long the conversation.
7. Without `--force`, no file that I had when the run started is changed. A track is never changed, even with it, and a failed run leaves no half-written track.
8. The warning about noise names every speaker who has a played remark of over a minute, and nobody else.
9. Sound that reaches its speaker's threshold is speech, unless it's a leak of another's louder speech, which is itself played or listed as lost. The leak shown counts all such leaks.
10. With `auto`, a speaker's thresholds depend on their own sound alone, and are never above -25.
11. With `--labels`, every played remark has exactly one label, which covers just that remark in the output and names its speaker.
12. The track, the list and the warnings are the same with `--labels` as without it, unless rule 7 refuses the run.
13. A track is played to its last sample or refused, and a whole track is never refused for a whole tag.
14. A refusal that suggests `--force` names every file that it would replace.
15. A silence in which nobody spoke is never kept more than once.

## Other rules
- Remarks whose speech begins in the same 10 ms chunk play in the order of the command line, and then of the channels.
- A remark keeps its turn through its own pauses. While it plays as it's spoken they can't be trimmed, since there's nothing to skip ahead to.
- A full pool keeps what's waiting, and loses the newest sound, from the remarks that began last.
- A `--pool` that's over 2 GiB is cut down without a warning.
- A pause is trimmed by the backlog at the time it's spoken, and no further once it's waiting. Its limit falls in a straight line from `--max-pause` to nothing, at `--catch-up` or at a full pool if that comes first.
- A silence in which nobody spoke is kept before a late remark, up to the same limit. Of remarks that begin in the same chunk, only the first in order can have it, even if that one is lost, and the others get no gap. The `trimmed` column counts only pauses inside a remark.
- Between remarks the output is pure silence, without the tracks' background noise.
- Listed times include the lead-in and the tail, and `late` is how late the remark started. A remark that's lost entirely has only `lost` rows.
- Silence is sound below its speaker's threshold, or a leak. Any other chunk is speech, even a click. A constant offset in the samples doesn't count as loudness.
- `auto` divides a speaker's own chunks into stretches of 1,000. A short last chunk counts as one, and the silence that extends a shorter track doesn't.
- Of a stretch's n chunks, its noise is the next after the quietest n/10, rounded down. That level is rounded up to a whole dBFS. Pure silence, or an empty track, gives a threshold of -45.
- A last stretch of under 1,000 chunks keeps the threshold before it, if there is one.
- A leak can't make another chunk a leak, and nor can a speaker's own speech. A leak may be a lead-in, a tail or a pause, and never begins a remark.
- Speech that's exactly `--leak` louder makes a leak. So that rounding doesn't decide that, it may fall short by a billionth of its power.
- The warning about noise gives the speaker's longest played remark as it was spoken, with its lead-in and tail and whatever was trimmed or lost. That's rounded as the list's lengths are, and exactly 60.00s gets no warning.
- Warnings about noise come before all others, in the speakers' order, whether or not sound was lost.
- The warning about noise suggests `auto` only to a speaker who isn't on it.
- A speaker with no speech at all gets a warning on standard error. It suggests a higher `--leak` if they had leaks, and otherwise a lower `--threshold`.
- The channels of one file are named `call.wav:1`, `call.wav:2` and so on. A file may have up to 256, at 1,000 to 768,000 Hz, so that a damaged header can't ask for all the memory.
- Shorter tracks are taken to end in silence. The output is a whole number of chunks, and at least as long as the longest track. Options' times are rounded up to whole chunks, and can't be over 24 hours.
- A track with fewer samples than its header says is refused, unless the size is a placeholder for an unknown one. In a file that's only 0xffffffff, and in a pipe it's any size within 64 KiB of 2 or 4 GiB.
- Samples or a section of an odd size may be followed by a byte of padding, which can't be printable ASCII. It isn't one of the 7 stray bytes.
- Past the size that the header gives for the whole file, what begins like a tag is never taken for a section. A tag that's cut to 7 bytes or fewer counts as stray bytes.
- An ID3v2 tag has to be of version 2.2, 2.3 or 2.4. An APE tag with no header has to be well-formed items, and then a footer that gives their size.
- If anyone is on `auto`, every track is read 1,000 chunks ahead. That sound isn't waiting for its turn yet, so it takes no room in the pool and adds no lateness.
- A track may be a pipe, which is read until it's closed. Tracks are read in step, so a program that writes several has to write them in step too. What follows a track's samples is read only once every track's samples have ended.
- Of several tracks with damaged ends, the first is named. If any track is a pipe, it's the first that's found.
- The output has to be a file, with or without `--force`. One of over 4 GiB has an unknown size in its header.
- An output that's one of the tracks is reported first, then one that exists, then the same two for the labels' file, then a track that can't be opened, and then a wrong count of thresholds.
- The refusal of an output that exists names the labels' file too, unless `--force` would leave that alone because it's a track, isn't a file, can't be looked up, or is where the list or the warnings go. Two names that lead to one file are both given.
- An output that's a link is followed, and the link stays. One that leads to nothing needs no `--force`.
- If standard output is redirected to a file, `-o /dev/stdout` is a link to a file that exists. With `--force` it's refused as a device.
- A run that's killed outright or runs out of memory leaves a hidden temporary file beside the output, until the next run that starts to save that output. That file is the program's own, so rule 7 doesn't cover it, even if it's read through a link or standard input. A track with such a name is refused, so that it isn't removed.
- The labels' name comes from the output's as it was typed, even if that's a link. A final `.wav` may mix small and capital letters, and may be the whole name.
- The labels' file is treated as the output is: it has to be a file, a link to it is followed, and it's saved whole or not at all.
- If the labels' name can't even be looked up, as when it's too long, only the labels fail.
- Only the labels fail if their name leads to the output, or to a file that the list or the warnings are redirected to, even with `--force`.
- The labels are saved after the track and before the list, so a closed pipe doesn't lose them. Their error comes after the warnings, and isn't shown if the list couldn't be printed.
- Old labels stay beside a new track if the run has no `--labels`, or fails or is stopped before it saves them. Two runs that save one output at once may leave one's track and the other's labels.
- A label's times are rounded as the list's are. So where a chunk isn't exactly 10 ms, as at 22,050 Hz, they may be up to 5 ms from the remark's edges.
