# One Voice at a Time

People who talk over a delayed connection often speak at once. `one-voice` takes a sound track for each speaker, and writes one track in which every remark is played whole, in the order they began. It shortens pauses to catch up, and lists how late each remark was.

Build it with `stet release -o out/one-voice`. Then:

    $ out/one-voice ann.wav bo.wav -o both.wav
    speaker  spoken           played            late  trimmed
    ann.wav  0:00.35-0:04.95  0:00.35-0:04.95  0.00s    0.00s
    bo.wav   0:01.55-0:06.25  0:04.95-0:09.43  3.40s    0.22s
    ann.wav  0:09.35-0:11.15  0:10.03-0:11.83  0.68s    0.00s

The tracks are WAV files that start at the same moment, with the same sample rate and the same kind of sample: 8, 16, 24 or 32-bit integers, or 32-bit floats. Each channel is a speaker, so a call recorded in stereo needs only its one file, and a stereo recording of one person should be made mono first.

Remarks wait in a pool of a fixed size. If it fills, the list says what was lost:

    $ out/one-voice ann.wav bo.wav -o both.wav --pool 2s
    speaker  spoken           played            late  trimmed
    ann.wav  0:00.35-0:04.95  0:00.35-0:04.95  0.00s    0.00s
    bo.wav   0:01.55-0:06.25  0:04.95-0:08.24  3.40s    0.58s
    bo.wav   0:04.12-0:04.95  lost
    ann.wav  0:09.35-0:11.15  0:09.35-0:11.15  0.00s    0.00s
    one-voice: bo.wav: 0.83s was lost, so try a larger --pool

| Option | Default | What it sets |
|-|-|-|
| `--threshold` | -45 | The level, in dBFS, from which sound is speech. Raise it if noise runs remarks together. |
| `--lead-in` | 150ms | How much is always kept before speech. |
| `--tail` | 150ms | How much is always kept after speech. |
| `--max-pause` | 700ms | The longest pause inside a remark, from a tail to the next lead-in. So by default, over a second of silence ends a remark. |
| `--catch-up` | 5s | The backlog at which pauses are trimmed to nothing. |
| `--pool` | 60s | How much sound can wait, for all speakers together. |

It exits with 0 if the track and the list were written, even if sound was lost, with 1 if something couldn't be read or written, and with 2 for a wrong command line.

## How it works
Sound moves in chunks of 10 ms. For each speaker, src/detector.stet labels them as speech, lead-in, tail, pause or idle. src/player.stet links each remark's chunks into a chain in src/pool.stet, and plays the oldest chain. Tracks are streamed, so an hour of three speakers at 48 kHz takes about a second, and 14 MB of memory.

## What's proved
- The times that the player records for remarks never overlap, are in the order the remarks began, and are never before they were spoken.
- The detector labels a chunk as speech exactly when it was told that it's speech, and labels the chunks just before the speech that it holds as a lead-in.
- When the player stores a chunk of speech, lead-in or tail, it's never trimmed. Its remark's chain grows by one, or else the pool is full and the chunk is recorded as lost, with its speaker and time.
- The pool never holds more than its capacity, and adding or removing a chunk allocates nothing.
- The limit on a pause is the longest pause when nothing waits, never rises with the backlog, and is zero from the catch-up backlog on.
- Parsing a WAV file's format section can't crash.

## What's only tested
- That the output's samples are the input's, unchanged and where the list says, and that all speech, lead-ins and tails are either there or in the printed list. This is tested on generated conversations and drawn examples, and on an hour's call through the built program. The sound is synthetic, so the defaults haven't been tuned on real voices.
- That chains keep their chunks apart and in order, and where tails and remarks end. Both are compared with plain models.
- Measuring loudness, reading and writing WAV files, and printing the list.
- That no track is overwritten, and that the output is saved whole or not at all, under simulated crashes, disk faults and a second run.

Other indexes and sums are checked at run time, and so is the rule that a playing remark always has its next chunk.
