# One Voice at a Time

Language partners who talk over a delayed connection often speak at once, which makes both of them hard for a learner to follow. `one-voice` takes a sound track for each speaker, and writes one track that plays their remarks whole, one after another, in the order they began. It shortens pauses to catch up, and lists how late each remark was played.

## Try it
You need Stet to build the program, and Python 3 to make the example's tracks. In those, two tones stand in for Ann and Bo, and Bo talks over Ann. Run these commands from the top of the checkout. The first takes a few minutes, since it checks the proofs and runs the tests.

    $ stet release -o out/one-voice
    $ cd demo
    $ python3 make_tracks.py
    $ ../out/one-voice ann.wav bo.wav -o both.wav
    speaker  spoken           played            late  trimmed
    ann.wav  0:00.35-0:04.95  0:00.35-0:04.95  0.00s    0.00s
    bo.wav   0:01.55-0:06.25  0:04.95-0:09.46  3.40s    0.19s
    ann.wav  0:09.35-0:11.15  0:10.06-0:11.86  0.71s    0.00s

Play both.wav, and you'll hear Bo wait until Ann has finished. To run the last command again, add `--force`, since both.wav now exists. The later examples run in the same folder.

Each row of the list is one remark. It says when the remark was `spoken`, when it's `played` in the output, how `late` it starts there, and how much was `trimmed` from the pauses inside it. The times include a short lead-in before the speech and a tail after it, which keep soft syllables from being cut off. Between remarks the output is pure silence, without the tracks' background noise.

## Options
The command is `one-voice TRACK... -o OUT`, with any of these options. The program handles sound in chunks of 10 ms, so it rounds each time up to whole chunks.

| Option | Default | What it sets |
|-|-|-|
| `--labels` | off | Whether labels for an audio editor are saved beside the output. |
| `--threshold` | -45 | The level, in dBFS, from which sound is speech, or `auto`. Raise it if noise runs remarks together. |
| `--leak` | off | How far below another's speech a sound is taken for its leak, from 3 to 60 dB. |
| `--lead-in` | 150ms | How much is always kept before speech. |
| `--tail` | 150ms | How much is always kept after speech. |
| `--max-pause` | 700ms | The longest pause inside a remark, from a tail to the next lead-in. So by default, over a second of silence ends a remark. |
| `--catch-up` | 5s | The backlog at which pauses are trimmed to nothing. |
| `--pool` | 60s | How much sound can wait, for all speakers together. The pool is this long, or the most whole chunks that fit in 2 GiB, whichever is less. |

## Your own tracks
The tracks have to be WAV files that start at the same moment, with the same sample rate and the same kind of sample: 8, 16, 24 or 32-bit integers, or 32-bit floats. A track may also be a pipe, which is read until it's closed. Shorter tracks are taken to end in silence.

Each channel is a speaker, so a call that was recorded in stereo needs only its one file. Its speakers are listed as `call.wav:1` and `call.wav:2`.

A track is played to its last sample, or refused. After the samples that its header counts, it may have whole sections, zeros and whole ID3v1, ID3v2 or APE tags, in any order, and then up to 7 stray bytes. An APE tag needs no header. Anything else is refused, such as a second recording or a tag that's cut short.

## When the pool fills
Remarks wait for their turn in a pool of a fixed size. If it fills, the list says what was lost:

    $ ../out/one-voice ann.wav bo.wav -o small.wav --pool 2s
    speaker  spoken           played            late  trimmed
    ann.wav  0:00.35-0:04.95  0:00.35-0:04.95  0.00s    0.00s
    bo.wav   0:01.55-0:06.25  0:04.95-0:08.24  3.40s    0.50s
    bo.wav   0:04.04-0:04.95  lost
    ann.wav  0:09.35-0:11.15  0:09.35-0:11.15  0.00s    0.00s
    one-voice: bo.wav: 0.91s was lost, so try a larger --pool

A remark has a played row if any of it was played, even just its tail, and `late` counts from its start as it was spoken, even if that start was lost. Its `lost` rows say what's missing, and a remark that was lost entirely has only those.

## Noise and leaks
A track whose background noise reaches the threshold is one long remark, and everyone else waits for it. So each speaker with a played remark of over a minute gets a warning like this:

    one-voice: b.wav: one remark lasts 1200.00s, so if that is noise, try a higher --threshold, or auto

In the example's noisy.wav, Bo's microphone also picks up a fan and Ann's voice. `--threshold auto` deals with the fan, and `--leak` with the voice:

    $ ../out/one-voice ann.wav noisy.wav -o clean.wav --threshold auto --leak 12
    speaker    spoken           played            late  trimmed
    ann.wav    0:00.35-0:04.95  0:00.35-0:04.95  0.00s    0.00s
    noisy.wav  0:01.55-0:06.25  0:04.95-0:09.46  3.40s    0.19s
    ann.wav    0:09.35-0:11.15  0:10.06-0:11.86  0.71s    0.00s

    ann.wav: threshold -45, leak 0.00s
    noisy.wav: threshold -32, leak 3.60s

`--threshold` takes one value for everyone, or one for each speaker in their order, counting channels, as in `--threshold -50,auto`. With `auto`, each stretch of 1,000 chunks, about ten seconds, gets a threshold 10 dB above its noise, within -45 to -25. Its noise is the next chunk after the quietest tenth.

With `--leak 12`, sound that reaches its threshold is a leak if another speaker has speech at least 12 dB louder, in the same 10 ms chunk or one of the 10 before it. A leak counts as silence.

With either, the last lines give each speaker's lowest and highest threshold. `--leak` adds the total of their leaks, played or not.

## Labels
To find a remark in an audio editor, add `--labels`, and import the text file that's saved beside the output:

    $ ../out/one-voice ann.wav bo.wav -o lesson.wav --labels
    speaker  spoken           played            late  trimmed
    ann.wav  0:00.35-0:04.95  0:00.35-0:04.95  0.00s    0.00s
    bo.wav   0:01.55-0:06.25  0:04.95-0:09.46  3.40s    0.19s
    ann.wav  0:09.35-0:11.15  0:10.06-0:11.86  0.71s    0.00s
    $ cat lesson.txt
    0.35	4.95	ann.wav
    4.95	9.46	bo.wav (3.40s late)
    10.06	11.86	ann.wav (0.71s late)

Each played row has a line, with its start and end in seconds, and its speaker, between tabs. The file has the output's name with `.txt` in place of a final `.wav`, or else added, so `take.2` gives `take.2.txt`.

## Saving and exit codes
If the output or the labels would replace a file, even an empty one or through a link, the whole run is refused. Add `--force` to replace that file, whole or not at all. If it would replace both files, the refusal names both. A run that would replace one of its own tracks is always refused. Saving also removes the hidden temporary file that a killed run left for the same output.

If the output can't be saved, no labels are. If only the labels fail, you still get the output, the list and the warnings, and then an error that names their file.

| Exit code | What it means |
|-|-|
| 0 | The output, the list and any labels were written, even if sound was lost. |
| 1 | Something couldn't be read or written. |
| 2 | The command line is wrong, or the output or the labels' file was refused because it exists or is a track. |
| 102 | There isn't enough memory for the pool and the sound that's read ahead. |

If the list goes to a pipe that's closed, the output and any labels are still saved. The program then exits with 1, or with 141 if that happens partway through the list.

## Limits
**Finding speech.** The program goes by loudness alone, and both `auto` and `--leak` are guesses.

- A voice that's taken for silence can be left out, and isn't listed as lost.
- A click or an "mm-hm" is a remark. One that comes just before a question can join the answer, and so put the answer before its question.
- With `auto`, noise that starts partway through a stretch can count as speech, and soft unbroken speech can count as noise.
- Short mutes defeat `auto`. If over a tenth of a stretch is pure silence, its threshold is -45, however loud the noise is in the rest.
- With `auto`, a short last stretch keeps the threshold before it, which can drop soft speech once the noise has stopped.
- With `--leak`, a quiet speaker talking under a loud one can count as a leak, and a leak inside a remark is still heard.
- `--leak` misses the end of an echo that's over 100 ms late, and plays it as the other speaker's remark.
- All test sound is synthetic, so the defaults haven't been tuned on real voices.

**The pool and memory.**

- Kept pauses take room in the pool, so a lower `--catch-up` can save speech that would be lost.
- The pool holds at most 2 GiB, which is about 6 hours at 48 kHz and 16 bits, or 93 minutes of 96 kHz floats. A larger `--pool` is cut down without a warning.
- At 2 GiB, the warning about lost sound still suggests a larger `--pool`, which can't help.
- The pool doesn't limit all memory. The list grows with the conversation, and every track is read ahead by `--lead-in`, `--tail` and `--max-pause` together, or to its end, and by ten seconds more with `auto`.
- No option's time can be over 24 hours.

**Tracks.**

- A file may have up to 256 channels, at 1,000 to 768,000 Hz.
- A stereo recording of one person has every remark played twice, so make it mono first.
- A track that ends in a `TAG+` or Lyrics3 block is refused.
- Samples that the header doesn't count aren't played if they happen to pass for a whole tag, a section, zeros or the stray bytes. Any 128 bytes that begin with `TAG` are a whole ID3v1 tag.
- A track whose header gives an unknown size is read to its end. So a tag or a second recording there is played as sound, and a track that breaks off is taken as whole.
- Tracks are read in step, so a program that writes several pipes has to write them in step too. Even then, the run hangs if a shorter track ends in a tag that's larger than a pipe holds.

**Your files and the labels.**

- The checks can't see a file behind a pipe. If a track is given as `<(cat ann.wav)`, then `-o ann.wav --force` replaces ann.wav.
- Nor can they see a file that changes during a run. One that appears under the name of the output or the labels is replaced, even without `--force`, and a track that's rewritten may be played as part old and part new.
- Old labels stay beside a new track if the run has no `--labels`, or fails or is stopped before it saves them. Two runs that save one output at once may leave one's track and the other's labels.
- A label doesn't show that part of its remark was lost.

## What's proved
Stet checks proofs of the claims in the code, and doesn't build a release unless they pass. A proof covers every input, while a test covers only those that it tries.

The following hold for any number of speakers, any sound and any options. They cover the sound from when it has been cut into 10 ms chunks until the output and the list are ready to be written. Reading the tracks and the options, and writing the results, are only tested.

"Speech" here is what the threshold and `--leak` take for speech. "Limits" says where that can be wrong.

- All speech, with its lead-in and tail, is played byte for byte during its own remark's turn, or else is listed as lost.
- Remarks never overlap, are played in the order that their lead-ins began, and are never played before they were spoken.
- No silence is kept twice. If there's a gap between a remark's turn and the one before, every remark played earlier had ended at least that long before it began, as they were spoken. So remarks that began together follow each other directly.
- Each played row is one whole remark, and no remark has two. At the row's played times, the output has just what was kept of that remark, in order, with no gap or repeat. The rest of the output is silence, and the output lasts at least as long as the tracks.
- Only pauses are trimmed from a remark, and a played remark's spoken length is its played, trimmed and lost lengths together.
- Sound is lost only when the pool is full. The lost rows cover just what was lost, once, with its speaker.
- A chunk is speech exactly when its measured loudness reaches its speaker's threshold and it isn't a leak.
- A chunk that reaches its threshold is a leak exactly when another speaker has speech that's at least `--leak` louder, in that chunk or the 10 before it. That speech is itself played or listed as lost, and each speaker's total counts just their leaks.
- A threshold that's given never moves. One on `auto` stays within -45 to -25, and follows just that speaker's own noise in each stretch, by the rule above. An empty stretch, or a short one after the first, leaves it as it was. Dividing the tracks into stretches is only tested.
- Lead-ins, tails, pauses and the ends of remarks fall exactly where the options put them, counted in chunks.
- The sound that waits for its turn never takes more room than the pool, and the pool never grows. That isn't a limit on all memory.
- The pool has the number of chunks that was asked for, or the most whole chunks that fit in 2 GiB, whichever is less.
- The formula for how much of a pause to keep gives the longest pause when nothing waits, never gives more for a larger backlog, and gives nothing from the catch-up backlog on. That pauses are really trimmed by it, so that the output catches up, is only tested.

The claims on `Conversation.finish`, in src/conversation.stet, sum most of those up. These are proved too:

- Saving the output, and its labels with `--labels`, is the only change to any file. Neither is saved unless a check has found that it isn't one of the tracks, and, without `--force`, that no file has its name. Those checks are made when the run starts, so they miss a file that appears later.
- The labels are saved only after the output has been saved, and a check has found that the two are different files. A run with `--labels` doesn't succeed without saving them.
- Each played row gives one label, in order, with its speaker, and its played times and lateness to the nearest hundredth of a second. Rounding never makes two overlap, or makes one empty. That the labels' file holds just those is only tested.
- The check for noise picks out a speaker exactly when one of their played rows was spoken for over 60.00s, after rounding, and finds the longest. That each such speaker gets the warning is only tested.
- Decoding the part of a WAV header that gives its rate, channels and kind of sample can't crash.

## What's only tested
- Tests check how much of each pause is kept for its backlog, inside a remark and between two, and that a remark waits no longer than that. They also check who is played first in a tie, and that a remark which was lost entirely isn't taken for a silence. They use drawn examples, and generated conversations in every encoding, at rates where a chunk isn't exactly 10 ms, and with tracks that end at different times.
- Reading WAV files and splitting their channels, turning the options into chunks, passing the player's chunks to the output file, and printing the list are tested by running the command on generated files, and on an hour's call through the built program.
- Reading `--threshold` and `--leak`, giving each speaker their own threshold, dividing the tracks into stretches, setting each stretch's thresholds before it's heard, finding the lowest and highest threshold, and printing the lines after the list are tested on examples, and by comparing the built program with a slow model on generated lessons. That `auto` streams is tested on a pipe.
- The warnings' words and order, and that each speaker is checked for noise, are tested on generated lists at any sample rate, and by running the command on a minute of hum.
- Tests check the name and text of the labels' file, that the labels are made from the list's own rows, and that `--labels` leaves the track, the list and the warnings as they were. They use examples, generated files and an hour's call.
- Tests check that a track is read whole or refused, whatever size its header gives and whatever follows its samples, and that pipes are read as files are.
- Measuring loudness and turning decibels into power are tested on synthetic sound.
- Tests on real files check how `--force` is read from the command line, which error comes first, that a refusal names all that `--force` would replace, the exit codes, and what happens when the output or the labels' file is a link, a folder, a pipe or a device.
- Tests check that the output and the labels are each saved whole or not at all, under simulated crashes, disk faults and a second run.
- It isn't proved that a run comes to an end. The proofs say what's true of one that does.

Other indexes, sizes and sums are checked at run time.

## Which files it may change
The limits in package.stet allow the program to change, and so to read, any file that you can. They can't be narrowed while `--labels` works in any folder. A limit can name `--out` itself, but not a file beside it or the folder that it's in. A pattern such as `*.txt` covers only one depth of folders, and doesn't let a link be followed.

So nothing stops a wrong write as the program runs. Your other files are protected by checks on its code, and a release isn't built unless they pass:

- The limits let only src/output.stet change files.
- It's proved that the only changes are saving `--out` and, with `--labels`, the labels' file, and that each is checked first, as "What's proved" says.

Those rely on Stet's library to save just the file that it's given, by way of a hidden temporary one. How the labels' name is made is only tested, and test/outputs.py checks that no other file in the folder changes.

## How it works
Sound moves in chunks of 10 ms. src/threshold.stet sets how loud each has to be, and src/leaks.stet finds the leaks among the loud ones. For each speaker, src/detector.stet gives each chunk a role: speech, lead-in, tail, pause or idle. src/player.stet links each remark's chunks into a chain in src/pool.stet, and plays the oldest chain. src/conversation.stet joins those steps, src/report.stet puts the outcome into words, and src/main.stet is the command.

Tracks are streamed, so an hour of three speakers at 48 kHz takes about a second, and 14 MB of memory. If anyone is on `auto`, ten seconds of every track are read ahead, outside the pool. That adds about 1 MB a speaker at 48 kHz and 16 bits, and no lateness.

A module's tests are beside it. Those in src/command/ run the whole command on a simulated machine, and the scripts in test/ run the built program. To check a change, run `stet prove --thorough` and then `stet test --thorough --scripts`.
