#!/bin/sh
# Tests the built program, $PROGRAM, on real files, pipes and signals. It runs in an empty folder.
set -eu

# Two loud samples at 1000 Hz, after the size that some programs write to a pipe.
streamed() {
  printf 'RIFF\044\360\377\177WAVEfmt \020\0\0\0\1\0\1\0\350\3\0\0\350\3\0\0\1\0\010\0'
  printf 'data\0\360\377\177\0\377'
}

streamed | "$PROGRAM" /dev/stdin -o out.wav > list
grep -q '^/dev/stdin  0:00.00-0:00.01  0:00.00-0:00.01 ' list
[ "$(wc -c < out.wav)" -eq 54 ]

# In a file, that size is taken at its word.
streamed > short.wav
if "$PROGRAM" short.wav -o out.wav --force 2> err; then exit 1; fi
grep -q 'cut short' err

# So is a size of 3 GiB in a pipe, since that's no placeholder.
if { head -c 40 short.wav; printf '\0\0\0\300\0\377'; } |
  "$PROGRAM" /dev/stdin -o out.wav --force 2> err
then
  exit 1
fi
grep -q 'cut short' err

# The output can be read back.
"$PROGRAM" out.wav -o again.wav > list
cmp out.wav again.wav

ln -s out.wav link.wav
if "$PROGRAM" out.wav -o link.wav 2> err; then exit 1; fi
grep -q 'one of the tracks' err

# One program may write two tracks, and open both before it writes to either.
mkfifo left right
timeout 20 sh -c 'exec 3> left 4> right; cat out.wav >&3; cat out.wav >&4' &
timeout 20 "$PROGRAM" left right -o both.wav > list
wait $!
grep -q '^right  *0:00.00-0:00.01  0:00.01-0:00.02 ' list

# A run that's stopped while it waits for more input leaves nothing behind.
mkdir stopped
mkfifo pipe
"$PROGRAM" pipe -o stopped/out.wav 2> err &
running=$!
exec 3> pipe
streamed >&3
head -c 1000000 /dev/zero >&3
[ -n "$(ls -A stopped)" ]
kill "$running"
code=0
wait "$running" || code=$?
[ "$code" -eq 143 ]
[ -z "$(ls -A stopped)" ]

# One that's killed leaves its temporary file. If that's given as a track, it's kept like any other.
exec 3>&-
"$PROGRAM" pipe -o stopped/out.wav 2> err &
running=$!
exec 3> pipe
streamed >&3
head -c 1000000 /dev/zero >&3
kill -KILL "$running"
if wait "$running"; then exit 1; fi
leftover="stopped/$(ls -A stopped)"
cp "$leftover" backup
for flag in '' --force; do
  if "$PROGRAM" "$leftover" -o stopped/out.wav $flag 2> err; then exit 1; fi
  cmp "$leftover" backup
  grep -q 'rename it first' err
done
