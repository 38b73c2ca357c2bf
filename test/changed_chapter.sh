#!/bin/sh
# Changes a real file during a run. The second chapter is a named pipe, which holds the program
# still once it has read the first. Writing to the pipe changes its time too, and that mustn't count.
set -eu

audio() { head -c 10 /dev/zero; head -c 30000 /dev/zero | LC_ALL=C tr '\0' '\14'; }

# Adds its argument to the first chapter during the run, and prints what the program says.
check_while_adding() {
  audio > one
  { exec 3> two; printf '%s' "$1" >> one; audio >&3; } &
  "$PROGRAM" --rate 10 --bits 16 --min-rms -23 --max-rms -18 --max-peak -3 --max-noise -60 one two \
    2>&1 || echo "exit code $?"
  wait
}

mkfifo two
check_while_adding '' > unchanged
check_while_adding '~~' > changed

diff - unchanged <<'END'
Chapter     Length  RMS dB  Peak dB  Noise dB  Quietest at  With no gain
one      25:00.500  -20.53   -20.53      -inf     0:00.000  passes
two      25:00.500  -20.53   -20.53      -inf     0:00.000  passes
A noise floor of -inf is pure silence. It passes, but says nothing of the room's noise.

Recommended gain: 0.0 dB (no change)
Every chapter meets every limit at any gain from -2.4 dB to +2.5 dB.
END

diff - changed <<'END'
levelcheck: one: the file changed while the book was being measured
exit code 2
END
