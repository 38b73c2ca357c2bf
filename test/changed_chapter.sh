#!/bin/sh
# Changes a real file once the program has read it, and has opened the second chapter. That one is
# 300 MB of silence, which takes over a second to measure and no room on the disk.
set -eu

if [ ! -d /proc/self/fd ]; then
  echo "it needs /proc to see which file is being read" > "$SKIP_FILE"
  exit 0
fi

# Adds its argument to the first chapter during the run, and prints what the program says.
check_while_adding() {
  { head -c 10 /dev/zero; head -c 30000 /dev/zero | LC_ALL=C tr '\0' '\14'; } > one
  "$PROGRAM" --rate 10 --bits 16 --min-rms -23 --max-rms -18 --max-peak -3 --max-noise -60 one two \
    2>&1 &

  # `kill -0` ends the script if the program has gone.
  until ls -l "/proc/$!/fd" 2> /dev/null | grep -q '/two$'; do kill -0 $!; done
  printf '%s' "$1" >> one
  wait $! || echo "exit code $?"
}

truncate -s 300000000 two
check_while_adding '' > unchanged
check_while_adding '~~' > changed

diff - unchanged <<'END'
Chapter         Length  RMS dB  Peak dB  Noise dB  Quietest at  With no gain
one          25:00.500  -20.53   -20.53      -inf     0:00.000  passes
two      250000:00.000    -inf     -inf      -inf     0:00.000  RMS too low
A noise floor of -inf is pure silence. It passes, but says nothing of the room's noise.

No gain in whole tenths of a decibel meets every limit. These conflict:

Chapter  Limit                   Gain needed
two      RMS at least -23.00 dB  none is enough, since the chapter is silent
exit code 1
END

diff - changed <<'END'
levelcheck: one: the file changed while the book was being measured
exit code 2
END
