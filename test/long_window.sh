#!/bin/sh
# Measures noise over ten minutes, which is 26 million samples. The quiet stretch is just that long,
# and ends with a zero, so a shorter window would start later and a longer one would be louder.
set -eu
trap 'rm -f chapter.raw' EXIT

# Each sample is two bytes of 0x80, or of 0x01 in the quiet stretch.
{
  head -c $((60 * 44100 * 2)) /dev/zero | LC_ALL=C tr '\0' '\200'
  head -c $((600 * 44100 * 2 - 2)) /dev/zero | LC_ALL=C tr '\0' '\1'
  head -c 2 /dev/zero
  head -c $((60 * 44100 * 2)) /dev/zero | LC_ALL=C tr '\0' '\200'
} > chapter.raw

"$PROGRAM" --rate 44100 --bits 16 --min-rms -23 --max-rms -18 --max-peak -3 --max-noise -55 \
  --window 10m chapter.raw > report

diff - report <<'END'
Chapter         Length  RMS dB  Peak dB  Noise dB  Quietest at  With no gain
chapter.raw  12:00.000   -7.81    -0.03    -42.11     1:00.000  RMS too high, peak too high, noise too high

Recommended gain: -14.0 dB
Every chapter meets every limit at any gain from -15.1 dB to -12.9 dB.
END
