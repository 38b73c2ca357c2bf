#!/bin/sh
# Runs the built program on an hour of very loud 32-bit audio, with one quiet stretch at the end.
set -eu
trap 'rm -f chapter.raw' EXIT

# Each sample is four bytes of 0x80, or of 0x01 in the quiet stretch.
{
  head -c $((3600 * 44100 * 4)) /dev/zero | LC_ALL=C tr '\0' '\200'
  head -c $((22050 * 4)) /dev/zero | LC_ALL=C tr '\0' '\1'
} > chapter.raw

"$PROGRAM" --rate 44100 --bits 32 --min-rms -23 --max-rms -18 --max-peak -3 --max-noise -60 \
  chapter.raw > report

diff - report <<'END'
Chapter         Length  RMS dB  Peak dB  Noise dB  Quietest at  With no gain
chapter.raw  60:00.500   -0.03    -0.03    -42.11    60:00.000  RMS too high, peak too high, noise too high

Recommended gain: -20.5 dB
Every chapter meets every limit at any gain from -22.9 dB to -18.0 dB.
END
