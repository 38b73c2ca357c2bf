#!/bin/sh
# Names real pipes, devices and sockets as chapters. None may be measured, read or waited for.
set -eu

check() {
  timeout 20 "$PROGRAM" --rate 44100 --bits 16 --min-rms -23 --max-rms -18 --max-peak -3 \
    --max-noise -60 "$@" 2>&1 || echo "exit code $?"
}

# A pause, and then 21 seconds of quiet speech with a click after the first 400,000 bytes.
speech() { head -c "$1" /dev/zero | LC_ALL=C tr '\0' '\5'; }
{ head -c 88200 /dev/zero; speech 400000; printf 'ii'; speech 1452198; } > chapter

mkfifo no_writer
python3 -c 'import socket; socket.socket(socket.AF_UNIX).bind("socket")'
ln -s no_writer pipe_link
ln -s chapter file_link

{
  head -c 400000 chapter | check /dev/stdin
  printf 'still in the pipe\n' | { check /dev/stdin; cat; }
  for name in no_writer pipe_link socket /dev/null /dev/zero; do check chapter "$name"; done
  check file_link /dev/stdin < chapter
} > results

diff - results <<'END'
levelcheck: /dev/stdin: this is not a regular file. Save the chapter to a file first
exit code 2
levelcheck: /dev/stdin: this is not a regular file. Save the chapter to a file first
exit code 2
still in the pipe
levelcheck: no_writer: this is not a regular file. Save the chapter to a file first
exit code 2
levelcheck: pipe_link: this is not a regular file. Save the chapter to a file first
exit code 2
levelcheck: socket: this is not a regular file. Save the chapter to a file first
exit code 2
levelcheck: /dev/null: this is not a regular file. Save the chapter to a file first
exit code 2
levelcheck: /dev/zero: this is not a regular file. Save the chapter to a file first
exit code 2
Chapter       Length  RMS dB  Peak dB  Noise dB  Quietest at  With no gain
file_link   0:22.000  -28.33    -1.69      -inf     0:00.000  RMS too low, peak too high
/dev/stdin  0:22.000  -28.33    -1.69      -inf     0:00.000  RMS too low, peak too high
A noise floor of -inf is pure silence. It passes, but says nothing of the room's noise.

No gain in whole tenths of a decibel meets every limit. These conflict:

Chapter     Limit                   Gain needed
file_link   RMS at least -23.00 dB  +5.4 dB or higher
/dev/stdin  RMS at least -23.00 dB  +5.4 dB or higher
file_link   peak under -3.00 dB     -1.4 dB or lower
/dev/stdin  peak under -3.00 dB     -1.4 dB or lower
exit code 1
END
