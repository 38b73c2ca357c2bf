#!/usr/bin/env python3
"""Runs the built program on WAVs from Python's own writer, and on the largest that RIFF allows."""
import os
import random
import struct
import subprocess
import wave

LIMITS = "--min-rms -23 --max-rms -18 --max-peak -3 --max-noise -60".split()


def check(*arguments):
    done = subprocess.run([os.environ["PROGRAM"], *LIMITS, *arguments], capture_output=True, text=True)
    assert done.stderr == "", done
    return done.returncode, [" ".join(line.split()) for line in done.stdout.splitlines()]


# A stereo file gets the report that its two channels get as raw files.
rng = random.Random(1)
for width in [1, 2, 3, 4]:
    channels = {name: rng.randbytes(100_001 * width) for name in ["one (left)", "one (right)"]}
    for name, samples in channels.items():
        with open(name, "wb") as file:
            file.write(samples)

    sound = b"".join(
        samples[at : at + width] for at in range(0, 100_001 * width, width) for samples in channels.values()
    )
    with wave.open("one", "wb") as file:
        file.setparams((2, width, 44100, 0, "NONE", ""))
        file.writeframes(bytes(byte ^ 0x80 for byte in sound) if width == 1 else sound)

    assert check("one") == check("--rate", "44100", "--bits", str(8 * width), *channels), width

# This is 4 GB, but takes no room on the disk. It has a million empty chunks, one of over 3 GB, and
# then half an hour of stereo that's silent but for a click in its very last sample.
RIFF_SIZE, SOUND_SIZE = 0xFFFF_FFFE, 1800 * 48000 * 4
with open("long", "wb") as file:
    file.write(struct.pack("<4sI4s", b"RIFF", RIFF_SIZE, b"WAVE"))
    file.write(struct.pack("<4sI2H2I2H", b"fmt ", 16, 1, 2, 48000, 192000, 4, 16))
    file.write(b"JUNK\0\0\0\0" * 1_000_000)
    junk_size = RIFF_SIZE - SOUND_SIZE - 8 - file.tell()
    file.write(struct.pack("<4sI", b"JUNK", junk_size))
    file.seek(junk_size, os.SEEK_CUR)
    file.write(struct.pack("<4sI", b"data", SOUND_SIZE))
    file.seek(SOUND_SIZE - 2, os.SEEK_CUR)
    file.write(struct.pack("<h", 32767))

exit_code, lines = check("long")
os.remove("long")
assert exit_code == 1 and lines[1:3] == [
    "long (left) 30:00.000 -inf -inf -inf 0:00.000 RMS too low",
    "long (right) 30:00.000 -79.37 0.00 -inf 0:00.000 RMS too low, peak too high",
], lines
