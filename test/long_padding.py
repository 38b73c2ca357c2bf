#!/usr/bin/env python3
"""Runs the built program on a noisy room with short and long padding, and compares its memory."""
import os
import struct
import subprocess

OPTIONS = "--rate 44100 --bits 16 --min-rms -23 --max-rms -18 --max-peak -3 --max-noise -60".split()

# Twenty seconds of speech, and then a second of room noise at -50 dB.
SOUND = struct.pack("<h", 3000) * (20 * 44100) + struct.pack("<h", 104) * 44100


def check(padding_seconds, *options):
    """Returns the chapter's row, and the most memory that the run used, in KB."""
    padding = 2 * round(padding_seconds * 44100)
    with open("one", "wb") as file:  # The padding takes no room on the disk.
        file.seek(padding)
        file.write(SOUND)
        file.truncate(file.tell() + padding)

    command = [os.environ["PROGRAM"], *OPTIONS, *options, "one"]
    with subprocess.Popen(command, stdout=subprocess.PIPE, text=True) as program:
        report = program.stdout.read()
        _, _, usage = os.wait4(program.pid, 0)

    os.remove("one")
    return " ".join(report.splitlines()[1].split()), usage.ru_maxrss


row, _ = check(0.75)
assert row == "one 0:22.500 -21.28 -20.77 -inf 0:00.000 passes", row

row, short_memory = check(0.75, "--skip-padding")
assert row == "one 0:22.500 0:00.750 0:00.750 -21.28 -20.77 -49.97 0:20.750 noise too high", row

# Each half hour of padding is 159 MB.
row, long_memory = check(1800, "--skip-padding")
assert row == "one 60:21.000 30:00.000 30:00.000 -43.34 -20.77 -49.97 30:20.000 RMS too low, noise too high", row
assert long_memory < short_memory + 10_000, (short_memory, long_memory)
