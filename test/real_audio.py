#!/usr/bin/env python3
"""Runs the built program on tones at each depth, applies its gain, and checks the result again."""
import math
import os
import subprocess

RATE = 8000
LIMITS = "--min-rms -23 --max-rms -18 --max-peak -3 --max-noise -35".split()


def tone(largest, rms_db, count):
    amplitude = largest * 10 ** (rms_db / 20) * math.sqrt(2)
    return [round(amplitude * math.sin(2 * math.pi * 440 * i / RATE)) for i in range(count)]


def decibels(samples, largest):
    return 20 * math.log10(math.sqrt(sum(s * s for s in samples) / len(samples)) / largest)


def check(bits, chapters):
    for name, samples in chapters.items():
        with open(name, "wb") as file:
            file.write(b"".join(s.to_bytes(bits // 8, "little", signed=True) for s in samples))

    command = [os.environ["PROGRAM"], "--rate", str(RATE), "--bits", str(bits), *LIMITS, *chapters]
    done = subprocess.run(command, capture_output=True, text=True)
    assert done.returncode == 0 and done.stderr == "", done
    return done.stdout.splitlines()


for bits in [8, 16, 24, 32]:
    largest = 2 ** (bits - 1) - 1

    # The pause starts at an odd sample, and is just as long as the window.
    pause = [-max(largest // 200, 1)] * 4000
    chapters = {
        name: tone(largest, rms_db, 12_345) + pause + tone(largest, rms_db, 20_005)[5:]
        for name, rms_db in [("one", -12), ("two", -14)]
    }

    lines = check(bits, chapters)
    for line, samples in zip(lines[1:], chapters.values()):
        levels = [samples, [max(samples, key=abs)], pause]
        expected = ["0:04.543", *(f"{decibels(s, largest):.2f}" for s in levels), "0:01.543"]
        assert line.split()[1:6] == expected, (bits, line, expected)

    gain = float(lines[-2].split()[2])
    assert gain < 0, lines
    factor = 10 ** (gain / 20)
    exported = {name: [round(s * factor) for s in samples] for name, samples in chapters.items()}
    assert check(bits, exported)[-2] == "Recommended gain: 0.0 dB (no change)"
