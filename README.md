# levelcheck

Measures the loudness, peak and noise floor of audiobook chapters, and then finds one volume change
that meets a publisher's limits, or shows why none can.

## Running it
`stet build` writes the program to tmp/main. A chapter is a file of raw audio: one channel of signed,
little-endian samples of 8, 16, 24 or 32 bits, with no header. This makes two, and checks them:

```sh
python3 -c '
import struct
for name, loudness in [("one.raw", 1500), ("two.raw", 2000)]:
    speech, pause = struct.pack("<2h", loudness, -loudness), struct.pack("<2h", 12, -12)
    open(name, "wb").write(speech * 100000 + pause * 20000 + speech * 100000)'

tmp/main --rate 44100 --bits 16 --min-rms -23 --max-rms -18 --max-peak -3 --max-noise -60 \
  one.raw two.raw
```
```text
Chapter    Length  RMS dB  Peak dB  Noise dB  Quietest at  With no gain
one.raw  0:09.977  -27.20   -26.79    -68.73     0:04.535  RMS too low
two.raw  0:09.977  -24.70   -24.29    -68.73     0:04.535  RMS too low

Recommended gain: +5.5 dB
Every chapter meets every limit at any gain from +4.3 dB to +6.7 dB.
```

With `--max-noise -66`, no gain works, and the report ends like this:

```text
No gain in whole tenths of a decibel meets every limit. These conflict:

Chapter  Limit                   Gain needed
one.raw  RMS at least -23.00 dB  +4.3 dB or higher
one.raw  noise under -66.00 dB   +2.7 dB or lower
two.raw  noise under -66.00 dB   +2.7 dB or lower
```

Each "or higher" line conflicts with at least one "or lower" line, and the reverse.

- Limits are in dB, to at most two decimal places. RMS may be at either end of its range, but the
  peak and the noise floor have to be under their ceilings.
- The noise floor is the RMS of the quietest 500 ms. For another length, add `--window 2s`.
- A book that already passes gets no change. Any other gets the middle of the gains that pass.
- A gain is judged as an exact multiplication. Your editor will round or dither the samples, so check
  the exported files again.
- The exit code is 0 if a gain passes, 1 if none does, 2 for a bad option or file, and 3 if the report
  couldn't be written.

An hour of audio takes about a second, and only one window of it is in memory at a time.

## What's proved
- The RMS, peak and noise floor are those of all the samples in the file, provided that it doesn't
  change while it's read. No stretch of the window's length is quieter, wherever it starts.
- The range of gains is exactly those that pass for every chapter, judged by the true levels with no
  rounding, and the chosen gain is one of them. So it can't clip a peak or pass a silent chapter.
- If no gain passes, a conflict is found. It has every chapter and limit that can't be met, either
  alone or together with one other, and no more.
- A level that's rounded for the table is within 0.01 dB of the true one, and on the same side of its
  limits.

These are only tested: reading the options, which files are accepted or refused, the code that joins
the steps above and words the report, the times in the table, and the exit codes. Arithmetic that
isn't proved to fit is checked at run time.
