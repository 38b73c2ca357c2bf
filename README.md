# levelcheck

An audiobook's publisher sets limits on how loud and how noisy each chapter may be. levelcheck measures
your chapters before you deliver them. It then finds one volume change that puts the whole book within
those limits, or shows why none can. It only reads your files, so you make the change in your editor.

## What it measures
Audio is a series of numbers, called samples. Levels are in decibels (dB), where 0 dB is the largest
possible sample. Anything quieter is negative, and half the size is about 6 dB lower.

- The **RMS** is a chapter's average loudness. It's the root of the mean of its samples' squares.
- The **peak** is the level of the sample that's furthest from zero.
- The **noise floor** is the RMS of the chapter's quietest half second, wherever that starts. That's
  usually a pause, so it tells you how noisy the room is.
- A **gain** is a change of volume, in whole tenths of a decibel. It moves all three levels by the same
  amount, so turning up a quiet chapter turns up its noise too.

## Checking a book
A chapter is a WAV file, in mono or stereo, or a file of raw audio. From this folder, build the program,
and make two WAVs to try it on:

```sh
stet build
python3 -c '
import struct, wave
for name, channels in [("one.wav", [1500]), ("two.wav", [2000, 1800])]:
    speech = struct.pack(f"<{len(channels)}h", *channels)
    pause = struct.pack("<h", 12) * len(channels)
    with wave.open(name, "wb") as file:
        file.setparams((len(channels), 2, 44100, 0, "NONE", ""))
        file.writeframes(speech * 200000 + pause * 40000 + speech * 200000)'
```

Give it your publisher's four limits, and all of the chapters. These limits ask for an RMS from -23 to
-18 dB, peaks under -3 dB and a noise floor under -60 dB:

```sh
tmp/main --min-rms -23 --max-rms -18 --max-peak -3 --max-noise -60 one.wav two.wav
```
```text
Chapter            Length  RMS dB  Peak dB  Noise dB  Quietest at  With no gain
one.wav          0:09.977  -27.20   -26.79    -68.73     0:04.535  RMS too low
two.wav (left)   0:09.977  -24.70   -24.29    -68.73     0:04.535  RMS too low
two.wav (right)  0:09.977  -25.62   -25.20    -68.73     0:04.535  RMS too low

Recommended gain: +5.5 dB
Every chapter meets every limit at any gain from +4.3 dB to +6.7 dB.
```

Each channel counts as a chapter, and has its own row. `Quietest at` is where the noise floor was
measured, and `With no gain` names the limits that the chapter breaks as it is now. Here the book is too
quiet, and turning all of it up by 5.5 dB mends that. The recommended gain is the middle of those that
pass, unless the book already passes, and then it's no change.

With a stricter limit on noise, no gain works:

```sh
tmp/main --min-rms -23 --max-rms -18 --max-peak -3 --max-noise -66 one.wav two.wav
```

The report then ends like this:

```text
No gain in whole tenths of a decibel meets every limit. These conflict:

Chapter          Limit                   Gain needed
one.wav          RMS at least -23.00 dB  +4.3 dB or higher
one.wav          noise under -66.00 dB   +2.7 dB or lower
two.wav (left)   noise under -66.00 dB   +2.7 dB or lower
two.wav (right)  noise under -66.00 dB   +2.7 dB or lower
```

Each "or higher" line conflicts with at least one "or lower" line, and the reverse.

An hour of audio at 44,100 Hz takes about a second for each channel, and about 1 MB of memory.

## Cautions
A pass can mislead you in these ways.

**The file may not be the whole chapter.** A gain that suits part of a chapter could clip the rest.
- Let your exports finish first. A chapter is refused if, during the run, it's removed or replaced, or
  its size or its time of last change moves. A change that keeps the file's size and time is missed,
  which can happen when an editor has it mapped into memory. An export that writes nothing during the
  run is missed too.
- Check `Length`. A raw file that was cut between two samples still gets a verdict, and so does an
  unfinished WAV whose header matches what's been written so far.
- A failed copy can have its full length, with zeros in place of part of the chapter. With
  `--skip-padding`, an unusually long `Start pad` or `End pad` can mean that this has happened.

**Raw audio is taken on trust,** since nothing in it says how it's stored.
- A wrong `--bits` or `--rate` can give a raw chapter a believable pass, and only `Length` shows it.
- Raw audio that's stereo, unsigned, big-endian or floating point can't be recognized, and gives false
  levels. So do 24-bit samples in the low three bytes of four, and an MP3 with no tag.
- A WAV that's cut off inside its first 12 bytes is taken to be raw, unless its name ends in `.wav`.

**Silence can hide a noisy room.**
- A noise floor of `-inf` is a stretch of nothing but zeros. It passes, but says nothing of the room, and
  the report points that out. If your editor pads its exports with zeros, add `--skip-padding`.
- A muted breath or dithered padding can lower the noise floor too, even with that option, since only
  exact zeros are padding or silence. You're warned if the quietest stretch is mostly zeros. But stronger
  dither, or a muted gap of up to half the stretch, can hide noise with no warning.
- Padding always counts toward the RMS, so a lot of it can make a loud chapter pass.

**What you deliver may measure differently.**
- A gain is judged as an exact multiplication. Your editor will round or dither the samples, so check
  the exported files again.
- A publisher's meter may disagree. The peak here is that of the samples, and not a true peak, which can
  be higher between them. A constant offset counts toward every level, including the noise floor.

## Details
### Options and exit codes
- A limit is from -1000 to 0 dB, since a higher one would allow clipping. One with more than two decimal
  places is refused, and not rounded.
- The RMS may be at either end of its range, but the peak and the noise floor have to be under their
  ceilings.
- The *window* is the length of the stretch that the noise floor is measured over. For another length
  than 500 ms, add an option such as `--window 2s`. It's rounded up to whole samples at each chapter's
  own rate. One window of each channel is kept in memory, so a longer one needs more.
- An option that takes a value is refused if you give it twice, even with the same value. You may repeat
  `--skip-padding` or a file.

| Exit code | Meaning |
|-|-|
| 0 | A gain passes. |
| 1 | No gain passes. |
| 2 | An option is wrong, or a file is refused. The run stops at the first, with no report. |
| 3 | The report couldn't be written. |
| 102 | The program ran out of memory. |

### The report
A level is printed as the nearest hundredth, unless that's on the wrong side of a limit. So an RMS of
-17.999 dB prints as -17.99 if the most allowed is -18. Times are cut to whole milliseconds. Of equally
quiet stretches, the first is reported.

If more than half of the samples in a channel's quietest stretch are zero, but not all, a warning follows
the first table and any note on `-inf`:

```text
two.wav (left): the quietest stretch is mostly zeros, so the room may be noisier.
```

The zeros needn't be adjacent. You're warned with or without `--skip-padding`, and a warning changes no
level, verdict or exit code.

### Padding
A channel's *padding* is the run of zero samples at its start and the run at its end, however short or
long. With `--skip-padding`, the noise floor is the quietest stretch that lies wholly between the two, in
a raw or a WAV chapter.

- Only the noise floor skips it. The RMS, the peak, `Length` and `Quietest at` go by the whole file, as
  you'll deliver it.
- The table gains two columns after `Length`. `Start pad` and `End pad` say how much was skipped at each
  end, or `0:00.000` for none.
- Zeros between sounds aren't padding, so a whole window of them still gives `-inf`.
- Each channel has its own padding. One of nothing but zeros has none, and is reported as silent.
- If less than a window lies between a channel's padding, the file is refused, and the message has the
  word `padding`.

### Files
A chapter has to be a regular file, or a link to one. A pipe, a device or a socket is refused, so have a
converter save its output first.

### WAV files
A file that begins `RIFF`, any 4 bytes, then `WAVE` is read as a WAV, whatever its name.

- It has to hold integer samples of 8, 16, 24 or 32 bits, in one or two channels: format 1, or the
  extensible format with the PCM subformat. At 8 bits they're unsigned, with 128 as zero.
- Its rate and depth come from its header, so chapters may differ. The depth is the stored size of a
  sample, whatever the valid bits are. If you give `--rate` or `--bits`, every WAV has to agree.
- Only the `data` chunk is measured. Tags and other chunks are skipped.
- Each channel of a stereo file counts as a chapter, so a dead one is reported as silent. They're never
  mixed. There's still one gain for the whole book.

A WAV that can't be measured is refused with one of these words, for being shorter than the window, or
for its padding.

| Word | When |
|-|-|
| `incomplete` | The size after `RIFF` isn't the file's length less 8, or the chunks don't fill the file exactly. Copy or export it again. |
| `unsupported` | It has another encoding (such as floating point), depth or number of channels, or it's RF64, BW64 or RIFX. |
| `damaged` | There isn't just one `fmt ` chunk and, later, just one `data` chunk. Or `fmt ` is too short, the rate is zero, the block size isn't one sample for each channel, or the sound ends partway through a block. Or it's named `.wav`, and has no known signature. |
| `--rate` or `--bits` | It disagrees with that option. |

### Raw files
A raw chapter is one channel of signed, little-endian samples of 8, 16, 24 or 32 bits, with no header.
It needs both `--rate`, the number of samples in a second, and `--bits`. A book may mix raw and WAV
chapters. This makes a raw one, and checks it with the two WAVs from above:

```sh
python3 -c '
import struct
speech, pause = struct.pack("<h", 1700), struct.pack("<h", 12)
with open("three.raw", "wb") as file:
    file.write(speech * 200000 + pause * 40000 + speech * 200000)'

tmp/main --rate 44100 --bits 16 --min-rms -23 --max-rms -18 --max-peak -3 --max-noise -60 \
  one.wav two.wav three.raw
```

### Other formats
Any other file that begins with one of these signatures is refused, and the message names its format.
The match is exact, the first that matches counts, and the file's name plays no part.

| Format | The file begins with |
|-|-|
| WAV, in an unsupported form | `RF64`, `BW64` or `RIFX`, any 4 bytes, then `WAVE` |
| AIFF | `FORM`, any 4 bytes, then `AIFF` or `AIFC` |
| Wave64 | `riff`, any 20 bytes, then `wave` |
| MP3 | `ID3`, then a byte of value 2, 3 or 4 |
| FLAC | `fLaC` |
| Ogg | `OggS` |
| CAF | `caff` |
| MP4 | any 4 bytes, then `ftyp` |

A file's name matters in just one case. If it has no known signature, and the name that you give ends in
`.wav`, in any mix of capitals, it's refused as `damaged`, since it may be an unfinished WAV. Rename a
raw chapter that has such a name. Anything else is taken to be raw.

## What's proved
The Stet compiler proves that these hold for every book, and for the text that the command prints. Where
they speak of a file's contents, they suppose that it doesn't change while it's read. Each channel counts
as a chapter.

**Measuring**
- The report is on every channel of all the files that you named, in order, under the limits that you
  gave.
- A WAV is measured at its header's rate and depth, and a raw file at yours. The window is `--window`,
  rounded up to whole samples.
- A chapter's levels come from all of its samples and nothing else: the whole of a raw file, or one
  channel of a WAV's `data` chunk.
- The noise floor is the quietest stretch of the window's length, wherever it starts. With
  `--skip-padding`, it's the quietest that has no padding in it, and the RMS and peak still count every
  sample.

**The report**
- If any gain passes, one is recommended, and the printed range is exactly the gains that pass for
  every chapter, judged by the true levels with no rounding. The recommended gain is in that range: no
  change if that passes, and otherwise the middle. So it can't clip a peak or pass a chapter of nothing
  but zeros.
- If no gain passes, at least one conflict is printed. A chapter's limit is listed just if no gain
  meets it, or if it needs a gain that another limit rules out, in that chapter or another. It's listed
  once, with the gain that it needs.
- A printed level is within 0.01 dB of the true one, and on the same side of its limits. A row has its
  own chapter's name and times, and names just the limits that the chapter breaks with no gain.
- A channel gets a warning just if more than half of the samples in its reported quietest stretch are
  zero, but not all. The warnings come in row order, between any note on `-inf` and the blank line.
- A row shows its channel's padding just with `--skip-padding`, and that's exactly what the noise floor
  skipped at each end, cut to milliseconds.

**Refusals and exit codes**
- A chapter is only measured if it was opened as a regular file.
- A WAV is refused if it has a fault that's listed under "WAV files". So a good WAV is refused if it's
  later added to, or cut short anywhere after its first 12 bytes.
- Any other file is refused if it has a signature that's listed under "Other formats", has a name that
  ends in `.wav`, lacks `--rate` or `--bits`, or ends partway through a sample. So a file that's named as
  a WAV is never measured as raw.
- Either kind is refused if it's shorter than the window or, with `--skip-padding`, has less than a
  window between a channel's padding.
- Otherwise a regular file that can be read is only refused by the check for changes, which every file
  gets once they've all been read. That this check notices a change is only tested.
- A file that's refused or can't be read stops the run with no report.
- Once the command line is parsed, the exit code is 0 or 1 only if the whole report was written, and
  then it agrees with the verdict. It's 3 if the write failed. It's 2 just for a file that's refused or
  can't be read, a wrong `--bits`, or a window that's empty or, at your `--rate`, too long for any file.
- The command changes no file.

The claims on `main` tie these together. src/promises.stet says what the report's text has to be, and
`layout_of` in src/wav.stet says what a good WAV is.

### Where the proofs stop
- They're about the samples that a file holds, so they rule out nothing that's under "Cautions".
- They start from the options as Stet's library parses them, and from the bytes that it reads. They
  take its word for which files are regular, and for how a file's name is spelled.
- They end at the cells of each table, and take the library's word for laying those out and for
  spelling a decimal number.
- They compare levels by a whole-number form of the decibel formula, `excess` in src/decibels.stet.
- They don't show that a run finishes. Arithmetic that isn't proved to fit is checked at run time, and
  a failed check or a lack of memory stops the run.

## What's only tested
- The command line is parsed with the right defaults, an option with a value can't be given twice, and a
  command line that's rejected exits with 2.
- The check for changes refuses a file that has changed, within the limits under "Cautions", and passes
  one that hasn't.
- Pipes, devices and sockets are refused at once and left unread, and links are followed.
- The message on standard error says why a file was refused, and names the first bad file.
- `excess` agrees with the logarithm.
- A printed level is the *nearest* hundredth on the right side of its limits.
- Of equally quiet stretches, the first is reported.
- Memory doesn't grow with the padding.
- The tables have the right headings and layout, and numbers and file names are spelled correctly.

Generated books, both raw and WAV, are run through the whole command at each depth, with and without
`--skip-padding`, and compared with the plain model in src/model.tests. The scripts in test/ run the
built program on an hour of audio, on an hour of padding, on a ten-minute window, on WAVs that Python
wrote, on a WAV of 4 GB, on a chapter that changes during the run, on real pipes, devices and sockets,
and on tones that are checked again once the gain is applied.

To run all of these checks, use `stet prove --thorough` and then `stet test --thorough --scripts`.
