# Reviews

## 2027-01-06, at 779d953
**No bug found.**

### What was tried
All of it was on the built program.

- 10,000 generated books, against a separate model in 70-digit decimals. They had raw and WAV chapters
  at each depth, stereo, ties, limits within 0.01 dB of a level, padding of about a window with and
  without `--skip-padding`, and a WAV inside another's tag. Every level, time, gain, conflict and
  refusal agreed.
- A WAV cut at every byte, added to, doubled, and with each byte overwritten. None panicked, and none
  of the wrong length got a verdict.
- A WAV of 4 GB (16 s), a raw file of 5 GB (18 s), and a book of 3,000 short chapters (3 s).
- A chapter overwritten, replaced, removed, cut short or relinked during the run. Each was refused.
- Links, pipes, devices, odd file names, the same file twice, odd values for the options, and output
  that can't be written.

### Gaps for the owner to decide
The program follows its rules in each of these, but the answer could mislead a producer. All are at
44,100 Hz and 16 bits, with `--min-rms -23 --max-rms -18 --max-peak -3 --max-noise -60`.

1. **A chapter that was cut short before the run can get a gain that would clip the whole one.** Five
   seconds at an RMS of -27.75 dB, ending in a click at -1.68 dB, are rightly told that no gain works.
   Their first 400,000 bytes get +7.3 dB and exit 0. That's so for a raw file, and for a WAV whose
   writer has paused but keeps its header up to date, as Python's does. Only `Length` shows it. Should
   a file that was written in the last few seconds be refused? That would catch a pause, but not a
   failed copy.
2. **Silence can still hide a noisy room with `--skip-padding`, and the report has no note on it.** A
   room at -49.97 dB, which rightly fails between plain padding, passes with no change if it has:
   - 0.75 s of padding that was dithered by ±1 on export. The noise floor is -96.31 dB.
   - 0.48 s of zeros within a pause, as when a breath is muted. It's -63.95 dB.
   - one sample of 1 ahead of 0.48 s of padding. It's -63.95 dB.

   Without the option, 0.48 s of plain padding also gives -63.95 dB and no note. Should the report point
   out a quietest stretch that's mostly zeros?
3. **Padding can make a loud chapter pass.** One at -17.30 dB is told "RMS too high". With 3.75 s of
   padding on its 5 s, it's -19.73 dB and passes, even with `--skip-padding`. This is the open question
   in NOTES.md, and matters most in short files, such as the credits.
4. **A change that keeps a file's size and time is missed.** A full-scale click was written into a
   chapter while a later one was being read, and its time was put back. Its row still had a peak of
   -20.77 dB, and "passes". Should more than the size and that time be compared?
5. **If a limit is given twice, the last counts, with no warning.** `--max-peak -3 … --max-peak -30` is
   judged at -30 dB. Should it be refused?

### Gaps that the owner has already settled
- **An editor's rounding can break a limit.** A chapter with a hum of ±22 is recommended +3.4 dB. Once
  that's applied and rounded, its noise is -59.94 dB, and fails.
- **Other audio is taken for raw, if `--rate` and `--bits` are given.** Raw stereo with noise of -58.27 dB
  on the left passes, at -61.21 dB. Unsigned 8-bit audio, a Sun AU file and made-up MP3 frames with no
  tag all get false levels near full scale.

## 2027-01-06, a second review, at 17e4c87
**No bug found.**

### What was tried
All of it was on the built program, and aimed at what the review above doesn't list.

- Levels exactly on a limit, and with a sum of squares that's 1 more or less, at each depth. All 384
  runs gave the right gain or verdict.
- 1,040 WAVs with a chunk's header at each byte near a power of two from 4 KB to 1 MB, and one with 50
  million empty chunks (0.3 s). Each got the same report as the plain file.
- Real recordings from Python's tests. The stereo WAVs at all four depths agreed with a separate
  calculation, and the AIFFs were refused by name.
- A ten-minute fade between padding, in which each stretch is quieter than the last, with windows from
  one sample to nine minutes (0.3 s). Rates of 1 and 4,294,967,295 Hz.
- 34 spellings of `--window` and 21 of a limit. Each was refused, or read as the value that it spells.
- Paths with `/./`, or with `..` after a link, names that aren't UTF-8, names that differ only after
  1,000 bytes, and 600 chapters with only 32 open files allowed.
- Signals while measuring and while writing, a slow non-blocking pipe, a limit on the report's size,
  and a lack of memory. None gave exit 0 or 1 without the whole report. Running out of memory gives
  exit 102, which README.md doesn't list.

### More gaps for the owner to decide
The program follows its rules in each of these too. The rate, depth and limits are as above, unless
others are given. *The click chapter* is 2 s of ±1400, 1 s of ±10 and 2 s of ±1400, with a sample of
27000 that's 100 from the end. It's rightly told that no gain works, and any gain above +1.6 dB clips it.

6. **A failed copy that reserved the file's whole size gets a gain that would clip the chapter, and
   `Length` doesn't show it.** Take the click chapter as a WAV, with zeros in place of everything after
   its first 300,000 bytes. With `--skip-padding`, it gets +8.9 dB, exit 0, the full `Length` of 0:05.000
   and no note, since the lost part is taken for padding. Without the option it gets +10.0 dB, and the
   note on `-inf`. So README.md's advice to check `Length` isn't enough. Should the report say how much
   padding it skipped?
7. **A wrong `--bits` or `--rate` can give a raw chapter a believable pass.** Only `Length` shows it.
   Should README.md warn of this?
   - The click chapter with `--bits 32` has nearly the right RMS and noise, but the click is lost. Its
     peak is -27.39 dB instead of -1.68, and it gets +7.8 dB and exit 0.
   - A room at -49.97 dB with a lull of 0.3 s rightly fails, at -53.86 dB. With `--rate 22050` the window
     is halved, and it passes, at -68.73 dB.
8. **Two more kinds of raw audio give false levels, and README.md's warning names neither.** A chapter
   that passes with no change was saved in each, and run with `--bits 32`. Should the warning name them?
   - As 24-bit samples in the low three bytes of four, it gets +48.7 dB and exit 0. Its true peak is
     -16.99 dB, so that would clip it badly.
   - As 32-bit floating point with 0.75 s of padding, it gets -13.9 dB and exit 0. With no padding, it's
     told that no gain works, and that its noise is -6.02 dB, when it's -70.47 dB.
9. **A WAV whose header was never filled in is measured as raw, if `--rate` and `--bits` are given.** The
   click chapter's first 400,000 bytes, with zeros for the 44 of the header and a name ending in `.wav`,
   get +7.9 dB and exit 0. That follows from rules 11 and 13. Should a row say that it was read as raw?
10. **Gap 4 can happen without anyone putting the time back.** A program had a WAV mapped into memory,
    and had written to it before the run. While a later chapter was being read, it wrote a full-scale
    click to the same page, flushed it and closed the file. The row had a peak of -19.43 dB and "passes",
    with exit 0. A second run gave 0.00 dB and exit 1.
11. **A publisher's meter may disagree with the spec's measures.** Should README.md say so?
    - The peak is that of the samples. A burst of 23000, 23000, -23000, -23000, repeated, passes at
      -3.07 dB. The wave between those samples is 3 dB higher, which breaks a ceiling on true peaks.
    - A constant offset counts as noise, though it can't be heard. Adding 60 to every sample takes a
      noise floor from -70.47 dB to -54.64 dB, and then no gain works.
