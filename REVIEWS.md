# Reviews

## 2027-01-06, at 779d953
**No bug found.**

### What was tried
All of it was on the built program.

- 10,000 generated books, against a separate model in 70-digit decimals. They had raw and WAV chapters
  at each depth, stereo, ties, limits within 0.01 dB of a level, padding of about a window with and
  without `--skip-padding`, and a WAV inside another's tag. Every level, time, gain, conflict and
  refusal agreed.
- A WAV cut at every byte, added to, doubled, and with each byte overwritten. None panicked, and none
  of the wrong length got a verdict.
- A WAV of 4 GB (16 s), a raw file of 5 GB (18 s), and a book of 3,000 short chapters (3 s).
- A chapter overwritten, replaced, removed, cut short or relinked during the run. Each was refused.
- Links, pipes, devices, odd file names, the same file twice, odd values for the options, and output
  that can't be written.

### Gaps for the owner to decide
The program follows its rules in each of these, but the answer could mislead a producer. All are at
44,100 Hz and 16 bits, with `--min-rms -23 --max-rms -18 --max-peak -3 --max-noise -60`.

1. **A chapter that was cut short before the run can get a gain that would clip the whole one.** Five
   seconds at an RMS of -27.75 dB, ending in a click at -1.68 dB, are rightly told that no gain works.
   Their first 400,000 bytes get +7.3 dB and exit 0. That's so for a raw file, and for a WAV whose
   writer has paused but keeps its header up to date, as Python's does. Only `Length` shows it. Should
   a file that was written in the last few seconds be refused? That would catch a pause, but not a
   failed copy.
2. **Silence can still hide a noisy room with `--skip-padding`, and the report has no note on it.** A
   room at -49.97 dB, which rightly fails between plain padding, passes with no change if it has:
   - 0.75 s of padding that was dithered by ±1 on export. The noise floor is -96.31 dB.
   - 0.48 s of zeros within a pause, as when a breath is muted. It's -63.95 dB.
   - one sample of 1 ahead of 0.48 s of padding. It's -63.95 dB.

   Without the option, 0.48 s of plain padding also gives -63.95 dB and no note. Should the report point
   out a quietest stretch that's mostly zeros?
3. **Padding can make a loud chapter pass.** One at -17.30 dB is told "RMS too high". With 3.75 s of
   padding on its 5 s, it's -19.73 dB and passes, even with `--skip-padding`. This is the open question
   in NOTES.md, and matters most in short files, such as the credits.
4. **A change that keeps a file's size and time is missed.** A full-scale click was written into a
   chapter while a later one was being read, and its time was put back. Its row still had a peak of
   -20.77 dB, and "passes". Should more than the size and that time be compared?
5. **If a limit is given twice, the last counts, with no warning.** `--max-peak -3 … --max-peak -30` is
   judged at -30 dB. Should it be refused?

### Gaps that the owner has already settled
- **An editor's rounding can break a limit.** A chapter with a hum of ±22 is recommended +3.4 dB. Once
  that's applied and rounded, its noise is -59.94 dB, and fails.
- **Other audio is taken for raw, if `--rate` and `--bits` are given.** Raw stereo with noise of -58.27 dB
  on the left passes, at -61.21 dB. Unsigned 8-bit audio, a Sun AU file and made-up MP3 frames with no
  tag all get false levels near full scale.
