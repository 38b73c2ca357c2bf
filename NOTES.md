# Notes

## Open questions
None.

## Rules that must always hold
1. If I apply the recommended gain exactly, every channel of every chapter meets every limit.
   Rounding a level or a gain hides no violation, however small.
2. I'm never told that no gain works when one does.
3. When no gain works, I'm told every chapter and limit that's part of a conflict, and no others.
4. The noise floor is the quietest stretch of the length I chose, at whatever sample it starts. With
   `--skip-padding`, that stretch has no padding in it, and no other between the padding is quieter. A
   channel's padding is the run of zero samples at its start and the run at its end, however short or
   long. A channel of nothing but zeros has none.
5. RMS and peak count every sample in the channel, each once, even with `--skip-padding`.
6. A file that can't be measured, or that changes while the book is being read, stops the run. I never
   get a verdict on part of my book. So a pipe, a device or a socket is refused, without being read or
   waited for, since nothing tells a dead writer from a finished one.
7. A raw chapter is one channel of signed, little-endian samples.
8. 0 dB is 32767 at 16 bits, and likewise at other depths. So -32768 measures just above zero.
9. The ends of the RMS range pass, and a peak or a noise floor at its ceiling fails.
10. A gain is an exact multiplication, with no allowance for an editor's rounding or dither.
11. A file with one of the signatures in README.md, WAV's included, is never measured as raw sound, and
    no other file is refused as being in another format.
12. Each channel of a WAV counts as a chapter, and gets exactly the levels, times and verdict that its
    samples would get as a raw chapter at the header's rate and depth. Channels are never mixed. No
    header, metadata or pad byte is measured, and no sample is missed.
13. A WAV that's cut short, or longer than its header says, never gets a verdict. A file is only a
    WAV if it has the whole 12-byte signature.
14. If I give `--rate` or `--bits`, every WAV agrees with it or is refused. A raw chapter needs both.
15. With `--skip-padding`, a file is refused if less than a window lies between any channel's padding.
    `Length` and `Quietest at` still go by the whole file, and memory doesn't grow with the padding.
16. I'm warned of a channel just when more than half of the samples in its reported quietest stretch
    are zero, but not all. A warning changes no level, time, verdict or exit code.
17. With `--skip-padding`, and only then, each row shows exactly the padding that was skipped at each
    end of its channel, cut to milliseconds.
18. If the name that I give ends in `.wav`, in any mix of capitals, the file is never measured as raw.
    With no known signature, it's refused as `damaged`, even if it's empty.
19. An option that takes a value is refused if it's given twice, even with the same value.
    `--skip-padding` and files may be repeated.

## Other rules
- Pure silence has the level `-inf`. It's under every ceiling, so a window of digital silence passes
  as a noise floor, and the report points that out. A wholly silent chapter can never reach the RMS
  range, and is listed as a conflict by itself.
- A regular file that isn't a WAV is refused if it has a signature, is named as a WAV (rule 18), lacks
  `--rate` or `--bits`, ends partway through a sample, is shorter than the window, or has too little
  between its padding (rule 15), and the first of those is the reason given. Any other that can be read
  is measured. The run stops at the first refusal.
- Under rule 18, a link goes by its own name, and not by that of the file that it leads to.
- A WAV with several faults is refused for the first of these: it's RF64, BW64 or RIFX; it's
  incomplete; its `fmt ` or `data` chunk is missing, repeated or out of order; `fmt ` is too short; its
  encoding, depth or channels are unsupported; it's damaged in another way; it disagrees with `--rate`,
  and then `--bits`; it's shorter than the window; it has too little between a channel's padding.
- A format 1 WAV that says 12 or 20 bits is unsupported, even if it stores them in 2 or 3 bytes. An
  extensible one with 20 valid bits in 24 is measured.
- `fmt ` needs 16 bytes, or 40 in the extensible format, where all 16 bytes of the subformat have to be
  PCM's. The rest of it is ignored, and so are the size that it gives for its extension and the value
  of a pad byte.
- The size after `RIFF` counts the last chunk's pad byte only if the file has it.
- Once every chapter has been read, a file is refused if it's gone or replaced, or if its size or time
  isn't what it was before it was read. An export that writes nothing during the run isn't noticed, nor
  is a change that keeps both. A file that shrinks as it's read is called "busy". A WAV that's caught
  partway through a change may be called incomplete instead.
- A limit has to be from -1000 to 0 dB, since a higher one would allow clipping. One with more than
  two decimal places is refused, and not rounded.
- The window is rounded up to a whole number of samples, at each chapter's own rate. Of equally quiet
  stretches, the first is reported. Times are cut to whole milliseconds.
- A printed level is the nearest hundredth, unless that's on the wrong side of a limit. So an RMS of
  -17.999 dB prints as -17.99 if the most allowed is -18. One that's within a trillionth of a decibel of
  halfway may go either way.
- A warning spells a name just as its row does, so a control character in it is escaped, as in `\x0a`.
- Of two middle gains, the lower is recommended.
- Conflicts list silent chapters first, then those that need more gain, and then those that need
  less, with the worst first in each group.
