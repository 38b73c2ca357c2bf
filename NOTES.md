# Notes

## Open questions
None.

## Rules that must always hold
1. **A recommended gain passes.** If I apply it as an exact multiplication, every channel of every
   chapter meets every limit. The ends of the RMS range pass, and a peak or a noise floor at its ceiling
   fails. Rounding a level or a gain hides no violation, however small.
2. **A conflict is real.** I'm never told that no gain works when one does. When none does, I'm told
   every chapter and limit that's part of a conflict, and no others.
3. **The RMS and the peak count every sample** in the channel, each once, padding included. 0 dB is
   32767 at 16 bits, and likewise at other depths, so -32768 measures just above zero.
4. **The noise floor is the quietest stretch** of the length I chose, at whatever sample it starts. I'm
   warned of a channel just when more than half of that stretch's samples are zero, but not all.
5. **Padding is skipped exactly, and only with `--skip-padding`.** A channel's padding is the run of zero
   samples at its start and the run at its end, and a channel of nothing but zeros has none. The noise
   floor is then the quietest stretch that lies wholly between the two, and the file is refused if none
   fits. Each row shows just what was skipped at each end, cut to milliseconds. Memory doesn't grow with
   the padding.
6. **A raw chapter is one channel of signed, little-endian samples,** and needs both `--rate` and
   `--bits`.
7. **A file that looks like something else is never measured as raw.** That's one with a signature from
   README.md, WAV's included, or one whose given name ends in `.wav`, in any mix of capitals. With such a
   name and no signature, it's refused as `damaged`, even if it's empty. Only a whole signature counts,
   and no file without one is refused as being in another format.
8. **Each channel of a WAV counts as a chapter,** and gets exactly the levels, times and verdict that its
   samples would get as a raw chapter at the header's rate and depth. Channels are never mixed. No
   header, metadata or pad byte is measured, and no sample is missed. If I give `--rate` or `--bits`,
   every WAV agrees with it or is refused.
9. **I never get a verdict on part of my book.** A file that can't be measured, or that's seen to change
   while the book is being read, stops the run. So does a WAV that's cut short, or longer than its header
   says. A pipe, a device or a socket is refused without being read or waited for, since nothing tells a
   dead writer from a finished one.
10. **One value never replaces another.** An option that takes a value is refused if it's given twice,
    even with the same value.

## Other rules
### Files
- A file that isn't a WAV, and has several faults, is refused for the first of these: it has another
  format's signature; it's named as a WAV; it lacks `--rate` or `--bits`; it ends partway through a
  sample; it's shorter than the window; it has too little between its padding.
- A WAV with several faults is refused for the first of these: it's RF64, BW64 or RIFX; it's
  incomplete; its `fmt ` or `data` chunk is missing, repeated or out of order; `fmt ` is too short; its
  encoding, depth or channels are unsupported; it's damaged in another way; it disagrees with `--rate`,
  and then `--bits`; it's shorter than the window; it has too little between a channel's padding.
- Under rule 7, a link goes by its own name, and not by that of the file that it leads to.
- A format 1 WAV that says 12 or 20 bits is unsupported, even if it stores them in 2 or 3 bytes. An
  extensible one with 20 valid bits in 24 is measured.
- `fmt ` needs 16 bytes, or 40 in the extensible format, where all 16 bytes of the subformat have to be
  PCM's. The rest of it is ignored, and so are the size that it gives for its extension and the value
  of a pad byte.
- The size after `RIFF` counts the last chunk's pad byte only if the file has it.
- A file that shrinks as it's read is called "busy". A WAV that's caught partway through a change may
  be called incomplete, and not changed.

### The report
- A level that's within a trillionth of a decibel of halfway between two hundredths may be printed as
  either.
- A warning spells a name just as its row does, so a control character in it is escaped, as in `\x0a`.
- Of two middle gains, the lower is recommended.
- A wholly silent chapter can never reach the RMS range, and is listed as a conflict by itself.
- Conflicts list silent chapters first, then those that need more gain, and then those that need
  less, with the worst first in each group.
