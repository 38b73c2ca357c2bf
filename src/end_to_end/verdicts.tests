// The table of levels, and the gain or the conflicts that follow it.

import server/scenarios { CommandResult }
import ../main { check, raw_16_bit, verdict, with_tool, write_raw, write_wav }
import ../sounds { narration, phrase, runs }

test "a quiet book gets the gain in the middle of those that pass" with scenarios {
  with_tool(() => {
    write_raw("one", narration(speech: 1500, peak: 6000, noise: 10))
    write_raw("two", narration(speech: 2000, peak: 7000, noise: 15))
    expect check("one two", raw_16_bit) == CommandResult {
      stdout: """
        Chapter    Length  RMS dB  Peak dB  Noise dB  Quietest at  With no gain
        one      0:04.000  -25.82   -14.75    -70.31     0:01.300  RMS too low
        two      0:04.000  -23.66   -13.41    -66.79     0:01.300  RMS too low

        Recommended gain: +4.2 dB
        Every chapter meets every limit at any gain from +2.9 dB to +5.6 dB.

        """,
    }
  })
}

test "a book that passes is left alone" with scenarios {
  with_tool(() => {
    write_raw("one", narration(speech: 3000, peak: 12_000, noise: 10))
    expect verdict(check("one", raw_16_bit)) == """
      Recommended gain: 0.0 dB (no change)
      Every chapter meets every limit at any gain from -3.2 dB to +1.7 dB.

      """
  })
}

test "a single gain is enough" with scenarios {
  with_tool(() => {
    write_raw("one", narration(speech: 3000, peak: 12_000, noise: 47))
    expect verdict(check("one", raw_16_bit))
      == "Recommended gain: -3.2 dB\nEvery chapter meets every limit at that gain, and at no other.\n"
  })
}

test "a limit may have a decimal place, and leave just one gain" with scenarios {
  with_tool(() => {
    write_wav("one.wav", [phrase(noise: 46)])
    limits = "--min-rms -23 --max-rms -18 --max-peak -3 --max-noise -60.1"
    expect check("one.wav", limits) == CommandResult {
      stdout: """
        Chapter    Length  RMS dB  Peak dB  Noise dB  Quietest at  With no gain
        one.wav  0:01.500  -19.82   -18.06    -57.05     0:00.500  noise too high

        Recommended gain: -3.1 dB
        Every chapter meets every limit at that gain, and at no other.

        """,
    }
  })
}

test "an RMS that's exactly at its limits passes, but a peak at its ceiling fails" with scenarios {
  with_tool(() => {
    write_raw("one.raw", runs([(1, 127), (9, 0)]), bits: 8)
    options = "--rate 8 --bits 8 --min-rms -10 --max-rms -10 --max-peak 0 --max-noise -35"
    expect check("one.raw", options) == CommandResult {
      exit_code: 1,
      stdout: """
        Chapter    Length  RMS dB  Peak dB  Noise dB  Quietest at  With no gain
        one.raw  0:01.250  -10.00     0.00      -inf     0:00.125  peak too high
        A noise floor of -inf is pure silence. It passes, but says nothing of the room's noise.

        No gain in whole tenths of a decibel meets every limit. These conflict:

        Chapter  Limit                   Gain needed
        one.raw  RMS at least -10.00 dB  0.0 dB or higher
        one.raw  peak under 0.00 dB      -0.1 dB or lower

        """,
    }
  })
}

test "a level isn't rounded up to a limit that it's under" with scenarios {
  with_tool(() => {
    // The RMS is -19.822 dB, and the peak is -18.062 dB.
    write_raw("one.raw", phrase())
    options = "--rate 8 --bits 16 --min-rms -19.82 --max-rms -18 --max-peak -18.06 --max-noise -60"
    expect check("one.raw", options) == CommandResult {
      exit_code: 1,
      stdout: """
        Chapter    Length  RMS dB  Peak dB  Noise dB  Quietest at  With no gain
        one.raw  0:01.500  -19.83   -18.07    -68.73     0:00.500  RMS too low

        No gain in whole tenths of a decibel meets every limit. These conflict:

        Chapter  Limit                   Gain needed
        one.raw  RMS at least -19.82 dB  +0.1 dB or higher
        one.raw  peak under -18.06 dB    0.0 dB or lower

        """,
    }
  })
}

test "the two ends of the RMS range conflict if no whole tenth reaches between them"
    with scenarios {
  with_tool(() => {
    write_wav("one.wav", [phrase()])
    limits = "--min-rms -18.81 --max-rms -18.73 --max-peak -3 --max-noise -60"
    expect check("one.wav", limits) == CommandResult {
      exit_code: 1,
      stdout: """
        Chapter    Length  RMS dB  Peak dB  Noise dB  Quietest at  With no gain
        one.wav  0:01.500  -19.82   -18.06    -68.73     0:00.500  RMS too low

        No gain in whole tenths of a decibel meets every limit. These conflict:

        Chapter  Limit                   Gain needed
        one.wav  RMS at least -18.81 dB  +1.1 dB or higher
        one.wav  RMS at most -18.73 dB   +1.0 dB or lower

        """,
    }
  })
}

test "a conflict names its chapters and limits, worst first" with scenarios {
  with_tool(() => {
    write_raw("soft", narration(speech: 2000, peak: 7000, noise: 10))
    write_raw("softer", narration(speech: 1500, peak: 6000, noise: 10))
    write_raw("harsh", narration(speech: 2000, peak: 30_000, noise: 33))
    write_raw("blank", narration(speech: 0, peak: 0, noise: 0))

    result = check("soft softer harsh blank", raw_16_bit)
    expect result.exit_code == 1 and result.stderr == ""
    expect verdict(result) == """
      No gain in whole tenths of a decibel meets every limit. These conflict:

      Chapter  Limit                   Gain needed
      blank    RMS at least -23.00 dB  none is enough, since the chapter is silent
      softer   RMS at least -23.00 dB  +2.9 dB or higher
      soft     RMS at least -23.00 dB  +0.7 dB or higher
      harsh    peak under -3.00 dB     -2.3 dB or lower
      harsh    RMS at most -18.00 dB   -1.9 dB or lower
      harsh    noise under -60.00 dB   -0.1 dB or lower

      """
  })
}

test "the table says which limits each chapter breaks, and explains silence" with scenarios {
  with_tool(() => {
    write_raw("harsh", narration(speech: 2000, peak: 30_000, noise: 33))
    write_raw("gated", narration(speech: 3000, peak: 12_000, noise: 0))
    write_raw("blank", narration(speech: 0, peak: 0, noise: 0))

    // Its RMS is -17.9988 dB and its peak is -3.0001 dB, so both are nearest to their limits.
    write_raw("close", narration(speech: 2049, peak: 23_197, noise: 10))

    expect check("harsh gated blank close", raw_16_bit).stdout.cut_text("\n\n").0 == """
      Chapter    Length  RMS dB  Peak dB  Noise dB  Quietest at  With no gain
      harsh    0:04.000  -16.18    -0.77    -59.94     0:01.300  RMS too high, peak too high, noise too high
      gated    0:04.000  -19.80    -8.73      -inf     0:01.300  passes
      blank    0:04.000    -inf     -inf      -inf     0:00.000  RMS too low
      close    0:04.000  -17.99    -3.01    -70.31     0:01.300  RMS too high
      A noise floor of -inf is pure silence. It passes, but says nothing of the room's noise.
      """
  })
}
