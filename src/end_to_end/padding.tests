// What --skip-padding skips, shows and refuses.

import server/scenarios { CommandResult, write_file }
import ../main { check, first_noise, raw_8_bit, refusal, with_tool, write_raw, write_wav }
import ../sounds { encode, runs, spoken }
import ../wav_files { Header }

test "padding hides a noisy room, unless it's skipped" with scenarios {
  with_tool(() => {
    write_raw("one.raw", runs([(4, 0), (4, 5), (4816, 65)]), bits: 8)
    expect check("--skip-padding one.raw", raw_8_bit) == CommandResult {
      exit_code: 1,
      stdout: """
        Chapter     Length  Start pad   End pad  RMS dB  Peak dB  Noise dB  Quietest at  With no gain
        one.raw  10:03.000   0:00.500  0:00.000   -5.82    -5.82    -28.10     0:00.500  RMS too high, noise too high

        No gain in whole tenths of a decibel meets every limit. These conflict:

        Chapter  Limit                   Gain needed
        one.raw  RMS at least -12.00 dB  -6.1 dB or higher
        one.raw  noise under -35.00 dB   -7.0 dB or lower

        """,
    }

    expect check("one.raw", raw_8_bit) == CommandResult {
      stdout: """
        Chapter     Length  RMS dB  Peak dB  Noise dB  Quietest at  With no gain
        one.raw  10:03.000   -5.82    -5.82      -inf     0:00.000  RMS too high
        A noise floor of -inf is pure silence. It passes, but says nothing of the room's noise.

        Recommended gain: -3.2 dB
        Every chapter meets every limit at any gain from -6.1 dB to -0.2 dB.

        """,
    }
  })
}

test "padding that's shorter than the window is skipped too" with scenarios {
  with_tool(() => {
    write_raw("tail.raw", runs([(4, 3), (2400, 35), (1, 2), (3, 1), (3, 0)]), bits: 8)
    options = raw_8_bit.replace("--min-rms -12", "--min-rms -10")
    expect check("--skip-padding tail.raw", options) == CommandResult {
      stdout: """
        Chapter     Length  Start pad   End pad  RMS dB  Peak dB  Noise dB  Quietest at  With no gain
        tail.raw  5:01.375   0:00.000  0:00.375  -11.21   -11.19    -39.65     5:00.500  RMS too low

        Recommended gain: +2.9 dB
        Every chapter meets every limit at any gain from +1.3 dB to +4.6 dB.

        """,
    }
  })
}

test "the quietest stretch may begin where the padding ends, and a tie goes to the first"
    with scenarios {
  with_tool(() => {
    write_raw("ends.raw", [0, 1, 0, 0, 1] + runs([(2604, 50)]) + [1, 0, 0, 1, 0, 0], bits: 8)
    write_raw("bare.raw", runs([(4, 50), (4, 1), (4, 50)]), bits: 8)
    expect check("--skip-padding ends.raw bare.raw", raw_8_bit) == CommandResult {
      stdout: """
        Chapter     Length  Start pad   End pad  RMS dB  Peak dB  Noise dB  Quietest at  With no gain
        ends.raw  5:26.875   0:00.125  0:00.250   -8.11    -8.10    -45.09     0:00.125  passes
        bare.raw  0:01.500   0:00.000  0:00.000   -9.86    -8.10    -42.08     0:00.500  passes

        Recommended gain: 0.0 dB (no change)
        Every chapter meets every limit at any gain from -2.1 dB to +2.1 dB.

        """,
    }
  })
}

test "zeros between sounds aren't padding" with scenarios {
  with_tool(() => {
    write_raw("gap.raw", runs([(4, 0), (8, 50), (4, 0), (4164, 50)]), bits: 8)
    expect check("--skip-padding gap.raw", raw_8_bit) == CommandResult {
      stdout: """
        Chapter    Length  Start pad   End pad  RMS dB  Peak dB  Noise dB  Quietest at  With no gain
        gap.raw  8:42.500   0:00.500  0:00.000   -8.10    -8.10      -inf     0:01.500  passes
        A noise floor of -inf is pure silence. It passes, but says nothing of the room's noise.

        Recommended gain: 0.0 dB (no change)
        Every chapter meets every limit at any gain from -3.8 dB to +2.1 dB.

        """,
    }
  })
}

test "each channel has its own padding" with scenarios {
  with_tool(() => {
    left = runs([(2, 0), (4, 20), (1468, 0x2020)])
    right = runs([(1469, 0x2020), (4, 30), (1, 0)])
    write_wav("two.wav", [left, right])
    expect check("--skip-padding two.wav") == CommandResult {
      stdout: """
        Chapter            Length  Start pad   End pad  RMS dB  Peak dB  Noise dB  Quietest at  With no gain
        two.wav (left)   3:04.250   0:00.250  0:00.000  -12.02   -12.01    -64.29     0:00.250  RMS too high
        two.wav (right)  3:04.250   0:00.000  0:00.125  -12.02   -12.01    -60.77     3:03.625  RMS too high

        Recommended gain: -8.5 dB
        Every chapter meets every limit at any gain from -10.9 dB to -6.0 dB.

        """,
    }
  })
}

test "a channel of nothing but zeros has no padding, and is silent" with scenarios {
  with_tool(() => {
    write_raw("good.raw", runs([(4, 50), (4, 1), (4, 50)]), bits: 8)
    write_raw("dead.raw", runs([(8, 0)]), bits: 8)
    expect check("--skip-padding good.raw dead.raw", raw_8_bit) == CommandResult {
      exit_code: 1,
      stdout: """
        Chapter     Length  Start pad   End pad  RMS dB  Peak dB  Noise dB  Quietest at  With no gain
        good.raw  0:01.500   0:00.000  0:00.000   -9.86    -8.10    -42.08     0:00.500  passes
        dead.raw  0:01.000   0:00.000  0:00.000    -inf     -inf      -inf     0:00.000  RMS too low
        A noise floor of -inf is pure silence. It passes, but says nothing of the room's noise.

        No gain in whole tenths of a decibel meets every limit. These conflict:

        Chapter   Limit                   Gain needed
        dead.raw  RMS at least -12.00 dB  none is enough, since the chapter is silent

        """,
    }
  })
}

test "a copy that ends in zeros shows it in its padding" with scenarios {
  with_tool(() => {
    bare = runs([(4, 50), (4, 1), (4, 50)])
    write_raw("copy.raw", [0] + bare + runs([(13, 0)]), bits: 8)
    write_raw("bare.raw", bare, bits: 8)
    write_raw("dead.raw", runs([(7, 0)]), bits: 8)

    options = raw_8_bit.replace("--rate 8", "--rate 7")
    expect check("--skip-padding copy.raw bare.raw dead.raw", options) == CommandResult {
      exit_code: 1,
      stdout: """
        Chapter     Length  Start pad   End pad  RMS dB  Peak dB  Noise dB  Quietest at  With no gain
        copy.raw  0:03.714   0:00.142  0:01.857  -13.21    -8.10    -42.08     0:00.714  RMS too low
        bare.raw  0:01.714   0:00.000  0:00.000   -9.86    -8.10    -42.08     0:00.571  passes
        dead.raw  0:01.000   0:00.000  0:00.000    -inf     -inf      -inf     0:00.000  RMS too low
        A noise floor of -inf is pure silence. It passes, but says nothing of the room's noise.

        No gain in whole tenths of a decibel meets every limit. These conflict:

        Chapter   Limit                   Gain needed
        dead.raw  RMS at least -12.00 dB  none is enough, since the chapter is silent

        """,
    }
  })
}

test "each channel shows its own padding, and gets its own warning" with scenarios {
  with_tool(() => {
    left = runs([(3, 0), (4, 12), (9, 4096), (2, 0)])
    right = runs([(1, 0), (4, 4096), (1, 40), (3, 0), (1, 40), (8, 4096)])
    write_wav("two.wav", [left, right])
    expect check("--skip-padding two.wav") == CommandResult {
      stdout: """
        Chapter            Length  Start pad   End pad  RMS dB  Peak dB  Noise dB  Quietest at  With no gain
        two.wav (left)   0:02.250   0:00.375  0:00.250  -21.07   -18.06    -68.73     0:00.375  passes
        two.wav (right)  0:02.250   0:00.125  0:00.000  -19.82   -18.06    -64.29     0:00.625  passes
        two.wav (right): the quietest stretch is mostly zeros, so the room may be noisier.

        Recommended gain: 0.0 dB (no change)
        Every chapter meets every limit at any gain from -1.9 dB to +1.8 dB.

        """,
    }
  })
}

test "a file with less than a window between a channel's padding is refused" with scenarios {
  with_tool(() => {
    write_raw("good.raw", runs([(4, 50), (4, 1), (4, 50)]), bits: 8)
    write_raw("blip.raw", runs([(4, 0), (1, 50), (1, 0), (1, 50), (4, 0)]), bits: 8)
    write_raw("short.raw", runs([(1, 0), (1, 50), (1, 0)]), bits: 8)
    blip = runs([(6, 0), (3, 50), (7, 0)])
    write_wav("left.wav", [blip, spoken(2048, 12, 6)])
    write_wav("right.wav", [spoken(0, 0, 0), blip])

    too_short = "is shorter than the --window that noise is measured over"
    too_padded = "the sound between a channel's padding {too_short}"
    expect check("--skip-padding good.raw blip.raw", raw_8_bit) == refusal("blip.raw: {too_padded}")
    expect check("--skip-padding left.wav") == refusal("left.wav: {too_padded}")
    expect check("--skip-padding right.wav") == refusal("right.wav: {too_padded}")
    expect check("--skip-padding short.raw", raw_8_bit)
      == refusal("short.raw: the file {too_short}")
    expect first_noise(check("--skip-padding --window 375ms blip.raw", raw_8_bit))
      == "-9.86 at 0:00.500"
    expect first_noise(check("blip.raw", raw_8_bit)) == "-inf at 0:00.000"
  })
}

test "an 8-bit WAV is padded with 128, and a byte of 0 is sound" with scenarios {
  with_tool(() => {
    samples = runs([(4, 128), (1, 0), (4, 129), (1, 0), (4, 128)])
    write_file("one.wav", Header { bits: 8 }.file(encode(samples, bits: 8)))
    expect first_noise(check("--skip-padding one.wav")) == "-42.08 at 0:00.625"
  })
}

test "the RMS counts the padding even if it's skipped, since the file is delivered with it"
    with scenarios {
  with_tool(() => {
    // The sound alone is at -9.86 dB, and would pass with no gain.
    write_raw("one.raw", runs([(18, 0), (4, 50), (4, 1), (4, 50), (18, 0)]), bits: 8)
    expect check("--skip-padding one.raw", raw_8_bit) == CommandResult {
      stdout: """
        Chapter    Length  Start pad   End pad  RMS dB  Peak dB  Noise dB  Quietest at  With no gain
        one.raw  0:06.000   0:02.250  0:02.250  -15.88    -8.10    -42.08     0:02.750  RMS too low

        Recommended gain: +5.4 dB
        Every chapter meets every limit at any gain from +3.9 dB to +7.0 dB.

        """,
    }
  })
}
