// The warning on a quietest stretch that's mostly zeros.

import server/scenarios { CommandResult, write_file }
import ../main { check, raw_8_bit, with_tool, write_raw }
import ../sounds { runs }
import ../wav_files { Header }

test "a quietest stretch that's more than half zeros, but not all, gets a warning" with scenarios {
  with_tool(() => {
    speech = runs([(4, 50)])
    write_raw("muted.raw", speech + [4, 4, 0, 0, 0, 4, 4] + speech, bits: 8)
    write_raw("half.raw", speech + [2, 0, 0, 2] + speech, bits: 8)
    write_raw("gated.raw", speech + [0, 0, 0, 0] + speech, bits: 8)
    write_raw("start.raw", runs([(3, 0), (1, 3), (8, 50)]), bits: 8)
    expect check("muted.raw half.raw gated.raw start.raw", raw_8_bit) == CommandResult {
      stdout: """
        Chapter      Length  RMS dB  Peak dB  Noise dB  Quietest at  With no gain
        muted.raw  0:01.875  -10.81    -8.10    -36.06     0:00.625  passes
        half.raw   0:01.500   -9.86    -8.10    -39.07     0:00.500  passes
        gated.raw  0:01.500   -9.86    -8.10      -inf     0:00.500  passes
        start.raw  0:01.500   -9.86    -8.10    -38.55     0:00.000  passes
        A noise floor of -inf is pure silence. It passes, but says nothing of the room's noise.
        muted.raw: the quietest stretch is mostly zeros, so the room may be noisier.
        start.raw: the quietest stretch is mostly zeros, so the room may be noisier.

        Recommended gain: 0.0 dB (no change)
        Every chapter meets every limit at any gain from -1.1 dB to +1.0 dB.

        """,
    }
  })
}

test "the zeros needn't be adjacent, and only those in the reported stretch count" with scenarios {
  with_tool(() => {
    speech = runs([(4, 50)])
    write_raw("apart.raw", speech + [0, 1, 0, 1, 0] + speech, bits: 8)
    write_raw("elsewhere.raw", speech + [0, 0, 0, 0] + speech + [5, 5, 5, 5, 5] + speech, bits: 8)
    write_raw("tie.raw", speech + [1, 1, 0, 1, 1] + speech + [0, 0, 2, 0, 0] + speech, bits: 8)

    options = raw_8_bit.replace("--rate 8", "--rate 10")
    expect check("apart.raw elsewhere.raw tie.raw", options) == CommandResult {
      exit_code: 1,
      stdout: """
        Chapter          Length  RMS dB  Peak dB  Noise dB  Quietest at  With no gain
        apart.raw      0:01.300  -10.20    -8.10    -46.06     0:00.400  passes
        elsewhere.raw  0:02.100  -10.51    -8.10    -28.10     0:01.200  noise too high
        tie.raw        0:02.200  -10.73    -8.10    -43.05     0:00.400  passes
        apart.raw: the quietest stretch is mostly zeros, so the room may be noisier.

        No gain in whole tenths of a decibel meets every limit. These conflict:

        Chapter        Limit                   Gain needed
        tie.raw        RMS at least -12.00 dB  -1.2 dB or higher
        elsewhere.raw  RMS at least -12.00 dB  -1.4 dB or higher
        apart.raw      RMS at least -12.00 dB  -1.7 dB or higher
        elsewhere.raw  noise under -35.00 dB   -7.0 dB or lower

        """,
    }
  })
}

test "a warning spells a name as its row does, and an 8-bit WAV's zero is 128" with scenarios {
  with_tool(() => {
    write_file("a\u{1b}b", Header { bits: 8 }.file([128, 128, 129, 128]))
    write_file("loud", Header { bits: 8 }.file([0, 0, 1, 0]))
    lines = check("a\u{1b}b loud").stdout.lines().map(line => copy line)
    expect lines[1].starts_with(`a\x1bb `)
    expect lines[3..5]
      == [`a\x1bb: the quietest stretch is mostly zeros, so the room may be noisier.`, ""]
  })
}
