// The length of the stretch that the noise floor is measured over.

import server/scenarios { CommandResult }
import ../main { check, first_noise, raw_16_bit, refusal, verdict, with_tool, write_raw, write_wav }
import ../sounds { runs }

// Forty seconds at 10 Hz, whose pauses get louder as they get longer.
fn growing_pauses() -> List<Int> {
  runs([(7, 5000), (2, 3), (10, 5000), (5, 10), (9, 5000), (20, 20)])
    + runs([(11, 5000), (150, 40), (186, 5000)])
}

test "the noise floor is measured over the --window" with scenarios {
  with_tool(() => {
    write_raw("one", growing_pauses())
    expect first_noise(check("--window 1us one", raw_16_bit)) == "-80.77 at 0:00.700"
    expect first_noise(check("--window 200ms one", raw_16_bit)) == "-80.77 at 0:00.700"
    expect first_noise(check("--window 201ms one", raw_16_bit)) == "-70.31 at 0:01.900"
    expect first_noise(check("one", raw_16_bit)) == "-70.31 at 0:01.900"
    expect first_noise(check("--window 501ms one", raw_16_bit)) == "-64.29 at 0:03.300"
    expect first_noise(check("--window 2s one", raw_16_bit)) == "-64.29 at 0:03.300"
    expect first_noise(check("--window 2.1s one", raw_16_bit)) == "-58.27 at 0:06.400"
    expect first_noise(check("--window 15s one", raw_16_bit)) == "-58.27 at 0:06.400"

    // This is the whole file, so it's the same as the RMS.
    expect first_noise(check("--window 40s one", raw_16_bit)) == "-18.87 at 0:00.000"
    expect check("--window 40.001s one", raw_16_bit)
      == refusal("one: the file is shorter than the --window that noise is measured over")
  })
}

test "the --window can decide the verdict" with scenarios {
  with_tool(() => {
    write_raw("one", growing_pauses())
    expect verdict(check("--window 15s one", raw_16_bit)) == """
      Recommended gain: -3.0 dB
      Every chapter meets every limit at any gain from -4.1 dB to -1.8 dB.

      """

    expect check("--window 15.1s one", raw_16_bit).exit_code == 1
  })
}

test "the window is rounded up to whole samples at each WAV's own rate" with scenarios {
  with_tool(() => {
    // The window is two samples at 6 Hz, and three at 8 Hz.
    pauses = runs([(3, 4096), (2, 10), (1, 40), (3, 4096), (3, 20), (4, 4096)])
    write_wav("six.wav", [pauses], rate: 6)
    write_wav("eight.wav", [pauses], rate: 8)
    expect check("--window 300ms six.wav eight.wav") == CommandResult {
      stdout: """
        Chapter      Length  RMS dB  Peak dB  Noise dB  Quietest at  With no gain
        six.wav    0:02.666  -20.10   -18.06    -70.31     0:00.500  passes
        eight.wav  0:02.000  -20.10   -18.06    -64.29     0:01.125  passes

        Recommended gain: 0.0 dB (no change)
        Every chapter meets every limit at any gain from -2.8 dB to +2.1 dB.

        """,
    }
  })
}
