// Options that are wrong, missing or repeated.

import server/scenarios { CommandResult, run_command }
import ../main { check, misuse, raw_16_bit, verdict, with_tool, write_raw, write_wav }
import ../sounds { narration, phrase, spoken }

test "a wrong format is refused" with scenarios {
  with_tool(() => {
    expect check("--rate 10 --bits 12 one") == misuse("--bits must be 8, 16, 24 or 32")
    expect check("--rate 0 --bits 16 one") == misuse("--rate: must be at least 1")
    expect check("--window 0s one", raw_16_bit)
      == misuse("--window must be longer than zero, and short enough to fit in a file")
    expect check("", raw_16_bit) == misuse("too few arguments for FILE...: expected at least 1")
  })
}

test "a wrong format is refused even if the only chapter is a WAV" with scenarios {
  with_tool(() => {
    write_wav("one.wav", [spoken(2048, 12, 6)])
    expect check("--bits 12 one.wav") == misuse("--bits must be 8, 16, 24 or 32")
    expect check("--rate 0 one.wav") == misuse("--rate: must be at least 1")
    expect check("--window 0s one.wav")
      == misuse("--window must be longer than zero, and short enough to fit in a file")
  })
}

test "a wrong limit is refused, and never rounded" with scenarios {
  with_tool(() => {
    others = "--rate 10 --bits 16 --max-rms -18 --max-noise -60 one"
    expect check("--min-rms -17 --max-peak -3", others) == misuse("--min-rms is above --max-rms")
    expect check("--min-rms -23 --max-peak 3", others)
      == misuse("--max-peak: must be from -1000 to 0 dB")
    expect check("--min-rms -23 --max-peak -3.004", others)
      == misuse("--max-peak has to be a number with at most 2 decimal places")
    expect check("--min-rms -23", others) == misuse("--max-peak is needed")
  })
}

test "a second limit doesn't replace the first" with scenarios {
  with_tool(() => {
    write_wav("one.wav", [phrase(noise: 104)])
    expect check("one.wav").exit_code == 1
    expect check("--max-noise -45 one.wav") == misuse("--max-noise was given twice")
  })
}

test "no option that takes a value may be given twice, even with the same value" with scenarios {
  words = "{raw_16_bit} --window 500ms".words().map(word => copy word)
  with_tool(() => {
    write_raw("one", narration(speech: 3000, peak: 12_000, noise: 10))
    for at in 0..words.size by 2 {
      for joint in [" ", "="] {
        expect check("--window 500ms one {words[at]}{joint}{words[at + 1]}", raw_16_bit)
          == misuse("{words[at]} was given twice")
      }
    }
  })
}

test "--skip-padding or a file may be repeated" with scenarios {
  with_tool(() => {
    speech = phrase()
    write_raw("one.wav.raw", speech)
    write_wav("two.raw", [speech])
    expect verdict(check("two.raw two.raw")) == verdict(check("two.raw"))

    options = "--rate 8 --bits 16 --skip-padding --skip-padding"
    expect check("{options} one.wav.raw two.raw") == CommandResult {
      stdout: """
        Chapter        Length  Start pad   End pad  RMS dB  Peak dB  Noise dB  Quietest at  With no gain
        one.wav.raw  0:01.500   0:00.000  0:00.000  -19.82   -18.06    -68.73     0:00.500  passes
        two.raw      0:01.500   0:00.000  0:00.000  -19.82   -18.06    -68.73     0:00.500  passes

        Recommended gain: 0.0 dB (no change)
        Every chapter meets every limit at any gain from -3.1 dB to +1.8 dB.

        """,
    }
  })
}

test "--skip-padding is in the help, and takes no value" with scenarios {
  with_tool(() => {
    expect run_command("--help").stdout.contains("--skip-padding ")
    expect check("--skip-padding=yes one", raw_16_bit)
      == misuse("--skip-padding doesn't take a value")
  })
}
