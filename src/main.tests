// These tests run the real main on a simulated machine.
import file_details
import sim
import system { FakeDisk, FakeEnv, FakeLog, FakeStdin, FakeStdout }
import server/scenarios { CommandResult, main_host, run_command, write_file }
import ./helpers { chapter_of }
import ./model { Job, Outcome, Track }
import ./sounds { encode, narration, phrase, runs, spoken }
import ./wav_files { Header, chunk, riff }

const usual_limits = "--min-rms -23 --max-rms -18 --max-peak -3 --max-noise -60"

// For raw files at 10 Hz, where the usual window is five samples.
const raw_16_bit = "--rate 10 --bits 16 {usual_limits}"

// For raw files at 8 Hz, where it's four. The limits are louder, to suit so few bits.
const raw_8_bit = "--rate 8 --bits 8 --min-rms -12 --max-rms -6 --max-peak -1 --max-noise -35"

fn check(arguments: Str, options: Str = usual_limits) -> CommandResult {
  run_command("{options} {arguments}")
}

fn with_tool(scene: fn()) { scenarios.run(main, autostart: false, scene) }

fn write_raw(name: Str, samples: [Int], bits: Int = 16) { write_file(name, encode(samples, bits)) }

fn write_wav(name: Str, channels: [List<Int>], rate: Int = 8, bits: Int = 16) {
  header = Header { channels: channels.size, rate, bits }
  write_file(name, header.file(header.sound(channels)))
}

fn refusal(message: Str) -> CommandResult {
  CommandResult { exit_code: 2, stderr: "levelcheck: {message}\n" }
}

fn misuse(message: Str) -> CommandResult { refusal("{message} (see --help)") }

// Returns what follows the table of measurements.
fn verdict(result: CommandResult) -> Text {
  (_, rest) = result.stdout.cut_text("\n\n")
  rest else panic("a report has a verdict")
}

test "a quiet book gets the gain in the middle of those that pass" with scenarios {
  with_tool(() => {
    write_raw("one", narration(speech: 1500, peak: 6000, noise: 10))
    write_raw("two", narration(speech: 2000, peak: 7000, noise: 15))
    expect check("one two", raw_16_bit) == CommandResult {
      stdout: """
        Chapter    Length  RMS dB  Peak dB  Noise dB  Quietest at  With no gain
        one      0:04.000  -25.82   -14.75    -70.31     0:01.300  RMS too low
        two      0:04.000  -23.66   -13.41    -66.79     0:01.300  RMS too low

        Recommended gain: +4.2 dB
        Every chapter meets every limit at any gain from +2.9 dB to +5.6 dB.

        """,
    }
  })
}

test "a stereo file's channels are named left and then right" {
  recordings = [
    Recording { name: "one", channels: [chapter_of([1]), chapter_of([2])] },
    Recording { name: "two", channels: [chapter_of([3])] },
  ]

  (book, names) = chapters_in(recordings)
  expect names == ["one (left)", "one (right)", "two"]
  expect book.map(measured => measured.rms.ratio.energy) == [1, 4, 9]
}

test "a book that passes is left alone" with scenarios {
  with_tool(() => {
    write_raw("one", narration(speech: 3000, peak: 12_000, noise: 10))
    expect verdict(check("one", raw_16_bit)) == """
      Recommended gain: 0.0 dB (no change)
      Every chapter meets every limit at any gain from -3.2 dB to +1.7 dB.

      """
  })
}

test "a single gain is enough" with scenarios {
  with_tool(() => {
    write_raw("one", narration(speech: 3000, peak: 12_000, noise: 47))
    expect verdict(check("one", raw_16_bit))
      == "Recommended gain: -3.2 dB\nEvery chapter meets every limit at that gain, and at no other.\n"
  })
}

test "a limit may have a decimal place, and leave just one gain" with scenarios {
  with_tool(() => {
    write_wav("one.wav", [phrase(noise: 46)])
    limits = "--min-rms -23 --max-rms -18 --max-peak -3 --max-noise -60.1"
    expect check("one.wav", limits) == CommandResult {
      stdout: """
        Chapter    Length  RMS dB  Peak dB  Noise dB  Quietest at  With no gain
        one.wav  0:01.500  -19.82   -18.06    -57.05     0:00.500  noise too high

        Recommended gain: -3.1 dB
        Every chapter meets every limit at that gain, and at no other.

        """,
    }
  })
}

test "an RMS that's exactly at its limits passes, but a peak at its ceiling fails" with scenarios {
  with_tool(() => {
    write_raw("one.raw", runs([(1, 127), (9, 0)]), bits: 8)
    options = "--rate 8 --bits 8 --min-rms -10 --max-rms -10 --max-peak 0 --max-noise -35"
    expect check("one.raw", options) == CommandResult {
      exit_code: 1,
      stdout: """
        Chapter    Length  RMS dB  Peak dB  Noise dB  Quietest at  With no gain
        one.raw  0:01.250  -10.00     0.00      -inf     0:00.125  peak too high
        A noise floor of -inf is pure silence. It passes, but says nothing of the room's noise.

        No gain in whole tenths of a decibel meets every limit. These conflict:

        Chapter  Limit                   Gain needed
        one.raw  RMS at least -10.00 dB  0.0 dB or higher
        one.raw  peak under 0.00 dB      -0.1 dB or lower

        """,
    }
  })
}

test "a level isn't rounded up to a limit that it's under" with scenarios {
  with_tool(() => {
    // The RMS is -19.822 dB, and the peak is -18.062 dB.
    write_raw("one.raw", phrase())
    options = "--rate 8 --bits 16 --min-rms -19.82 --max-rms -18 --max-peak -18.06 --max-noise -60"
    expect check("one.raw", options) == CommandResult {
      exit_code: 1,
      stdout: """
        Chapter    Length  RMS dB  Peak dB  Noise dB  Quietest at  With no gain
        one.raw  0:01.500  -19.83   -18.07    -68.73     0:00.500  RMS too low

        No gain in whole tenths of a decibel meets every limit. These conflict:

        Chapter  Limit                   Gain needed
        one.raw  RMS at least -19.82 dB  +0.1 dB or higher
        one.raw  peak under -18.06 dB    0.0 dB or lower

        """,
    }
  })
}

test "the two ends of the RMS range conflict if no whole tenth reaches between them"
    with scenarios {
  with_tool(() => {
    write_wav("one.wav", [phrase()])
    limits = "--min-rms -18.81 --max-rms -18.73 --max-peak -3 --max-noise -60"
    expect check("one.wav", limits) == CommandResult {
      exit_code: 1,
      stdout: """
        Chapter    Length  RMS dB  Peak dB  Noise dB  Quietest at  With no gain
        one.wav  0:01.500  -19.82   -18.06    -68.73     0:00.500  RMS too low

        No gain in whole tenths of a decibel meets every limit. These conflict:

        Chapter  Limit                   Gain needed
        one.wav  RMS at least -18.81 dB  +1.1 dB or higher
        one.wav  RMS at most -18.73 dB   +1.0 dB or lower

        """,
    }
  })
}

test "a conflict names its chapters and limits, worst first" with scenarios {
  with_tool(() => {
    write_raw("soft", narration(speech: 2000, peak: 7000, noise: 10))
    write_raw("softer", narration(speech: 1500, peak: 6000, noise: 10))
    write_raw("harsh", narration(speech: 2000, peak: 30_000, noise: 33))
    write_raw("blank", narration(speech: 0, peak: 0, noise: 0))

    result = check("soft softer harsh blank", raw_16_bit)
    expect result.exit_code == 1 and result.stderr == ""
    expect verdict(result) == """
      No gain in whole tenths of a decibel meets every limit. These conflict:

      Chapter  Limit                   Gain needed
      blank    RMS at least -23.00 dB  none is enough, since the chapter is silent
      softer   RMS at least -23.00 dB  +2.9 dB or higher
      soft     RMS at least -23.00 dB  +0.7 dB or higher
      harsh    peak under -3.00 dB     -2.3 dB or lower
      harsh    RMS at most -18.00 dB   -1.9 dB or lower
      harsh    noise under -60.00 dB   -0.1 dB or lower

      """
  })
}

test "the table says which limits each chapter breaks, and explains silence" with scenarios {
  with_tool(() => {
    write_raw("harsh", narration(speech: 2000, peak: 30_000, noise: 33))
    write_raw("gated", narration(speech: 3000, peak: 12_000, noise: 0))
    write_raw("blank", narration(speech: 0, peak: 0, noise: 0))

    // Its RMS is -17.9988 dB and its peak is -3.0001 dB, so both are nearest to their limits.
    write_raw("close", narration(speech: 2049, peak: 23_197, noise: 10))

    expect check("harsh gated blank close", raw_16_bit).stdout.cut_text("\n\n").0 == """
      Chapter    Length  RMS dB  Peak dB  Noise dB  Quietest at  With no gain
      harsh    0:04.000  -16.18    -0.77    -59.94     0:01.300  RMS too high, peak too high, noise too high
      gated    0:04.000  -19.80    -8.73      -inf     0:01.300  passes
      blank    0:04.000    -inf     -inf      -inf     0:00.000  RMS too low
      close    0:04.000  -17.99    -3.01    -70.31     0:01.300  RMS too high
      A noise floor of -inf is pure silence. It passes, but says nothing of the room's noise.
      """
  })
}

// Forty seconds at 10 Hz, whose pauses get louder as they get longer.
fn growing_pauses() -> List<Int> {
  runs([(7, 5000), (2, 3), (10, 5000), (5, 10), (9, 5000), (20, 20)])
    + runs([(11, 5000), (150, 40), (186, 5000)])
}

// Returns the noise floor of the first chapter, and when it starts.
fn first_noise(result: CommandResult) -> Text {
  column = if result.stdout.contains("Start pad") { 6 } else { 4 }
  result.stdout.lines()[1].words().list()[column..column + 2].join(" at ")
}

test "the noise floor is measured over the --window" with scenarios {
  with_tool(() => {
    write_raw("one", growing_pauses())
    expect first_noise(check("--window 1us one", raw_16_bit)) == "-80.77 at 0:00.700"
    expect first_noise(check("--window 200ms one", raw_16_bit)) == "-80.77 at 0:00.700"
    expect first_noise(check("--window 201ms one", raw_16_bit)) == "-70.31 at 0:01.900"
    expect first_noise(check("one", raw_16_bit)) == "-70.31 at 0:01.900"
    expect first_noise(check("--window 501ms one", raw_16_bit)) == "-64.29 at 0:03.300"
    expect first_noise(check("--window 2s one", raw_16_bit)) == "-64.29 at 0:03.300"
    expect first_noise(check("--window 2.1s one", raw_16_bit)) == "-58.27 at 0:06.400"
    expect first_noise(check("--window 15s one", raw_16_bit)) == "-58.27 at 0:06.400"

    // This is the whole file, so it's the same as the RMS.
    expect first_noise(check("--window 40s one", raw_16_bit)) == "-18.87 at 0:00.000"
    expect check("--window 40.001s one", raw_16_bit)
      == refusal("one: the file is shorter than the --window that noise is measured over")
  })
}

test "the --window can decide the verdict" with scenarios {
  with_tool(() => {
    write_raw("one", growing_pauses())
    expect verdict(check("--window 15s one", raw_16_bit)) == """
      Recommended gain: -3.0 dB
      Every chapter meets every limit at any gain from -4.1 dB to -1.8 dB.

      """

    expect check("--window 15.1s one", raw_16_bit).exit_code == 1
  })
}

test "a file that can't be measured stops the run, and nothing is reported" with scenarios {
  with_tool(() => {
    write_raw("one", narration(speech: 3000, peak: 12_000, noise: 10))
    write_file("odd", "fifteen bytes..")
    write_file("empty", "")
    write_file("wav", "RIFF....WAVEfmt ")

    expect check("one missing", raw_16_bit) == refusal("missing: no such file or folder")
    expect check("one odd", raw_16_bit)
      == refusal("odd: the file ends partway through a sample. Is --bits right?")
    expect check("one empty", raw_16_bit)
      == refusal("empty: the file is shorter than the --window that noise is measured over")
    expect check("one wav", raw_16_bit)
      == refusal("wav: this WAV file is incomplete: its length isn't what its header says")
  })
}

test "a book may mix raw and WAV, but a raw chapter can't be named as a WAV" with scenarios {
  with_tool(() => {
    write_raw("one.pcm", spoken(2048, 12, 6))
    write_raw("one.wav", spoken(2048, 12, 6))
    write_wav("two.raw", [spoken(2048, 12, 6)])
    expect check("--rate 8 --bits 16 one.wav two.raw") == no_signature("one.wav")
    expect check("--rate 8 --bits 16 one.pcm two.raw") == CommandResult {
      stdout: """
        Chapter    Length  RMS dB  Peak dB  Noise dB  Quietest at  With no gain
        one.pcm  0:02.000  -25.33   -24.08    -68.73     0:00.750  RMS too low
        two.raw  0:02.000  -25.33   -24.08    -68.73     0:00.750  RMS too low

        Recommended gain: +4.8 dB
        Every chapter meets every limit at any gain from +2.4 dB to +7.3 dB.

        """,
    }
  })
}

test "a WAV needs no --rate or --bits, and only its data chunk is sound" with scenarios {
  with_tool(() => {
    before = chunk("JUNK", "zzz") + Header {}.chunk() + chunk("LIST", "dataz")
    write_file(
      "one.wav",
      riff(before + chunk("data", encode(spoken(2048, 12, 6))) + chunk("id3 ", "~~~~~~")),
    )
    expect check(each("", "--rate 8 ", "--bits 16 ") + "one.wav") == CommandResult {
      stdout: """
        Chapter    Length  RMS dB  Peak dB  Noise dB  Quietest at  With no gain
        one.wav  0:02.000  -25.33   -24.08    -68.73     0:00.750  RMS too low

        Recommended gain: +4.8 dB
        Every chapter meets every limit at any gain from +2.4 dB to +7.3 dB.

        """,
    }
  })
}

test "each WAV has its own rate and depth" with scenarios {
  with_tool(() => {
    a = chunk("data", encode(runs([(7, 116), (5, 127), (9, 116)]), bits: 8))
    b = runs([(5, 0xa_0000), (3, 0x1000), (4, 0xa_0000)])
    c = runs([(3, 0xc00_0000), (2, 0x20_0000), (1, 0x40_0000), (4, 0xc00_0000)])
    write_file("a.wav", riff(Header { rate: 10, bits: 8 }.chunk() + a[..a.size - 1]))
    write_wav("b.wav", [b], rate: 6, bits: 24)
    write_wav("c.wav", [c], rate: 5, bits: 32)

    limits = "--min-rms -23 --max-rms -18 --max-peak -3 --max-noise -40"
    expect check("a.wav b.wav c.wav", limits) == CommandResult {
      stdout: """
        Chapter    Length  RMS dB  Peak dB  Noise dB  Quietest at  With no gain
        a.wav    0:02.100  -21.66   -20.49    -42.08     0:00.700  passes
        b.wav    0:02.000  -23.39   -22.14    -66.23     0:00.833  RMS too low
        c.wav    0:02.000  -22.11   -20.56    -57.20     0:00.600  passes

        Recommended gain: +1.2 dB
        Every chapter meets every limit at any gain from +0.4 dB to +2.0 dB.

        """,
    }
  })
}

test "the window is rounded up to whole samples at each WAV's own rate" with scenarios {
  with_tool(() => {
    // The window is two samples at 6 Hz, and three at 8 Hz.
    pauses = runs([(3, 4096), (2, 10), (1, 40), (3, 4096), (3, 20), (4, 4096)])
    write_wav("six.wav", [pauses], rate: 6)
    write_wav("eight.wav", [pauses], rate: 8)
    expect check("--window 300ms six.wav eight.wav") == CommandResult {
      stdout: """
        Chapter      Length  RMS dB  Peak dB  Noise dB  Quietest at  With no gain
        six.wav    0:02.666  -20.10   -18.06    -70.31     0:00.500  passes
        eight.wav  0:02.000  -20.10   -18.06    -64.29     0:01.125  passes

        Recommended gain: 0.0 dB (no change)
        Every chapter meets every limit at any gain from -2.8 dB to +2.1 dB.

        """,
    }
  })
}

test "each channel has its own row and conflicts, and a dead one is silent" with scenarios {
  with_tool(() => {
    write_wav("one.wav", [spoken(2048, 12, 6), spoken(4096, 100, 12)])
    write_wav("two.wav", [spoken(0, 0, 0), spoken(4096, 12, 2)])
    expect check("one.wav two.wav") == CommandResult {
      exit_code: 1,
      stdout: """
        Chapter            Length  RMS dB  Peak dB  Noise dB  Quietest at  With no gain
        one.wav (left)   0:02.000  -25.33   -24.08    -68.73     0:00.750  RMS too low
        one.wav (right)  0:02.000  -19.31   -18.06    -50.31     0:01.500  noise too high
        two.wav (left)   0:02.000    -inf     -inf      -inf     0:00.000  RMS too low
        two.wav (right)  0:02.000  -19.31   -18.06    -68.73     0:00.250  passes
        A noise floor of -inf is pure silence. It passes, but says nothing of the room's noise.

        No gain in whole tenths of a decibel meets every limit. These conflict:

        Chapter          Limit                   Gain needed
        two.wav (left)   RMS at least -23.00 dB  none is enough, since the chapter is silent
        one.wav (left)   RMS at least -23.00 dB  +2.4 dB or higher
        one.wav (right)  RMS at least -23.00 dB  -3.6 dB or higher
        two.wav (right)  RMS at least -23.00 dB  -3.6 dB or higher
        one.wav (right)  noise under -60.00 dB   -9.7 dB or lower
        one.wav (right)  RMS at most -18.00 dB   +1.3 dB or lower
        two.wav (right)  RMS at most -18.00 dB   +1.3 dB or lower

        """,
    }
  })
}

test "a bad WAV stops the run, and its message has the word for its fault" with scenarios {
  speech = encode(spoken(2048, 12, 6))
  whole = Header {}.file(speech)
  wrong_length = "incomplete: its length isn't what its header says"
  (contents, fault) = each(
    (copy Header {}.file(speech + [0, 0, 0, 0])[..whole.size], wrong_length),
    (whole + List.filled(16, u8(0)), wrong_length),
    (riff(whole[12..] + [0]), "incomplete: its chunks don't fill it exactly"),
    (concat(["RF64", whole[4..]]), "unsupported: it's RF64, BW64 or RIFX, and only RIFF is read"),
    (
      Header { format: 3, bits: 32 }.file(encode(runs([(8, 0x3d00_0000)]), bits: 32)),
      "unsupported: its samples aren't plain integers (PCM)",
    ),
    (Header { bits: 64 }.file(speech), "unsupported: its samples aren't of 8, 16, 24 or 32 bits"),
    (Header { channels: 4 }.file(speech), "unsupported: it's neither mono nor stereo"),
    (riff(""), "damaged: it needs just one fmt chunk and, later, just one data chunk"),
    (Header { format: 65_534 }.file(speech), "damaged: its fmt chunk is too short"),
    (Header { rate: 0 }.file(speech), "damaged: its sample rate is zero"),
    (
      Header { block_size: 4 }.file(speech),
      "damaged: its block size isn't one sample for each channel",
    ),
    (Header {}.file(speech[1..]), "damaged: its sound ends partway through a block"),
  )

  with_tool(() => {
    write_file("one.wav", whole)
    write_file("two.wav", contents)
    for files in ["two.wav", "one.wav two.wav", "two.wav missing"] {
      expect check(files) == refusal("two.wav: this WAV file is {fault}")
    }
  })
}

test "a file with several faults is refused for the first" with scenarios {
  with_tool(() => {
    // This is also shorter than the window.
    write_file("odd.raw", "abc")
    expect check("--rate 8 --bits 16 odd.raw")
      == refusal("odd.raw: the file ends partway through a sample. Is --bits right?")

    // This is also in floating point.
    data_chunk = chunk("data", encode(phrase()))
    write_file("one.wav", riff(data_chunk + Header { format: 3, bits: 32 }.chunk()))
    expect check("one.wav") == refusal(
      "one.wav: this WAV file is damaged: it needs just one fmt chunk and, later, just one data chunk"
    )
  })
}

fn no_signature(name: Str) -> CommandResult {
  refusal("{name}: this WAV file is damaged: it has no WAV header. If it's raw audio, rename it")
}

test "a WAV whose header is still zeros is refused, and so is an empty one" with scenarios {
  with_tool(() => {
    speech = phrase()
    write_wav("one.wav", [speech])
    write_file("two.WAV", List.filled(44, u8(0)) + encode(speech))
    write_file("empty.wav", "")
    expect check("--rate 8 --bits 16 one.wav two.WAV") == no_signature("two.WAV")
    expect check("empty.wav") == no_signature("empty.wav")
  })
}

test "a WAV's name, in any capitals, replaces every refusal of raw audio" with scenarios {
  name = each("", "a/b.raw") + "." + each("w", "W") + each("a", "A") + each("v", "V")
  with_tool(() => {
    for contents in [copy "RIFF....WAV".bytes, encode([9]), encode(runs([(9, 0), (1, 9)]))] {
      write_file(name, contents)
      for options in ["", "--rate 8", "--rate 8 --bits 16 --skip-padding"] {
        expect check("{name} {options}") == no_signature(name)
      }
    }
  })
}

test "only the end of the name that's given counts, and only if there's no signature"
    with scenarios {
  with_tool(() => {
    for name in ["wav", "onewav", "one.wave", "one.wav.raw", "book.wav/one"] {
      write_raw(name, narration(speech: 3000, peak: 12_000, noise: 10))
      expect check(name, raw_16_bit).exit_code == 0
    }

    write_raw("raw.wav", narration(speech: 3000, peak: 12_000, noise: 10))
    file_details.make_symlink("raw.wav", "link")
    file_details.make_symlink("onewav", "link.wav")
    expect check("link", raw_16_bit).exit_code == 0
    expect check("link.wav", raw_16_bit) == no_signature("link.wav")

    write_file("flac.wav", "fLaC")
    file_details.make_pipe("pipe.wav", 0o600)
    expect check("flac.wav", raw_16_bit) == other_format("flac.wav", "a FLAC")
    expect check("pipe.wav", raw_16_bit) == not_regular("pipe.wav")
    expect check("book.wav", raw_16_bit) == refusal("book.wav: it's a folder")
    expect check("missing.wav", raw_16_bit) == refusal("missing.wav: no such file or folder")
  })
}

test "a WAV has to agree with --rate and --bits, and a raw file needs both" with scenarios {
  with_tool(() => {
    speech = spoken(2048, 12, 6)
    write_wav("one.wav", [speech])
    write_wav("two.wav", [speech], rate: 10)
    write_raw("raw", speech)

    expect check("--rate 8 one.wav two.wav")
      == refusal("two.wav: this WAV file's rate is 10 Hz, which isn't what --rate says")
    expect check("--bits 24 one.wav two.wav")
      == refusal("one.wav: this WAV file's samples have 16 bits, which isn't what --bits says")

    (given, missing) =
      each(("", "--rate and --bits"), ("--bits 16", "--rate"), ("--rate 8", "--bits"))
    expect check("one.wav raw {given}")
      == refusal("raw: this isn't a WAV file, and raw audio needs {missing}")
  })
}

test "a raw chapter doesn't take its depth from a WAV" with scenarios {
  with_tool(() => {
    speech = phrase()
    write_wav("one.wav", [speech])
    write_raw("two.raw", speech)
    expect check("--rate 8 one.wav two.raw")
      == refusal("two.raw: this isn't a WAV file, and raw audio needs --bits")
  })
}

test "with no --rate or --bits, the other refusals are the same" with scenarios {
  with_tool(() => {
    write_wav("one.wav", [spoken(2048, 12, 6)])
    write_wav("fast.wav", [spoken(2048, 12, 6)], rate: 0xffff_ffff)
    write_file("flac", "fLaC")
    too_short = "the file is shorter than the --window that noise is measured over"

    expect check("one.wav flac") == other_format("flac", "a FLAC")
    expect check("one.wav /dev/null") == not_regular("/dev/null")
    expect check("one.wav missing") == refusal("missing: no such file or folder")
    expect check("--window 2.001s one.wav") == refusal("one.wav: {too_short}")
    expect check("--window 1000000h fast.wav") == refusal("fast.wav: {too_short}")
    expect check("--bits 12 one.wav") == misuse("--bits must be 8, 16, 24 or 32")
    expect check("--rate 0 one.wav") == misuse("--rate: must be at least 1")
    expect check("--window 0s one.wav")
      == misuse("--window must be longer than zero, and short enough to fit in a file")
  })
}

test "padding hides a noisy room, unless it's skipped" with scenarios {
  with_tool(() => {
    write_raw("one.raw", runs([(4, 0), (4, 5), (4816, 65)]), bits: 8)
    expect check("--skip-padding one.raw", raw_8_bit) == CommandResult {
      exit_code: 1,
      stdout: """
        Chapter     Length  Start pad   End pad  RMS dB  Peak dB  Noise dB  Quietest at  With no gain
        one.raw  10:03.000   0:00.500  0:00.000   -5.82    -5.82    -28.10     0:00.500  RMS too high, noise too high

        No gain in whole tenths of a decibel meets every limit. These conflict:

        Chapter  Limit                   Gain needed
        one.raw  RMS at least -12.00 dB  -6.1 dB or higher
        one.raw  noise under -35.00 dB   -7.0 dB or lower

        """,
    }

    expect check("one.raw", raw_8_bit) == CommandResult {
      stdout: """
        Chapter     Length  RMS dB  Peak dB  Noise dB  Quietest at  With no gain
        one.raw  10:03.000   -5.82    -5.82      -inf     0:00.000  RMS too high
        A noise floor of -inf is pure silence. It passes, but says nothing of the room's noise.

        Recommended gain: -3.2 dB
        Every chapter meets every limit at any gain from -6.1 dB to -0.2 dB.

        """,
    }
  })
}

test "padding that's shorter than the window is skipped too" with scenarios {
  with_tool(() => {
    write_raw("tail.raw", runs([(4, 3), (2400, 35), (1, 2), (3, 1), (3, 0)]), bits: 8)
    options = raw_8_bit.replace("--min-rms -12", "--min-rms -10")
    expect check("--skip-padding tail.raw", options) == CommandResult {
      stdout: """
        Chapter     Length  Start pad   End pad  RMS dB  Peak dB  Noise dB  Quietest at  With no gain
        tail.raw  5:01.375   0:00.000  0:00.375  -11.21   -11.19    -39.65     5:00.500  RMS too low

        Recommended gain: +2.9 dB
        Every chapter meets every limit at any gain from +1.3 dB to +4.6 dB.

        """,
    }
  })
}

test "the quietest stretch may begin where the padding ends, and a tie goes to the first"
    with scenarios {
  with_tool(() => {
    write_raw("ends.raw", [0, 1, 0, 0, 1] + runs([(2604, 50)]) + [1, 0, 0, 1, 0, 0], bits: 8)
    write_raw("bare.raw", runs([(4, 50), (4, 1), (4, 50)]), bits: 8)
    expect check("--skip-padding ends.raw bare.raw", raw_8_bit) == CommandResult {
      stdout: """
        Chapter     Length  Start pad   End pad  RMS dB  Peak dB  Noise dB  Quietest at  With no gain
        ends.raw  5:26.875   0:00.125  0:00.250   -8.11    -8.10    -45.09     0:00.125  passes
        bare.raw  0:01.500   0:00.000  0:00.000   -9.86    -8.10    -42.08     0:00.500  passes

        Recommended gain: 0.0 dB (no change)
        Every chapter meets every limit at any gain from -2.1 dB to +2.1 dB.

        """,
    }
  })
}

test "zeros between sounds aren't padding" with scenarios {
  with_tool(() => {
    write_raw("gap.raw", runs([(4, 0), (8, 50), (4, 0), (4164, 50)]), bits: 8)
    expect check("--skip-padding gap.raw", raw_8_bit) == CommandResult {
      stdout: """
        Chapter    Length  Start pad   End pad  RMS dB  Peak dB  Noise dB  Quietest at  With no gain
        gap.raw  8:42.500   0:00.500  0:00.000   -8.10    -8.10      -inf     0:01.500  passes
        A noise floor of -inf is pure silence. It passes, but says nothing of the room's noise.

        Recommended gain: 0.0 dB (no change)
        Every chapter meets every limit at any gain from -3.8 dB to +2.1 dB.

        """,
    }
  })
}

test "each channel has its own padding" with scenarios {
  with_tool(() => {
    left = runs([(2, 0), (4, 20), (1468, 0x2020)])
    right = runs([(1469, 0x2020), (4, 30), (1, 0)])
    write_wav("two.wav", [left, right])
    expect check("--skip-padding two.wav") == CommandResult {
      stdout: """
        Chapter            Length  Start pad   End pad  RMS dB  Peak dB  Noise dB  Quietest at  With no gain
        two.wav (left)   3:04.250   0:00.250  0:00.000  -12.02   -12.01    -64.29     0:00.250  RMS too high
        two.wav (right)  3:04.250   0:00.000  0:00.125  -12.02   -12.01    -60.77     3:03.625  RMS too high

        Recommended gain: -8.5 dB
        Every chapter meets every limit at any gain from -10.9 dB to -6.0 dB.

        """,
    }
  })
}

test "a channel of nothing but zeros has no padding, and is silent" with scenarios {
  with_tool(() => {
    write_raw("good.raw", runs([(4, 50), (4, 1), (4, 50)]), bits: 8)
    write_raw("dead.raw", runs([(8, 0)]), bits: 8)
    expect check("--skip-padding good.raw dead.raw", raw_8_bit) == CommandResult {
      exit_code: 1,
      stdout: """
        Chapter     Length  Start pad   End pad  RMS dB  Peak dB  Noise dB  Quietest at  With no gain
        good.raw  0:01.500   0:00.000  0:00.000   -9.86    -8.10    -42.08     0:00.500  passes
        dead.raw  0:01.000   0:00.000  0:00.000    -inf     -inf      -inf     0:00.000  RMS too low
        A noise floor of -inf is pure silence. It passes, but says nothing of the room's noise.

        No gain in whole tenths of a decibel meets every limit. These conflict:

        Chapter   Limit                   Gain needed
        dead.raw  RMS at least -12.00 dB  none is enough, since the chapter is silent

        """,
    }
  })
}

test "a copy that ends in zeros shows it in its padding" with scenarios {
  with_tool(() => {
    bare = runs([(4, 50), (4, 1), (4, 50)])
    write_raw("copy.raw", [0] + bare + runs([(13, 0)]), bits: 8)
    write_raw("bare.raw", bare, bits: 8)
    write_raw("dead.raw", runs([(7, 0)]), bits: 8)

    options = raw_8_bit.replace("--rate 8", "--rate 7")
    expect check("--skip-padding copy.raw bare.raw dead.raw", options) == CommandResult {
      exit_code: 1,
      stdout: """
        Chapter     Length  Start pad   End pad  RMS dB  Peak dB  Noise dB  Quietest at  With no gain
        copy.raw  0:03.714   0:00.142  0:01.857  -13.21    -8.10    -42.08     0:00.714  RMS too low
        bare.raw  0:01.714   0:00.000  0:00.000   -9.86    -8.10    -42.08     0:00.571  passes
        dead.raw  0:01.000   0:00.000  0:00.000    -inf     -inf      -inf     0:00.000  RMS too low
        A noise floor of -inf is pure silence. It passes, but says nothing of the room's noise.

        No gain in whole tenths of a decibel meets every limit. These conflict:

        Chapter   Limit                   Gain needed
        dead.raw  RMS at least -12.00 dB  none is enough, since the chapter is silent

        """,
    }
  })
}

test "each channel shows its own padding, and gets its own warning" with scenarios {
  with_tool(() => {
    left = runs([(3, 0), (4, 12), (9, 4096), (2, 0)])
    right = runs([(1, 0), (4, 4096), (1, 40), (3, 0), (1, 40), (8, 4096)])
    write_wav("two.wav", [left, right])
    expect check("--skip-padding two.wav") == CommandResult {
      stdout: """
        Chapter            Length  Start pad   End pad  RMS dB  Peak dB  Noise dB  Quietest at  With no gain
        two.wav (left)   0:02.250   0:00.375  0:00.250  -21.07   -18.06    -68.73     0:00.375  passes
        two.wav (right)  0:02.250   0:00.125  0:00.000  -19.82   -18.06    -64.29     0:00.625  passes
        two.wav (right): the quietest stretch is mostly zeros, so the room may be noisier.

        Recommended gain: 0.0 dB (no change)
        Every chapter meets every limit at any gain from -1.9 dB to +1.8 dB.

        """,
    }
  })
}

test "a file with less than a window between a channel's padding is refused" with scenarios {
  with_tool(() => {
    write_raw("good.raw", runs([(4, 50), (4, 1), (4, 50)]), bits: 8)
    write_raw("blip.raw", runs([(4, 0), (1, 50), (1, 0), (1, 50), (4, 0)]), bits: 8)
    write_raw("short.raw", runs([(1, 0), (1, 50), (1, 0)]), bits: 8)
    blip = runs([(6, 0), (3, 50), (7, 0)])
    write_wav("left.wav", [blip, spoken(2048, 12, 6)])
    write_wav("right.wav", [spoken(0, 0, 0), blip])

    too_short = "is shorter than the --window that noise is measured over"
    too_padded = "the sound between a channel's padding {too_short}"
    expect check("--skip-padding good.raw blip.raw", raw_8_bit) == refusal("blip.raw: {too_padded}")
    expect check("--skip-padding left.wav") == refusal("left.wav: {too_padded}")
    expect check("--skip-padding right.wav") == refusal("right.wav: {too_padded}")
    expect check("--skip-padding short.raw", raw_8_bit)
      == refusal("short.raw: the file {too_short}")
    expect first_noise(check("--skip-padding --window 375ms blip.raw", raw_8_bit))
      == "-9.86 at 0:00.500"
    expect first_noise(check("blip.raw", raw_8_bit)) == "-inf at 0:00.000"
  })
}

test "an 8-bit WAV is padded with 128, and a byte of 0 is sound" with scenarios {
  with_tool(() => {
    samples = runs([(4, 128), (1, 0), (4, 129), (1, 0), (4, 128)])
    write_file("one.wav", Header { bits: 8 }.file(encode(samples, bits: 8)))
    expect first_noise(check("--skip-padding one.wav")) == "-42.08 at 0:00.625"
  })
}

test "the RMS counts the padding even if it's skipped, since the file is delivered with it"
    with scenarios {
  with_tool(() => {
    // The sound alone is at -9.86 dB, and would pass with no gain.
    write_raw("one.raw", runs([(18, 0), (4, 50), (4, 1), (4, 50), (18, 0)]), bits: 8)
    expect check("--skip-padding one.raw", raw_8_bit) == CommandResult {
      stdout: """
        Chapter    Length  Start pad   End pad  RMS dB  Peak dB  Noise dB  Quietest at  With no gain
        one.raw  0:06.000   0:02.250  0:02.250  -15.88    -8.10    -42.08     0:02.750  RMS too low

        Recommended gain: +5.4 dB
        Every chapter meets every limit at any gain from +3.9 dB to +7.0 dB.

        """,
    }
  })
}

test "--skip-padding is in the help, and takes no value" with scenarios {
  with_tool(() => {
    expect run_command("--help").stdout.contains("--skip-padding ")
    expect check("--skip-padding=yes one", raw_16_bit)
      == misuse("--skip-padding doesn't take a value")
  })
}

test "a quietest stretch that's more than half zeros, but not all, gets a warning" with scenarios {
  with_tool(() => {
    speech = runs([(4, 50)])
    write_raw("muted.raw", speech + [4, 4, 0, 0, 0, 4, 4] + speech, bits: 8)
    write_raw("half.raw", speech + [2, 0, 0, 2] + speech, bits: 8)
    write_raw("gated.raw", speech + [0, 0, 0, 0] + speech, bits: 8)
    write_raw("start.raw", runs([(3, 0), (1, 3), (8, 50)]), bits: 8)
    expect check("muted.raw half.raw gated.raw start.raw", raw_8_bit) == CommandResult {
      stdout: """
        Chapter      Length  RMS dB  Peak dB  Noise dB  Quietest at  With no gain
        muted.raw  0:01.875  -10.81    -8.10    -36.06     0:00.625  passes
        half.raw   0:01.500   -9.86    -8.10    -39.07     0:00.500  passes
        gated.raw  0:01.500   -9.86    -8.10      -inf     0:00.500  passes
        start.raw  0:01.500   -9.86    -8.10    -38.55     0:00.000  passes
        A noise floor of -inf is pure silence. It passes, but says nothing of the room's noise.
        muted.raw: the quietest stretch is mostly zeros, so the room may be noisier.
        start.raw: the quietest stretch is mostly zeros, so the room may be noisier.

        Recommended gain: 0.0 dB (no change)
        Every chapter meets every limit at any gain from -1.1 dB to +1.0 dB.

        """,
    }
  })
}

test "the zeros needn't be adjacent, and only those in the reported stretch count" with scenarios {
  with_tool(() => {
    speech = runs([(4, 50)])
    write_raw("apart.raw", speech + [0, 1, 0, 1, 0] + speech, bits: 8)
    write_raw("elsewhere.raw", speech + [0, 0, 0, 0] + speech + [5, 5, 5, 5, 5] + speech, bits: 8)
    write_raw("tie.raw", speech + [1, 1, 0, 1, 1] + speech + [0, 0, 2, 0, 0] + speech, bits: 8)

    options = raw_8_bit.replace("--rate 8", "--rate 10")
    expect check("apart.raw elsewhere.raw tie.raw", options) == CommandResult {
      exit_code: 1,
      stdout: """
        Chapter          Length  RMS dB  Peak dB  Noise dB  Quietest at  With no gain
        apart.raw      0:01.300  -10.20    -8.10    -46.06     0:00.400  passes
        elsewhere.raw  0:02.100  -10.51    -8.10    -28.10     0:01.200  noise too high
        tie.raw        0:02.200  -10.73    -8.10    -43.05     0:00.400  passes
        apart.raw: the quietest stretch is mostly zeros, so the room may be noisier.

        No gain in whole tenths of a decibel meets every limit. These conflict:

        Chapter        Limit                   Gain needed
        tie.raw        RMS at least -12.00 dB  -1.2 dB or higher
        elsewhere.raw  RMS at least -12.00 dB  -1.4 dB or higher
        apart.raw      RMS at least -12.00 dB  -1.7 dB or higher
        elsewhere.raw  noise under -35.00 dB   -7.0 dB or lower

        """,
    }
  })
}

test "a warning spells a name as its row does, and an 8-bit WAV's zero is 128" with scenarios {
  with_tool(() => {
    write_file("a\u{1b}b", Header { bits: 8 }.file([128, 128, 129, 128]))
    write_file("loud", Header { bits: 8 }.file([0, 0, 1, 0]))
    lines = check("a\u{1b}b loud").stdout.lines().map(line => copy line)
    expect lines[1].starts_with(`a\x1bb `)
    expect lines[3..5]
      == [`a\x1bb: the quietest stretch is mostly zeros, so the room may be noisier.`, ""]
  })
}

// A few milliseconds of audio, written as text, and the options that suit it.
const sound = "dddddddd!!!!dddddddd"
const raw_text = "--rate 1000 --min-rms -23 --max-rms -18 --max-peak -3"

fn other_format(name: Str, kind: Str) -> CommandResult {
  refusal("{name}: this is {kind} file, and its header would be measured as sound")
}

test "a file in another format is refused, and the format is named" with scenarios {
  (options, contents, kind) = each(
    ("--bits 8 --window 2ms", "FORM1234AIFF{sound}", "an AIFF"),
    ("--bits 8 --window 2ms", "FORM1234AIFC{sound}", "an AIFF"),
    ("--bits 16 --window 2ms", "riff....................wave{sound}", "a Wave64"),
    ("--bits 24 --window 2ms", "ID3\u{3}{sound}", "an MP3"),
    ("--bits 32 --window 2ms", "1234ftypM4B {sound}", "an MP4"),
    ("--bits 8 --window 2ms", "OggSftyp{sound}", "an Ogg"),
    ("--bits 8 --window 2ms", "caff", "a CAF"),
    ("--bits 16 --window 500ms", "fLaC!", "a FLAC"),  // It's also short, with a partial sample.
  )

  with_tool(() => {
    write_file("one.raw", contents)
    expect check("{options} --max-noise -20 one.raw", raw_text) == other_format("one.raw", kind)
  })
}

test "a file in another format stops the run, and the first is reported" with scenarios {
  options = "--bits 8 --window 2ms --max-noise -20"
  with_tool(() => {
    write_file("one.raw", sound)
    write_file("two.raw", "FORM1234AIFF{sound}")
    expect check("{options} one.raw two.raw", raw_text) == other_format("two.raw", "an AIFF")
    expect check("{options} two.raw /dev/null", raw_text) == other_format("two.raw", "an AIFF")
    expect check("{options} /dev/null two.raw", raw_text) == not_regular("/dev/null")

    write_file("one.raw", "OggSftyp{sound}")
    write_file("two.raw", "FORM1234AIFC{sound}")
    expect check("{options} one.raw two.raw", raw_text) == other_format("one.raw", "an Ogg")
  })
}

test "a file that only resembles another format is measured, whatever its name" with scenarios {
  with_tool(() => {
    write_file("a.aiff", "FORM1234AIFX{sound}")
    write_file("b.w64", "riff1234wave{sound}")
    write_file("c.mp3", "ID3\u{5}{sound}")
    write_file("d.flac", "xfLaC{sound}")
    write_file("e.ogg", "oggs{sound}")
    write_file("f.m4b", "ftyp{sound}")
    write_file("g.caf", "caf")

    files = "a.aiff b.w64 c.mp3 d.flac e.ogg f.m4b g.caf"
    expect check("--bits 8 --window 2ms --max-noise -15 {files}", raw_text) == CommandResult {
      stdout: """
        Chapter    Length  RMS dB  Peak dB  Noise dB  Quietest at  With no gain
        a.aiff   0:00.032   -3.69    -2.08    -11.71     0:00.020  RMS too high, peak too high, noise too high
        b.w64    0:00.032   -2.86    -0.57    -11.71     0:00.020  RMS too high, peak too high, noise too high
        c.mp3    0:00.024   -3.40    -2.08    -11.71     0:00.012  RMS too high, peak too high, noise too high
        d.flac   0:00.025   -2.86    -0.49    -11.71     0:00.013  RMS too high, peak too high, noise too high
        e.ogg    0:00.024   -2.63    -0.86    -11.71     0:00.012  RMS too high, peak too high, noise too high
        f.m4b    0:00.024   -2.55    -0.42    -11.71     0:00.012  RMS too high, peak too high, noise too high
        g.caf    0:00.003   -2.13    -1.90     -2.25     0:00.000  RMS too high, peak too high, noise too high

        Recommended gain: -17.6 dB
        Every chapter meets every limit at any gain from -19.3 dB to -15.9 dB.

        """,
    }
  })
}

test "a bad file stops the run wherever it's named, and the first is reported" with scenarios {
  with_tool(() => {
    write_raw("one", narration(speech: 3000, peak: 12_000, noise: 10))
    write_file("folder/one", "")
    write_file("odd", "fifteen bytes..")

    for files in ["folder one one", "one folder one", "one one folder", "one folder odd"] {
      expect check(files, raw_16_bit) == refusal("folder: it's a folder")
    }
  })
}

fn not_regular(name: Str) -> CommandResult {
  refusal("{name}: this is not a regular file. Save the chapter to a file first")
}

test "a pipe or a device is refused wherever it's named, and so is a link to one" with scenarios {
  name = each("pipe", "pipe_link", "/dev/audio", "device_link", "/dev/null")
  with_tool(() => {
    write_raw("one", narration(speech: 3000, peak: 12_000, noise: 10))
    write_raw("/dev/audio", narration(speech: 3000, peak: 12_000, noise: 10))
    file_details.make_pipe("pipe", 0o600)
    file_details.make_symlink("pipe", "pipe_link")
    file_details.make_symlink("/dev/audio", "device_link")

    for files in ["{name}", "{name} one", "one {name}", "one {name} missing"] {
      expect check(files, raw_16_bit) == not_regular(name)
    }

    expect check("missing {name}", raw_16_bit) == refusal("missing: no such file or folder")
  })
}

test "a link is taken for what it leads to" with scenarios {
  with_tool(() => {
    write_raw("folder/one", narration(speech: 3000, peak: 12_000, noise: 10))
    file_details.make_symlink("folder/one", "to_file")
    file_details.make_symlink("folder", "to_folder")
    file_details.make_symlink("missing", "to_nothing")

    expect verdict(check("to_file", raw_16_bit)) == verdict(check("folder/one", raw_16_bit))
    expect check("to_folder", raw_16_bit) == refusal("to_folder: it's a folder")
    expect check("to_nothing", raw_16_bit) == refusal("to_nothing: no such file or folder")
  })
}

// Returns a file with these samples, in the usual format. A WAV has a chunk after its sound.
fn stored(samples: [u8], is_wav: Bool) -> List<u8> {
  if not is_wav { return samples }
  riff(Header { rate: 10 }.chunk() + chunk("data", samples) + chunk("LIST", "tags"))
}

// Runs main on two chapters that conflict, though each passes by itself, and that each take several
// reads. The disk's calls with these numbers fail.
fn check_with_faults(
  failing_calls: List<Int> = [],
  loses_output: Bool = false,
  is_wav: Bool = false,
) -> CommandResult {
  var disk = FakeDisk.new(), env = FakeEnv.new(), stdout = FakeStdout.new(), log = FakeLog.new()
  disk.files["soft"] = stored(List.filled(10, u8(0)) + List.filled(20_000, u8(5)), is_wav)
  disk.files["loud"] = stored(List.filled(10, u8(0)) + List.filled(20_000, u8(50)), is_wav)
  disk.failing_calls = failing_calls
  env.arguments = "{raw_16_bit} soft loud".words().map(word => copy word)
  stdout.lost = loses_output

  exit_code = with Fs, Disk, FileInfo, FileControl = edit disk,
      Env = edit env,
      Stdin = FakeStdin.new(""),
      Stdout, Console = edit stdout,
      Log = edit log {
    main()
  }

  stderr = log.lines.map(line => "{line}\n").join("")
  CommandResult { exit_code, stdout: stdout.out.utf8_lossy(), stderr }
}

test "a disk that fails at any point gives no verdict, and a WAV isn't blamed for it" {
  is_wav = each(false, true)
  whole = check_with_faults(is_wav: is_wav)
  expect whole.exit_code == 1 and whole == check_with_faults()

  // Each file is read, and then each is checked for changes. The later calls here are never made,
  // so those runs are whole. So is one where the library can't see a file's kind before it opens
  // it, since it looks again afterward.
  var outcomes =
    List.filled_by(50, call => check_with_faults(failing_calls: [call], is_wav: is_wav))
  outcomes.dedup()
  expect outcomes == [
    refusal("soft: the system reported an error"),
    whole,
    refusal("soft: the system reported an error"),
    refusal("loud: the system reported an error"),
    whole,
    refusal("loud: the system reported an error"),
    refusal("soft: the system reported an error"),
    refusal("loud: the system reported an error"),
    whole,
  ]
}

// A chapter that passes as it is, and takes several reads.
fn long_chapter() -> List<u8> { List.filled(10, u8(0)) + List.filled(30_000, u8(12)) }

// One sample at full scale, which is too high a peak for any gain that suits `long_chapter`.
const click: [u8] = [0xff, 0x7f]

test "a chapter that's still being exported gets no verdict" with scenarios {
  with_tool(() => {
    write_file("one", long_chapter())
    (result, _) = sim.pause_at_file_operation(
      6,  // This is partway through the file.
      1m,
      () => check("one", raw_16_bit),
      _ => main_host().edit_disk(disk => disk.write_file("one", long_chapter() + click)),
    )

    expect result == refusal("one: the file changed while the book was being measured")
  })
}

// What another program may do to a chapter.
type Change = append | overwrite | shorten | replace | remove | replace_with_pipe

fn Change.apply(self, name: Str, is_wav: Bool) {
  clicked = stored(concat([click, long_chapter()[2..]]), is_wav)
  match self {
    :append => io.open_to_write("./{name}").add(click)
    :overwrite => io.open_to_write("./{name}").write_at(if is_wav { 44 } else { 0 }, click)
    :shorten => io.open_to_write("./{name}").resize(20_000)
    :replace => io.save("./{name}", clicked)
    :remove => io.remove("./{name}")
    :replace_with_pipe => {
      file_details.make_pipe("pipe", 0o600)
      io.rename("pipe", "./{name}")
    }
  }
}

test "a verdict is never on a chapter that changed while the book was being read" with scenarios {
  (name, change, is_wav) = (each("one", "two"), each(Change.all), each(false, true))
  with_tool(() => {
    var changed_runs = 0
    for operation in 1..=50 {
      for file in ["one", "two"] {
        io.remove("./{file}")  // It may be a pipe by now.
        write_file(file, stored(long_chapter(), is_wav))
      }

      (result, was_changed) = sim.pause_at_file_operation(
        operation,
        1m,
        () => check("one two", raw_16_bit),
        _ => {
          is_reading = main_host().edit_disk(disk => disk.open_count() > 0)
          if is_reading { change.apply(name, is_wav) }
          is_reading
        },
      )

      if operation == 50 { expect was_changed is none }  // So no operation was left out.
      if was_changed == true {
        changed_runs += 1
        if result.exit_code == 2 {
          expect result.stdout == "" and result.stderr.starts_with("levelcheck: {name}: ")
          continue
        }
      }

      // Any other result is the one that the files give now that they're still.
      expect result == check("one two", raw_16_bit)
    }

    expect changed_runs > 0
  })
}

test "a report that can't be written has its own exit code" {
  expect check_with_faults(loses_output: true) == CommandResult {
    exit_code: 3,
    stderr: "levelcheck: the report is incomplete: \"standard output\": the system reported an error\n",
  }
}

test "a wrong format is refused" with scenarios {
  with_tool(() => {
    expect check("--rate 10 --bits 12 one") == misuse("--bits must be 8, 16, 24 or 32")
    expect check("--rate 0 --bits 16 one") == misuse("--rate: must be at least 1")
    expect check("--window 0s one", raw_16_bit)
      == misuse("--window must be longer than zero, and short enough to fit in a file")
    expect check("", raw_16_bit) == misuse("too few arguments for FILE...: expected at least 1")
  })
}

test "a wrong limit is refused, and never rounded" with scenarios {
  with_tool(() => {
    others = "--rate 10 --bits 16 --max-rms -18 --max-noise -60 one"
    expect check("--min-rms -17 --max-peak -3", others) == misuse("--min-rms is above --max-rms")
    expect check("--min-rms -23 --max-peak 3", others)
      == misuse("--max-peak: must be from -1000 to 0 dB")
    expect check("--min-rms -23 --max-peak -3.004", others)
      == misuse("--max-peak has to be a number with at most 2 decimal places")
    expect check("--min-rms -23", others) == misuse("--max-peak is needed")
  })
}

test "a second limit doesn't replace the first" with scenarios {
  with_tool(() => {
    write_wav("one.wav", [phrase(noise: 104)])
    expect check("one.wav").exit_code == 1
    expect check("--max-noise -45 one.wav") == misuse("--max-noise was given twice")
  })
}

test "no option that takes a value may be given twice, even with the same value" with scenarios {
  words = "{raw_16_bit} --window 500ms".words().map(word => copy word)
  with_tool(() => {
    write_raw("one", narration(speech: 3000, peak: 12_000, noise: 10))
    for at in 0..words.size by 2 {
      for joint in [" ", "="] {
        expect check("--window 500ms one {words[at]}{joint}{words[at + 1]}", raw_16_bit)
          == misuse("{words[at]} was given twice")
      }
    }
  })
}

test "--skip-padding or a file may be repeated" with scenarios {
  with_tool(() => {
    speech = phrase()
    write_raw("one.wav.raw", speech)
    write_wav("two.raw", [speech])
    expect verdict(check("two.raw two.raw")) == verdict(check("two.raw"))

    options = "--rate 8 --bits 16 --skip-padding --skip-padding"
    expect check("{options} one.wav.raw two.raw") == CommandResult {
      stdout: """
        Chapter        Length  Start pad   End pad  RMS dB  Peak dB  Noise dB  Quietest at  With no gain
        one.wav.raw  0:01.500   0:00.000  0:00.000  -19.82   -18.06    -68.73     0:00.500  passes
        two.raw      0:01.500   0:00.000  0:00.000  -19.82   -18.06    -68.73     0:00.500  passes

        Recommended gain: 0.0 dB (no change)
        Every chapter meets every limit at any gain from -3.1 dB to +1.8 dB.

        """,
    }
  })
}

// A take is 43 samples: speech, one peak, and a pause that may start anywhere. About one in
// sixteen is blank instead. Padding replaces up to 21 samples at each end, and any of the pause's
// nine samples may be muted.
data Take { speech: u8, peak: u8, noise: u8, pause_at: u8, padding: (u8, u8)?, muted: [Bool; 9]? }
type Takes = List<Take> where 1 <= it.size <= 4
type SmallWindow = Int where 1 <= it <= 9

// Each size is a share of full scale, so that books pass and fail at every depth.
fn Take.samples(self, bits: Int) -> List<Int> {
  List.filled_by(43, i => {
    is_padding = @padding is some((head, tail)) and (i < head % 22 or i >= 43 - tail % 22)
    size = if @speech % 16 == 15 or is_padding {
      0
    } else if 0 <= i - @pause_at % 35 < 9 {
      is_muted = @muted is some(muted) and muted[i - @pause_at % 35]
      if is_muted { 0 } else { Int(@noise) * (1 + i % 3) / 2 }
    } else if i == 40 {
      100 * Int(@peak)
    } else {
      3000 + 8 * Int(@speech)
    }

    (if i % 2 == 0 { size } else { -size }) * (1 << bits) / 65_536
  })
}

fn limits_near_usual(nudges: [u8; 4]) -> List<Int> {
  [
    -2500 + Int(nudges[0]),
    -1800 - Int(nudges[1]),
    -1400 + 4 * Int(nudges[2]),
    -3800 - 4 * Int(nudges[3]),
  ]
}

// Runs the command with the job's limits, on files that have been written.
fn run_job(job: Job, options_and_files: Str) -> Outcome {
  var arguments = copy options_and_files
  for index, option in ["--min-rms", "--max-rms", "--max-peak", "--max-noise"] {
    arguments.add(" {option} {(F64(job.limits[index]) / 100.0).to_fixed(2)}")
  }

  if job.chapters[0].skips_padding { arguments.add(" --skip-padding") }
  result = run_command(arguments)
  lines = result.stdout.lines().map(line => line.words().list().join(" "))
  Outcome { exit_code: result.exit_code, lines, stderr: result.stderr }
}

test "the whole report agrees with the model" (
  takes: Takes,
  window: SmallWindow,
  rate_less_one: u8,
  nudges: [u8; 4],
) with scenarios {
  (bits, rate, skips_padding) = (each(8, 16, 24, 32), 1 + Int(rate_less_one), each(false, true))
  chapters = List.filled_by(takes.size, i => Track {
    name: "take{i}",
    samples: takes[i].samples(bits),
    bits,
    rate,
    window,
    skips_padding,
  })

  job = Job { chapters, limits: limits_near_usual(nudges) }

  with_tool(() => {
    var arguments = "--rate {rate} --bits {bits} --window {window * 1000 / rate}ms"
    for track in chapters {
      write_raw(track.name, track.samples, bits)
      arguments.add(" {track.name}")
    }

    expect run_job(job, arguments) == job.outcome()
  })
}

test "the report agrees with the model wherever a chapter's zeros are" with scenarios {
  (window, skips_padding) = (each(1..=5), each(false, true))
  with_tool(() => {
    // This tries every list of six samples that's made of 0 and 1.
    for digits in 0..64 {
      samples = List.filled_by(6, at => (digits >> at) % 2)
      track = Track { name: "one", samples, bits: 8, rate: 1, window, skips_padding }
      job = Job { chapters: [track], limits: [-2300, -1800, -300, -2000] }
      write_raw("one", samples, bits: 8)
      expect run_job(job, "--rate 1 --bits 8 --window {window}s one") == job.outcome()
    }
  })
}

// A WAV file. It's mono if it has no right channel.
data Export {
  left: Take,
  right: Take?,
  depth: Depth,
  rate: SmallRate,
  is_extensible: Bool,
  tags: List<u8>,
}

type Exports = List<Export> where 1 <= it.size <= 3
type SmallRate = Int where 1 <= it <= 18  // So the usual window has up to nine samples.

fn Export.tracks(self, name: Str, skips_padding: Bool = false) -> List<Track> {
  bits = 8 * @depth.bytes
  left = Track {
    name,
    samples: @left.samples(bits),
    bits,
    rate: @rate,
    window: (@rate + 1) / 2,
    skips_padding,
  }

  right = @right else return [left]
  [
    Track { ..left, name: "{name} (left)" },
    Track { ..left, name: "{name} (right)", samples: right.samples(bits) },
  ]
}

fn Export.file(self) -> List<u8> {
  (channels, bits) = (@tracks("").map(track => track.samples), 8 * @depth.bytes)
  header = Header { channels: channels.size, rate: @rate, bits, is_extensible: @is_extensible }
  tags = chunk("LIST", @tags)
  riff(tags + header.chunk() + tags + chunk("data", header.sound(channels)) + tags)
}

test "the report on a book of WAVs agrees with the model" (exports: Exports, nudges: [u8; 4])
    with scenarios {
  skips_padding = each(false, true)
  with_tool(() => {
    var job = Job { chapters: [], limits: limits_near_usual(nudges) }, files = ""
    for index, export in exports {
      write_file("take{index}", export.file())
      job.chapters.append(export.tracks("take{index}", skips_padding))
      files.add(" take{index}")
    }

    expect run_job(job, files) == job.outcome()
  })
}
