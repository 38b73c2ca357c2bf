// WAV files, whether good or bad, and files that are only named as one.

import file_details
import server/scenarios { CommandResult, write_file }
import ../main {
  check, no_signature, not_regular, other_format, raw_16_bit, refusal, with_tool, write_raw,
  write_wav,
}
import ../sounds { encode, narration, phrase, runs, spoken }
import ../wav_files { Header, chunk, riff }

test "a book may mix raw and WAV, but a raw chapter can't be named as a WAV" with scenarios {
  with_tool(() => {
    write_raw("one.pcm", spoken(2048, 12, 6))
    write_raw("one.wav", spoken(2048, 12, 6))
    write_wav("two.raw", [spoken(2048, 12, 6)])
    expect check("--rate 8 --bits 16 one.wav two.raw") == no_signature("one.wav")
    expect check("--rate 8 --bits 16 one.pcm two.raw") == CommandResult {
      stdout: """
        Chapter    Length  RMS dB  Peak dB  Noise dB  Quietest at  With no gain
        one.pcm  0:02.000  -25.33   -24.08    -68.73     0:00.750  RMS too low
        two.raw  0:02.000  -25.33   -24.08    -68.73     0:00.750  RMS too low

        Recommended gain: +4.8 dB
        Every chapter meets every limit at any gain from +2.4 dB to +7.3 dB.

        """,
    }
  })
}

test "a WAV needs no --rate or --bits, and only its data chunk is sound" with scenarios {
  with_tool(() => {
    before = chunk("JUNK", "zzz") + Header {}.chunk() + chunk("LIST", "dataz")
    write_file(
      "one.wav",
      riff(before + chunk("data", encode(spoken(2048, 12, 6))) + chunk("id3 ", "~~~~~~")),
    )
    expect check(each("", "--rate 8 ", "--bits 16 ") + "one.wav") == CommandResult {
      stdout: """
        Chapter    Length  RMS dB  Peak dB  Noise dB  Quietest at  With no gain
        one.wav  0:02.000  -25.33   -24.08    -68.73     0:00.750  RMS too low

        Recommended gain: +4.8 dB
        Every chapter meets every limit at any gain from +2.4 dB to +7.3 dB.

        """,
    }
  })
}

test "each WAV has its own rate and depth" with scenarios {
  with_tool(() => {
    a = chunk("data", encode(runs([(7, 116), (5, 127), (9, 116)]), bits: 8))
    b = runs([(5, 0xa_0000), (3, 0x1000), (4, 0xa_0000)])
    c = runs([(3, 0xc00_0000), (2, 0x20_0000), (1, 0x40_0000), (4, 0xc00_0000)])
    write_file("a.wav", riff(Header { rate: 10, bits: 8 }.chunk() + a[..a.size - 1]))
    write_wav("b.wav", [b], rate: 6, bits: 24)
    write_wav("c.wav", [c], rate: 5, bits: 32)

    limits = "--min-rms -23 --max-rms -18 --max-peak -3 --max-noise -40"
    expect check("a.wav b.wav c.wav", limits) == CommandResult {
      stdout: """
        Chapter    Length  RMS dB  Peak dB  Noise dB  Quietest at  With no gain
        a.wav    0:02.100  -21.66   -20.49    -42.08     0:00.700  passes
        b.wav    0:02.000  -23.39   -22.14    -66.23     0:00.833  RMS too low
        c.wav    0:02.000  -22.11   -20.56    -57.20     0:00.600  passes

        Recommended gain: +1.2 dB
        Every chapter meets every limit at any gain from +0.4 dB to +2.0 dB.

        """,
    }
  })
}

test "each channel has its own row and conflicts, and a dead one is silent" with scenarios {
  with_tool(() => {
    write_wav("one.wav", [spoken(2048, 12, 6), spoken(4096, 100, 12)])
    write_wav("two.wav", [spoken(0, 0, 0), spoken(4096, 12, 2)])
    expect check("one.wav two.wav") == CommandResult {
      exit_code: 1,
      stdout: """
        Chapter            Length  RMS dB  Peak dB  Noise dB  Quietest at  With no gain
        one.wav (left)   0:02.000  -25.33   -24.08    -68.73     0:00.750  RMS too low
        one.wav (right)  0:02.000  -19.31   -18.06    -50.31     0:01.500  noise too high
        two.wav (left)   0:02.000    -inf     -inf      -inf     0:00.000  RMS too low
        two.wav (right)  0:02.000  -19.31   -18.06    -68.73     0:00.250  passes
        A noise floor of -inf is pure silence. It passes, but says nothing of the room's noise.

        No gain in whole tenths of a decibel meets every limit. These conflict:

        Chapter          Limit                   Gain needed
        two.wav (left)   RMS at least -23.00 dB  none is enough, since the chapter is silent
        one.wav (left)   RMS at least -23.00 dB  +2.4 dB or higher
        one.wav (right)  RMS at least -23.00 dB  -3.6 dB or higher
        two.wav (right)  RMS at least -23.00 dB  -3.6 dB or higher
        one.wav (right)  noise under -60.00 dB   -9.7 dB or lower
        one.wav (right)  RMS at most -18.00 dB   +1.3 dB or lower
        two.wav (right)  RMS at most -18.00 dB   +1.3 dB or lower

        """,
    }
  })
}

test "a bad WAV stops the run, and its message has the word for its fault" with scenarios {
  speech = encode(spoken(2048, 12, 6))
  whole = Header {}.file(speech)
  wrong_length = "incomplete: its length isn't what its header says"
  (contents, fault) = each(
    (copy Header {}.file(speech + [0, 0, 0, 0])[..whole.size], wrong_length),
    (whole + List.filled(16, u8(0)), wrong_length),
    (riff(whole[12..] + [0]), "incomplete: its chunks don't fill it exactly"),
    (concat(["RF64", whole[4..]]), "unsupported: it's RF64, BW64 or RIFX, and only RIFF is read"),
    (
      Header { format: 3, bits: 32 }.file(encode(runs([(8, 0x3d00_0000)]), bits: 32)),
      "unsupported: its samples aren't plain integers (PCM)",
    ),
    (Header { bits: 64 }.file(speech), "unsupported: its samples aren't of 8, 16, 24 or 32 bits"),
    (Header { channels: 4 }.file(speech), "unsupported: it's neither mono nor stereo"),
    (riff(""), "damaged: it needs just one fmt chunk and, later, just one data chunk"),
    (Header { format: 65_534 }.file(speech), "damaged: its fmt chunk is too short"),
    (Header { rate: 0 }.file(speech), "damaged: its sample rate is zero"),
    (
      Header { block_size: 4 }.file(speech),
      "damaged: its block size isn't one sample for each channel",
    ),
    (Header {}.file(speech[1..]), "damaged: its sound ends partway through a block"),
  )

  with_tool(() => {
    write_file("one.wav", whole)
    write_file("two.wav", contents)
    for files in ["two.wav", "one.wav two.wav", "two.wav missing"] {
      expect check(files) == refusal("two.wav: this WAV file is {fault}")
    }
  })
}

test "a WAV whose header is still zeros is refused, and so is an empty one" with scenarios {
  with_tool(() => {
    speech = phrase()
    write_wav("one.wav", [speech])
    write_file("two.WAV", List.filled(44, u8(0)) + encode(speech))
    write_file("empty.wav", "")
    expect check("--rate 8 --bits 16 one.wav two.WAV") == no_signature("two.WAV")
    expect check("empty.wav") == no_signature("empty.wav")
  })
}

test "a WAV's name, in any capitals, replaces every refusal of raw audio" with scenarios {
  name = each("", "a/b.raw") + "." + each("w", "W") + each("a", "A") + each("v", "V")
  with_tool(() => {
    for contents in [copy "RIFF....WAV".bytes, encode([9]), encode(runs([(9, 0), (1, 9)]))] {
      write_file(name, contents)
      for options in ["", "--rate 8", "--rate 8 --bits 16 --skip-padding"] {
        expect check("{name} {options}") == no_signature(name)
      }
    }
  })
}

test "only the end of the name that's given counts, and only if there's no signature"
    with scenarios {
  with_tool(() => {
    for name in ["wav", "onewav", "one.wave", "one.wav.raw", "book.wav/one"] {
      write_raw(name, narration(speech: 3000, peak: 12_000, noise: 10))
      expect check(name, raw_16_bit).exit_code == 0
    }

    write_raw("raw.wav", narration(speech: 3000, peak: 12_000, noise: 10))
    file_details.make_symlink("raw.wav", "link")
    file_details.make_symlink("onewav", "link.wav")
    expect check("link", raw_16_bit).exit_code == 0
    expect check("link.wav", raw_16_bit) == no_signature("link.wav")

    write_file("flac.wav", "fLaC")
    file_details.make_pipe("pipe.wav", 0o600)
    expect check("flac.wav", raw_16_bit) == other_format("flac.wav", "a FLAC")
    expect check("pipe.wav", raw_16_bit) == not_regular("pipe.wav")
    expect check("book.wav", raw_16_bit) == refusal("book.wav: it's a folder")
    expect check("missing.wav", raw_16_bit) == refusal("missing.wav: no such file or folder")
  })
}

test "a WAV has to agree with --rate and --bits, and a raw file needs both" with scenarios {
  with_tool(() => {
    speech = spoken(2048, 12, 6)
    write_wav("one.wav", [speech])
    write_wav("two.wav", [speech], rate: 10)
    write_raw("raw", speech)

    expect check("--rate 8 one.wav two.wav")
      == refusal("two.wav: this WAV file's rate is 10 Hz, which isn't what --rate says")
    expect check("--bits 24 one.wav two.wav")
      == refusal("one.wav: this WAV file's samples have 16 bits, which isn't what --bits says")

    (given, missing) =
      each(("", "--rate and --bits"), ("--bits 16", "--rate"), ("--rate 8", "--bits"))
    expect check("one.wav raw {given}")
      == refusal("raw: this isn't a WAV file, and raw audio needs {missing}")
  })
}

test "a raw chapter doesn't take its depth from a WAV" with scenarios {
  with_tool(() => {
    speech = phrase()
    write_wav("one.wav", [speech])
    write_raw("two.raw", speech)
    expect check("--rate 8 one.wav two.raw")
      == refusal("two.raw: this isn't a WAV file, and raw audio needs --bits")
  })
}
