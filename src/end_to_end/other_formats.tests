// Files that have, or nearly have, the signature of a format other than WAV.

import server/scenarios { CommandResult, write_file }
import ../main { check, not_regular, other_format, with_tool }

// A few milliseconds of audio, written as text, and the options that suit it.
const sound = "dddddddd!!!!dddddddd"
const raw_text = "--rate 1000 --min-rms -23 --max-rms -18 --max-peak -3"

test "a file in another format is refused, and the format is named" with scenarios {
  (options, contents, kind) = each(
    ("--bits 8 --window 2ms", "FORM1234AIFF{sound}", "an AIFF"),
    ("--bits 8 --window 2ms", "FORM1234AIFC{sound}", "an AIFF"),
    ("--bits 16 --window 2ms", "riff....................wave{sound}", "a Wave64"),
    ("--bits 24 --window 2ms", "ID3\u{3}{sound}", "an MP3"),
    ("--bits 32 --window 2ms", "1234ftypM4B {sound}", "an MP4"),
    ("--bits 8 --window 2ms", "OggSftyp{sound}", "an Ogg"),
    ("--bits 8 --window 2ms", "caff", "a CAF"),
    ("--bits 16 --window 500ms", "fLaC!", "a FLAC"),  // It's also short, with a partial sample.
  )

  with_tool(() => {
    write_file("one.raw", contents)
    expect check("{options} --max-noise -20 one.raw", raw_text) == other_format("one.raw", kind)
  })
}

test "a file in another format stops the run, and the first is reported" with scenarios {
  options = "--bits 8 --window 2ms --max-noise -20"
  with_tool(() => {
    write_file("one.raw", sound)
    write_file("two.raw", "FORM1234AIFF{sound}")
    expect check("{options} one.raw two.raw", raw_text) == other_format("two.raw", "an AIFF")
    expect check("{options} two.raw /dev/null", raw_text) == other_format("two.raw", "an AIFF")
    expect check("{options} /dev/null two.raw", raw_text) == not_regular("/dev/null")

    write_file("one.raw", "OggSftyp{sound}")
    write_file("two.raw", "FORM1234AIFC{sound}")
    expect check("{options} one.raw two.raw", raw_text) == other_format("one.raw", "an Ogg")
  })
}

test "a file that only resembles another format is measured, whatever its name" with scenarios {
  with_tool(() => {
    write_file("a.aiff", "FORM1234AIFX{sound}")
    write_file("b.w64", "riff1234wave{sound}")
    write_file("c.mp3", "ID3\u{5}{sound}")
    write_file("d.flac", "xfLaC{sound}")
    write_file("e.ogg", "oggs{sound}")
    write_file("f.m4b", "ftyp{sound}")
    write_file("g.caf", "caf")

    files = "a.aiff b.w64 c.mp3 d.flac e.ogg f.m4b g.caf"
    expect check("--bits 8 --window 2ms --max-noise -15 {files}", raw_text) == CommandResult {
      stdout: """
        Chapter    Length  RMS dB  Peak dB  Noise dB  Quietest at  With no gain
        a.aiff   0:00.032   -3.69    -2.08    -11.71     0:00.020  RMS too high, peak too high, noise too high
        b.w64    0:00.032   -2.86    -0.57    -11.71     0:00.020  RMS too high, peak too high, noise too high
        c.mp3    0:00.024   -3.40    -2.08    -11.71     0:00.012  RMS too high, peak too high, noise too high
        d.flac   0:00.025   -2.86    -0.49    -11.71     0:00.013  RMS too high, peak too high, noise too high
        e.ogg    0:00.024   -2.63    -0.86    -11.71     0:00.012  RMS too high, peak too high, noise too high
        f.m4b    0:00.024   -2.55    -0.42    -11.71     0:00.012  RMS too high, peak too high, noise too high
        g.caf    0:00.003   -2.13    -1.90     -2.25     0:00.000  RMS too high, peak too high, noise too high

        Recommended gain: -17.6 dB
        Every chapter meets every limit at any gain from -19.3 dB to -15.9 dB.

        """,
    }
  })
}
