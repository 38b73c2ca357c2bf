// These tests run the real main on a simulated machine.
import server/scenarios { CommandResult, run_command, write_file }

const format = "--rate 10 --bits 16"

fn with_tool(scene: fn()) { scenarios.run(main, autostart: false, scene) }

// Writes four seconds of 16-bit audio: speech, one peak, and half a second of room noise at 1.3 s.
fn write_chapter(name: Str, speech: Int, peak: Int, noise: Int) {
  var bytes = List<u8>()
  for i in 0..40 {
    size = if i == 3 { peak } else if 13 <= i < 18 { noise } else { speech }
    bytes.put_le16(u16.wrap(if i % 2 == 0 { size } else { -size }))
  }

  write_file(name, bytes)
}

fn refusal(message: Str) -> CommandResult {
  CommandResult { exit_code: 2, stderr: "levelcheck: {message}\n" }
}

fn misuse(message: Str) -> CommandResult { refusal("{message} (see --help)") }

test "each chapter is measured" with scenarios {
  with_tool(() => {
    write_chapter("one", speech: 3000, peak: 12_000, noise: 10)
    write_chapter("blank", speech: 0, peak: 0, noise: 0)
    expect run_command("{format} one blank") == CommandResult {
      stdout: """
        Chapter    Length  RMS dB  Peak dB  Noise dB  Quietest at
        one      0:04.000  -19.80    -8.73    -70.31     0:01.300
        blank    0:04.000    -inf     -inf      -inf     0:00.000

        """,
    }
  })
}

test "a file that can't be measured stops the run, and nothing is reported" with scenarios {
  with_tool(() => {
    write_chapter("one", speech: 3000, peak: 12_000, noise: 10)
    write_file("odd", "fifteen bytes..")
    write_file("empty", "")
    write_file("wav", "RIFF....WAVEfmt ")

    expect run_command("{format} one missing") == refusal("missing: no such file or folder")
    expect run_command("{format} one odd")
      == refusal("odd: the file ends partway through a sample. Is --bits right?")
    expect run_command("{format} one empty")
      == refusal("empty: the file is shorter than the --window that noise is measured over")
    expect run_command("{format} one wav")
      == refusal("wav: this is a WAV file, and its header would be measured as sound")
  })
}

test "a wrong format is refused" with scenarios {
  with_tool(() => {
    expect run_command("--rate 10 --bits 12 one") == misuse("--bits must be 8, 16, 24 or 32")
    expect run_command("--rate 0 --bits 16 one") == misuse("--rate: must be at least 1")
    expect run_command("{format} --window 0s one")
      == misuse("--window must be longer than zero, and short enough to fit in a file")
    expect run_command(format) == misuse("too few arguments for FILE...: expected at least 1")
  })
}
