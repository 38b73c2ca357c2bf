import cli
import io
import ./chapter { Chapter }
import ./pcm { Depth }
import ./report
import ./timing { SampleRate }

// Measures audiobook chapters. Each file is one channel of raw, signed, little-endian samples.
data Options {
  files: Files,
  rate: SampleRate,          // samples per second
  bits: Int,                 // bits per sample: 8, 16, 24 or 32
  window: Duration = 500ms,  // the length of the stretch that noise is measured over
}

Options is cli.Cli { files as "FILE", rate as "--rate HZ" }

type Files = List<cli.File> where it.size > 0

const program = "levelcheck"

const bad_input: u8 = 2
const output_lost: u8 = 3

fn refuse(message: LogLine) -> u8 { cli.report(cli.invalid(program, message)) }

fn main() -> u8 {
  options = cli.read<Options>(program) catch e { return cli.report(e) }
  depth = Depth.of_bits(options.bits) else return refuse("--bits must be 8, 16, 24 or 32")
  window = timing.window_of(options.window, options.rate)
    else return refuse("--window must be longer than zero, and short enough to fit in a file")

  var chapters = List<Chapter>()
  for file in options.files {
    measured = chapter.read(file.path(), depth, window) catch e {
      return match e {
        chapter.Unusable(problem) => io.report(bad_input, "levelcheck: {file}: {problem.message}")
        io.Error(cause) => io.report(bad_input, "levelcheck: {file}: {cause.reason}")
      }
    }

    chapters.push(measured)
  }

  names = options.files.map(file => "{file}")
  io.write_stdout(report.measurements(names, chapters, options.rate)) catch e {
    return io.report(output_lost, "levelcheck: the report is incomplete: {e}")
  }

  0
}
