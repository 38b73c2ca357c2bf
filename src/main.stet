import cli
import io
import ./chapter { Chapter }
import ./gains
import ./limits { Limits, Threshold }
import ./pcm { Depth }
import ./report
import ./timing { SampleRate }

// Measures audiobook chapters, and finds one gain that puts them all within the limits.
// Each file is one channel of raw, signed, little-endian samples.
data Options {
  files: Files,
  rate: SampleRate,          // samples per second
  bits: Int,                 // bits per sample: 8, 16, 24 or 32
  min_rms: Threshold,        // the lowest RMS that passes, such as -23
  max_rms: Threshold,        // the highest RMS that passes, such as -18
  max_peak: Threshold,       // the ceiling that peaks must be under, such as -3
  max_noise: Threshold,      // the ceiling that the noise floor must be under, such as -60
  window: Duration = 500ms,  // the length of the stretch that noise is measured over
} where min_rms <= max_rms, "--min-rms is above --max-rms"

Options is cli.Cli {
  files as "FILE",
  rate as "--rate HZ",
  min_rms as "--min-rms DB",
  max_rms as "--max-rms DB",
  max_peak as "--max-peak DB",
  max_noise as "--max-noise DB"
}

type Files = List<cli.File> where it.size > 0

fn Options.limits(self) -> Limits {
  Limits { min_rms: @min_rms, max_rms: @max_rms, max_peak: @max_peak, max_noise: @max_noise }
}

const program = "levelcheck"

const gain_found: u8 = 0
const no_gain: u8 = 1
const bad_input: u8 = 2
const output_lost: u8 = 3

fn refuse(message: LogLine) -> u8 { cli.report(cli.invalid(program, message)) }

fn main() -> u8 {
  options = cli.read<Options>(program) catch e { return cli.report(e) }
  depth = Depth.of_bits(options.bits) else return refuse("--bits must be 8, 16, 24 or 32")
  window = timing.window_of(options.window, options.rate)
    else return refuse("--window must be longer than zero, and short enough to fit in a file")

  var book = List<Chapter>()
  for file in options.files {
    measured = chapter.read(file.path(), depth, window) catch e {
      return match e {
        chapter.Unusable(problem) => io.report(bad_input, "levelcheck: {file}: {problem.message}")
        io.Error(cause) => io.report(bad_input, "levelcheck: {file}: {cause.reason}")
      }
    }

    book.push(measured)
  }

  names = options.files.map(file => "{file}")
  publisher = options.limits()
  verdict = report.verdict(names, book, publisher)
  measurements = report.measurements(names, book, publisher, options.rate)
  io.write_stdout("{measurements}\n{verdict.text}") catch e {
    return io.report(output_lost, "levelcheck: the report is incomplete: {e}")
  }

  if verdict.has_gain { gain_found } else { no_gain }
}
