import cli
import io
import system
import ./audio_file
import ./book { is_book_of, read_book, was_file_refused }
import ./chapter { Chapter }
import ./gains
import ./limits { Limits, Threshold }
import ./measuring { Settings }
import ./pcm { Depth }
import ./promises
import ./report
import ./timing { SampleRate }

// Measures audiobook chapters, and finds one gain that puts them all within the limits.
// A file is a mono or stereo WAV of 8, 16, 24 or 32-bit integers, or else one channel of raw,
// signed, little-endian samples. A raw file needs --rate and --bits. A WAV needs neither, but has
// to agree with any that you give. Each channel of a stereo WAV counts as a chapter. For example:
//   levelcheck --min-rms -23 --max-rms -18 --max-peak -3 --max-noise -60 one.wav two.wav
data Options {
  files: Files,
  rate: SampleRate?,         // samples per second
  bits: Int?,                // bits per sample: 8, 16, 24 or 32
  min_rms: Threshold,        // the lowest RMS that passes, such as -23
  max_rms: Threshold,        // the highest RMS that passes, such as -18
  max_peak: Threshold,       // the ceiling that peaks must be under, such as -3
  max_noise: Threshold,      // the ceiling that the noise floor must be under, such as -60
  window: Duration = 500ms,  // the length of the stretch that noise is measured over
  skip_padding: Bool,        // measure noise between the zeros at a channel's start and end
} where min_rms <= max_rms, "--min-rms is above --max-rms"

Options is cli.Cli {
  files as "FILE",
  rate as "--rate HZ",
  min_rms as "--min-rms DB",
  max_rms as "--max-rms DB",
  max_peak as "--max-peak DB",
  max_noise as "--max-noise DB"
}

type Files = List<cli.File> where it.size > 0

fn Options.limits(self) -> Limits {
  Limits { min_rms: @min_rms, max_rms: @max_rms, max_peak: @max_peak, max_noise: @max_noise }
}

const program = "levelcheck"

const gain_found: u8 = 0
const no_gain: u8 = 1
const bad_input: u8 = 2
const output_lost: u8 = 3

fn stop(code: u8, message: LogLine) -> u8 {
  io.report(code, "{system.unquoted_line(program)}: {message}")
}

fn refuse(message: LogLine) -> u8 { cli.report(cli.invalid(program, message)) }

spec fn has_valid_format(options: Options) -> Bool {
  options.bits is none | some(8 | 16 | 24 | 32)
    and options.window > 0s
    and if options.rate is some(rate) { timing.is_valid_window(options.window, rate) }
}

spec fn asks_for(options: Options, settings: Settings) -> Bool {
  settings.rate == options.rate
    and settings.depth.map(depth => 8 * depth.bytes) == options.bits
    and settings.window == options.window
    and settings.skips_padding == options.skip_padding
}

spec fn are_limits_in(options: Options, limits: Limits) -> Bool {
  limits.min_rms == options.min_rms
    and limits.max_rms == options.max_rms
    and limits.max_peak == options.max_peak
    and limits.max_noise == options.max_noise
}

// Says that `text` is the report on all the files that the options name, under their limits.
spec fn is_answer(text: [u8], has_gain: Bool, options: Options) -> Bool {
  any book: List<Chapter> {
    (any settings: Settings {
      asks_for(options, settings) and is_book_of(book, options.files, settings)
    })
      and any limits: Limits {
        are_limits_in(options, limits)
          and has_gain == gains.can_pass(book, limits)
          and promises.is_report(text, book, limits, options.skip_padding)
      }
  }
}

spec fn exit_code_owed() -> Int {
  if io.write_stdout never called {
    2
  } else if io.write_stdout failed _ {
    3
  } else if last report.of returned findings and findings.has_gain {
    0
  } else {
    1
  }
}

fn main() -> u8 {
  claim never uses files except [files.read]
  claim never uses Stdout except [cli.read, cli.report, io.write_stdout]

  // What's printed is the report on all the files named, under the limits given.
  claim before io.write_stdout(text) {
    any cli.read<Options>(_, _, _, _, _) returned options {
      last report.of returned findings and is_answer(text, findings.has_gain, options)
    }
  }

  claim io.write_stdout.calls.size <= 1 and report.of.calls.size <= 1

  // The exit code gives the same verdict, and gives none unless the whole report was written. The
  // code for a command line that isn't accepted is only tested.
  claim cli.read failed _ or result == exit_code_owed()

  // There's never a verdict on part of a book.
  claim if was_file_refused() { result == 2 and io.write_stdout never called }

  // A run is only refused for a wrong option, or for a named file that's bad or has changed.
  claim if result == 2 {
    cli.read failed _
      or was_file_refused()
      or any cli.read<Options>(_, _, _, _, _) returned options { not has_valid_format(options) }
  }

  claim before audio_file.read(path, settings) {
    any cli.read<Options>(_, _, _, _, _) returned options {
      has_valid_format(options)
        and asks_for(options, settings)
        and any file in options.files { file.path() == path }
    }
  }

  options = cli.read<Options>(program, reject_repeats: true) catch e { return cli.report(e) }
  var depth: Depth? = none
  if options.bits is some(bits) {
    depth = Depth.of_bits(bits) else return refuse("--bits must be 8, 16, 24 or 32")
  }

  // With no --rate, a window is only wrong if it would be at every rate.
  if timing.window_of(options.window, options.rate else 1) is none {
    return refuse("--window must be longer than zero, and short enough to fit in a file")
  }

  settings = Settings {
    rate: options.rate,
    depth,
    window: options.window,
    skips_padding: options.skip_padding,
  }

  book = read_book(options.files, settings) catch refusal {
    return stop(bad_input, refusal.message())
  }

  findings = report.of(book, options.limits(), options.skip_padding)
  io.write_stdout(findings.text) catch e {
    return stop(output_lost, "the report is incomplete: {e}")
  }

  if findings.has_gain { gain_found } else { no_gain }
}
