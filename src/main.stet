import cli
import io
import system
import ./audio_file
import ./book { is_book_of, read_book, was_file_refused }
import ./chapter { Chapter }
import ./gains
import ./limits { Limits }
import ./measuring { Settings }
import ./options { Options, are_limits_in, asks_for, has_valid_format }
import ./promises
import ./report

const program = "levelcheck"

const gain_found: u8 = 0
const no_gain: u8 = 1
const bad_input: u8 = 2
const output_lost: u8 = 3

fn stop(code: u8, message: LogLine) -> u8 {
  io.report(code, "{system.unquoted_line(program)}: {message}")
}

// Says that `text` is the report on all the files that the options name, under their limits.
spec fn is_answer(text: [u8], has_gain: Bool, options: Options) -> Bool {
  any book: List<Chapter> {
    (any settings: Settings {
      asks_for(options, settings) and is_book_of(book, options.files, settings)
    })
      and any limits: Limits {
        are_limits_in(options, limits)
          and has_gain == gains.can_pass(book, limits)
          and promises.is_report(text, book, limits, options.skip_padding)
      }
  }
}

spec fn exit_code_owed() -> Int {
  if io.write_stdout never called {
    2
  } else if io.write_stdout failed _ {
    3
  } else if last report.of returned findings and findings.has_gain {
    0
  } else {
    1
  }
}

fn main() -> u8 {
  claim never uses files except [files.read]
  claim never uses Stdout except [cli.read, cli.report, io.write_stdout]

  // What's printed is the report on all the files named, under the limits given.
  claim before io.write_stdout(text) {
    any cli.read<Options>(_, _, _, _, _) returned options {
      last report.of returned findings and is_answer(text, findings.has_gain, options)
    }
  }

  claim io.write_stdout.calls.size <= 1 and report.of.calls.size <= 1

  // The exit code gives the same verdict, and gives none unless the whole report was written. The
  // code for a command line that isn't accepted is only tested.
  claim cli.read failed _ or result == exit_code_owed()

  // There's never a verdict on part of a book.
  claim if was_file_refused() { result == 2 and io.write_stdout never called }

  // A run is only refused for a wrong option, or for a named file that's bad or has changed.
  claim if result == 2 {
    cli.read failed _
      or was_file_refused()
      or any cli.read<Options>(_, _, _, _, _) returned options { not has_valid_format(options) }
  }

  claim before audio_file.read(path, settings) {
    any cli.read<Options>(_, _, _, _, _) returned options {
      has_valid_format(options)
        and asks_for(options, settings)
        and any file in options.files { file.path() == path }
    }
  }

  options = cli.read<Options>(program, reject_repeats: true) catch e { return cli.report(e) }
  settings = options.settings() catch wrong {
    return cli.report(cli.invalid(program, wrong.message))
  }

  book = read_book(options.files, settings) catch refusal {
    return stop(bad_input, refusal.message())
  }

  findings = report.of(book, options.limits(), options.skip_padding)
  io.write_stdout(findings.text) catch e {
    return stop(output_lost, "the report is incomplete: {e}")
  }

  if findings.has_gain { gain_found } else { no_gain }
}
