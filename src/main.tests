// What the tests in end_to_end/ use to run the whole command.

import server/scenarios { CommandResult, run_command, write_file }
import ./sounds { encode }
import ./wav_files { Header }

pub const usual_limits = "--min-rms -23 --max-rms -18 --max-peak -3 --max-noise -60"

// For raw files at 10 Hz, where the usual window is five samples.
pub const raw_16_bit = "--rate 10 --bits 16 {usual_limits}"

// For raw files at 8 Hz, where it's four. The limits are louder, to suit so few bits.
pub const raw_8_bit = "--rate 8 --bits 8 --min-rms -12 --max-rms -6 --max-peak -1 --max-noise -35"

// Runs the scene on a simulated machine that has the real main installed.
pub fn with_tool(scene: fn()) { scenarios.run(main, autostart: false, scene) }

// Runs main on the caller's own fakes.
pub fn run_main() -> u8 { main() }

pub fn write_raw(name: Str, samples: [Int], bits: Int = 16) {
  write_file(name, encode(samples, bits))
}

pub fn write_wav(name: Str, channels: [List<Int>], rate: Int = 8, bits: Int = 16) {
  header = Header { channels: channels.size, rate, bits }
  write_file(name, header.file(header.sound(channels)))
}

pub fn check(arguments: Str, options: Str = usual_limits) -> CommandResult {
  run_command("{options} {arguments}")
}

// Returns what follows the table of measurements.
pub fn verdict(result: CommandResult) -> Text {
  (_, rest) = result.stdout.cut_text("\n\n")
  rest else panic("a report has a verdict")
}

// Returns the noise floor of the first chapter, and when it starts.
pub fn first_noise(result: CommandResult) -> Text {
  column = if result.stdout.contains("Start pad") { 6 } else { 4 }
  result.stdout.lines()[1].words().list()[column..column + 2].join(" at ")
}

pub fn refusal(message: Str) -> CommandResult {
  CommandResult { exit_code: 2, stderr: "levelcheck: {message}\n" }
}

pub fn misuse(message: Str) -> CommandResult { refusal("{message} (see --help)") }

pub fn no_signature(name: Str) -> CommandResult {
  refusal("{name}: this WAV file is damaged: it has no WAV header. If it's raw audio, rename it")
}

pub fn other_format(name: Str, kind: Str) -> CommandResult {
  refusal("{name}: this is {kind} file, and its header would be measured as sound")
}

pub fn not_regular(name: Str) -> CommandResult {
  refusal("{name}: this is not a regular file. Save the chapter to a file first")
}
