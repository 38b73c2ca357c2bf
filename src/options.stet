// The command line. The comments on `Options` and its fields are the text of --help.

import cli
import ./limits { Limits, Threshold }
import ./measuring { Settings }
import ./pcm { Depth }
import ./timing { SampleRate }

// Measures audiobook chapters, and finds one gain that puts them all within the limits.
// A file is a mono or stereo WAV of 8, 16, 24 or 32-bit integers, or else one channel of raw,
// signed, little-endian samples. A raw file needs --rate and --bits. A WAV needs neither, but has
// to agree with any that you give. Each channel of a stereo WAV counts as a chapter. For example:
//   levelcheck --min-rms -23 --max-rms -18 --max-peak -3 --max-noise -60 one.wav two.wav
pub data Options {
  files: Files,
  rate: SampleRate?,         // samples per second
  bits: Int?,                // bits per sample: 8, 16, 24 or 32
  min_rms: Threshold,        // the lowest RMS that passes, such as -23
  max_rms: Threshold,        // the highest RMS that passes, such as -18
  max_peak: Threshold,       // the ceiling that peaks must be under, such as -3
  max_noise: Threshold,      // the ceiling that the noise floor must be under, such as -60
  window: Duration = 500ms,  // the length of the stretch that noise is measured over
  skip_padding: Bool,        // measure noise between the zeros at a channel's start and end
} where min_rms <= max_rms, "--min-rms is above --max-rms"

pub Options is cli.Cli {
  files as "FILE",
  rate as "--rate HZ",
  min_rms as "--min-rms DB",
  max_rms as "--max-rms DB",
  max_peak as "--max-peak DB",
  max_noise as "--max-noise DB"
}

pub type Files = List<cli.File> where it.size > 0

// The mistakes that get past the parser.
pub table WrongOption | message: LogLine {
  bits                | "--bits must be 8, 16, 24 or 32"
  window              | "--window must be longer than zero, and short enough to fit in a file"
}

pub spec fn has_valid_format(options: Options) -> Bool {
  options.bits is none | some(8 | 16 | 24 | 32)
    and options.window > 0s
    and if options.rate is some(rate) { timing.is_valid_window(options.window, rate) }
}

pub spec fn asks_for(options: Options, settings: Settings) -> Bool {
  settings.rate == options.rate
    and settings.depth.map(depth => 8 * depth.bytes) == options.bits
    and settings.window == options.window
    and settings.skips_padding == options.skip_padding
}

pub spec fn are_limits_in(options: Options, limits: Limits) -> Bool {
  limits.min_rms == options.min_rms
    and limits.max_rms == options.max_rms
    and limits.max_peak == options.max_peak
    and limits.max_noise == options.max_noise
}

pub fn Options.settings(self) -> Settings {
  claim succeeds == has_valid_format(self)
  claim if succeeds { asks_for(self, result) }

  depth = @bits.map(bits => Depth.of_bits(bits) else fail WrongOption.bits)

  // With no --rate, a window is only wrong if it would be at every rate.
  if timing.window_of(@window, @rate else 1) is none { fail WrongOption.window }
  Settings { rate: @rate, depth, window: @window, skips_padding: @skip_padding }
}

pub fn Options.limits(self) -> Limits {
  Limits { min_rms: @min_rms, max_rms: @max_rms, max_peak: @max_peak, max_noise: @max_noise }
}
