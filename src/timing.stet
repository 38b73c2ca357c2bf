// Converts between times and numbers of samples.

// The number of samples in the stretch that the noise floor is measured over.
pub type Window = Int where it >= 1

pub type SampleRate = Int where it >= 1, "must be at least 1"

pub spec fn is_valid_window(length: Duration, rate: SampleRate) -> Bool {
  0 < length.micros() * rate <= Int.max_value() * 1_000_000
}

// Says that `window` is the fewest samples that last at least `length`.
pub spec fn is_window_of(window: Int, length: Duration, rate: SampleRate) -> Bool {
  (window - 1) * 1_000_000 < length.micros() * rate <= window * 1_000_000
}

// Returns the fewest samples that last at least `length`, or none if that's no samples or more than
// any file could hold.
pub fn window_of(length: Duration, rate: SampleRate) -> Window? {
  claim (result is not none) == is_valid_window(length, rate)
  claim if result is some(window) { is_window_of(window, length, rate) }

  Window.of(try length.micros().mul_div(rate, 1_000_000, :ceiling))
}

spec fn time_words(milliseconds: Int) -> [u8] {
  signed_decimal(milliseconds / 60_000)
    + ":".bytes
    + (milliseconds / 1000 % 60).zero_pad(2).bytes
    + ".".bytes
    + (milliseconds % 1000).zero_pad(3).bytes
}

// Returns the time that these samples take, as minutes, seconds and whole milliseconds.
pub fn clock_time(samples: Int, rate: SampleRate) -> Text {
  require samples >= 0
  claim result.bytes == time_words(samples * 1000 / rate)

  seconds = samples / rate
  milliseconds = Int(i128(samples % rate) * 1000 / rate)
  prove samples * 1000 / rate == seconds * 1000 + milliseconds
  "{seconds / 60}:{(seconds % 60).zero_pad(2)}.{milliseconds.zero_pad(3)}"
}
