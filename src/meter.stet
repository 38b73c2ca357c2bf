// Measures samples in one pass, and keeps only the latest window of them in memory.

part proofs/meter

import ./pcm { Sample }

// The number of samples in the stretch that the noise floor is measured over.
pub type Window = Int where it >= 1

// The *energy* of some samples is the sum of their squares.
pub spec fn energy_of(samples: [Sample]) -> Int {
  claim result >= 0

  samples.sum(sample => Int(sample) * sample)
}

pub spec fn zeros_in(samples: [Sample]) -> Int { samples.count(sample => sample == 0) }

// `zeros` is how many of its samples are zero.
pub data Stretch { start: Int, energy: i128, zeros: Int } where start >= 0 and energy >= 0

// The number of samples that were skipped at each end.
pub data Padding { at_start: Int = 0, at_end: Int = 0 } where at_start >= 0 and at_end >= 0

// `peak` is the largest distance of a sample from zero.
pub data Measurement {
  count: Int,
  energy: i128,
  peak: Int,
  quietest: Stretch,
  padding: Padding = Padding {},
} where count >= 1 and energy >= 0 and peak >= 0

pub spec fn is_peak(peak: Int, samples: [Sample]) -> Bool {
  (every sample in samples { -peak <= sample <= peak })
    and (peak == 0 or any sample in samples { sample == peak or sample == -peak })
}

// Noise is measured over the samples from `noise_start` up to `noise_end`. *Padding* is the zeros
// before the first sample that isn't zero and after the last, so pure silence has none.
pub spec fn noise_start(samples: [Sample], skips_padding: Bool) -> Int {
  if skips_padding and samples.find_where(sample => sample != 0) is some(first) { first } else { 0 }
}

pub spec fn noise_end(samples: [Sample], skips_padding: Bool) -> Int {
  if skips_padding and samples.find_last_where(sample => sample != 0) is some(last) {
    last + 1
  } else {
    samples.size
  }
}

// The number of samples that noise is measured over.
pub spec fn noise_length(samples: [Sample], skips_padding: Bool) -> Int {
  noise_end(samples, skips_padding) - noise_start(samples, skips_padding)
}

// Says that `padding` is just the samples that noise isn't measured over.
pub spec fn is_skipped(padding: Padding, samples: [Sample], skips_padding: Bool) -> Bool {
  padding.at_start == noise_start(samples, skips_padding)
    and padding.at_end == samples.size - noise_end(samples, skips_padding)
}

// Says that the stretch at `start` has this energy and lies in `from..to`, and that none of its
// length there has less.
spec fn is_quietest_in(
  from: Int,
  to: Int,
  start: Int,
  energy: Int,
  samples: [Sample],
  window: Int,
) -> Bool {
  window >= 1
    and 0 <= from <= start <= to - window
    and to <= samples.size
    and energy == energy_of(samples[start..start + window])
    and every other in from..=to - window { energy <= energy_of(samples[other..other + window]) }
}

// The same, among the samples that noise is measured over.
pub spec fn is_quietest(
  start: Int,
  energy: Int,
  samples: [Sample],
  window: Int,
  skips_padding: Bool,
) -> Bool {
  from = noise_start(samples, skips_padding)
  is_quietest_in(from, noise_end(samples, skips_padding), start, energy, samples, window)
}

// With the padding skipped, the noise floor's stretch has no padding in it, and no other such
// stretch is quieter.
pub proof fn no_padding_is_measured(start: Int, energy: Int, samples: [Sample], window: Int) {
  require is_quietest(start, energy, samples, window, true)
  claim every at in start..start + window { not is_padding(samples, at) }
  claim every other in 0..=samples.size - window {
    if every at in other..other + window { not is_padding(samples, at) } {
      energy <= energy_of(samples[other..other + window])
    }
  }
}

// The padding that's reported has no sound in it, and leaves no padding out.
pub proof fn padding_is_exact(padding: Padding, samples: [Sample]) {
  require is_skipped(padding, samples, true)
  claim every at in 0..samples.size {
    is_padding(samples, at) == (at < padding.at_start or at >= samples.size - padding.at_end)
  }
}

// This defines padding again, sample by sample, to check `noise_start` and `noise_end`.
spec fn is_padding(samples: [Sample], at: Int) -> Bool {
  require 0 <= at < samples.size

  (any sample in samples { sample != 0 })
    and ((every i in 0..=at { samples[i] == 0 }) or every i in at..samples.size { samples[i] == 0 })
}

spec fn counts_zeros(stretch: Stretch, samples: [Sample], window: Int) -> Bool {
  0 <= window <= samples.size - stretch.start
    and stretch.zeros == zeros_in(samples[stretch.start..stretch.start + window])
}

pub spec fn measures(
  measurement: Measurement,
  samples: [Sample],
  window: Int,
  skips_padding: Bool,
) -> Bool {
  measurement.count == samples.size
    and measurement.energy == energy_of(samples)
    and is_peak(measurement.peak, samples)
    and is_quietest(
      measurement.quietest.start, measurement.quietest.energy, samples, window, skips_padding,
    )
    and counts_zeros(measurement.quietest, samples, window)
    and is_skipped(measurement.padding, samples, skips_padding)
}

pub type Meter {
  pub readonly window: Window,
  pub readonly skips_padding: Bool,
  pub readonly count: Int = 0,
  energy: i128 = 0,
  peak: Int = 0,
  recent: List<Sample> = [],  // The latest window, as a ring that starts at `oldest_at`.
  oldest_at: Int = 0,
  recent_energy: i128 = 0,
  recent_zeros: Int = 0,
  quietest: Stretch? = none,  // If padding is skipped, this never starts in it, but may end in it.

  // These three are for when padding is skipped. The samples before `sound_start` are zeros, and so
  // are those from `sound_end` on. While `quietest` ends in padding, `fallback` takes its place.
  sound_start: Int = 0,
  sound_end: Int = 0,
  fallback: Stretch? = none,
  pub readonly heard: ProofOnly<List<Sample>> = proof_only([]),
}
  claim @count == @heard.size and @energy == energy_of(@heard)
  claim @peak >= 0 and is_peak(@peak, @heard)
  claim @recent.size == min(@count, @window)
  claim 0 <= @oldest_at < @window and @oldest_at <= @count - @recent.size
  claim every i, sample in @recent {
    sample == @heard[@count - @oldest_at + i - if i < @oldest_at { 0 } else { @recent.size }]
  }
  claim @recent_energy == energy_of(@heard[@count - @recent.size..])
  claim @recent_zeros == zeros_in(@heard[@count - @recent.size..])
  claim if @quietest is some(stretch) { counts_zeros(stretch, @heard, @window) }
  claim if @fallback is some(stretch) { counts_zeros(stretch, @heard, @window) }
  claim (@quietest is none)
    == (@count - noise_start(@heard, @skips_padding) < @window or (@skips_padding and @peak == 0))
  claim if @quietest is some(stretch) {
    from = noise_start(@heard, @skips_padding)
    is_quietest_in(from, @count, stretch.start, stretch.energy, @heard, @window)
  }
  claim if @quietest is none { @fallback is none }
  claim if @skips_padding and @peak == 0 { @sound_start == @count and @sound_end == 0 }
  claim if @skips_padding and @peak > 0 {
    @sound_start == noise_start(@heard, true) and @sound_end == noise_end(@heard, true)
  }
  claim if @skips_padding and @quietest is some(stretch) and stretch.start + @window > @sound_end {
    match @fallback {
      none => noise_length(@heard, true) < @window
      some(other) => is_quietest(other.start, other.energy, @heard, @window, true)
    }
  }

pub fn Meter.new(window: Window, skips_padding: Bool) -> Meter {
  claim result.window == window and result.skips_padding == skips_padding and result.heard == []

  Meter { window, skips_padding }
}

pub inline fn Meter.add(edit self, sample: Sample) {
  claim @heard == old @heard + [sample] and @window == old @window
  claim @skips_padding == old @skips_padding

  proof padding_after(@heard, sample)
  proof zero_changes_nothing(@heard, @quietest, @window)
  proof zero_changes_nothing(@heard, @fallback, @window)

  @heard = proof_only(@heard + [sample])
  @count += 1
  @energy += square(sample)
  @peak = max(@peak, Int(sample).abs())

  if @skips_padding {
    if @peak == 0 { @sound_start = @count }
    @sound_end = max(@sound_end, @count * Int(sample != 0))
  }

  if @recent.size == @window {
    oldest = replace(edit @recent[@oldest_at], sample)
    @oldest_at = if @oldest_at + 1 == @window { 0 } else { @oldest_at + 1 }
    @recent_energy -= square(oldest)
    @recent_zeros -= Int(oldest == 0)
  } else {
    @recent.push(sample)
  }

  @recent_energy += square(sample)
  @recent_zeros += Int(sample == 0)  // An `if` here takes three times as long on dither.
  if @count < @window { return }
  prove @heard[@count - @recent.size..] == @heard[@count - @window..@count]
  prove if @quietest is some(stretch) {
    from = noise_start(@heard, @skips_padding)
    is_quietest_in(from, @count - 1, stretch.start, stretch.energy, @heard, @window)
  }

  // Of equally quiet stretches, the first is kept.
  if @quietest is some(stretch) and stretch.energy <= @recent_energy { return }

  if @skips_padding {
    if @count - @window < @sound_start { return }
    if @quietest is some(stretch) and stretch.start + @window <= @sound_end { @fallback = stretch }
  }

  @quietest = Stretch { start: @count - @window, energy: @recent_energy, zeros: @recent_zeros }
}

// Returns none if the samples so far, less any padding that's skipped, don't fill a window.
pub fn Meter.measurement(self) -> Measurement? {
  claim (result is none) == (noise_length(@heard, @skips_padding) < @window)
  claim if result is some(measurement) { measures(measurement, @heard, @window, @skips_padding) }

  if @count < @window { return none }

  // Pure silence has no padding.
  var quietest = Stretch { start: 0, energy: 0, zeros: @window }, padding = Padding {}
  if @peak > 0 {
    quietest = try @quietest
    if @skips_padding {
      if quietest.start + @window > @sound_end { quietest = try @fallback }
      padding = Padding { at_start: @sound_start, at_end: @count - @sound_end }
    }
  }

  Measurement { count: @count, energy: @energy, peak: @peak, quietest, padding }
}

fn square(sample: Sample) -> Int { Int(sample) * sample }
