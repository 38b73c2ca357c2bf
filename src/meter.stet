// Measures samples in one pass, and keeps only the latest window of them in memory.

part proofs/meter

import ./padding {
  Padding, SoundBounds, is_padding, is_skipped, noise_end, noise_length, noise_start,
}
import ./pcm { Sample }
import ./ring { Ring, zeros_in }
import ./timing { Window }
import ./totals { Totals, energy_of, is_peak }

// `zeros` is how many of its samples are zero.
pub data Stretch { start: Int, energy: i128, zeros: Int } where start >= 0 and energy >= 0

// `peak` is the largest distance of a sample from zero.
pub data Measurement {
  count: Int,
  energy: i128,
  peak: Int,
  quietest: Stretch,
  padding: Padding = Padding {},
} where count >= 1 and energy >= 0 and peak >= 0

// Says that the stretch at `start` has this energy and lies in `from..to`, and that none of its
// length there has less.
spec fn is_quietest_in(
  from: Int,
  to: Int,
  start: Int,
  energy: Int,
  samples: [Sample],
  window: Int,
) -> Bool {
  window >= 1
    and 0 <= from <= start <= to - window
    and to <= samples.size
    and energy == energy_of(samples[start..start + window])
    and every other in from..=to - window { energy <= energy_of(samples[other..other + window]) }
}

// The same, among the samples that noise is measured over.
pub spec fn is_quietest(
  start: Int,
  energy: Int,
  samples: [Sample],
  window: Int,
  skips_padding: Bool,
) -> Bool {
  from = noise_start(samples, skips_padding)
  is_quietest_in(from, noise_end(samples, skips_padding), start, energy, samples, window)
}

// With the padding skipped, the noise floor's stretch has no padding in it, and no other such
// stretch is quieter.
pub proof fn no_padding_is_measured(start: Int, energy: Int, samples: [Sample], window: Int) {
  require is_quietest(start, energy, samples, window, true)
  claim every at in start..start + window { not is_padding(samples, at) }
  claim every other in 0..=samples.size - window {
    if every at in other..other + window { not is_padding(samples, at) } {
      energy <= energy_of(samples[other..other + window])
    }
  }
}

spec fn counts_zeros(stretch: Stretch, samples: [Sample], window: Int) -> Bool {
  0 <= window <= samples.size - stretch.start
    and stretch.zeros == zeros_in(samples[stretch.start..stretch.start + window])
}

pub spec fn measures(
  measurement: Measurement,
  samples: [Sample],
  window: Int,
  skips_padding: Bool,
) -> Bool {
  measurement.count == samples.size
    and measurement.energy == energy_of(samples)
    and is_peak(measurement.peak, samples)
    and is_quietest(
      measurement.quietest.start, measurement.quietest.energy, samples, window, skips_padding,
    )
    and counts_zeros(measurement.quietest, samples, window)
    and is_skipped(measurement.padding, samples, skips_padding)
}

// When padding is skipped, the latest zeros are padding only if no more sound follows them. So
// `quietest` never starts before the sound, but may end after it. If it still does when the samples
// run out, the noise floor is `fallback`, the quietest stretch that lies within the sound.
pub type Meter {
  pub readonly skips_padding: Bool,
  totals: Totals,
  recent: Ring,
  sound: SoundBounds,  // This only hears the samples if padding is skipped.
  quietest: Stretch? = none,
  fallback: Stretch? = none,
  pub readonly heard: ProofOnly<List<Sample>> = proof_only([]),
}
  claim @totals.heard == @heard and @recent.heard == @heard
  claim if @skips_padding { @sound.heard == @heard }
  claim if @quietest is some(stretch) { counts_zeros(stretch, @heard, @recent.window) }
  claim if @fallback is some(stretch) { counts_zeros(stretch, @heard, @recent.window) }
  claim (@quietest is none)
    == (@heard.size - noise_start(@heard, @skips_padding) < @recent.window
      or (@skips_padding and not @sound.has_begun()))
  claim if @quietest is some(stretch) {
    from = noise_start(@heard, @skips_padding)
    is_quietest_in(from, @heard.size, stretch.start, stretch.energy, @heard, @recent.window)
  }
  claim if @quietest is none { @fallback is none }
  claim if @skips_padding
      and @quietest is some(stretch)
      and stretch.start + @recent.window > @sound.end {
        match @fallback {
          none => noise_length(@heard, true) < @recent.window
          some(other) => is_quietest(other.start, other.energy, @heard, @recent.window, true)
        }
      }

pub fn Meter.new(window: Window, skips_padding: Bool) -> Meter {
  claim result.window() == window and result.skips_padding == skips_padding and result.heard == []

  Meter { skips_padding, totals: Totals(), recent: Ring(window), sound: SoundBounds() }
}

pub fn Meter.window(self) -> Window { @recent.window }

// Whether the samples so far, including any padding, fill a window.
pub fn Meter.fills_window(self) -> Bool { @recent.is_full() }

pub inline fn Meter.add(edit self, sample: Sample) {
  claim @heard == old @heard + [sample] and @window() == old @window()
  claim @skips_padding == old @skips_padding

  window = @recent.window
  proof padding_after(@heard, sample)
  proof zero_changes_nothing(@heard, @quietest, window)
  proof zero_changes_nothing(@heard, @fallback, window)

  @heard = proof_only(@heard + [sample])
  @totals.add(sample)
  if @skips_padding { @sound.add(sample, @totals.count) }
  @recent.add(sample)

  // The rest asks whether the stretch that ends with this sample is the quietest so far.
  if @totals.count < window { return }
  prove @recent.heard[@heard.size - window..] == @heard[@heard.size - window..@heard.size]
  prove if @quietest is some(stretch) {
    from = noise_start(@heard, @skips_padding)
    is_quietest_in(from, @heard.size - 1, stretch.start, stretch.energy, @heard, window)
  }

  // Of equally quiet stretches, the first is kept.
  if @quietest is some(stretch) and stretch.energy <= @recent.energy { return }

  start = @totals.count - window
  if @skips_padding {
    if start < @sound.start { return }

    // The new stretch may turn out to end in padding, and this is the last chance to save the one
    // that it replaces. If that ends after the sound too, `fallback` already has the right one.
    if @quietest is some(stretch) and stretch.start + window <= @sound.end { @fallback = stretch }
  }

  @quietest = Stretch { start, energy: @recent.energy, zeros: @recent.zeros }
}

// Returns none if the samples so far, less any padding that's skipped, don't fill a window.
pub fn Meter.measurement(self) -> Measurement? {
  claim (result is none) == (noise_length(@heard, @skips_padding) < @window())
  claim if result is some(measurement) { measures(measurement, @heard, @window(), @skips_padding) }

  if not @fills_window() { return none }
  Measurement {
    count: @totals.count,
    energy: @totals.energy,
    peak: @totals.peak,
    quietest: if @skips_padding { try @quietest_between_padding() } else { try @quietest },
    padding: if @skips_padding { @sound.padding(@totals.count) } else { Padding {} },
  }
}

fn Meter.quietest_between_padding(self) -> Stretch? {
  // Pure silence has no padding, so its first stretch counts.
  if not @sound.has_begun() { return Stretch { start: 0, energy: 0, zeros: @window() } }

  quietest = try @quietest
  if quietest.start + @window() <= @sound.end { quietest } else { @fallback }
}
