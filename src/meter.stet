// Measures samples in one pass, and keeps only the latest window of them in memory.

import ./pcm { Sample }

// The number of samples in the stretch that the noise floor is measured over.
pub type Window = Int where it >= 1

// The *energy* of some samples is the sum of their squares.
pub spec fn energy_of(samples: [Sample]) -> Int {
  claim result >= 0

  samples.sum(sample => Int(sample) * sample)
}

pub data Stretch { start: Int, energy: i128 } where start >= 0 and energy >= 0

// `peak` is the largest distance of a sample from zero.
pub data Measurement { count: Int, energy: i128, peak: Int, quietest: Stretch }
  where count >= 1 and energy >= 0 and peak >= 0

pub spec fn is_peak(peak: Int, samples: [Sample]) -> Bool {
  (every sample in samples { -peak <= sample <= peak })
    and (peak == 0 or any sample in samples { sample == peak or sample == -peak })
}

// Says that the stretch at `start` has this energy, and that none of its length has less.
pub spec fn is_quietest(start: Int, energy: Int, samples: [Sample], window: Int) -> Bool {
  window >= 1
    and 0 <= start <= samples.size - window
    and energy == energy_of(samples[start..start + window])
    and every other in 0..=samples.size - window {
      energy <= energy_of(samples[other..other + window])
    }
}

pub spec fn measures(measurement: Measurement, samples: [Sample], window: Int) -> Bool {
  measurement.count == samples.size
    and measurement.energy == energy_of(samples)
    and is_peak(measurement.peak, samples)
    and is_quietest(measurement.quietest.start, measurement.quietest.energy, samples, window)
}

pub type Meter {
  pub readonly window: Window,
  pub readonly count: Int = 0,
  energy: i128 = 0,
  peak: Int = 0,
  recent: Deque<Sample> = Deque(),
  recent_energy: i128 = 0,
  quietest: Stretch? = none,
  pub readonly heard: ProofOnly<List<Sample>> = proof_only([]),
}
  claim @count == @heard.size and @energy == energy_of(@heard)
  claim @peak >= 0 and is_peak(@peak, @heard)
  claim @recent.size == min(@count, @window)
  claim every i in 0..@recent.size { @recent[i] == @heard[@count - @recent.size + i] }
  claim @recent_energy == energy_of(@heard[@count - @recent.size..])
  claim (@quietest is none) == (@count < @window)
  claim if @quietest is some(stretch) {
    is_quietest(stretch.start, stretch.energy, @heard, @window)
  }

pub fn Meter.new(window: Window) -> Meter {
  claim result.window == window and result.heard == []

  Meter { window }
}

pub inline fn Meter.add(edit self, sample: Sample) {
  claim @heard == old @heard + [sample] and @window == old @window

  @heard = proof_only(@heard + [sample])
  @count += 1
  @energy += square(sample)
  @peak = max(@peak, Int(sample).abs())

  if @recent.size == @window {
    oldest = @recent.pop_front() else panic("a window has at least one sample")
    @recent_energy -= square(oldest)
  }

  @recent.push_back(sample)
  @recent_energy += square(sample)
  if @count < @window { return }

  // Of equally quiet stretches, the first is kept.
  if @quietest is some(stretch) and stretch.energy <= @recent_energy { return }
  @quietest = Stretch { start: @count - @window, energy: @recent_energy }
}

// Returns none if the samples so far don't fill a window.
pub fn Meter.measurement(self) -> Measurement? {
  claim (result is none) == (@heard.size < @window)
  claim if result is some(measurement) { measures(measurement, @heard, @window) }

  Measurement { count: @count, energy: @energy, peak: @peak, quietest: try @quietest }
}

fn square(sample: Sample) -> Int { Int(sample) * sample }
