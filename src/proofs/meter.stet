// Lemmas for `Meter`, which tells where the padding is from energies alone.

part of meter

// There's no energy on one side of a cut just if that side is all padding.
proof fn padding_by_energy(samples: [Sample], cut: Int) {
  require 0 <= cut <= samples.size, any sample in samples { sample != 0 }
  claim energy_of(samples[..cut]) + energy_of(samples[cut..]) == energy_of(samples)
  claim (energy_of(samples[..cut]) == 0) == (cut <= noise_start(samples, true))
  claim (energy_of(samples[cut..]) == 0) == (cut >= noise_end(samples, true))
}

// A stretch ends before the padding just if there's energy in its last sample or later.
proof fn end_by_energy(samples: [Sample], quietest: Stretch?, window: Window) {
  require if quietest is some(stretch) { stretch.start + window <= samples.size }
  claim if quietest is some(stretch) and any sample in samples { sample != 0 } {
    (energy_of(samples) > energy_of(samples[..stretch.start + window - 1]))
      == (stretch.start + window <= noise_end(samples, true))
  }
}

// How the padding changes with one more sample.
proof fn padding_after(samples: [Sample], next: Sample) {
  claim if any sample in samples { sample != 0 } {
    noise_start(samples + [next], true) == noise_start(samples, true)
      and if next == 0 {
        noise_end(samples + [next], true) == noise_end(samples, true)
      }
  } else if next != 0 {
    noise_start(samples + [next], true) == samples.size
  }

  claim if next != 0 { noise_end(samples + [next], true) == samples.size + 1 }
}

// One more zero after some sound is padding, so the quietest stretch stays the same.
proof fn zero_changes_nothing(samples: [Sample], quietest: Stretch?, window: Window) {
  claim if quietest is some(stretch) and any sample in samples { sample != 0 } {
    if is_quietest(stretch.start, stretch.energy, samples, window, true) {
      is_quietest(stretch.start, stretch.energy, samples + [0], window, true)
    }
  }

  padding_after(samples, 0)
}
