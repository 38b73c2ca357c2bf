// Lemmas for `Meter`, which tells where the padding is from energies alone.

part of meter

proof fn only_zeros_lack_energy(samples: [Sample]) {
  claim (energy_of(samples) == 0) == every sample in samples { sample == 0 }

  if samples.size > 0 { only_zeros_lack_energy(samples[..samples.size - 1]) }
}

// There's no energy on one side of a cut just if that side is all padding.
proof fn padding_by_energy(samples: [Sample], cut: Int) {
  require 0 <= cut <= samples.size, any sample in samples { sample != 0 }
  claim energy_of(samples[..cut]) + energy_of(samples[cut..]) == energy_of(samples)
  claim (energy_of(samples[..cut]) == 0) == (cut <= noise_start(samples, true))
  claim (energy_of(samples[cut..]) == 0) == (cut >= noise_end(samples, true))

  only_zeros_lack_energy(samples[..cut])
  only_zeros_lack_energy(samples[cut..])
}

// How the padding changes with one more sample.
proof fn padding_after(samples: [Sample], next: Sample) {
  claim if any sample in samples { sample != 0 } {
    noise_start(samples + [next], true) == noise_start(samples, true)
      and if next == 0 {
        noise_end(samples + [next], true) == noise_end(samples, true)
      }
  } else if next != 0 {
    noise_start(samples + [next], true) == samples.size
  }

  claim if next != 0 { noise_end(samples + [next], true) == samples.size + 1 }
}
