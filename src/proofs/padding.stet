// A lemma for `SoundBounds`, which `Meter` uses too.

part of padding

// How the padding changes with one more sample.
pub proof fn padding_after(samples: [Sample], next: Sample) {
  claim if any sample in samples { sample != 0 } {
    noise_start(samples + [next], true) == noise_start(samples, true)
      and if next == 0 {
        noise_end(samples + [next], true) == noise_end(samples, true)
      }
  } else if next != 0 {
    noise_start(samples + [next], true) == samples.size
  }

  claim if next != 0 { noise_end(samples + [next], true) == samples.size + 1 }
}
