// Lemmas for `Meter`, on what one more sample does to the padding.

part of meter

// How the padding changes with one more sample.
proof fn padding_after(samples: [Sample], next: Sample) {
  claim if any sample in samples { sample != 0 } {
    noise_start(samples + [next], true) == noise_start(samples, true)
      and if next == 0 {
        noise_end(samples + [next], true) == noise_end(samples, true)
      }
  } else if next != 0 {
    noise_start(samples + [next], true) == samples.size
  }

  claim if next != 0 { noise_end(samples + [next], true) == samples.size + 1 }
}

// One more zero after some sound is padding, so the quietest stretch stays the same.
proof fn zero_changes_nothing(samples: [Sample], quietest: Stretch?, window: Window) {
  claim if quietest is some(stretch) and any sample in samples { sample != 0 } {
    if is_quietest(stretch.start, stretch.energy, samples, window, true) {
      is_quietest(stretch.start, stretch.energy, samples + [0], window, true)
    }
  }

  padding_after(samples, 0)
}
