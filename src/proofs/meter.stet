// A lemma for `Meter`, on what one more sample of padding does to the noise floor.

part of meter

// One more zero after some sound is padding, so the quietest stretch stays the same.
proof fn zero_changes_nothing(samples: [Sample], quietest: Stretch?, window: Window) {
  claim if quietest is some(stretch) and any sample in samples { sample != 0 } {
    if is_quietest(stretch.start, stretch.energy, samples, window, true) {
      is_quietest(stretch.start, stretch.energy, samples + [0], window, true)
    }
  }

  padding_after(samples, 0)
}
