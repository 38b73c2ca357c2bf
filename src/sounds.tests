// Makes samples for the tests, and turns them into bytes.

// Returns each sample as a little-endian number of this many bits.
pub fn encode(samples: [Int], bits: Int = 16) -> List<u8> {
  samples.flat_map(sample => copy u32.wrap(sample).le_bytes()[..bits / 8])
}

// Returns runs of equal samples, from how many there are in each and their value.
pub fn runs(counts_and_values: [(Int, Int)]) -> List<Int> {
  counts_and_values.flat_map(((count, value)) => List.filled(count, value))
}

// Four seconds at 10 Hz: speech, one peak, and half a second of room noise at 1.3 s.
pub fn narration(speech: Int, peak: Int, noise: Int) -> List<Int> {
  sizes = runs([(3, speech), (1, peak), (9, speech), (5, noise), (22, speech)])
  List.filled_by(sizes.size, i => if i % 2 == 0 { sizes[i] } else { -sizes[i] })
}

// Two seconds at 8 Hz, with half a second of room noise from the sample `pause_at`.
pub fn spoken(speech: Int, noise: Int, pause_at: Int) -> List<Int> {
  runs([(pause_at, speech), (4, noise), (12 - pause_at, speech)])
}

// A second and a half at 8 Hz, with half a second of room noise in the middle.
pub fn phrase(noise: Int = 12) -> List<Int> { runs([(4, 4096), (4, noise), (4, 4096)]) }
