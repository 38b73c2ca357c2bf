// Finds the zeros at a channel's start and end, which --skip-padding leaves out of the noise floor.

import ./pcm { Sample }

// The number of samples that were skipped at each end.
pub data Padding { at_start: Int = 0, at_end: Int = 0 } where at_start >= 0 and at_end >= 0

// Noise is measured over the samples from `noise_start` up to `noise_end`. *Padding* is the zeros
// before the first sample that isn't zero and after the last, so pure silence has none.
pub spec fn noise_start(samples: [Sample], skips_padding: Bool) -> Int {
  if skips_padding and samples.find_where(sample => sample != 0) is some(first) { first } else { 0 }
}

pub spec fn noise_end(samples: [Sample], skips_padding: Bool) -> Int {
  if skips_padding and samples.find_last_where(sample => sample != 0) is some(last) {
    last + 1
  } else {
    samples.size
  }
}

// The number of samples that noise is measured over.
pub spec fn noise_length(samples: [Sample], skips_padding: Bool) -> Int {
  noise_end(samples, skips_padding) - noise_start(samples, skips_padding)
}

// Says that `padding` is just the samples that noise isn't measured over.
pub spec fn is_skipped(padding: Padding, samples: [Sample], skips_padding: Bool) -> Bool {
  padding.at_start == noise_start(samples, skips_padding)
    and padding.at_end == samples.size - noise_end(samples, skips_padding)
}

// This defines padding again, sample by sample, to check `noise_start` and `noise_end`.
pub spec fn is_padding(samples: [Sample], at: Int) -> Bool {
  require 0 <= at < samples.size

  (any sample in samples { sample != 0 })
    and ((every i in 0..=at { samples[i] == 0 }) or every i in at..samples.size { samples[i] == 0 })
}

// The padding that's reported has no sound in it, and leaves no padding out.
pub proof fn padding_is_exact(padding: Padding, samples: [Sample]) {
  require is_skipped(padding, samples, true)
  claim every at in 0..samples.size {
    is_padding(samples, at) == (at < padding.at_start or at >= samples.size - padding.at_end)
  }
}

// Where the sound lies in the samples so far. Those before `start` are zeros, and so are those from
// `end` on. So until the sound has begun, `start` is past them all and `end` is 0.
pub type SoundBounds {
  pub readonly start: Int = 0,
  pub readonly end: Int = 0,
  pub readonly heard: ProofOnly<List<Sample>> = proof_only([]),
}
  claim (@end > 0) == any sample in @heard { sample != 0 }
  claim if @end > 0 {
    @start == noise_start(@heard, true) and @end == noise_end(@heard, true)
  } else {
    @start == @heard.size and @end == 0
  }

pub fn SoundBounds.new() -> SoundBounds { SoundBounds {} }

pub fn SoundBounds.has_begun(self) -> Bool { @end > 0 }

// `count` is the number of samples so far, including this one.
pub inline fn SoundBounds.add(edit self, sample: Sample, count: Int) {
  proved require count == @heard.size + 1
  claim @heard == old @heard + [sample]

  if sample != 0 { @end = count } else if not @has_begun() { @start = count }
  @heard = proof_only(@heard + [sample])
}

// Returns the padding around the sound, in `count` samples. Pure silence has none.
pub fn SoundBounds.padding(self, count: Int) -> Padding {
  if @has_begun() { Padding { at_start: @start, at_end: count - @end } } else { Padding {} }
}
