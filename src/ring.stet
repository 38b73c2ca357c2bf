// The latest window of a channel's samples, which is all that's kept of them.

import ./pcm { Sample }
import ./timing { Window }
import ./totals { energy_of, square }

pub spec fn zeros_in(samples: [Sample]) -> Int { samples.count(sample => sample == 0) }

// Once it's full, each new sample takes the place of the oldest. `energy` and `zeros` are those of
// the samples that it holds.
pub type Ring {
  pub readonly window: Window,
  samples: List<Sample> = [],
  oldest_at: Int = 0,
  pub readonly energy: i128 = 0,
  pub readonly zeros: Int = 0,
  pub readonly heard: ProofOnly<List<Sample>> = proof_only([]),
}
  claim @samples.size == min(@heard.size, @window)
  claim 0 <= @oldest_at < @window and @oldest_at <= @heard.size - @samples.size
  claim every i, sample in @samples {
    sample == @heard[@heard.size - @oldest_at + i - if i < @oldest_at { 0 } else { @samples.size }]
  }
  claim @energy == energy_of(@heard[@heard.size - @samples.size..])
  claim @zeros == zeros_in(@heard[@heard.size - @samples.size..])

pub fn Ring.new(window: Window) -> Ring { Ring { window } }

pub fn Ring.is_full(self) -> Bool { @samples.size == @window }

pub inline fn Ring.add(edit self, sample: Sample) {
  claim @heard == old @heard + [sample] and @window == old @window

  if @is_full() {
    oldest = replace(edit @samples[@oldest_at], sample)
    @oldest_at = if @oldest_at + 1 == @window { 0 } else { @oldest_at + 1 }
    change = square(sample) - square(oldest)  // One sum in 128 bits is quicker than two.
    @energy += change
    @zeros -= Int(oldest == 0)
  } else {
    @samples.push(sample)
    @energy += square(sample)
  }

  @zeros += Int(sample == 0)  // An `if` here takes three times as long on dither.
  @heard = proof_only(@heard + [sample])
}
