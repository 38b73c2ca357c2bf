// Running totals over all of a channel's samples, for its length, its RMS and its peak.

import ./pcm { Sample }

// The *energy* of some samples is the sum of their squares.
pub spec fn energy_of(samples: [Sample]) -> Int {
  claim result >= 0

  samples.sum(sample => Int(sample) * sample)
}

pub spec fn is_peak(peak: Int, samples: [Sample]) -> Bool {
  (every sample in samples { -peak <= sample <= peak })
    and (peak == 0 or any sample in samples { sample == peak or sample == -peak })
}

pub type Totals {
  pub readonly count: Int = 0,
  pub readonly energy: i128 = 0,
  pub readonly peak: Int = 0,
  pub readonly heard: ProofOnly<List<Sample>> = proof_only([]),
}
  claim @count == @heard.size and @energy == energy_of(@heard)
  claim @peak >= 0 and is_peak(@peak, @heard)

pub fn Totals.new() -> Totals { Totals {} }

pub inline fn Totals.add(edit self, sample: Sample) {
  claim @heard == old @heard + [sample]

  @heard = proof_only(@heard + [sample])
  @count += 1
  @energy += square(sample)
  @peak = max(@peak, Int(sample).abs())
}

pub fn square(sample: Sample) -> Int { Int(sample) * sample }
