// The measurements of one channel of sound.

import ./decibels { Level, Ratio }
import ./meter { Measurement, Meter, is_quietest }
import ./padding { Padding, is_skipped, noise_length }
import ./pcm { Depth, Sample }
import ./ring { zeros_in }
import ./timing { SampleRate }
import ./totals { energy_of, is_peak }

pub data Channel {
  rms: Level,
  peak: Level,
  noise: Level,
  rate: SampleRate,
  sample_count: Int,
  padding: Padding,
  quietest_start: Int,    // The first sample of the stretch that `noise` is the level of.
  is_mostly_zeros: Bool,  // Whether more than half of that stretch's samples are zero, but not all.
  samples: ProofOnly<List<Sample>>,
} where sample_count >= 0 and quietest_start >= 0

// A file's channels, with the left first.
pub type Channels = List<Channel> where 1 <= it.size <= 2

// Says that `level` is the RMS of `count` samples whose squares add up to `energy`.
pub spec fn is_rms(level: Level, energy: Int, count: Int, depth: Depth) -> Bool {
  level.ratio.energy == energy and level.ratio.full_scale == count * depth.largest * depth.largest
}

spec fn are_mostly_zeros(samples: [Sample]) -> Bool {
  2 * zeros_in(samples) > samples.size and any sample in samples { sample != 0 }
}

// Says that the channel's levels are those of its samples.
pub spec fn is_measured(channel: Channel, depth: Depth, window: Int, skips_padding: Bool) -> Bool {
  samples = channel.samples
  channel.sample_count == samples.size
    and is_skipped(channel.padding, samples, skips_padding)
    and is_rms(channel.rms, energy_of(samples), samples.size, depth)
    and (any peak: Int {
      peak >= 0 and is_peak(peak, samples) and is_rms(channel.peak, peak * peak, 1, depth)
    })
    and is_rms(channel.noise, channel.noise.ratio.energy, window, depth)
    and is_quietest(
      channel.quietest_start, channel.noise.ratio.energy, samples, window, skips_padding,
    )
    and channel.is_mostly_zeros
      == are_mostly_zeros(samples[channel.quietest_start..channel.quietest_start + window])
}

// Returns none if the samples, less any padding that's skipped, don't fill a window.
pub fn Channel.from_meter(meter: Meter, depth: Depth, rate: SampleRate) -> Channel? {
  claim (result is none) == (noise_length(meter.heard, meter.skips_padding) < meter.window())
  claim if result is some(channel) {
    channel.samples == meter.heard
      and channel.rate == rate
      and is_measured(channel, depth, meter.window(), meter.skips_padding)
  }

  Measurement { count, energy, peak, quietest, padding } = try meter.measurement()
  Channel {
    rms: rms_level(energy, count, depth),
    peak: rms_level(i128(peak) * peak, 1, depth),
    noise: rms_level(quietest.energy, meter.window(), depth),
    rate,
    sample_count: count,
    padding,
    quietest_start: quietest.start,
    is_mostly_zeros: meter.window() / 2 < quietest.zeros < meter.window(),
    samples: meter.heard,
  }
}

fn rms_level(energy: i128, count: Int, depth: Depth) -> Level {
  require energy >= 0, count >= 1
  claim is_rms(result, energy, count, depth)

  Level(Ratio { energy, full_scale: i128(count) * depth.largest * depth.largest })
}
