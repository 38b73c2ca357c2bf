import ./channel { Channel }
import ./chapter { Chapter }
import ./limits { Limits }
import ./meter { Meter }
import ./pcm { Sample }

pub const usual_limits = Limits { min_rms: -23, max_rms: -18, max_peak: -3, max_noise: -60 }

// Measures 16-bit samples, with a window of one sample.
pub fn channel_of(samples: [Sample]) -> Channel {
  var meter = Meter(1, skips_padding: false)
  for sample in samples { meter.add(sample) }
  Channel.from_meter(meter, :bits_16, 44_100) else panic("a test's channel has samples")
}

pub fn chapter_of(samples: [Sample]) -> Chapter {
  Chapter { name: "one", measured: channel_of(samples) }
}
