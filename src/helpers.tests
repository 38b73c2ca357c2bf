import ./chapter { Chapter }
import ./limits { Limits }
import ./meter { Meter }
import ./pcm { Sample }

pub const usual_limits = Limits { min_rms: -23, max_rms: -18, max_peak: -3, max_noise: -60 }

// Measures 16-bit samples, with a window of one sample.
pub fn chapter_of(samples: [Sample]) -> Chapter {
  var meter = Meter(1, skips_padding: false)
  for sample in samples { meter.add(sample) }
  Chapter.from_meter(meter, :bits_16, 44_100) else panic("a test's chapter has samples")
}
