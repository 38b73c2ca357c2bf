// Reads sound whose rate and encoding are known, and measures each of its channels.

part proofs/measuring

import io
import ./channel { Channel, Channels, is_measured }
import ./decoding { add_blocks, have_also_heard, have_heard }
import ./meter { Meter }
import ./padding { noise_length }
import ./pcm { Depth, Encoding, Sample }
import ./refusals { Unusable }
import ./timing { SampleRate, Window }

// What the command line says about how to measure a file.
pub data Settings {
  rate: SampleRate?,
  depth: Depth?,
  window: Duration,
  skips_padding: Bool = false,
}

// Says that the channel was measured at this rate, over the fewest samples that fill the window.
spec fn is_measured_at(
  measured: Channel,
  depth: Depth,
  rate: SampleRate,
  settings: Settings,
) -> Bool {
  measured.rate == rate and any window: Window {
    timing.is_window_of(window, settings.window, rate)
      and is_measured(measured, depth, window, settings.skips_padding)
  }
}

// Says that each channel's levels are those of the samples that were read, even if the file
// changed.
pub spec fn are_measured(channels: [Channel], settings: Settings) -> Bool {
  every measured in channels {
    any depth: Depth { is_measured_at(measured, depth, measured.rate, settings) }
  }
}

// Says that these are the measurements of each channel of the sound in `bytes`, in order.
pub spec fn are_channels_in(
  channels: [Channel],
  bytes: [u8],
  encoding: Encoding,
  rate: SampleRate,
  settings: Settings,
) -> Bool {
  channels.size == encoding.channels and every channel, measured in channels {
    is_measured_at(measured, encoding.depth, rate, settings)
      and pcm.encodes(bytes, encoding, channel, measured.samples)
  }
}

// Why the sound in `bytes` can't be measured, or none if it can.
pub spec fn problem_with_sound(
  bytes: [u8],
  encoding: Encoding,
  rate: SampleRate,
  settings: Settings,
) -> Unusable? {
  block_size = encoding.block_size()
  if not timing.is_valid_window(settings.window, rate) { return :too_short }
  if bytes.size % block_size != 0 { return :partial_sample }
  if is_shorter(bytes.size / block_size, rate, settings.window) { return :too_short }
  if settings.skips_padding and is_too_padded(bytes, encoding, rate, settings.window) {
    return :too_padded
  }

  none
}

// Says that this many samples last for less than `length`.
spec fn is_shorter(count: Int, rate: SampleRate, length: Duration) -> Bool {
  count * 1_000_000 < length.micros() * rate
}

// Says that what lies between some channel's padding lasts for less than `length`.
spec fn is_too_padded(bytes: [u8], encoding: Encoding, rate: SampleRate, length: Duration) -> Bool {
  any channel in 0..encoding.channels {
    any samples: List<Sample> {
      pcm.encodes(bytes, encoding, channel, samples)
        and is_shorter(noise_length(samples, true), rate, length)
    }
  }
}

// Measures each channel of the rest of the input.
pub fn measure(
  edit input: io.Reader,
  encoding: Encoding,
  rate: SampleRate,
  settings: Settings,
) -> Channels {
  claim every contents: List<u8> {
    end = min(contents.size, old input.end)
    if io.holds(old input.name, contents) and old input.position() <= end and not (fails io.Error) {
      match problem_with_sound(contents[old input.position()..end], encoding, rate, settings) {
        none => succeeds
          and are_channels_in(result, contents[old input.position()..end], encoding, rate, settings)
        some(problem) => fails Unusable(problem)
      }
    }
  }

  claim (fails io.Error) == (io.Reader.fill failed _)
  claim if succeeds { are_measured(result, settings) }

  spec start = input.position()
  window = timing.window_of(settings.window, rate) else fail Unusable.too_short
  var meters = List.filled_by(encoding.channels, _ => Meter(window, settings.skips_padding))
  while input.fill(encoding.block_size()) >= encoding.block_size() {
    invariant input.name == old input.name and input.end == old input.end
    invariant are_set_up(meters, encoding, window, settings)
    invariant have_kept_up(meters, input, start, encoding)

    used = input.buffered().size - input.buffered().size % encoding.block_size()
    spec earlier = meters
    add_blocks(edit meters, input.buffered()[..used], encoding)
    proof heard_in_parts(earlier, meters, start, input.position(), used, encoding)
    input.skip(used)
  }

  if not input.buffered().is_empty() { fail Unusable.partial_sample }
  channels_from_meters(meters, encoding, rate, settings)
}

fn channels_from_meters(
  meters: [Meter],
  encoding: Encoding,
  rate: SampleRate,
  settings: Settings,
) -> Channels {
  require meters.size == encoding.channels
  proved require timing.is_valid_window(settings.window, rate)
  proved require every meter in meters {
    timing.is_window_of(meter.window(), settings.window, rate)
      and meter.skips_padding == settings.skips_padding
  }

  claim if succeeds { are_measured(result, settings) }
  claim every bytes: List<u8> {
    if have_heard(meters, bytes, encoding) {
      match problem_with_sound(bytes, encoding, rate, settings) {
        none => succeeds and are_channels_in(result, bytes, encoding, rate, settings)
        some(problem) => fails Unusable(problem)
      }
    }
  }

  // A channel's meter heard the only samples that the channel can have.
  prove every bytes: List<u8> {
    every samples: List<Sample> {
      every channel, meter in meters {
        if have_heard(meters, bytes, encoding) and pcm.encodes(bytes, encoding, channel, samples) {
          samples == meter.heard
        }
      }
    }
  }

  if meters.any(meter => not meter.fills_window()) { fail Unusable.too_short }
  meters.map(meter => Channel.from_meter(meter, encoding.depth, rate) else fail Unusable.too_padded)
}
