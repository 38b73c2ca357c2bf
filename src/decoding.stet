// Decodes the bytes of some sound, and gives each channel's samples to its meter.

import ./meter { Meter }
import ./pcm { Depth, Encoding }

// Says that each meter has heard just its own channel of `bytes`.
pub spec fn have_heard(meters: [Meter], bytes: [u8], encoding: Encoding) -> Bool {
  every channel, meter in meters { pcm.encodes(bytes, encoding, channel, meter.heard) }
}

// Says that each meter has heard what it had `earlier`, and then its own channel of `bytes`.
pub spec fn have_also_heard(
  earlier: [Meter],
  meters: [Meter],
  bytes: [u8],
  encoding: Encoding,
) -> Bool {
  meters.size == earlier.size and every channel, meter in meters {
    earlier[channel].heard.is_prefix_of(meter.heard)
      and pcm.encodes(bytes, encoding, channel, meter.heard[earlier[channel].heard.size..])
  }
}

// Gives each channel's samples to its meter.
pub fn add_blocks(edit meters: List<Meter>, bytes: [u8], encoding: Encoding) {
  require meters.size == encoding.channels, bytes.size % encoding.block_size() == 0
  claim meters.size == old meters.size and every channel, meter in meters {
    meter.window() == (old meters)[channel].window()
      and meter.skips_padding == (old meters)[channel].skips_padding
  }

  claim have_also_heard(old meters, meters, bytes, encoding)

  for channel in 0..meters.size { add_samples(edit meters[channel], bytes, encoding, channel) }
}

// Adds one channel's sample from each block in `bytes`.
fn add_samples(edit meter: Meter, bytes: [u8], encoding: Encoding, channel: Int) {
  require 0 <= channel < encoding.channels, bytes.size % encoding.block_size() == 0
  claim meter.window() == old meter.window() and meter.skips_padding == old meter.skips_padding
  claim (old meter.heard).is_prefix_of(meter.heard)
  claim pcm.encodes(bytes, encoding, channel, meter.heard[old meter.heard.size..])

  // Each arm gets its own copy of the loop. A single loop that chose at each sample was slower.
  match encoding.depth {
    :bits_8 if encoding.is_unsigned => add_each(edit meter, bytes, encoding, channel, :bits_8, true)
    :bits_8 => add_each(edit meter, bytes, encoding, channel, :bits_8, false)
    :bits_16 => add_each(edit meter, bytes, encoding, channel, :bits_16, false)
    :bits_24 => add_each(edit meter, bytes, encoding, channel, :bits_24, false)
    :bits_32 => add_each(edit meter, bytes, encoding, channel, :bits_32, false)
  }
}

inline fn add_each(
  edit meter: Meter,
  bytes: [u8],
  encoding: Encoding,
  channel: Int,
  depth: Depth,
  is_unsigned: Bool,
) {
  require 0 <= channel < encoding.channels, bytes.size % encoding.block_size() == 0
  proved require depth == encoding.depth and is_unsigned == encoding.is_unsigned
  claim meter.window() == old meter.window() and meter.skips_padding == old meter.skips_padding
  claim (old meter.heard).is_prefix_of(meter.heard)
  claim pcm.encodes(bytes, encoding, channel, meter.heard[old meter.heard.size..])

  block_size = encoding.block_size()
  var at = channel * depth.bytes
  while at <= bytes.size - depth.bytes {
    invariant at == (meter.heard.size - old meter.heard.size) * block_size + channel * depth.bytes
    invariant (meter.heard.size - old meter.heard.size) * block_size <= bytes.size

    // The meter has heard this channel's sample from each block so far.
    invariant every i in 0..meter.heard.size - old meter.heard.size {
      meter.heard[old meter.heard.size + i]
        == pcm.sample_in(bytes, encoding, channel, i * block_size)
    }

    meter.add(if is_unsigned { pcm.from_unsigned(bytes[at]) } else { depth.sample_at(bytes, at) })
    at += block_size
  }
}
