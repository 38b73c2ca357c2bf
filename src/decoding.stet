// Decodes the bytes of some sound, and gives each channel's samples to its meter.

import ./meter { Meter }
import ./pcm { Depth, Encoding }

// Says that each meter has heard just its own channel of `bytes`.
pub spec fn have_heard(meters: [Meter], bytes: [u8], encoding: Encoding) -> Bool {
  every channel, sound in meters { pcm.encodes(bytes, encoding, channel, sound.heard) }
}

// Gives each channel's samples to its meter.
pub fn add_blocks(edit meters: List<Meter>, bytes: [u8], encoding: Encoding) {
  require meters.size == encoding.channels, bytes.size % encoding.block_size() == 0
  claim meters.size == old meters.size and every channel, sound in meters {
    sound.window == (old meters)[channel].window
      and sound.skips_padding == (old meters)[channel].skips_padding
      and (old meters)[channel].heard.is_prefix_of(sound.heard)
      and pcm.encodes(bytes, encoding, channel, sound.heard[(old meters)[channel].heard.size..])
  }

  for channel in 0..meters.size { add_samples(edit meters[channel], bytes, encoding, channel) }
}

// Adds one channel's sample from each block in `bytes`.
fn add_samples(edit sound: Meter, bytes: [u8], encoding: Encoding, channel: Int) {
  require 0 <= channel < encoding.channels, bytes.size % encoding.block_size() == 0
  claim sound.window == old sound.window and sound.skips_padding == old sound.skips_padding
  claim (old sound.heard).is_prefix_of(sound.heard)
  claim pcm.encodes(bytes, encoding, channel, sound.heard[old sound.count..])

  // Each arm gets its own copy of the loop. A single loop that chose at each sample was slower.
  match encoding.depth {
    :bits_8 if encoding.is_unsigned => add_each(edit sound, bytes, encoding, channel, :bits_8, true)
    :bits_8 => add_each(edit sound, bytes, encoding, channel, :bits_8, false)
    :bits_16 => add_each(edit sound, bytes, encoding, channel, :bits_16, false)
    :bits_24 => add_each(edit sound, bytes, encoding, channel, :bits_24, false)
    :bits_32 => add_each(edit sound, bytes, encoding, channel, :bits_32, false)
  }
}

inline fn add_each(
  edit sound: Meter,
  bytes: [u8],
  encoding: Encoding,
  channel: Int,
  depth: Depth,
  is_unsigned: Bool,
) {
  require 0 <= channel < encoding.channels, bytes.size % encoding.block_size() == 0
  proved require depth == encoding.depth and is_unsigned == encoding.is_unsigned
  claim sound.window == old sound.window and sound.skips_padding == old sound.skips_padding
  claim (old sound.heard).is_prefix_of(sound.heard)
  claim pcm.encodes(bytes, encoding, channel, sound.heard[old sound.count..])

  block_size = encoding.block_size()
  var at = channel * depth.bytes
  while at <= bytes.size - depth.bytes {
    invariant at == (sound.count - old sound.count) * block_size + channel * depth.bytes
    invariant (sound.count - old sound.count) * block_size <= bytes.size
    invariant every i in 0..sound.count - old sound.count {
      sound.heard[old sound.count + i] == pcm.sample_in(bytes, encoding, channel, i * block_size)
    }

    sound.add(if is_unsigned { pcm.from_unsigned(bytes[at]) } else { depth.sample_at(bytes, at) })
    at += block_size
  }
}
