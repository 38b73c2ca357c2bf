// Samples that are stored as little-endian integers.

// A sample of any depth.
pub type Sample = i32

// `largest` is the largest possible sample, which is the reference for 0 dB.
pub table Depth | bytes: Int | largest: Int {
  bits_8        | 1          | 127
  bits_16       | 2          | 32_767
  bits_24       | 3          | 8_388_607
  bits_32       | 4          | 2_147_483_647
}

pub fn Depth.of_bits(bits: Int) -> Depth? {
  claim (result is not none) == (bits is 8 | 16 | 24 | 32)
  claim if result is some(depth) { 8 * depth.bytes == bits }

  match bits {
    8 => :bits_8
    16 => :bits_16
    24 => :bits_24
    32 => :bits_32
    else => none
  }
}

// The number that these bytes represent in two's complement.
pub spec fn signed(bytes: [u8]) -> Int {
  unsigned = little_endian(bytes)
  if 2 * unsigned < pow256(bytes.size) { unsigned } else { unsigned - pow256(bytes.size) }
}

// Returns the sample that starts at the byte `at`.
pub inline fn Depth.sample_at(self, bytes: [u8], at: Int) -> Sample {
  require 0 <= at <= bytes.size - @bytes
  claim result == signed(bytes[at..at + @bytes])

  unsigned = match self {
    :bits_8 => Int(bytes[at])
    :bits_16 => bytes[at] + 0x100 * Int(bytes[at + 1])
    :bits_24 => bytes[at] + 0x100 * Int(bytes[at + 1]) + 0x1_0000 * Int(bytes[at + 2])
    :bits_32 => bytes[at]
      + 0x100 * Int(bytes[at + 1])
      + 0x1_0000 * Int(bytes[at + 2])
      + 0x100_0000 * Int(bytes[at + 3])
  }

  Sample(if unsigned <= @largest { unsigned } else { unsigned - 2 * (@largest + 1) })
}

pub type ChannelCount = Int where 1 <= it <= 2

// Sound is a series of *blocks*, and a block has one sample for each channel, with the left first.
pub data Encoding { depth: Depth, channels: ChannelCount = 1, is_unsigned: Bool = false }
  where depth is :bits_8 or not is_unsigned

pub fn Encoding.block_size(self) -> Int { @channels * @depth.bytes }

// The sample that one channel has in the block that starts at the byte `at`.
pub spec fn sample_in(bytes: [u8], encoding: Encoding, channel: Int, at: Int) -> Int {
  require 0 <= channel < encoding.channels, 0 <= at <= bytes.size - encoding.block_size()

  start = at + channel * encoding.depth.bytes
  if encoding.is_unsigned { return bytes[start] - 128 }
  signed(bytes[start..start + encoding.depth.bytes])
}

// Says that `bytes` is whole blocks, in which this channel has exactly these samples.
pub spec fn encodes(bytes: [u8], encoding: Encoding, channel: Int, samples: [Sample]) -> Bool {
  0 <= channel < encoding.channels
    and bytes.size == samples.size * encoding.block_size()
    and every i in 0..samples.size {
      samples[i] == sample_in(bytes, encoding, channel, i * encoding.block_size())
    }
}

pub fn from_unsigned(byte: u8) -> Sample { Sample(byte) - 128 }

// If `bytes` is cut between two blocks, each part has its own share of the samples.
pub proof fn encodes_in_parts(
  bytes: [u8],
  cut: Int,
  encoding: Encoding,
  channel: Int,
  samples: [Sample],
  count: Int,
) {
  require 0 <= cut <= bytes.size, 0 <= count <= samples.size
  require encodes(bytes[..cut], encoding, channel, samples[..count])
  require encodes(bytes[cut..], encoding, channel, samples[count..])
  claim encodes(bytes, encoding, channel, samples)
}
