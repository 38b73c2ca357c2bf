// Raw audio: one channel of signed, little-endian integers, with no header.

// A sample of any depth.
pub type Sample = i32

// `largest` is the largest possible sample, which is the reference for 0 dB.
pub table Depth | bytes: Int | largest: Int {
  bits_8        | 1          | 127
  bits_16       | 2          | 32_767
  bits_24       | 3          | 8_388_607
  bits_32       | 4          | 2_147_483_647
}

pub fn Depth.of_bits(bits: Int) -> Depth? {
  claim (result is not none) == (bits is 8 | 16 | 24 | 32)
  claim if result is some(depth) { 8 * depth.bytes == bits }

  match bits {
    8 => :bits_8
    16 => :bits_16
    24 => :bits_24
    32 => :bits_32
    else => none
  }
}

// The number that these bytes represent in two's complement.
pub spec fn signed(bytes: [u8]) -> Int {
  unsigned = little_endian(bytes)
  if 2 * unsigned < pow256(bytes.size) { unsigned } else { unsigned - pow256(bytes.size) }
}

// Says that `bytes` holds exactly these samples.
pub spec fn encodes(bytes: [u8], depth: Depth, samples: [Sample]) -> Bool {
  bytes.size == samples.size * depth.bytes and every i in 0..samples.size {
    samples[i] == signed(bytes[i * depth.bytes..i * depth.bytes + depth.bytes])
  }
}

// Returns the sample that starts at the byte `at`.
pub inline fn Depth.sample_at(self, bytes: [u8], at: Int) -> Sample {
  require 0 <= at <= bytes.size - @bytes
  claim result == signed(bytes[at..at + @bytes])

  unsigned = match self {
    :bits_8 => Int(bytes[at])
    :bits_16 => bytes[at] + 0x100 * Int(bytes[at + 1])
    :bits_24 => bytes[at] + 0x100 * Int(bytes[at + 1]) + 0x1_0000 * Int(bytes[at + 2])
    :bits_32 => bytes[at]
      + 0x100 * Int(bytes[at + 1])
      + 0x1_0000 * Int(bytes[at + 2])
      + 0x100_0000 * Int(bytes[at + 3])
  }

  Sample(if unsigned <= @largest { unsigned } else { unsigned - 2 * (@largest + 1) })
}
