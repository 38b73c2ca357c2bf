// Makes WAV files for the tests, whether good or bad.

import ./sounds { encode }

pub fn chunk(name: Str, body: [u8]) -> List<u8> {
  concat([name, u32(body.size).le_bytes(), body, List.filled(body.size % 2, u8(0x7f))])
}

pub fn riff(chunks: [u8]) -> List<u8> {
  concat(["RIFF", u32(4 + chunks.size).le_bytes(), "WAVE", chunks])
}

// What a fmt chunk says. The block size is the right one, unless it's given.
pub data Header {
  format: Int = 1,
  channels: Int = 1,
  rate: Int = 8,
  bits: Int = 16,
  block_size: Int? = none,
  is_extensible: Bool = false,
}

// The bytes per second, the valid bits and the channel mask are nonsense, since they're ignored.
pub fn Header.fields(self) -> List<u8> {
  var fields = List<u8>()
  fields.put_le16(if @is_extensible { 65_534 } else { u16(@format) })
  fields.put_le16(u16(@channels))
  fields.put_le32(u32(@rate))
  fields.put_le32(77)
  fields.put_le16(u16(@block_size else (@channels * @bits / 8)))
  fields.put_le16(u16(@bits))
  if @is_extensible {
    fields.put_le16(22)
    fields.put_le16(5)
    fields.put_le32(0xff)
    fields.put_le32(u32(@format))
    fields.put_le16(0)
    fields.put_le16(0x10)
    fields.put_be64(0x8000_00aa_0038_9b71)
  }

  fields
}

pub fn Header.chunk(self) -> List<u8> { chunk("fmt ", @fields()) }

// Returns the body of a data chunk with these channels. At 8 bits, a WAV's zero is 128.
pub fn Header.sound(self, channels: [List<Int>]) -> List<u8> {
  zero = if @bits == 8 { 128 } else { 0 }
  var samples = List<Int>()
  for i in 0..channels[0].size {
    for channel in channels { samples.push(zero + channel[i]) }
  }

  encode(samples, @bits)
}

pub fn Header.file(self, sound: [u8]) -> List<u8> { riff(@chunk() + chunk("data", sound)) }
