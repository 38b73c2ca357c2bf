// Finds the sound in a WAV file, and how it's stored.
//
// After 12 bytes, a WAV is a series of *chunks*. Each has a 4-byte name, the size of its body, the
// body, and a pad byte if that size is odd.

import io
import ./pcm { ChannelCount, Depth, Encoding }
import ./timing { SampleRate }

// The sound is the `size` bytes from `start`.
pub data Layout { rate: SampleRate, encoding: Encoding, start: Size, size: Size }

pub table Fault  | word: LogLine | detail: LogLine {
  not_riff       | "unsupported" | "it's RF64, BW64 or RIFX, and only RIFF is read"
  wrong_length   | "incomplete"  | "its length isn't what its header says"
  broken_chunk   | "incomplete"  | "its chunks don't fill it exactly"
  wrong_chunks   | "damaged"     | "it needs just one fmt chunk and, later, just one data chunk"
  short_format   | "damaged"     | "its fmt chunk is too short"
  not_integers   | "unsupported" | "its samples aren't plain integers (PCM)"
  other_depth    | "unsupported" | "its samples aren't of 8, 16, 24 or 32 bits"
  other_channels | "unsupported" | "it's neither mono nor stereo"
  zero_rate      | "damaged"     | "its sample rate is zero"
  wrong_block    | "damaged"     | "its block size isn't one sample for each channel"
  partial_block  | "damaged"     | "its sound ends partway through a block"
}

const riff_header_size = 12
const chunk_header_size = 8

// A format, and the number of bytes that it needs in the fmt chunk.
const plain_format = 1
const plain_size = 16
const extensible_format = 65_534
const extensible_size = 40

const pcm_subformat: [u8] = [1, 0, 0, 0, 0, 0, 0x10, 0, 0x80, 0, 0, 0xaa, 0, 0x38, 0x9b, 0x71]

// A fmt or a data chunk, whose body is the `size` bytes from `start`.
data Chunk { is_data: Bool, start: Size, size: Size }

// Checks the whole structure of a file that has WAV's signature, without reading its sound.
pub fn read_layout(file: io.File) -> Layout {
  length = file.size()
  header = file.read_exact(0, riff_header_size) else fail Fault.wrong_length
  if not header.starts_with("RIFF") { fail Fault.not_riff }
  if number_at(header, 4, 4) != length - 8 { fail Fault.wrong_length }

  [format, sound] = find_chunks(file, length) else fail Fault.wrong_chunks
  if format.is_data or not sound.is_data { fail Fault.wrong_chunks }

  fields =
    file.read_exact(format.start, min(format.size, extensible_size)) else fail Fault.broken_chunk
  parse_format(fields, sound)
}

// Returns the fmt and data chunks in order. Three are already too many, so it keeps no more.
fn find_chunks(file: io.File, length: Size) -> List<Chunk> {
  var found = List<Chunk>(), input = file.reader(at: riff_header_size)
  while input.position() < length {
    if input.fill(chunk_header_size) < chunk_header_size { fail Fault.broken_chunk }
    start = input.position() + chunk_header_size
    size = number_at(input.buffered(), 4, 4)
    if size > length - start { fail Fault.broken_chunk }

    is_data = input.buffered().starts_with("data")
    if (is_data or input.buffered().starts_with("fmt ")) and found.size < 3 {
      found.push(Chunk { is_data, start, size })
    }

    // The last chunk may lack its pad byte.
    next = min(start + size + size % 2, length)
    if next - input.position() <= input.buffered().size {
      input.skip(next - input.position())
    } else {
      input = file.reader(at: next)
    }
  }

  found
}

// `fields` is the start of the fmt chunk's body.
fn parse_format(fields: [u8], sound: Chunk) -> Layout {
  if fields.size < plain_size { fail Fault.short_format }
  format = number_at(fields, 0, 2)
  if format == extensible_format {
    if fields.size < extensible_size { fail Fault.short_format }
    if fields[24..extensible_size] != pcm_subformat { fail Fault.not_integers }
  } else if format != plain_format {
    fail Fault.not_integers
  }

  depth = Depth.of_bits(number_at(fields, 14, 2)) else fail Fault.other_depth
  channels = ChannelCount.of(number_at(fields, 2, 2)) else fail Fault.other_channels
  rate = SampleRate.of(number_at(fields, 4, 4)) else fail Fault.zero_rate
  encoding = Encoding { depth, channels, is_unsigned: depth is :bits_8 }
  if number_at(fields, 12, 2) != encoding.block_size() { fail Fault.wrong_block }
  if sound.size % encoding.block_size() != 0 { fail Fault.partial_block }

  Layout { rate, encoding, start: sound.start, size: sound.size }
}

// Returns the little-endian number of 2 or 4 bytes that starts at `at`.
fn number_at(bytes: [u8], at: Size, size: Int) -> Size {
  require size is 2 | 4, at + size <= bytes.size

  low = bytes[at] + 0x100 * Int(bytes[at + 1])
  if size == 2 {
    low
  } else {
    low + 0x1_0000 * Int(bytes[at + 2]) + 0x100_0000 * Int(bytes[at + 3])
  }
}
