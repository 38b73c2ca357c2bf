// Finds the sound in a WAV file, and how it's stored.
//
// After 12 bytes, a WAV is a series of *chunks*. Each has a 4-byte name, the size of its body, the
// body, and a pad byte if that size is odd.

import io
import system
import ./pcm { ChannelCount, Depth, Encoding }
import ./timing { SampleRate }

// The sound is the `size` bytes from `start`.
pub data Layout { rate: SampleRate, encoding: Encoding, start: Size, size: Size }

pub table Fault  | word: LogLine | detail: LogLine {
  no_header      | "damaged"     | "it has no WAV header. If it's raw audio, rename it"
  not_riff       | "unsupported" | "it's RF64, BW64 or RIFX, and only RIFF is read"
  wrong_length   | "incomplete"  | "its length isn't what its header says"
  broken_chunk   | "incomplete"  | "its chunks don't fill it exactly"
  wrong_chunks   | "damaged"     | "it needs just one fmt chunk and, later, just one data chunk"
  short_format   | "damaged"     | "its fmt chunk is too short"
  not_integers   | "unsupported" | "its samples aren't plain integers (PCM)"
  other_depth    | "unsupported" | "its samples aren't of 8, 16, 24 or 32 bits"
  other_channels | "unsupported" | "it's neither mono nor stereo"
  zero_rate      | "damaged"     | "its sample rate is zero"
  wrong_block    | "damaged"     | "its block size isn't one sample for each channel"
  partial_block  | "damaged"     | "its sound ends partway through a block"
}

const riff_header_size = 12
const chunk_header_size = 8

// A format, and the number of bytes that it needs in the fmt chunk.
const plain_format = 1
const plain_size = 16
const extensible_format = 65_534
const extensible_size = 40

const pcm_subformat: [u8] = [1, 0, 0, 0, 0, 0, 0x10, 0, 0x80, 0, 0, 0xaa, 0, 0x38, 0x9b, 0x71]

// A fmt or a data chunk, whose body is the `size` bytes from `start`.
data Chunk { is_data: Bool, start: Size, size: Size }

// The rules, for the claims. They spell their numbers out again on purpose, so that a slip in the
// code isn't made here too.

spec fn field(bytes: [u8], at: Int, size: Int) -> Int {
  require 0 <= at, 0 <= size, at + size <= bytes.size

  little_endian(bytes[at..at + size])
}

// The fmt and data chunks from the byte `at` on. The chunks have to end just where the file does.
spec fn chunks_from(contents: [u8], at: Int) -> [Chunk] fails Fault {
  require 0 <= at, contents.size <= Size.largest()
  decreases contents.size + 1 - at
  claim if fails { fails :broken_chunk }
  claim if succeeds {
    every chunk in result { chunk.start + chunk.size <= contents.size }
  }

  if at >= contents.size { return [] }
  if at + 8 > contents.size { fail :broken_chunk }
  name = contents[at..at + 4]
  size = field(contents, at + 4, 4)
  if at + 8 + size > contents.size { fail :broken_chunk }

  rest = chunks_from(contents, at + 8 + size + size % 2)
  if name != "fmt ".bytes and name != "data".bytes { return rest }
  [Chunk { is_data: name == "data".bytes, start: at + 8, size }] + rest
}

// The layout that the body of a fmt chunk gives the sound.
spec fn layout_from(body: [u8], sound: Chunk) -> Layout fails Fault {
  if body.size < 16 { fail :short_format }
  format = field(body, 0, 2)
  channels = field(body, 2, 2)
  rate = field(body, 4, 4)
  block_size = field(body, 12, 2)
  bits = field(body, 14, 2)

  pcm_guid: [u8] = [1, 0, 0, 0, 0, 0, 16, 0, 128, 0, 0, 170, 0, 56, 155, 113]
  if format == 65_534 and body.size < 40 { fail :short_format }
  if not (format == 1 or (format == 65_534 and body[24..40] == pcm_guid)) { fail :not_integers }

  if bits is not 8 | 16 | 24 | 32 { fail :other_depth }
  if channels is not 1 | 2 { fail :other_channels }
  if rate == 0 { fail :zero_rate }
  if block_size != channels * (bits / 8) { fail :wrong_block }
  if sound.size % block_size != 0 { fail :partial_block }

  depth: Depth = if bits == 8 {
    :bits_8
  } else if bits == 16 {
    :bits_16
  } else if bits == 24 {
    :bits_24
  } else {
    :bits_32
  }

  encoding = Encoding { depth, channels, is_unsigned: bits == 8 }
  Layout { rate, encoding, start: sound.start, size: sound.size }
}

// Where the sound is in a file with WAV's signature and these contents, or what's wrong with it.
pub spec fn layout_of(contents: [u8]) -> Layout fails Fault {
  claim if succeeds { result.start + result.size <= contents.size }

  if contents.size < 12 { fail :wrong_length }
  if contents[..4] != "RIFF".bytes { fail :not_riff }
  if field(contents, 4, 4) != contents.size - 8 { fail :wrong_length }

  chunks = chunks_from(contents, 12)
  if chunks.size != 2 or chunks[0].is_data or not chunks[1].is_data { fail :wrong_chunks }
  layout_from(contents[chunks[0].start..chunks[0].start + chunks[0].size], chunks[1])
}

pub spec fn did_read_fail() -> Bool {
  io.File.size failed _ or io.File.read_exact failed _ or io.Reader.fill failed _
}

// Checks the whole structure of a file that has WAV's signature, without reading its sound.
pub fn read_layout(file: io.File) -> Layout {
  claim never uses files except [files.read]
  claim (fails io.Error) == did_read_fail()
  claim every contents: List<u8> {
    if io.holds(file.name, contents) and not (fails io.Error) {
      (if layout_of(contents) returns layout { succeeds and result == layout })
        and (if layout_of(contents) fails fault { fails Fault(fault) })
    }
  }

  length = file.size()
  header = file.read_exact(0, riff_header_size) else fail Fault.wrong_length
  if not header.starts_with("RIFF") { fail Fault.not_riff }
  if number_at(header, 4, 4) != length - 8 { fail Fault.wrong_length }

  [format, sound] = find_chunks(file, length) else fail Fault.wrong_chunks
  if format.is_data or not sound.is_data { fail Fault.wrong_chunks }

  fields =
    file.read_exact(format.start, min(format.size, extensible_size)) else fail Fault.broken_chunk
  parse_format(fields, sound)
}

// Returns the fmt and data chunks in order. Three are already too many, so it keeps no more.
fn find_chunks(file: io.File, length: Size) -> List<Chunk> {
  claim every contents: List<u8> {
    if io.holds(file.name, contents) and contents.size == length and not (fails io.Error) {
      if chunks_from(contents, 12) returns chunks {
        succeeds and result == chunks[..min(chunks.size, 3)]
      } else {
        fails Fault.broken_chunk
      }
    }
  }

  var found = List<Chunk>(), input = file.reader(at: riff_header_size)
  while input.position() < length {
    invariant input.name == file.name and input.end == system.no_limit and found.size <= 3
    invariant every contents: List<u8> {
      if io.holds(file.name, contents) and contents.size == length {
        if chunks_from(contents, input.position()) returns rest {
          chunks_from(contents, 12) returns chunks
            and found.is_prefix_of(chunks)
            and (found.size == 3 or chunks == found + rest)
        } else {
          chunks_from(contents, 12) fails :broken_chunk
        }
      }
    }

    if input.fill(chunk_header_size) < chunk_header_size { fail Fault.broken_chunk }
    start = input.position() + chunk_header_size
    size = number_at(input.buffered(), 4, 4)
    if size > length - start { fail Fault.broken_chunk }

    is_data = input.buffered().starts_with("data")
    if (is_data or input.buffered().starts_with("fmt ")) and found.size < 3 {
      found.push(Chunk { is_data, start, size })
    }

    // The last chunk may lack its pad byte.
    next = min(start + size + size % 2, length)
    if next - input.position() <= input.buffered().size {
      input.skip(next - input.position())
    } else {
      input = file.reader(at: next)
    }
  }

  found
}

// `fields` is the start of the fmt chunk's body.
fn parse_format(fields: [u8], sound: Chunk) -> Layout {
  claim same as layout_from

  if fields.size < plain_size { fail Fault.short_format }
  format = number_at(fields, 0, 2)
  if format == extensible_format {
    if fields.size < extensible_size { fail Fault.short_format }
    if fields[24..extensible_size] != pcm_subformat { fail Fault.not_integers }
  } else if format != plain_format {
    fail Fault.not_integers
  }

  depth = Depth.of_bits(number_at(fields, 14, 2)) else fail Fault.other_depth
  channels = ChannelCount.of(number_at(fields, 2, 2)) else fail Fault.other_channels
  rate = SampleRate.of(number_at(fields, 4, 4)) else fail Fault.zero_rate
  encoding = Encoding { depth, channels, is_unsigned: depth is :bits_8 }
  if number_at(fields, 12, 2) != encoding.block_size() { fail Fault.wrong_block }
  if sound.size % encoding.block_size() != 0 { fail Fault.partial_block }

  Layout { rate, encoding, start: sound.start, size: sound.size }
}

// Returns the little-endian number of 2 or 4 bytes that starts at `at`.
fn number_at(bytes: [u8], at: Size, size: Int) -> Size {
  require size is 2 | 4, at + size <= bytes.size
  claim result == field(bytes, at, size)

  low = bytes[at] + 0x100 * Int(bytes[at + 1])
  if size == 2 {
    low
  } else {
    low + 0x1_0000 * Int(bytes[at + 2]) + 0x100_0000 * Int(bytes[at + 3])
  }
}

// Whatever is cut from the end of a good file or added to it, the result is never a good file.
pub proof fn length_is_exact(shorter: [u8], longer: [u8]) {
  require shorter.is_prefix_of(longer), shorter.size < longer.size
  claim not (layout_of(shorter) succeeds and layout_of(longer) succeeds)
}
