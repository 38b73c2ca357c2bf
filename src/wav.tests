import system { FakeDisk }
import ./wav_files { Header, chunk, riff }

with Fs, Disk, FileInfo, FileControl = FakeDisk.new()

fn layout_in(bytes: [u8]) -> Layout {
  Fs.files["chapter"] = bytes
  read_layout(io.open("chapter"))
}

fn sound_in(bytes: [u8]) -> List<u8> {
  layout = layout_in(bytes)
  copy bytes[layout.start..layout.start + layout.size]
}

// This is whole blocks at every depth, in mono or stereo.
const sound = "abcdefghijklmnopqrstuvwx"

test "the rate, the depth and the channels come from the header" {
  (bits, depth) = each((8, Depth.bits_8), (16, :bits_16), (24, :bits_24), (32, :bits_32))
  (channels, rate, is_extensible) = (each(1, 2), each(1, 44_100, 0xffff_ffff), each(false, true))
  expect layout_in(Header { bits, channels, rate, is_extensible }.file(sound)) == Layout {
    rate,
    encoding: Encoding { depth, channels, is_unsigned: bits == 8 },
    start: if is_extensible { 68 } else { 44 },
    size: 24,
  }
}

test "other chunks are skipped, wherever they come and whatever they hold" {
  body = each("", "x", "data", "fmt x", "data\u{2}\u{0}\u{0}\u{0}ab".repeat(9000) + "x")
  other = chunk(each("LIST", "DATA", "fmt_"), body)
  expect sound_in(riff(other + Header {}.chunk() + other + chunk("data", sound) + other))
    == sound.bytes
}

test "a chunk's header may straddle two reads" {
  for size in 4070..4110 {
    expect sound_in(
      riff(chunk("JUNK", List.filled(size, u8(0))) + Header {}.chunk() + chunk("data", sound))
    ) == sound.bytes
  }
}

test "a fmt chunk may be longer than its format needs" {
  fields =
    Header { is_extensible: each(false, true) }.fields() + List.filled(each(1, 2, 9000), u8(9))
  expect sound_in(riff(chunk("fmt ", fields) + chunk("data", sound))) == sound.bytes
}

test "only the last chunk may lack its pad byte" {
  format = Header { bits: 8 }.chunk()
  unpadded = copy chunk("data", "abc")[..11]
  expect sound_in(riff(format + chunk("data", "abc"))) == "abc".bytes
  expect sound_in(riff(format + unpadded)) == "abc".bytes
  expect sound_in(riff(format + chunk("data", "abc") + chunk("id3 ", "z")[..9])) == "abc".bytes
  expect layout_in(riff(format + unpadded + chunk("id3 ", "zz"))) fails Fault.broken_chunk

  // Here the size after RIFF counts a pad byte that isn't there.
  expect layout_in(riff(format + chunk("data", "abc"))[..47]) fails Fault.wrong_length
}

test "a file that's cut short or added to is incomplete" {
  whole = riff(Header {}.chunk() + chunk("data", sound) + chunk("LIST", "ab"))
  for size in 12..whole.size { expect layout_in(whole[..size]) fails Fault.wrong_length }
  expect layout_in(whole + each([u8(0)][..], chunk("LIST", "")[..])) fails Fault.wrong_length
}

test "the chunks have to fill the file" {
  chunks = Header {}.chunk() + chunk("data", sound)
  for size in 1..8 {
    expect layout_in(riff(chunks + List.filled(size, u8(0)))) fails Fault.broken_chunk
    expect layout_in(riff(chunks[..chunks.size - size])) fails Fault.broken_chunk
  }

  // An export that crashed never went back to fill in the sound's size.
  size = u32(each(0, 0xffff_ffff)).le_bytes()
  expect layout_in(riff(concat([Header {}.chunk(), "data", size, sound]))) fails Fault.broken_chunk
}

test "there's one fmt chunk and then one data chunk" {
  order = each("", "f", "d", "df", "ff", "dd", "ffd", "fdf", "fdd", "dfd", "fdfd")
  chunks =
    order.bytes.flat_map(kind => if kind == 'f' { Header {}.chunk() } else { chunk("data", sound) })
  expect layout_in(riff(chunks)) fails Fault.wrong_chunks
}

test "a fmt chunk that's too short is damaged" {
  fields = Header { is_extensible: each(false, true) }.fields()
  for size in 0..fields.size {
    expect layout_in(
      riff(chunk("fmt ", fields[..size]) + chunk("data", sound))
    ) fails Fault.short_format
  }
}

test "another encoding, depth or number of channels is unsupported, whatever its block size" {
  usual = Header { block_size: each(0, 2, 3, 7), is_extensible: each(false, true) }
  for format in [0, 2, 3, 6, 7, 257] {
    expect layout_in(Header { ..usual, format }.file(sound)) fails Fault.not_integers
  }

  for bits in [0, 4, 12, 20, 64, 272] {
    expect layout_in(Header { ..usual, bits }.file(sound)) fails Fault.other_depth
  }

  for channels in [0, 3, 6, 257] {
    expect layout_in(Header { ..usual, channels }.file(sound)) fails Fault.other_channels
  }
}

test "every byte of the subformat counts" {
  var fields = Header { is_extensible: true }.fields()
  fields[each(24..40)] ^= 2
  expect layout_in(riff(chunk("fmt ", fields) + chunk("data", sound))) fails Fault.not_integers
}

test "the 64-bit and big-endian forms are unsupported" {
  expect layout_in(concat([
    each("RF64", "BW64", "RIFX"),
    Header {}.file(sound)[4..],
  ])) fails Fault.not_riff
}

test "a zero rate, a wrong block size or a partial block is damaged" {
  stereo = Header { channels: 2 }
  expect layout_in(Header { rate: 0 }.file(sound)) fails Fault.zero_rate
  expect layout_in(
    Header { ..stereo, block_size: each(0, 2, 8, 260) }.file(sound)
  ) fails Fault.wrong_block
  expect layout_in(stereo.file(sound[..each(21, 22, 23)])) fails Fault.partial_block
}
