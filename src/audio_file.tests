import random
import system { FakeDisk }
import ./decibels { Ratio }
import ./pcm { Depth }
import ./timing { Window }
import ./wav_files { Header, chunk, riff }

with Fs, Disk, FileInfo, FileControl = FakeDisk.new()

// At this rate, a sample lasts for a millisecond.
fn raw(depth: Depth, window: Window) -> Settings {
  Settings { rate: 1000, depth, window: Duration.from_ms(window) }
}

fn read_bytes(bytes: [u8], depth: Depth, window: Window) -> Channel {
  Fs.files["chapter"] = bytes
  [only] = read("chapter", raw(depth, window)) else panic("a raw chapter has one channel")
  only
}

test "levels are relative to the largest sample" {
  channel = read_bytes([127, 0, 1, 0xff], :bits_8, 2)
  expect channel.rms.ratio == Ratio { energy: 127 * 127 + 2, full_scale: 4 * 127 * 127 }
  expect channel.peak.ratio == Ratio { energy: 127 * 127, full_scale: 127 * 127 }
  expect channel.noise.ratio == Ratio { energy: 1, full_scale: 2 * 127 * 127 }
  expect channel.sample_count == 4 and channel.quietest_start == 1
}

test "a channel keeps its rate, and its window follows it" {
  Fs.files["chapter"] = [9, 1, 1, 1, 9]
  (rate, window) = each((2, 1), (3, 2), (6, 3))
  channel = read("chapter", Settings { rate, depth: :bits_8, window: 500ms })[0]
  expect channel.rate == rate and channel.noise.ratio.energy == window
}

test "samples and stretches may straddle the reader's chunks" {
  // Chunks are powers of two, so sample 1365 has one byte in the first and two in the second.
  var bytes = List<u8>()
  for i in 0..3000 {
    bytes.extend(if 1360 <= i < 1370 { [1, 1, 0] } else { [0, 0, 1] })
  }

  channel = read_bytes(bytes, :bits_24, 10)
  expect channel.sample_count == 3000 and channel.quietest_start == 1360
  expect channel.noise.ratio.energy == 10 * 257 * 257
  expect channel.rms.ratio.energy == 10 * 257 * 257 + 2990 * 65_536 * 65_536
}

test "each channel is measured by itself" {
  // Mixed together, these would be silent until the last block.
  Fs.files["chapter"] = [5, 0xfb, 1, 0xff, 7, 0]
  var input = io.reader("chapter")
  channels = measure(edit input, Encoding { depth: :bits_8, channels: 2 }, 1000, raw(:bits_8, 1))
  expect channels.map(channel => channel.sample_count) == [3, 3]
  expect channels.map(channel => channel.rms.ratio.energy) == [75, 26]
  expect channels.map(channel => channel.peak.ratio.energy) == [49, 25]
  expect channels.map(channel => channel.quietest_start) == [1, 2]
}

test "a file that can't be measured is refused" {
  expect read_bytes([], :bits_16, 1) fails Unusable.too_short
  expect read_bytes([1, 0, 1, 0], :bits_16, 3) fails Unusable.too_short
  expect read_bytes([1, 0, 1], :bits_16, 1) fails Unusable.partial_sample
  expect read_bytes("RIFF....WAVEfmt ", :bits_16, 1) fails Unusable.bad_wav(:wrong_length)
  expect read("missing", raw(:bits_16, 1)) fails io.Error { reason: :missing, .. }
}

test "a device is refused even if the first look at it fails" {
  Fs.files["/dev/audio"] = [1, 0]
  Fs.failing_calls = [0]
  expect read("/dev/audio", raw(:bits_16, 1)) fails io.Error { reason: :not_file, .. }
  expect Disk.open.calls.size == 1
}

test "audio that only resembles a WAV header is measured" {
  audio =
    each("RIFF", "RIFF....WAV", "RIFF....WAVe", "RIFF....AVI ", "RIFf....WAVE", ".RIFF....WAVE")
  expect read_bytes(audio, :bits_8, 1).sample_count == audio.size
}

test "a WAV's signature with nothing after it is an incomplete WAV, and not raw audio" {
  expect read_bytes("RIFF....WAVE", each(Depth.all), 1) fails Unusable.bad_wav(:wrong_length)
}

test "the 64-bit and big-endian forms of WAV are unsupported, and not raw audio" {
  tag = each("RF64", "BW64", "RIFX")
  expect read_bytes("{tag}....WAVEds64", :bits_16, 1) fails Unusable.bad_wav(:not_riff)
  expect read_bytes("{tag}....wave", :bits_16, 1).sample_count == 6
}

// Every signature, with a dot for each byte that may be anything.
const signatures: List<(Text, formats.Format)> = [
  ("RIFF....WAVE", :wav),
  ("RF64....WAVE", :wav),
  ("BW64....WAVE", :wav),
  ("RIFX....WAVE", :wav),
  ("FORM....AIFF", :other(:aiff)),
  ("FORM....AIFC", :other(:aiff)),
  ("riff....................wave", :other(:wave64)),
  ("ID3\u{2}", :other(:mp3)),
  ("ID3\u{3}", :other(:mp3)),
  ("ID3\u{4}", :other(:mp3)),
  ("fLaC", :other(:flac)),
  ("OggS", :other(:ogg)),
  ("caff", :other(:caf)),
  ("....ftyp", :other(:mp4)),
]

fn begins_with(bytes: [u8], signature: Str) -> Bool {
  if bytes.size < signature.size { return false }
  for at, wanted in signature.bytes {
    if wanted != '.' and bytes[at] != wanted { return false }
  }

  true
}

// Only bytes with no signature are measured as raw. Those with WAV's are read as a WAV, and none
// that's passed here is a good one.
fn expect_read_by_its_signature(bytes: [u8]) {
  if signatures.first_where(((signature, _)) => begins_with(bytes, signature))
      is some((_, format)) {
    if format is :other(other) {
      expect read_bytes(bytes, :bits_8, 1) fails Unusable.other_format(other)
    } else if not bytes.starts_with("RIFF") {
      expect read_bytes(bytes, :bits_8, 1) fails Unusable.bad_wav(:not_riff)
    } else {
      expect read_bytes(bytes, :bits_8, 1) fails Unusable.bad_wav(:wrong_length)
    }
  } else {
    expect read_bytes(bytes, :bits_8, 1).sample_count == bytes.size
  }
}

test "a signature has to be whole and exact, and the first that matches counts" {
  (signature, _) = each(signatures)
  for size in 1..=signature.size { expect_read_by_its_signature(signature.bytes[..size]) }
  expect_read_by_its_signature(".{signature}")
  expect_read_by_its_signature(signature.replace("....", "ftyp") + "ftyp")

  for at in 0..signature.size {
    for byte in 0..256 {
      var bytes = copy signature.bytes
      bytes[at] = u8(byte)
      expect_read_by_its_signature(bytes)
    }
  }
}

test "a file is measured just if it's whole samples that fill the window" {
  (depth, sample_size) = each((Depth.bits_8, 1), (:bits_16, 2), (:bits_24, 3), (:bits_32, 4))
  window = each(1, 2, 5)
  for size in 0..=24 {
    bytes = List.filled(size, u8(7))
    if size % sample_size != 0 {
      expect read_bytes(bytes, depth, window) fails Unusable.partial_sample
    } else if size / sample_size < window {
      expect read_bytes(bytes, depth, window) fails Unusable.too_short
    } else {
      expect read_bytes(bytes, depth, window).sample_count == size / sample_size
    }
  }
}

// Everything that the report is made from.
fn Channel.figures(self) -> (Ratio, Ratio, Ratio, Int, Int, Int) {
  (@rms.ratio, @peak.ratio, @noise.ratio, @rate, @sample_count, @quietest_start)
}

test "each channel of a WAV is measured just as its samples are in a raw file" {
  (depth, channels) = (each(Depth.all), each(1, 2))
  var rng = random.new(7), sound = List<u8>(), raw_files = List.filled(channels, List<u8>())

  // This takes several reads, which end inside a block at 24 bits. At 8 bits, mono needs a pad
  // byte.
  for _ in 0..5001 {
    for edit raw_file in raw_files {
      sample = List.filled_by(depth.bytes, _ => u8(rng.below(256)))
      raw_file.extend(sample)
      sound.extend(if depth is :bits_8 { [sample[0] +% 128] } else { sample })
    }
  }

  header = Header { rate: 1000, bits: 8 * depth.bytes, channels, is_extensible: each(false, true) }
  tags = chunk("LIST", "~~~~~")
  Fs.files["wav"] = riff(tags + header.chunk() + tags + chunk("data", sound) + tags)
  expect read("wav", raw(depth, 10)).map(channel => channel.figures())
    == raw_files.map(bytes => read_bytes(bytes, depth, 10).figures())
}

test "only a WAV's recording counts toward filling the window" {
  header = Header { rate: 1000, channels: 2 }
  Fs.files["wav"] = riff(header.chunk() + chunk("data", "llrrllrr") + chunk("LIST", "~".repeat(99)))
  expect read("wav", raw(:bits_16, 2)).map(channel => channel.sample_count) == [2, 2]
  expect read("wav", raw(:bits_16, 3)) fails Unusable.too_short

  Fs.files["wav"] = riff(header.chunk() + chunk("data", "") + chunk("LIST", "~".repeat(99)))
  expect read("wav", raw(:bits_16, 1)) fails Unusable.too_short
}
