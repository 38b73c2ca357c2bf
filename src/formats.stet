// The audio formats that can be told from raw samples by how their files begin.

pub type Format = wav | other(OtherFormat)

// The formats that are only recognized so that they can be refused.
pub table OtherFormat | with_article: LogLine {
  aiff                | "an AIFF"
  wave64              | "a Wave64"
  mp3                 | "an MP3"
  flac                | "a FLAC"
  ogg                 | "an Ogg"
  caf                 | "a CAF"
  mp4                 | "an MP4"
}

spec fn has_at(contents: [u8], at: Size, tag: Str) -> Bool {
  contents.size >= at + tag.size and contents[at..at + tag.size] == tag.bytes
}

// The format whose signature begins these contents, or none. A file with none is taken to be raw,
// unless it's named as a WAV.
pub spec fn format_of(contents: [u8]) -> Format? {
  // WAV's usual tag is "RIFF". "RF64" and "BW64" allow files of over 4 GB, and "RIFX" is
  // big-endian.
  has_wav_tag = has_at(contents, 0, "RIFF")
    or has_at(contents, 0, "RF64")
    or has_at(contents, 0, "BW64")
    or has_at(contents, 0, "RIFX")
  has_aiff_type = has_at(contents, 8, "AIFF") or has_at(contents, 8, "AIFC")

  if has_wav_tag and has_at(contents, 8, "WAVE") { return :wav }
  if has_at(contents, 0, "FORM") and has_aiff_type { return :other(:aiff) }
  if has_at(contents, 0, "riff") and has_at(contents, 24, "wave") { return :other(:wave64) }
  if has_at(contents, 0, "ID3") and contents.size >= 4 and 2 <= contents[3] <= 4 {
    return :other(:mp3)
  }

  if has_at(contents, 0, "fLaC") { return :other(:flac) }
  if has_at(contents, 0, "OggS") { return :other(:ogg) }
  if has_at(contents, 0, "caff") { return :other(:caf) }
  if has_at(contents, 4, "ftyp") { return :other(:mp4) }
  none
}

// Says that `name` ends in .wav, in any mix of capitals.
pub spec fn is_wav_name(name: [u8]) -> Bool {
  name.size >= 4 and name[name.size - 4..] is ['.', 'w' | 'W', 'a' | 'A', 'v' | 'V']
}

// The number of bytes in the longest signature, which is Wave64's.
pub const longest_signature = 28

// Returns the format whose signature `start` begins with. If there are two, the earlier one counts.
pub fn detect(start: [u8]) -> Format? {
  claim result == format_of(start)

  match (start.slice(0, 4), start.slice(4, 8), start.slice(8, 12), start.slice(24, 28)) {
    (some("RIFF" | "RF64" | "BW64" | "RIFX"), _, some("WAVE"), _) => :wav
    (some("FORM"), _, some("AIFF" | "AIFC"), _) => :other(:aiff)
    (some("riff"), _, _, some("wave")) => :other(:wave64)
    (some("ID3\u{2}" | "ID3\u{3}" | "ID3\u{4}"), _, _, _) => :other(:mp3)
    (some("fLaC"), _, _, _) => :other(:flac)
    (some("OggS"), _, _, _) => :other(:ogg)
    (some("caff"), _, _, _) => :other(:caf)
    (_, some("ftyp"), _, _) => :other(:mp4)
    else => none
  }
}

pub fn has_wav_extension(name: [u8]) -> Bool {
  claim result == is_wav_name(name)

  name.last_items(4).equals_no_case_ascii(".wav")
}
