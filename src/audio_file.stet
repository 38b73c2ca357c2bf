// Opens a file, tells its format, and has the sound in it measured.

import file_details
import io
import ./channel { Channel, Channels }
import ./formats
import ./measuring { Settings, are_channels_in, are_measured, measure, problem_with_sound }
import ./pcm { Encoding }
import ./refusals { Unusable }
import ./wav { Fault }

// Says that these are the measurements of each channel of a file with these contents.
pub spec fn are_channels_of(channels: [Channel], contents: [u8], settings: Settings) -> Bool {
  if formats.format_of(contents) is some(:wav) {
    are_wav_channels(channels, contents, settings)
  } else {
    settings.rate is some(rate)
      and settings.depth is some(depth)
      and are_channels_in(channels, contents, Encoding { depth }, rate, settings)
  }
}

spec fn are_wav_channels(channels: [Channel], contents: [u8], settings: Settings) -> Bool {
  wav.layout_of(contents) returns layout
    and are_channels_in(
      channels,
      contents[layout.start..layout.start + layout.size],
      layout.encoding,
      layout.rate,
      settings,
    )
}

// Why a file with this name and contents can't be measured, or none if it can.
pub spec fn problem_with(name: [u8], contents: [u8], settings: Settings) -> Unusable? {
  match formats.format_of(contents) {
    none if formats.is_wav_name(name) => :bad_wav(:no_header)
    none => problem_with_raw(contents, settings)
    some(:wav) => problem_with_wav(contents, settings)
    some(:other(format)) => :other_format(format)
  }
}

spec fn problem_with_raw(contents: [u8], settings: Settings) -> Unusable? {
  match (settings.rate, settings.depth) {
    (some(rate), some(depth)) => problem_with_sound(contents, Encoding { depth }, rate, settings)
    (none, some(_)) => :needs(:rate)
    (some(_), none) => :needs(:bits)
    (none, none) => :needs(:both)
  }
}

spec fn problem_with_wav(contents: [u8], settings: Settings) -> Unusable? {
  layout = wav.layout_of(contents) catch fault { return :bad_wav(fault) }
  if settings.rate is not none and settings.rate != layout.rate { return :other_rate(layout.rate) }
  depth = layout.encoding.depth
  if settings.depth is not none and settings.depth != depth { return :other_depth(depth) }
  bytes = contents[layout.start..layout.start + layout.size]
  problem_with_sound(bytes, layout.encoding, layout.rate, settings)
}

pub fn read(path: Path, settings: Settings) -> Channels {
  claim never uses files except [files.read]
  claim if succeeds { are_measured(result, settings) }
  claim every contents: List<u8> {
    if succeeds and io.holds(path.display(), contents) {
      are_channels_of(result, contents, settings)
    }
  }

  // A file that can be read is refused just if it has a problem, and for that problem.
  claim every contents: List<u8> {
    if io.holds(path.display(), contents) {
      fails io.Error or match problem_with(path.display().bytes, contents, settings) {
        none => succeeds
        some(problem) => fails Unusable(problem)
      }
    }
  }

  // A file that's named as a WAV is measured as one, or not at all.
  claim if succeeds and formats.is_wav_name(path.display().bytes) {
    last read_wav returned channels and identical(result, channels)
  }

  // Nothing is read but a regular file, since a pipe whose writer died looks like one that ended.
  claim before io.Reader.fill(input, _) {
    file_details.open_regular_file(path) returned _ and input.name == path.display()
  }

  claim before io.File.read_exact(opened, _, _) {
    file_details.open_regular_file(path) returned _ and opened.name == path.display()
  }

  // An io.Error is never made up, or hidden.
  claim (fails io.Error) == (file_details.open_regular_file failed _ or wav.did_read_fail())

  // The library may respell the file's name, as in ./one, and `io.holds` goes by that name.
  file = io.File.of(file_details.open_regular_file(path).into_handle(), path.display())
  var input = file.reader()
  _ = input.fill(formats.longest_signature)
  match formats.detect(input.buffered()) {
    none if formats.has_wav_extension(path.display()) => fail Unusable.bad_wav(:no_header)
    none => read_raw(edit input, settings)
    some(:wav) => read_wav(file, settings)
    some(:other(format)) => fail Unusable.other_format(format)
  }
}

fn read_raw(edit input: io.Reader, settings: Settings) -> Channels {
  match (settings.rate, settings.depth) {
    (some(rate), some(depth)) => measure(edit input, Encoding { depth }, rate, settings)
    (none, some(_)) => fail Unusable.needs(:rate)
    (some(_), none) => fail Unusable.needs(:bits)
    (none, none) => fail Unusable.needs(:both)
  }
}

fn read_wav(file: io.File, settings: Settings) -> Channels {
  claim (fails io.Error) == wav.did_read_fail()
  claim if succeeds { are_measured(result, settings) }
  claim every contents: List<u8> {
    if io.holds(file.name, contents) and not (fails io.Error) {
      match problem_with_wav(contents, settings) {
        none => succeeds and are_wav_channels(result, contents, settings)
        some(problem) => fails Unusable(problem)
      }
    }
  }

  layout = wav.read_layout(file) catch Fault(fault) { fail Unusable.bad_wav(fault) }
  if settings.rate is some(rate) and rate != layout.rate { fail Unusable.other_rate(layout.rate) }
  if settings.depth is some(depth) and depth != layout.encoding.depth {
    fail Unusable.other_depth(layout.encoding.depth)
  }

  var input = file.reader(at: layout.start, max_bytes: layout.size)
  measure(edit input, layout.encoding, layout.rate, settings)
}
