// Reads a chapter's file, and works out its three levels.

import file_details
import io
import system
import ./decibels { Level, Ratio }
import ./formats { Format }
import ./meter { Measurement, Meter, Padding, Window }
import ./pcm { Depth, Encoding, Sample }
import ./timing { SampleRate }
import ./wav { Fault }

// What the command line says about how to measure a file.
pub data Settings {
  rate: SampleRate?,
  depth: Depth?,
  window: Duration,
  skips_padding: Bool = false,
}

// The measurements of one channel, since each counts as a chapter.
pub data Chapter {
  rms: Level,
  peak: Level,
  noise: Level,
  rate: SampleRate,
  sample_count: Int,
  padding: Padding,
  quietest_start: Int,    // The first sample of the stretch that `noise` is the level of.
  is_mostly_zeros: Bool,  // Whether more than half of that stretch's samples are zero, but not all.
  samples: ProofOnly<List<Sample>>,
} where sample_count >= 0 and quietest_start >= 0

// The options that a raw chapter may lack.
pub table Missing | options: LogLine {
  rate            | "--rate"
  bits            | "--bits"
  both            | "--rate and --bits"
}

// The reasons why a file that could be read can't be measured.
pub type Unusable =
  | has_header(Format)
  | bad_wav(Fault)
  | no_wav_header
  | other_rate(SampleRate)
  | other_depth(Depth)
  | needs(Missing)
  | partial_sample
  | too_short
  | too_padded

pub table Unusable.message(self) -> LogLine {
  :has_header(format) => "this is {format.with_article} file, and its header would be measured as sound"
  :bad_wav(fault)     => "this WAV file is {fault.word}: {fault.detail}"
  :no_wav_header      => "this WAV file is damaged: it has no WAV header. If it's raw audio, rename it"
  :other_rate(rate)   => "this WAV file's rate is {rate} Hz, which isn't what --rate says"
  :other_depth(depth) => "this WAV file's samples have {8 * depth.bytes} bits, which isn't what --bits says"
  :needs(missing)     => "this isn't a WAV file, and raw audio needs {missing.options}"
  :partial_sample     => "the file ends partway through a sample. Is --bits right?"
  :too_short          => "the file is shorter than the --window that noise is measured over"
  :too_padded         => "the sound between a channel's padding is shorter than the --window that noise is measured over"
}

// Says that `level` is the RMS of `count` samples whose squares add up to `energy`.
pub spec fn is_rms(level: Level, energy: Int, count: Int, depth: Depth) -> Bool {
  level.ratio.energy == energy and level.ratio.full_scale == count * depth.largest * depth.largest
}

spec fn are_mostly_zeros(samples: [Sample]) -> Bool {
  2 * meter.zeros_in(samples) > samples.size and any sample in samples { sample != 0 }
}

// Says that the chapter's levels are those of its samples.
pub spec fn is_measured(chapter: Chapter, depth: Depth, window: Int, skips_padding: Bool) -> Bool {
  samples = chapter.samples
  chapter.sample_count == samples.size
    and meter.is_skipped(chapter.padding, samples, skips_padding)
    and is_rms(chapter.rms, meter.energy_of(samples), samples.size, depth)
    and (any peak: Int {
      peak >= 0 and meter.is_peak(peak, samples) and is_rms(chapter.peak, peak * peak, 1, depth)
    })
    and is_rms(chapter.noise, chapter.noise.ratio.energy, window, depth)
    and meter.is_quietest(
      chapter.quietest_start, chapter.noise.ratio.energy, samples, window, skips_padding,
    )
    and chapter.is_mostly_zeros
      == are_mostly_zeros(samples[chapter.quietest_start..chapter.quietest_start + window])
}

// Says that the chapter was measured at this rate, over the fewest samples that fill the window.
spec fn is_measured_at(
  chapter: Chapter,
  depth: Depth,
  rate: SampleRate,
  settings: Settings,
) -> Bool {
  chapter.rate == rate and any window: Window {
    timing.is_window_of(window, settings.window, rate)
      and is_measured(chapter, depth, window, settings.skips_padding)
  }
}

// Says that each channel's levels are those of the samples that were read, even if the file
// changed.
pub spec fn are_measured(channels: [Chapter], settings: Settings) -> Bool {
  every measured in channels {
    any depth: Depth { is_measured_at(measured, depth, measured.rate, settings) }
  }
}

// Says that these are the measurements of each channel of the sound in `bytes`, in order.
spec fn are_channels_in(
  channels: [Chapter],
  bytes: [u8],
  encoding: Encoding,
  rate: SampleRate,
  settings: Settings,
) -> Bool {
  channels.size == encoding.channels and every channel, measured in channels {
    is_measured_at(measured, encoding.depth, rate, settings)
      and pcm.encodes(bytes, encoding, channel, measured.samples)
  }
}

// Says that these are the measurements of each channel of a file with these contents.
pub spec fn are_channels_of(channels: [Chapter], contents: [u8], settings: Settings) -> Bool {
  if formats.format_of(contents) is some(:wav) {
    are_wav_channels(channels, contents, settings)
  } else {
    settings.rate is some(rate)
      and settings.depth is some(depth)
      and are_channels_in(channels, contents, Encoding { depth }, rate, settings)
  }
}

spec fn are_wav_channels(channels: [Chapter], contents: [u8], settings: Settings) -> Bool {
  wav.layout_of(contents) returns layout
    and are_channels_in(
      channels,
      contents[layout.start..layout.start + layout.size],
      layout.encoding,
      layout.rate,
      settings,
    )
}

// Why a file with this name and contents can't be measured, or none if it can.
pub spec fn problem_with(name: [u8], contents: [u8], settings: Settings) -> Unusable? {
  if formats.format_of(contents) is some(format) {
    return if format is :wav { problem_with_wav(contents, settings) } else { :has_header(format) }
  }

  if formats.is_wav_name(name) { return :no_wav_header }
  match (settings.rate, settings.depth) {
    (some(rate), some(depth)) => problem_with_sound(contents, Encoding { depth }, rate, settings)
    (none, some(_)) => :needs(:rate)
    (some(_), none) => :needs(:bits)
    (none, none) => :needs(:both)
  }
}

spec fn problem_with_wav(contents: [u8], settings: Settings) -> Unusable? {
  layout = wav.layout_of(contents) catch fault { return :bad_wav(fault) }
  if settings.rate is not none and settings.rate != layout.rate { return :other_rate(layout.rate) }
  depth = layout.encoding.depth
  if settings.depth is not none and settings.depth != depth { return :other_depth(depth) }
  sound = contents[layout.start..layout.start + layout.size]
  problem_with_sound(sound, layout.encoding, layout.rate, settings)
}

// The same, for just the bytes of its samples.
spec fn problem_with_sound(
  bytes: [u8],
  encoding: Encoding,
  rate: SampleRate,
  settings: Settings,
) -> Unusable? {
  block_size = encoding.block_size()
  if not timing.is_valid_window(settings.window, rate) { return :too_short }
  if bytes.size % block_size != 0 { return :partial_sample }
  if is_shorter(bytes.size / block_size, rate, settings.window) { return :too_short }
  if settings.skips_padding and is_too_padded(bytes, encoding, rate, settings.window) {
    return :too_padded
  }

  none
}

// Says that this many samples last for less than `length`.
spec fn is_shorter(count: Int, rate: SampleRate, length: Duration) -> Bool {
  count * 1_000_000 < length.micros() * rate
}

// Says that what lies between some channel's padding lasts for less than `length`.
spec fn is_too_padded(bytes: [u8], encoding: Encoding, rate: SampleRate, length: Duration) -> Bool {
  any channel in 0..encoding.channels {
    any samples: List<Sample> {
      pcm.encodes(bytes, encoding, channel, samples)
        and is_shorter(meter.noise_length(samples, true), rate, length)
    }
  }
}

pub type Channels = List<Chapter> where 1 <= it.size <= 2

pub fn read(path: Path, settings: Settings) -> Channels {
  claim never uses files except [files.read]
  claim if succeeds { are_measured(result, settings) }
  claim every contents: List<u8> {
    if succeeds and io.holds(path.display(), contents) {
      are_channels_of(result, contents, settings)
    }
  }

  // A file that can be read is refused just if it has a problem, and for that problem.
  claim every contents: List<u8> {
    if io.holds(path.display(), contents) {
      fails io.Error or match problem_with(path.display().bytes, contents, settings) {
        none => succeeds
        some(problem) => fails Unusable(problem)
      }
    }
  }

  // A file that's named as a WAV is measured as one, or not at all.
  claim if succeeds and formats.is_wav_name(path.display().bytes) {
    last read_wav returned channels and identical(result, channels)
  }

  // Nothing is read but a regular file, since a pipe whose writer died looks like one that ended.
  claim before io.Reader.fill(input, _) {
    file_details.open_regular_file(path) returned _ and input.name == path.display()
  }

  claim before io.File.read_exact(opened, _, _) {
    file_details.open_regular_file(path) returned _ and opened.name == path.display()
  }

  // An io.Error is never made up, or hidden.
  claim (fails io.Error) == (file_details.open_regular_file failed _ or wav.did_read_fail())

  // The library may respell the file's name, as in ./one, and `io.holds` goes by that name.
  file = io.File.of(file_details.open_regular_file(path).into_handle(), path.display())
  var input = file.reader()
  _ = input.fill(formats.longest_signature)
  match formats.detect(input.buffered()) {
    none if formats.has_wav_extension(path.display()) => fail Unusable.no_wav_header
    none => read_raw(edit input, settings)
    some(:wav) => read_wav(file, settings)
    some(format) => fail Unusable.has_header(format)
  }
}

fn read_raw(edit input: io.Reader, settings: Settings) -> Channels {
  match (settings.rate, settings.depth) {
    (some(rate), some(depth)) => measure(edit input, Encoding { depth }, rate, settings)
    (none, some(_)) => fail Unusable.needs(:rate)
    (some(_), none) => fail Unusable.needs(:bits)
    (none, none) => fail Unusable.needs(:both)
  }
}

fn read_wav(file: io.File, settings: Settings) -> Channels {
  claim (fails io.Error) == wav.did_read_fail()
  claim if succeeds { are_measured(result, settings) }
  claim every contents: List<u8> {
    if io.holds(file.name, contents) and not (fails io.Error) {
      match problem_with_wav(contents, settings) {
        none => succeeds and are_wav_channels(result, contents, settings)
        some(problem) => fails Unusable(problem)
      }
    }
  }

  layout = wav.read_layout(file) catch Fault(fault) { fail Unusable.bad_wav(fault) }
  if settings.rate is some(rate) and rate != layout.rate { fail Unusable.other_rate(layout.rate) }
  if settings.depth is some(depth) and depth != layout.encoding.depth {
    fail Unusable.other_depth(layout.encoding.depth)
  }

  var input = file.reader(at: layout.start, max_bytes: layout.size)
  measure(edit input, layout.encoding, layout.rate, settings)
}

// Measures each channel of the rest of the input.
fn measure(
  edit input: io.Reader,
  encoding: Encoding,
  rate: SampleRate,
  settings: Settings,
) -> Channels {
  claim every contents: List<u8> {
    end = min(contents.size, old input.end)
    if io.holds(old input.name, contents) and old input.position() <= end and not (fails io.Error) {
      match problem_with_sound(contents[old input.position()..end], encoding, rate, settings) {
        none => succeeds
          and are_channels_in(result, contents[old input.position()..end], encoding, rate, settings)
        some(problem) => fails Unusable(problem)
      }
    }
  }

  claim (fails io.Error) == (io.Reader.fill failed _)
  claim if succeeds { are_measured(result, settings) }

  spec start = input.position()
  window = timing.window_of(settings.window, rate) else fail Unusable.too_short
  var meters = List.filled_by(encoding.channels, _ => Meter(window, settings.skips_padding))
  while input.fill(encoding.block_size()) >= encoding.block_size() {
    invariant input.name == old input.name and input.end == old input.end
    invariant (input.position() - start) % encoding.block_size() == 0
    invariant meters.size == encoding.channels and every sound in meters {
      sound.window == window and sound.skips_padding == settings.skips_padding
    }

    invariant every contents: List<u8> {
      if io.holds(input.name, contents) and start <= min(contents.size, input.end) {
        start <= input.position() <= min(contents.size, input.end)
          and have_heard(meters, contents[start..input.position()], encoding)
      }
    }

    used = input.buffered().size - input.buffered().size % encoding.block_size()
    spec earlier = meters
    add_blocks(edit meters, input.buffered()[..used], encoding)
    prove every contents: List<u8> {
      if io.holds(input.name, contents) and start <= min(contents.size, input.end) {
        input.position() + used <= min(contents.size, input.end)
          and have_heard(meters, contents[start..input.position() + used], encoding)
      }
    } by {
      prove contents[start..input.position() + used][input.position() - start..]
        == input.buffered()[..used]
      prove every channel, sound in meters {
        pcm.encodes(contents[start..input.position() + used], encoding, channel, sound.heard)
      } by {
        pcm.encodes_in_parts(
          contents[start..input.position() + used],
          input.position() - start,
          encoding,
          channel,
          sound.heard,
          earlier[channel].heard.size,
        )
      }
    }

    input.skip(used)
  }

  if not input.buffered().is_empty() { fail Unusable.partial_sample }
  from_meters(meters, encoding, rate, settings)
}

fn from_meters(
  meters: [Meter],
  encoding: Encoding,
  rate: SampleRate,
  settings: Settings,
) -> Channels {
  require meters.size == encoding.channels
  proved require timing.is_valid_window(settings.window, rate)
  proved require every sound in meters {
    timing.is_window_of(sound.window, settings.window, rate)
      and sound.skips_padding == settings.skips_padding
  }

  claim if succeeds { are_measured(result, settings) }
  claim every bytes: List<u8> {
    if have_heard(meters, bytes, encoding) {
      match problem_with_sound(bytes, encoding, rate, settings) {
        none => succeeds and are_channels_in(result, bytes, encoding, rate, settings)
        some(problem) => fails Unusable(problem)
      }
    }
  }

  // A channel's meter heard the only samples that the channel can have.
  prove every bytes: List<u8> {
    every samples: List<Sample> {
      every channel, sound in meters {
        if have_heard(meters, bytes, encoding) and pcm.encodes(bytes, encoding, channel, samples) {
          samples == sound.heard
        }
      }
    }
  }

  if meters.any(sound => sound.count < sound.window) { fail Unusable.too_short }
  meters.map(sound => from_meter(sound, encoding.depth, rate) else fail Unusable.too_padded)
}

// Says that each meter has heard just its own channel of `bytes`.
spec fn have_heard(meters: [Meter], bytes: [u8], encoding: Encoding) -> Bool {
  every channel, sound in meters { pcm.encodes(bytes, encoding, channel, sound.heard) }
}

// Gives each channel's samples to its meter.
fn add_blocks(edit meters: List<Meter>, bytes: [u8], encoding: Encoding) {
  require meters.size == encoding.channels, bytes.size % encoding.block_size() == 0
  claim meters.size == old meters.size and every channel, sound in meters {
    sound.window == (old meters)[channel].window
      and sound.skips_padding == (old meters)[channel].skips_padding
      and (old meters)[channel].heard.is_prefix_of(sound.heard)
      and pcm.encodes(bytes, encoding, channel, sound.heard[(old meters)[channel].heard.size..])
  }

  for channel in 0..meters.size { add_samples(edit meters[channel], bytes, encoding, channel) }
}

// Adds one channel's sample from each block in `bytes`.
fn add_samples(edit sound: Meter, bytes: [u8], encoding: Encoding, channel: Int) {
  require 0 <= channel < encoding.channels, bytes.size % encoding.block_size() == 0
  claim sound.window == old sound.window and sound.skips_padding == old sound.skips_padding
  claim (old sound.heard).is_prefix_of(sound.heard)
  claim pcm.encodes(bytes, encoding, channel, sound.heard[old sound.count..])

  // Each arm gets its own copy of the loop. A single loop that chose at each sample was slower.
  match encoding.depth {
    :bits_8 if encoding.is_unsigned => add_each(edit sound, bytes, encoding, channel, :bits_8, true)
    :bits_8 => add_each(edit sound, bytes, encoding, channel, :bits_8, false)
    :bits_16 => add_each(edit sound, bytes, encoding, channel, :bits_16, false)
    :bits_24 => add_each(edit sound, bytes, encoding, channel, :bits_24, false)
    :bits_32 => add_each(edit sound, bytes, encoding, channel, :bits_32, false)
  }
}

inline fn add_each(
  edit sound: Meter,
  bytes: [u8],
  encoding: Encoding,
  channel: Int,
  depth: Depth,
  is_unsigned: Bool,
) {
  require 0 <= channel < encoding.channels, bytes.size % encoding.block_size() == 0
  proved require depth == encoding.depth and is_unsigned == encoding.is_unsigned
  claim sound.window == old sound.window and sound.skips_padding == old sound.skips_padding
  claim (old sound.heard).is_prefix_of(sound.heard)
  claim pcm.encodes(bytes, encoding, channel, sound.heard[old sound.count..])

  block_size = encoding.block_size()
  var at = channel * depth.bytes
  while at <= bytes.size - depth.bytes {
    invariant at == (sound.count - old sound.count) * block_size + channel * depth.bytes
    invariant (sound.count - old sound.count) * block_size <= bytes.size
    invariant every i in 0..sound.count - old sound.count {
      sound.heard[old sound.count + i] == pcm.sample_in(bytes, encoding, channel, i * block_size)
    }

    sound.add(if is_unsigned { pcm.from_unsigned(bytes[at]) } else { depth.sample_at(bytes, at) })
    at += block_size
  }
}

// Returns none if the samples, less any padding that's skipped, don't fill a window.
pub fn from_meter(sound: Meter, depth: Depth, rate: SampleRate) -> Chapter? {
  claim (result is none) == (meter.noise_length(sound.heard, sound.skips_padding) < sound.window)
  claim if result is some(chapter) {
    chapter.samples == sound.heard
      and chapter.rate == rate
      and is_measured(chapter, depth, sound.window, sound.skips_padding)
  }

  Measurement { count, energy, peak, quietest, padding } = try sound.measurement()
  Chapter {
    rms: rms_level(energy, count, depth),
    peak: rms_level(i128(peak) * peak, 1, depth),
    noise: rms_level(quietest.energy, sound.window, depth),
    rate,
    sample_count: count,
    padding,
    quietest_start: quietest.start,
    is_mostly_zeros: sound.window / 2 < quietest.zeros < sound.window,
    samples: sound.heard,
  }
}

fn rms_level(energy: i128, count: Int, depth: Depth) -> Level {
  require energy >= 0, count >= 1
  claim is_rms(result, energy, count, depth)

  Level(Ratio { energy, full_scale: i128(count) * depth.largest * depth.largest })
}
