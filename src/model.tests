// A slow model of the whole command, written from the spec. It shares no code with the program: it
// measures the samples in floats, and tries every gain.
//
// Floats can't judge a level that's exactly at a limit. That takes a peak at full scale, or a
// multiple of ten samples, so give the model neither. limits.tests has those cases.

// A limit's position in `limits` is its position in these. Limits are in hundredths of a decibel.
const limit_words: List<Text> = ["RMS at least", "RMS at most", "peak under", "noise under"]
const violations: List<Text> = ["RMS too low", "RMS too high", "peak too high", "noise too high"]

// A raw file, a mono WAV or one channel of a stereo WAV. The window is in samples.
pub data Track {
  name: Text,
  samples: List<Int>,
  bits: Int,
  rate: Int,
  window: Int,
  skips_padding: Bool,
}

pub data Job { chapters: List<Track>, limits: List<Int> }

// The exit code, the report's lines with single spaces between their words, and any message.
pub data Outcome { exit_code: Int, lines: List<Text>, stderr: Text = "" }

// The gains, in tenths, at which a chapter meets a limit.
data Trial { chapter: Int, limit: Int, gains: List<Int> }

// No level that the tests make is further than this from a limit, in tenths.
const widest_gain = 1000

pub fn Job.outcome(self) -> Outcome {
  if @chapters.first_where(track => track.starts().is_empty()) is some(track) {
    file = track.name.cut(' ').0
    reason = "the sound between a channel's padding is shorter than the --window that noise is measured over"
    return Outcome { exit_code: 2, lines: [], stderr: "levelcheck: {file}: {reason}\n" }
  }

  pads = if @chapters[0].skips_padding { " Start pad End pad" } else { "" }
  var lines: List<Text> = ["Chapter Length{pads} RMS dB Peak dB Noise dB Quietest at With no gain"]
  var trials = List<Trial>()
  tried = List.filled_by(2 * widest_gain + 1, i => i - widest_gain)
  for chapter, track in @chapters {
    lines.push("{track.name} {@row(track)}")
    for limit, level in track.levels() {
      gains = tried.filter(tenths => @meets(limit, level + 10.0 * F64(tenths)))
      trials.push(Trial { chapter, limit, gains })
    }
  }

  if @chapters.any(track => track.levels()[3] == -F64.infinity()) {
    lines.push(
      "A noise floor of -inf is pure silence. It passes, but says nothing of the room's noise."
    )
  }

  for track in @chapters {
    start = track.quietest_start()
    zeros = track.samples[start..start + track.window].count(sample => sample == 0)
    if 0.5 < F64(zeros) / F64(track.window) < 1.0 {
      lines.push("{track.name}: the quietest stretch is mostly zeros, so the room may be noisier.")
    }
  }

  lines.push("")
  passing = tried.filter(tenths => trials.all(trial => trial.has(tenths)))
  if passing.is_empty() {
    Outcome { exit_code: 1, lines: lines + @conflict_lines(trials) }
  } else {
    Outcome { exit_code: 0, lines: lines + advice_lines(passing) }
  }
}

fn Trial.has(self, tenths: Int) -> Bool {
  @gains.get(@gains.partition_point(gain => gain < tenths)) == tenths
}

// Returns the RMS in hundredths of a decibel, which is minus infinity for silence.
fn Track.level(self, samples: [Int]) -> F64 {
  var squares = 0.0
  for sample in samples { squares += F64(sample) * F64(sample) }
  2000.0 * ((squares / F64(samples.size)).sqrt() / F64((1 << (@bits - 1)) - 1)).log10()
}

fn is_silent(samples: [Int]) -> Bool { samples.all(sample => sample == 0) }

// Returns where each stretch starts that may be the noise floor.
fn Track.starts(self) -> List<Int> {
  starts = List.filled_by(@samples.size - @window + 1, start => start)
  if not @skips_padding or is_silent(@samples) { return starts }
  starts.filter(
    start => not is_silent(@samples[..start + 1]) and not is_silent(@samples[start + @window - 1..])
  )
}

// Returns the number of samples and, if padding is skipped, how many at each end are in no stretch
// that may be the noise floor.
fn Track.lengths(self) -> List<Int> {
  if not @skips_padding { return [@samples.size] }
  starts = @starts()
  [@samples.size, starts[0], @samples.size - (starts[starts.size - 1] + @window)]
}

fn Track.quietest_start(self) -> Int {
  @starts().min_by(start => @samples[start..start + @window].sum(sample => i128(sample) * sample))
    else panic("a chapter fills the window")
}

// Returns the level that each limit judges.
fn Track.levels(self) -> List<F64> {
  peak = @samples.max_by(sample => sample.abs()) else panic("a chapter has samples")
  start = @quietest_start()
  [@level(@samples), @level(@samples), @level([peak]), @level(@samples[start..start + @window])]
}

fn Job.meets(self, limit: Int, level: F64) -> Bool {
  match limit {
    0 => level >= F64(@limits[0])
    1 => level <= F64(@limits[1])
    else => level < F64(@limits[limit])
  }
}

fn Job.row(self, track: Track) -> Text {
  levels = track.levels()
  broken = [0, 1, 2, 3].filter(limit => not @meets(limit, levels[limit]))
  [
    track.lengths().map(samples => track.time(samples)).join(" "),
    @reading(levels[0], [0, 1]),
    @reading(levels[2], [2]),
    @reading(levels[3], [3]),
    track.time(track.quietest_start()),
    if broken.is_empty() { "passes" } else { broken.map(limit => violations[limit]).join(", ") },
  ].join(" ")
}

fn Track.time(self, samples: Int) -> Text {
  ms = samples * 1000 / @rate
  "{ms / 60_000}:{(ms / 1000 % 60).zero_pad(2)}.{(ms % 1000).zero_pad(3)}"
}

// Returns the nearest hundredth that's on the same side of these limits as the level.
fn Job.reading(self, level: F64, limits: [Int]) -> Text {
  if level == -F64.infinity() { return "-inf" }
  fair = [level.floor(), level.ceil()].filter(
    shown => limits.all(limit => @meets(limit, shown) == @meets(limit, level))
  )
  nearest = fair.min_by(shown => (shown - level).abs()) else panic("one neighbor is fair")
  (nearest / 100.0).to_fixed(2)
}

fn gain_words(tenths: Int) -> Text {
  sign = if tenths > 0 { "+" } else if tenths < 0 { "-" } else { "" }
  "{sign}{tenths.abs() / 10}.{tenths.abs() % 10} dB"
}

fn advice_lines(passing: [Int]) -> List<Text> {
  advice = if passing.has(0) {
    "0.0 dB (no change)"
  } else {
    gain_words(passing[(passing.size - 1) / 2])
  }

  range = if passing.size == 1 {
    "that gain, and at no other"
  } else {
    "any gain from {gain_words(passing[0])} to {gain_words(passing[passing.size - 1])}"
  }

  ["Recommended gain: {advice}", "Every chapter meets every limit at {range}."]
}

fn Job.conflict_lines(self, trials: [Trial]) -> List<Text> {
  blamed = trials.filter(
    trial => trial.gains.is_empty()
      or trials.any(
        other => not other.gains.is_empty() and not other.gains.any(gain => trial.has(gain))
      )
  )

  var lines: List<Text> = [
    "No gain in whole tenths of a decibel meets every limit. These conflict:",
    "",
    "Chapter Limit Gain needed",
  ]

  // The worst of a group is the one that the fewest gains satisfy.
  for trial in blamed.sorted_by(trial => (trial.limit != 0, trial.gains.size)) {
    need = if trial.gains.is_empty() {
      "none is enough, since the chapter is silent"
    } else if trial.limit == 0 {
      "{gain_words(trial.gains[0])} or higher"
    } else {
      "{gain_words(trial.gains[trial.gains.size - 1])} or lower"
    }

    threshold = (F64(@limits[trial.limit]) / 100.0).to_fixed(2)
    lines.push("{@chapters[trial.chapter].name} {limit_words[trial.limit]} {threshold} dB {need}")
  }

  lines
}
