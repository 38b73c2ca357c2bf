// The publisher's limits, the gains that each one allows a chapter, and how to round next to one.

import ./chapter { Chapter }
import ./decibels { Decibels, Level, Rounded, excess }

pub type Gain = Decimal(1)

// The other claims count a gain's units as tenths, and a level's as hundredths. So those have to be
// what the numbers that are typed and printed are made of.
claim Gain.units(10) == 1 and Decibels.units(100) == 1

// A limit above 0 dB would let a gain clip the audio. The lower end is far below any level that a
// file can have, and keeps the arithmetic in range.
pub type Threshold = Decibels where -1000 <= it <= 0, "must be from -1000 to 0 dB"

pub data Limits {
  min_rms: Threshold,
  max_rms: Threshold,
  max_peak: Threshold,
  max_noise: Threshold,
} where min_rms <= max_rms

pub type Limit = min_rms | max_rms | max_peak | max_noise

// Says that a chapter's true level meets a limit after a gain of this many tenths of a decibel. A
// gain adds to every level, which is the same as taking it off the threshold.
pub spec fn meets(chapter: Chapter, limits: Limits, limit: Limit, tenths: Int) -> Bool {
  match limit {
    :min_rms => excess(chapter.measured.rms.ratio, limits.min_rms.units - 10 * tenths) >= 0
    :max_rms => excess(chapter.measured.rms.ratio, limits.max_rms.units - 10 * tenths) <= 0
    :max_peak => excess(chapter.measured.peak.ratio, limits.max_peak.units - 10 * tenths) < 0
    :max_noise => excess(chapter.measured.noise.ratio, limits.max_noise.units - 10 * tenths) < 0
  }
}

// A set of gains. Only silence, which no gain changes, allows everything or nothing.
pub type Allowed = everything | nothing | at_least(Gain) | at_most(Gain)

pub fn Allowed.has(self, gain: Gain) -> Bool {
  // The report words a bound as "or higher" or "or lower", so the bound itself is allowed.
  claim result
    == (self is :everything
      or (self is :at_least(lowest) and gain.units >= lowest.units)
      or (self is :at_most(highest) and gain.units <= highest.units))

  match self {
    :everything => true
    :nothing => false
    :at_least(lowest) => gain >= lowest
    :at_most(highest) => gain <= highest
  }
}

pub fn Limits.allowed(self, chapter: Chapter, limit: Limit) -> Allowed {
  claim every gain: Gain { result.has(gain) == meets(chapter, self, limit, gain.units) } by {
    // For each limit, the rounded level gives the same answer as the true one.
    decibels.compares_exactly(chapter.measured.rms, @min_rms.units - 10 * gain.units)
    decibels.compares_exactly(chapter.measured.rms, @max_rms.units - 10 * gain.units)
    decibels.compares_exactly(chapter.measured.peak, @max_peak.units - 10 * gain.units)
    decibels.compares_exactly(chapter.measured.noise, @max_noise.units - 10 * gain.units)
  }

  match limit {
    :min_rms => reaching(chapter.measured.rms, @min_rms)
    :max_rms => not_above(chapter.measured.rms, @max_rms)
    :max_peak => under(chapter.measured.peak, @max_peak)
    :max_noise => under(chapter.measured.noise, @max_noise)
  }
}

fn reaching(level: Level, floor: Threshold) -> Allowed {
  rounded = level.rounded else return :nothing
  :at_least(Gain.units((floor - rounded.down).units.ceil_div(10)))
}

fn not_above(level: Level, ceiling: Threshold) -> Allowed {
  rounded = level.rounded else return :everything
  :at_most(Gain.units((ceiling - rounded.up).units.floor_div(10)))
}

fn under(level: Level, ceiling: Threshold) -> Allowed {
  rounded = level.rounded else return :everything
  :at_most(Gain.units((ceiling - 0.01 - rounded.down).units.floor_div(10)))
}

// Says that a number, taken at face value, meets a limit.
pub spec fn seems_to_meet(printed: Decibels, limits: Limits, limit: Limit) -> Bool {
  match limit {
    :min_rms => printed >= limits.min_rms
    :max_rms => printed <= limits.max_rms
    :max_peak => printed < limits.max_peak
    :max_noise => printed < limits.max_noise
  }
}

// Says that `printed` is `level`, rounded one way or the other, or is none for silence.
pub spec fn is_rounding(printed: Decibels?, level: Level) -> Bool {
  match level.rounded {
    none => printed is none
    some(rounded) => printed == rounded.down or printed == rounded.up
  }
}

// A chapter's levels as they're printed. Silence is none.
pub data Readings { rms: Decibels?, peak: Decibels?, noise: Decibels? }

pub spec fn Readings.judged_by(self, limit: Limit) -> Decibels? {
  match limit {
    :min_rms | :max_rms => @rms
    :max_peak => @peak
    :max_noise => @noise
  }
}

// Rounds each level to the nearest hundredth, unless that would put it on the wrong side of a
// limit.
pub fn Limits.readings(self, chapter: Chapter) -> Readings {
  claim is_rounding(result.rms, chapter.measured.rms)
  claim is_rounding(result.peak, chapter.measured.peak)
    and is_rounding(result.noise, chapter.measured.noise)
  claim every limit: Limit {
    if result.judged_by(limit) is some(printed) {
      seems_to_meet(printed, self, limit) == meets(chapter, self, limit, 0)
    }
  } by {
    // For each limit, `down` and `up` tell which side of it the true level is on.
    decibels.compares_exactly(chapter.measured.rms, @min_rms.units)
    decibels.compares_exactly(chapter.measured.rms, @max_rms.units)
    decibels.compares_exactly(chapter.measured.peak, @max_peak.units)
    decibels.compares_exactly(chapter.measured.noise, @max_noise.units)
  }

  Readings {
    rms: chapter.measured.rms.rounded.map(level => round_for_range(level, @min_rms, @max_rms)),
    peak: chapter.measured.peak.rounded.map(level => round_for_ceiling(level, @max_peak)),
    noise: chapter.measured.noise.rounded.map(level => round_for_ceiling(level, @max_noise)),
  }
}

fn round_for_range(level: Rounded, low: Threshold, high: Threshold) -> Decibels {
  if level.down < low <= level.nearest { return level.down }
  if level.nearest <= high < level.up { return level.up }
  level.nearest
}

fn round_for_ceiling(level: Rounded, ceiling: Threshold) -> Decibels {
  if level.down < ceiling <= level.nearest { level.down } else { level.nearest }
}
