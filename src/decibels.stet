// Levels in decibels, with no rounding error.
//
// A level is nearly always irrational, so it's kept as the two hundredths of a decibel on either
// side of it. Those are found with whole numbers, and they settle any comparison with a limit.

import big { Integer, power }

pub type Decibels = Decimal(2)

// Two sums of squares: that of some samples, and that of as many samples at full scale. The level
// of those samples is 20 log10(sqrt(energy / full_scale)), which is 10 log10(energy / full_scale).
pub data Ratio { energy: i128, full_scale: i128 } where energy >= 0 and full_scale > 0

// Returns a number that's negative, zero or positive as the level is below, at or above a number of
// hundredths of a decibel. The level is at h hundredths when (energy / full_scale)^1000 is 10^h.
// Silence is below every h. Since `power` is 1 for a negative exponent, only one side is scaled.
pub spec fn excess(ratio: Ratio, hundredths: Int) -> Int {
  opaque
  power(ratio.energy, 1000) * power(10, -hundredths)
    - power(ratio.full_scale, 1000) * power(10, hundredths)
}

// A level that's rounded in three ways. `down` and `up` are equal if it's a whole hundredth.
pub data Rounded { down: Decibels, up: Decibels, nearest: Decibels }
  where nearest == down or nearest == up

// Says that comparing with `down` and `up` always gives the same answer as with the true level.
pub spec fn brackets(rounded: Rounded, ratio: Ratio) -> Bool {
  excess(ratio, rounded.down.units) >= 0
    and excess(ratio, rounded.down.units + 1) < 0
    and rounded.up.units
      == rounded.down.units + if excess(ratio, rounded.down.units) == 0 { 0 } else { 1 }
}

// `rounded` is none for pure silence, whose level is minus infinity.
pub type Level { pub readonly ratio: Ratio, pub readonly rounded: Rounded? }
  claim (@rounded is none) == (@ratio.energy == 0)
  claim if @rounded is some(rounded) { brackets(rounded, @ratio) }

pub fn Level.new(ratio: Ratio) -> Level {
  claim result.ratio == ratio

  if ratio.energy == 0 { return Level { ratio, rounded: none } }

  // The estimate only says where to start looking, and which neighbor is nearer.
  estimate = 1000.0 * (F64(ratio.energy) / F64(ratio.full_scale)).log10()
  var down = estimate.floor().to_int() else panic("a ratio of two positive i128s has a logarithm")

  raised = Raised(ratio)
  while raised.compare(down) < 0 { down -= 1 }
  while raised.compare(down + 1) >= 0 { down += 1 }

  up = if raised.compare(down) == 0 { down } else { down + 1 }
  nearest = if estimate - F64(down) < 0.5 { down } else { up }
  rounded = Rounded {
    down: Decibels.units(down),
    up: Decibels.units(up),
    nearest: Decibels.units(nearest),
  }

  Level { ratio, rounded }
}

// Both parts of a Ratio to the power 1000, which are worked out once for several comparisons.
type Raised { ratio: Ratio, energy: Integer, full_scale: Integer }
  claim @energy.value() == power(@ratio.energy, 1000)
  claim @full_scale.value() == power(@ratio.full_scale, 1000)

fn Raised.new(ratio: Ratio) -> Raised {
  claim result.ratio == ratio

  Raised {
    ratio,
    energy: Integer.from_i128(ratio.energy).pow(1000),
    full_scale: Integer.from_i128(ratio.full_scale).pow(1000),
  }
}

// Returns -1, 0 or 1 as the level is below, at or above this many hundredths of a decibel.
fn Raised.compare(self, hundredths: Int) -> Int {
  claim (result < 0) == (excess(@ratio, hundredths) < 0)
  claim (result == 0) == (excess(@ratio, hundredths) == 0)

  scale = Integer.from_int(10).pow(hundredths.abs())
  if hundredths < 0 {
    @energy.mul(scale).compare(@full_scale)
  } else {
    @energy.compare(@full_scale.mul(scale))
  }
}

// The level is above every hundredth before one that it reaches, so it crosses just once.
proof fn crosses_once(ratio: Ratio, lower: Int, higher: Int) {
  require lower < higher, excess(ratio, higher) >= 0
  decreases higher - lower
  claim excess(ratio, lower) > 0

  if lower < higher - 1 { crosses_once(ratio, lower, higher - 1) }
}

// A Level's roundings compare with any hundredth just as the true level does.
pub proof fn compares_exactly(level: Level, hundredths: Int) {
  claim match level.rounded {
    none => excess(level.ratio, hundredths) < 0
    some(rounded) => (excess(level.ratio, hundredths) >= 0) == (rounded.down.units >= hundredths)
      and (excess(level.ratio, hundredths) <= 0) == (rounded.up.units <= hundredths)
  }

  if level.rounded is some(rounded) {
    spec down = rounded.down.units
    if hundredths < down { crosses_once(level.ratio, hundredths, down) }
    if hundredths > down + 1 and excess(level.ratio, hundredths) >= 0 {
      crosses_once(level.ratio, down + 1, hundredths)
    }
  }
}
