import ./decibels { Decibels }
import ./helpers { chapter_of, usual_limits }

// These are the gains that the usual limits allow each chapter.
fn middling() -> Chapter { chapter_of([5000, -300, 10]) }  // -1.9 to 3.0
fn quiet() -> Chapter { chapter_of([3000, -300, 10]) }     // 2.5 to 7.4
fn loud() -> Chapter { chapter_of([9000, -300, 10]) }      // -7.0 to -2.1
fn blank() -> Chapter { chapter_of([0, 0, 0]) }

test "the passing gains are those that every chapter allows" {
  expect passing([middling()], usual_limits) == Span { lowest: -1.9, highest: 3.0 }
  expect passing([middling(), quiet()], usual_limits) == Span { lowest: 2.5, highest: 3.0 }
  expect passing([middling(), loud()], usual_limits) is none
  expect passing([middling(), blank()], usual_limits) is none
}

test "a range that lies between two tenths allows no gain" {
  // The RMS is -21.085 dB.
  expect passing([middling()], Limits { ..usual_limits, min_rms: -20.08, max_rms: -19.99 }) is none
  expect passing([middling()], Limits { ..usual_limits, min_rms: -20.09, max_rms: -19.99 })
    == Span { lowest: 1.0, highest: 1.0 }
}

test "the best gain is no change, or else the middle one" {
  expect Span { lowest: -0.1, highest: 4.0 }.best() == 0
  expect Span { lowest: 1.0, highest: 2.0 }.best() == 1.5
  expect Span { lowest: 1.0, highest: 1.1 }.best() == 1.0
  expect Span { lowest: -1.1, highest: -1.0 }.best() == -1.1
}

test "a conflict names the chapters on both sides, and no bystander" {
  expect conflicts([middling(), quiet()], usual_limits) == []

  in_between = chapter_of([4500, -300, 10])  // -1.0 to 3.9
  expect conflicts([quiet(), chapter_of([6000, -300, 10]), in_between], usual_limits) == [
    Demand { chapter: 0, limit: :min_rms, allowed: :at_least(2.5) },
    Demand { chapter: 1, limit: :max_rms, allowed: :at_most(1.5) },
  ]
}

test "a conflict names more than its worst offenders" {
  expect conflicts([middling(), loud(), quiet()], usual_limits).map(demand => demand.chapter)
    == [0, 1, 2]
}

test "a chapter can conflict with itself" {
  expect conflicts([chapter_of([3000, -300, 30])], usual_limits) == [
    Demand { chapter: 0, limit: :min_rms, allowed: :at_least(2.5) },
    Demand { chapter: 0, limit: :max_noise, allowed: :at_most(0.7) },
  ]
}

test "a blank chapter neither blames the others nor hides their conflicts" {
  silent = Demand { chapter: 0, limit: :min_rms, allowed: :nothing }
  expect conflicts([blank()], usual_limits) == [silent]
  expect conflicts([blank(), middling()], usual_limits) == [silent]
  expect conflicts([blank(), middling(), loud()], usual_limits).size == 3
}

// The model follows the spec's words: it scales the samples in floats, and measures them again. The
// window is one sample, as in `chapter_of`.
fn model_meets(samples: [i32], limits: Limits, limit: Limit, tenths: Int) -> Bool {
  factor = F64(10).pow(F64(tenths) / 200.0)
  sizes = samples.map(sample => (F64(sample) * factor).abs())
  var squares = 0.0
  for size in sizes { squares += size * size }

  rms = model_decibels((squares / F64(sizes.size)).sqrt())
  match limit {
    :min_rms => rms >= F64(limits.min_rms)
    :max_rms => rms <= F64(limits.max_rms)
    :max_peak => sizes.all(size => model_decibels(size) < F64(limits.max_peak))
    :max_noise => sizes.any(size => model_decibels(size) < F64(limits.max_noise))
  }
}

fn model_decibels(amplitude: F64) -> F64 { 20.0 * (amplitude / 32_767.0).log10() }

// At these sizes some books pass, and any limit can be in conflict. Floats can't judge a level
// that's exactly at a limit, so limits.tests has those cases.
data Take { speech: u8, peak: u8, noise: u8 }

fn Take.samples(self) -> List<i32> {
  var samples = List.filled(40, 2000 + 8 * i32(@speech))
  samples.extend([-80 * i32(@peak), i32(@noise) / 6])
  samples
}

// The gains, in tenths, at which the model says that a chapter meets a limit.
data Trial { chapter: Size, limit: Limit, gains: Set<Int> }

test "agrees with trying every gain on the samples" (
  first: Take,
  second: Take,
  third: Take,
  nudge: u8,
) {
  takes = [first.samples(), second.samples(), third.samples()]
  limits = Limits { ..usual_limits, min_rms: Decibels.units(-2300 + nudge) }
  book = takes.map(samples => chapter_of(samples))

  // Every take is too quiet at -12 dB, and too loud at +12 dB.
  tried = List.filled_by(241, i => i - 120)
  var trials = List<Trial>()
  for index, samples in takes {
    for limit in Limit.all {
      met = tried.filter(tenths => model_meets(samples, limits, limit, tenths))
      trials.push(Trial { chapter: index, limit, gains: Set.of(met) })
    }
  }

  span = passing(book, limits)
  expect tried.filter(tenths => span is some(found) and found.has(Gain.units(tenths)))
    == tried.filter(tenths => trials.all(trial => trial.gains.has(tenths)))

  blamed = trials.filter(trial => trials.any(other => not trial.gains.has_any(other.gains)))
  expect conflicts(book, limits).map(demand => (demand.chapter, demand.limit))
    == blamed.map(trial => (trial.chapter, trial.limit))
}
