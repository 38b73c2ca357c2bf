import ./helpers { chapter_of, usual_limits }

// These are the gains that the usual limits allow each chapter.
fn middling() -> Chapter { chapter_of([5000, -300, 10]) }  // -1.9 to 3.0
fn quiet() -> Chapter { chapter_of([3000, -300, 10]) }     // 2.5 to 7.4
fn loud() -> Chapter { chapter_of([9000, -300, 10]) }      // -7.0 to -2.1
fn blank() -> Chapter { chapter_of([0, 0, 0]) }

test "the passing gains are those that every chapter allows" {
  expect passing([middling()], usual_limits) == Span { lowest: -1.9, highest: 3.0 }
  expect passing([middling(), quiet()], usual_limits) == Span { lowest: 2.5, highest: 3.0 }
  expect passing([middling(), loud()], usual_limits) is none
  expect passing([middling(), blank()], usual_limits) is none
}

test "a range that lies between two tenths allows no gain" {
  // The RMS is -21.085 dB.
  expect passing([middling()], Limits { ..usual_limits, min_rms: -20.08, max_rms: -19.99 }) is none
  expect passing([middling()], Limits { ..usual_limits, min_rms: -20.09, max_rms: -19.99 })
    == Span { lowest: 1.0, highest: 1.0 }
}

test "the best gain is no change, or else the middle one" {
  expect Span { lowest: -0.1, highest: 4.0 }.best() == 0
  expect Span { lowest: 1.0, highest: 2.0 }.best() == 1.5
  expect Span { lowest: 1.0, highest: 1.1 }.best() == 1.0
  expect Span { lowest: -1.1, highest: -1.0 }.best() == -1.1
}

test "a conflict names the chapters on both sides, and no bystander" {
  expect conflicts([middling(), quiet()], usual_limits) == []

  in_between = chapter_of([4500, -300, 10])  // -1.0 to 3.9
  expect conflicts([quiet(), chapter_of([6000, -300, 10]), in_between], usual_limits) == [
    Demand { chapter: 0, limit: :min_rms, allowed: :at_least(2.5) },
    Demand { chapter: 1, limit: :max_rms, allowed: :at_most(1.5) },
  ]
}

test "a conflict names more than its worst offenders" {
  expect conflicts([middling(), loud(), quiet()], usual_limits).map(demand => demand.chapter)
    == [0, 1, 2]
}

test "a chapter can conflict with itself" {
  expect conflicts([chapter_of([3000, -300, 30])], usual_limits) == [
    Demand { chapter: 0, limit: :min_rms, allowed: :at_least(2.5) },
    Demand { chapter: 0, limit: :max_noise, allowed: :at_most(0.7) },
  ]
}

test "a blank chapter neither blames the others nor hides their conflicts" {
  silent = Demand { chapter: 0, limit: :min_rms, allowed: :nothing }
  expect conflicts([blank()], usual_limits) == [silent]
  expect conflicts([blank(), middling()], usual_limits) == [silent]
  expect conflicts([blank(), middling(), loud()], usual_limits).size == 3
}
