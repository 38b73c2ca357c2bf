import ./helpers { chapter_of, usual_limits }

fn all_allowed(limits: Limits, chapter: Chapter) -> List<Allowed> {
  Limit.all.map(limit => limits.allowed(chapter, limit))
}

test "each limit bounds the gain from one side" {
  // The RMS is -21.085 dB, the peak -16.329 dB and the noise -70.309 dB.
  expect all_allowed(usual_limits, chapter_of([5000, -300, 10]))
    == [:at_least(-1.9), :at_most(3.0), :at_most(13.3), :at_most(10.3)]
}

test "a level may be at an end of the RMS range, but has to be under a ceiling" {
  expect all_allowed(usual_limits, chapter_of([32_767]))
    == [:at_least(-23.0), :at_most(-18.0), :at_most(-3.1), :at_most(-60.1)]
}

test "a violation counts even if it would round away" {
  // These are 0.0003 dB above and below zero.
  expect usual_limits.allowed(chapter_of([-32_768]), :max_rms) == :at_most(-18.1)
  expect usual_limits.allowed(chapter_of([32_766]), :min_rms) == :at_least(-22.9)
  expect usual_limits.allowed(chapter_of([32_766]), :max_peak) == :at_most(-3.0)
}

test "silence is under every ceiling, and never loud enough" {
  expect all_allowed(usual_limits, chapter_of([0, 0]))
    == [:nothing, :everything, :everything, :everything]
}

test "a printed level is on the same side of each limit as the true one" {
  just_over = chapter_of([-32_768])
  just_under = chapter_of([32_766])
  expect usual_limits.readings(just_over) == Readings { rms: 0, peak: 0, noise: 0 }
  expect usual_limits.readings(just_under) == Readings { rms: 0, peak: 0, noise: 0 }

  at_zero = Limits { min_rms: 0, max_rms: 0, max_peak: 0, max_noise: 0 }
  expect at_zero.readings(just_over) == Readings { rms: 0.01, peak: 0, noise: 0 }
  expect at_zero.readings(just_under) == Readings { rms: -0.01, peak: -0.01, noise: -0.01 }
}
