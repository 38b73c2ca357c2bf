fn measure(samples: [Sample], window: Window) -> Measurement? {
  var meter = Meter(window)
  for sample in samples { meter.add(sample) }
  meter.measurement()
}

test "the quietest stretch needn't start at a multiple of the window" {
  expect measure([9, -9, 1, -2, 1, 9], 3)
    == Measurement { count: 6, energy: 249, peak: 9, quietest: Stretch { start: 2, energy: 6 } }
}

test "the quietest stretch may be the first or the last, and a tie goes to the earliest" {
  expect measure([1, 1, 5, 5, 5], 2)?.quietest == Stretch { start: 0, energy: 2 }
  expect measure([5, 5, 5, 1, 1], 2)?.quietest == Stretch { start: 3, energy: 2 }
  expect measure([5, 0, 0, 5, 0, 0], 2)?.quietest == Stretch { start: 1, energy: 0 }
}

test "the samples have to fill a window" {
  expect measure([], 1) is none
  expect measure([3, 4], 3) is none
  expect measure([3, 4], 2)?.quietest == Stretch { start: 0, energy: 25 }
}

test "the loudest samples don't overflow" {
  loudest = measure(List.filled(8, Sample(-0x8000_0000)), 4) else panic("they fill a window")
  expect loudest.peak == 0x8000_0000
  expect loudest.energy == i128(1) << 65 and loudest.quietest.energy == i128(1) << 64
}

type SmallWindow = Int where 1 <= it <= 6

test "agrees with adding up every stretch afresh" (samples: List<Sample>, window: SmallWindow) {
  squares = samples.map(sample => i128(sample) * sample)
  var stretches = List<Stretch>()
  for start in 0..=samples.size - window {
    stretches.push(Stretch { start, energy: squares[start..start + window].sum() })
  }

  expected = stretches.min_by(stretch => stretch.energy).map(quietest => Measurement {
    count: samples.size,
    energy: squares.sum(),
    peak: samples.map(sample => Int(sample).abs()).max() else panic("there's a stretch"),
    quietest,
  })

  expect measure(samples, window) == expected
}
