fn measure(samples: [Sample], window: Window, skips_padding: Bool = false) -> Measurement? {
  var meter = Meter(window, skips_padding)
  for sample in samples { meter.add(sample) }
  meter.measurement()
}

test "the quietest stretch needn't start at a multiple of the window" {
  expect measure([9, -9, 1, -2, 1, 9], 3) == Measurement {
    count: 6,
    energy: 249,
    peak: 9,
    quietest: Stretch { start: 2, energy: 6, zeros: 0 },
  }
}

test "the quietest stretch may be the first or the last, and a tie goes to the earliest" {
  expect measure([1, 1, 5, 5, 5], 2)?.quietest == Stretch { start: 0, energy: 2, zeros: 0 }
  expect measure([5, 5, 5, 1, 1], 2)?.quietest == Stretch { start: 3, energy: 2, zeros: 0 }
  expect measure([5, 0, 0, 5, 0, 0], 2)?.quietest == Stretch { start: 1, energy: 0, zeros: 2 }
}

test "the samples have to fill a window" {
  expect measure([], 1) is none
  expect measure([3, 4], 3) is none
  expect measure([3, 4], 2)?.quietest == Stretch { start: 0, energy: 25, zeros: 0 }
}

test "the loudest samples don't overflow" {
  loudest = measure(List.filled(8, Sample(-0x8000_0000)), 4) else panic("they fill a window")
  expect loudest.peak == 0x8000_0000
  expect loudest.energy == i128(1) << 65 and loudest.quietest.energy == i128(1) << 64
}

type SmallWindow = Int where 1 <= it <= 6

test "agrees with adding up every stretch afresh" (samples: List<Sample>, window: SmallWindow) {
  squares = samples.map(sample => i128(sample) * sample)
  var stretches = List<Stretch>()
  for start in 0..=samples.size - window {
    zeros = samples[start..start + window].count(sample => sample == 0)
    stretches.push(Stretch { start, energy: squares[start..start + window].sum(), zeros })
  }

  expected = stretches.min_by(stretch => stretch.energy).map(quietest => Measurement {
    count: samples.size,
    energy: squares.sum(),
    peak: samples.map(sample => Int(sample).abs()).max() else panic("there's a stretch"),
    quietest,
  })

  expect measure(samples, window) == expected
}

fn unpadded(samples: [Sample], window: Window) -> Stretch? {
  measure(samples, window, skips_padding: true)?.quietest
}

test "with the padding skipped, a stretch may start or end right next to it" {
  expect unpadded([0, 0, 0, 1, 2, 9, 9, 0], 2) == Stretch { start: 3, energy: 5, zeros: 0 }
  expect unpadded([0, 9, 9, 2, -1, 0, 0, 0], 2) == Stretch { start: 3, energy: 5, zeros: 0 }
  expect unpadded([0, 1, 0, 9, 0, 1, 0], 2) == Stretch { start: 1, energy: 1, zeros: 1 }
}

test "zeros between sounds aren't padding, and nor is pure silence" {
  expect unpadded([0, 0, 5, 0, 0, 0, 5, 0, 0], 2) == Stretch { start: 3, energy: 0, zeros: 2 }
  expect unpadded([0, 0, 0], 2) == Stretch { start: 0, energy: 0, zeros: 2 }
  expect unpadded([0], 2) is none
}

test "the samples between the padding have to fill a window" {
  expect unpadded([0, 0, 3, 0, 4, 0, 0], 3) == Stretch { start: 2, energy: 25, zeros: 1 }
  expect unpadded([0, 0, 3, 0, 4, 0, 0], 4) is none
}

test "padding still counts toward everything but the quietest stretch" {
  expect measure([0, 0, 3, -4, 0], 2, skips_padding: true) == Measurement {
    count: 5,
    energy: 25,
    peak: 4,
    quietest: Stretch { start: 2, energy: 25, zeros: 0 },
    padding: Padding { at_start: 2, at_end: 1 },
  }
}

test "skipping the padding finds the stretch that trimming it by hand does" {
  (size, window) = (each(0..=7), each(1..=4))

  // This tries every list of this size that's made of 0, 1 and 2.
  for digits in 0..3.pow(size) {
    samples = List.filled_by(size, at => Sample(digits / 3.pow(at) % 3))
    first = samples.find_where(sample => sample != 0) else 0
    last = samples.find_last_where(sample => sample != 0) else (size - 1)
    trimmed = measure(samples[first..last + 1], window)?.quietest
    expect unpadded(samples, window)
      == trimmed.map(stretch => Stretch { ..stretch, start: first + stretch.start })
  }
}
