fn rounded(energy: i128, full_scale: i128) -> Rounded? {
  Level(Ratio { energy, full_scale }).rounded
}

test "a level is rounded down, up and to the nearest hundredth" {
  expect rounded(1, 4) == Rounded { down: -6.03, up: -6.02, nearest: -6.02 }  // -6.0206
  expect rounded(1, 7) == Rounded { down: -8.46, up: -8.45, nearest: -8.45 }  // -8.4510
  expect rounded(1, 5) == Rounded { down: -6.99, up: -6.98, nearest: -6.99 }  // -6.9897
  expect rounded(2, 1) == Rounded { down: 3.01, up: 3.02, nearest: 3.01 }     // 3.0103
}

test "a power of ten is exact" {
  expect rounded(7, 7) == Rounded { down: 0, up: 0, nearest: 0 }
  expect rounded(3, 3_000_000) == Rounded { down: -60, up: -60, nearest: -60 }
}

test "a difference too small for a float still counts" {
  large = i128(1_000_000_000_000_000) * 1_000_000_000_000_000
  expect rounded(large + 1, 100 * large) == Rounded { down: -20, up: -19.99, nearest: -20 }
  expect rounded(large - 1, 100 * large) == Rounded { down: -20.01, up: -20, nearest: -20 }
}

test "the most extreme ratios have levels" {
  expect rounded(1, i128.max_value())?.nearest == -382.31
  expect rounded(i128.max_value(), 1)?.nearest == 382.31
}

test "silence has no level" { expect rounded(0, 9) is none }

test "a level is twenty times the logarithm of the amplitudes' ratio" (sample: u32, largest: u32) {
  (top, bottom) = (i128(sample) + 1, i128(largest) + 1)
  level = rounded(top * top, bottom * bottom) else panic("it isn't silent")
  expected = 20.0 * (F64(top) / F64(bottom)).log10()
  expect F64(level.down) - 1e-9 <= expected <= F64(level.up) + 1e-9
  expect (F64(level.nearest) - expected).abs() <= 0.005 + 1e-9
}
