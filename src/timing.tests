test "a window is rounded up to whole samples" {
  expect window_of(500ms, 44_100) == 22_050
  expect window_of(5ms, 44_100) == 221
  expect window_of(1us, 1) == 1
}

test "an empty or enormous window is refused" {
  expect window_of(0s, 44_100) is none
  expect window_of(2s, Int.max_value()) is none
}

test "a time has minutes, seconds and milliseconds" {
  expect clock_time(0, 44_100) == "0:00.000"
  expect clock_time(44_099, 44_100) == "0:00.999"
  expect clock_time(3_725_050, 1000) == "62:05.050"
}
