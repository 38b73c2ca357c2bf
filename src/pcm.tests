test "samples are signed and little-endian" {
  bytes: [u8] = [0x01, 0x02, 0x03, 0x04, 0xfe, 0xff, 0xff, 0xff]
  expect Depth.all.map(depth => depth.sample_at(bytes, 0)) == [1, 0x201, 0x3_0201, 0x403_0201]
  expect Depth.all.map(depth => depth.sample_at(bytes, 4)) == [-2, -2, -2, -2]
}

test "both extremes of each depth" {
  depth = each(Depth.all)
  expect depth.sample_at([0xff, 0xff, 0xff, 0x7f], 4 - depth.bytes) == depth.largest
  expect depth.sample_at([0x00, 0x00, 0x00, 0x80], 4 - depth.bytes) == -depth.largest - 1
}

test "a depth is 8, 16, 24 or 32 bits" {
  expect [8, 16, 24, 32].filter_map(bits => Depth.of_bits(bits)) == Depth.all
  expect Depth.of_bits(each(-8, 0, 12, 20, 64)) is none
}

test "an unsigned sample has 128 as its zero" {
  expect [u8(0), 127, 128, 255].map(from_unsigned) == [-128, -1, 0, 127]
}
