import ./helpers { channel_of }

test "a stereo file's channels are named left and then right" {
  book =
    chapters_of("one", [channel_of([1]), channel_of([2])]) + chapters_of("two", [channel_of([3])])
  expect book.map(chapter => chapter.name) == ["one (left)", "one (right)", "two"]
  expect book.map(chapter => chapter.measured.rms.ratio.energy) == [1, 4, 9]
}
