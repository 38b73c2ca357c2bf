// The invariants of the loop in `measure`, and the lemma that keeps them.

part of measuring

spec fn are_set_up(
  meters: [Meter],
  encoding: Encoding,
  window: Window,
  settings: Settings,
) -> Bool {
  meters.size == encoding.channels and every meter in meters {
    meter.window() == window and meter.skips_padding == settings.skips_padding
  }
}

// Says that the meters have heard the blocks from `start` up to the input's position, if the file
// held still.
spec fn have_kept_up(meters: [Meter], input: io.Reader, start: Size, encoding: Encoding) -> Bool {
  (input.position() - start) % encoding.block_size() == 0 and every contents: List<u8> {
    if io.holds(input.name, contents) and start <= min(contents.size, input.end) {
      start <= input.position() <= min(contents.size, input.end)
        and have_heard(meters, contents[start..input.position()], encoding)
    }
  }
}

// Meters that had heard a file from `start` up to `cut`, and then heard the next `size` bytes, have
// heard both parts as one.
proof fn heard_in_parts(
  earlier: [Meter],
  meters: [Meter],
  start: Int,
  cut: Int,
  size: Int,
  encoding: Encoding,
) {
  claim every contents: List<u8> {
    if 0 <= start <= cut <= cut + size <= contents.size
        and have_heard(earlier, contents[start..cut], encoding)
        and have_also_heard(earlier, meters, contents[cut..cut + size], encoding) {
      have_heard(meters, contents[start..cut + size], encoding)
    }
  } by {
    prove every channel, meter in meters {
      pcm.encodes(contents[start..cut + size], encoding, channel, meter.heard)
    } by {
      pcm.encodes_in_parts(
        contents[start..cut + size],
        cut - start,
        encoding,
        channel,
        meter.heard,
        earlier[channel].heard.size,
      )
    }
  }
}
