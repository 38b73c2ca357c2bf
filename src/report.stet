// Puts the results into words.

import unicode
import ./chapter { Chapter }
import ./decibels { Level }
import ./timing { SampleRate, clock_time }

// `names` has the name of each chapter, in the same order.
pub fn measurements(names: [Text], chapters: [Chapter], rate: SampleRate) -> Text {
  require names.size == chapters.size

  var rows: List<List<Text>> = [
    ["Chapter", "Length", "RMS dB", "Peak dB", "Noise dB", "Quietest at"],
  ]
  for index, measured in chapters {
    rows.push([
      names[index],
      clock_time(measured.sample_count, rate),
      level_text(measured.rms),
      level_text(measured.peak),
      level_text(measured.noise),
      clock_time(measured.quietest_start, rate),
    ])
  }

  unicode.format_table(rows, [:left, :right, :right, :right, :right, :right])
}

fn level_text(level: Level) -> Text {
  if level.rounded is some(rounded) { "{rounded.nearest}" } else { "-inf" }
}
