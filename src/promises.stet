// What the printed report has to say, for the claims in report.stet and main.stet. None of this is
// built. It spells the words out again on purpose, so that a slip in report.stet isn't made here
// too.

import unicode
import ./chapter { Chapter }
import ./decibels { Decibels }
import ./gains { Demand, Span }
import ./limits { Allowed, Gain, Limit, Limits, meets }
import ./timing { clock_time }

// Says that `text` is the measurements, a blank line and the verdict, and nothing else.
pub spec fn is_report(text: [u8], book: [Chapter], limits: Limits, shows_padding: Bool) -> Bool {
  opaque
  any measurements: Text {
    any verdict: Text {
      joins(text, measurements, verdict, book, limits, shows_padding)
    }
  }
}

pub spec fn joins(
  text: [u8],
  measurements: Text,
  verdict: Text,
  book: [Chapter],
  limits: Limits,
  shows_padding: Bool,
) -> Bool {
  opaque
  text == measurements.bytes + "\n".bytes + verdict.bytes
    and is_measurement_table(measurements.bytes, book, limits, shows_padding)
    and is_verdict(verdict.bytes, book, limits)
}

// Says that `text` is a table with a row for each chapter in order, then any note on silence, and
// then the warnings.
pub spec fn is_measurement_table(
  text: [u8],
  book: [Chapter],
  limits: Limits,
  shows_padding: Bool,
) -> Bool {
  any rows: List<List<Text>> {
    are_chapter_rows(rows, book, limits, shows_padding)
      and text
        == unicode.format_table(rows, alignments(shows_padding)).bytes
          + note_on_silence(book)
          + warning_lines(book)
  }
}

// The name and the status are aligned left, and the times and levels between them right.
spec fn alignments(shows_padding: Bool) -> [unicode.Align] {
  if shows_padding {
    return [:left, :right, :right, :right, :right, :right, :right, :right, :left]
  }

  [:left, :right, :right, :right, :right, :right, :left]
}

pub spec fn are_chapter_rows(
  rows: [List<Text>],
  book: [Chapter],
  limits: Limits,
  shows_padding: Bool,
) -> Bool {
  rows.size == 1 + book.size and every index, chapter in book {
    is_chapter_row(rows[1 + index], chapter, limits, shows_padding)
  }
}

// The claims on `Limits.readings` say how its numbers relate to the true levels.
pub spec fn is_chapter_row(
  row: [Text],
  chapter: Chapter,
  limits: Limits,
  shows_padding: Bool,
) -> Bool {
  measured = chapter.measured
  readings = limits.readings(chapter)
  row.size == (if shows_padding { 9 } else { 7 })
    and row[..2] is [title, length]
    and row[row.size - 5..] is [rms, peak, noise, quietest_at, status]
    and title == chapter.name
    and length == clock_time(measured.sample_count, measured.rate)
    and rms.bytes == level_words(readings.rms)
    and peak.bytes == level_words(readings.peak)
    and noise.bytes == level_words(readings.noise)
    and quietest_at == clock_time(measured.quietest_start, measured.rate)
    and status.bytes == status_words(chapter, limits)
    and if shows_padding {
      row[2] == clock_time(measured.padding.at_start, measured.rate)
        and row[3] == clock_time(measured.padding.at_end, measured.rate)
    }
}

spec fn level_words(level: Decibels?) -> [u8] {
  match level {
    none => "-inf".bytes
    some(decibels) => "{decibels}".bytes
  }
}

// Names each limit that the chapter's true levels break with no gain.
pub spec fn status_words(chapter: Chapter, limits: Limits) -> [u8] {
  listed = (if meets(chapter, limits, :min_rms, 0) { "".bytes } else { ", RMS too low".bytes })
    + (if meets(chapter, limits, :max_rms, 0) { "".bytes } else { ", RMS too high".bytes })
    + (if meets(chapter, limits, :max_peak, 0) { "".bytes } else { ", peak too high".bytes })
    + (if meets(chapter, limits, :max_noise, 0) { "".bytes } else { ", noise too high".bytes })
  if listed.is_empty() { "passes".bytes } else { listed[2..] }
}

spec fn note_on_silence(book: [Chapter]) -> [u8] {
  if every chapter in book { chapter.measured.noise.ratio.energy > 0 } { return [] }
  "A noise floor of -inf is pure silence. It passes, but says nothing of the room's noise.\n".bytes
}

// A line for each chapter whose quietest stretch is mostly zeros, in order.
pub spec fn warning_lines(book: [Chapter]) -> [u8] {
  if book.is_empty() { return [] }
  last = book.size - 1
  earlier = warning_lines(book[..last])
  if not book[last].measured.is_mostly_zeros { return earlier }
  earlier
    + book[last].name.bytes
    + ": the quietest stretch is mostly zeros, so the room may be noisier.\n".bytes
}

// Says that `text` recommends a gain if any passes, and otherwise says why none does.
pub spec fn is_verdict(text: [u8], book: [Chapter], limits: Limits) -> Bool {
  if gains.can_pass(book, limits) {
    recommends_gain(text, book, limits)
  } else {
    explains_conflicts(text, book, limits)
  }
}

// Says that `text` recommends a gain that passes, and gives the range of all that do.
spec fn recommends_gain(text: [u8], book: [Chapter], limits: Limits) -> Bool {
  any span: Span {
    gains.is_passing_range(span, book, limits)
      and gains.passes(book, limits, span.best())
      and text == advice_line(span.best()) + range_line(span)
  }
}

pub spec fn advice_line(gain: Gain) -> [u8] {
  if gain == 0 { return "Recommended gain: 0.0 dB (no change)\n".bytes }
  "Recommended gain: ".bytes + signed(gain) + "\n".bytes
}

pub spec fn range_line(span: Span) -> [u8] {
  range = if span.lowest == span.highest {
    "that gain, and at no other".bytes
  } else {
    "any gain from ".bytes + signed(span.lowest) + " to ".bytes + signed(span.highest)
  }

  "Every chapter meets every limit at ".bytes + range + ".\n".bytes
}

spec fn signed(gain: Gain) -> [u8] {
  if gain <= 0 { "{gain} dB".bytes } else { "+{gain} dB".bytes }
}

// Says that `text` has a line for each chapter and limit that's part of a conflict, and no other.
spec fn explains_conflicts(text: [u8], book: [Chapter], limits: Limits) -> Bool {
  any demands: List<Demand> {
    not demands.is_empty()
      and gains.lists_conflicts(demands, book, limits)
      and is_conflict_table(text, book, demands, limits)
  }
}

pub spec fn is_conflict_table(
  text: [u8],
  book: [Chapter],
  demands: [Demand],
  limits: Limits,
) -> Bool {
  any rows: List<List<Text>> {
    text
        == "No gain in whole tenths of a decibel meets every limit. These conflict:\n\n".bytes
          + unicode.format_table(rows, []).bytes
      and any shown: List<Demand> {
        is_permutation(shown, demands)
          and is_worst_first(shown)
          and are_conflict_rows(rows, book, shown, limits)
      }
  }
}

pub spec fn is_worst_first(demands: [Demand]) -> Bool {
  every index in 1..demands.size {
    match (demands[index - 1].allowed, demands[index].allowed) {
      (:at_least(first), :at_least(second)) => first >= second
      (:at_most(first), :at_most(second)) => first <= second
      (:nothing, _) | (:at_least(_), :at_most(_)) | (_, :everything) => true
      else => false
    }
  }
}

// Says that below the headings there's one row for each demand.
pub spec fn are_conflict_rows(
  rows: [List<Text>],
  book: [Chapter],
  demands: [Demand],
  limits: Limits,
) -> Bool {
  rows.size == 1 + demands.size and every index, demand in demands {
    rows[1 + index] is [name, limit, need]
      and demand.chapter < book.size
      and name == book[demand.chapter].name
      and limit.bytes == limit_words(demand.limit, limits)
      and need.bytes == need_words(demand.allowed)
  }
}

spec fn limit_words(limit: Limit, limits: Limits) -> [u8] {
  match limit {
    :min_rms => "RMS at least {limits.min_rms} dB".bytes
    :max_rms => "RMS at most {limits.max_rms} dB".bytes
    :max_peak => "peak under {limits.max_peak} dB".bytes
    :max_noise => "noise under {limits.max_noise} dB".bytes
  }
}

spec fn need_words(allowed: Allowed) -> [u8] {
  match allowed {
    :everything => "any".bytes
    :nothing => "none is enough, since the chapter is silent".bytes
    :at_least(gain) => signed(gain) + " or higher".bytes
    :at_most(gain) => signed(gain) + " or lower".bytes
  }
}
