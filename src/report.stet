// Puts the results into words.

import unicode
import ./chapter { Chapter }
import ./decibels { Decibels }
import ./gains { Demand, Span }
import ./limits { Allowed, Gain, Limit, Limits }
import ./promises
import ./timing { clock_time }

// What to print, and whether it recommends a gain.
pub data Report { has_gain: Bool, text: Text }

// The columns of the table of measurements, from left to right.
table Column  | heading: Str   | alignment: unicode.Align | is_padding: Bool {
  chapter     | "Chapter"      | :left                    | false
  length      | "Length"       | :right                   | false
  start_pad   | "Start pad"    | :right                   | true
  end_pad     | "End pad"      | :right                   | true
  rms         | "RMS dB"       | :right                   | false
  peak        | "Peak dB"      | :right                   | false
  noise       | "Noise dB"     | :right                   | false
  quietest_at | "Quietest at"  | :right                   | false
  status      | "With no gain" | :left                    | false
}

pub fn of(book: [Chapter], limits: Limits, shows_padding: Bool) -> Report {
  claim result.has_gain == gains.can_pass(book, limits)
  claim promises.is_report(result.text.bytes, book, limits, shows_padding)

  levels = measurements(book, limits, shows_padding)
  ending = verdict(book, limits)
  text = "{levels}\n{ending.text}"
  prove promises.joins(text.bytes, levels, ending.text, book, limits, shows_padding)
  Report { ..ending, text }
}

fn measurements(book: [Chapter], limits: Limits, shows_padding: Bool) -> Text {
  claim promises.is_measurement_table(result.bytes, book, limits, shows_padding)

  columns = Column.all.filter(column => shows_padding or not column.is_padding)
  var rows: List<List<Text>> = [columns.map(column => copy column.heading)]
  for index, chapter in book {
    invariant promises.are_chapter_rows(rows, book[..index], limits, shows_padding)

    rows.push(columns.map(column => column.cell(chapter, limits)))
  }

  var text = unicode.format_table(rows, columns.map(column => column.alignment))
  if book.any(chapter => chapter.measured.noise.rounded is none) {
    text.add(
      "A noise floor of -inf is pure silence. It passes, but says nothing of the room's noise.\n"
    )
  }

  text + warnings(book)
}

fn warnings(book: [Chapter]) -> Text {
  claim result.bytes == promises.warning_lines(book)

  var text = ""
  for chapter in book {
    if chapter.measured.is_mostly_zeros {
      text.add(
        "{chapter.name}: the quietest stretch is mostly zeros, so the room may be noisier.\n"
      )
    }
  }

  text
}

fn Column.cell(self, chapter: Chapter, limits: Limits) -> Text {
  measured = chapter.measured
  match self {
    :chapter => chapter.name
    :length => clock_time(measured.sample_count, measured.rate)
    :start_pad => clock_time(measured.padding.at_start, measured.rate)
    :end_pad => clock_time(measured.padding.at_end, measured.rate)
    :rms => reading_text(limits.readings(chapter).rms)
    :peak => reading_text(limits.readings(chapter).peak)
    :noise => reading_text(limits.readings(chapter).noise)
    :quietest_at => clock_time(measured.quietest_start, measured.rate)
    :status => status_text(chapter, limits)
  }
}

fn reading_text(reading: Decibels?) -> Text {
  if reading is some(level) { "{level}" } else { "-inf" }
}

fn status_text(chapter: Chapter, limits: Limits) -> Text {
  claim result.bytes == promises.status_words(chapter, limits)

  broken = Limit.all.filter(limit => not limits.allowed(chapter, limit).has(0))
  if broken.is_empty() { "passes" } else { broken.map(limit => violation(limit)).join(", ") }
}

table violation(limit: Limit) -> Str {
  :min_rms   => "RMS too low"
  :max_rms   => "RMS too high"
  :max_peak  => "peak too high"
  :max_noise => "noise too high"
}

fn verdict(book: [Chapter], limits: Limits) -> Report {
  claim result.has_gain == gains.can_pass(book, limits)
  claim promises.is_verdict(result.text.bytes, book, limits)

  match gains.passing(book, limits) {
    some(span) => {
      // A span that's found isn't empty, so its lowest gain shows that one passes.
      prove gains.passes(book, limits, span.lowest)
      Report { has_gain: true, text: recommendation(span) }
    }
    none => Report { has_gain: false, text: conflicts(book, gains.conflicts(book, limits), limits) }
  }
}

fn recommendation(span: Span) -> Text {
  require span.lowest <= span.highest
  claim result.bytes == promises.advice_line(span.best()) + promises.range_line(span)

  best = span.best()
  advice = if best == 0 { "0.0 dB (no change)" } else { gain_text(best) }
  range = if span.lowest == span.highest {
    "at that gain, and at no other"
  } else {
    "at any gain from {gain_text(span.lowest)} to {gain_text(span.highest)}"
  }

  "Recommended gain: {advice}\nEvery chapter meets every limit {range}.\n"
}

fn conflicts(book: [Chapter], demands: [Demand], limits: Limits) -> Text {
  claim promises.is_conflict_table(result.bytes, book, demands, limits)

  var rows: List<List<Text>> = [["Chapter", "Limit", "Gain needed"]]
  shown = demands.sorted_by(demand => worst_first(demand.allowed))
  prove promises.is_worst_first(shown)
  for index, demand in shown {
    invariant promises.are_conflict_rows(rows, book, shown[..index], limits)

    rows.push([
      book[demand.chapter].name,
      limit_text(demand.limit, limits),
      need_text(demand.allowed),
    ])
  }

  prove promises.are_conflict_rows(rows, book, shown, limits)
  prove is_permutation(shown, demands)
  "No gain in whole tenths of a decibel meets every limit. These conflict:\n\n"
    + unicode.format_table(rows, [])
}

// Groups demands by the way that they pull, with the one that pulls hardest first in each group.
fn worst_first(allowed: Allowed) -> (Int, Gain) {
  match allowed {
    :nothing => (0, 0)
    :at_least(gain) => (1, -gain)
    :at_most(gain) => (2, gain)
    :everything => (3, 0)
  }
}

fn limit_text(limit: Limit, limits: Limits) -> Text {
  match limit {
    :min_rms => "RMS at least {limits.min_rms} dB"
    :max_rms => "RMS at most {limits.max_rms} dB"
    :max_peak => "peak under {limits.max_peak} dB"
    :max_noise => "noise under {limits.max_noise} dB"
  }
}

fn need_text(allowed: Allowed) -> Text {
  match allowed {
    :nothing => "none is enough, since the chapter is silent"
    :at_least(gain) => "{gain_text(gain)} or higher"
    :at_most(gain) => "{gain_text(gain)} or lower"
    :everything => "any"
  }
}

fn gain_text(gain: Gain) -> Text {
  if gain > 0 { "+{gain} dB" } else { "{gain} dB" }
}
