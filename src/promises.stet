// What the printed report has to say, for the claims in report.stet and main.stet. None of this is
// built. It spells the words out again on purpose, so that a slip in report.stet isn't made here
// too.

import ./chapter { Chapter }
import ./gains { Span }
import ./limits { Gain, Limits }

// Says that `text` recommends a gain that passes, and gives the range of all that do.
pub spec fn recommends_gain(text: [u8], book: [Chapter], limits: Limits) -> Bool {
  any span: Span {
    gains.is_passing_range(span, book, limits)
      and gains.passes(book, limits, span.best())
      and text == advice_line(span.best()) + range_line(span)
  }
}

pub spec fn advice_line(gain: Gain) -> [u8] {
  if gain == 0 { return "Recommended gain: 0.0 dB (no change)\n".bytes }
  "Recommended gain: ".bytes + signed(gain) + "\n".bytes
}

pub spec fn range_line(span: Span) -> [u8] {
  range = if span.lowest == span.highest {
    "that gain, and at no other".bytes
  } else {
    "any gain from ".bytes + signed(span.lowest) + " to ".bytes + signed(span.highest)
  }

  "Every chapter meets every limit at ".bytes + range + ".\n".bytes
}

spec fn signed(gain: Gain) -> [u8] {
  if gain <= 0 { "{gain} dB".bytes } else { "+{gain} dB".bytes }
}
