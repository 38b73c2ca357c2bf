// Finds the gains that put a whole book within its limits.

import ./chapter { Chapter }
import ./decibels { excess }
import ./limits { Allowed, Gain, Limit, Limits, meets }

pub spec fn passes(book: [Chapter], limits: Limits, gain: Gain) -> Bool {
  every chapter in book {
    every limit: Limit { meets(chapter, limits, limit, gain.units) }
  }
}

// What one limit asks of the gain, for the chapter at one position in the book.
pub data Demand { chapter: Size, limit: Limit, allowed: Allowed }

// Says that a demand allows just the gains at which its chapter meets its limit.
pub spec fn is_accurate(demand: Demand, book: [Chapter], limits: Limits) -> Bool {
  demand.chapter < book.size and every gain: Gain {
    demand.allowed.has(gain) == meets(book[demand.chapter], limits, demand.limit, gain.units)
  }
}

fn demands_of(book: [Chapter], limits: Limits) -> List<Demand> {
  claim every demand in result { is_accurate(demand, book, limits) }
  claim every index in 0..book.size {
    every limit: Limit {
      any demand in result { demand.chapter == index and demand.limit == limit }
    }
  }

  var demands = List<Demand>()
  for index, chapter in book {
    invariant every demand in demands { is_accurate(demand, book, limits) }
    invariant every done in 0..index {
      every limit: Limit {
        any demand in demands { demand.chapter == done and demand.limit == limit }
      }
    }

    for limit in Limit.all {
      demands.push(Demand { chapter: index, limit, allowed: limits.allowed(chapter, limit) })
    }
  }

  demands
}

// The gains from `lowest` to `highest`. There are none if those are the wrong way round.
pub data Span { lowest: Gain, highest: Gain }

pub fn Span.has(self, gain: Gain) -> Bool { @lowest <= gain <= @highest }

spec fn is_tightest(span: Span, demands: [Demand]) -> Bool {
  (every demand in demands {
    if demand.allowed is :at_least(gain) { gain <= span.lowest }
  })
    and (every demand in demands {
      if demand.allowed is :at_most(gain) { gain >= span.highest }
    })
    and (span.lowest.units == Int.min_value()
      or any demand in demands { demand.allowed == :at_least(span.lowest) })
    and (span.highest.units == Int.max_value()
      or any demand in demands { demand.allowed == :at_most(span.highest) })
}

// Returns the tightest bound on each side. A side that nothing bounds gets the most extreme Gain.
fn tightest(demands: [Demand]) -> Span {
  claim is_tightest(result, demands)

  var span = Span { lowest: Gain.units(Int.min_value()), highest: Gain.units(Int.max_value()) }
  for index, demand in demands {
    invariant is_tightest(span, demands[..index])

    match demand.allowed {
      :at_least(gain) => span.lowest = max(span.lowest, gain)
      :at_most(gain) => span.highest = min(span.highest, gain)
      :everything | :nothing => {}
    }
  }

  span
}

// Returns all the gains that pass, or none if there aren't any.
pub fn passing(book: [Chapter], limits: Limits) -> Span? {
  claim every gain: Gain {
    passes(book, limits, gain) == (result is some(span) and span.has(gain))
  }

  claim if result is some(span) { span.lowest <= span.highest }

  demands = demands_of(book, limits)
  span = tightest(demands)
  if span.lowest > span.highest or demands.any(demand => demand.allowed is :nothing) { return none }
  span
}

// A book that already passes is left alone. Otherwise the middle gain leaves the most room for what
// an editor does to the samples, and of two in the middle, the lower leaves the peaks more.
pub fn Span.best(self) -> Gain {
  require @lowest <= @highest
  claim @has(result)
  claim if @has(0) {
    result == 0
  } else {
    0 <= (@highest.units - result.units) - (result.units - @lowest.units) <= 1
  }

  if @has(0) { 0 } else { @lowest + (@highest - @lowest).div(2, :floor) }
}

// Whatever the limits are, a gain that passes clips no chapter, and lets no blank one through.
pub proof fn does_no_harm(book: [Chapter], limits: Limits, gain: Gain, index: Size) {
  require passes(book, limits, gain), index < book.size
  claim excess(book[index].peak.ratio, -10 * gain.units) < 0
  claim book[index].rms.ratio.energy > 0

  prove meets(book[index], limits, :max_peak, gain.units)
  prove meets(book[index], limits, :min_rms, gain.units)

  decibels.compares_exactly(book[index].peak, limits.max_peak.units - 10 * gain.units)
  decibels.compares_exactly(book[index].peak, -10 * gain.units)
  decibels.compares_exactly(book[index].rms, limits.min_rms.units - 10 * gain.units)
}
