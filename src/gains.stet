// Finds the gains that put a whole book within its limits.

part proofs/gains

import ./chapter { Chapter }
import ./decibels { excess }
import ./limits { Allowed, Gain, Limit, Limits, meets }

pub spec fn passes(book: [Chapter], limits: Limits, gain: Gain) -> Bool {
  every chapter in book {
    every limit: Limit { meets(chapter, limits, limit, gain.units) }
  }
}

pub spec fn can_pass(book: [Chapter], limits: Limits) -> Bool {
  any gain: Gain { passes(book, limits, gain) }
}

// What one limit asks of the gain, for the chapter at one position in the book.
pub data Demand { chapter: Size, limit: Limit, allowed: Allowed }

// Says that a demand allows just the gains at which its chapter meets its limit.
pub spec fn is_accurate(demand: Demand, book: [Chapter], limits: Limits) -> Bool {
  demand.chapter < book.size and every gain: Gain {
    demand.allowed.has(gain) == meets(book[demand.chapter], limits, demand.limit, gain.units)
  }
}

spec fn lists_all(demands: [Demand], book: [Chapter], limits: Limits) -> Bool {
  (every demand in demands { is_accurate(demand, book, limits) }) and every index in 0..book.size {
    every limit: Limit {
      any demand in demands { demand.chapter == index and demand.limit == limit }
    }
  }
}

// Says that the demands are in the book's order, and so that none is repeated.
spec fn is_in_order(demands: [Demand]) -> Bool {
  every later in 0..demands.size {
    every earlier in 0..later { position(demands[earlier]) < position(demands[later]) }
  }
}

spec fn position(demand: Demand) -> Int { demand.chapter * Limit.all.size + Int(demand.limit) }

fn demands_of(book: [Chapter], limits: Limits) -> List<Demand> {
  claim lists_all(result, book, limits) and is_in_order(result)

  var demands = List<Demand>()
  for index, chapter in book {
    for limit in Limit.all {
      demands.push(Demand { chapter: index, limit, allowed: limits.allowed(chapter, limit) })
    }
  }

  demands
}

// The gains from `lowest` to `highest`. There are none if those are the wrong way round.
pub data Span { lowest: Gain, highest: Gain }

pub fn Span.has(self, gain: Gain) -> Bool {
  claim result == not (gain.units < @lowest.units or gain.units > @highest.units)

  @lowest <= gain <= @highest
}

spec fn is_tightest(span: Span, demands: [Demand]) -> Bool {
  (every demand in demands {
    if demand.allowed is :at_least(gain) { gain <= span.lowest }
  })
    and (every demand in demands {
      if demand.allowed is :at_most(gain) { gain >= span.highest }
    })
    and (span.lowest.units == Int.min_value()
      or any demand in demands { demand.allowed == :at_least(span.lowest) })
    and (span.highest.units == Int.max_value()
      or any demand in demands { demand.allowed == :at_most(span.highest) })
}

// Returns the tightest bound on each side. A side that nothing bounds gets the most extreme Gain.
fn tightest(demands: [Demand]) -> Span {
  claim is_tightest(result, demands)

  var span = Span { lowest: Gain.units(Int.min_value()), highest: Gain.units(Int.max_value()) }
  for demand in demands {
    match demand.allowed {
      :at_least(gain) => span.lowest = max(span.lowest, gain)
      :at_most(gain) => span.highest = min(span.highest, gain)
      :everything | :nothing => {}
    }
  }

  span
}

// Says that the span has every gain that passes, and no other.
pub spec fn is_passing_range(span: Span, book: [Chapter], limits: Limits) -> Bool {
  span.lowest <= span.highest and every gain: Gain { span.has(gain) == passes(book, limits, gain) }
}

// Returns all the gains that pass, or none if there aren't any.
pub fn passing(book: [Chapter], limits: Limits) -> Span? {
  claim every gain: Gain {
    passes(book, limits, gain) == (result is some(span) and span.has(gain))
  }

  claim if result is some(span) { is_passing_range(span, book, limits) }

  demands = demands_of(book, limits)
  span = tightest(demands)
  if span.lowest > span.highest or demands.any(demand => demand.allowed is :nothing) { return none }
  span
}

// A book that already passes is left alone. Otherwise the middle gain leaves the most room for what
// an editor does to the samples, and of two in the middle, the lower leaves the peaks more.
pub fn Span.best(self) -> Gain {
  require @lowest <= @highest
  claim @has(result)
  claim if @has(0) {
    result == 0
  } else {
    0 <= (@highest.units - result.units) - (result.units - @lowest.units) <= 1
  }

  if @has(0) { 0 } else { @lowest + (@highest - @lowest).div(2, :floor) }
}

spec fn can_meet(chapter: Chapter, limits: Limits, limit: Limit) -> Bool {
  any gain: Gain { meets(chapter, limits, limit, gain.units) }
}

spec fn can_meet_both(
  a: Chapter,
  a_limit: Limit,
  b: Chapter,
  b_limit: Limit,
  limits: Limits,
) -> Bool {
  any gain: Gain {
    meets(a, limits, a_limit, gain.units) and meets(b, limits, b_limit, gain.units)
  }
}

// Says that a chapter can never meet a limit, or can't at any gain that meets some other limit
// which could be met by itself.
pub spec fn is_in_conflict(
  chapter: Chapter,
  limit: Limit,
  book: [Chapter],
  limits: Limits,
) -> Bool {
  not can_meet(chapter, limits, limit) or any other in book {
    any other_limit: Limit {
      can_meet(other, limits, other_limit)
        and not can_meet_both(chapter, limit, other, other_limit, limits)
    }
  }
}

// Says that these are all the demands that are part of a conflict, each once, and no others.
pub spec fn lists_conflicts(demands: [Demand], book: [Chapter], limits: Limits) -> Bool {
  is_in_order(demands)
    and (every demand in demands {
      is_accurate(demand, book, limits)
        and is_in_conflict(book[demand.chapter], demand.limit, book, limits)
    })
    and every index in 0..book.size {
      every limit: Limit {
        if is_in_conflict(book[index], limit, book, limits) {
          any demand in demands { demand.chapter == index and demand.limit == limit }
        }
      }
    }
}

// Returns each demand that's part of a conflict, in the book's order.
pub fn conflicts(book: [Chapter], limits: Limits) -> List<Demand> {
  claim lists_conflicts(result, book, limits)

  // If no gain passes, there's always something to show for it.
  claim if result.is_empty() { can_pass(book, limits) }

  demands = demands_of(book, limits)
  span = tightest(demands)
  prove every demand in demands {
    clashes(demand.allowed, span)
      == is_in_conflict(book[demand.chapter], demand.limit, book, limits)
  } by {
    if clashes(demand.allowed, span) {
      clash_is_conflict(demand, demands, span, book, limits)
    } else {
      conflict_is_clash(demand, demands, span, book, limits)
    }
  }

  prove if demands.all(demand => not clashes(demand.allowed, span)) {
    passes(book, limits, span.lowest)
  }

  demands.filter(demand => clashes(demand.allowed, span))
}

// A demand conflicts with another just if it conflicts with the tightest on the opposite side.
fn clashes(allowed: Allowed, tightest_bounds: Span) -> Bool {
  match allowed {
    :everything => false
    :nothing => true
    :at_least(gain) => gain > tightest_bounds.highest
    :at_most(gain) => gain < tightest_bounds.lowest
  }
}

// Whatever the limits are, a gain that passes clips no chapter, and lets no blank one through.
pub proof fn does_no_harm(book: [Chapter], limits: Limits, gain: Gain, index: Size) {
  require passes(book, limits, gain), index < book.size
  claim excess(book[index].measured.peak.ratio, -10 * gain.units) < 0
  claim book[index].measured.rms.ratio.energy > 0

  decibels.compares_exactly(book[index].measured.peak, limits.max_peak.units - 10 * gain.units)
}
