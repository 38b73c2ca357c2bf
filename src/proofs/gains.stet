// Lemmas for `conflicts`, which show that comparing with the tightest bounds finds every conflict.

part of gains

// A gain that's allowed, if any is.
spec fn example(allowed: Allowed) -> Gain {
  match allowed {
    :at_least(gain) | :at_most(gain) => gain
    :everything | :nothing => 0
  }
}

// Two demands can both be met just if they can at the bound of one of them.
proof fn overlap(a: Demand, b: Demand, book: [Chapter], limits: Limits) {
  require is_accurate(a, book, limits), is_accurate(b, book, limits)
  claim can_meet(book[a.chapter], limits, a.limit) == (a.allowed is not :nothing)
  claim can_meet(book[b.chapter], limits, b.limit) == (b.allowed is not :nothing)
  claim can_meet_both(book[a.chapter], a.limit, book[b.chapter], b.limit, limits)
    == ((a.allowed.has(example(b.allowed)) and b.allowed is not :nothing)
      or (b.allowed.has(example(a.allowed)) and a.allowed is not :nothing))

  spec first = example(a.allowed)
  spec second = example(b.allowed)
  prove a.allowed.has(first) == meets(book[a.chapter], limits, a.limit, first.units)
  prove a.allowed.has(second) == meets(book[a.chapter], limits, a.limit, second.units)
}

proof fn clash_is_conflict(
  demand: Demand,
  demands: [Demand],
  span: Span,
  book: [Chapter],
  limits: Limits,
) {
  require lists_all(demands, book, limits), is_tightest(span, demands)
  require is_accurate(demand, book, limits), clashes(demand.allowed, span)
  claim is_in_conflict(book[demand.chapter], demand.limit, book, limits)

  spec opposite: Allowed = if demand.allowed is :at_least(_) {
    :at_most(span.highest)
  } else {
    :at_least(span.lowest)
  }

  if demands.first_where(other => other.allowed == opposite) is some(other) {
    overlap(demand, other, book, limits)
  }
}

proof fn conflict_is_clash(
  demand: Demand,
  demands: [Demand],
  span: Span,
  book: [Chapter],
  limits: Limits,
) {
  require lists_all(demands, book, limits), is_tightest(span, demands)
  require is_accurate(demand, book, limits), not clashes(demand.allowed, span)
  claim not is_in_conflict(book[demand.chapter], demand.limit, book, limits)

  overlap(demand, demand, book, limits)
}
