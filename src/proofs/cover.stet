// The steps of the proofs about the worst rate and the failing intervals.
part of cover

spec fn is_bounded(part: Part, plan: Plan, conditions: Conditions) -> Bool {
  every point: Point {
    if is_reached(point, plan, part.rates, conditions) { is_no_worse(point, part.bound) }
  }
}

spec fn is_inside(inner: Interval, outer: Interval, listed: [Chance]) -> Bool {
  every rate: Chance {
    if inner.covers(rate, listed) { outer.covers(rate, listed) }
  }
}

spec fn is_pending(rate: Chance, parts: [Part], listed: [Chance]) -> Bool {
  any part in parts { part.rates.covers(rate, listed) }
}

spec fn has_ends_in(inner: Interval, outer: Interval) -> Bool {
  is_no_more(outer.first, inner.first) and is_no_more(inner.last, outer.last)
}

// What's no more than `low` is no more than `high` if `low` is. What's at least `high` is over
// `low` if `high` is.
pub proof fn order_carries(low: Fraction, high: Fraction) {
  claim every share: Fraction {
    if is_no_more(share, low) and is_no_more(low, high) { is_no_more(share, high) }
  }

  claim every share: Fraction {
    if is_no_more(high, share) and not is_no_more(high, low) { not is_no_more(share, low) }
  }

  prove every share: Fraction {
    if is_no_more(share, low) and is_no_more(low, high) { is_no_more(share, high) }
  } by {
    in_order(share, low, high)
  }
}

proof fn nothing_is_worse(middle: Point, worst: Point) {
  claim every point: Point {
    if is_no_worse(point, middle) and is_no_worse(middle, worst) { is_no_worse(point, worst) }
  }
}

proof fn one_rate_is_one_point(exact: Point, plan: Plan, rates: Interval, conditions: Conditions) {
  require is_same(rates.first, rates.last), exact.rate == rates.first
  require is_only_outgoing(exact.outgoing, plan, exact.rate, conditions.overlook)
  claim is_covered(exact, plan, rates, conditions)
  claim every point: Point {
    if is_covered(point, plan, rates, conditions) { is_same(point.outgoing, exact.outgoing) }
  }

  claim every point: Point {
    if is_reached(point, plan, rates, conditions) { is_no_worse(point, exact) }
  }
}

spec fn is_lower_part(interval: Interval, upper: Interval) -> Bool {
  is_no_more(interval.last, upper.last)
    and is_no_more(interval.first, upper.first)
    and every rate: Chance { not (upper.contains(rate) and interval.contains(rate)) }
}

proof fn lower_part(interval: Interval, lower: Interval, upper: Interval) {
  require not is_no_more(upper.first, lower.last), has_ends_in(interval, lower)
  claim is_lower_part(interval, upper)

  order_carries(interval.last, upper.first)
}

spec fn is_upper_part(interval: Interval, lower: Interval) -> Bool {
  is_no_more(lower.first, interval.first)
    and every rate: Chance { not (lower.contains(rate) and interval.contains(rate)) }
}

proof fn meeting_parts(
  both: Interval,
  ending: Interval,
  lower: Interval,
  starting: Interval,
  upper: Interval,
) {
  require not is_no_more(upper.first, lower.last),
    ending.contains(lower.last),
    starting.contains(upper.first)
  require both.first == ending.first, both.last == starting.last
  claim every rate: Chance {
    (if lower.contains(rate) { both.contains(rate) == ending.contains(rate) })
      and if upper.contains(rate) { both.contains(rate) == starting.contains(rate) }
  } by {
    in_order(starting.first, upper.first, rate)
    in_order(ending.first, lower.last, upper.first)
  }
}
