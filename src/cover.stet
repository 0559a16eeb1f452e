// Judges one plan at every rate that a span covers. There may be a million of those, so the span is
// halved until each part is settled by its bounds. A single rate that isn't is worked out exactly.
part proofs/cover

import ./bounds { outgoing_bound }
import ./fraction { Chance, Fraction, complement, in_order, is_no_more, is_same }
import ./interval { Interval, from_ppm, whole_ppm }
import ./outgoing { is_only_outgoing, is_outgoing, outgoing_at, ships_at_least }
import ./plan { Conditions, Plan, checks_at, listed_in }
import ./rounding { Precision, quick_bits }
import ./tally { Tally }

// The outgoing quality may be tiny at high rates, and still has to be told from its neighbors'.
const precision = Precision.relative(quick_bits)

// The outgoing quality at one defect rate.
pub data Point { rate: Chance, outgoing: Fraction }

// Says whether the point is the plan's long-run outgoing quality at a rate that the span covers.
pub spec fn is_covered(point: Point, plan: Plan, span: Interval, conditions: Conditions) -> Bool {
  span.covers(point.rate, listed_in(conditions))
    and is_outgoing(point.outgoing, plan, point.rate, conditions.overlook)
}

// The same, for an outgoing quality that's the point's or worse.
pub spec fn is_reached(point: Point, plan: Plan, span: Interval, conditions: Conditions) -> Bool {
  claim if is_covered(point, plan, span, conditions) { result }

  span.covers(point.rate, listed_in(conditions))
    and ships_at_least(point.outgoing, plan, point.rate, conditions.overlook)
}

// Of two rates that are exactly as bad, the lower counts as worse.
pub spec fn is_no_worse(point: Point, other: Point) -> Bool {
  is_no_more(point.outgoing, other.outgoing)
    and if is_same(point.outgoing, other.outgoing) { is_no_more(other.rate, point.rate) }
}

fn Point.is_worse_than(self, other: Point) -> Bool {
  claim result == not is_no_worse(self, other)

  not @outgoing.is_at_most(other.outgoing)
    or (other.outgoing.is_at_most(@outgoing) and not other.rate.is_at_most(@rate))
}

fn point_at(plan: Plan, rate: Chance, overlook: Chance) -> Point {
  claim result.rate == rate and is_only_outgoing(result.outgoing, plan, rate, overlook)

  checks = checks_at(plan.ladder, rate, overlook)
  Point { rate, outgoing: outgoing_at(plan, checks, rate, overlook) }
}

// Part of a span, in which no point is worse than `bound`.
data Part { rates: Interval, bound: Point }

fn Part.new(plan: Plan, rates: Interval, conditions: Conditions) -> Part {
  claim result.rates == rates and is_bounded(result, plan, conditions)

  outgoing = outgoing_bound(plan, rates, conditions.overlook, :high, precision)
  Part { rates, bound: Point { rate: rates.first, outgoing } }
}

fn has_worse_bound(part: Part, other: Part) -> Bool { part.bound.is_worse_than(other.bound) }

fn add_part(edit parts: Heap<Part>, plan: Plan, rates: Interval, conditions: Conditions) {
  claim every part in parts.items() {
    (old parts).items().has(part) or (part.rates == rates and is_bounded(part, plan, conditions))
  }

  claim every rate: Chance {
    if rates.covers(rate, listed_in(conditions))
        or is_pending(rate, (old parts).items(), listed_in(conditions)) {
      is_pending(rate, parts.items(), listed_in(conditions))
    }
  }

  parts.push(Part(plan, rates, conditions), has_worse_bound)
}

fn take_worst_part(edit parts: Heap<Part>) -> Part {
  claim (old parts).items().has(result)
    and every other in parts.items() { (old parts).items().has(other) }
  claim every other in (old parts).items() { other == result or parts.items().has(other) }

  parts.pop(has_worse_bound) else panic("a part is left")
}

pub spec fn is_worst(worst: Point, plan: Plan, span: Interval, conditions: Conditions) -> Bool {
  is_covered(worst, plan, span, conditions) and every point: Point {
    if is_reached(point, plan, span, conditions) { is_no_worse(point, worst) }
  }
}

pub fn worst_point(plan: Plan, span: Interval, conditions: Conditions) -> Point {
  claim is_worst(result, plan, span, conditions)

  listed = conditions.listed_rates()
  var worst = point_at(plan, span.first, conditions.overlook)

  // Taking the worst bound first means that hardly any rate but the worst is worked out exactly.
  var parts = Heap<Part>()
  add_part(edit parts, plan, span, conditions)
  while not parts.is_empty() {
    invariant is_covered(worst, plan, span, conditions)
    invariant every part in parts.items() {
      is_bounded(part, plan, conditions) and is_inside(part.rates, span, listed)
    }

    invariant every point: Point {
      if is_reached(point, plan, span, conditions) {
        is_no_worse(point, worst) or is_pending(point.rate, parts.items(), listed)
      }
    }

    spec before = parts.items()
    part = take_worst_part(edit parts)
    prove every rate: Chance {
      if is_pending(rate, before, listed) {
        part.rates.covers(rate, listed) or is_pending(rate, parts.items(), listed)
      }
    }

    prove is_bounded(part, plan, conditions) and is_inside(part.rates, span, listed)
    if not part.bound.is_worse_than(worst) {
      proof nothing_is_worse(part.bound, worst)
      continue
    }

    if part.rates.halves(listed) is some((lower, upper)) {
      add_part(edit parts, plan, lower, conditions)
      add_part(edit parts, plan, upper, conditions)
    } else {
      point = point_at(plan, part.rates.first, conditions.overlook)
      proof one_rate_is_one_point(point, plan, part.rates, conditions)
      proof nothing_is_worse(point, worst)
      proof nothing_is_worse(worst, point)
      if point.is_worse_than(worst) { worst = point }
    }
  }

  worst
}

// Returns each unbroken interval of covered rates at which the plan is over the limit, lowest
// first.
pub fn failing_intervals(plan: Plan, span: Interval, conditions: Conditions) -> List<Interval> {
  claim every interval in result { has_ends_in(interval, span) }
  claim every point: Point {
    if is_covered(point, plan, span, conditions) {
      is_no_more(point.outgoing, conditions.limit) == not is_named(point.rate, result)
    }
  }

  (overlook, limit) = (conditions.overlook, conditions.limit)
  high = outgoing_bound(plan, span, overlook, :high, precision)
  proof order_carries(high, limit)
  if high.is_at_most(limit) { return [] }

  low = outgoing_bound(plan, span, overlook, :low, precision)
  proof order_carries(limit, low)
  if not low.is_at_most(limit) { return [span] }

  (lower, upper) = span.halves(conditions.listed_rates()) else {
    point = point_at(plan, span.first, overlook)
    proof one_rate_is_one_point(point, plan, span, conditions)
    proof order_carries(point.outgoing, limit)
    proof order_carries(limit, point.outgoing)
    return if point.outgoing.is_at_most(limit) { [] } else { [span] }
  }

  below = failing_intervals(plan, lower, conditions)
  above = failing_intervals(plan, upper, conditions)
  joined(below, lower, above, upper)
}

spec fn is_named(rate: Chance, intervals: [Interval]) -> Bool {
  any interval in intervals { interval.contains(rate) }
}

// Puts the intervals of two halves together, and makes one of any two that meet between them.
fn joined(
  below: [Interval],
  lower: Interval,
  above: [Interval],
  upper: Interval,
) -> List<Interval> {
  proved require not is_no_more(upper.first, lower.last)
  proved require (every interval in below { has_ends_in(interval, lower) })
    and every interval in above { has_ends_in(interval, upper) }
  claim every interval in result {
    is_no_more(lower.first, interval.first) and is_no_more(interval.last, upper.last)
  }

  claim every rate: Chance {
    if lower.contains(rate) { is_named(rate, result) == is_named(rate, below) }
  }

  claim every rate: Chance {
    if upper.contains(rate) { is_named(rate, result) == is_named(rate, above) }
  }

  prove every interval in below { is_lower_part(interval, upper) } by {
    lower_part(interval, lower, upper)
  }

  prove every interval in above { is_upper_part(interval, lower) }

  if below.last() is some(ending)
      and above.first() is some(starting)
      and ending.has(lower.last)
      and starting.has(upper.first) {
    both = Interval { first: ending.first, last: starting.last }
    proof meeting_parts(both, ending, lower, starting, upper)
    return below[..below.size - 1] + [both] + above[1..]
  }

  below + above
}

// If even checking every piece is over the limit at the span's upper end, returns the highest whole
// number of ppm at which it isn't.
pub fn ceiling(span: Interval, conditions: Conditions) -> Fraction? {
  (overlook, limit) = (conditions.overlook, conditions.limit)
  if Tally(Fraction(1, 1), span.last, overlook).meets(limit) { return none }

  // It ships `rate * overlook` defects in `1 - rate * (1 - overlook)` pieces.
  slope = overlook.plus(limit.times(complement(overlook)))
  from_ppm(whole_ppm(limit.times(Fraction { top: slope.bottom, bottom: slope.top })))
}
