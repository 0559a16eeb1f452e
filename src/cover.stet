// Judges one plan at every rate that a span covers. There may be a million of those, so the span is
// halved until each part is settled by its bounds. A single rate that isn't is worked out exactly.
import ./bounds { outgoing_bound }
import ./fraction { Chance, Fraction, complement }
import ./interval { Interval, from_ppm, whole_ppm }
import ./outgoing { outgoing_at }
import ./plan { Conditions, Plan, checks_at }
import ./tally { Tally }

// The outgoing quality at one defect rate.
pub data Point { rate: Chance, outgoing: Fraction }

// Of two rates that are exactly as bad, the lower counts as worse.
fn Point.is_worse_than(self, other: Point) -> Bool {
  not @outgoing.is_at_most(other.outgoing)
    or (other.outgoing.is_at_most(@outgoing) and not other.rate.is_at_most(@rate))
}

fn point_at(plan: Plan, rate: Chance, overlook: Chance) -> Point {
  checks = checks_at(plan.ladder, rate, overlook)
  Point { rate, outgoing: outgoing_at(plan, checks, rate, overlook) }
}

// Part of a span, in which no point is worse than `bound`.
data Part { rates: Interval, bound: Point }

fn Part.new(plan: Plan, rates: Interval, overlook: Chance) -> Part {
  outgoing = outgoing_bound(plan, rates, overlook, :high)
  Part { rates, bound: Point { rate: rates.first, outgoing } }
}

fn has_worse_bound(part: Part, other: Part) -> Bool { part.bound.is_worse_than(other.bound) }

// Returns the covered rate with the highest outgoing figure.
pub fn worst_point(plan: Plan, span: Interval, conditions: Conditions) -> Point {
  listed = conditions.listed_rates()
  var worst = point_at(plan, span.first, conditions.overlook)

  // Taking the worst bound first means that hardly any rate but the worst is worked out exactly.
  var parts = Heap<Part>()
  parts.push(Part(plan, span, conditions.overlook), has_worse_bound)
  while parts.pop(has_worse_bound) is some(part) {
    if not part.bound.is_worse_than(worst) { continue }

    if part.rates.halves(listed) is some((lower, upper)) {
      parts.push(Part(plan, lower, conditions.overlook), has_worse_bound)
      parts.push(Part(plan, upper, conditions.overlook), has_worse_bound)
    } else {
      point = point_at(plan, part.rates.first, conditions.overlook)
      if point.is_worse_than(worst) { worst = point }
    }
  }

  worst
}

// Returns each unbroken stretch of covered rates at which the plan is over the limit, lowest first.
pub fn failing_stretches(plan: Plan, span: Interval, conditions: Conditions) -> List<Interval> {
  (overlook, limit) = (conditions.overlook, conditions.limit)
  if outgoing_bound(plan, span, overlook, :high).is_at_most(limit) { return [] }
  if not outgoing_bound(plan, span, overlook, :low).is_at_most(limit) { return [span] }

  (lower, upper) = span.halves(conditions.listed_rates()) else {
    return if point_at(plan, span.first, overlook).outgoing.is_at_most(limit) { [] } else { [span] }
  }

  below = failing_stretches(plan, lower, conditions)
  above = failing_stretches(plan, upper, conditions)
  if below.last() is some(ending)
      and above.first() is some(starting)
      and ending.has(lower.last)
      and starting.has(upper.first) {
    joined = Interval { first: ending.first, last: starting.last }
    return below[..below.size - 1] + [joined] + above[1..]
  }

  below + above
}

// If even checking every piece is over the limit at the span's upper end, returns the highest whole
// number of ppm at which it isn't.
pub fn ceiling(span: Interval, conditions: Conditions) -> Fraction? {
  (overlook, limit) = (conditions.overlook, conditions.limit)
  if Tally(Fraction(1, 1), span.last, overlook).meets(limit) { return none }

  // It ships `rate * overlook` defects in `1 - rate * (1 - overlook)` pieces.
  slope = overlook.plus(limit.times(complement(overlook)))
  from_ppm(whole_ppm(limit.times(Fraction { top: slope.bottom, bottom: slope.top })))
}
