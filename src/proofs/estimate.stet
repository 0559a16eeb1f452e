// Shows that each rate's part of an estimate is right, and that the parts add up.
part of estimate

spec fn is_part(estimate: Int?, plan: Plan, rate: Rate, conditions: Conditions) -> Bool {
  if outcome_at(plan, rate, conditions.overlook) returns outcome {
    part = outcome.weighted_workload
    match estimate {
      some(units) => is_within(outcome.tally, conditions.limit)
        and is_about(part.top.value(), part.bottom.value(), units, 1)
      none => not is_within(outcome.tally, conditions.limit)
    }
  }
}

// Says whether the first `count` rates meet the limit, and their parts come to about `units`.
spec fn is_estimate_of_first(
  count: Int,
  units: Int,
  assessment: Assessment,
  limit: Chance,
) -> Bool {
  if not (0 <= count <= assessment.outcomes.size) { return false }

  parts = workload_parts(assessment)[..count]
  is_about(sum_top(parts), sum_bottom(parts), units, count)
    and every done in 0..count { is_within(assessment.outcomes[done].tally, limit) }
}

proof fn estimate_goes_on(at: Size, units: Int, more: Int, plan: Plan, conditions: Conditions) {
  require at < conditions.rates.size, is_part(more, plan, conditions.rates[at], conditions)
  claim if assess(plan, conditions) returns assessment
      and is_estimate_of_first(at, units, assessment, conditions.limit) {
    is_estimate_of_first(at + 1, units + more, assessment, conditions.limit)
  }

  if assess(plan, conditions) returns assessment
      and is_estimate_of_first(at, units, assessment, conditions.limit) {
    parts = workload_parts(assessment)
    estimates_add_up(parts[..at], units, parts[at], more)
  }
}

proof fn estimates_add_up(parts: [Fraction], units: Int, part: Fraction, more: Int) {
  require is_about(sum_top(parts), sum_bottom(parts), units, parts.size)
  require is_about(part.top.value(), part.bottom.value(), more, 1)
  claim is_about(sum_top(parts + [part]), sum_bottom(parts + [part]), units + more, parts.size + 1)

  top = sum_top(parts)
  bottom = sum_bottom(parts)
  part_top = part.top.value()
  part_bottom = part.bottom.value()

  // Put both over the common bottom.
  prove sum_top(parts + [part]) == top * part_bottom + part_top * bottom

  // Scale the lower bound of the sum so far.
  mul_monotonic(units * bottom, top * units_in_one, part_bottom)

  // And its upper bound.
  mul_monotonic(top * units_in_one, (units + parts.size) * bottom, part_bottom)

  // Scale the lower bound of the new part.
  mul_monotonic(more * part_bottom, part_top * units_in_one, bottom)

  // And its upper bound. Each pair then adds up to a bound on the whole.
  mul_monotonic(part_top * units_in_one, (more + 1) * part_bottom, bottom)
}

// A bound on the share checked gives one on the rate's part of the mean. And a plan meets the limit
// if checking less would, and is over it if checking more would be.
proof fn bound_carries(
  bound: Chance,
  side: Side,
  tally: Tally,
  part: Fraction,
  plan: Plan,
  rate: Rate,
  conditions: Conditions,
) {
  require every checked: Chance {
    if is_checked(checked, plan, rate.defective, conditions.overlook) {
      is_beside(bound, side, checked)
    }
  }

  require is_for(tally, rate.defective, conditions.overlook),
    is_share(tally.checked.value(), tally.produced.value(), bound)
  require part.top.value() == bound.top.value() * rate.weight.top.value(),
    part.bottom.value() == bound.bottom.value() * rate.weight.bottom.value()
  claim if outcome_at(plan, rate, conditions.overlook) returns outcome {
    (less, more) = if side == :low { (tally, outcome.tally) } else { (outcome.tally, tally) }
    is_beside(part, side, outcome.weighted_workload)
      and if is_within(less, conditions.limit) { is_within(more, conditions.limit) }
  }

  weighting_keeps_order(bound, side, part, plan, rate, conditions.overlook)
  if outcome_at(plan, rate, conditions.overlook) returns outcome {
    checked = checked_in(outcome)
    if side == :low {
      more_checking_meets(
        tally, bound, outcome.tally, checked, rate.defective, conditions.overlook, conditions.limit,
      )
    } else {
      more_checking_meets(
        outcome.tally, checked, tally, bound, rate.defective, conditions.overlook, conditions.limit,
      )
    }
  }
}

proof fn more_checking_meets(
  less: Tally,
  low: Chance,
  more: Tally,
  high: Chance,
  rate: Chance,
  overlook: Chance,
  limit: Chance,
) {
  require is_for(less, rate, overlook), is_share(less.checked.value(), less.produced.value(), low)
  require is_for(more, rate, overlook), is_share(more.checked.value(), more.produced.value(), high)
  require is_no_more(low, high)
  claim if is_within(less, limit) { is_within(more, limit) }

  (few, many) = (less.produced.value(), more.produced.value())
  at_most_is_transitive(
    less.checked.value(),
    few,
    low.top.value(),
    low.bottom.value(),
    high.top.value(),
    high.bottom.value(),
  )
  at_most_is_transitive(
    less.checked.value(),
    few,
    high.top.value(),
    high.bottom.value(),
    more.checked.value(),
    many,
  )

  // The same share is defective in both, and more of it is removed.
  found = rate.top.value() * (overlook.bottom.value() - overlook.top.value())
  certain = rate.bottom.value() * overlook.bottom.value()
  same_share_keeps_order(
    less.removed.value(),
    less.checked.value(),
    more.removed.value(),
    more.checked.value(),
    few,
    many,
    found,
    certain,
  )
  shares_are_equal(
    less.removed.value() + less.escaped.value(),
    few,
    more.removed.value() + more.escaped.value(),
    many,
    rate,
  )
  if is_within(less, limit) {
    mul_monotonic(
      less.escaped.value() * limit.bottom.value(),
      limit.top.value() * less.shipped.value(),
      many,
    )
    prove more.escaped.value() * limit.bottom.value() * few
      <= limit.top.value() * more.shipped.value() * few
  }
}

proof fn same_share_keeps_order(
  a: Int,
  of_a: Int,
  b: Int,
  of_b: Int,
  few: Int,
  many: Int,
  top: Int,
  bottom: Int,
) {
  require top >= 0,
    bottom > 0,
    a * bottom == of_a * top,
    b * bottom == of_b * top,
    of_a * many <= of_b * few
  claim a * many <= b * few
}

proof fn shares_are_equal(a: Int, few: Int, b: Int, many: Int, share: Fraction) {
  require is_share(a, few, share), is_share(b, many, share)
  claim a * many == b * few
}

proof fn between_is_about(least: Fraction, most: Fraction, units: Int) {
  require units * least.bottom.value() <= least.top.value() * units_in_one
  require most.top.value() * units_in_one <= (units + 1) * most.bottom.value()
  claim every part: Fraction {
    if is_no_more(least, part) and is_no_more(part, most) {
      is_about(part.top.value(), part.bottom.value(), units, 1)
    }
  } by {
    (top, bottom) = (part.top.value(), part.bottom.value())
    if is_no_more(least, part) and is_no_more(part, most) {
      at_most_is_transitive(
        units,
        units_in_one,
        least.top.value(),
        least.bottom.value(),
        top,
        bottom,
      )
      at_most_is_transitive(
        top,
        bottom,
        most.top.value(),
        most.bottom.value(),
        units + 1,
        units_in_one,
      )
    }
  }
}
