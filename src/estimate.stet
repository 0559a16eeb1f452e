// Estimates a plan's workload closely, in a small part of the time that assessing it takes.
//
// Assessing a plan is slow for two reasons. Its ladder has to be solved, which is done here once
// for all the samplings. And an exact mean multiplies very long numbers, so here each rate's part
// of the mean is rounded down to a whole number of units. The limit is still tested exactly.
import big { Nat }
import ./fraction { Fraction, at_most_is_transitive, is_no_more, sum_bottom, sum_top, whole }
import ./plan { Conditions, Plan, Sampling, assess, checks_at, share_checked, workload_parts }
import ./switching { Ladder }
import ./tally { Tally, is_within }

const units_in_one = 1 << 56

// Says whether `top / bottom` is from `units` to `units + slack`.
spec fn is_about(top: Int, bottom: Int, units: Int, slack: Int) -> Bool {
  units * bottom <= top * units_in_one <= (units + slack) * bottom
}

// An estimate is none just for a plan that's over the limit at a listed rate. Otherwise it's too
// low by at most one unit for each rate.
pub spec fn is_estimate(estimate: Int?, plan: Plan, conditions: Conditions) -> Bool {
  if assess(plan, conditions) returns assessment {
    workload = assessment.workload
    match estimate {
      some(units) => assessment.meets_listed_rates
        and is_about(workload.top.value(), workload.bottom.value(), units, conditions.rates.size)
      none => not assessment.meets_listed_rates
    }
  }
}

pub fn estimate_each(
  ladder: Ladder,
  samplings: [List<Sampling>],
  conditions: Conditions,
) -> List<Int?> {
  require every sampling in samplings { sampling.size == ladder.size }
  claim result.size == samplings.size
  claim every at, sampling in samplings {
    is_estimate(result[at], Plan { ladder, sampling }, conditions)
  }

  solved = conditions.rates.map(rate => checks_at(ladder, rate.defective, conditions.overlook))
  var estimates = List<Int?>()
  for at, sampling in samplings {
    invariant estimates.size == at

    estimates.push(estimate(Plan { ladder: copy ladder, sampling }, solved, conditions))
  }

  estimates
}

// Returns the workload in units, or none if the plan is over the limit at a listed rate.
fn estimate(plan: Plan, solved: [List<Nat>], conditions: Conditions) -> Int? {
  proved require solved.size == conditions.rates.size
  proved require every at, rate in conditions.rates {
    solved[at] == checks_at(plan.ladder, rate.defective, conditions.overlook)
  }

  claim is_estimate(result, plan, conditions)

  var units = 0
  spec var parts = List<Fraction>()
  for at, rate in conditions.rates {
    invariant parts.size == at and is_about(sum_top(parts), sum_bottom(parts), units, at)
    invariant if assess(plan, conditions) returns assessment {
      every done in 0..at {
        parts[done] == assessment.outcomes[done].weighted_workload
          and is_within(assessment.outcomes[done].tally, conditions.limit)
      }
    }

    checked = share_checked(solved[at], plan.sampling)
    tally = Tally(checked, rate.defective, conditions.overlook)
    prove if assess(plan, conditions) returns assessment { tally == assessment.outcomes[at].tally }
    if not tally.meets(conditions.limit) { return none }

    part = checked.times(rate.weight)
    part_units = whole_units(part)
    prove if assess(plan, conditions) returns assessment {
      part == assessment.outcomes[at].weighted_workload
    }

    proof estimates_add_up(parts, units, part, part_units)
    spec parts = parts + [part]
    units += part_units
  }

  prove if assess(plan, conditions) returns assessment { parts == workload_parts(assessment) }
  units
}

fn whole_units(share: Fraction) -> Int {
  claim is_about(share.top.value(), share.bottom.value(), result, 1)

  division =
    share.top.mul(whole(units_in_one)).div_rem(share.bottom) else panic("the bottom isn't 0")
  Int(division.quotient.to_u64() else panic("a share is at most 1"))
}

// Says whether the rival meets the limit at the listed rates, and is no heavier than the plan.
pub spec fn is_as_good(rival: Plan, plan: Plan, conditions: Conditions) -> Bool {
  if assess(rival, conditions) returns ours {
    ours.meets_listed_rates
      and if assess(plan, conditions) returns theirs { is_no_more(ours.workload, theirs.workload) }
  }
}

pub proof fn lower_estimate_wins(
  rival: Plan,
  low: Int,
  plan: Plan,
  estimate: Int?,
  conditions: Conditions,
) {
  require is_estimate(low, rival, conditions), is_estimate(estimate, plan, conditions)
  claim if estimate is some(high) and high > low + conditions.rates.size {
    is_as_good(rival, plan, conditions)
  }

  if estimate is some(high) and high > low + conditions.rates.size {
    if assess(rival, conditions) returns ours {
      if assess(plan, conditions) returns theirs {
        at_most_is_transitive(
          ours.workload.top.value(),
          ours.workload.bottom.value(),
          high,
          units_in_one,
          theirs.workload.top.value(),
          theirs.workload.bottom.value(),
        )
      }
    }
  }
}

proof fn estimates_add_up(parts: [Fraction], units: Int, part: Fraction, more: Int) {
  require is_about(sum_top(parts), sum_bottom(parts), units, parts.size)
  require is_about(part.top.value(), part.bottom.value(), more, 1)
  claim is_about(sum_top(parts + [part]), sum_bottom(parts + [part]), units + more, parts.size + 1)

  top = sum_top(parts)
  bottom = sum_bottom(parts)
  part_top = part.top.value()
  part_bottom = part.bottom.value()

  // Put both over the common bottom.
  prove sum_top(parts + [part]) == top * part_bottom + part_top * bottom

  // Scale the lower bound of the sum so far.
  mul_monotonic(units * bottom, top * units_in_one, part_bottom)

  // And its upper bound.
  mul_monotonic(top * units_in_one, (units + parts.size) * bottom, part_bottom)

  // Scale the lower bound of the new part.
  mul_monotonic(more * part_bottom, part_top * units_in_one, bottom)

  // And its upper bound. Each pair then adds up to a bound on the whole.
  mul_monotonic(part_top * units_in_one, (more + 1) * part_bottom, bottom)
}
