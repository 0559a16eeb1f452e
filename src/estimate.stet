// Estimates a plan's workload closely, in a small part of the time that assessing it takes.
//
// Assessing a plan is slow for two reasons. Its ladder has to be solvers, which is done here once
// for all the samplings, or not at all if it's long and bounds will do. And an exact mean
// multiplies very long numbers, so here each rate's part of the mean is rounded down to a whole
// number of units. Whether the limit is met is still never in doubt.
part proofs/estimate

import ./best { is_no_lighter }
import ./bounds { is_beside, weighting_keeps_order }
import ./fraction {
  Chance, Fraction, at_most_is_transitive, is_no_more, is_share, sum_bottom, sum_top, whole,
}
import ./long_run { is_checked }
import ./plan {
  Assessment, Conditions, Plan, Rate, Sampling, assess, checked_in, outcome_at, workload_parts,
}
import ./rounding { Side }
import ./solver { Solver }
import ./switching { Ladder }
import ./tally { Tally, is_for, is_within }

const units_in_one = 1 << 56

// Says whether `top / bottom` is from `units` to `units + slack`.
spec fn is_about(top: Int, bottom: Int, units: Int, slack: Int) -> Bool {
  units * bottom <= top * units_in_one <= (units + slack) * bottom
}

// An estimate is none just for a plan that's over the limit at a listed rate. Otherwise it's too
// low by at most one unit for each rate.
pub spec fn is_estimate(estimate: Int?, plan: Plan, conditions: Conditions) -> Bool {
  if assess(plan, conditions) returns assessment {
    workload = assessment.workload
    match estimate {
      some(units) => assessment.meets_listed_rates
        and is_about(workload.top.value(), workload.bottom.value(), units, conditions.rates.size)
      none => not assessment.meets_listed_rates
    }
  }
}

pub fn estimate_each(
  ladder: Ladder,
  samplings: [List<Sampling>],
  conditions: Conditions,
) -> List<Int?> {
  require every sampling in samplings { sampling.size == ladder.size }
  claim result.size == samplings.size
  claim every at, sampling in samplings {
    is_estimate(result[at], Plan { ladder, sampling }, conditions)
  }

  var solvers = conditions.rates.map(
    rate => Solver.quickest(ladder, rate.defective, conditions.overlook, samplings.size)
  )
  var estimates = List<Int?>()
  for at, sampling in samplings {
    invariant estimates.size == at and are_solvers(solvers, ladder, conditions)

    estimates.push(estimate(Plan { ladder: copy ladder, sampling }, edit solvers, conditions))
  }

  estimates
}

spec fn are_solvers(solvers: [Solver], ladder: Ladder, conditions: Conditions) -> Bool {
  solvers.size == conditions.rates.size and every at, rate in conditions.rates {
    solvers[at].serves(ladder, rate.defective, conditions.overlook)
  }
}

// Returns the workload in units, or none if the plan is over the limit at a listed rate.
fn estimate(plan: Plan, edit solvers: [Solver], conditions: Conditions) -> Int? {
  proved require are_solvers(solvers, plan.ladder, conditions)
  claim are_solvers(solvers, plan.ladder, conditions)
  claim is_estimate(result, plan, conditions)

  var units = 0
  for at, rate in conditions.rates {
    invariant if assess(plan, conditions) returns assessment {
      is_estimate_of_first(at, units, assessment, conditions.limit)
    }

    part_units = try estimate_part(plan, edit solvers[at], rate, conditions)
    proof estimate_goes_on(at, units, part_units, plan, conditions)
    units += part_units
  }

  units
}

// Returns one rate's part of the estimate.
fn estimate_part(plan: Plan, edit solver: Solver, rate: Rate, conditions: Conditions) -> Int? {
  proved require solver.serves(plan.ladder, rate.defective, conditions.overlook)
  claim solver.serves(plan.ladder, rate.defective, conditions.overlook)
  claim is_part(result, plan, rate, conditions)

  (defective, overlook, limit) = (rate.defective, conditions.overlook, conditions.limit)
  if solver.prefers_bounds() {
    high = solver.bound(plan, :high)
    (at_best, most) = (Tally(high, defective, overlook), high.times(rate.weight))
    proof bound_carries(high, :high, at_best, most, plan, rate, conditions)
    if not at_best.meets(limit) { return none }

    low = solver.bound(plan, :low)
    (at_worst, least) = (Tally(low, defective, overlook), low.times(rate.weight))
    proof bound_carries(low, :low, at_worst, least, plan, rate, conditions)
    units = whole_units(least)
    next_unit = Fraction { top: whole(units).add(whole(1)), bottom: whole(units_in_one) }
    if at_worst.meets(limit) and most.is_at_most(next_unit) {
      proof between_is_about(least, most, units)
      return units
    }
  }

  checked = solver.exact(plan)
  if not Tally(checked, defective, overlook).meets(limit) { return none }
  whole_units(checked.times(rate.weight))
}

fn whole_units(share: Fraction) -> Int {
  claim is_about(share.top.value(), share.bottom.value(), result, 1)

  division =
    share.top.mul(whole(units_in_one)).div_rem(share.bottom) else panic("the bottom isn't 0")
  Int(division.quotient.to_u64() else panic("a share is at most 1"))
}

// Returns the highest estimate that a plan can have if it's as light as this workload, or lighter.
pub fn cutoff_for(workload: Fraction, conditions: Conditions) -> Int {
  claim every plan: Plan, units: Int {
    if is_estimate(units, plan, conditions) and units > result {
      is_no_lighter(plan, workload, conditions)
    }
  }

  cutoff = whole_units(workload)
  prove every plan: Plan, units: Int {
    if is_estimate(units, plan, conditions) and units > cutoff {
      is_no_lighter(plan, workload, conditions)
    }
  } by {
    if is_estimate(units, plan, conditions) and units > cutoff {
      if assess(plan, conditions) returns assessment {
        at_most_is_transitive(
          workload.top.value(),
          workload.bottom.value(),
          units,
          units_in_one,
          assessment.workload.top.value(),
          assessment.workload.bottom.value(),
        )
      }
    }
  }

  cutoff
}
