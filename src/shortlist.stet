// Narrows a range to the few plans that may be the lightest acceptable one.
//
// Assessing a plan is slow for two reasons, which this avoids. Its ladder has to be solved, which
// is done here once for all the samplings. And an exact mean multiplies very long numbers, so here
// each rate's part of the mean is rounded down to a whole number of units. The limit is still
// tested exactly.
import big { Nat }
import parallel
import ./fraction { Fraction, at_most_is_transitive, is_no_more, sum_bottom, sum_top, whole }
import ./plan { Conditions, Plan, Sampling, assess, checks_at, share_checked, workload_parts }
import ./range { Range }
import ./switching { Ladder }
import ./tally { Tally, is_within }

const units_in_one = 1 << 56

// Returns acceptable plans in the range's order, including every one that's lightest.
pub fn shortlist(range: Range, conditions: Conditions) -> List<Plan> {
  claim every plan in result { range.has(plan) }
  claim every plan: Plan {
    if range.has(plan) {
      result.has(plan)
        or is_rejected(plan, conditions)
        or any rival in result { is_as_good(rival, plan, conditions) }
    }
  }

  estimates =
    parallel.map(range.ladders, ladder => estimate_each(ladder, range.samplings, conditions))
  prove every row, ladder in range.ladders {
    estimates[row].size == range.samplings.size and every column, sampling in range.samplings {
      is_estimate(estimates[row][column], Plan { ladder, sampling }, conditions)
    }
  }

  least = least_of(estimates) else return []

  // An estimate is too low by less than one unit for each rate.
  cutoff = least.units + conditions.rates.size
  plans = plans_up_to(cutoff, estimates, range)
  spec rival = range.plan(least.row, least.column)
  prove plans.has(rival) and is_estimate(least.units, rival, conditions)
  prove every row in 0..estimates.size, column in 0..range.samplings.size {
    if estimates[row][column] is some(units) and units > cutoff {
      is_as_good(rival, range.plan(row, column), conditions)
    }
  } by {
    lower_estimate_wins(
      rival,
      least.units,
      range.plan(row, column),
      estimates[row][column],
      conditions,
    )
  }

  plans
}

pub spec fn is_rejected(plan: Plan, conditions: Conditions) -> Bool {
  if assess(plan, conditions) returns assessment { not assessment.is_accepted }
}

// Says whether the rival is acceptable, and no heavier than the plan.
pub spec fn is_as_good(rival: Plan, plan: Plan, conditions: Conditions) -> Bool {
  if assess(rival, conditions) returns ours {
    ours.is_accepted
      and if assess(plan, conditions) returns theirs { is_no_more(ours.workload, theirs.workload) }
  }
}

fn plans_up_to(cutoff: Int, estimates: [List<Int?>], range: Range) -> List<Plan> {
  require estimates.size == range.ladders.size,
    every row in estimates { row.size == range.samplings.size }
  claim every plan in result { range.has(plan) }
  claim every row, ladder in range.ladders {
    every column, sampling in range.samplings {
      if estimates[row][column] is some(units) and units <= cutoff {
        result.has(Plan { ladder, sampling })
      }
    }
  }

  var plans = List<Plan>()
  for row, ladder in range.ladders {
    for column, sampling in range.samplings {
      if estimates[row][column] is some(units) and units <= cutoff {
        plans.push(Plan { ladder, sampling })
      }
    }
  }

  plans
}

// Says whether `top / bottom` is from `units` to `units + slack`.
spec fn is_about(top: Int, bottom: Int, units: Int, slack: Int) -> Bool {
  units * bottom <= top * units_in_one <= (units + slack) * bottom
}

spec fn is_estimate(estimate: Int?, plan: Plan, conditions: Conditions) -> Bool {
  if assess(plan, conditions) returns assessment {
    workload = assessment.workload
    match estimate {
      some(units) => assessment.is_accepted
        and is_about(workload.top.value(), workload.bottom.value(), units, conditions.rates.size)
      none => not assessment.is_accepted
    }
  }
}

fn estimate_each(
  ladder: Ladder,
  samplings: [List<Sampling>],
  conditions: Conditions,
) -> List<Int?> {
  require every sampling in samplings { sampling.size == ladder.size }
  claim result.size == samplings.size
  claim every at, sampling in samplings {
    is_estimate(result[at], Plan { ladder, sampling }, conditions)
  }

  solved = conditions.rates.map(rate => checks_at(ladder, rate, conditions.overlook))
  var estimates = List<Int?>()
  for at, sampling in samplings {
    invariant estimates.size == at

    estimates.push(estimate(Plan { ladder: copy ladder, sampling }, solved, conditions))
  }

  estimates
}

// Returns the workload in units, or none if the plan isn't acceptable.
fn estimate(plan: Plan, solved: [List<Nat>], conditions: Conditions) -> Int? {
  proved require solved.size == conditions.rates.size
  proved require every at, rate in conditions.rates {
    solved[at] == checks_at(plan.ladder, rate, conditions.overlook)
  }

  claim is_estimate(result, plan, conditions)

  var units = 0
  spec var parts = List<Fraction>()
  for at, rate in conditions.rates {
    invariant parts.size == at and is_about(sum_top(parts), sum_bottom(parts), units, at)
    invariant if assess(plan, conditions) returns assessment {
      every done in 0..at {
        parts[done] == assessment.outcomes[done].weighted_workload
          and is_within(assessment.outcomes[done].tally, conditions.limit)
      }
    }

    checked = share_checked(solved[at], plan.sampling)
    tally = Tally(checked, rate.defective, conditions.overlook)
    prove if assess(plan, conditions) returns assessment { tally == assessment.outcomes[at].tally }
    if not tally.meets(conditions.limit) { return none }

    part = checked.times(rate.weight)
    part_units = whole_units(part)
    prove if assess(plan, conditions) returns assessment {
      part == assessment.outcomes[at].weighted_workload
    }

    proof estimates_add_up(parts, units, part, part_units)
    spec parts = parts + [part]
    units += part_units
  }

  prove if assess(plan, conditions) returns assessment { parts == workload_parts(assessment) }
  units
}

proof fn lower_estimate_wins(
  rival: Plan,
  low: Int,
  plan: Plan,
  estimate: Int?,
  conditions: Conditions,
) {
  require is_estimate(low, rival, conditions), is_estimate(estimate, plan, conditions)
  claim if estimate is some(high) and high > low + conditions.rates.size {
    is_as_good(rival, plan, conditions)
  }

  if estimate is some(high) and high > low + conditions.rates.size {
    if assess(rival, conditions) returns ours {
      if assess(plan, conditions) returns theirs {
        at_most_is_transitive(
          ours.workload.top.value(),
          ours.workload.bottom.value(),
          high,
          units_in_one,
          theirs.workload.top.value(),
          theirs.workload.bottom.value(),
        )
      }
    }
  }
}

proof fn estimates_add_up(parts: [Fraction], units: Int, part: Fraction, more: Int) {
  require is_about(sum_top(parts), sum_bottom(parts), units, parts.size)
  require is_about(part.top.value(), part.bottom.value(), more, 1)
  claim is_about(sum_top(parts + [part]), sum_bottom(parts + [part]), units + more, parts.size + 1)

  top = sum_top(parts)
  bottom = sum_bottom(parts)
  part_top = part.top.value()
  part_bottom = part.bottom.value()

  // Put both over the common bottom.
  prove sum_top(parts + [part]) == top * part_bottom + part_top * bottom

  // The lower bounds add up.
  mul_monotonic(units * bottom, top * units_in_one, part_bottom)
  mul_monotonic(more * part_bottom, part_top * units_in_one, bottom)

  // So do the upper bounds.
  mul_monotonic(top * units_in_one, (units + parts.size) * bottom, part_bottom)
  mul_monotonic(part_top * units_in_one, (more + 1) * part_bottom, bottom)
}

fn whole_units(share: Fraction) -> Int {
  claim is_about(share.top.value(), share.bottom.value(), result, 1)

  division =
    share.top.mul(whole(units_in_one)).div_rem(share.bottom) else panic("the bottom isn't 0")
  Int(division.quotient.to_u64() else panic("a share is at most 1"))
}

data Least { units: Int, row: Size, column: Size }

fn least_of(estimates: [List<Int?>]) -> Least? {
  claim match result {
    some(least) => least.row < estimates.size
      and least.column < estimates[least.row].size
      and estimates[least.row][least.column] == least.units
    none => every row in estimates {
      every estimate in row { estimate is none }
    }
  }

  var least: Least? = none
  for row, estimates_in_row in estimates {
    for column, estimate in estimates_in_row {
      units = estimate else continue
      if least is some(so_far) and so_far.units <= units { continue }

      least = Least { units, row, column }
    }
  }

  least
}
