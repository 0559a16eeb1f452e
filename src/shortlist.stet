// Narrows a range to the few plans that may be the lightest acceptable one.
import parallel
import ./estimate { estimate_each, is_as_good, is_estimate, lower_estimate_wins }
import ./fraction { Chance }
import ./plan { Conditions, Plan, Sampling, assess }
import ./range { Range }
import ./solver { Solver }
import ./switching { Ladder }
import ./ties { thin_out }
import ./verdict { is_acceptable, is_covered_rate, is_over, judge }

// Thinning out takes about this many exact assessments itself.
const few_plans = 3

// Returns plans in the range's order, including the first of the lightest acceptable ones.
pub fn shortlist(range: Range, conditions: Conditions) -> List<Plan> {
  claim every plan in result { range.has(plan) }
  claim every plan: Plan {
    if range.has(plan) { is_represented(plan, result, conditions) }
  }

  var estimates =
    parallel.map(range.ladders, ladder => estimate_each(ladder, range.samplings, conditions))
  least = least_acceptable(edit estimates, range, conditions) else return []

  // An estimate is too low by at most one unit for each rate.
  cutoff = least.units + conditions.rates.size
  plans = plans_up_to(cutoff, estimates, range)
  rival = range.plan(least.row, least.column)
  prove plans.has(rival) and is_estimate(least.units, rival, conditions)
  prove every row in 0..estimates.size, column in 0..range.samplings.size {
    if estimates[row][column] is some(units) and units > cutoff {
      can_replace(rival, range.plan(row, column), conditions)
    }
  } by {
    lower_estimate_wins(
      rival,
      least.units,
      range.plan(row, column),
      estimates[row][column],
      conditions,
    )
  }

  if plans.size <= few_plans { return plans }
  thin_out(
    plans,
    plans.find(rival) else panic("the least estimate is within the cutoff"),
    conditions,
  )
}

// Says whether a search of just these plans can't miss this one, or one that's as good.
pub spec fn is_represented(plan: Plan, plans: [Plan], conditions: Conditions) -> Bool {
  if is_acceptable(plan, conditions) {
    plans.has(plan) or any rival in plans { can_replace(rival, plan, conditions) }
  }
}

// Says whether the rival is acceptable and no heavier. With no span, it may not have been assessed.
pub spec fn can_replace(rival: Plan, plan: Plan, conditions: Conditions) -> Bool {
  is_as_good(rival, plan, conditions)
    and (conditions.cover is none or is_acceptable(rival, conditions))
}

// Says whether each of the ladder's plans has its estimate, unless it isn't acceptable.
spec fn are_estimates(
  estimates: [Int?],
  ladder: Ladder,
  samplings: [List<Sampling>],
  conditions: Conditions,
) -> Bool {
  estimates.size == samplings.size and every column, sampling in samplings {
    sampling.size == ladder.size
      and if estimates[column] is none {
        not is_acceptable(Plan { ladder, sampling }, conditions)
      } else {
        is_estimate(estimates[column], Plan { ladder, sampling }, conditions)
      }
  }
}

spec fn is_table(estimates: [List<Int?>], range: Range, conditions: Conditions) -> Bool {
  estimates.size == range.ladders.size and every row, ladder in range.ladders {
    are_estimates(estimates[row], ladder, range.samplings, conditions)
  }
}

fn plans_up_to(cutoff: Int, estimates: [List<Int?>], range: Range) -> List<Plan> {
  require estimates.size == range.ladders.size,
    every row in estimates { row.size == range.samplings.size }
  claim every plan in result { range.has(plan) }
  claim every row, ladder in range.ladders {
    every column, sampling in range.samplings {
      if estimates[row][column] is some(units) and units <= cutoff {
        result.has(Plan { ladder, sampling })
      }
    }
  }

  var plans = List<Plan>()
  for row, ladder in range.ladders {
    for column, sampling in range.samplings {
      if estimates[row][column] is some(units) and units <= cutoff {
        plans.push(Plan { ladder, sampling })
      }
    }
  }

  plans
}

data Least { units: Int, row: Size, column: Size }

// Returns the least estimate of a plan that meets the limit at every covered rate too.
//
// Finding each plan's worst rate would be slow. But the rate at which the lightest plan fails also
// rules out most of the plans like it, so this takes few rounds.
fn least_acceptable(
  edit estimates: List<List<Int?>>,
  range: Range,
  conditions: Conditions,
) -> Least? {
  proved require is_table(estimates, range, conditions)
  claim is_table(estimates, range, conditions) and is_entry(result, estimates)
  claim if result is some(least) and conditions.cover is not none {
    is_acceptable(range.plan(least.row, least.column), conditions)
  }

  if conditions.cover is none { return least_of(estimates) }

  loop {
    least = try least_of(estimates)
    plan = range.plan(least.row, least.column)
    verdict = judge(plan, assess(plan, conditions), conditions)
    if verdict.is_accepted { return least }

    rate = verdict.worst?.rate else panic("a span has a worst rate")
    estimates = parallel.filled_by(estimates.size, row => {
      rule_out(estimates[row], range.ladders[row], range.samplings, rate, conditions)
    })
  }
}

// Drops the estimates of this ladder's plans that are over the limit at `rate`.
fn rule_out(
  estimates: [Int?],
  ladder: Ladder,
  samplings: [List<Sampling>],
  rate: Chance,
  conditions: Conditions,
) -> List<Int?> {
  proved require are_estimates(estimates, ladder, samplings, conditions),
    is_covered_rate(rate, conditions)
  claim are_estimates(result, ladder, samplings, conditions)

  var kept = copy estimates
  plan_count = kept.count(estimate => estimate is not none)
  if plan_count == 0 { return kept }

  var solver = Solver.quickest(ladder, rate, conditions.overlook, plan_count)
  for at, sampling in samplings {
    if kept[at] is not none
        and is_over(Plan { ladder: copy ladder, sampling }, edit solver, conditions) {
      kept[at] = none
    }
  }

  kept
}

// Says whether this is one of the estimates, or none just if there are none.
spec fn is_entry(found: Least?, estimates: [List<Int?>]) -> Bool {
  match found {
    some(least) => least.row < estimates.size
      and least.column < estimates[least.row].size
      and estimates[least.row][least.column] == least.units
    none => every row in estimates {
      every estimate in row { estimate is none }
    }
  }
}

fn least_of(estimates: [List<Int?>]) -> Least? {
  claim is_entry(result, estimates)

  var least: Least? = none
  for row, estimates_in_row in estimates {
    for column, estimate in estimates_in_row {
      units = estimate else continue
      if least is some(so_far) and so_far.units <= units { continue }

      least = Least { units, row, column }
    }
  }

  least
}
