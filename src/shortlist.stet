// Narrows a range to the few plans that may be the lightest acceptable one.
import parallel
import ./cover { worst_point }
import ./estimate { estimate_each, is_as_good, is_estimate, lower_estimate_wins }
import ./fraction { Chance }
import ./plan { Conditions, Plan, Sampling, assess, checks_at, share_checked }
import ./range { Range }
import ./switching { Ladder }
import ./tally { Tally }

// Returns plans in the range's order, including every acceptable one that's lightest.
pub fn shortlist(range: Range, conditions: Conditions) -> List<Plan> {
  claim every plan in result { range.has(plan) }
  claim every plan: Plan {
    if range.has(plan) {
      result.has(plan)
        or is_rejected(plan, conditions)
        or any rival in result { is_as_good(rival, plan, conditions) }
    }
  }

  var estimates =
    parallel.map(range.ladders, ladder => estimate_each(ladder, range.samplings, conditions))
  prove every row, ladder in range.ladders {
    estimates[row].size == range.samplings.size and every column, sampling in range.samplings {
      is_estimate(estimates[row][column], Plan { ladder, sampling }, conditions)
    }
  }

  least = least_acceptable(edit estimates, range, conditions) else return []

  // An estimate is too low by at most one unit for each rate.
  cutoff = least.units + conditions.rates.size
  plans = plans_up_to(cutoff, estimates, range)
  spec rival = range.plan(least.row, least.column)
  prove plans.has(rival) and is_estimate(least.units, rival, conditions)
  prove every row in 0..estimates.size, column in 0..range.samplings.size {
    if estimates[row][column] is some(units) and units > cutoff {
      is_as_good(rival, range.plan(row, column), conditions)
    }
  } by {
    lower_estimate_wins(
      rival,
      least.units,
      range.plan(row, column),
      estimates[row][column],
      conditions,
    )
  }

  plans
}

pub spec fn is_rejected(plan: Plan, conditions: Conditions) -> Bool {
  if assess(plan, conditions) returns assessment { not assessment.meets_listed_rates }
}

fn plans_up_to(cutoff: Int, estimates: [List<Int?>], range: Range) -> List<Plan> {
  require estimates.size == range.ladders.size,
    every row in estimates { row.size == range.samplings.size }
  claim every plan in result { range.has(plan) }
  claim every row, ladder in range.ladders {
    every column, sampling in range.samplings {
      if estimates[row][column] is some(units) and units <= cutoff {
        result.has(Plan { ladder, sampling })
      }
    }
  }

  var plans = List<Plan>()
  for row, ladder in range.ladders {
    for column, sampling in range.samplings {
      if estimates[row][column] is some(units) and units <= cutoff {
        plans.push(Plan { ladder, sampling })
      }
    }
  }

  plans
}

data Least { units: Int, row: Size, column: Size }

// Returns the least estimate of a plan that meets the limit at every covered rate too.
//
// Finding each plan's worst rate would be slow. But the rate at which the lightest plan fails also
// rules out most of the plans like it, so this takes few rounds.
fn least_acceptable(
  edit estimates: List<List<Int?>>,
  range: Range,
  conditions: Conditions,
) -> Least? {
  loop {
    least = try least_of(estimates)
    span = conditions.cover else return least
    worst = worst_point(range.plan(least.row, least.column), span, conditions)
    if worst.outgoing.is_at_most(conditions.limit) { return least }

    estimates = parallel.filled_by(estimates.size, row => {
      rule_out(estimates[row], range.ladders[row], range.samplings, worst.rate, conditions)
    })
  }
}

// Drops the estimates of this ladder's plans that are over the limit at `rate`.
fn rule_out(
  estimates: [Int?],
  ladder: Ladder,
  samplings: [List<Sampling>],
  rate: Chance,
  conditions: Conditions,
) -> List<Int?> {
  var kept = copy estimates
  if kept.all(estimate => estimate is none) { return kept }

  checks = checks_at(ladder, rate, conditions.overlook)
  for at, sampling in samplings {
    if kept[at] is none { continue }

    tally = Tally(share_checked(checks, sampling), rate, conditions.overlook)
    if not tally.meets(conditions.limit) { kept[at] = none }
  }

  kept
}

fn least_of(estimates: [List<Int?>]) -> Least? {
  claim match result {
    some(least) => least.row < estimates.size
      and least.column < estimates[least.row].size
      and estimates[least.row][least.column] == least.units
    none => every row in estimates {
      every estimate in row { estimate is none }
    }
  }

  var least: Least? = none
  for row, estimates_in_row in estimates {
    for column, estimate in estimates_in_row {
      units = estimate else continue
      if least is some(so_far) and so_far.units <= units { continue }

      least = Least { units, row, column }
    }
  }

  least
}
