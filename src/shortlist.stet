// Narrows a range to the few plans that may be the lightest acceptable one.
import parallel
import ./best { Best, are_left, is_best }
import ./estimate { cutoff_for, estimate_each, is_estimate }
import ./fraction { Chance }
import ./plan { Conditions, Plan, Sampling, assess }
import ./range { Position, Range }
import ./solver { Solver }
import ./switching { Ladder }
import ./verdict { is_acceptable, is_covered_rate, is_over, judge }

// An acceptable plan, and the others that may be as light.
pub data Shortlist { best: Best, left: List<Position> }

// Returns none if no plan in the range is acceptable.
pub fn shortlist(range: Range, conditions: Conditions) -> Shortlist? {
  claim match result {
    some(found) =>
      is_best(found.best, range, conditions) and are_left(found.left, found.best, range, conditions)
    none => every at: Position {
      if range.has_position(at) { not is_acceptable(range.plan(at), conditions) }
    }
  }

  var estimates =
    parallel.map(range.ladders, ladder => estimate_each(ladder, range.samplings, conditions))
  best = try least_acceptable(edit estimates, range, conditions)
  left = positions_up_to(cutoff_for(best.workload(), conditions), estimates, range)
  Shortlist { left: left.filter(at => at != best.at), best }
}

// Says whether each of the ladder's plans has its estimate, unless it isn't acceptable.
spec fn are_estimates(
  estimates: [Int?],
  ladder: Ladder,
  samplings: [List<Sampling>],
  conditions: Conditions,
) -> Bool {
  estimates.size == samplings.size and every column, sampling in samplings {
    sampling.size == ladder.size
      and if estimates[column] is none {
        not is_acceptable(Plan { ladder, sampling }, conditions)
      } else {
        is_estimate(estimates[column], Plan { ladder, sampling }, conditions)
      }
  }
}

spec fn is_table(estimates: [List<Int?>], range: Range, conditions: Conditions) -> Bool {
  estimates.size == range.ladders.size and every row, ladder in range.ladders {
    are_estimates(estimates[row], ladder, range.samplings, conditions)
  }
}

fn positions_up_to(cutoff: Int, estimates: [List<Int?>], range: Range) -> List<Position> {
  require estimates.size == range.ladders.size,
    every row in estimates { row.size == range.samplings.size }
  claim every at in result { range.has_position(at) }
  claim every at: Position {
    if range.has_position(at) and estimates[at.row][at.column] is some(units) and units <= cutoff {
      result.has(at)
    }
  }

  var positions = List<Position>()
  for row in 0..range.ladders.size {
    for column in 0..range.samplings.size {
      if estimates[row][column] is some(units) and units <= cutoff {
        positions.push(Position { row, column })
      }
    }
  }

  positions
}

data Least { units: Int, row: Size, column: Size }

// Returns the acceptable plan with the least estimate.
//
// Finding each plan's worst rate would be slow. But the rate at which the lightest plan fails also
// rules out most of the plans like it, so this takes few rounds.
fn least_acceptable(
  edit estimates: List<List<Int?>>,
  range: Range,
  conditions: Conditions,
) -> Best? {
  proved require is_table(estimates, range, conditions)
  claim is_table(estimates, range, conditions)
  claim match result {
    some(best) => is_best(best, range, conditions)
    none => is_entry(none, estimates)
  }

  loop {
    least = try least_of(estimates)
    at = Position { row: least.row, column: least.column }
    plan = range.plan(at)
    verdict = judge(plan, assess(plan, conditions), conditions)
    if verdict.is_accepted { return Best { at, verdict } }

    rate = verdict.worst?.rate else panic("a plan with an estimate meets the listed rates")
    estimates = parallel.filled_by(estimates.size, row => {
      rule_out(estimates[row], range.ladders[row], range.samplings, rate, conditions)
    })
  }
}

// Drops the estimates of this ladder's plans that are over the limit at `rate`.
fn rule_out(
  estimates: [Int?],
  ladder: Ladder,
  samplings: [List<Sampling>],
  rate: Chance,
  conditions: Conditions,
) -> List<Int?> {
  proved require are_estimates(estimates, ladder, samplings, conditions),
    is_covered_rate(rate, conditions)
  claim are_estimates(result, ladder, samplings, conditions)

  var kept = copy estimates
  plan_count = kept.count(estimate => estimate is not none)
  if plan_count == 0 { return kept }

  var solver = Solver.quickest(ladder, rate, conditions.overlook, plan_count)
  for at, sampling in samplings {
    if kept[at] is not none
        and is_over(Plan { ladder: copy ladder, sampling }, edit solver, conditions) {
      kept[at] = none
    }
  }

  kept
}

// Says whether this is one of the estimates, or none just if there are none.
spec fn is_entry(found: Least?, estimates: [List<Int?>]) -> Bool {
  match found {
    some(least) => least.row < estimates.size
      and least.column < estimates[least.row].size
      and estimates[least.row][least.column] == least.units
    none => every row in estimates {
      every estimate in row { estimate is none }
    }
  }
}

fn least_of(estimates: [List<Int?>]) -> Least? {
  claim is_entry(result, estimates)

  var least: Least? = none
  for row, estimates_in_row in estimates {
    for column, estimate in estimates_in_row {
      units = estimate else continue
      if least is some(so_far) and so_far.units <= units { continue }

      least = Least { units, row, column }
    }
  }

  least
}
