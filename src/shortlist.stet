// Narrows a range to the few plans that may be the lightest acceptable one.
import parallel
import ./estimate { estimate_each, is_as_good, is_estimate, lower_estimate_wins }
import ./plan { Conditions, Plan, assess }
import ./range { Range }

// Returns acceptable plans in the range's order, including every one that's lightest.
pub fn shortlist(range: Range, conditions: Conditions) -> List<Plan> {
  claim every plan in result { range.has(plan) }
  claim every plan: Plan {
    if range.has(plan) {
      result.has(plan)
        or is_rejected(plan, conditions)
        or any rival in result { is_as_good(rival, plan, conditions) }
    }
  }

  estimates =
    parallel.map(range.ladders, ladder => estimate_each(ladder, range.samplings, conditions))
  prove every row, ladder in range.ladders {
    estimates[row].size == range.samplings.size and every column, sampling in range.samplings {
      is_estimate(estimates[row][column], Plan { ladder, sampling }, conditions)
    }
  }

  least = least_of(estimates) else return []

  // An estimate is too low by at most one unit for each rate.
  cutoff = least.units + conditions.rates.size
  plans = plans_up_to(cutoff, estimates, range)
  spec rival = range.plan(least.row, least.column)
  prove plans.has(rival) and is_estimate(least.units, rival, conditions)
  prove every row in 0..estimates.size, column in 0..range.samplings.size {
    if estimates[row][column] is some(units) and units > cutoff {
      is_as_good(rival, range.plan(row, column), conditions)
    }
  } by {
    lower_estimate_wins(
      rival,
      least.units,
      range.plan(row, column),
      estimates[row][column],
      conditions,
    )
  }

  plans
}

pub spec fn is_rejected(plan: Plan, conditions: Conditions) -> Bool {
  if assess(plan, conditions) returns assessment { not assessment.is_accepted }
}

fn plans_up_to(cutoff: Int, estimates: [List<Int?>], range: Range) -> List<Plan> {
  require estimates.size == range.ladders.size,
    every row in estimates { row.size == range.samplings.size }
  claim every plan in result { range.has(plan) }
  claim every row, ladder in range.ladders {
    every column, sampling in range.samplings {
      if estimates[row][column] is some(units) and units <= cutoff {
        result.has(Plan { ladder, sampling })
      }
    }
  }

  var plans = List<Plan>()
  for row, ladder in range.ladders {
    for column, sampling in range.samplings {
      if estimates[row][column] is some(units) and units <= cutoff {
        plans.push(Plan { ladder, sampling })
      }
    }
  }

  plans
}

data Least { units: Int, row: Size, column: Size }

fn least_of(estimates: [List<Int?>]) -> Least? {
  claim match result {
    some(least) => least.row < estimates.size
      and least.column < estimates[least.row].size
      and estimates[least.row][least.column] == least.units
    none => every row in estimates {
      every estimate in row { estimate is none }
    }
  }

  var least: Least? = none
  for row, estimates_in_row in estimates {
    for column, estimate in estimates_in_row {
      units = estimate else continue
      if least is some(so_far) and so_far.units <= units { continue }

      least = Least { units, row, column }
    }
  }

  least
}
