// Narrows a range to the few plans that may be the lightest acceptable one.
//
// Assessing a plan is slow for two reasons, which this avoids. Its ladder has to be solved, which
// is done here once for all the samplings. And an exact mean multiplies very long numbers, so here
// each rate's part of the mean is rounded down to a whole number of units. The limit is still
// tested exactly.
import big { Nat }
import parallel
import ./fraction { Fraction, whole }
import ./plan { Conditions, Plan, Sampling, share_checked }
import ./range { Range }
import ./switching { checks_by_level }
import ./tally { Tally, chance_of_finding }

const units_in_one = 1 << 56

// Returns acceptable plans in the range's order, including every one that's lightest.
pub fn shortlist(range: Range, conditions: Conditions) -> List<Plan> {
  estimates = parallel.map(range.ladders, ladder => {
    checks = conditions.rates.map(
      rate => checks_by_level(ladder, chance_of_finding(rate.defective, conditions.overlook))
    )
    range.samplings.map(sampling => estimate(checks, sampling, conditions))
  })

  var plans = List<Plan>()
  least = least_of(estimates) else return plans
  for row, ladder in range.ladders {
    for column, sampling in range.samplings {
      // An estimate is too low by less than one unit for each rate.
      if estimates[row][column] is some(units) and units <= least + conditions.rates.size {
        plans.push(Plan { ladder, sampling })
      }
    }
  }

  plans
}

// Returns the workload in units, or none if the plan isn't acceptable. `checks` has the solved
// ladder for each rate.
fn estimate(checks: [List<Nat>], sampling: [Sampling], conditions: Conditions) -> Int? {
  var units = 0
  for at, rate in conditions.rates {
    checked = share_checked(checks[at], sampling)
    if not Tally(checked, rate.defective, conditions.overlook).meets(conditions.limit) {
      return none
    }

    units += whole_units(checked.times(rate.weight))
  }

  units
}

fn whole_units(share: Fraction) -> Int {
  division =
    share.top.mul(whole(units_in_one)).div_rem(share.bottom) else panic("the bottom isn't 0")
  Int(division.quotient.to_u64() else panic("a share is at most 1"))
}

fn least_of(estimates: [List<Int?>]) -> Int? {
  var least: Int? = none
  for row in estimates {
    for estimate in row {
      if estimate is some(units) { least = min(least else units, units) }
    }
  }

  least
}
