// Judges one inspection plan against the listed defect rates.
import big { Nat }
import ./fraction { Chance, Fraction, is_share, sum_bottom, sum_of, sum_top, total, whole }
import ./switching { Ladder, checks_by_level }
import ./tally { Tally, chance_of_finding, is_for, is_within }

// The share of pieces that a level checks. A level that checked none would never be left.
pub type Sampling = Chance where not it.top.is_zero()

pub data Plan { ladder: Ladder, sampling: List<Sampling> } where sampling.size == ladder.size

// A defect rate, and how much the workload at that rate counts in the mean. The weights of a list
// of rates add up to 1.
pub data Rate { defective: Chance, weight: Chance }

pub data Conditions { rates: List<Rate>, overlook: Chance, limit: Chance }

// The long run at one defect rate.
pub data Outcome {
  tally: Tally,
  level_shares: List<Fraction>,  // the share of production that's made at each level
  weighted_workload: Fraction,   // this rate's part of the mean
}

pub data Assessment {
  outcomes: List<Outcome>,  // one for each listed rate
  is_accepted: Bool,
  workload: Fraction,  // the weighted mean of the share of pieces checked
}

pub fn assess(plan: Plan, conditions: Conditions) -> Assessment {
  // No listed rate is left out, and each tally is for its own rate and the inspectors' oversight.
  claim result.outcomes.size == conditions.rates.size
  claim every at, rate in conditions.rates {
    is_for(result.outcomes[at].tally, rate.defective, conditions.overlook)
  }

  claim every at, rate in conditions.rates {
    (outcome_at(plan, rate, conditions.overlook) returns _)
      and result.outcomes[at] == outcome_at(plan, rate, conditions.overlook)
  }

  // A plan is accepted just if it meets the limit at every listed rate, whatever that rate's
  // weight.
  claim result.is_accepted
    == every outcome in result.outcomes { is_within(outcome.tally, conditions.limit) }

  // The workload is the sum of each rate's Checked figure times that rate's weight.
  claim every at, rate in conditions.rates { is_weighted(result.outcomes[at], rate.weight) }
  claim result.workload.top.value() == sum_top(workload_parts(result))
  claim result.workload.bottom.value() == sum_bottom(workload_parts(result))

  var outcomes = List<Outcome>()
  for at, rate in conditions.rates {
    invariant outcomes.size == at
    invariant every done in 0..at {
      (outcome_at(plan, conditions.rates[done], conditions.overlook) returns _)
        and outcomes[done] == outcome_at(plan, conditions.rates[done], conditions.overlook)
    }

    outcomes.push(outcome_at(plan, rate, conditions.overlook))
  }

  is_accepted = outcomes.all(outcome => outcome.tally.meets(conditions.limit))
  workload = sum_of(outcomes.map(outcome => outcome.weighted_workload))
  Assessment { outcomes, is_accepted, workload }
}

// Says whether the outcome's part of the mean is `weight * checked / produced`.
pub spec fn is_weighted(outcome: Outcome, weight: Chance) -> Bool {
  is_share(
    weight.top.value() * outcome.tally.checked.value(),
    weight.bottom.value() * outcome.tally.produced.value(),
    outcome.weighted_workload,
  )
}

pub spec fn workload_parts(assessment: Assessment) -> [Fraction] {
  assessment.outcomes.map(outcome => outcome.weighted_workload)
}

pub fn outcome_at(plan: Plan, rate: Rate, overlook: Chance) -> Outcome {
  claim is_for(result.tally, rate.defective, overlook)
  claim is_weighted(result, rate.weight)

  checks = checks_at(plan.ladder, rate, overlook)
  checked = share_checked(checks, plan.sampling)
  one_check = checked.times(Fraction { top: whole(1), bottom: total(checks) })
  level_shares =
    List.filled_by(checks.size, at => one_check.times(pieces_made(checks[at], plan.sampling[at])))
  Outcome {
    tally: Tally(checked, rate.defective, overlook),
    level_shares,
    weighted_workload: checked.times(rate.weight),
  }
}

// Returns how the checks divide among the levels at this rate.
pub fn checks_at(ladder: Ladder, rate: Rate, overlook: Chance) -> List<Nat> {
  checks_by_level(ladder, chance_of_finding(rate.defective, overlook))
}

// Returns the share of production that's checked, given how the checks divide among the levels.
pub fn share_checked(checks: [Nat], sampling: [Sampling]) -> Chance {
  require checks.size == sampling.size

  var pieces = Fraction(0, 1)
  for at, count in checks { pieces = pieces.plus(pieces_made(count, sampling[at])) }
  Fraction { top: total(checks).mul(pieces.bottom), bottom: pieces.top }
}

// Returns how many pieces are made while this many are checked.
fn pieces_made(checks: Nat, sampling: Sampling) -> Fraction {
  Fraction { top: checks.mul(sampling.bottom), bottom: sampling.top }
}
