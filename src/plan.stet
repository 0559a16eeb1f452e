// Works out one inspection plan's figures at the listed defect rates.
import big { Nat }
import ./fraction {
  Chance, Fraction, is_no_more, is_share, sum_bottom, sum_of, sum_top, total, whole,
}
import ./interval { Interval }
import ./long_run { is_checked, is_long_run, long_run_is_checked, solution_is_long_run }
import ./switching { Ladder, checks_by_level }
import ./tally { Tally, chance_of_finding, is_for, is_within }

// The share of pieces that a level checks. A level that checked none would never be left.
pub type Sampling = Chance where not it.top.is_zero()

pub data Plan { ladder: Ladder, sampling: List<Sampling> } where sampling.size == ladder.size

// Says whether any level, even one that nothing leads to, tightens to one that checks less.
pub spec fn slackens(plan: Plan) -> Bool {
  any at, rule in plan.ladder {
    not is_no_more(plan.sampling[at], plan.sampling[rule.fallback])
  }
}

// A defect rate, and how much the workload at that rate counts in the mean. The weights of a list
// of rates add up to 1.
pub data Rate { defective: Chance, weight: Chance }

pub data Conditions {
  rates: List<Rate>,
  overlook: Chance,
  limit: Chance,
  cover: Interval? = none,  // the limit also has to hold at the rates that this covers
}

pub fn Conditions.listed_rates(self) -> List<Chance> {
  claim result == listed_in(self)

  @rates.map(rate => rate.defective)
}

pub spec fn listed_in(conditions: Conditions) -> [Chance] {
  conditions.rates.map(rate => rate.defective)
}

// The long run at one defect rate.
pub data Outcome {
  tally: Tally,
  level_shares: List<Fraction>,  // the share of production that's made at each level
  weighted_workload: Fraction,   // this rate's part of the mean
}

pub data Assessment {
  outcomes: List<Outcome>,  // one for each listed rate
  meets_listed_rates: Bool,
  workload: Fraction,  // the weighted mean of the share of pieces checked
}

pub fn assess(plan: Plan, conditions: Conditions) -> Assessment {
  // No listed rate is left out, and each tally is for its own rate and the inspectors' oversight.
  claim result.outcomes.size == conditions.rates.size
  claim every at, rate in conditions.rates {
    is_for(result.outcomes[at].tally, rate.defective, conditions.overlook)
  }

  // Each rate's Checked figure and shares by level are the line's long-run ones.
  claim every at, rate in conditions.rates {
    is_long_run(result.outcomes[at], plan, rate.defective, conditions.overlook)
  }

  // The search's estimates rely on this.
  claim every at, rate in conditions.rates {
    (outcome_at(plan, rate, conditions.overlook) returns _)
      and result.outcomes[at] == outcome_at(plan, rate, conditions.overlook)
  }

  // The limit has to be met at every listed rate, whatever that rate's weight.
  claim result.meets_listed_rates
    == every outcome in result.outcomes { is_within(outcome.tally, conditions.limit) }

  // The workload is the sum of each rate's Checked figure times that rate's weight.
  claim every at, rate in conditions.rates { is_weighted(result.outcomes[at], rate.weight) }
  claim result.workload.top.value() == sum_top(workload_parts(result))
  claim result.workload.bottom.value() == sum_bottom(workload_parts(result))

  var outcomes = List<Outcome>()
  for at, rate in conditions.rates {
    invariant outcomes.size == at
    invariant every done in 0..at {
      (outcome_at(plan, conditions.rates[done], conditions.overlook) returns _)
        and outcomes[done] == outcome_at(plan, conditions.rates[done], conditions.overlook)
    }

    outcomes.push(outcome_at(plan, rate, conditions.overlook))
  }

  meets_listed_rates = outcomes.all(outcome => outcome.tally.meets(conditions.limit))
  workload = sum_of(outcomes.map(outcome => outcome.weighted_workload))
  Assessment { outcomes, meets_listed_rates, workload }
}

// Says whether the outcome's part of the mean is `weight * checked / produced`.
pub spec fn is_weighted(outcome: Outcome, weight: Chance) -> Bool {
  is_share(
    weight.top.value() * outcome.tally.checked.value(),
    weight.bottom.value() * outcome.tally.produced.value(),
    outcome.weighted_workload,
  )
}

pub spec fn checked_in(outcome: Outcome) -> Chance {
  Fraction { top: outcome.tally.checked, bottom: outcome.tally.produced }
}

pub spec fn workload_parts(assessment: Assessment) -> [Fraction] {
  assessment.outcomes.map(outcome => outcome.weighted_workload)
}

pub fn outcome_at(plan: Plan, rate: Rate, overlook: Chance) -> Outcome {
  claim is_for(result.tally, rate.defective, overlook)
  claim is_weighted(result, rate.weight)
  claim is_long_run(result, plan, rate.defective, overlook)
  claim is_checked(checked_in(result), plan, rate.defective, overlook)

  checks = checks_at(plan.ladder, rate.defective, overlook)
  checked = share_checked(checks, plan.sampling)
  outcome = Outcome {
    tally: Tally(checked, rate.defective, overlook),
    level_shares: level_shares(checks, plan.sampling, checked),
    weighted_workload: checked.times(rate.weight),
  }

  proof solution_is_long_run(
    outcome,
    plan,
    rate.defective,
    overlook,
    chance_of_finding(rate.defective, overlook),
    checks,
  )
  proof long_run_is_checked(
    outcome,
    plan,
    rate.defective,
    overlook,
    chance_of_finding(rate.defective, overlook),
  )
  outcome
}

// Says whether the outcome's shares are those of a stretch with this many checks at each level.
pub spec fn follows_from(outcome: Outcome, checks: [Nat], sampling: [Sampling]) -> Bool {
  outcome.tally.checked.value() * pieces_top(checks, sampling, checks.size)
      == outcome.tally.produced.value()
        * (checks.sum(count => count.value()) * pieces_bottom(sampling, checks.size))
    and are_level_shares(outcome.level_shares, checks, sampling)
}

spec fn are_level_shares(shares: [Fraction], checks: [Nat], sampling: [Sampling]) -> Bool {
  shares.size == checks.size == sampling.size
    and every at, share in shares { is_level_share(share, at, checks, sampling) }
}

spec fn is_level_share(share: Fraction, at: Int, checks: [Nat], sampling: [Sampling]) -> Bool {
  0 <= at < checks.size == sampling.size
    and is_share(
      checks[at].value() * sampling[at].bottom.value() * pieces_bottom(sampling, checks.size),
      sampling[at].top.value() * pieces_top(checks, sampling, checks.size),
      share,
    )
}

// The first `count` levels make `pieces_top / pieces_bottom` pieces while they make these checks.
pub spec fn pieces_top(checks: [Nat], sampling: [Sampling], count: Int) -> Int {
  at = count - 1
  if not (0 <= at < checks.size and at < sampling.size) { return 0 }
  pieces_top(checks, sampling, at) * sampling[at].top.value()
    + checks[at].value() * sampling[at].bottom.value() * pieces_bottom(sampling, at)
}

pub spec fn pieces_bottom(sampling: [Sampling], count: Int) -> Int {
  claim result > 0

  at = count - 1
  if 0 <= at < sampling.size { pieces_bottom(sampling, at) * sampling[at].top.value() } else { 1 }
}

pub spec fn is_share_checked(share: Chance, checks: [Nat], sampling: [Sampling]) -> Bool {
  share.top.value() == checks.sum(count => count.value()) * pieces_bottom(sampling, checks.size)
    and share.bottom.value() == pieces_top(checks, sampling, checks.size)
}

fn level_shares(checks: [Nat], sampling: [Sampling], checked: Chance) -> List<Fraction> {
  require checks.size == sampling.size
  proved require is_share_checked(checked, checks, sampling)
  claim are_level_shares(result, checks, sampling)

  one_check = checked.times(Fraction { top: whole(1), bottom: total(checks) })
  var shares = List<Fraction>()
  for at, count in checks {
    invariant shares.size == at
    invariant every done, share in shares { is_level_share(share, done, checks, sampling) }

    share = one_check.times(pieces_made(count, sampling[at]))
    prove is_level_share(share, at, checks, sampling)
    shares.push(share)
  }

  shares
}

// Returns how the checks divide among the levels at this rate.
pub fn checks_at(ladder: Ladder, rate: Chance, overlook: Chance) -> List<Nat> {
  checks_by_level(ladder, chance_of_finding(rate, overlook))
}

// Returns the share of production that's checked, given how the checks divide among the levels.
pub fn share_checked(checks: [Nat], sampling: [Sampling]) -> Chance {
  require checks.size == sampling.size
  claim is_share_checked(result, checks, sampling)

  var pieces = Fraction(0, 1)
  for at, count in checks {
    invariant pieces.top.value() == pieces_top(checks, sampling, at)
      and pieces.bottom.value() == pieces_bottom(sampling, at)

    pieces = pieces.plus(pieces_made(count, sampling[at]))
  }

  Fraction { top: total(checks).mul(pieces.bottom), bottom: pieces.top }
}

// Returns how many pieces are made while this many are checked.
fn pieces_made(checks: Nat, sampling: Sampling) -> Fraction {
  Fraction { top: checks.mul(sampling.bottom), bottom: sampling.top }
}
