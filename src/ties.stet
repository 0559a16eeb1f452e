// Thins out plans that the estimates can't tell apart, as happens when they all check practically
// everything. Finding the worst covered rate of each would take far longer than assessing them.
part proofs/ties

import parallel
import ./bounds { checked_bound, checks_if_short }
import ./fraction {
  Chance, Fraction, at_most_is_transitive, in_order, is_no_more, sum_bottom, sum_of, sum_top,
  sums_in_order,
}
import ./interval { Interval }
import ./long_run { is_checked }
import ./plan { Conditions, Plan, Rate, assess, outcome_at, workload_parts }
import ./shortlist { can_replace, is_represented }
import ./verdict { is_acceptable, is_covered_rate, is_over, judge, meets_covered_rates }

// `floor` is at most the plan's workload. It's close in proportion to the share that isn't checked.
data Contender { plan: Plan, floor: Fraction }

// Keeps the plans' order, and every acceptable one that's lightest.
pub fn thin_out(plans: [Plan], conditions: Conditions) -> List<Plan> {
  claim every plan in result { plans.has(plan) }
  claim every plan in plans { is_represented(plan, result, conditions) }

  var contenders =
    parallel.map(plans, plan => Contender { plan, floor: workload_floor(plan, conditions) })
  prove every at, plan in plans { contenders[at].plan == plan }
  while not contenders.is_empty() {
    invariant every contender in contenders {
      plans.has(contender.plan) and is_floor(contender.floor, contender.plan, conditions)
    }

    invariant every plan in plans {
      if is_acceptable(plan, conditions) {
        any contender in contenders { contender.plan == plan }
      }
    }

    at = find_lowest(contenders)
    plan = contenders[at].plan
    verdict = judge(plan, assess(plan, conditions), conditions)
    if verdict.is_accepted {
      workload = verdict.assessment.workload
      kept = plans_up_to(workload, contenders)
      prove kept.has(plan)
      prove every other in contenders { is_represented(other.plan, kept, conditions) } by {
        if is_acceptable(other.plan, conditions) and not is_no_more(other.floor, workload) {
          in_order(workload, other.floor, assess(other.plan, conditions).workload)
          prove can_replace(plan, other.plan, conditions)
        }
      }

      return kept
    }

    spec before = contenders
    _ = contenders.remove(at)
    prove every other in contenders { before.has(other) }
    prove every other in before { other == before[at] or contenders.has(other) }
    if verdict.worst is some(worst) {
      contenders = those_meeting(worst.rate, contenders, conditions)
    }

    prove every other in contenders { before.has(other) }
    prove every other in before {
      if is_acceptable(other.plan, conditions) { contenders.has(other) }
    }
  }

  []
}

fn plans_up_to(workload: Fraction, contenders: [Contender]) -> List<Plan> {
  claim every plan in result {
    any contender in contenders { contender.plan == plan }
  }

  claim every contender in contenders {
    if is_no_more(contender.floor, workload) { result.has(contender.plan) }
  }

  var plans = List<Plan>()
  for contender in contenders {
    if contender.floor.is_at_most(workload) { plans.push(contender.plan) }
  }

  plans
}

fn workload_floor(plan: Plan, conditions: Conditions) -> Fraction {
  claim is_floor(result, plan, conditions)

  parts = conditions.rates.map(rate => weighted_floor(plan, rate, conditions.overlook))
  floor = sum_of(parts)
  proof floors_add_up(floor, parts, plan, conditions)
  floor
}

fn weighted_floor(plan: Plan, rate: Rate, overlook: Chance) -> Fraction {
  claim is_part_floor(result, plan, rate, overlook)

  checked = checked_bound(plan, Interval.only(rate.defective), overlook, :low)
  part = checked.times(rate.weight)
  proof weighting_keeps_order(part, checked, plan, rate, overlook)
  part
}

fn find_lowest(contenders: [Contender]) -> Size {
  var lowest = 0
  for at, contender in contenders {
    if not contenders[lowest].floor.is_at_most(contender.floor) { lowest = at }
  }

  lowest
}

fn those_meeting(rate: Chance, contenders: [Contender], conditions: Conditions) -> List<Contender> {
  proved require is_covered_rate(rate, conditions)
  claim every contender in result { contenders.has(contender) }
  claim every contender in contenders {
    if meets_covered_rates(contender.plan, conditions) { result.has(contender) }
  }

  meets = parallel.map(contenders, contender => meets_at(contender.plan, rate, conditions))
  var kept = List<Contender>()
  for at, contender in contenders {
    if meets[at] { kept.push(contender) }
  }

  kept
}

fn meets_at(plan: Plan, rate: Chance, conditions: Conditions) -> Bool {
  proved require is_covered_rate(rate, conditions)
  claim result or not meets_covered_rates(plan, conditions)

  var solved = checks_if_short(plan.ladder, 1, rate, conditions.overlook)
  not is_over(plan, edit solved, rate, conditions)
}
