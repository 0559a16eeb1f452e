// Thins out plans that the estimates can't tell apart, as happens when they all check practically
// everything. Finding the worst covered rate of each would take far longer than assessing them.
import parallel
import ./bounds { checked_bound, outgoing_bound }
import ./fraction { Chance, Fraction, sum_of }
import ./interval { Interval }
import ./plan { Conditions, Plan, assess }
import ./verdict { judge }

// `floor` is at most the plan's workload. It's close in proportion to the share that isn't checked.
data Contender { plan: Plan, floor: Fraction }

// Keeps the plans' order, and every acceptable one that's lightest.
pub fn thin_out(plans: [Plan], conditions: Conditions) -> List<Plan> {
  var contenders =
    parallel.map(plans, plan => Contender { plan, floor: workload_floor(plan, conditions) })
  while not contenders.is_empty() {
    at = find_lowest(contenders)
    plan = contenders[at].plan
    verdict = judge(plan, assess(plan, conditions), conditions)
    if verdict.is_accepted {
      workload = verdict.assessment.workload
      return contenders.filter(other => other.floor.is_at_most(workload)).map(other => other.plan)
    }

    _ = contenders.remove(at)
    if verdict.worst is some(worst) {
      contenders =
        parallel.filter(contenders, other => may_meet(other.plan, worst.rate, conditions))
    }
  }

  []
}

fn workload_floor(plan: Plan, conditions: Conditions) -> Fraction {
  sum_of(conditions.rates.map(rate => {
    checked_bound(plan, Interval.only(rate.defective), conditions.overlook, :low).times(rate.weight)
  }))
}

fn find_lowest(contenders: [Contender]) -> Size {
  var lowest = 0
  for at, contender in contenders {
    if not contenders[lowest].floor.is_at_most(contender.floor) { lowest = at }
  }

  lowest
}

fn may_meet(plan: Plan, rate: Chance, conditions: Conditions) -> Bool {
  outgoing_bound(plan, Interval.only(rate), conditions.overlook, :low).is_at_most(conditions.limit)
}
