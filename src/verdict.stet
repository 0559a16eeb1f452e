// Decides whether a plan is accepted, from the listed rates and the covered ones together.
import big { Nat }
import ./bounds { is_solution, outgoing_bound }
import ./cover { Point, is_reached, is_worst, order_carries, worst_point }
import ./fraction { Chance, is_no_more }
import ./interval { Interval }
import ./outgoing { outgoing_at }
import ./plan { Assessment, Conditions, Plan, assess, checks_at, listed_in }
import ./rounding { quick_bits }

pub data Verdict {
  assessment: Assessment,
  worst: Point?,  // none if there's no span to cover
  is_accepted: Bool,
}

// Says whether the plan meets the limit at every listed rate and every covered rate.
pub spec fn is_acceptable(plan: Plan, conditions: Conditions) -> Bool {
  (assess(plan, conditions) returns _)
    and assess(plan, conditions).meets_listed_rates
    and meets_covered_rates(plan, conditions)
}

pub spec fn meets_covered_rates(plan: Plan, conditions: Conditions) -> Bool {
  span = conditions.cover else return true
  every point: Point {
    if is_reached(point, plan, span, conditions) { is_no_more(point.outgoing, conditions.limit) }
  }
}

// Says whether the verdict has the plan's own figures, and its true worst if there's a span.
pub spec fn is_verdict_on(verdict: Verdict, plan: Plan, conditions: Conditions) -> Bool {
  (assess(plan, conditions) returns _)
    and verdict.assessment == assess(plan, conditions)
    and match conditions.cover {
      some(span) => verdict.worst is some(worst) and is_worst(worst, plan, span, conditions)
      none => verdict.worst is none
    }
}

pub fn judge(plan: Plan, take assessment: Assessment, conditions: Conditions) -> Verdict {
  proved require (assess(plan, conditions) returns _) and assessment == assess(plan, conditions)
  claim is_verdict_on(result, plan, conditions)
  claim result.is_accepted == is_acceptable(plan, conditions)

  span = conditions.cover
    else return Verdict { is_accepted: assessment.meets_listed_rates, assessment, worst: none }

  worst = worst_point(plan, span, conditions)
  proof order_carries(worst.outgoing, conditions.limit)
  is_accepted = assessment.meets_listed_rates and worst.outgoing.is_at_most(conditions.limit)
  Verdict { assessment, worst, is_accepted }
}

pub spec fn is_covered_rate(rate: Chance, conditions: Conditions) -> Bool {
  conditions.cover is some(span) and span.covers(rate, listed_in(conditions))
}

// Says whether the plan is over the limit at one covered rate. If its ladder isn't `solved` at that
// rate yet, this solves it only if bounds leave the answer in doubt.
pub fn is_over(plan: Plan, edit solved: List<Nat>?, rate: Chance, conditions: Conditions) -> Bool {
  proved require is_solution(solved, plan.ladder, rate, conditions.overlook),
    is_covered_rate(rate, conditions)
  claim is_solution(solved, plan.ladder, rate, conditions.overlook)
  claim if result { not meets_covered_rates(plan, conditions) }

  (overlook, limit) = (conditions.overlook, conditions.limit)
  if solved is some(checks) {
    point = Point { rate: copy rate, outgoing: outgoing_at(plan, checks, rate, overlook) }
    return not point.outgoing.is_at_most(limit)
  }

  rates = Interval.only(rate)
  if outgoing_bound(plan, rates, overlook, :high, :absolute(quick_bits)).is_at_most(limit) {
    return false
  }

  at_best = Point {
    rate: copy rate,
    outgoing: outgoing_bound(plan, rates, overlook, :low, :absolute(quick_bits)),
  }

  if not at_best.outgoing.is_at_most(limit) { return true }

  solved = checks_at(plan.ladder, rate, overlook)
  is_over(plan, edit solved, rate, conditions)
}
