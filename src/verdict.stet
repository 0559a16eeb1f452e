// Decides whether a plan is accepted, from the listed rates and the covered ones together.
import ./cover { Point, is_reached, is_worst, order_carries, worst_point }
import ./fraction { Chance, is_no_more }
import ./long_run { checks_at_most }
import ./outgoing { outgoing_after, ships_at_least }
import ./plan { Assessment, Conditions, Plan, assess, listed_in }
import ./solver { Solver }

pub data Verdict {
  assessment: Assessment,
  worst: Point?,  // none if there's no span to cover
  is_accepted: Bool,
}

// Says whether the plan meets the limit at every listed rate and every covered rate.
pub spec fn is_acceptable(plan: Plan, conditions: Conditions) -> Bool {
  (assess(plan, conditions) returns _)
    and assess(plan, conditions).meets_listed_rates
    and meets_covered_rates(plan, conditions)
}

pub spec fn meets_covered_rates(plan: Plan, conditions: Conditions) -> Bool {
  span = conditions.cover else return true
  every point: Point {
    if is_reached(point, plan, span, conditions) { is_no_more(point.outgoing, conditions.limit) }
  }
}

// Says whether the verdict has the plan's own figures, and its true worst if there's a span.
pub spec fn is_verdict_on(verdict: Verdict, plan: Plan, conditions: Conditions) -> Bool {
  (assess(plan, conditions) returns _)
    and verdict.assessment == assess(plan, conditions)
    and match conditions.cover {
      some(span) => verdict.worst is some(worst) and is_worst(worst, plan, span, conditions)
      none => verdict.worst is none
    }
}

pub fn judge(plan: Plan, take assessment: Assessment, conditions: Conditions) -> Verdict {
  proved require (assess(plan, conditions) returns _) and assessment == assess(plan, conditions)
  claim is_verdict_on(result, plan, conditions)
  claim result.is_accepted == is_acceptable(plan, conditions)

  span = conditions.cover
    else return Verdict { is_accepted: assessment.meets_listed_rates, assessment, worst: none }

  worst = worst_point(plan, span, conditions)
  proof order_carries(worst.outgoing, conditions.limit)
  is_accepted = assessment.meets_listed_rates and worst.outgoing.is_at_most(conditions.limit)
  Verdict { assessment, worst, is_accepted }
}

pub spec fn is_covered_rate(rate: Chance, conditions: Conditions) -> Bool {
  conditions.cover is some(span) and span.covers(rate, listed_in(conditions))
}

// Says whether the plan is over the limit at the solver's rate, which is a covered one.
pub fn is_over(plan: Plan, edit solver: Solver, conditions: Conditions) -> Bool {
  proved require solver.serves(plan.ladder, solver.rate, conditions.overlook),
    is_covered_rate(solver.rate, conditions)
  claim solver.serves(plan.ladder, old solver.rate, conditions.overlook)
  claim if result { not meets_covered_rates(plan, conditions) }

  if solver.prefers_bounds() {
    if not is_too_little(solver.bound(plan, :low), solver.rate, conditions) { return false }
    if is_too_little(solver.bound(plan, :high), solver.rate, conditions) { return true }
  }

  checked = solver.exact(plan)
  is_too_little(checked, solver.rate, conditions)
}

// Says whether checking this share of production, or less, is over the limit at a covered rate.
fn is_too_little(checked: Chance, rate: Chance, conditions: Conditions) -> Bool {
  proved require is_covered_rate(rate, conditions)
  claim every plan: Plan {
    if result and checks_at_most(checked, plan, rate, conditions.overlook) {
      not meets_covered_rates(plan, conditions)
    }
  }

  outgoing = outgoing_after(checked, rate, conditions.overlook)
  spec point = Point { rate, outgoing }
  prove every plan: Plan {
    if checks_at_most(checked, plan, rate, conditions.overlook) {
      ships_at_least(point.outgoing, plan, point.rate, conditions.overlook)
    }
  }

  not outgoing.is_at_most(conditions.limit)
}
