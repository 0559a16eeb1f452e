// The lightest acceptable plan that a search has found so far, and what it takes to displace it.
import ./fraction { Fraction, is_no_more }
import ./plan { Conditions, Plan, assess }
import ./range { Position, Range }
import ./verdict { Verdict, is_acceptable, is_verdict_on }

pub data Best { at: Position, verdict: Verdict }

pub fn Best.workload(self) -> read Fraction { @verdict.assessment.workload }

// Says whether the plan is unacceptable, or has at least this workload. Each stage of a search may
// drop a plan only if this is true of it and the best plan's workload.
pub spec fn is_no_lighter(plan: Plan, workload: Fraction, conditions: Conditions) -> Bool {
  if is_acceptable(plan, conditions) { is_no_more(workload, assess(plan, conditions).workload) }
}

pub spec fn is_accepted(plan: Plan, verdict: Verdict, conditions: Conditions) -> Bool {
  verdict.is_accepted
    and is_acceptable(plan, conditions)
    and is_verdict_on(verdict, plan, conditions)
}

pub spec fn is_best(best: Best, range: Range, conditions: Conditions) -> Bool {
  range.has_position(best.at) and is_accepted(range.plan(best.at), best.verdict, conditions)
}

// Says whether these positions include every acceptable plan that's lighter than the best.
pub spec fn are_left(left: [Position], best: Best, range: Range, conditions: Conditions) -> Bool {
  (every at in left { range.has_position(at) }) and every at: Position {
    if range.has_position(at) {
      is_no_lighter(range.plan(at), best.workload(), conditions) or left.has(at)
    }
  }
}

// Says whether an acceptable plan would win if it had this workload. A tie goes to the plan that
// comes first.
pub fn Best.loses_to(self, at: Position, workload: Fraction) -> Bool {
  claim if result { is_no_more(workload, @workload()) } else { is_no_more(@workload(), workload) }

  if at < @at { workload.is_at_most(@workload()) } else { not @workload().is_at_most(workload) }
}

// What's no lighter than one workload is no lighter than a lower one.
pub proof fn lighter_still(lower: Fraction, workload: Fraction, conditions: Conditions) {
  require is_no_more(lower, workload)
  claim every plan: Plan {
    if is_no_lighter(plan, workload, conditions) { is_no_lighter(plan, lower, conditions) }
  }
}
