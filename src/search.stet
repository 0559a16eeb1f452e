// Finds the lightest acceptable plan in a range.
import ./fraction { is_no_more }
import ./plan { Assessment, Conditions, Plan, assess }
import ./range { Range }
import ./shortlist { shortlist }

pub data Choice { plan: Plan, assessment: Assessment }

// Returns none if no plan in the range is acceptable. A tie goes to the plan that comes first.
pub fn lightest(range: Range, conditions: Conditions) -> Choice? {
  // The plan is from the range, and is acceptable by the figures that come with it.
  claim if result is some(choice) {
    range.has(choice.plan)
      and choice.assessment.is_accepted
      and choice.assessment == assess(choice.plan, conditions)
  }

  // No acceptable plan in the range is lighter, and the result is none only if there's none.
  claim every plan: Plan {
    if range.has(plan) {
      if assess(plan, conditions) returns other { is_no_better(other, result) }
    }
  }

  lightest_of(shortlist(range, conditions), conditions)
}

// Says whether passing over this plan in favor of `best` loses nothing.
spec fn is_no_better(other: Assessment, best: Choice?) -> Bool {
  not other.is_accepted
    or (best is some(choice) and is_no_more(choice.assessment.workload, other.workload))
}

fn lightest_of(plans: [Plan], conditions: Conditions) -> Choice? {
  claim if result is some(choice) {
    plans.has(choice.plan)
      and choice.assessment.is_accepted
      and choice.assessment == assess(choice.plan, conditions)
  }

  claim every plan in plans { assess(plan, conditions) returns _ }
  claim every plan in plans { is_no_better(assess(plan, conditions), result) }

  var best: Choice? = none
  for plan in plans {
    assessment = assess(plan, conditions)
    if not assessment.is_accepted { continue }
    if best is some(choice) and choice.assessment.workload.is_at_most(assessment.workload) {
      continue
    }

    best = Choice { plan, assessment }
  }

  best
}
