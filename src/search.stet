// Finds the lightest acceptable plan in a range.
import ./fraction { is_no_more }
import ./plan { Conditions, Plan, assess }
import ./range { Range }
import ./shortlist { shortlist }
import ./ties { thin_out }
import ./verdict { Verdict, judge }

pub data Choice { plan: Plan, verdict: Verdict }

// Returns none if no plan in the range is acceptable. A tie goes to the plan that comes first.
pub fn lightest(range: Range, conditions: Conditions) -> Choice? {
  // The plan is from the range, and is acceptable by the figures that come with it.
  claim if result is some(choice) {
    range.has(choice.plan)
      and choice.verdict.is_accepted
      and choice.verdict == judge(choice.plan, assess(choice.plan, conditions), conditions)
  }

  // No acceptable plan in the range is lighter, and the result is none only if there's none.
  claim every plan: Plan {
    if range.has(plan) {
      if judge(plan, assess(plan, conditions), conditions) returns other {
        is_no_better(other, result)
      }
    }
  }

  var plans = shortlist(range, conditions)
  if conditions.cover is not none and plans.size > 1 { plans = thin_out(plans, conditions) }
  lightest_of(plans, conditions)
}

// Says whether passing over this plan in favor of `best` loses nothing.
spec fn is_no_better(other: Verdict, best: Choice?) -> Bool {
  not other.is_accepted
    or (best is some(choice)
      and is_no_more(choice.verdict.assessment.workload, other.assessment.workload))
}

fn lightest_of(plans: [Plan], conditions: Conditions) -> Choice? {
  claim if result is some(choice) {
    plans.has(choice.plan)
      and choice.verdict.is_accepted
      and choice.verdict == judge(choice.plan, assess(choice.plan, conditions), conditions)
  }

  claim every plan in plans { judge(plan, assess(plan, conditions), conditions) returns _ }
  claim every plan in plans {
    is_no_better(judge(plan, assess(plan, conditions), conditions), result)
  }

  var best: Choice? = none
  for plan in plans {
    assessment = assess(plan, conditions)
    if best is some(choice) and choice.verdict.assessment.workload.is_at_most(assessment.workload) {
      continue
    }

    verdict = judge(plan, assessment, conditions)
    if verdict.is_accepted { best = Choice { plan, verdict } }
  }

  best
}
