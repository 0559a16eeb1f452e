// Finds the lightest acceptable plan in a range.
import ./fraction { is_no_more }
import ./plan { Conditions, Plan, assess, slackens }
import ./range { Range }
import ./shortlist { is_represented, shortlist }
import ./verdict { Verdict, is_acceptable, is_verdict_on, judge }

pub data Choice { plan: Plan, verdict: Verdict }

// Returns none if no plan in the range is acceptable. A tie goes to the plan that comes first.
pub fn lightest(range: Range, conditions: Conditions) -> Choice? {
  // The plan is from the range, and is acceptable by the figures that come with it.
  claim if result is some(choice) { range.has(choice.plan) and is_accepted(choice, conditions) }

  // Finding a defect never leads to less checking.
  claim if result is some(choice) { not slackens(choice.plan) }

  // No acceptable plan in the range is lighter, and the result is none only if there's none.
  claim every plan: Plan {
    if range.has(plan) { is_no_better(plan, result, conditions) }
  }

  lightest_of(shortlist(range, conditions), conditions)
}

spec fn is_accepted(choice: Choice, conditions: Conditions) -> Bool {
  choice.verdict.is_accepted
    and is_acceptable(choice.plan, conditions)
    and is_verdict_on(choice.verdict, choice.plan, conditions)
}

// Says whether passing over this plan in favor of `best` loses nothing.
spec fn is_no_better(plan: Plan, best: Choice?, conditions: Conditions) -> Bool {
  if is_acceptable(plan, conditions) {
    best is some(choice)
      and is_no_more(choice.verdict.assessment.workload, assess(plan, conditions).workload)
  }
}

fn lightest_of(plans: [Plan], conditions: Conditions) -> Choice? {
  claim if result is some(choice) { plans.has(choice.plan) and is_accepted(choice, conditions) }
  claim every plan in plans { assess(plan, conditions) returns _ }
  claim every plan in plans { is_no_better(plan, result, conditions) }

  var best: Choice? = none
  for plan in plans {
    assessment = assess(plan, conditions)
    if best is some(choice) and choice.verdict.assessment.workload.is_at_most(assessment.workload) {
      continue
    }

    verdict = judge(plan, assessment, conditions)
    if verdict.is_accepted { best = Choice { plan, verdict } }
  }

  best
}
