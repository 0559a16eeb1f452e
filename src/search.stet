// Finds the lightest acceptable plan in a range. Working out every plan exactly would be slow, so a
// search goes in stages, each of which spends longer on fewer plans.
//
// 1. Every plan's workload is estimated, and those that are over the limit at a listed rate are
//    dropped (estimate.stet).
// 2. Plans are judged from the lowest estimate up. The first that's acceptable is the best so far
//    (contenders.stet), and only those whose estimates come close to it are left (shortlist.stet).
// 3. If more than a few are left, finer bounds thin them out (ties.stet).
// 4. Each plan that's still left is worked out exactly, and takes the best one's place if it wins.
import ./best { Best, are_left, is_accepted, is_best, is_no_lighter, lighter_still }
import ./plan { Conditions, Plan, assess, slackens }
import ./range { Position, Range, plans_have_positions }
import ./shortlist { Shortlist, shortlist }
import ./ties { thin_out }
import ./verdict { Verdict, is_acceptable, judge }

pub data Choice { plan: Plan, verdict: Verdict }

// Thinning out takes about as long as working out this many plans exactly.
const few_plans = 2

// Returns none if no plan in the range is acceptable. A tie goes to the plan that comes first.
pub fn lightest(range: Range, conditions: Conditions) -> Choice? {
  // The plan is from the range, and is acceptable by the figures that come with it.
  claim if result is some(choice) {
    range.has(choice.plan) and is_accepted(choice.plan, choice.verdict, conditions)
  }

  // Finding a defect never leads to less checking.
  claim if result is some(choice) { not slackens(choice.plan) }

  // No acceptable plan in the range is lighter, and the result is none only if there's none.
  claim every plan: Plan {
    if range.has(plan) {
      match result {
        some(choice) => is_no_lighter(plan, choice.verdict.assessment.workload, conditions)
        none => not is_acceptable(plan, conditions)
      }
    }
  }

  proof plans_have_positions(range)
  var found = try shortlist(range, conditions)
  if found.left.size > few_plans {
    thin_out(edit found.best, edit found.left, range, conditions)
  }

  settle(edit found.best, found.left, range, conditions)
  Choice { plan: range.plan(found.best.at), verdict: take found.best.verdict }
}

fn settle(edit best: Best, left: [Position], range: Range, conditions: Conditions) {
  proved require is_best(best, range, conditions), are_left(left, best, range, conditions)
  claim is_best(best, range, conditions) and are_left([], best, range, conditions)

  for done, at in left {
    invariant is_best(best, range, conditions) and are_left(left[done..], best, range, conditions)

    plan = range.plan(at)
    assessment = assess(plan, conditions)
    if not best.loses_to(at, assessment.workload) { continue }

    verdict = judge(plan, assessment, conditions)
    if verdict.is_accepted {
      proof lighter_still(verdict.assessment.workload, best.workload(), conditions)
      best = Best { at, verdict }
    }
  }
}
