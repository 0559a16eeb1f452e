// Decides whether a plan is accepted, from the listed rates and the covered ones together.
import ./cover { Point, worst_point }
import ./plan { Assessment, Conditions, Plan }

pub data Verdict {
  assessment: Assessment,
  worst: Point?,  // none if there's no span to cover
  is_accepted: Bool,
}

pub fn judge(plan: Plan, take assessment: Assessment, conditions: Conditions) -> Verdict {
  worst = conditions.cover.map(span => worst_point(plan, span, conditions))
  is_accepted = assessment.meets_listed_rates
    and not (worst is some(point) and not point.outgoing.is_at_most(conditions.limit))
  Verdict { assessment, worst, is_accepted }
}
