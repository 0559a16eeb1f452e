// Shows that a plan's floor is at most its workload, and that no plan that's dropped is lighter
// than the best.
part of ties

spec fn are_contenders(
  batches: [Batch<Fraction>],
  best: Best,
  range: Range,
  conditions: Conditions,
) -> Bool {
  (every batch in batches, contender in batch {
    range.has_position(contender.at)
      and is_floor(contender.floor, range.plan(contender.at), conditions)
  })
    and every at: Position {
      if range.has_position(at) {
        is_no_lighter(range.plan(at), best.workload(), conditions)
          or any batch in batches, contender in batch { contender.at == at }
      }
    }
}

proof fn floor_rules_out(floor: Fraction, plan: Plan, workload: Fraction, conditions: Conditions) {
  require is_floor(floor, plan, conditions)
  claim if is_no_more(workload, floor) { is_no_lighter(plan, workload, conditions) }
}

spec fn is_floor(floor: Fraction, plan: Plan, conditions: Conditions) -> Bool {
  opaque
  if assess(plan, conditions) returns assessment { is_no_more(floor, assessment.workload) }
}

spec fn is_part_floor(floor: Fraction, plan: Plan, rate: Rate, overlook: Chance) -> Bool {
  if outcome_at(plan, rate, overlook) returns outcome {
    is_no_more(floor, outcome.weighted_workload)
  }
}

proof fn floors_add_up(floor: Fraction, parts: [Fraction], plan: Plan, conditions: Conditions) {
  require floor.top.value() == sum_top(parts), floor.bottom.value() == sum_bottom(parts)
  require parts.size == conditions.rates.size,
    every at, rate in conditions.rates { is_part_floor(parts[at], plan, rate, conditions.overlook) }
  claim is_floor(floor, plan, conditions)

  if assess(plan, conditions) returns assessment {
    sums_in_order(parts, workload_parts(assessment))
  }
}
