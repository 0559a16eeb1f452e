// Shows that a plan's floor is at most its workload, and that no plan that's dropped is lighter
// than the best.
part of ties

spec fn is_no_lighter(plan: Plan, workload: Fraction, conditions: Conditions) -> Bool {
  if is_acceptable(plan, conditions) { is_no_more(workload, assess(plan, conditions).workload) }
}

spec fn is_best(best: Best, plans: [Plan], conditions: Conditions) -> Bool {
  best.at < plans.size
    and is_acceptable(plans[best.at], conditions)
    and best.workload == assess(plans[best.at], conditions).workload
}

// Says whether these positions include every acceptable plan that's lighter than the best.
spec fn are_left(left: [Size], best: Best, plans: [Plan], conditions: Conditions) -> Bool {
  (every at in left { at < plans.size }) and every at, plan in plans {
    is_no_lighter(plan, best.workload, conditions) or any other in left { other == at }
  }
}

spec fn are_contenders(
  contenders: [Contender],
  best: Best,
  plans: [Plan],
  conditions: Conditions,
) -> Bool {
  (every contender in contenders {
    contender.at < plans.size and is_floor(contender.floor, plans[contender.at], conditions)
  })
    and every at, plan in plans {
      is_no_lighter(plan, best.workload, conditions)
        or any contender in contenders { contender.at == at }
    }
}

proof fn floor_rules_out(floor: Fraction, plan: Plan, workload: Fraction, conditions: Conditions) {
  require is_floor(floor, plan, conditions)
  claim if is_no_more(workload, floor) { is_no_lighter(plan, workload, conditions) }
}

proof fn lighter_still(lighter: Fraction, workload: Fraction, conditions: Conditions) {
  require is_no_more(lighter, workload)
  claim every plan: Plan {
    if is_no_lighter(plan, workload, conditions) { is_no_lighter(plan, lighter, conditions) }
  }
}

spec fn is_floor(floor: Fraction, plan: Plan, conditions: Conditions) -> Bool {
  opaque
  if assess(plan, conditions) returns assessment { is_no_more(floor, assessment.workload) }
}

spec fn is_part_floor(floor: Fraction, plan: Plan, rate: Rate, overlook: Chance) -> Bool {
  if outcome_at(plan, rate, overlook) returns outcome {
    is_no_more(floor, outcome.weighted_workload)
  }
}

proof fn floors_add_up(floor: Fraction, parts: [Fraction], plan: Plan, conditions: Conditions) {
  require floor.top.value() == sum_top(parts), floor.bottom.value() == sum_bottom(parts)
  require parts.size == conditions.rates.size,
    every at, rate in conditions.rates { is_part_floor(parts[at], plan, rate, conditions.overlook) }
  claim is_floor(floor, plan, conditions)

  if assess(plan, conditions) returns assessment {
    sums_in_order(parts, workload_parts(assessment))
  }
}
