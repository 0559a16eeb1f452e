// Shows that a plan's floor is at most its workload.
part of ties

spec fn is_floor(floor: Fraction, plan: Plan, conditions: Conditions) -> Bool {
  opaque
  if assess(plan, conditions) returns assessment { is_no_more(floor, assessment.workload) }
}

spec fn is_part_floor(floor: Fraction, plan: Plan, rate: Rate, overlook: Chance) -> Bool {
  if outcome_at(plan, rate, overlook) returns outcome {
    is_no_more(floor, outcome.weighted_workload)
  }
}

proof fn floors_add_up(floor: Fraction, parts: [Fraction], plan: Plan, conditions: Conditions) {
  require floor.top.value() == sum_top(parts), floor.bottom.value() == sum_bottom(parts)
  require parts.size == conditions.rates.size,
    every at, rate in conditions.rates { is_part_floor(parts[at], plan, rate, conditions.overlook) }
  claim is_floor(floor, plan, conditions)

  if assess(plan, conditions) returns assessment {
    sums_in_order(parts, workload_parts(assessment))
  }
}

proof fn weighting_keeps_order(
  part: Fraction,
  floor: Chance,
  plan: Plan,
  rate: Rate,
  overlook: Chance,
) {
  require part.top.value() == floor.top.value() * rate.weight.top.value(),
    part.bottom.value() == floor.bottom.value() * rate.weight.bottom.value()
  require every checked: Chance {
    if is_checked(checked, plan, rate.defective, overlook) { is_no_more(floor, checked) }
  }

  claim is_part_floor(part, plan, rate, overlook)

  if outcome_at(plan, rate, overlook) returns outcome {
    (top, bottom) = (outcome.tally.checked.value(), outcome.tally.produced.value())
    (weight, exact) = (rate.weight, outcome.weighted_workload)
    mul_monotonic(
      floor.top.value() * bottom,
      top * floor.bottom.value(),
      weight.top.value() * weight.bottom.value(),
    )
    at_most_is_transitive(
      part.top.value(),
      part.bottom.value(),
      weight.top.value() * top,
      weight.bottom.value() * bottom,
      exact.top.value(),
      exact.bottom.value(),
    )
  }
}
