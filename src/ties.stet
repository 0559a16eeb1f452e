// Thins out plans that the estimates can't tell apart, as happens when they all check practically
// everything. Bounds with more bits can, in far less time than assessing and judging them takes.
part proofs/ties

import parallel
import ./bounds { weighting_keeps_order }
import ./fraction {
  Chance, Fraction, at_most_is_transitive, complement, in_order, is_no_more, sum_bottom, sum_of,
  sum_top, sums_in_order,
}
import ./long_run { is_checked }
import ./plan { Conditions, Plan, Rate, assess, outcome_at, workload_parts }
import ./rounding { power_bound, quick_bits, shortened }
import ./solver { Solver }
import ./switching { Ladder }
import ./tally { chance_of_finding }
import ./verdict { is_acceptable, is_covered_rate, is_over, judge, meets_covered_rates }

// The lightest acceptable plan so far, by its position.
data Best { at: Size, workload: Fraction }

// `floor` is at most the workload of the plan at this position.
data Contender { at: Size, floor: Fraction }

// A tie goes to the plan that comes first.
fn Best.may_lose_to(self, other: Contender) -> Bool {
  claim if result { is_no_more(other.floor, @workload) } else { is_no_more(@workload, other.floor) }

  if other.at < @at {
    other.floor.is_at_most(@workload)
  } else {
    not @workload.is_at_most(other.floor)
  }
}

// Says whether the rival is acceptable, and no heavier than the plan if that is too.
pub spec fn is_as_light(rival: Plan, plan: Plan, conditions: Conditions) -> Bool {
  is_acceptable(rival, conditions)
    and is_no_lighter(plan, assess(rival, conditions).workload, conditions)
}

// Keeps the plans' order, and the first of the lightest acceptable ones. `known` is the position
// of any acceptable one.
pub fn thin_out(plans: [Plan], known: Size, conditions: Conditions) -> List<Plan> {
  proved require known < plans.size
  proved require if assess(plans[known], conditions) returns _ {
    is_acceptable(plans[known], conditions)
  }

  claim is_acceptable(plans[known], conditions)
  claim every plan in result { plans.has(plan) }
  claim every plan: Plan {
    if plans.has(plan) or is_as_light(plans[known], plan, conditions) {
      result.has(plan) or any rival in result { is_as_light(rival, plan, conditions) }
    }
  }

  var best = Best { at: known, workload: assess(plans[known], conditions).workload }
  spec first = best.workload
  var left = List.filled_by(plans.size, at => Size(at)).filter(at => at != known)
  var bits: Size = quick_bits
  while not left.is_empty() {
    invariant is_best(best, plans, conditions) and is_no_more(best.workload, first)
    invariant are_left(left, best, plans, conditions)

    var contenders = contenders_among(left, best, plans, bits, conditions)
    spec before = best.workload
    improve(edit best, edit contenders, plans, conditions)
    proof in_order(best.workload, before, first)
    left = contenders.map(contender => contender.at)

    needed = bits_to_tell_apart(plans[best.at].ladder, conditions)
    if needed <= bits { break }

    bits = max(needed, 2 * bits)
  }

  kept = best_and_lighter(left, best, plans, conditions)
  proof lighter_still(best.workload, first, conditions)

  // The best plan is kept, and stands in for every plan that isn't.
  prove every plan: Plan {
    if is_no_lighter(plan, best.workload, conditions) {
      is_as_light(plans[best.at], plan, conditions)
    }
  }

  kept
}

// Returns those of the plans that are left whose floors don't rule them out.
fn contenders_among(
  left: [Size],
  best: Best,
  plans: [Plan],
  bits: Size,
  conditions: Conditions,
) -> List<Contender> {
  proved require are_left(left, best, plans, conditions)
  claim are_contenders(result, best, plans, conditions)

  // This is far quicker to compare with than the exact workload.
  ceiling = shortened(best.workload, :high, :absolute(bits))
  found = parallel.map(left, at => {
    contender = Contender { at, floor: workload_floor(plans[at], bits, conditions) }
    proof in_order(best.workload, ceiling, contender.floor)
    proof floor_rules_out(contender.floor, plans[at], best.workload, conditions)
    if contender.floor.is_at_most(ceiling) and best.may_lose_to(contender) {
      some(contender)
    } else {
      none
    }
  })

  prove every place, at in left {
    match found[place] {
      some(contender) => contender.at == at and is_floor(contender.floor, plans[at], conditions)
      none => is_no_lighter(plans[at], best.workload, conditions)
    }
  }

  found.filter_map(contender => contender)
}

// Judges the contenders from the lowest floor up, until one is acceptable.
fn improve(
  edit best: Best,
  edit contenders: List<Contender>,
  plans: [Plan],
  conditions: Conditions,
) {
  proved require is_best(best, plans, conditions),
    are_contenders(contenders, best, plans, conditions)
  claim is_best(best, plans, conditions) and are_contenders(contenders, best, plans, conditions)
  claim is_no_more(best.workload, old best.workload)

  while not contenders.is_empty() {
    invariant identical(best, old best) and are_contenders(contenders, best, plans, conditions)

    lowest = find_lowest(contenders)
    at = contenders.remove(lowest).at
    verdict = judge(plans[at], assess(plans[at], conditions), conditions)
    if verdict.is_accepted {
      exact = Contender { at, floor: verdict.assessment.workload }
      if best.may_lose_to(exact) {
        proof lighter_still(exact.floor, best.workload, conditions)
        best = Best { at, workload: exact.floor }
        contenders = those_ahead(contenders, best, plans, conditions)
      }

      return
    }

    if verdict.worst is some(worst) {
      contenders = those_meeting(worst.rate, contenders, best, plans, conditions)
    }
  }
}

fn those_ahead(
  contenders: [Contender],
  best: Best,
  plans: [Plan],
  conditions: Conditions,
) -> List<Contender> {
  proved require are_contenders(contenders, best, plans, conditions)
  claim are_contenders(result, best, plans, conditions)

  prove every contender in contenders {
    if is_no_more(best.workload, contender.floor) {
      is_no_lighter(plans[contender.at], best.workload, conditions)
    }
  }

  those_marked(contenders, parallel.map(contenders, contender => best.may_lose_to(contender)))
}

fn those_meeting(
  rate: Chance,
  contenders: [Contender],
  best: Best,
  plans: [Plan],
  conditions: Conditions,
) -> List<Contender> {
  proved require is_covered_rate(rate, conditions),
    are_contenders(contenders, best, plans, conditions)
  claim are_contenders(result, best, plans, conditions)

  those_marked(
    contenders,
    parallel.map(contenders, contender => meets_at(plans[contender.at], rate, conditions)),
  )
}

// What bounds can't separate nearly always ties exactly, so this leaves few but the best.
fn best_and_lighter(left: [Size], best: Best, plans: [Plan], conditions: Conditions) -> List<Plan> {
  proved require best.at < plans.size, are_left(left, best, plans, conditions)
  claim result.has(plans[best.at]) and every plan in result { plans.has(plan) }
  claim every plan in plans {
    result.has(plan) or is_no_lighter(plan, best.workload, conditions)
  }

  are_ahead = parallel.map(left, at => best.may_lose_to(Contender {
    at,
    floor: assess(plans[at], conditions).workload,
  }))

  prove every place, at in left {
    are_ahead[place] or is_no_lighter(plans[at], best.workload, conditions)
  }

  kept = (those_marked(left, are_ahead) + [best.at]).sorted()
  prove every at, plan in plans {
    is_no_lighter(plan, best.workload, conditions) or kept.has(at)
  }

  kept.map(at => plans[at])
}

// Unlike `parallel.filter`, `parallel.map` and this use every core for a short list of slow tests.
fn those_marked<T: Copy + Equal>(items: [T], marks: [Bool]) -> List<T> {
  require marks.size == items.size
  claim every item in result { items.has(item) }
  claim every at, item in items {
    if marks[at] { result.has(item) }
  }

  var kept = List<T>()
  for at, item in items {
    if marks[at] { kept.push(item) }
  }

  kept
}

fn workload_floor(plan: Plan, bits: Size, conditions: Conditions) -> Fraction {
  claim is_floor(result, plan, conditions)

  parts = conditions.rates.map(rate => weighted_floor(plan, rate, conditions.overlook, bits))
  floor = sum_of(parts)
  proof floors_add_up(floor, parts, plan, conditions)
  floor
}

fn weighted_floor(plan: Plan, rate: Rate, overlook: Chance, bits: Size) -> Fraction {
  claim is_part_floor(result, plan, rate, overlook)

  checked = Solver.bounding(plan.ladder, rate.defective, overlook).bound(plan, :low, bits)
  part = checked.times(rate.weight)
  proof weighting_keeps_order(checked, :low, part, plan, rate, overlook)
  part
}

fn find_lowest(contenders: [Contender]) -> Size {
  var lowest = 0
  for at, contender in contenders {
    if not contenders[lowest].floor.is_at_most(contender.floor) { lowest = at }
  }

  lowest
}

fn meets_at(plan: Plan, rate: Chance, conditions: Conditions) -> Bool {
  proved require is_covered_rate(rate, conditions)
  claim result or not meets_covered_rates(plan, conditions)

  var solver = Solver.quickest(plan.ladder, rate, conditions.overlook, plan_count: 1)
  not is_over(plan, edit solver, conditions)
}

// Returns enough bits to show what the ladder's least likely moves add to the workload.
// They add most at the lowest rate that counts. This only affects speed.
fn bits_to_tell_apart(ladder: Ladder, conditions: Conditions) -> Size {
  depths = conditions.rates.filter_map(rate => {
    found = chance_of_finding(rate.defective, conditions.overlook)
    if found.is_zero() or rate.weight.is_zero() or complement(found).is_zero() { return none }
    some(ladder.sum(rule => {
      passes = rule.clearance?.passes else 0
      relaxing = power_bound(complement(found), passes, :low, :relative(quick_bits))
      relaxing.bottom.bit_length() - relaxing.top.bit_length()
    }))
  })

  quick_bits + (depths.min() else 0)
}
