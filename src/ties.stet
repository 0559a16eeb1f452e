// Thins out plans that the estimates can't tell apart, as happens when they all check practically
// everything. Bounds with more bits can, in far less time than assessing and judging them takes.
part proofs/ties

import parallel
import ./best { Best, are_left, is_best, is_no_lighter, lighter_still }
import ./bounds { weighting_keeps_order }
import ./fraction {
  Chance, Fraction, complement, in_order, is_no_more, sum_bottom, sum_of, sum_top, sums_in_order,
}
import ./plan { Conditions, Plan, Rate, assess, outcome_at, workload_parts }
import ./range { Position, Range }
import ./rounding { power_bound, quick_bits, shortened }
import ./solver { Solver }
import ./switching { Ladder }
import ./tally { chance_of_finding }
import ./verdict { is_covered_rate, is_over, judge, meets_covered_rates }

// `floor` is at most the workload of the plan at this position.
data Contender { at: Position, floor: Fraction }

// Each round gives every plan that's left a floor, and looks for a new best among the lowest. How
// many bits those floors need depends on the best plan, and the first one may be a poor guide. So
// it goes round again, with more bits, for as long as the best plan needs more than were used.
pub fn thin_out(edit best: Best, edit left: List<Position>, range: Range, conditions: Conditions) {
  proved require is_best(best, range, conditions), are_left(left, best, range, conditions)
  claim is_best(best, range, conditions) and are_left(left, best, range, conditions)

  var bits: Size = quick_bits
  while not left.is_empty() {
    invariant is_best(best, range, conditions) and are_left(left, best, range, conditions)

    var contenders = contenders_among(left, best, range, bits, conditions)
    improve(edit best, edit contenders, range, conditions)
    left = contenders.map(contender => contender.at)

    needed = bits_to_tell_apart(range.ladders[best.at.row], conditions)
    if needed <= bits { break }

    bits = max(needed, 2 * bits)
  }

  left = exactly_ahead(left, best, range, conditions)
}

// Returns those of the plans that are left whose floors don't rule them out.
fn contenders_among(
  left: [Position],
  best: Best,
  range: Range,
  bits: Size,
  conditions: Conditions,
) -> List<Contender> {
  proved require are_left(left, best, range, conditions)
  claim are_contenders(result, best, range, conditions)

  // This is far quicker to compare with than the exact workload.
  ceiling = shortened(best.workload(), :high, :absolute(bits))
  found = parallel.map(left, at => {
    floor = workload_floor(range.plan(at), bits, conditions)
    proof in_order(best.workload(), ceiling, floor)
    proof floor_rules_out(floor, range.plan(at), best.workload(), conditions)
    if floor.is_at_most(ceiling) and best.loses_to(at, floor) {
      some(Contender { at, floor })
    } else {
      none
    }
  })

  prove every index, at in left {
    match found[index] {
      some(contender) =>
        contender.at == at and is_floor(contender.floor, range.plan(at), conditions)
      none => is_no_lighter(range.plan(at), best.workload(), conditions)
    }
  }

  found.filter_map(contender => contender)
}

// Judges the contenders from the lowest floor up, until one is acceptable.
fn improve(
  edit best: Best,
  edit contenders: List<Contender>,
  range: Range,
  conditions: Conditions,
) {
  proved require is_best(best, range, conditions),
    are_contenders(contenders, best, range, conditions)
  claim is_best(best, range, conditions) and are_contenders(contenders, best, range, conditions)

  while not contenders.is_empty() {
    invariant identical(best, old best) and are_contenders(contenders, best, range, conditions)

    lowest = find_lowest(contenders)
    at = contenders.remove(lowest).at
    plan = range.plan(at)
    verdict = judge(plan, assess(plan, conditions), conditions)
    if verdict.is_accepted {
      if best.loses_to(at, verdict.assessment.workload) {
        proof lighter_still(verdict.assessment.workload, best.workload(), conditions)
        best = Best { at, verdict }
        contenders = those_ahead(contenders, best, range, conditions)
      }

      return
    }

    if verdict.worst is some(worst) {
      contenders = those_meeting(worst.rate, contenders, best, range, conditions)
    }
  }
}

fn those_ahead(
  contenders: [Contender],
  best: Best,
  range: Range,
  conditions: Conditions,
) -> List<Contender> {
  proved require are_contenders(contenders, best, range, conditions)
  claim are_contenders(result, best, range, conditions)

  prove every contender in contenders {
    if is_no_more(best.workload(), contender.floor) {
      is_no_lighter(range.plan(contender.at), best.workload(), conditions)
    }
  }

  those_marked(
    contenders,
    parallel.map(contenders, contender => best.loses_to(contender.at, contender.floor)),
  )
}

fn those_meeting(
  rate: Chance,
  contenders: [Contender],
  best: Best,
  range: Range,
  conditions: Conditions,
) -> List<Contender> {
  proved require is_covered_rate(rate, conditions),
    are_contenders(contenders, best, range, conditions)
  claim are_contenders(result, best, range, conditions)

  those_marked(
    contenders,
    parallel.map(contenders, contender => meets_at(range.plan(contender.at), rate, conditions)),
  )
}

// What bounds can't separate nearly always ties exactly, so this leaves few plans, if any.
fn exactly_ahead(
  left: [Position],
  best: Best,
  range: Range,
  conditions: Conditions,
) -> List<Position> {
  proved require are_left(left, best, range, conditions)
  claim are_left(result, best, range, conditions)

  are_ahead =
    parallel.map(left, at => best.loses_to(at, assess(range.plan(at), conditions).workload))
  prove every index, at in left {
    are_ahead[index] or is_no_lighter(range.plan(at), best.workload(), conditions)
  }

  those_marked(left, are_ahead)
}

// Unlike `parallel.filter`, `parallel.map` and this use every core for a short list of slow tests.
fn those_marked<T: Copy + Equal>(items: [T], marks: [Bool]) -> List<T> {
  require marks.size == items.size
  claim every item in result { items.has(item) }
  claim every at, item in items {
    if marks[at] { result.has(item) }
  }

  var kept = List<T>()
  for at, item in items {
    if marks[at] { kept.push(item) }
  }

  kept
}

fn workload_floor(plan: Plan, bits: Size, conditions: Conditions) -> Fraction {
  claim is_floor(result, plan, conditions)

  parts = conditions.rates.map(rate => weighted_floor(plan, rate, conditions.overlook, bits))
  floor = sum_of(parts)
  proof floors_add_up(floor, parts, plan, conditions)
  floor
}

fn weighted_floor(plan: Plan, rate: Rate, overlook: Chance, bits: Size) -> Fraction {
  claim is_part_floor(result, plan, rate, overlook)

  checked = Solver.bounding(plan.ladder, rate.defective, overlook).bound(plan, :low, bits)
  part = checked.times(rate.weight)
  proof weighting_keeps_order(checked, :low, part, plan, rate, overlook)
  part
}

fn find_lowest(contenders: [Contender]) -> Size {
  var lowest = 0
  for at, contender in contenders {
    if not contenders[lowest].floor.is_at_most(contender.floor) { lowest = at }
  }

  lowest
}

fn meets_at(plan: Plan, rate: Chance, conditions: Conditions) -> Bool {
  proved require is_covered_rate(rate, conditions)
  claim result or not meets_covered_rates(plan, conditions)

  var solver = Solver.quickest(plan.ladder, rate, conditions.overlook, plan_count: 1)
  not is_over(plan, edit solver, conditions)
}

// Returns enough bits to show what the ladder's least likely moves add to the workload.
// They add most at the lowest rate that counts. This only affects speed.
fn bits_to_tell_apart(ladder: Ladder, conditions: Conditions) -> Size {
  depths = conditions.rates.filter_map(rate => {
    found = chance_of_finding(rate.defective, conditions.overlook)
    if found.is_zero() or rate.weight.is_zero() or complement(found).is_zero() { return none }
    some(ladder.sum(rule => {
      passes = rule.clearance?.passes else 0
      relaxing = power_bound(complement(found), passes, :low, :relative(quick_bits))
      relaxing.bottom.bit_length() - relaxing.top.bit_length()
    }))
  })

  quick_bits + (depths.min() else 0)
}
