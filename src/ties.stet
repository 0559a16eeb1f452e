// Thins out plans that the estimates can't tell apart, as happens when they all check practically
// everything. Bounds with more bits can, in far less time than assessing and judging them takes.
part proofs/ties

import parallel
import ./best { Best, are_left, is_best, is_no_lighter, lighter_still }
import ./bounds { weighting_keeps_order }
import ./contenders { Batch, Contender, positions_in, take_acceptable, without_empty }
import ./fraction {
  Chance, Fraction, complement, in_order, is_no_more, sum_bottom, sum_of, sum_top, sums_in_order,
}
import ./plan { Conditions, Plan, Rate, assess, outcome_at, workload_parts }
import ./range { Position, Range }
import ./rounding { power_bound, quick_bits, shortened }
import ./solver { Solver }
import ./switching { Ladder }
import ./tally { chance_of_finding }

// Each round gives every plan that's left a floor, and looks for a new best among the lowest. How
// many bits those floors need depends on the best plan, and the first one may be a poor guide. So
// it goes round again, with more bits, for as long as the best plan needs more than were used.
pub fn thin_out(edit best: Best, edit left: List<Position>, range: Range, conditions: Conditions) {
  proved require is_best(best, range, conditions), are_left(left, best, range, conditions)
  claim is_best(best, range, conditions) and are_left(left, best, range, conditions)

  var bits: Size = quick_bits
  while not left.is_empty() {
    // Each round is sound by itself, so the number of rounds only affects speed.
    invariant is_best(best, range, conditions) and are_left(left, best, range, conditions)

    batches = contenders_among(left, best, range, bits, conditions)
    left = improve(edit best, batches, range, conditions)

    needed = bits_to_tell_apart(range.ladders[best.at.row], conditions)
    if needed <= bits { break }

    bits = max(needed, 2 * bits)
  }

  left = exactly_ahead(left, best, range, conditions)
}

// Returns those of the plans that are left whose floors don't rule them out. Each is in a batch
// of its own, since there may be too few ladders to keep every core busy.
fn contenders_among(
  left: [Position],
  best: Best,
  range: Range,
  bits: Size,
  conditions: Conditions,
) -> List<Batch<Fraction>> {
  proved require are_left(left, best, range, conditions)
  claim are_contenders(result, best, range, conditions)

  // This is far quicker to compare with than the exact workload.
  ceiling = shortened(best.workload(), :high, :absolute(bits))
  found = parallel.map(left, at => {
    floor = workload_floor(range.plan(at), bits, conditions)
    proof in_order(best.workload(), ceiling, floor)
    proof floor_rules_out(floor, range.plan(at), best.workload(), conditions)
    var batch = Batch<Fraction>()
    if floor.is_at_most(ceiling) and best.loses_to(at, floor) {
      batch.push(Contender { at, floor })
    }

    batch
  })

  prove every index, at in left {
    (every contender in found[index] {
      contender.at == at and is_floor(contender.floor, range.plan(at), conditions)
    }) and (found[index].size > 0 or is_no_lighter(range.plan(at), best.workload(), conditions))
  }

  without_empty(found)
}

// Lets the acceptable contender with the lowest floor challenge the best plan, and returns the
// plans that are left after that.
fn improve(
  edit best: Best,
  take batches: List<Batch<Fraction>>,
  range: Range,
  conditions: Conditions,
) -> List<Position> {
  proved require is_best(best, range, conditions), are_contenders(batches, best, range, conditions)
  claim is_best(best, range, conditions) and are_left(result, best, range, conditions)

  found =
    take_acceptable(edit batches, (floor, other) => not other.is_at_most(floor), range, conditions)
  if take found is some(rival) and best.loses_to(rival.at, rival.workload()) {
    proof lighter_still(rival.workload(), best.workload(), conditions)
    best = rival
    batches = those_ahead(batches, best, range, conditions)
  }

  prove are_contenders(batches, best, range, conditions)
  positions_in(batches)
}

fn those_ahead(
  batches: [Batch<Fraction>],
  best: Best,
  range: Range,
  conditions: Conditions,
) -> List<Batch<Fraction>> {
  proved require are_contenders(batches, best, range, conditions)
  claim are_contenders(result, best, range, conditions)

  prove every batch in batches, contender in batch {
    if is_no_more(best.workload(), contender.floor) {
      is_no_lighter(range.plan(contender.at), best.workload(), conditions)
    }
  }

  ahead = parallel.map(
    batches,
    batch => batch.filter(contender => best.loses_to(contender.at, contender.floor)),
  )
  prove every index, batch in batches {
    every contender in batch {
      ahead[index].has(contender) or is_no_more(best.workload(), contender.floor)
    }
  }

  ahead
}

// What bounds can't separate nearly always ties exactly, so this leaves few plans, if any.
fn exactly_ahead(
  left: [Position],
  best: Best,
  range: Range,
  conditions: Conditions,
) -> List<Position> {
  proved require are_left(left, best, range, conditions)
  claim are_left(result, best, range, conditions)

  // Unlike `parallel.filter`, this uses every core for a short list of slow tests.
  are_ahead =
    parallel.map(left, at => best.loses_to(at, assess(range.plan(at), conditions).workload))
  prove every index, at in left {
    are_ahead[index] or is_no_lighter(range.plan(at), best.workload(), conditions)
  }

  var ahead = List<Position>()
  for index, at in left {
    invariant every other in ahead { left.has(other) }
    invariant every done in 0..index {
      if are_ahead[done] { ahead.has(left[done]) }
    }

    if are_ahead[index] { ahead.push(at) }
  }

  ahead
}

fn workload_floor(plan: Plan, bits: Size, conditions: Conditions) -> Fraction {
  claim is_floor(result, plan, conditions)

  parts = conditions.rates.map(rate => weighted_floor(plan, rate, conditions.overlook, bits))
  floor = sum_of(parts)
  proof floors_add_up(floor, parts, plan, conditions)
  floor
}

fn weighted_floor(plan: Plan, rate: Rate, overlook: Chance, bits: Size) -> Fraction {
  claim is_part_floor(result, plan, rate, overlook)

  checked = Solver.bounding(plan.ladder, rate.defective, overlook).bound(plan, :low, bits)
  part = checked.times(rate.weight)
  proof weighting_keeps_order(checked, :low, part, plan, rate, overlook)
  part
}

// Returns enough bits to show what the ladder's least likely moves add to the workload.
// They add most at the lowest rate that counts. This only affects speed.
fn bits_to_tell_apart(ladder: Ladder, conditions: Conditions) -> Size {
  depths = conditions.rates.filter_map(rate => {
    found = chance_of_finding(rate.defective, conditions.overlook)
    if found.is_zero() or rate.weight.is_zero() or complement(found).is_zero() { return none }
    some(ladder.sum(rule => {
      passes = rule.clearance?.passes else 0
      relaxing = power_bound(complement(found), passes, :low, :relative(quick_bits))
      relaxing.bottom.bit_length() - relaxing.top.bit_length()
    }))
  })

  quick_bits + (depths.min() else 0)
}
