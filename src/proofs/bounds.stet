// Shows that values which every level allows give a bound, however they were found.
//
// Each level's inequality is linear in its chance of relaxing, so it holds for the true chance if
// it holds on both sides. Weighted by the true flow and added up, the surpluses cancel, since each
// level is entered as often as it's left. What remains compares the pieces made with the checks.
part of bounds

spec fn direction(side: Side) -> Int {
  if side == :low { 1 } else { -1 }
}

spec fn surplus_at(values: Values, level: Int) -> Int { values.surplus.get(level)?.value() else 0 }

// Returns how much the surplus rises when a level tightens.
spec fn tightening_gain(values: Values, level: Int, rule: Rule) -> Int {
  surplus_at(values, rule.fallback) - surplus_at(values, level)
}

spec fn relaxing_gain(values: Values, level: Int, rule: Rule) -> Int {
  clearance = rule.clearance else return 0
  surplus_at(values, clearance.to) - surplus_at(values, level)
}

// These are what each way of ending a stay adds to the level's inequality.
spec fn per_tightening(values: Values, plan: Plan, level: Int, side: Side) -> Int {
  if not (0 <= level < plan.ladder.size) { return 0 }
  check = plan.sampling[level]
  direction(side) * (
    check.bottom.value() * values.checked.top.value() + check.top.value() * (
      tightening_gain(values, level, plan.ladder[level]) - values.checked.bottom.value()
    )
  )
}

spec fn per_relaxing(values: Values, plan: Plan, level: Int, side: Side) -> Int {
  if not (0 <= level < plan.ladder.size) { return 0 }
  direction(side) * plan.sampling[level].top.value()
    * relaxing_gain(values, level, plan.ladder[level])
}

spec fn holds_at(top: Int, bottom: Int, tightening: Int, relaxing: Int) -> Bool {
  (bottom - top) * tightening + top * relaxing <= 0
}

spec fn is_allowed(values: Values, plan: Plan, level: Int, chance: Fraction, side: Side) -> Bool {
  holds_at(
    chance.top.value(),
    chance.bottom.value(),
    per_tightening(values, plan, level, side),
    per_relaxing(values, plan, level, side),
  )
}

spec fn are_allowed(
  values: Values,
  plan: Plan,
  least: [Fraction],
  most: [Fraction],
  side: Side,
  levels: Int,
) -> Bool {
  levels <= least.size and levels <= most.size and every level in 0..levels {
    is_allowed(values, plan, level, least[level], side)
      and is_allowed(values, plan, level, most[level], side)
  }
}

spec fn bounds_every_stretch(
  bound: Chance,
  side: Side,
  plan: Plan,
  rates: Interval,
  overlook: Chance,
) -> Bool {
  every rate: Chance, found: Chance, stretch: Stretch {
    if rates.contains(rate)
        and is_chance_of_catching(found, rate, overlook)
        and is_steady(stretch, plan, rate, overlook) {
      is_bound(bound, side, all_checks(stretch), stretch.made.sum())
    }
  }
}

proof fn stretches_bound(
  bound: Chance,
  side: Side,
  plan: Plan,
  rates: Interval,
  overlook: Chance,
  rarest: Chance,
) {
  require bounds_every_stretch(bound, side, plan, rates, overlook),
    is_chance_of_catching(rarest, rates.first, overlook)
  claim is_checked_bound(bound, side, plan, rates, overlook)

  stretch_exists(plan, rates.first, overlook, rarest)
  prove every rate: Chance, checked: Chance, found: Chance, stretch: Stretch {
    if rates.contains(rate)
        and is_chance_of_catching(found, rate, overlook)
        and is_steady(stretch, plan, rate, overlook)
        and is_bound(checked, side.opposite(), all_checks(stretch), stretch.made.sum()) {
      is_beside(bound, side, checked)
    }
  }
}

// No stretch checks less than nothing, or more than everything.
proof fn loosest_bounds(bound: Chance, side: Side, plan: Plan, rates: Interval, overlook: Chance) {
  require bound.top.value() == if side == :low { 0 } else { 1 }, bound.bottom.value() == 1
  claim bounds_every_stretch(bound, side, plan, rates, overlook)

  prove every rate: Chance, stretch: Stretch {
    if is_steady(stretch, plan, rate, overlook) { 0 <= all_checks(stretch) <= stretch.made.sum() }
  } by {
    prove every level, row in stretch.checks { 0 <= row.sum() <= stretch.made[level] } by {
      share_is_part(row.sum(), stretch.made[level], plan.sampling[level])
    }
  }
}

proof fn share_is_part(part: Int, all: Int, share: Sampling) {
  require part >= 0, is_share(part, all, share)
  claim part <= all
}

proof fn values_bound(
  values: Values,
  plan: Plan,
  rates: Interval,
  overlook: Chance,
  rarest: Chance,
  commonest: Chance,
  least: [Fraction],
  most: [Fraction],
  side: Side,
) {
  require is_chance_of_catching(rarest, rates.first, overlook),
    are_bounds(most, :high, plan.ladder, rarest)
  require is_chance_of_catching(commonest, rates.last, overlook),
    are_bounds(least, :low, plan.ladder, commonest)
  require rarest.top.value() > 0, are_allowed(values, plan, least, most, side, plan.ladder.size)
  claim bounds_every_stretch(values.checked, side, plan, rates, overlook)

  prove every rate: Chance, found: Chance, stretch: Stretch {
    if rates.contains(rate)
        and is_chance_of_catching(found, rate, overlook)
        and is_steady(stretch, plan, rate, overlook) {
      is_bound(values.checked, side, all_checks(stretch), stretch.made.sum())
    }
  } by {
    more_is_found(rarest, rates.first, found, rate, overlook)
    prove every level, rule in plan.ladder { holds_for(values, plan, level, found, side) } by {
      relaxing_falls(least[level], most[level], rule, rarest, found, commonest)
      holds_between(
        least[level],
        most[level],
        relax_odds(rule, found),
        relax_odds(rule, found) + tighten_odds(rule, found),
        per_tightening(values, plan, level, side),
        per_relaxing(values, plan, level, side),
      )
    }

    steady_stretch_flows(stretch, plan, rate, overlook, found)
    prove every flow: Flow {
      if is_flow_of(flow, stretch, plan.ladder, found) {
        is_bound(values.checked, side, all_checks(stretch), stretch.made.sum())
      }
    } by {
      flow_is_bounded(values, plan, stretch, flow, found, side)
    }
  }
}

proof fn more_is_found(
  rarer: Chance,
  low: Chance,
  commoner: Chance,
  high: Chance,
  overlook: Chance,
) {
  require is_chance_of_catching(rarer, low, overlook),
    is_chance_of_catching(commoner, high, overlook)
  require is_no_more(low, high), rarer.top.value() > 0
  claim is_no_more(rarer, commoner) and commoner.top.value() > 0

  mul_monotonic(
    low.top.value() * high.bottom.value(),
    high.top.value() * low.bottom.value(),
    (overlook.bottom.value() - overlook.top.value()) * overlook.bottom.value(),
  )
}

spec fn all_odds(rule: Rule, found: Chance) -> Int {
  relax_odds(rule, found) + tighten_odds(rule, found)
}

proof fn relaxing_falls(
  least: Fraction,
  most: Fraction,
  rule: Rule,
  rarest: Chance,
  found: Chance,
  commonest: Chance,
) {
  require is_no_more(rarest, found),
    is_bound(most, :high, relax_odds(rule, rarest), all_odds(rule, rarest))
  require is_no_more(found, commonest),
    is_bound(least, :low, relax_odds(rule, commonest), all_odds(rule, commonest))
  claim is_bound(least, :low, relax_odds(rule, found), all_odds(rule, found))
  claim is_bound(most, :high, relax_odds(rule, found), all_odds(rule, found))

  odds_fall(rule, rarest, found)
  odds_fall(rule, found, commonest)
}

proof fn odds_fall(rule: Rule, rarer: Chance, commoner: Chance) {
  require is_no_more(rarer, commoner)
  claim all_odds(rule, rarer) > 0 and all_odds(rule, commoner) > 0
  claim relax_odds(rule, commoner) * all_odds(rule, rarer)
    <= relax_odds(rule, rarer) * all_odds(rule, commoner)

  if rule.clearance is some(clearance) {
    powers_in_order(
      commoner.bottom.value() - commoner.top.value(),
      commoner.bottom.value(),
      rarer.bottom.value() - rarer.top.value(),
      rarer.bottom.value(),
      clearance.passes,
    )
  }
}

proof fn powers_in_order(a: Int, b: Int, c: Int, d: Int, n: Int) {
  require a >= 0, d >= 0, a * d <= c * b, n >= 0
  claim 0 <= power(a, n) * power(d, n) <= power(c, n) * power(b, n)

  if n > 0 {
    powers_in_order(a, b, c, d, n - 1)
    products_in_order(
      a * d,
      c * b,
      power(a, n - 1) * power(d, n - 1),
      power(c, n - 1) * power(b, n - 1),
    )
  }
}

proof fn holds_between(
  least: Fraction,
  most: Fraction,
  top: Int,
  bottom: Int,
  tightening: Int,
  relaxing: Int,
) {
  require bottom > 0, is_bound(least, :low, top, bottom), is_bound(most, :high, top, bottom)
  require holds_at(least.top.value(), least.bottom.value(), tightening, relaxing)
  require holds_at(most.top.value(), most.bottom.value(), tightening, relaxing)
  claim holds_at(top, bottom, tightening, relaxing)
}

spec fn holds_for(values: Values, plan: Plan, level: Int, found: Chance, side: Side) -> Bool {
  0 <= level < plan.ladder.size
    and holds_at(
      relax_odds(plan.ladder[level], found),
      all_odds(plan.ladder[level], found),
      per_tightening(values, plan, level, side),
      per_relaxing(values, plan, level, side),
    )
}

// Returns the surplus that's gained by all the moves from the first `count` levels.
spec fn gained(values: Values, ladder: [Rule], flow: Flow, count: Int) -> Int {
  if not (0 < count <= ladder.size and has_size(flow, ladder.size)) { return 0 }

  level = count - 1
  gained(values, ladder, flow, level)
    + flow.tightened[level] * tightening_gain(values, level, ladder[level])
    + flow.relaxed[level] * relaxing_gain(values, level, ladder[level])
}

spec fn is_sampled(stretch: Stretch, plan: Plan) -> Bool {
  stretch.made.size == stretch.checks.size == plan.ladder.size
    and every level, made in stretch.made {
      is_share(stretch.checks[level].sum(), made, plan.sampling[level])
    }
}

proof fn flow_is_bounded(
  values: Values,
  plan: Plan,
  stretch: Stretch,
  flow: Flow,
  found: Chance,
  side: Side,
) {
  require found.top.value() > 0,
    is_flow_of(flow, stretch, plan.ladder, found),
    is_sampled(stretch, plan)
  require every level in 0..plan.ladder.size { holds_for(values, plan, level, found, side) }
  claim is_bound(values.checked, side, all_checks(stretch), stretch.made.sum())

  n = plan.ladder.size
  levels_add_up(values, plan, stretch, flow, found, side, n)
  nothing_is_gained(values, plan.ladder, flow)
}

proof fn levels_add_up(
  values: Values,
  plan: Plan,
  stretch: Stretch,
  flow: Flow,
  found: Chance,
  side: Side,
  count: Int,
) {
  require found.top.value() > 0,
    is_flow_of(flow, stretch, plan.ladder, found),
    is_sampled(stretch, plan)
  require 0 <= count <= plan.ladder.size,
    every level in 0..plan.ladder.size { holds_for(values, plan, level, found, side) }
  claim direction(side) * (
    found.top.value() * (
      stretch.made[..count].sum() * values.checked.top.value()
        - stretch.checks[..count].sum(row => row.sum()) * values.checked.bottom.value()
    ) + gained(values, plan.ladder, flow, count)
  ) <= 0

  level = count - 1
  if level >= 0 {
    rule = plan.ladder[level]
    levels_add_up(values, plan, stretch, flow, found, side, level)
    odds_are_positive(rule, found)
    prove holds_for(values, plan, level, found, side)
    weighted_by_flow(
      flow.tightened[level],
      flow.relaxed[level],
      tighten_odds(rule, found),
      relax_odds(rule, found),
      per_tightening(values, plan, level, side),
      per_relaxing(values, plan, level, side),
    )
    one_level(
      direction(side),
      found.top.value(),
      stretch.checks[level].sum(),
      stretch.made[level],
      flow.relaxed[level],
      plan.sampling[level],
      values.checked,
      tightening_gain(values, level, rule),
      relaxing_gain(values, level, rule),
    )
    prove stretch.made[..count].sum() == stretch.made[..level].sum() + stretch.made[level]
    prove stretch.checks[..count].sum(row => row.sum())
      == stretch.checks[..level].sum(row => row.sum()) + stretch.checks[level].sum()
  }
}

proof fn weighted_by_flow(
  tightened: Int,
  relaxed: Int,
  tighten: Int,
  relax: Int,
  tightening: Int,
  relaxing: Int,
) {
  require tightened >= 0, tighten > 0, relaxed * tighten == tightened * relax
  require tighten * tightening + relax * relaxing <= 0
  claim tightened * tightening + relaxed * relaxing <= 0
}

proof fn one_level(
  sign: Int,
  found: Int,
  checks: Int,
  made: Int,
  relaxed: Int,
  check: Sampling,
  bound: Fraction,
  tightening: Int,
  relaxing: Int,
) {
  require is_share(checks, made, check)
  require checks * found * (
    sign * (
      check.bottom.value() * bound.top.value()
        + check.top.value() * (tightening - bound.bottom.value())
    )
  ) + relaxed * (sign * check.top.value() * relaxing) <= 0
  claim sign * (
    found * (made * bound.top.value() - checks * bound.bottom.value()) + checks * found * tightening
      + relaxed * relaxing
  ) <= 0
}

// Returns the surplus of each of the first `levels` levels, times its entries from the first
// `count`.
spec fn entering(values: Values, ladder: [Rule], flow: Flow, levels: Int, count: Int) -> Int {
  if levels <= 0 { return 0 }
  entering(values, ladder, flow, levels - 1, count)
    + surplus_at(values, levels - 1) * entries(ladder, flow, levels - 1, count)
}

proof fn nothing_is_gained(values: Values, ladder: Ladder, flow: Flow) {
  require is_conserved(ladder, flow), flow.relaxed[ladder.size - 1] == 0
  claim gained(values, ladder, flow, ladder.size) == 0

  gained_by_entering(values, ladder, flow, ladder.size)
}

// The last term is the surplus that's given up by leaving, since a level's exits are its entries.
proof fn gained_by_entering(values: Values, ladder: Ladder, flow: Flow, count: Int) {
  require is_conserved(ladder, flow), flow.relaxed[ladder.size - 1] == 0, 0 <= count <= ladder.size
  claim gained(values, ladder, flow, count)
    == entering(values, ladder, flow, ladder.size, count)
      - entering(values, ladder, flow, count, ladder.size)

  entering_from_one_more(values, ladder, flow, ladder.size, count)
  if count > 0 { gained_by_entering(values, ladder, flow, count - 1) }
}

proof fn entering_from_one_more(
  values: Values,
  ladder: [Rule],
  flow: Flow,
  levels: Int,
  count: Int,
) {
  require has_size(flow, ladder.size), 0 <= count <= ladder.size, levels >= 0
  claim entering(values, ladder, flow, levels, count)
    == if count == 0 {
      0
    } else {
      entering(values, ladder, flow, levels, count - 1)
        + (if ladder[count - 1].fallback < levels {
          flow.tightened[count - 1] * surplus_at(values, ladder[count - 1].fallback)
        } else {
          0
        })
        + if ladder[count - 1].clearance is some(clearance) and clearance.to < levels {
          flow.relaxed[count - 1] * surplus_at(values, clearance.to)
        } else {
          0
        }
    }

  if levels > 0 {
    entering_from_one_more(values, ladder, flow, levels - 1, count)
  }
}
