// Bounds the share that a plan checks, and so its outgoing quality, over a whole interval of defect
// rates at once. The interval may be a single rate.
//
// A plan may check less as the rate rises, so the figures at an interval's ends aren't bounds. But
// the rate only affects switching through each level's chance of relaxing, which falls as the rate
// rises. So each level is allowed any chance between those at the two ends, whatever the others
// have, and the choice that checks least or most is found by policy iteration (Howard, 1960).
part proofs/bounds

import big { Integer, power }
import ./flow { Flow, entries, has_size, is_conserved, odds_are_positive, relax_odds, tighten_odds }
import ./fraction {
  Chance, Fraction, complement, is_no_more, is_share, products_in_order, scaling_keeps_order,
}
import ./interval { Interval }
import ./long_run {
  Stretch, all_checks, checks_at_most, checks_share, is_chance_of_catching, is_checked, is_flow_of,
  is_steady, steady_stretch_flows, stretch_exists,
}
import ./outgoing { is_left_by, is_outgoing, outgoing_after, outgoing_rises, ships_at_least }
import ./plan { Plan, Rate, Sampling, checked_in, outcome_at }
import ./rounding { Precision, Side, is_bound, power_bound }
import ./switching { Ladder, Rule }
import ./tally { chance_of_finding }

pub spec fn is_beside(bound: Fraction, side: Side, share: Fraction) -> Bool {
  if side == :low { is_no_more(bound, share) } else { is_no_more(share, bound) }
}

// Returns a bound on the share of shipped pieces that are defective, at any rate in the interval.
pub fn outgoing_bound(
  plan: Plan,
  rates: Interval,
  overlook: Chance,
  side: Side,
  precision: Precision,
) -> Fraction {
  claim every rate: Chance, share: Fraction {
    if rates.contains(rate) and is_outgoing(share, plan, rate, overlook) {
      is_beside(result, side, share)
    }
  }

  claim if side == :low { ships_at_least(result, plan, rates.first, overlook) }
  claim every rate: Chance, share: Fraction {
    if side == :high and rates.contains(rate) and ships_at_least(share, plan, rate, overlook) {
      is_no_more(share, result)
    }
  }

  end = if side == :low { rates.first } else { rates.last }
  checked = checked_bound(plan, rates, overlook, side.opposite(), precision)
  bound = outgoing_after(checked, end, overlook)
  prove every rate: Chance, share: Fraction, true_checked: Chance {
    if rates.contains(rate)
        and (is_checked(true_checked, plan, rate, overlook)
          or (side == :high and checks_at_most(true_checked, plan, rate, overlook)))
        and is_left_by(share, true_checked, rate, overlook) {
      is_beside(bound, side, share)
    }
  } by {
    if side == :low {
      outgoing_rises(bound, checked, end, share, true_checked, rate, overlook)
    } else {
      outgoing_rises(share, true_checked, rate, bound, checked, end, overlook)
    }
  }

  bound
}

pub spec fn is_checked_bound(
  bound: Chance,
  side: Side,
  plan: Plan,
  rates: Interval,
  overlook: Chance,
) -> Bool {
  (side == :low or checks_at_most(bound, plan, rates.first, overlook))
    and every rate: Chance, checked: Chance {
      if rates.contains(rate)
          and (is_checked(checked, plan, rate, overlook)
            or (side == :low and checks_at_most(checked, plan, rate, overlook))) {
        is_beside(bound, side, checked)
      }
    }
}

// Returns a bound on the share of production that's checked, at any rate in the interval.
pub fn checked_bound(
  plan: Plan,
  rates: Interval,
  overlook: Chance,
  side: Side,
  precision: Precision,
) -> Chance {
  claim is_checked_bound(result, side, plan, rates, overlook)

  loosest = if side == :low { Fraction(0, 1) } else { Fraction(1, 1) }
  rarest = chance_of_finding(rates.first, overlook)
  commonest = chance_of_finding(rates.last, overlook)
  least = relaxing_bounds(plan, commonest, :low, precision)
  most = relaxing_bounds(plan, rarest, :high, precision)

  // The solver needs every level to tighten sometimes.
  if rarest.is_zero() or most.any(chance => Fraction(1, 1).is_at_most(chance)) {
    proof loosest_bounds(loosest, side, plan, rates, overlook)
    proof stretches_bound(loosest, side, plan, rates, overlook, rarest)
    return loosest
  }

  var chosen = if side == :low { copy most } else { copy least }
  loop {
    values = solve(plan, chosen)
    var is_settled = true
    for level in 0..plan.ladder.size {
      invariant if is_settled { are_allowed(values, plan, least, most, side, level) }

      if not values.allow(plan, level, least[level], side) {
        chosen[level] = least[level]
        is_settled = false
      } else if not values.allow(plan, level, most[level], side) {
        chosen[level] = most[level]
        is_settled = false
      }
    }

    if is_settled {
      proof values_bound(values, plan, rates, overlook, rarest, commonest, least, most, side)
      proof stretches_bound(values.checked, side, plan, rates, overlook, rarest)
      return values.checked
    }
  }
}

// A bound on the share that's checked gives one on the rate's part of the mean workload.
pub proof fn weighting_keeps_order(
  bound: Chance,
  side: Side,
  part: Fraction,
  plan: Plan,
  rate: Rate,
  overlook: Chance,
) {
  require every checked: Chance {
    if is_checked(checked, plan, rate.defective, overlook) { is_beside(bound, side, checked) }
  }

  require part.top.value() == bound.top.value() * rate.weight.top.value(),
    part.bottom.value() == bound.bottom.value() * rate.weight.bottom.value()
  claim if outcome_at(plan, rate, overlook) returns outcome {
    is_beside(part, side, outcome.weighted_workload)
  }

  if outcome_at(plan, rate, overlook) returns outcome {
    (checked, exact) = (checked_in(outcome), outcome.weighted_workload)
    if side == :low {
      scaling_keeps_order(part, bound, exact, checked, rate.weight)
    } else {
      scaling_keeps_order(exact, checked, part, bound, rate.weight)
    }
  }
}

spec fn are_bounds(bounds: [Fraction], side: Side, ladder: [Rule], found: Chance) -> Bool {
  bounds.size == ladder.size and every level, rule in ladder {
    is_bound(
      bounds[level],
      side,
      relax_odds(rule, found),
      relax_odds(rule, found) + tighten_odds(rule, found),
    )
  }
}

// Bounds each level's chance that a stay there ends by relaxing.
fn relaxing_bounds(plan: Plan, found: Chance, side: Side, precision: Precision) -> List<Fraction> {
  claim are_bounds(result, side, plan.ladder, found)

  passing = complement(found)
  plan.ladder.map(rule => match rule.clearance {
    some(clearance) => power_bound(passing, clearance.passes, side, precision)
    none => Fraction(0, 1)
  })
}

// The share that's checked under one choice of chances. A level's surplus is in proportion to how
// many more pieces are made, for the same checks, by starting there and not at the first level.
data Values { checked: Chance, surplus: List<Integer> }

// The coefficients of one level's equation in the unknowns of `Values`:
//
//     pieces * checked.top == tighten * (checked.bottom + surplus[level] - surplus[fallback])
//       + relax * (surplus[level] - surplus[to])
data Equation { pieces: Integer, tighten: Integer, relax: Integer, fallback: Size, to: Size }

fn Equation.new(plan: Plan, level: Size, relaxing: Fraction) -> Equation {
  (rule, check) = (plan.ladder[level], plan.sampling[level])
  relax = relaxing.top.to_integer()
  tighten = relaxing.bottom.to_integer().sub(relax)
  Equation {
    pieces: tighten.mul(check.bottom.to_integer()),
    tighten: tighten.mul(check.top.to_integer()),
    relax: relax.mul(check.top.to_integer()),
    fallback: rule.fallback,
    to: rule.clearance?.to else level,
  }
}

// Says whether `checked` is still a bound if this level has this chance of relaxing.
fn Values.allow(self, plan: Plan, level: Size, relaxing: Fraction, side: Side) -> Bool {
  claim if result { is_allowed(self, plan, level, relaxing, side) }

  terms = Equation(plan, level, relaxing)
  tightening = @checked.bottom.to_integer().add(@surplus[level]).sub(@surplus[terms.fallback])
  allowed =
    terms.tighten.mul(tightening).add(terms.relax.mul(@surplus[level].sub(@surplus[terms.to])))
  prove tightening.value()
    == @checked.bottom.value() - tightening_gain(self, level, plan.ladder[level])
  prove @surplus[level].value() - @surplus[terms.to].value()
    == -relaxing_gain(self, level, plan.ladder[level])
  order = terms.pieces.mul(@checked.top.to_integer()).compare(allowed)
  prove terms.pieces.value() * @checked.top.value() - allowed.value()
    == (relaxing.bottom.value() - relaxing.top.value()) * per_tightening(self, plan, level, :low)
      + relaxing.top.value() * per_relaxing(self, plan, level, :low)
  if side == :low { order <= 0 } else { order >= 0 }
}

// Solves every level's equation, by Gauss-Jordan elimination with Bareiss's exact divisions.
// Defects lead from every level to the first, so going from the last level down meets no pivot
// of 0.
fn solve(plan: Plan, relaxing: [Fraction]) -> Values {
  claim result.surplus.size == plan.ladder.size

  size = plan.ladder.size
  zero = Integer.from_int(0)

  // A row has its right-hand side, and then a column for each level's surplus. The first level's is
  // 0, so that column is used for the pieces that are made for each check.
  var rows = List<List<Integer>>()
  for level, chance in relaxing {
    terms = Equation(plan, level, chance)
    var row = List.filled(size, zero)
    row[level] = terms.tighten.add(terms.relax)
    row[terms.fallback] = row[terms.fallback].sub(terms.tighten)
    row[terms.to] = row[terms.to].sub(terms.relax)
    row[0] = terms.tighten
    rows.push([terms.pieces] + row)
  }

  var divisor = Integer.from_int(1)
  for level in reverse 0..size {
    pivots = copy rows[level]
    pivot = pivots[level + 1]
    for other in 0..size {
      if other == level { continue }

      factor = copy rows[other][level + 1]
      for column in 0..=level {
        scaled = rows[other][column].mul(pivot).sub(pivots[column].mul(factor))
        rows[other][column] =
          scaled.div_rem_truncated(divisor)?.quotient else panic("no pivot is 0")
      }
    }

    divisor = pivot
  }

  Values {
    checked: Fraction { top: divisor.magnitude, bottom: rows[0][0].magnitude },
    surplus: List.filled_by(size, level => if level == 0 { zero } else { rows[level][0] }),
  }
}
