// Says what the long run is, one check at a time and in the spec's words, and proves that the
// figures are those. Nothing here runs.
part proofs/long_run, proofs/steady_stretch

import big { Nat, power }
import ./flow {
  Flow, Stays, are_conserved, entries, first_level_decides, flow_exists, flow_is_unique, flow_of,
  is_conserved, is_solved, is_solved_by, keeps_odds, multiple_is_conserved, odds_are_positive,
  relax_odds, tighten_odds,
}
import ./fraction { Chance, Fraction, is_no_more, is_same, is_share }
import ./plan {
  Outcome, Plan, Sampling, checked_in, follows_from, is_share_checked, pieces_bottom, pieces_top,
}
import ./switching { Ladder, Rule }

// What a piece that's checked turns out to be.
spec type Piece = good | overlooked | caught

// Where inspection stands: its level, and how many checks there have passed in a row.
spec data State { level: Int, run: Int }

spec fn state_after(piece: Piece, state: State, rule: Rule) -> State {
  match piece {
    :caught => State { level: rule.fallback, run: 0 }
    // An overlooked defect counts as a pass.
    :good | :overlooked => match rule.clearance {
      some(clearance) if state.run + 1 < clearance.passes => State { ..state, run: state.run + 1 }
      some(clearance) => State { level: clearance.to, run: 0 }
      none => state
    }
  }
}

// Chances are counted in this many parts.
spec fn certainty(rate: Chance, overlook: Chance) -> Int {
  rate.bottom.value() * overlook.bottom.value()
}

spec fn chance_of(piece: Piece, rate: Chance, overlook: Chance) -> Int {
  match piece {
    :good => (rate.bottom.value() - rate.top.value()) * overlook.bottom.value()
    :overlooked => rate.top.value() * overlook.top.value()
    :caught => rate.top.value() * (overlook.bottom.value() - overlook.top.value())
  }
}

// Returns the chance that a check in one state leaves inspection in the other.
spec fn chance_of_move(from: State, to: State, rule: Rule, rate: Chance, overlook: Chance) -> Int {
  (if state_after(:good, from, rule) == to { chance_of(:good, rate, overlook) } else { 0 })
    + (if state_after(:overlooked, from, rule) == to {
      chance_of(:overlooked, rate, overlook)
    } else {
      0
    })
    + if state_after(:caught, from, rule) == to { chance_of(:caught, rate, overlook) } else { 0 }
}

// A stretch of production. `checks[level][run]` is how many pieces are checked in each state, and
// `made[level]` is how many are made at each level, checked or not.
pub spec data Stretch { checks: List<List<Int>>, made: List<Int> }

pub spec fn all_checks(stretch: Stretch) -> Int { stretch.checks.sum(row => row.sum()) }

// Returns how many of the checks at one level, with runs below `runs`, are expected to lead to
// `to`.
spec fn arrivals_from(
  to: State,
  level: Int,
  rule: Rule,
  row: [Int],
  runs: Int,
  rate: Chance,
  overlook: Chance,
) -> Int {
  run = runs - 1
  if not (0 <= run < row.size) { return 0 }
  arrivals_from(to, level, rule, row, run, rate, overlook)
    + row[run] * chance_of_move(State { level, run }, to, rule, rate, overlook)
}

// The same, for all the checks at the first `levels` levels.
spec fn arrivals(
  to: State,
  ladder: [Rule],
  checks: [List<Int>],
  levels: Int,
  rate: Chance,
  overlook: Chance,
) -> Int {
  level = levels - 1
  if not (0 <= level < ladder.size and level < checks.size) { return 0 }
  arrivals(to, ladder, checks, level, rate, overlook)
    + arrivals_from(to, level, ladder[level], checks[level], checks[level].size, rate, overlook)
}

spec fn has_every_state(ladder: [Rule], checks: [List<Int>]) -> Bool {
  checks.size == ladder.size
    and every level, row in checks { row.size == (ladder[level].clearance?.passes else 1) }
}

// Says whether as many checks lead to each state as are made in it. A piece that isn't checked
// leaves the state alone, so it would add the same to both sides.
spec fn is_settled(ladder: [Rule], checks: [List<Int>], rate: Chance, overlook: Chance) -> Bool {
  has_every_state(ladder, checks) and every level in 0..checks.size, run in 0..checks[level].size {
    checks[level][run] * certainty(rate, overlook)
      == arrivals(State { level, run }, ladder, checks, ladder.size, rate, overlook)
  }
}

// Says whether the stretch is one that the line would go on repeating, with each level checking its
// own share of what's made there.
pub spec fn is_steady(stretch: Stretch, plan: Plan, rate: Chance, overlook: Chance) -> Bool {
  is_settled(plan.ladder, stretch.checks, rate, overlook)
    and stretch.made.size == plan.ladder.size
    and stretch.made.sum() > 0
    and (every row in stretch.checks, count in row { count >= 0 })
    and every level, made in stretch.made {
      is_share(stretch.checks[level].sum(), made, plan.sampling[level])
    }
}

// Says whether the Checked figure, and the share that's made at each level, are the stretch's.
spec fn has_figures_of(outcome: Outcome, stretch: Stretch) -> Bool {
  outcome.tally.checked.value() * stretch.made.sum()
      == outcome.tally.produced.value() * all_checks(stretch)
    and outcome.level_shares.size == stretch.made.size
    and every level, made in stretch.made {
      is_share(made, stretch.made.sum(), outcome.level_shares[level])
    }
}

// Says whether there's a steady stretch, and the outcome has the figures of every one.
pub spec fn is_long_run(outcome: Outcome, plan: Plan, rate: Chance, overlook: Chance) -> Bool {
  opaque
  (any stretch: Stretch { is_steady(stretch, plan, rate, overlook) }) and every stretch: Stretch {
    if is_steady(stretch, plan, rate, overlook) { has_figures_of(outcome, stretch) }
  }
}

// Says whether this is the share of production that's checked in a steady stretch. Every rate has a
// chance of catching, but a proof can't build one, so it's named here.
pub spec fn is_checked(checked: Chance, plan: Plan, rate: Chance, overlook: Chance) -> Bool {
  opaque
  any found: Chance, stretch: Stretch {
    is_chance_of_catching(found, rate, overlook)
      and is_steady(stretch, plan, rate, overlook)
      and checks_share(stretch, checked)
  }
}

pub spec fn checks_share(stretch: Stretch, checked: Fraction) -> Bool {
  is_share(all_checks(stretch), stretch.made.sum(), checked)
}

// Says whether a steady stretch checks this share of production, or less.
pub spec fn checks_at_most(most: Chance, plan: Plan, rate: Chance, overlook: Chance) -> Bool {
  opaque
  any found: Chance, stretch: Stretch {
    is_chance_of_catching(found, rate, overlook)
      and is_steady(stretch, plan, rate, overlook)
      and all_checks(stretch) * most.bottom.value() <= most.top.value() * stretch.made.sum()
  }
}

// Says whether no other share is checked in any steady stretch, however the rate is written.
pub spec fn is_only_checked(checked: Chance, plan: Plan, rate: Chance, overlook: Chance) -> Bool {
  is_checked(checked, plan, rate, overlook) and every same: Chance, other: Chance {
    (if is_same(same, rate) and is_checked(other, plan, same, overlook) { is_same(other, checked) })
      and if is_same(same, rate) and checks_at_most(other, plan, same, overlook) {
        is_no_more(checked, other)
      }
  }
}

// The solver doesn't follow single checks. It takes only the chance that one finds a defect.
pub spec fn is_chance_of_catching(found: Chance, rate: Chance, overlook: Chance) -> Bool {
  found.top.value() == chance_of(:caught, rate, overlook)
    and found.bottom.value() == certainty(rate, overlook)
}

// A steady stretch causes a conserved flow between the levels. There's only one of those, up to
// scale, so the stretch's checks are in proportion to the solver's.
pub proof fn solution_is_long_run(
  outcome: Outcome,
  plan: Plan,
  rate: Chance,
  overlook: Chance,
  found: Chance,
  solved: [Nat],
) {
  require is_chance_of_catching(found, rate, overlook), is_solved(plan.ladder, found, solved)
  require follows_from(outcome, solved, plan.sampling)
  claim is_long_run(outcome, plan, rate, overlook)

  stretch_exists(plan, rate, overlook, found)
  prove every stretch: Stretch {
    if is_steady(stretch, plan, rate, overlook) { has_figures_of(outcome, stretch) }
  } by {
    settled_checks_flow(plan.ladder, stretch.checks, rate, overlook, found)
    checks_match_solution(plan.ladder, stretch.checks, found, solved)
    base = sure_level(plan.ladder, found)
    proportion_gives_figures(
      outcome,
      stretch,
      solved,
      plan.sampling,
      solved[base].value(),
      stretch.checks[base].sum(),
    )
  }
}

pub proof fn long_run_is_checked(
  outcome: Outcome,
  plan: Plan,
  rate: Chance,
  overlook: Chance,
  found: Chance,
) {
  require is_chance_of_catching(found, rate, overlook), is_long_run(outcome, plan, rate, overlook)
  claim is_checked(checked_in(outcome), plan, rate, overlook)
}

// Says whether the flow is one that these checks could cause, where each defect that's found
// tightens.
pub spec fn is_flow_of(flow: Flow, stretch: Stretch, ladder: [Rule], found: Chance) -> Bool {
  stretch.checks.size == ladder.size
    and is_conserved(ladder, flow)
    and keeps_odds(ladder, found, flow)
    and every level, row in stretch.checks {
      row.sum() >= 0 and flow.tightened[level] == row.sum() * found.top.value()
    }
}

pub proof fn steady_stretch_flows(
  stretch: Stretch,
  plan: Plan,
  rate: Chance,
  overlook: Chance,
  found: Chance,
) {
  require is_chance_of_catching(found, rate, overlook), is_steady(stretch, plan, rate, overlook)
  claim any flow: Flow { is_flow_of(flow, stretch, plan.ladder, found) }

  settled_checks_flow(plan.ladder, stretch.checks, rate, overlook, found)
  flow = flow_from(plan.ladder, stretch.checks, found)
  prove every level, rule in plan.ladder {
    flow.relaxed[level] * tighten_odds(rule, found)
      == flow.tightened[level] * relax_odds(rule, found)
  } by {
    decay_keeps_odds(rule, stretch.checks[level], found)
  }
}

// The same as `solution_is_long_run`, for a share that's checked without the rest of an outcome.
pub proof fn solution_is_checked(
  checked: Chance,
  plan: Plan,
  rate: Chance,
  overlook: Chance,
  found: Chance,
  solved: [Nat],
) {
  require is_chance_of_catching(found, rate, overlook), is_solved(plan.ladder, found, solved)
  require is_share_checked(checked, solved, plan.sampling)
  claim is_only_checked(checked, plan, rate, overlook)

  stretch_exists(plan, rate, overlook, found)
  prove every stretch: Stretch {
    if is_steady(stretch, plan, rate, overlook) { checks_share(stretch, checked) }
  } by {
    settled_checks_flow(plan.ladder, stretch.checks, rate, overlook, found)
    checks_match_solution(plan.ladder, stretch.checks, found, solved)
    base = sure_level(plan.ladder, found)
    proportion_gives_checked(
      checked,
      stretch,
      solved,
      plan.sampling,
      solved[base].value(),
      stretch.checks[base].sum(),
    )
  }

  prove every same: Chance, other: Chance, stretch: Stretch {
    if is_same(same, rate) and is_steady(stretch, plan, same, overlook) {
      (if checks_share(stretch, other) { is_same(other, checked) })
        and if all_checks(stretch) * other.bottom.value()
            <= other.top.value() * stretch.made.sum() {
              is_no_more(checked, other)
            }
    }
  } by {
    settled_at_same_rate(plan.ladder, stretch.checks, same, rate, overlook)
  }
}
