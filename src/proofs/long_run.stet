// The steps from single checks to the flow between levels, and from there to the figures.
part of long_run

spec fn passing(found: Chance) -> Int { found.bottom.value() - found.top.value() }

// Says whether each run of passes is reached by just the checks that pass on the run before.
spec fn decays(row: [Int], pass: Int, all: Int) -> Bool {
  every run in 1..row.size { row[run] * all == row[run - 1] * pass }
}

spec fn relaxing(rule: Rule, row: [Int], found: Chance) -> Int {
  if rule.clearance is not none and row.size > 0 { row[row.size - 1] * passing(found) } else { 0 }
}

// Returns the flow between levels that these checks cause.
spec fn flow_from(ladder: [Rule], checks: [List<Int>], found: Chance) -> Flow {
  levels = range_list(0, min(ladder.size, checks.size))
  Flow {
    tightened: levels.map(level => checks[level].sum() * found.top.value()),
    relaxed: levels.map(level => relaxing(ladder[level], checks[level], found)),
  }
}

// This says the same as `is_settled`, a level at a time.
spec fn flows_evenly(ladder: [Rule], checks: [List<Int>], found: Chance) -> Bool {
  has_every_state(ladder, checks)
    and (every row in checks { decays(row, passing(found), found.bottom.value()) })
    and is_conserved(ladder, flow_from(ladder, checks, found))
}

spec fn state_after_last_pass(level: Int, rule: Rule) -> State {
  State { level: if rule.clearance is some(clearance) { clearance.to } else { level }, run: 0 }
}

proof fn two_ways_to_move(
  from: State,
  to: State,
  rule: Rule,
  rate: Chance,
  overlook: Chance,
  found: Chance,
) {
  require is_chance_of_catching(found, rate, overlook)
  claim chance_of_move(from, to, rule, rate, overlook)
    == (if state_after(:good, from, rule) == to { passing(found) } else { 0 })
      + if to.level == rule.fallback and to.run == 0 { found.top.value() } else { 0 }
}

proof fn arrivals_from_one_level(
  to: State,
  level: Int,
  rule: Rule,
  row: [Int],
  runs: Int,
  rate: Chance,
  overlook: Chance,
  found: Chance,
) {
  require is_chance_of_catching(found, rate, overlook),
    row.size == (rule.clearance?.passes else 1),
    0 <= runs <= row.size
  claim arrivals_from(to, level, rule, row, runs, rate, overlook)
    == (if to.level == rule.fallback and to.run == 0 {
      row[..runs].sum() * found.top.value()
    } else {
      0
    })
      + (if to.level == level and 1 <= to.run <= runs and to.run < row.size {
        row[to.run - 1] * passing(found)
      } else {
        0
      })
      + if runs == row.size and to == state_after_last_pass(level, rule) {
        row[runs - 1] * passing(found)
      } else {
        0
      }

  if runs > 0 {
    arrivals_from_one_level(to, level, rule, row, runs - 1, rate, overlook, found)
    two_ways_to_move(State { level, run: runs - 1 }, to, rule, rate, overlook, found)
  }
}

// A run of 0 is reached by the moves between levels, and any other only by a pass on the run
// before.
proof fn arrivals_by_level(
  level: Int,
  run: Int,
  ladder: [Rule],
  checks: [List<Int>],
  levels: Int,
  rate: Chance,
  overlook: Chance,
  found: Chance,
) {
  require is_chance_of_catching(found, rate, overlook), has_every_state(ladder, checks)
  require 0 <= level < ladder.size, 0 <= run < checks[level].size, 0 <= levels <= ladder.size
  claim arrivals(State { level, run }, ladder, checks, levels, rate, overlook)
    == if run > 0 {
      if level < levels { checks[level][run - 1] * passing(found) } else { 0 }
    } else {
      entries(ladder, flow_from(ladder, checks, found), level, levels)
        + if level < levels and ladder[level].clearance is none {
          checks[level][0] * passing(found)
        } else {
          0
        }
    }

  if levels > 0 {
    from = levels - 1
    arrivals_by_level(level, run, ladder, checks, from, rate, overlook, found)
    arrivals_from_one_level(
      State { level, run },
      from,
      ladder[from],
      checks[from],
      checks[from].size,
      rate,
      overlook,
      found,
    )
    prove flow_from(ladder, checks, found).tightened[from] == checks[from].sum() * found.top.value()
  }
}

// A stay that starts has to end in a defect or in its last pass, and the second takes every pass.
proof fn how_stays_end(row: [Int], pass: Int, all: Int) {
  require row.size > 0, decays(row, pass, all)
  claim row[0] * all == row.sum() * (all - pass) + row[row.size - 1] * pass
  claim row[row.size - 1] * power(all, row.size - 1) == row[0] * power(pass, row.size - 1)

  last = row.size - 1
  if last > 0 { how_stays_end(row[..last], pass, all) }
}

proof fn settled_checks_flow(
  ladder: Ladder,
  checks: [List<Int>],
  rate: Chance,
  overlook: Chance,
  found: Chance,
) {
  require is_chance_of_catching(found, rate, overlook), is_settled(ladder, checks, rate, overlook)
  claim flows_evenly(ladder, checks, found)

  moves = flow_from(ladder, checks, found)
  prove every level in 0..ladder.size, run in 1..checks[level].size {
    checks[level][run] * found.bottom.value() == checks[level][run - 1] * passing(found)
  } by {
    arrivals_by_level(level, run, ladder, checks, ladder.size, rate, overlook, found)
  }

  prove every level in 0..ladder.size {
    moves.tightened[level] + moves.relaxed[level] == entries(ladder, moves, level, ladder.size)
  } by {
    arrivals_by_level(level, 0, ladder, checks, ladder.size, rate, overlook, found)
    how_stays_end(checks[level], passing(found), found.bottom.value())
  }
}

proof fn decay_keeps_odds(rule: Rule, row: [Int], found: Chance) {
  require row.size == (rule.clearance?.passes else 1),
    decays(row, passing(found), found.bottom.value())
  claim relaxing(rule, row, found) * tighten_odds(rule, found)
    == row.sum() * found.top.value() * relax_odds(rule, found)

  if rule.clearance is not none {
    last = row.size - 1
    all = found.bottom.value()
    how_stays_end(row, passing(found), all)
    ends_keep_odds(
      row[0],
      row[last],
      row.sum() * found.top.value(),
      passing(found),
      all,
      power(passing(found), last),
      power(all, last),
    )
  }
}

proof fn ends_keep_odds(
  first: Int,
  last: Int,
  tightened: Int,
  pass: Int,
  all: Int,
  passes: Int,
  alls: Int,
) {
  require first * all == tightened + last * pass, last * alls == first * passes
  claim last * pass * (all * alls - pass * passes) == tightened * (pass * passes)
}

// Returns a level that's sure to make some checks.
spec fn sure_level(ladder: [Rule], found: Chance) -> Int {
  if found.top.value() == 0 { ladder.size - 1 } else { 0 }
}

spec fn in_proportion(
  checks: [List<Int>],
  solved: [Nat],
  per_solved: Int,
  per_checks: Int,
) -> Bool {
  checks.size == solved.size
    and per_solved > 0
    and every level, row in checks { row.sum() * per_solved == solved[level].value() * per_checks }
}

proof fn checks_match_solution(ladder: Ladder, checks: [List<Int>], found: Chance, solved: [Nat]) {
  require flows_evenly(ladder, checks, found), is_solved(ladder, found, solved)
  claim solved.size == ladder.size
    and in_proportion(
      checks,
      solved,
      solved[sure_level(ladder, found)].value(),
      checks[sure_level(ladder, found)].sum(),
    )

  if found.top.value() == 0 {
    prove every level in 0..ladder.size - 1 { checks[level].sum() == 0 } by {
      passed_for_good(ladder, checks, found, level)
    }
  } else {
    prove every stays: Stays {
      if is_solved_by(ladder, found, solved, stays) {
        in_proportion(checks, solved, solved[0].value(), checks[0].sum())
      }
    } by {
      checks_match_stays(ladder, checks, found, solved, stays)
    }
  }
}

proof fn checks_match_stays(
  ladder: Ladder,
  checks: [List<Int>],
  found: Chance,
  solved: [Nat],
  stays: Stays,
) {
  require found.top.value() > 0,
    flows_evenly(ladder, checks, found),
    is_solved_by(ladder, found, solved, stays)
  claim in_proportion(checks, solved, solved[0].value(), checks[0].sum())

  ours = flow_from(ladder, checks, found)
  theirs = flow_of(ladder, found, stays.counts)
  prove every level, rule in ladder {
    ours.relaxed[level] * tighten_odds(rule, found)
      == ours.tightened[level] * relax_odds(rule, found)
  } by {
    decay_keeps_odds(rule, checks[level], found)
  }

  stays_keep_odds(ladder, found, solved, stays)
  flow_is_unique(ladder, found, ours, theirs)
  prove every level, row in checks {
    row.sum() * solved[0].value() == solved[level].value() * checks[0].sum()
  } by {
    prove ours.tightened[level] * theirs.tightened[0] == theirs.tightened[level] * ours.tightened[0]
    factor_cancels(
      row.sum(),
      solved[0].value(),
      solved[level].value(),
      checks[0].sum(),
      found.top.value(),
    )
  }
}

proof fn factor_cancels(a: Int, b: Int, c: Int, d: Int, factor: Int) {
  require factor > 0, a * factor * b == c * (d * factor)
  claim a * b == c * d
}

proof fn stays_keep_odds(ladder: Ladder, found: Chance, solved: [Nat], stays: Stays) {
  require found.top.value() > 0, is_solved_by(ladder, found, solved, stays)
  claim keeps_odds(ladder, found, flow_of(ladder, found, stays.counts)) and solved[0].value() > 0

  theirs = flow_of(ladder, found, stays.counts)
  if solved[0].value() == 0 {
    first_level_decides(ladder, found, theirs)
    prove every level, count in stays.counts { count == 0 } by {
      odds_are_positive(ladder[level], found)
    }
  }
}

// If no defect is ever found, nothing leads back to a level that relaxes.
proof fn passed_for_good(ladder: Ladder, checks: [List<Int>], found: Chance, level: Int) {
  require found.top.value() == 0, flows_evenly(ladder, checks, found), 0 <= level < ladder.size - 1
  claim checks[level].sum() == 0

  moves = flow_from(ladder, checks, found)
  nothing_relaxes(ladder, moves, level + 1)
  prove moves.relaxed[level] == 0
  level_run_is_empty(checks[level], found.bottom.value())
}

proof fn nothing_relaxes(ladder: Ladder, moves: Flow, levels: Int) {
  require is_conserved(ladder, moves),
    0 <= levels <= ladder.size,
    every count in moves.tightened { count == 0 }
  claim every level in 0..levels { moves.relaxed[level] == 0 }

  if levels > 0 { nothing_relaxes(ladder, moves, levels - 1) }
}

proof fn nothing_enters(ladder: Ladder, moves: Flow, level: Int, count: Int) {
  require moves.tightened.size == moves.relaxed.size == ladder.size,
    0 <= level < ladder.size,
    0 <= count <= ladder.size
  require (every tightened in moves.tightened { tightened == 0 }),
    every from in 0..level { moves.relaxed[from] == 0 }
  claim entries(ladder, moves, level, count) == 0

  if count > 0 { nothing_enters(ladder, moves, level, count - 1) }
}

proof fn level_run_is_empty(row: [Int], all: Int) {
  require all > 0, row.size > 0, decays(row, all, all), row[row.size - 1] * all == 0
  claim row.sum() == 0

  last = row.size - 1
  if last > 0 { level_run_is_empty(row[..last], all) }
}

// A stretch whose checks are `b / a` times the solver's makes `b / a` times the pieces too, so the
// two have the same shares.
proof fn proportion_gives_figures(
  outcome: Outcome,
  stretch: Stretch,
  solved: [Nat],
  sampling: [Sampling],
  a: Int,
  b: Int,
) {
  require follows_from(outcome, solved, sampling),
    in_proportion(stretch.checks, solved, a, b),
    stretch.made.size == solved.size
  require every level, made in stretch.made {
    is_share(stretch.checks[level].sum(), made, sampling[level])
  }

  claim has_figures_of(outcome, stretch)

  n = solved.size
  top = pieces_top(solved, sampling, n)
  bottom = pieces_bottom(sampling, n)
  prove every level, made in stretch.made {
    made * a * sampling[level].top.value()
      == b * (solved[level].value() * sampling[level].bottom.value())
  }

  checks_add_up(stretch.checks, solved, a, b)
  pieces_add_up(stretch.made, solved, sampling, a, b, n)
  same_ratio(
    outcome.tally.checked.value(),
    outcome.tally.produced.value(),
    all_checks(stretch),
    stretch.made.sum(),
    solved.sum(count => count.value()),
    1,
    top,
    bottom,
    a,
    b,
  )
  prove every level, made in stretch.made {
    is_share(made, stretch.made.sum(), outcome.level_shares[level])
  } by {
    share = outcome.level_shares[level]
    same_ratio(
      share.top.value(),
      share.bottom.value(),
      made,
      stretch.made.sum(),
      solved[level].value() * sampling[level].bottom.value(),
      sampling[level].top.value(),
      top,
      bottom,
      a,
      b,
    )
  }
}

proof fn checks_add_up(checks: [List<Int>], solved: [Nat], a: Int, b: Int) {
  require in_proportion(checks, solved, a, b)
  claim checks.sum(row => row.sum()) * a == solved.sum(count => count.value()) * b

  last = checks.size - 1
  if last >= 0 { checks_add_up(checks[..last], solved[..last], a, b) }
}

proof fn pieces_add_up(
  made: [Int],
  solved: [Nat],
  sampling: [Sampling],
  a: Int,
  b: Int,
  count: Int,
) {
  require made.size == solved.size == sampling.size, 0 <= count <= made.size
  require every level, pieces in made {
    pieces * a * sampling[level].top.value()
      == b * (solved[level].value() * sampling[level].bottom.value())
  }

  claim made[..count].sum() * a * pieces_bottom(sampling, count)
    == b * pieces_top(solved, sampling, count)

  last = count - 1
  if last >= 0 { pieces_add_up(made, solved, sampling, a, b, last) }
}

// If `top / bottom` is the ratio of two fractions, and x and y are those times `b / a`, it's
// `x / y`.
proof fn same_ratio(
  top: Int,
  bottom: Int,
  x: Int,
  y: Int,
  x_top: Int,
  x_bottom: Int,
  y_top: Int,
  y_bottom: Int,
  a: Int,
  b: Int,
) {
  require a > 0, x_bottom > 0, y_bottom > 0, top * (x_bottom * y_top) == bottom * (x_top * y_bottom)
  require x * a * x_bottom == b * x_top, y * a * y_bottom == b * y_top
  claim top * y == bottom * x

  prove top * x_bottom * (y * a * y_bottom) == top * x_bottom * (b * y_top)
  prove bottom * y_bottom * (x * a * x_bottom) == bottom * y_bottom * (b * x_top)
  prove b * (top * (x_bottom * y_top)) == b * (bottom * (x_top * y_bottom))
}

proof fn proportion_gives_checked(
  checked: Chance,
  stretch: Stretch,
  solved: [Nat],
  sampling: [Sampling],
  a: Int,
  b: Int,
) {
  require is_share_checked(checked, solved, sampling), in_proportion(stretch.checks, solved, a, b)
  require stretch.made.size == solved.size == sampling.size
  require every level, made in stretch.made {
    is_share(stretch.checks[level].sum(), made, sampling[level])
  }

  claim checks_share(stretch, checked)

  n = solved.size
  prove every level, made in stretch.made {
    made * a * sampling[level].top.value()
      == b * (solved[level].value() * sampling[level].bottom.value())
  }

  checks_add_up(stretch.checks, solved, a, b)
  pieces_add_up(stretch.made, solved, sampling, a, b, n)
}

// A rate such as 1/50 may also be written 20000/1000000, which scales every chance alike.
proof fn settled_at_same_rate(
  ladder: Ladder,
  checks: [List<Int>],
  rate: Chance,
  same: Chance,
  overlook: Chance,
) {
  require is_same(rate, same), is_settled(ladder, checks, rate, overlook)
  claim is_settled(ladder, checks, same, overlook)

  prove every level in 0..checks.size, run in 0..checks[level].size {
    checks[level][run] * certainty(same, overlook)
      == arrivals(State { level, run }, ladder, checks, ladder.size, same, overlook)
  } by {
    arrivals_scale(State { level, run }, ladder, checks, ladder.size, rate, same, overlook)
    prove checks[level][run] * certainty(rate, overlook)
      == arrivals(State { level, run }, ladder, checks, ladder.size, rate, overlook)
    prove checks[level][run] * certainty(same, overlook) * rate.bottom.value()
      == arrivals(State { level, run }, ladder, checks, ladder.size, same, overlook)
        * rate.bottom.value()
  }
}

proof fn arrivals_scale(
  to: State,
  ladder: [Rule],
  checks: [List<Int>],
  levels: Int,
  rate: Chance,
  same: Chance,
  overlook: Chance,
) {
  require is_same(rate, same), 0 <= levels <= ladder.size == checks.size
  claim arrivals(to, ladder, checks, levels, rate, overlook) * same.bottom.value()
    == arrivals(to, ladder, checks, levels, same, overlook) * rate.bottom.value()

  level = levels - 1
  if level >= 0 {
    arrivals_scale(to, ladder, checks, level, rate, same, overlook)
    arrivals_from_scale(
      to,
      level,
      ladder[level],
      checks[level],
      checks[level].size,
      rate,
      same,
      overlook,
    )
  }
}

proof fn arrivals_from_scale(
  to: State,
  level: Int,
  rule: Rule,
  row: [Int],
  runs: Int,
  rate: Chance,
  same: Chance,
  overlook: Chance,
) {
  require is_same(rate, same), 0 <= runs <= row.size
  claim arrivals_from(to, level, rule, row, runs, rate, overlook) * same.bottom.value()
    == arrivals_from(to, level, rule, row, runs, same, overlook) * rate.bottom.value()

  run = runs - 1
  if run >= 0 {
    arrivals_from_scale(to, level, rule, row, run, rate, same, overlook)
    move_scales(State { level, run }, to, rule, rate, same, overlook)
  }
}

proof fn move_scales(
  from: State,
  to: State,
  rule: Rule,
  rate: Chance,
  same: Chance,
  overlook: Chance,
) {
  require is_same(rate, same)
  claim chance_of_move(from, to, rule, rate, overlook) * same.bottom.value()
    == chance_of_move(from, to, rule, same, overlook) * rate.bottom.value()
}
