// Builds a steady stretch for any plan. Without one, a claim about every steady stretch would say
// nothing.
part of long_run

pub proof fn stretch_exists(plan: Plan, rate: Chance, overlook: Chance, found: Chance) {
  require is_chance_of_catching(found, rate, overlook)
  claim any stretch: Stretch { is_steady(stretch, plan, rate, overlook) }

  if found.top.value() == 0 {
    last = plan.ladder.size - 1
    stays = range_list(0, last + 1).map(level => if level == last { 1 } else { 0 })
    stretch_from_stays(plan, rate, overlook, found, stays)
  } else {
    flow_exists(plan.ladder, found)
    prove every stays: Stays {
      if are_conserved(stays.counts, plan.ladder, found) {
        any stretch: Stretch { is_steady(stretch, plan, rate, overlook) }
      }
    } by {
      stretch_from_stays(plan, rate, overlook, found, stays.counts)
    }
  }
}

spec fn are_steady_stays(stays: [Int], ladder: [Rule], found: Chance) -> Bool {
  stays.size == ladder.size
    and (every count in stays { count >= 0 })
    and if found.top.value() == 0 {
      every level, count in stays {
        count == if level == ladder.size - 1 { 1 } else { 0 }
      }
    } else {
      (any count in stays { count > 0 }) and is_conserved(ladder, flow_of(ladder, found, stays))
    }
}

// Returns the checks at each run of passes, for a level that makes `stays * tighten_odds` in all.
spec fn row_for(rule: Rule, found: Chance, stays: Int) -> List<Int> {
  clearance = rule.clearance else return [stays]
  range_list(0, clearance.passes).map(run => {
    stays * found.top.value() * power(passing(found), run)
      * power(found.bottom.value(), clearance.passes - 1 - run)
  })
}

spec fn is_row_for(row: [Int], rule: Rule, found: Chance, stays: Int) -> Bool {
  row.size == (rule.clearance?.passes else 1)
    and (every count in row { count >= 0 })
    and decays(row, passing(found), found.bottom.value())
    and row.sum() == stays * tighten_odds(rule, found)
    and relaxing(rule, row, found) == found.top.value() * stays * relax_odds(rule, found)
}

proof fn row_is_right(rule: Rule, found: Chance, stays: Int) {
  require stays >= 0, found.top.value() > 0 or rule.clearance is none or stays == 0
  claim is_row_for(row_for(rule, found, stays), rule, found, stays)

  row = row_for(rule, found, stays)
  if rule.clearance is some(clearance) {
    pass = passing(found)
    all = found.bottom.value()
    start = stays * found.top.value()
    last = clearance.passes - 1
    prove every run, count in row { count == start * power(pass, run) * power(all, last - run) }
    prove every run, count in row { count >= 0 }

    prove every run in 1..row.size { row[run] * all == row[run - 1] * pass }

    prove row[0] * all == start * power(all, last + 1)
    prove row[last] * pass == start * power(pass, last + 1)
    how_stays_end(row, pass, all)
    if found.top.value() > 0 {
      factor_cancels(row.sum(), 1, stays, tighten_odds(rule, found), found.top.value())
    } else {
      level_run_is_empty(row, all)
    }
  }
}

// This is `pieces_bottom` without one level's factor.
spec fn bottom_without(sampling: [Sampling], level: Int, count: Int) -> Int {
  claim result > 0

  at = count - 1
  if not (0 <= at < sampling.size) { return 1 }
  bottom_without(sampling, level, at) * if at == level { 1 } else { sampling[at].top.value() }
}

proof fn factor_is_missing(sampling: [Sampling], level: Int, count: Int) {
  require 0 <= level < sampling.size, 0 <= count <= sampling.size
  claim pieces_bottom(sampling, count)
    == bottom_without(sampling, level, count)
      * if level < count { sampling[level].top.value() } else { 1 }

  if count > 0 { factor_is_missing(sampling, level, count - 1) }
}

spec fn made_for(plan: Plan, found: Chance, level: Int, stays: Int) -> Int {
  if not (0 <= level < plan.ladder.size) { return 0 }
  bottom_without(plan.sampling, level, plan.ladder.size) * plan.sampling[level].bottom.value()
    * (stays * tighten_odds(plan.ladder[level], found))
}

proof fn made_is_right(plan: Plan, found: Chance, level: Int, stays: Int) {
  require 0 <= level < plan.ladder.size,
    stays >= 0,
    found.top.value() > 0 or plan.ladder[level].clearance is none or stays == 0
  claim made_for(plan, found, level, stays) >= if stays > 0 { 1 } else { 0 }
  claim is_share(
    pieces_bottom(plan.sampling, plan.ladder.size) * stays
      * tighten_odds(plan.ladder[level], found),
    made_for(plan, found, level, stays),
    plan.sampling[level],
  )

  factor_is_missing(plan.sampling, level, plan.ladder.size)
  if found.top.value() > 0 { odds_are_positive(plan.ladder[level], found) }
}

proof fn stretch_from_stays(
  plan: Plan,
  rate: Chance,
  overlook: Chance,
  found: Chance,
  stays: [Int],
) {
  require is_chance_of_catching(found, rate, overlook), are_steady_stays(stays, plan.ladder, found)
  claim any stretch: Stretch { is_steady(stretch, plan, rate, overlook) }

  // At this scale, a whole number of pieces is made at every level.
  ladder = plan.ladder
  scale = pieces_bottom(plan.sampling, ladder.size)
  levels = range_list(0, ladder.size)
  checks = levels.map(level => row_for(ladder[level], found, scale * stays[level]))
  made = levels.map(level => made_for(plan, found, level, stays[level]))
  prove every level, row in checks {
    is_row_for(row, ladder[level], found, scale * stays[level])
  } by {
    row_is_right(ladder[level], found, scale * stays[level])
  }

  rows_flow_evenly(ladder, checks, found, stays, scale)
  even_flow_is_settled(ladder, checks, rate, overlook, found)
  prove every level, pieces in made {
    pieces >= (if stays[level] > 0 { 1 } else { 0 })
      and is_share(checks[level].sum(), pieces, plan.sampling[level])
  } by {
    made_is_right(plan, found, level, stays[level])
    prove checks[level].sum() == scale * stays[level] * tighten_odds(ladder[level], found)
  }

  prove any count in stays { count > 0 } by {
    prove found.top.value() > 0 or stays[ladder.size - 1] > 0
  }

  prove any pieces in made { pieces > 0 }
  sum_is_positive(made)
  prove is_steady(Stretch { checks, made }, plan, rate, overlook)
}

proof fn sum_is_positive(counts: [Int]) {
  require (every count in counts { count >= 0 }), any count in counts { count > 0 }
  claim counts.sum() > 0
}

proof fn rows_flow_evenly(
  ladder: Ladder,
  checks: [List<Int>],
  found: Chance,
  stays: [Int],
  scale: Int,
) {
  require are_steady_stays(stays, ladder, found), checks.size == ladder.size
  require every level, row in checks { is_row_for(row, ladder[level], found, scale * stays[level]) }
  claim flows_evenly(ladder, checks, found)

  moves = flow_from(ladder, checks, found)
  unscaled = flow_of(ladder, found, stays)
  factor = found.top.value() * scale
  prove every level in 0..ladder.size {
    moves.tightened[level] == factor * unscaled.tightened[level]
      and moves.relaxed[level] == factor * unscaled.relaxed[level]
  } by {
    prove moves.tightened[level] == checks[level].sum() * found.top.value()
    prove unscaled.tightened[level] == stays[level] * tighten_odds(ladder[level], found)
  }

  if found.top.value() > 0 {
    multiple_is_conserved(ladder, moves, factor, unscaled)
  } else {
    prove every level in 0..ladder.size { entries(ladder, moves, level, ladder.size) == 0 } by {
      nothing_enters(ladder, moves, level, ladder.size)
    }
  }
}

proof fn even_flow_is_settled(
  ladder: Ladder,
  checks: [List<Int>],
  rate: Chance,
  overlook: Chance,
  found: Chance,
) {
  require is_chance_of_catching(found, rate, overlook), flows_evenly(ladder, checks, found)
  claim is_settled(ladder, checks, rate, overlook)

  moves = flow_from(ladder, checks, found)
  prove every level in 0..checks.size, run in 0..checks[level].size {
    checks[level][run] * found.bottom.value()
      == arrivals(State { level, run }, ladder, checks, ladder.size, rate, overlook)
  } by {
    arrivals_by_level(level, run, ladder, checks, ladder.size, rate, overlook, found)
    how_stays_end(checks[level], passing(found), found.bottom.value())
    prove moves.tightened[level] + moves.relaxed[level]
      == entries(ladder, moves, level, ladder.size)
  }
}
