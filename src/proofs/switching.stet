// Shows that an answer which passes the check of the balance is a conserved flow.
part of switching

proof fn balance_conserves(
  ladder: Ladder,
  found: Chance,
  odds: [Odds],
  moves: Moves,
  stays: [Nat],
) {
  require are_moves(moves, ladder, odds), has_balance(moves, stays)
  require every at, rule in ladder { are_odds(odds[at], rule, found) }
  claim is_conserved(ladder, flow_of(ladder, found, stays.map(count => count.value())))

  solved = flow_of(ladder, found, stays.map(count => count.value()))
  prove every level in 0..ladder.size {
    solved.tightened[level] + solved.relaxed[level] == entries(ladder, solved, level, ladder.size)
  } by {
    entering_is_entries(ladder, odds, moves, stays, solved, level, ladder.size)
    row_adds_up(moves[level], ladder[level], odds[level].tighten.value(), odds[level].relax.value())
  }
}

proof fn entering_is_entries(
  ladder: [Rule],
  odds: [Odds],
  moves: Moves,
  stays: [Nat],
  solved: Flow,
  level: Int,
  count: Int,
) {
  require are_moves(moves, ladder, odds), stays.size == ladder.size, has_size(solved, ladder.size)
  require 0 <= level < ladder.size, 0 <= count <= ladder.size
  require every at, stay in stays {
    solved.tightened[at] == stay.value() * odds[at].tighten.value()
      and solved.relaxed[at] == stay.value() * odds[at].relax.value()
  }

  claim entering_from(moves, stays, level, count) == entries(ladder, solved, level, count)

  if count > 0 {
    entering_is_entries(ladder, odds, moves, stays, solved, level, count - 1)
  }
}

proof fn row_adds_up(row: [Nat], rule: Rule, tighten: Int, relax: Int) {
  require every to, weight in row { weight.value() == moves_to(to, rule, tighten, relax) }
  claim row.sum(weight => weight.value())
    == (if rule.fallback < row.size { tighten } else { 0 })
      + if rule.clearance is some(clearance) and clearance.to < row.size { relax } else { 0 }

  if row.size > 0 { row_adds_up(row[..row.size - 1], rule, tighten, relax) }
}
