// Shows that every ladder has a conserved flow, whether or not the solver is ever run on it. As in
// state reduction, the last level is taken out, and the moves through it become direct moves.
part of flow

pub proof fn flow_exists(ladder: Ladder, found: Chance) {
  require found.top.value() > 0
  claim any stays: Stays { are_conserved(stays.counts, ladder, found) }

  size = ladder.size
  moves = ladder.map(
    rule => range_list(0, size)
      .map(to => moves_to(to, rule, tighten_odds(rule, found), relax_odds(rule, found)))
  )
  prove every from in 0..size {
    (from == 0 or leaving(moves, from, from) > 0)
      and every to in 0..size { weight(moves, from, to) >= 0 }
  } by {
    odds_are_positive(ladder[from], found)
    leaving_is_odds(moves, ladder, found, from, from)
  }

  stays = Stays { counts: balance(moves, size) }
  balance_is_right(moves, size)
  moved = flow_of(ladder, found, stays.counts)
  prove every level in 0..size { exits(moved, level) == entries(ladder, moved, level, size) } by {
    leaving_is_odds(moves, ladder, found, level, size)
    entering_is_entries(moves, ladder, found, stays.counts, level, size)
  }
}

spec fn weight(moves: [List<Int>], from: Int, to: Int) -> Int {
  if 0 <= from < moves.size and 0 <= to < moves[from].size { moves[from][to] } else { 0 }
}

// Returns the weight of one level's moves to the first `count` levels.
spec fn leaving(moves: [List<Int>], from: Int, count: Int) -> Int {
  if count <= 0 {
    0
  } else {
    leaving(moves, from, count - 1) + weight(moves, from, count - 1)
  }
}

// Returns the weight that enters one level from the first `count`.
spec fn entering(moves: [List<Int>], stays: [Int], to: Int, count: Int) -> Int {
  from = count - 1
  if not (0 <= from < stays.size) { return 0 }
  entering(moves, stays, to, from) + stays[from] * weight(moves, from, to)
}

spec fn are_moves(moves: [List<Int>], ladder: [Rule], found: Chance) -> Bool {
  every from, rule in ladder {
    every to in 0..ladder.size {
      weight(moves, from, to)
        == moves_to(to, rule, tighten_odds(rule, found), relax_odds(rule, found))
    }
  }
}

proof fn leaving_is_odds(moves: [List<Int>], ladder: [Rule], found: Chance, from: Int, count: Int) {
  require are_moves(moves, ladder, found), 0 <= from < ladder.size, 0 <= count <= ladder.size
  claim leaving(moves, from, count)
    == (if ladder[from].fallback < count { tighten_odds(ladder[from], found) } else { 0 })
      + if ladder[from].clearance is some(clearance) and clearance.to < count {
        relax_odds(ladder[from], found)
      } else {
        0
      }

  if count > 0 { leaving_is_odds(moves, ladder, found, from, count - 1) }
}

proof fn entering_is_entries(
  moves: [List<Int>],
  ladder: [Rule],
  found: Chance,
  stays: [Int],
  to: Int,
  count: Int,
) {
  require are_moves(moves, ladder, found),
    stays.size == ladder.size,
    0 <= to < ladder.size,
    0 <= count <= ladder.size
  claim entering(moves, stays, to, count)
    == entries(ladder, flow_of(ladder, found, stays), to, count)

  if count > 0 {
    entering_is_entries(moves, ladder, found, stays, to, count - 1)
  }
}

spec fn direct(moves: [List<Int>], last: Int, from: Int, to: Int) -> Int {
  weight(moves, from, to) * leaving(moves, last, last)
    + weight(moves, from, last) * weight(moves, last, to)
}

spec fn without_level(moves: [List<Int>], last: Int) -> [List<Int>] {
  range_list(0, last).map(from => range_list(0, last).map(to => direct(moves, last, from, to)))
}

spec fn is_reduced(fewer: [List<Int>], moves: [List<Int>], last: Int) -> Bool {
  every from in 0..last, to in 0..last { weight(fewer, from, to) == direct(moves, last, from, to) }
}

spec fn balance(moves: [List<Int>], size: Int) -> [Int] {
  last = size - 1
  if last <= 0 { return [1] }

  others = balance(without_level(moves, last), last)
  others.map(count => count * leaving(moves, last, last)) + [entering(moves, others, last, last)]
}

// Says whether no move has a negative weight, and every level but the first moves to an earlier
// one.
spec fn leads_back(moves: [List<Int>], size: Int) -> Bool {
  (every from in 0..size, to in 0..size { weight(moves, from, to) >= 0 })
    and every from in 1..size { leaving(moves, from, from) > 0 }
}

spec fn is_balance(stays: [Int], moves: [List<Int>], size: Int) -> Bool {
  stays.size == size > 0
    and stays[0] > 0
    and (every count in stays { count >= 0 })
    and every level in 0..size {
      entering(moves, stays, level, size) == stays[level] * leaving(moves, level, size)
    }
}

proof fn balance_is_right(moves: [List<Int>], size: Int) {
  require size > 0, leads_back(moves, size)
  claim is_balance(balance(moves, size), moves, size)
  decreases size

  last = size - 1
  if last > 0 {
    fewer = without_level(moves, last)
    prove is_reduced(fewer, moves, last)
    balance_is_right(fewer, last)
    level_goes_back_in(balance(moves, size), moves, balance(fewer, last), fewer, last)
  }
}

spec fn is_extended(stays: [Int], others: [Int], moves: [List<Int>], last: Int) -> Bool {
  0 < last == others.size
    and stays.size == last + 1
    and stays[last] == entering(moves, others, last, last)
    and every at, count in others { stays[at] == count * leaving(moves, last, last) }
}

proof fn level_goes_back_in(
  stays: [Int],
  moves: [List<Int>],
  others: [Int],
  fewer: [List<Int>],
  last: Int,
) {
  require is_extended(stays, others, moves, last), leads_back(moves, last + 1)
  require is_reduced(fewer, moves, last), is_balance(others, fewer, last)
  claim is_balance(stays, moves, last + 1)

  prove every level in 0..last + 1 {
    entering(moves, stays, level, last + 1) == stays[level] * leaving(moves, level, last + 1)
  } by {
    extended_entering(stays, others, moves, last, level, last)
    if level < last {
      reduced_leaving(fewer, moves, last, level, last)
      reduced_entering(fewer, moves, others, last, level, last)
    }
  }
}

proof fn reduced_leaving(fewer: [List<Int>], moves: [List<Int>], last: Int, from: Int, count: Int) {
  require is_reduced(fewer, moves, last), 0 <= from < last, 0 <= count <= last
  claim leaving(fewer, from, count)
    == leaving(moves, from, count) * leaving(moves, last, last)
      + weight(moves, from, last) * leaving(moves, last, count)

  if count > 0 { reduced_leaving(fewer, moves, last, from, count - 1) }
}

proof fn reduced_entering(
  fewer: [List<Int>],
  moves: [List<Int>],
  stays: [Int],
  last: Int,
  to: Int,
  count: Int,
) {
  require is_reduced(fewer, moves, last), 0 <= to < last, 0 <= count <= last == stays.size
  claim entering(fewer, stays, to, count)
    == entering(moves, stays, to, count) * leaving(moves, last, last)
      + entering(moves, stays, last, count) * weight(moves, last, to)

  if count > 0 { reduced_entering(fewer, moves, stays, last, to, count - 1) }
}

proof fn extended_entering(
  stays: [Int],
  others: [Int],
  moves: [List<Int>],
  last: Int,
  to: Int,
  count: Int,
) {
  require is_extended(stays, others, moves, last), 0 <= count <= last
  claim entering(moves, stays, to, count)
    == entering(moves, others, to, count) * leaving(moves, last, last)

  if count > 0 { extended_entering(stays, others, moves, last, to, count - 1) }
}
