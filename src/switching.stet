// The rules for moving between inspection levels, and how the checks divide among the levels in the
// long run. Only checked pieces cause a move, so how often a level checks plays no part here.
part proofs/switching

import big { Nat }
import ./flow {
  Flow, Stays, entries, flow_of, has_size, is_conserved, is_solved, is_solved_by, moves_to,
  relax_odds, tighten_odds,
}
import ./fraction { Chance, complement, divide_exactly, total, whole }

// The exact figures grow longer with every pass.
pub const max_passes = 1_000_000

pub type Passes = Size where 1 <= it <= max_passes

// After this many passes in a row, inspection relaxes to the level at position `to`.
pub data Clearance { passes: Passes, to: Size }

// A defect that's found tightens inspection to the level at `fallback`. Every move starts a new
// count of passes, even one from the first level to itself.
pub data Rule { clearance: Clearance?, fallback: Size }

// One rule for each level, from the tightest to the most relaxed. Passes always lead to the last
// level and defects to the first, so the long run doesn't depend on where inspection starts.
pub type Ladder = List<Rule> where is_ladder(it)

fn is_ladder(rules: [Rule]) -> Bool {
  rules.size > 0 and every at, rule in rules {
    (rule.fallback < at or rule.fallback == 0) and match rule.clearance {
      some(clearance) => at < clearance.to < rules.size
      none => at == rules.size - 1
    }
  }
}

// The odds between the two ways that a stay at one level can end.
data Odds { relax: Nat, tighten: Nat }

// `moves[from][to]` is the weight of the move between two levels.
type Moves = List<List<Nat>>

// Returns a number for each level, in proportion to how many checks are made there in the long run.
// `found` is the chance that one check finds a defect.
pub fn checks_by_level(ladder: Ladder, found: Chance) -> List<Nat> {
  claim result.size == ladder.size
  claim is_solved(ladder, found, result)

  if found.is_zero() {
    return List.filled_by(ladder.size, at => whole(Int(at == ladder.size - 1)))
  }

  odds = ladder.map(rule => odds_of_leaving(rule, found))
  moves = moves_between_levels(ladder, odds)
  stays = balance(moves)
  if not is_balanced(moves, stays) { panic("each level is left as often as it's entered") }

  // Every check has the same chance of finding a defect, and each defect that's found ends a stay.
  // So a level's checks are in proportion to its stays that end by tightening.
  checks = List.filled_by(ladder.size, at => stays[at].mul(odds[at].tighten))
  spec solution = Stays { counts: stays.map(count => count.value()) }
  proof balance_conserves(ladder, found, odds, moves, stays)
  prove is_solved_by(ladder, found, checks, solution)
  checks
}

spec fn are_odds(odds: Odds, rule: Rule, found: Chance) -> Bool {
  odds.relax.value() == relax_odds(rule, found)
    and odds.tighten.value() == tighten_odds(rule, found)
}

fn odds_of_leaving(rule: Rule, found: Chance) -> Odds {
  claim are_odds(result, rule, found)

  clearance = rule.clearance else return Odds { relax: whole(0), tighten: whole(1) }
  passing = complement(found)
  relax = passing.top.pow(clearance.passes)
  runs = passing.bottom.pow(clearance.passes)
  Odds { relax, tighten: runs.checked_sub(relax) else panic("a power of a chance is at most 1") }
}

spec fn are_moves(moves: Moves, ladder: [Rule], odds: [Odds]) -> Bool {
  moves.size == ladder.size == odds.size and every from, row in moves {
    row.size == ladder.size and every to, weight in row {
      weight.value()
        == moves_to(to, ladder[from], odds[from].tighten.value(), odds[from].relax.value())
    }
  }
}

fn moves_between_levels(ladder: Ladder, odds: [Odds]) -> Moves {
  require odds.size == ladder.size
  claim are_moves(result, ladder, odds)

  var moves = List.filled(ladder.size, List.filled(ladder.size, Nat.zero()))
  for at, rule in ladder {
    moves[at][rule.fallback] = odds[at].tighten
    if rule.clearance is some(clearance) { moves[at][clearance.to] = odds[at].relax }
  }

  moves
}

// Finds a multiplier for each level's moves, such that as much enters each level as leaves it.
//
// This is state reduction (Grassmann, Taksar and Heyman): levels are taken out from the last one
// down, and the moves through each become direct moves. As in Bareiss's elimination, each round
// divides by the round before's pivot, which keeps the numbers whole and stops them from doubling
// in length.
fn balance(take moves: Moves) -> List<Nat> {
  var pivot = whole(1)
  for last in reverse 1..moves.size {
    leaving = total(moves[last][..last])
    for from in 0..last {
      for to in 0..last {
        if from == to { continue }

        through_last = moves[from][last].mul(moves[last][to])
        moves[from][to] = divide_exactly(moves[from][to].mul(leaving).add(through_last), pivot)
      }
    }

    pivot = leaving
  }

  var stays: List<Nat> = [pivot]
  for level in 1..moves.size {
    entering = total(List.filled_by(level, from => stays[from].mul(moves[from][level])))
    stays.push(divide_exactly(entering, total(moves[level][..level])))
  }

  stays
}

// A ladder's balance has one solution, up to scale, so an answer that passes this is the right one.
fn is_balanced(moves: Moves, stays: [Nat]) -> Bool {
  claim if result { has_balance(moves, stays) }

  stays.size == moves.size
    and stays.any(count => not count.is_zero())
    and every level in 0..moves.size {
      weight_entering(moves, stays, level) == stays[level].mul(total(moves[level]))
    }
}

fn weight_entering(moves: Moves, stays: [Nat], level: Size) -> Nat {
  claim result.value() == entering_from(moves, stays, level, moves.size)

  var sum = Nat.zero()
  for from, row in moves { sum = sum.add(stays[from].mul(row[level])) }

  sum
}

spec fn has_balance(moves: Moves, stays: [Nat]) -> Bool {
  stays.size == moves.size
    and (any count in stays { count.value() > 0 })
    and every level, row in moves {
      entering_from(moves, stays, level, moves.size)
        == stays[level].value() * row.sum(weight => weight.value())
    }
}

// Returns the weight that enters `level` from the first `count` levels.
spec fn entering_from(moves: Moves, stays: [Nat], level: Int, count: Int) -> Int {
  from = count - 1
  if not (0 <= from < moves.size and from < stays.size and 0 <= level < moves[from].size) {
    return 0
  }

  entering_from(moves, stays, level, from) + stays[from].value() * moves[from][level].value()
}
