// The rules for moving between inspection levels, and how the checks divide among the levels in the
// long run. Only checked pieces cause a move, so how often a level checks plays no part here.
import big { Nat }
import ./fraction { Chance, complement, divide_exactly, total, whole }

pub type Passes = Size where it >= 1

// After this many passes in a row, inspection relaxes to the level at position `to`.
pub data Clearance { passes: Passes, to: Size }

// A defect that's found tightens inspection to the level at `fallback`. Every move starts a new
// count of passes, even one from the first level to itself.
pub data Rule { clearance: Clearance?, fallback: Size }

// One rule for each level, from the tightest to the most relaxed. Passes always lead to the last
// level and defects to the first, so the long run doesn't depend on where inspection starts.
pub type Ladder = List<Rule> where is_ladder(it)

fn is_ladder(rules: [Rule]) -> Bool {
  rules.size > 0 and every at, rule in rules {
    (rule.fallback < at or rule.fallback == 0) and match rule.clearance {
      some(clearance) => at < clearance.to < rules.size
      none => at == rules.size - 1
    }
  }
}

// The odds between the two ways that a stay at one level can end.
data Odds { relax: Nat, tighten: Nat }

// `moves[from][to]` is the weight of the move between two levels.
type Moves = List<List<Nat>>

// Returns a number for each level, in proportion to how many checks are made there in the long run.
// `found` is the chance that one check finds a defect.
pub fn checks_by_level(ladder: Ladder, found: Chance) -> List<Nat> {
  claim result.size == ladder.size

  if found.is_zero() {
    return List.filled_by(ladder.size, at => whole(Int(at == ladder.size - 1)))
  }

  passing = complement(found)
  odds = ladder.map(rule => odds_of_leaving(rule, passing))
  moves = moves_between_levels(ladder, odds)
  stays = balance(moves)
  if not is_balanced(moves, stays) { panic("each level is left as often as it's entered") }

  // Every check has the same chance of finding a defect, and each defect that's found ends a stay.
  // So a level's checks are in proportion to its stays that end by tightening.
  List.filled_by(ladder.size, at => stays[at].mul(odds[at].tighten))
}

fn odds_of_leaving(rule: Rule, passing: Chance) -> Odds {
  clearance = rule.clearance else return Odds { relax: whole(0), tighten: whole(1) }
  relax = passing.top.pow(clearance.passes)
  runs = passing.bottom.pow(clearance.passes)
  Odds { relax, tighten: runs.checked_sub(relax) else panic("a power of a chance is at most 1") }
}

fn moves_between_levels(ladder: Ladder, odds: [Odds]) -> Moves {
  var moves = List.filled(ladder.size, List.filled(ladder.size, Nat.zero()))
  for at, rule in ladder {
    moves[at][rule.fallback] = odds[at].tighten
    if rule.clearance is some(clearance) { moves[at][clearance.to] = odds[at].relax }
  }

  moves
}

// Finds a multiplier for each level's moves, such that as much enters each level as leaves it.
//
// This is state reduction (Grassmann, Taksar and Heyman): levels are taken out from the last one
// down, and the moves through each become direct moves. As in Bareiss's elimination, each round
// divides by the round before's pivot, which keeps the numbers whole and stops them from doubling
// in length.
fn balance(take moves: Moves) -> List<Nat> {
  var pivot = whole(1)
  for last in reverse 1..moves.size {
    leaving = total(moves[last][..last])
    for from in 0..last {
      for to in 0..last {
        if from == to { continue }

        through_last = moves[from][last].mul(moves[last][to])
        moves[from][to] = divide_exactly(moves[from][to].mul(leaving).add(through_last), pivot)
      }
    }

    pivot = leaving
  }

  var stays: List<Nat> = [pivot]
  for level in 1..moves.size {
    entering = total(List.filled_by(level, from => stays[from].mul(moves[from][level])))
    stays.push(divide_exactly(entering, total(moves[level][..level])))
  }

  stays
}

// A ladder's balance has one solution, up to scale, so an answer that passes this is the right one.
fn is_balanced(moves: Moves, stays: [Nat]) -> Bool {
  stays.any(count => not count.is_zero()) and every level in 0..moves.size {
    total(List.filled_by(moves.size, from => stays[from].mul(moves[from][level])))
      == stays[level].mul(total(moves[level]))
  }
}
