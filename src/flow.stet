// Describes, for proofs, how often inspection moves between the levels in the long run, and shows
// that there's just one answer, up to scale.
part proofs/balance, proofs/flow

import big { Nat, power }
import ./fraction { Chance }
import ./switching { Ladder, Rule }

// How many stays at each level end by tightening, and how many by relaxing.
pub spec data Flow { tightened: List<Int>, relaxed: List<Int> }

// A stay ends by relaxing if all its first `passes` checks pass, and otherwise by tightening. These
// are the odds between the two, where `found` is the chance that a check finds a defect.
pub spec fn relax_odds(rule: Rule, found: Chance) -> Int {
  clearance = rule.clearance else return 0
  power(found.bottom.value() - found.top.value(), clearance.passes)
}

pub spec fn tighten_odds(rule: Rule, found: Chance) -> Int {
  clearance = rule.clearance else return 1
  power(found.bottom.value(), clearance.passes) - relax_odds(rule, found)
}

// Returns how many of one level's moves lead to `level`.
pub spec fn moves_to(level: Int, rule: Rule, tightened: Int, relaxed: Int) -> Int {
  (if rule.fallback == level { tightened } else { 0 })
    + if rule.clearance is some(clearance) and clearance.to == level { relaxed } else { 0 }
}

// Returns how often `level` is entered from the first `count` levels.
pub spec fn entries(ladder: [Rule], flow: Flow, level: Int, count: Int) -> Int {
  if not (0 < count <= ladder.size and has_size(flow, ladder.size)) { return 0 }

  from = count - 1
  entries(ladder, flow, level, from)
    + moves_to(level, ladder[from], flow.tightened[from], flow.relaxed[from])
}

pub spec fn has_size(flow: Flow, size: Int) -> Bool {
  flow.tightened.size == size and flow.relaxed.size == size
}

// Says whether each level is entered as often as it's left.
pub spec fn is_conserved(ladder: [Rule], flow: Flow) -> Bool {
  has_size(flow, ladder.size) and every level in 0..ladder.size {
    flow.tightened[level] + flow.relaxed[level] == entries(ladder, flow, level, ladder.size)
  }
}

pub spec fn keeps_odds(ladder: [Rule], found: Chance, flow: Flow) -> Bool {
  has_size(flow, ladder.size) and every level, rule in ladder {
    flow.relaxed[level] * tighten_odds(rule, found)
      == flow.tightened[level] * relax_odds(rule, found)
  }
}

// Any two flows that are conserved and keep the odds are in proportion.
pub proof fn flow_is_unique(ladder: Ladder, found: Chance, ours: Flow, theirs: Flow) {
  require found.top.value() > 0
  require is_conserved(ladder, ours), keeps_odds(ladder, found, ours)
  require is_conserved(ladder, theirs), keeps_odds(ladder, found, theirs)
  claim every level in 0..ladder.size {
    ours.tightened[level] * theirs.tightened[0] == theirs.tightened[level] * ours.tightened[0]
  }

  // Scale them to agree at the first level. Their difference is then a flow that never leaves it.
  a = theirs.tightened[0]
  b = ours.tightened[0]
  gap = Flow {
    tightened: range_list(0, ladder.size)
      .map(at => a * ours.tightened[at] - b * theirs.tightened[at]),
    relaxed: range_list(0, ladder.size).map(at => a * ours.relaxed[at] - b * theirs.relaxed[at]),
  }

  difference_is_conserved(ladder, gap, a, ours, b, theirs)
  first_level_decides(ladder, found, gap)
}

pub proof fn odds_are_positive(rule: Rule, found: Chance) {
  require found.top.value() > 0
  claim relax_odds(rule, found) >= 0 and tighten_odds(rule, found) > 0

  if rule.clearance is some(clearance) {
    power_is_lower(found.bottom.value() - found.top.value(), found.bottom.value(), clearance.passes)
  }
}

// Defects lead from every level to the first. So if nothing leaves that one, nothing leaves any,
// even in a flow whose numbers may be negative.
pub proof fn first_level_decides(ladder: Ladder, found: Chance, flow: Flow) {
  require found.top.value() > 0, is_conserved(ladder, flow), keeps_odds(ladder, found, flow)
  require flow.tightened[0] == 0
  claim every level in 0..ladder.size { flow.tightened[level] == 0 }

  prove every level, rule in ladder {
    has_one_sign(rule, flow.tightened[level], flow.relaxed[level])
  } by {
    odds_are_positive(rule, found)
  }

  sizes = Flow {
    tightened: flow.tightened.map(n => size_of(n)),
    relaxed: flow.relaxed.map(n => size_of(n)),
  }

  sizes_are_conserved(ladder, flow, sizes)
  prove every level in 0..ladder.size { sizes.tightened[level] == 0 } by {
    nothing_leaves(ladder, sizes, level)
  }
}

// How many stays there are at each level, each counted in units of the sum of that level's odds.
pub spec data Stays { counts: List<Int> }

pub spec fn flow_of(ladder: [Rule], found: Chance, stays: [Int]) -> Flow {
  levels = range_list(0, min(ladder.size, stays.size))
  Flow {
    tightened: levels.map(at => stays[at] * tighten_odds(ladder[at], found)),
    relaxed: levels.map(at => stays[at] * relax_odds(ladder[at], found)),
  }
}

// Says whether the checks at each level are in proportion to the stays there that end by
// tightening, in a flow that's conserved. If nothing is ever found, they're all at the last level.
pub spec fn is_solved(ladder: [Rule], found: Chance, checks: [Nat]) -> Bool {
  opaque
  checks.size == ladder.size
    and if found.top.value() == 0 {
      every at, count in checks {
        count.value() == if at == ladder.size - 1 { 1 } else { 0 }
      }
    } else {
      any stays: Stays { is_solved_by(ladder, found, checks, stays) }
    }
}

// Says whether there are some stays, and they make a conserved flow.
pub spec fn are_conserved(stays: [Int], ladder: [Rule], found: Chance) -> Bool {
  stays.size == ladder.size
    and (every count in stays { count >= 0 })
    and (any count in stays { count > 0 })
    and is_conserved(ladder, flow_of(ladder, found, stays))
}

pub spec fn is_solved_by(ladder: [Rule], found: Chance, checks: [Nat], stays: Stays) -> Bool {
  checks.size == ladder.size
    and are_conserved(stays.counts, ladder, found)
    and every at, count in checks {
      count.value() == stays.counts[at] * tighten_odds(ladder[at], found)
    }
}

pub spec fn is_multiple(scaled: Flow, factor: Int, flow: Flow, size: Int) -> Bool {
  has_size(scaled, size) and has_size(flow, size) and every at in 0..size {
    scaled.tightened[at] == factor * flow.tightened[at]
      and scaled.relaxed[at] == factor * flow.relaxed[at]
  }
}

pub proof fn multiple_is_conserved(ladder: Ladder, scaled: Flow, factor: Int, flow: Flow) {
  require is_multiple(scaled, factor, flow, ladder.size), is_conserved(ladder, flow)
  claim is_conserved(ladder, scaled)

  difference_is_conserved(ladder, scaled, factor, flow, 0, flow)
}
