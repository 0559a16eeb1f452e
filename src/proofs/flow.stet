// The steps of the proof that a flow is unique.
part of flow

spec fn is_difference(gap: Flow, a: Int, ours: Flow, b: Int, theirs: Flow, size: Int) -> Bool {
  has_size(gap, size) and has_size(ours, size) and has_size(theirs, size) and every at in 0..size {
    gap.tightened[at] == a * ours.tightened[at] - b * theirs.tightened[at]
      and gap.relaxed[at] == a * ours.relaxed[at] - b * theirs.relaxed[at]
  }
}

proof fn difference_is_conserved(
  ladder: Ladder,
  gap: Flow,
  a: Int,
  ours: Flow,
  b: Int,
  theirs: Flow,
) {
  require is_difference(gap, a, ours, b, theirs, ladder.size),
    is_conserved(ladder, ours),
    is_conserved(ladder, theirs)
  claim is_conserved(ladder, gap)

  prove every level in 0..ladder.size {
    gap.tightened[level] + gap.relaxed[level] == entries(ladder, gap, level, ladder.size)
  } by {
    entries_subtract(ladder, gap, a, ours, b, theirs, level, ladder.size)
  }
}

proof fn entries_subtract(
  ladder: [Rule],
  gap: Flow,
  a: Int,
  ours: Flow,
  b: Int,
  theirs: Flow,
  level: Int,
  count: Int,
) {
  require is_difference(gap, a, ours, b, theirs, ladder.size), 0 <= count <= ladder.size
  claim entries(ladder, gap, level, count)
    == a * entries(ladder, ours, level, count) - b * entries(ladder, theirs, level, count)

  if count > 0 {
    entries_subtract(ladder, gap, a, ours, b, theirs, level, count - 1)
  }
}

proof fn power_is_lower(low: Int, high: Int, n: Int) {
  require 0 <= low < high, n >= 1
  claim 0 <= power(low, n) < power(high, n)

  if n > 1 { power_is_lower(low, high, n - 1) }
}

spec fn size_of(n: Int) -> Int {
  if n < 0 { -n } else { n }
}

spec fn has_one_sign(rule: Rule, tightened: Int, relaxed: Int) -> Bool {
  (relaxed <= 0 or tightened > 0)
    and (relaxed >= 0 or tightened < 0)
    and (rule.clearance is not none or relaxed == 0)
}

spec fn are_sizes(sizes: Flow, flow: Flow, size: Int) -> Bool {
  has_size(sizes, size) and has_size(flow, size) and every at in 0..size {
    sizes.tightened[at] == size_of(flow.tightened[at])
      and sizes.relaxed[at] == size_of(flow.relaxed[at])
  }
}

// A flow is still conserved with its signs dropped.
proof fn sizes_are_conserved(ladder: Ladder, flow: Flow, sizes: Flow) {
  require is_conserved(ladder, flow), are_sizes(sizes, flow, ladder.size)
  require every level, rule in ladder {
    has_one_sign(rule, flow.tightened[level], flow.relaxed[level])
  }

  claim is_conserved(ladder, sizes)

  n = ladder.size

  // Entries no longer cancel each other, so each level is entered at least as often as it's left.
  prove every level in 0..n { exits(sizes, level) <= entries(ladder, sizes, level, n) }

  // But every move that enters one level leaves another, so none can be entered more often.
  every_exit_enters(ladder, sizes, n)
  prove every level in 0..n { exits(sizes, level) == entries(ladder, sizes, level, n) } by {
    surplus_shows(ladder, sizes, level, n)
  }
}

spec fn exits(flow: Flow, level: Int) -> Int {
  (flow.tightened.get(level) else 0) + (flow.relaxed.get(level) else 0)
}

spec fn all_exits(flow: Flow, levels: Int) -> Int {
  if levels <= 0 { 0 } else { all_exits(flow, levels - 1) + exits(flow, levels - 1) }
}

// Returns how often the first `levels` levels are entered from the first `count`.
spec fn all_entries(ladder: [Rule], flow: Flow, levels: Int, count: Int) -> Int {
  if levels <= 0 {
    0
  } else {
    all_entries(ladder, flow, levels - 1, count) + entries(ladder, flow, levels - 1, count)
  }
}

proof fn every_exit_enters(ladder: Ladder, flow: Flow, count: Int) {
  require has_size(flow, ladder.size), 0 <= count <= ladder.size, flow.relaxed[ladder.size - 1] == 0
  claim all_entries(ladder, flow, ladder.size, count) == all_exits(flow, count)

  one_more_source(ladder, flow, ladder.size, count)
  if count > 0 { every_exit_enters(ladder, flow, count - 1) }
}

proof fn one_more_source(ladder: [Rule], flow: Flow, levels: Int, count: Int) {
  require has_size(flow, ladder.size), 0 <= count <= ladder.size, levels >= 0
  claim all_entries(ladder, flow, levels, count)
    == if count == 0 {
      0
    } else {
      all_entries(ladder, flow, levels, count - 1)
        + (if ladder[count - 1].fallback < levels { flow.tightened[count - 1] } else { 0 })
        + if ladder[count - 1].clearance is some(clearance) and clearance.to < levels {
          flow.relaxed[count - 1]
        } else {
          0
        }
    }

  if levels > 0 { one_more_source(ladder, flow, levels - 1, count) }
}

proof fn surplus_shows(ladder: [Rule], flow: Flow, level: Int, levels: Int) {
  require levels >= 0,
    level >= 0,
    every at in 0..levels { exits(flow, at) <= entries(ladder, flow, at, ladder.size) }
  claim all_entries(ladder, flow, levels, ladder.size) - all_exits(flow, levels)
    >= if level < levels {
      entries(ladder, flow, level, ladder.size) - exits(flow, level)
    } else {
      0
    }

  if levels > 0 { surplus_shows(ladder, flow, level, levels - 1) }
}

proof fn nothing_leaves(ladder: Ladder, flow: Flow, level: Int) {
  require is_conserved(ladder, flow), flow.tightened[0] == 0, 0 <= level < ladder.size
  require every at in 0..ladder.size {
    flow.tightened[at] >= 0
      and flow.relaxed[at] >= 0
      and (flow.tightened[at] > 0 or flow.relaxed[at] == 0)
  }

  claim flow.tightened[level] == 0
  decreases level

  if level > 0 {
    nothing_leaves(ladder, flow, ladder[level].fallback)

    // Whatever tightens from this level enters its fallback, which nothing enters.
    tightening_enters(ladder, flow, ladder[level].fallback, level, ladder.size)
  }
}

proof fn tightening_enters(ladder: [Rule], flow: Flow, level: Int, from: Int, count: Int) {
  require has_size(flow, ladder.size),
    0 <= from < ladder.size,
    ladder[from].fallback == level,
    0 <= count <= ladder.size
  require every at in 0..ladder.size { flow.tightened[at] >= 0 and flow.relaxed[at] >= 0 }
  claim entries(ladder, flow, level, count) >= if from < count { flow.tightened[from] } else { 0 }

  if count > 0 { tightening_enters(ladder, flow, level, from, count - 1) }
}
