// The plans that a search tries.
import ./combinations {
  Variation, are_separate, choice_counts, combinations, is_combination, product,
}
import ./plan { Plan, Sampling, slackens }
import ./switching { Clearance, Ladder, Passes, Rule }

pub const max_plans = 10_000_000

// Every pairing of one of these ladders with one of these samplings is a plan.
pub type Range {
  pub readonly ladders: List<Ladder>,
  pub readonly samplings: List<List<Sampling>>,
  pub readonly left_out: Int,  // how many more plans were asked for, which slacken
}
  claim every ladder in @ladders {
    every sampling in @samplings {
      sampling.size == ladder.size and not slackens(Plan { ladder, sampling })
    }
  }
  claim @asked_for() <= max_plans

// What the `vary` lines ask for.
pub data Variations { passes: List<Variation<Passes>>, checks: List<Variation<Sampling>> }

// Says whether the plan has the described plan's moves, and a combination of the values to try.
pub spec fn is_variant(plan: Plan, described: Plan, variations: Variations) -> Bool {
  has_same_moves(plan.ladder, described.ladder)
    and is_combination(passes_of(plan.ladder), passes_of(described.ladder), variations.passes)
    and is_combination(plan.sampling, described.sampling, variations.checks)
}

pub spec fn plan_count(variations: Variations) -> Int {
  product(choice_counts(variations.passes)) * product(choice_counts(variations.checks))
}

spec fn has_same_moves(ladder: [Rule], other: [Rule]) -> Bool {
  ladder.size == other.size and every at, rule in ladder {
    rule.fallback == other[at].fallback and rule.clearance?.to == other[at].clearance?.to
  }
}

pub fn Range.new(described: Plan, variations: Variations) -> Range {
  proved require are_separate(variations.passes, described.ladder.size - 1)
  proved require are_separate(variations.checks, described.ladder.size)
  proved require plan_count(variations) <= max_plans
  claim result.asked_for() == plan_count(variations)
  claim every plan: Plan {
    result.has(plan) == (is_variant(plan, described, variations) and not slackens(plan))
  }

  pass_counts = combinations(passes_of(described.ladder), variations.passes)
  ladders = pass_counts.map(passes => with_passes(described.ladder, passes))
  prove every at, ladder in ladders {
    has_same_moves(ladder, described.ladder) and passes_of(ladder) == pass_counts[at]
  }

  var samplings = combinations(described.sampling, variations.checks)
  sampling_count = samplings.size
  samplings.retain(sampling => always_tightens(described.ladder, sampling))

  Range { left_out: ladders.size * (sampling_count - samplings.size), ladders, samplings }
}

// The counts of passes play no part, so one answer serves for all of a range's ladders.
fn always_tightens(ladder: Ladder, sampling: [Sampling]) -> Bool {
  require sampling.size == ladder.size
  claim every plan: Plan {
    if has_same_moves(plan.ladder, ladder) and plan.sampling == sampling {
      result != slackens(plan)
    }
  }

  every at, rule in ladder { sampling[at].is_at_most(sampling[rule.fallback]) }
}

// Returns the count of passes at every level but the last, which has none.
fn passes_of(ladder: Ladder) -> List<Passes> {
  claim result.size == ladder.size - 1
  claim every at, passes in result { ladder[at].clearance?.passes == passes }

  List.filled_by(
    ladder.size - 1,
    at => ladder[at].clearance?.passes else panic("only the last level never relaxes"),
  )
}

fn with_passes(ladder: Ladder, passes: [Passes]) -> Ladder {
  require passes.size == ladder.size - 1
  claim has_same_moves(result, ladder)
  claim every at, count in passes { result[at].clearance?.passes == count }

  List.filled_by(ladder.size, at => Rule {
    ..ladder[at],
    clearance: ladder[at].clearance.map(clearance => Clearance { ..clearance, passes: passes[at] }),
  })
}

pub spec fn Range.has(self, plan: Plan) -> Bool {
  @ladders.has(plan.ladder) and @samplings.has(plan.sampling)
}

// Where a plan is in its range. The plans' order is that of their positions.
pub data Position { row: Size, column: Size }

pub Position is Ordered

pub spec fn Range.has_position(self, at: Position) -> Bool {
  at.row < @ladders.size and at.column < @samplings.size
}

pub fn Range.plan(self, at: Position) -> Plan {
  require at.row < @ladders.size, at.column < @samplings.size

  Plan { ladder: @ladders[at.row], sampling: @samplings[at.column] }
}

pub proof fn plans_have_positions(range: Range) {
  claim every plan: Plan {
    if range.has(plan) {
      any at: Position { range.has_position(at) and range.plan(at) == plan }
    }
  } by {
    if range.ladders.find(plan.ladder) is some(row)
        and range.samplings.find(plan.sampling) is some(column) {
      prove range.plan(Position { row, column }) == plan
    }
  }
}

// Returns how many plans the `vary` lines ask for: those that the range has, and those left out.
pub fn Range.asked_for(self) -> Int { @ladders.size * @samplings.size + @left_out }
