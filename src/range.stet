// The plans that a search tries.
import ./plan { Plan, Sampling }
import ./switching { Clearance, Ladder, Passes }

// Every pairing of one of these ladders with one of these samplings is a plan.
pub type Range { pub readonly ladders: List<Ladder>, pub readonly samplings: List<List<Sampling>> }
  claim every ladder in @ladders {
    every sampling in @samplings { sampling.size == ladder.size }
  }

pub fn Range.new(plan: Plan) -> Range {
  Range { ladders: [plan.ladder], samplings: [plan.sampling] }
}

pub spec fn Range.has(self, plan: Plan) -> Bool {
  @ladders.has(plan.ladder) and @samplings.has(plan.sampling)
}

pub fn Range.plan(self, row: Size, column: Size) -> Plan {
  require row < @ladders.size, column < @samplings.size

  Plan { ladder: @ladders[row], sampling: @samplings[column] }
}

pub fn Range.size(self) -> Int { @ladders.size * @samplings.size }

// Multiplies the range by these choices. The levels that are listed all take the same one.
pub fn Range.vary_passes(edit self, levels: [Size], choices: [Passes]) {
  @ladders = @ladders.flat_map(ladder => choices.map(passes => with_passes(ladder, levels, passes)))
}

// Like `vary_passes`, for the share that the levels check.
pub fn Range.vary_check(edit self, levels: [Size], choices: [Sampling]) {
  @samplings =
    @samplings.flat_map(sampling => choices.map(check => with_check(sampling, levels, check)))
}

fn with_passes(ladder: Ladder, levels: [Size], passes: Passes) -> Ladder {
  var rules = ladder.map(rule => rule)
  for at in levels {
    clearance = rules[at].clearance else panic("the last level has no passes to vary")
    rules[at].clearance = Clearance { ..clearance, passes }
  }

  rules
}

fn with_check(sampling: [Sampling], levels: [Size], check: Sampling) -> List<Sampling> {
  List.filled_by(sampling.size, at => if levels.has(at) { check } else { sampling[at] })
}

pub fn Range.plans(self) -> List<Plan> {
  @ladders.flat_map(ladder => @samplings.map(sampling => Plan { ladder, sampling }))
}
