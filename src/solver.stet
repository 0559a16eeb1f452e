// Chooses between bounds and the exact solution, for the share that's checked at one defect rate.
//
// An exact solution grows with every pass, and a bound doesn't. But one solution serves all the
// plans that share a ladder, and leaves nothing in doubt. So a caller tries bounds for as long as
// the solver prefers them, and asks for the exact share if they don't settle its question.
import big { Nat }
import ./bounds { checked_bound, is_beside }
import ./fraction { Chance }
import ./interval { Interval }
import ./long_run { checks_at_most, is_checked, solution_is_checked }
import ./plan { Plan, checks_at, share_checked }
import ./rounding { Side, quick_bits }
import ./switching { Ladder }
import ./tally { chance_of_finding }

pub type Solver {
  ladder: read Ladder,
  pub readonly rate: read Chance,
  pub readonly overlook: read Chance,
  checks: List<Nat>?,  // none until the ladder has been solved
}

// Says whether the solver is for this ladder and rate, and any solution that it holds is theirs.
pub spec fn Solver.serves(self, ladder: Ladder, rate: Chance, overlook: Chance) -> Bool {
  @ladder == ladder
    and @rate == rate
    and @overlook == overlook
    and if @checks is some(checks) {
      (checks_at(ladder, rate, overlook) returns _) and checks == checks_at(ladder, rate, overlook)
    }
}

// Returns a solver that prefers bounds wherever they're of any use.
pub fn Solver.bounding(ladder: Ladder, rate: Chance, overlook: Chance) -> Solver {
  claim result.serves(ladder, rate, overlook)

  // There's no useful bound if nothing is ever found, but then the exact solution is short.
  if chance_of_finding(rate, overlook).is_zero() { return Solver.solved(ladder, rate, overlook) }
  Solver { ladder, rate, overlook, checks: none }
}

// Returns a solver that prefers bounds only if they're quicker for this many plans.
pub fn Solver.quickest(ladder: Ladder, rate: Chance, overlook: Chance, plan_count: Size) -> Solver {
  claim result.serves(ladder, rate, overlook)

  // By measurement, this is about as long as a level's odds can be before bounds are quicker.
  most_bits = 8000 * min(plan_count, 8)
  bits_per_pass = rate.bottom.bit_length() + overlook.bottom.bit_length()
  passes = ladder.sum(rule => rule.clearance?.passes else 0)
  if passes * bits_per_pass > most_bits * (ladder.size - 1) {
    return Solver.bounding(ladder, rate, overlook)
  }

  Solver.solved(ladder, rate, overlook)
}

fn Solver.solved(ladder: Ladder, rate: Chance, overlook: Chance) -> Solver {
  Solver { ladder, rate, overlook, checks: checks_at(ladder, rate, overlook) }
}

pub fn Solver.prefers_bounds(self) -> Bool { @checks is none }

// Returns a bound on the share of production that the plan checks, which is good to about this many
// bits after the point. Once the ladder has been solved, it's the exact share.
pub fn Solver.bound(self, plan: Plan, side: Side, bits: Size = quick_bits) -> Chance {
  proved require @serves(plan.ladder, @rate, @overlook)
  claim if side == :high { checks_at_most(result, plan, @rate, @overlook) }
  claim every checked: Chance {
    if is_checked(checked, plan, @rate, @overlook) { is_beside(result, side, checked) }
  }

  checks =
    @checks else return checked_bound(plan, Interval.only(@rate), @overlook, side, :absolute(bits))
  checked = share_checked(checks, plan.sampling)
  proof solution_is_checked(
    checked,
    plan,
    @rate,
    @overlook,
    chance_of_finding(@rate, @overlook),
    checks,
  )
  checked
}

// Returns the share of production that the plan checks, and keeps the solution for the next plan.
pub fn Solver.exact(edit self, plan: Plan) -> Chance {
  proved require @serves(plan.ladder, @rate, @overlook)
  claim @serves(plan.ladder, old @rate, old @overlook)
  claim checks_at_most(result, plan, @rate, @overlook)

  if @checks is none { @checks = checks_at(@ladder, @rate, @overlook) }
  @bound(plan, :high)
}
