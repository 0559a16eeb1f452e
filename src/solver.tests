import ./fraction { Fraction }
import ./study

fn two_levels(passes: Int) -> Plan {
  levels = "level full check all passes {passes}\nlevel spot check 1/10"
  study.parse("overlook 0%\nlimit 1%\nrates 1%\n{levels}").plan
}

test "bounds are preferred for a long ladder, unless enough plans share it or nothing is found" {
  (short, long) = (two_levels(100), two_levels(3000))
  (rate, zero) = (Chance(Fraction(1, 100)), Chance(Fraction(0, 1)))
  expect not Solver.quickest(short.ladder, rate, zero, plan_count: 1).prefers_bounds()
  expect Solver.quickest(long.ladder, rate, zero, plan_count: 1).prefers_bounds()
  expect not Solver.quickest(long.ladder, rate, zero, plan_count: 8).prefers_bounds()
  expect not Solver.quickest(long.ladder, zero, zero, plan_count: 1).prefers_bounds()
}

test "the exact share is between the bounds, and then takes their place" {
  plan = two_levels(3000)
  (rate, overlook) = (Chance(Fraction(1, 1000)), Chance(Fraction(1, 20)))
  var solver = Solver.bounding(plan.ladder, rate, overlook)
  (low, high) = (solver.bound(plan, :low), solver.bound(plan, :high))
  exact = solver.exact(plan)
  expect not exact.is_at_most(low) and not high.is_at_most(exact)
  expect not solver.prefers_bounds() and solver.bound(plan, :low) == exact
}
