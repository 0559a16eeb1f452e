import ./fraction { complement }
import ./model
import ./switching { Clearance, Passes, Rule }

fn relaxing(passes: Passes, to: Size) -> Rule {
  Rule { clearance: Clearance { passes, to }, fallback: 0 }
}

// Dodge's CSP-1.
fn two_levels(passes: Passes, one_in: Size) -> Plan {
  Plan {
    ladder: [relaxing(passes, 1), Rule { clearance: none, fallback: 0 }],
    sampling: [Fraction(1, 1), Fraction(1, one_in)],
  }
}

// Dodge and Torrey's CSP-2: it takes a second defect soon after the first to end the spot checks.
fn with_probation(passes: Passes, probation: Passes, one_in: Size) -> Plan {
  Plan {
    ladder: [relaxing(passes, 2), relaxing(probation, 2), Rule { clearance: none, fallback: 1 }],
    sampling: [Fraction(1, 1), Fraction(1, one_in), Fraction(1, one_in)],
  }
}

fn at_rate(defective: Chance, overlook: Chance = Fraction(0, 1)) -> Conditions {
  Conditions {
    rates: [Rate { defective, weight: Fraction(1, 1) }],
    overlook,
    limit: Fraction(1, 100),
  }
}

fn is_near(fraction: Fraction, expected: F64) -> Bool {
  fraction.top.to_integer().divide_to_float(fraction.bottom.to_integer()) is some(found)
    and (found - expected).abs() < 1e-12
}

test "the workload agrees with the published formulas for CSP-1 and CSP-2" {
  i = each(1, 38, 500)
  n = each(1, 10, 200)
  per_thousand = each(1, 20, 300)
  p = F64(per_thousand) / 1000
  f = 1 / F64(n)
  cleared = (1 - p).pow(F64(i))
  conditions = at_rate(Fraction(per_thousand, 1000))
  expect is_near(assess(two_levels(i, n), conditions).workload, f / (f + (1 - f) * cleared))

  released = (1 - p).pow(25)
  screened = (1 - cleared) / (p * cleared)
  sampled = (2 - released) / (f * p * (1 - released))
  expected = (screened + f * sampled) / (screened + sampled)
  expect is_near(assess(with_probation(i, 25, n), conditions).workload, expected)
}

test "an overlooked defect is a pass for switching, and a defect for the customer" {
  blind = assess(two_levels(50, 10), at_rate(Fraction(1, 5), overlook: Fraction(1, 1)))
  expect blind.workload.exact_text() == "10%"
  expect blind.outcomes[0].tally.outgoing()?.exact_text() == "20%"

  half_blind = assess(two_levels(50, 10), at_rate(Fraction(2, 100), overlook: Fraction(1, 2)))
  perfect = assess(two_levels(50, 10), at_rate(Fraction(1, 100)))
  expect half_blind.workload.ratio() == perfect.workload.ratio()
  expect perfect.meets_listed_rates and not half_blind.meets_listed_rates
}

test "a rate in the middle of the list refuses a plan, even with no weight" {
  // At 3% this plan ships 1.3%. At 1% there are few defects, and at 20% nearly all is checked.
  low = Rate { defective: Fraction(1, 100), weight: Fraction(1, 2) }
  middle = Rate { defective: Fraction(3, 100), weight: Fraction(0, 1) }
  high = Rate { defective: Fraction(20, 100), weight: Fraction(1, 2) }
  conditions = at_rate(low.defective)
  expect assess(two_levels(80, 10), Conditions {
    ..conditions,
    rates: [low, high],
  }).meets_listed_rates

  expect not assess(two_levels(80, 10), Conditions {
    ..conditions,
    rates: [low, middle, high],
  }).meets_listed_rates
}

test "the workload is a weighted mean" {
  weight = Fraction(9, 10)
  rates: List<Rate> = [
    Rate { defective: Fraction(0, 1), weight },
    Rate { defective: Fraction(1, 1), weight: complement(weight) },
  ]
  conditions = Conditions { ..at_rate(Fraction(0, 1)), rates }
  expect assess(two_levels(5, 10), conditions).workload.exact_text() == "19%"
}

type Tenths = Int where 0 <= it <= 10

fn as_ratio(fraction: Fraction) -> model.Ratio {
  model.lowest_terms(fraction.top.to_integer(), fraction.bottom.to_integer())
}

test "every figure is exactly that of a piece-by-piece model" (
  drawn: model.DrawnLevels,
  rate: Tenths,
  overlook: Tenths,
) {
  levels = model.levels_of(drawn)
  rules = levels.map(level => Rule {
    clearance: level.relax.map(to => Clearance { passes: level.passes, to }),
    fallback: level.tighten,
  })

  plan = Plan { ladder: rules, sampling: drawn.map(level => Sampling(Fraction(level.check, 10))) }
  outcome = assess(plan, at_rate(Fraction(rate, 10), Fraction(overlook, 10))).outcomes[0]
  tally = outcome.tally
  expect model.long_run(levels, model.ratio(rate, 10), model.ratio(overlook, 10)) == model.LongRun {
    checked: as_ratio(tally.share(tally.checked)),
    removed: as_ratio(tally.share(tally.removed)),
    shipped: as_ratio(tally.share(tally.shipped)),
    escaped: as_ratio(tally.share(tally.escaped)),
    at_level: outcome.level_shares.map(as_ratio),
  }
}
