// A plan's outgoing quality at any defect rate, whether or not it's listed.
part proofs/outgoing

import big { Nat }
import ./fraction { Chance, Fraction, at_most_is_transitive, is_no_more, is_same, is_share }
import ./long_run { checks_at_most, is_checked, is_only_checked, solution_is_checked }
import ./plan { Plan, checks_at, share_checked }
import ./tally { Tally, chance_of_finding }

// Says whether `share` of the shipped pieces are defective in the long run. It's 0 if none ship.
pub spec fn is_outgoing(share: Fraction, plan: Plan, rate: Chance, overlook: Chance) -> Bool {
  opaque
  any checked: Chance {
    is_checked(checked, plan, rate, overlook) and is_left_by(share, checked, rate, overlook)
  }
}

// The same, for `share` or more. A bound can show this without the exact figure.
pub spec fn ships_at_least(share: Fraction, plan: Plan, rate: Chance, overlook: Chance) -> Bool {
  opaque
  is_outgoing(share, plan, rate, overlook) or any most: Chance {
    checks_at_most(most, plan, rate, overlook) and is_left_by(share, most, rate, overlook)
  }
}

// Says whether checking this much leaves `share` of the shipped pieces defective.
pub spec fn is_left_by(share: Fraction, checked: Chance, rate: Chance, overlook: Chance) -> Bool {
  escaped = rate.top.value() * missed(checked, overlook)
  good = (rate.bottom.value() - rate.top.value()) * checked.bottom.value() * overlook.bottom.value()
  if escaped == 0 { share.top.value() == 0 } else { is_share(escaped, escaped + good, share) }
}

// Returns how many of `checked.bottom * overlook.bottom` defects are unchecked or overlooked.
spec fn missed(checked: Chance, overlook: Chance) -> Int {
  (checked.bottom.value() - checked.top.value()) * overlook.bottom.value()
    + checked.top.value() * overlook.top.value()
}

pub fn outgoing_after(checked: Chance, rate: Chance, overlook: Chance) -> Fraction {
  claim is_left_by(result, checked, rate, overlook)

  tally = Tally(checked, rate, overlook)
  prove tally.escaped.value() == rate.top.value() * missed(checked, overlook)
  tally.outgoing() else Fraction(0, 1)
}

// Says whether this is the plan's one outgoing figure at the rate, however that's written.
pub spec fn is_only_outgoing(share: Fraction, plan: Plan, rate: Chance, overlook: Chance) -> Bool {
  is_outgoing(share, plan, rate, overlook) and every same: Chance, other: Fraction {
    (if is_same(same, rate) and is_outgoing(other, plan, same, overlook) { is_same(other, share) })
      and if is_same(same, rate) and ships_at_least(other, plan, same, overlook) {
        is_no_more(other, share)
      }
  }
}

// `checks` is from `checks_at`, which plans with the same ladder can share.
pub fn outgoing_at(plan: Plan, checks: [Nat], rate: Chance, overlook: Chance) -> Fraction {
  proved require checks == checks_at(plan.ladder, rate, overlook)
  claim is_only_outgoing(result, plan, rate, overlook)

  checked = share_checked(checks, plan.sampling)
  proof solution_is_checked(
    checked,
    plan,
    rate,
    overlook,
    chance_of_finding(rate, overlook),
    checks,
  )
  share = outgoing_after(checked, rate, overlook)
  proof outgoing_is_unique(share, checked, plan, rate, overlook)
  share
}

// Whatever the plan, the customer gets at least the overlooked share of the defects, and never a
// higher share of defects than was made.
pub proof fn outgoing_is_plausible(share: Fraction, plan: Plan, rate: Chance, overlook: Chance) {
  require is_outgoing(share, plan, rate, overlook)
  claim is_plausible(share, rate, overlook)

  prove every checked: Chance {
    if is_left_by(share, checked, rate, overlook) { is_plausible(share, rate, overlook) }
  } by {
    left_is_plausible(share, checked, rate, overlook)
  }
}

pub spec fn is_plausible(share: Fraction, rate: Chance, overlook: Chance) -> Bool {
  is_no_more(share, rate)
    and rate.top.value() * overlook.top.value() * share.bottom.value()
      <= share.top.value() * (rate.bottom.value() * overlook.bottom.value())
}

// Outgoing quality is no better with more defects, or with less checking.
pub proof fn outgoing_rises(
  low: Fraction,
  more_checked: Chance,
  low_rate: Chance,
  high: Fraction,
  less_checked: Chance,
  high_rate: Chance,
  overlook: Chance,
) {
  require is_left_by(low, more_checked, low_rate, overlook), is_no_more(low_rate, high_rate)
  require is_left_by(high, less_checked, high_rate, overlook),
    is_no_more(less_checked, more_checked)
  claim is_no_more(low, high)

  low_all = more_checked.bottom.value() * overlook.bottom.value()
  high_all = less_checked.bottom.value() * overlook.bottom.value()
  more_is_missed(more_checked, less_checked, overlook)
  odds_rise(
    low,
    low_rate.top.value(),
    low_rate.bottom.value() - low_rate.top.value(),
    missed(more_checked, overlook),
    low_all,
    high,
    high_rate.top.value(),
    high_rate.bottom.value() - high_rate.top.value(),
    missed(less_checked, overlook),
    high_all,
  )
}
