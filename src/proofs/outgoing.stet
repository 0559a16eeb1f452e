// The steps of the proofs that outgoing quality has one value, and which way that moves.
part of outgoing

proof fn more_is_missed(more: Chance, less: Chance, overlook: Chance) {
  require is_no_more(less, more)
  claim 0 <= missed(more, overlook) and 0 <= missed(less, overlook)
  claim missed(more, overlook) * (less.bottom.value() * overlook.bottom.value())
    <= missed(less, overlook) * (more.bottom.value() * overlook.bottom.value())

  mul_monotonic(
    less.top.value() * more.bottom.value(),
    more.top.value() * less.bottom.value(),
    (overlook.bottom.value() - overlook.top.value()) * overlook.bottom.value(),
  )
}

spec fn has_odds(share: Fraction, escaped: Int, good: Int) -> Bool {
  if escaped == 0 { share.top.value() == 0 } else { is_share(escaped, escaped + good, share) }
}

// The odds that a shipped piece is defective are the odds that any is, times the share that's
// missed.
proof fn odds_rise(
  low: Fraction,
  low_bad: Int,
  low_good: Int,
  low_missed: Int,
  low_all: Int,
  high: Fraction,
  high_bad: Int,
  high_good: Int,
  high_missed: Int,
  high_all: Int,
) {
  require low_bad >= 0, low_good >= 0, low_missed >= 0, low_all > 0
  require high_bad >= 0, high_good >= 0, high_bad + high_good > 0, high_missed >= 0, high_all > 0
  require low_bad * high_good <= high_bad * low_good, low_missed * high_all <= high_missed * low_all
  require has_odds(low, low_bad * low_missed, low_good * low_all)
  require has_odds(high, high_bad * high_missed, high_good * high_all)
  claim is_no_more(low, high)

  if low_bad * low_missed != 0 {
    shares_in_order(
      low,
      low_bad * low_missed,
      low_good * low_all,
      high,
      high_bad * high_missed,
      high_good * high_all,
    )
  }
}

proof fn shares_in_order(low: Fraction, a: Int, b: Int, high: Fraction, c: Int, d: Int) {
  require a > 0, b >= 0, c > 0, d >= 0, a * d <= c * b
  require is_share(a, a + b, low), is_share(c, c + d, high)
  claim is_no_more(low, high)

  at_most_is_transitive(low.top.value(), low.bottom.value(), a, a + b, c, c + d)
}

proof fn outgoing_is_unique(
  share: Fraction,
  checked: Chance,
  plan: Plan,
  rate: Chance,
  overlook: Chance,
) {
  require is_only_checked(checked, plan, rate, overlook), is_left_by(share, checked, rate, overlook)
  claim is_only_outgoing(share, plan, rate, overlook)

  prove every same: Chance, other: Fraction, its_checked: Chance {
    if is_same(same, rate)
        and is_checked(its_checked, plan, same, overlook)
        and is_left_by(other, its_checked, same, overlook) {
      is_same(other, share)
    }
  } by {
    outgoing_rises(share, checked, rate, other, its_checked, same, overlook)
    outgoing_rises(other, its_checked, same, share, checked, rate, overlook)
  }

  prove every same: Chance, other: Fraction, most: Chance {
    if is_same(same, rate)
        and checks_at_most(most, plan, same, overlook)
        and is_left_by(other, most, same, overlook) {
      is_no_more(other, share)
    }
  }
}

proof fn left_is_plausible(share: Fraction, checked: Chance, rate: Chance, overlook: Chance) {
  require is_left_by(share, checked, rate, overlook)
  claim is_plausible(share, rate, overlook)

  all = checked.bottom.value() * overlook.bottom.value()
  escaped = rate.top.value() * missed(checked, overlook)
  shipped = escaped + (rate.bottom.value() - rate.top.value()) * all
  prove checked.bottom.value() * overlook.top.value() <= missed(checked, overlook) <= all
  mul_monotonic(
    checked.bottom.value() * overlook.top.value(),
    missed(checked, overlook),
    rate.top.value(),
  )
  if escaped != 0 {
    at_most_is_transitive(
      share.top.value(),
      share.bottom.value(),
      escaped,
      shipped,
      rate.top.value(),
      rate.bottom.value(),
    )
    at_most_is_transitive(
      rate.top.value() * overlook.top.value(),
      rate.bottom.value() * overlook.bottom.value(),
      escaped,
      shipped,
      share.top.value(),
      share.bottom.value(),
    )
  } else {
    prove rate.top.value() * overlook.top.value() == 0
  }
}
