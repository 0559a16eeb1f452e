// Turns exact shares of production into whole pieces.
import big { Nat }
import ./fraction { Fraction }
import ./tally { Tally }

// How many pieces are made in a shift, or in any other period.
pub type Made = Nat where not it.is_zero()

pub data Counts { checked: Nat, removed: Nat, shipped: Nat, escaped: Nat }

// Returns how far a count is above the exact one, in units of 1 / `share.bottom` of a piece.
spec fn surplus(count: Nat, share: Fraction, made: Made) -> Int {
  count.value() * share.bottom.value() - share.top.value() * made.value()
}

spec fn is_half_up(count: Nat, share: Fraction, made: Made) -> Bool {
  -share.bottom.value() < 2 * surplus(count, share, made) <= share.bottom.value()
}

spec fn is_half_down(count: Nat, share: Fraction, made: Made) -> Bool {
  -share.bottom.value() <= 2 * surplus(count, share, made) < share.bottom.value()
}

spec fn is_rounded_up(count: Nat, share: Fraction, made: Made) -> Bool {
  0 <= surplus(count, share, made) < share.bottom.value()
}

spec fn share_of(part: Nat, tally: Tally) -> Fraction {
  Fraction { top: part, bottom: tally.produced }
}

pub fn counts_of(tally: Tally, made: Made) -> Counts {
  claim is_half_up(result.checked, share_of(tally.checked, tally), made)
  claim is_half_up(result.removed, share_of(tally.removed, tally), made)
  claim is_half_down(result.shipped, share_of(tally.shipped, tally), made)
  claim is_rounded_up(result.escaped, share_of(tally.escaped, tally), made)

  // Rounding neither loses a piece nor invents one, and removes none that it didn't check.
  claim result.shipped.value() + result.removed.value() == made.value()
  claim result.removed.value() <= result.checked.value() <= made.value()

  // If any defect can reach the customer, the count doesn't say that none does.
  claim result.escaped.is_zero() == tally.escaped.is_zero()

  removed = nearest_count(tally.share(tally.removed), made)
  checked = nearest_count(tally.share(tally.checked), made)
  proof rounding_keeps_order(removed, tally.removed, checked, tally.checked, tally, made)
  proof rounding_keeps_order(checked, tally.checked, made, tally.produced, tally, made)
  Counts {
    checked,
    removed,
    // The rest is the nearest count too. But if both end in a half, only one of them can go up, or
    // they'd add up to a piece more than was made.
    shipped: made.checked_sub(removed) else panic("no more is removed than is made"),
    escaped: rounded_count(tally.share(tally.escaped), made, :up),
  }
}

proof fn rounding_keeps_order(
  low_count: Nat,
  low: Nat,
  high_count: Nat,
  high: Nat,
  tally: Tally,
  made: Made,
) {
  require low.value() <= high.value()
  require is_half_up(low_count, share_of(low, tally), made)
  require is_half_up(high_count, share_of(high, tally), made)
  claim low_count.value() <= high_count.value()
}

pub fn nearest_count(share: Fraction, made: Made) -> Nat {
  claim is_half_up(result, share, made)

  rounded_count(share, made, :half_up)
}

fn rounded_count(share: Fraction, made: Made, rounding: Round) -> Nat {
  count = share.top.mul(made).to_integer().div_rounded(share.bottom.to_integer(), rounding)
    else panic("the bottom isn't 0")
  count.magnitude
}
