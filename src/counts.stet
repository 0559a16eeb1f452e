// Turns exact shares of production into whole pieces.
import big { Nat }
import ./fraction { Fraction }
import ./tally { Tally }

// How many pieces are made in a shift, or in any other period.
pub type Made = Nat where not it.is_zero()

pub data Counts { checked: Nat, removed: Nat, shipped: Nat, escaped: Nat }

pub fn counts_of(tally: Tally, made: Made) -> Counts {
  removed = nearest_count(tally.share(tally.removed), made)
  Counts {
    checked: nearest_count(tally.share(tally.checked), made),
    removed,
    // The rest is the nearest count too. But if both end in a half, only one of them can go up, or
    // they'd add up to a piece more than was made.
    shipped: made.checked_sub(removed) else panic("no more is removed than is made"),
    escaped: rounded_count(tally.share(tally.escaped), made, :up),
  }
}

pub fn nearest_count(share: Fraction, made: Made) -> Nat { rounded_count(share, made, :half_up) }

fn rounded_count(share: Fraction, made: Made, rounding: Round) -> Nat {
  count = share.top.mul(made).to_integer().div_rounded(share.bottom.to_integer(), rounding)
    else panic("the bottom isn't 0")
  count.magnitude
}
