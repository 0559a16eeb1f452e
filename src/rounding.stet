// Bounds on a high power of a fraction, which have far fewer digits than the power itself.
import ./fraction { Fraction, whole }

// Which side of the truth a bound is on.
pub type Side = low | high

pub fn Side.opposite(self) -> Side {
  if self == :low { :high } else { :low }
}

// A looser bound is still a bound, so this only affects speed.
const kept_bits = 120

// Drops the same number of low bits above and below the line. So however small a fraction is, its
// bounds are close in proportion to it.
pub fn shortened(share: Fraction, side: Side) -> Fraction {
  excess = min(share.top.bit_length(), share.bottom.bit_length()) - kept_bits
  if excess <= 0 { return share }

  top = share.top.shr(excess)
  bottom = share.bottom.shr(excess)
  match side {
    :low => Fraction { top, bottom: bottom.add(whole(1)) }
    :high => Fraction { top: top.add(whole(1)), bottom }
  }
}

pub fn power_bound(base: Fraction, exponent: Size, side: Side) -> Fraction {
  if exponent == 0 { return Fraction(1, 1) }

  root = power_bound(base, exponent / 2, side)
  square = root.times(root)
  shortened(if exponent % 2 == 0 { square } else { square.times(base) }, side)
}
