// Bounds on a high power of a fraction, which have far fewer digits than the power itself.
part proofs/rounding

import big { power }
import ./fraction { Fraction, whole }

// Which side of the truth a bound is on.
pub type Side = low | high

pub fn Side.opposite(self) -> Side {
  if self == :low { :high } else { :low }
}

// Says whether `bound` is on this side of `top / bottom`, or equal to it.
pub spec fn is_bound(bound: Fraction, side: Side, top: Int, bottom: Int) -> Bool {
  match side {
    :low => bound.top.value() * bottom <= top * bound.bottom.value()
    :high => top * bound.bottom.value() <= bound.top.value() * bottom
  }
}

// How close a bound has to be. A looser bound is still a bound, so this only affects speed.
pub type Precision =
  // Good to about this many bits after the point, and no longer than that.
  | absolute(Size)
  // Good to about this many bits of the figure itself, and so long if the figure is tiny.
  | relative(Size)

// Bounds of either kind start with this many bits, which settle nearly every question about a plan.
pub const quick_bits = 120

// Drops the same number of low bits above and below the line.
pub fn shortened(share: Fraction, side: Side, precision: Precision) -> Fraction {
  claim is_bound(result, side, share.top.value(), share.bottom.value())

  excess = match precision {
    :absolute(bits) => share.bottom.bit_length() - bits
    :relative(bits) => min(share.top.bit_length(), share.bottom.bit_length()) - bits
  }

  if excess <= 0 { return share }

  top = share.top.shr(excess)
  bottom = share.bottom.shr(excess)
  proof dropping_bits(share.top.value(), share.bottom.value(), power(2, excess))
  match side {
    :low => Fraction { top, bottom: bottom.add(whole(1)) }
    :high => Fraction { top: top.add(whole(1)), bottom }
  }
}

pub fn power_bound(base: Fraction, exponent: Size, side: Side, precision: Precision) -> Fraction {
  claim is_bound(
    result,
    side,
    power(base.top.value(), exponent),
    power(base.bottom.value(), exponent),
  )

  if exponent == 0 { return Fraction(1, 1) }

  root = power_bound(base, exponent / 2, side, precision)
  square = root.times(root)
  proof square_is_bound(square, root, base, exponent, side)
  long = if exponent % 2 == 0 { square } else { square.times(base) }
  short = shortened(long, side, precision)
  proof bound_of_bound(
    short,
    long,
    side,
    power(base.top.value(), exponent),
    power(base.bottom.value(), exponent),
  )
  short
}

proof fn bound_of_bound(outer: Fraction, inner: Fraction, side: Side, top: Int, bottom: Int) {
  require bottom > 0,
    is_bound(inner, side, top, bottom),
    is_bound(outer, side, inner.top.value(), inner.bottom.value())
  claim is_bound(outer, side, top, bottom)
}
