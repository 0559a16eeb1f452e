// Bounds on a high power of a fraction, which have far fewer digits than the power itself.
part proofs/rounding

import big { power }
import ./fraction { Fraction, whole }

// Which side of the truth a bound is on.
pub type Side = low | high

pub fn Side.opposite(self) -> Side {
  if self == :low { :high } else { :low }
}

// Says whether `bound` is on this side of `top / bottom`, or equal to it.
pub spec fn is_bound(bound: Fraction, side: Side, top: Int, bottom: Int) -> Bool {
  match side {
    :low => bound.top.value() * bottom <= top * bound.bottom.value()
    :high => top * bound.bottom.value() <= bound.top.value() * bottom
  }
}

// A looser bound is still a bound, so this only affects speed.
const kept_bits = 120

// Drops the same number of low bits above and below the line.
pub fn shortened(share: Fraction, side: Side, places: Size?) -> Fraction {
  claim is_bound(result, side, share.top.value(), share.bottom.value())

  excess = match places {
    some(bits) => share.bottom.bit_length() - bits
    none => min(share.top.bit_length(), share.bottom.bit_length()) - kept_bits
  }

  if excess <= 0 { return share }

  top = share.top.shr(excess)
  bottom = share.bottom.shr(excess)
  proof dropping_bits(share.top.value(), share.bottom.value(), power(2, excess))
  match side {
    :low => Fraction { top, bottom: bottom.add(whole(1)) }
    :high => Fraction { top: top.add(whole(1)), bottom }
  }
}

// With `places`, the bound is good to about that many binary places, and is no longer than that.
// Without, it's close in proportion to the power, and so is long if the power is tiny.
pub fn power_bound(base: Fraction, exponent: Size, side: Side, places: Size? = none) -> Fraction {
  claim is_bound(
    result,
    side,
    power(base.top.value(), exponent),
    power(base.bottom.value(), exponent),
  )

  if exponent == 0 { return Fraction(1, 1) }

  root = power_bound(base, exponent / 2, side, places)
  square = root.times(root)
  proof square_is_bound(square, root, base, exponent, side)
  long = if exponent % 2 == 0 { square } else { square.times(base) }
  short = shortened(long, side, places)
  proof bound_of_bound(
    short,
    long,
    side,
    power(base.top.value(), exponent),
    power(base.bottom.value(), exponent),
  )
  short
}

proof fn bound_of_bound(outer: Fraction, inner: Fraction, side: Side, top: Int, bottom: Int) {
  require bottom > 0,
    is_bound(inner, side, top, bottom),
    is_bound(outer, side, inner.top.value(), inner.bottom.value())
  claim is_bound(outer, side, top, bottom)
}
