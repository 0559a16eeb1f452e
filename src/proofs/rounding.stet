// The steps of the proof that a shortened power is a bound.
part of rounding

proof fn dropping_bits(top: Int, bottom: Int, unit: Int) {
  require top >= 0, bottom > 0, unit > 0
  claim top / unit * bottom <= top * (bottom / unit + 1)
  claim top * (bottom / unit) <= (top / unit + 1) * bottom
}

proof fn power_by_halves(base: Int, exponent: Int) {
  require base >= 0, exponent >= 0
  claim power(base, exponent / 2) >= 0
  claim power(base, exponent)
    == power(base, exponent / 2) * power(base, exponent / 2)
      * if exponent % 2 == 0 { 1 } else { base }
}

spec fn is_product_bound(a: Fraction, b: Fraction, side: Side, top: Int, bottom: Int) -> Bool {
  ours = a.top.value() * b.top.value() * bottom
  theirs = top * (a.bottom.value() * b.bottom.value())
  if side == :low { ours <= theirs } else { theirs <= ours }
}

proof fn bounds_multiply(
  side: Side,
  a: Fraction,
  a_top: Int,
  a_bottom: Int,
  b: Fraction,
  b_top: Int,
  b_bottom: Int,
) {
  require a_top >= 0, a_bottom > 0, is_bound(a, side, a_top, a_bottom)
  require b_top >= 0, b_bottom > 0, is_bound(b, side, b_top, b_bottom)
  claim is_product_bound(a, b, side, a_top * b_top, a_bottom * b_bottom)
}

proof fn square_is_bound(
  square: Fraction,
  root: Fraction,
  base: Fraction,
  exponent: Size,
  side: Side,
) {
  require is_bound(
    root,
    side,
    power(base.top.value(), exponent / 2),
    power(base.bottom.value(), exponent / 2),
  )
  require square.top.value() == root.top.value() * root.top.value(),
    square.bottom.value() == root.bottom.value() * root.bottom.value()
  claim if exponent % 2 == 0 {
    is_bound(square, side, power(base.top.value(), exponent), power(base.bottom.value(), exponent))
  } else {
    is_product_bound(
      square,
      base,
      side,
      power(base.top.value(), exponent),
      power(base.bottom.value(), exponent),
    )
  }

  top = power(base.top.value(), exponent / 2)
  bottom = power(base.bottom.value(), exponent / 2)
  power_by_halves(base.top.value(), exponent)
  power_by_halves(base.bottom.value(), exponent)
  bounds_multiply(side, root, top, bottom, root, top, bottom)
  bounds_multiply(
    side,
    square,
    top * top,
    bottom * bottom,
    base,
    base.top.value(),
    base.bottom.value(),
  )
}
