type Exponent = Int where 0 <= it <= 300

test "a power is between its bounds, which are short and agree to 30 digits" (
  top: u16,
  rest: u16,
  exponent: Exponent,
) {
  base = Fraction(top, Int(top) + rest + 1)
  exact = Fraction { top: base.top.pow(exponent), bottom: base.bottom.pow(exponent) }
  (low, high) = (power_bound(base, exponent, :low), power_bound(base, exponent, :high))
  expect low.is_at_most(exact) and exact.is_at_most(high)
  expect low.top.bit_length() <= 128 and high.top.bit_length() <= 128

  large = whole(10).pow(30)
  expect high.is_at_most(low.times(Fraction { top: large.add(whole(1)), bottom: large }))
}

test "bounds to a number of places are no longer than that, however small the power" (
  top: u16,
  rest: u16,
  exponent: Exponent,
) {
  base = Fraction(top, Int(top) + rest + 1)
  exact = Fraction { top: base.top.pow(exponent), bottom: base.bottom.pow(exponent) }
  (low, high) = (power_bound(base, exponent, :low, 64), power_bound(base, exponent, :high, 64))
  expect low.is_at_most(exact) and exact.is_at_most(high)
  expect low.bottom.bit_length() <= 65 and high.bottom.bit_length() <= 65
  expect high.is_at_most(low.plus(Fraction(1, 1 << 50)))
}
