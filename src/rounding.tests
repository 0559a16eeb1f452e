type Exponent = Int where 0 <= it <= 300

test "a power is between its bounds, which are short and agree to 30 digits" (
  top: u16,
  rest: u16,
  exponent: Exponent,
) {
  base = Fraction(top, Int(top) + rest + 1)
  exact = Fraction { top: base.top.pow(exponent), bottom: base.bottom.pow(exponent) }
  low = power_bound(base, exponent, :low, :relative(quick_bits))
  high = power_bound(base, exponent, :high, :relative(quick_bits))
  expect low.is_at_most(exact) and exact.is_at_most(high)
  expect low.top.bit_length() <= 128 and high.top.bit_length() <= 128

  large = whole(10).pow(30)
  expect high.is_at_most(low.times(Fraction { top: large.add(whole(1)), bottom: large }))
}

test "bounds of an absolute precision are no longer than that, however small the power" (
  top: u16,
  rest: u16,
  exponent: Exponent,
) {
  base = Fraction(top, Int(top) + rest + 1)
  exact = Fraction { top: base.top.pow(exponent), bottom: base.bottom.pow(exponent) }
  low = power_bound(base, exponent, :low, :absolute(64))
  high = power_bound(base, exponent, :high, :absolute(64))
  expect low.is_at_most(exact) and exact.is_at_most(high)
  expect low.bottom.bit_length() <= 65 and high.bottom.bit_length() <= 65
  expect high.is_at_most(low.plus(Fraction(1, 1 << 50)))
}
