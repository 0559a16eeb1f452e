import ./share_syntax { parse_chance }

type Bottom = Int where 1 <= it <= 2000

test "a percentage is rounded as asked" {
  expect Fraction(1, 3).percent(4, :half_even) == "33.3333%"
  expect Fraction(1, 3).percent(4, :up) == "33.3334%"
  expect Fraction(1, 8).percent(0, :half_even) == "12%"
  expect Fraction(1, 1_000_000_000).percent(4, :up) == "0.0001%"
  expect Fraction(0, 7).percent(2, :up) == "0.00%"
}

test "exact text is a percentage where it can be" {
  expect Fraction(1, 200).exact_text() == "0.5%"
  expect Fraction(1, 1).exact_text() == "100%"
  expect Fraction(2, 6).exact_text() == "1/3"
}

test "exact text reads back" (top: u8, bottom: Bottom) {
  fraction = Fraction(min(Int(top), bottom), bottom)
  expect parse_chance(fraction.exact_text()) == fraction.reduced()
}

test "arithmetic agrees with small integers" (a: u8, b: Bottom, c: u8, d: Bottom) {
  expect Fraction(a, b).plus(Fraction(c, d)).ratio() == Fraction(a * d + c * b, b * d).ratio()
  expect Fraction(a, b).times(Fraction(c, d)).ratio() == Fraction(Int(a) * c, b * d).ratio()
  expect Fraction(a, b).is_at_most(Fraction(c, d)) == (a * d <= c * b)
}
