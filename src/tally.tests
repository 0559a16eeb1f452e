test "half is checked, a tenth is defective and a fifth of that is overlooked" {
  tally = Tally(Fraction(1, 2), Fraction(1, 10), Fraction(1, 5))
  expect tally.share(tally.checked).exact_text() == "50%"
  expect tally.share(tally.removed).exact_text() == "4%"
  expect tally.share(tally.shipped).exact_text() == "96%"
  expect tally.share(tally.escaped).exact_text() == "6%"
  expect tally.outgoing()?.exact_text() == "6.25%"
}

test "the limit may be reached, but not passed by any amount" {
  tally = Tally(Fraction(1, 2), Fraction(1, 10), Fraction(1, 5))
  expect tally.meets(Fraction(1, 16))
  expect not tally.meets(Fraction(999_999_999_999_999, 16_000_000_000_000_000))
}

test "no defect reaches the customer if nothing is shipped" {
  tally = Tally(Fraction(1, 1), Fraction(1, 1), Fraction(0, 1))
  expect tally.outgoing() is none
  expect tally.meets(Fraction(0, 1))
}
