fn covered(interval: Interval, listed: [Chance]) -> List<Text> {
  (lower, upper) = interval.halves(listed) else return [interval.first.ratio()]
  covered(lower, listed) + covered(upper, listed)
}

// A rate in quarters of a ppm, from one end of the scale.
type Quarters = Int where 0 <= it <= 60

test "halving reaches each covered rate once, in order, and no other" (
  ends: (Quarters, Quarters),
  listed: List<Quarters>,
) {
  start = each(0, 4_000_000 - 60)
  (first, last) = (min(ends.0, ends.1), max(ends.0, ends.1))
  var expected = List<Text>()
  for at in first..=last {
    if at == first or at == last or at % 4 == 0 or listed.has(at) {
      expected.push(Fraction(start + at, 4_000_000).ratio())
    }
  }

  interval = Interval {
    first: Fraction(start + first, 4_000_000),
    last: Fraction(start + last, 4_000_000),
  }

  expect covered(interval, listed.map(at => Chance(Fraction(start + at, 4_000_000).reduced())))
    == expected
}
