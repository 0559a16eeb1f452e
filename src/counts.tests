import ./fraction { whole }

// Lists the counts in the table's order: checked, removed, shipped and escaped.
fn counted(checked: Fraction, rate: Fraction, overlook: Fraction, made: Size) -> Text {
  counts = counts_of(Tally(checked, rate, overlook), whole(made))
  "{counts.checked} {counts.removed} {counts.shipped} {counts.escaped}"
}

test "a count goes to the nearest piece, and a half goes up" {
  expect [1004, 1005, 1006, 1015].map(made => nearest_count(Fraction(1, 10), whole(made)))
    == [100, 101, 101, 102].map(count => whole(count))
}

test "any part of an escaped defect counts as a whole one, but none stays none" {
  expect counted(Fraction(1, 10), Fraction(1, 1_000_000), Fraction(0, 1), 1000) == "100 0 1000 1"
  expect counted(Fraction(1, 10), Fraction(1, 100), Fraction(0, 1), 1000) == "100 1 999 9"
  expect counted(Fraction(1, 1), Fraction(1, 100), Fraction(0, 1), 1000) == "1000 10 990 0"
}

test "if removed and shipped both end in a half, only removed goes up" {
  expect counted(Fraction(1, 1), Fraction(1, 100), Fraction(1, 20), 1000) == "1000 10 990 1"
  expect counted(Fraction(1, 1), Fraction(1, 2), Fraction(0, 1), 1) == "1 1 0 0"
}

test "escaped may be one more than shipped if hardly a piece is good" {
  expect counted(Fraction(1, 1), Fraction(1, 1), Fraction(1, 10), 12) == "12 11 1 2"
}

test "removed and shipped add up to the pieces made" {
  (checked, rate, overlook) =
    (Fraction(each(1..=4), 4), Fraction(each(0..=4), 4), Fraction(each(0..=2), 2))
  tally = Tally(checked, rate, overlook)
  for made in 1..=64 {
    counts = counts_of(tally, whole(made))
    expect counts.removed.add(counts.shipped) == whole(made)
  }
}
