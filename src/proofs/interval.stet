// Shows that halving an interval neither loses a covered rate nor adds one.
part of interval

proof fn middle_is_between(first: Fraction, middle: Fraction, last: Fraction) {
  require middle.top.value()
    == first.top.value() * last.bottom.value() + last.top.value() * first.bottom.value()
  require middle.bottom.value() == first.bottom.value() * last.bottom.value() * 2,
    not is_no_more(last, first)
  claim is_no_more(first, middle) and not is_no_more(last, middle)
}

proof fn no_ppm_between(rate: Fraction, middle: Fraction, ppm: Int) {
  require is_whole_ppm(rate), is_ppm_below(ppm, middle)
  claim if is_no_more(rate, middle) {
    rate.top.value() * 1_000_000 <= ppm * rate.bottom.value()
  } else {
    rate.top.value() * 1_000_000 >= (ppm + 1) * rate.bottom.value()
  }

  own = rate.top.value() * 1_000_000 / rate.bottom.value()
  prove is_no_more(rate, middle) == (own * middle.bottom.value() <= middle.top.value() * 1_000_000)
}

proof fn same_is_marked(rate: Fraction, other: Fraction, listed: [Chance]) {
  claim if is_same(rate, other) and is_marked(other, listed) { is_marked(rate, listed) }

  if is_same(rate, other) {
    if is_whole_ppm(other) {
      ppm = other.top.value() * 1_000_000 / other.bottom.value()
      prove ppm * rate.bottom.value() == rate.top.value() * 1_000_000
    }
  }
}

proof fn halves_cover(
  all: Interval,
  lower: Interval,
  upper: Interval,
  middle: Fraction,
  listed: [Chance],
  rate: Chance,
) {
  require lower.first == all.first, is_highest_up_to(lower.last, middle, all.first, listed)
  require upper.last == all.last, is_lowest_above(upper.first, middle, all.last, listed)
  claim all.covers(rate, listed) == (lower.covers(rate, listed) or upper.covers(rate, listed))

  same_is_marked(rate, lower.last, listed)
  in_order(all.first, lower.last, middle)
  in_order(middle, upper.first, all.last)
  if is_no_more(rate, middle) {
    in_order(all.last, rate, middle)
    in_order(rate, all.first, lower.last)
  } else {
    in_order(rate, lower.last, middle)
    in_order(rate, all.first, middle)
  }
}
