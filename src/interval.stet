// An interval of defect rates, and the rates that it covers: both ends, every whole number of ppm
// between them, and every listed rate between them. The one on the `cover` line is called the span.
part proofs/interval

import big { Nat }
import ./fraction { Chance, Fraction, in_order, is_no_more, is_same, whole }

pub data Interval { first: Chance, last: Chance } where first.is_at_most(last)

const million = 1_000_000

pub spec fn Interval.contains(self, rate: Fraction) -> Bool {
  is_no_more(@first, rate) and is_no_more(rate, @last)
}

pub spec fn Interval.covers(self, rate: Chance, listed: [Chance]) -> Bool {
  opaque
  @contains(rate) and (is_same(rate, @first) or is_same(rate, @last) or is_marked(rate, listed))
}

// Says whether the rate is covered by any interval that contains it.
pub spec fn is_marked(rate: Fraction, listed: [Chance]) -> Bool {
  is_whole_ppm(rate) or any other in listed { is_same(rate, other) }
}

pub spec fn is_whole_ppm(rate: Fraction) -> Bool {
  rate.top.value() * 1_000_000 % rate.bottom.value() == 0
}

pub fn Interval.only(rate: Chance) -> Interval { Interval { first: rate, last: rate } }

pub fn Interval.has(self, rate: Chance) -> Bool {
  @first.is_at_most(rate) and rate.is_at_most(@last)
}

pub fn Interval.is_one_rate(self) -> Bool { @last.is_at_most(@first) }

// Divides the covered rates between two intervals, whose own ends are covered rates. Returns none
// if there's only one rate.
pub fn Interval.halves(self, listed: [Chance]) -> (Interval, Interval)? {
  claim (result is none) == is_same(@first, @last)
  claim if result is some((lower, upper)) {
    lower.first == @first
      and upper.last == @last
      and not is_no_more(upper.first, lower.last)
      and every rate: Chance {
        @covers(rate, listed) == (lower.covers(rate, listed) or upper.covers(rate, listed))
      }
  }

  if @is_one_rate() { return none }

  middle = @first.plus(@last).times(Fraction(1, 2))
  proof middle_is_between(@first, middle, @last)
  lower = Interval { first: @first, last: highest_up_to(middle, @first, listed) }
  upper = Interval { first: lowest_above(middle, @last, listed), last: @last }
  prove every rate: Chance {
    @covers(rate, listed) == (lower.covers(rate, listed) or upper.covers(rate, listed))
  } by {
    halves_cover(self, lower, upper, middle, listed, rate)
  }

  proof in_order(upper.first, lower.last, middle)
  (lower, upper)
}

spec fn is_highest_up_to(
  found: Fraction,
  middle: Fraction,
  first: Chance,
  listed: [Chance],
) -> Bool {
  is_no_more(first, found)
    and is_no_more(found, middle)
    and (found == first or is_marked(found, listed))
    and every rate: Chance {
      if is_marked(rate, listed) and is_no_more(rate, middle) { is_no_more(rate, found) }
    }
}

// Returns the highest covered rate from `first` to `middle`.
fn highest_up_to(middle: Fraction, first: Chance, listed: [Chance]) -> Chance {
  proved require is_no_more(first, middle)
  claim is_highest_up_to(result, middle, first, listed)

  whole_rate = from_ppm(whole_ppm(middle))
  var found = if first.is_at_most(whole_rate) { copy whole_rate } else { copy first }
  for at, rate in listed {
    invariant is_no_more(first, found)
      and is_no_more(whole_rate, found)
      and is_no_more(found, middle)
    invariant found == first or is_marked(found, listed)
    invariant every done in 0..at {
      if is_no_more(listed[done], middle) { is_no_more(listed[done], found) }
    }

    if rate.is_at_most(middle) and found.is_at_most(rate) {
      prove every other: Fraction {
        if is_no_more(other, found) { is_no_more(other, rate) }
      } by {
        in_order(other, found, rate)
      }

      found = rate
    }
  }

  prove every rate: Chance {
    if is_marked(rate, listed) and is_no_more(rate, middle) { is_no_more(rate, found) }
  } by {
    if is_whole_ppm(rate) { no_ppm_between(rate, middle, whole_rate.top.value()) }

    prove every other in listed {
      if is_same(rate, other) { is_no_more(rate, found) }
    } by {
      in_order(other, rate, middle)
      in_order(rate, other, found)
    }
  }

  found
}

spec fn is_lowest_above(found: Fraction, middle: Fraction, last: Chance, listed: [Chance]) -> Bool {
  is_no_more(found, last)
    and not is_no_more(found, middle)
    and (found == last or is_marked(found, listed))
    and every rate: Chance {
      if is_marked(rate, listed) and not is_no_more(rate, middle) { is_no_more(found, rate) }
    }
}

// Returns the lowest covered rate that's above `middle`, up to `last`.
fn lowest_above(middle: Fraction, last: Chance, listed: [Chance]) -> Chance {
  proved require not is_no_more(last, middle)
  claim is_lowest_above(result, middle, last, listed)

  whole_rate = from_ppm(whole_ppm(middle).add(whole(1)))
  var found = if whole_rate.is_at_most(last) { copy whole_rate } else { copy last }
  for at, rate in listed {
    invariant is_no_more(found, last)
      and is_no_more(found, whole_rate)
      and not is_no_more(found, middle)
    invariant found == last or is_marked(found, listed)
    invariant every done in 0..at {
      if not is_no_more(listed[done], middle) { is_no_more(found, listed[done]) }
    }

    if not rate.is_at_most(middle) and rate.is_at_most(found) {
      prove every other: Fraction {
        if is_no_more(found, other) { is_no_more(rate, other) }
      } by {
        in_order(rate, found, other)
      }

      found = rate
    }
  }

  prove every rate: Chance {
    if is_marked(rate, listed) and not is_no_more(rate, middle) { is_no_more(found, rate) }
  } by {
    if is_whole_ppm(rate) {
      no_ppm_between(rate, middle, whole_rate.top.value() - 1)
      in_order(found, whole_rate, rate)
    }

    prove every other in listed {
      if is_same(rate, other) { is_no_more(found, rate) }
    } by {
      in_order(rate, other, middle)
      in_order(found, other, rate)
    }
  }

  found
}

pub spec fn is_ppm_below(ppm: Int, share: Fraction) -> Bool {
  ppm * share.bottom.value() <= share.top.value() * 1_000_000 < (ppm + 1) * share.bottom.value()
}

// Returns the share in ppm, rounded down.
pub fn whole_ppm(share: Fraction) -> Nat {
  claim is_ppm_below(result.value(), share)

  share.top.mul(whole(million)).div_rem(share.bottom)?.quotient else panic("the bottom isn't 0")
}

pub fn from_ppm(ppm: Nat) -> Fraction { Fraction { top: ppm, bottom: whole(million) } }
