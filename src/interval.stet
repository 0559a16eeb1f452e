// A span of defect rates, and the rates that it covers: both ends, every whole number of ppm
// between them, and every listed rate between them.
import big { Nat }
import ./fraction { Chance, Fraction, whole }

pub data Interval { first: Chance, last: Chance } where first.is_at_most(last)

const million = 1_000_000

pub fn Interval.only(rate: Chance) -> Interval { Interval { first: rate, last: rate } }

pub fn Interval.has(self, rate: Chance) -> Bool {
  @first.is_at_most(rate) and rate.is_at_most(@last)
}

pub fn Interval.is_one_rate(self) -> Bool { @last.is_at_most(@first) }

// Divides the covered rates between two intervals, whose own ends are covered rates. Returns none
// if there's only one rate.
pub fn Interval.halves(self, listed: [Chance]) -> (Interval, Interval)? {
  if @is_one_rate() { return none }

  middle = @first.plus(@last).times(Fraction(1, 2))
  ppm = whole_ppm(middle)
  var below = @first, above = @last
  if below.is_at_most(from_ppm(ppm)) { below = from_ppm(ppm) }
  if from_ppm(ppm.add(whole(1))).is_at_most(above) { above = from_ppm(ppm.add(whole(1))) }
  for rate in listed {
    if rate.is_at_most(middle) {
      if below.is_at_most(rate) { below = rate }
    } else if rate.is_at_most(above) {
      above = rate
    }
  }

  (Interval { first: @first, last: below }, Interval { first: above, last: @last })
}

// Returns the share in ppm, rounded down.
pub fn whole_ppm(share: Fraction) -> Nat {
  share.top.mul(whole(million)).div_rem(share.bottom)?.quotient else panic("the bottom isn't 0")
}

pub fn from_ppm(ppm: Nat) -> Fraction { Fraction { top: ppm, bottom: whole(million) } }
