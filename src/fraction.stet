// Exact fractions of any size, which are never negative.
part printing, proofs/fraction

import big { Nat }

// Arithmetic leaves a fraction unreduced, since a common divisor costs far more to find than to
// carry. So compare fractions with `is_at_most`, and not with `==`.
pub data Fraction { top: Nat, bottom: Nat } where not bottom.is_zero()

// A probability, or a share of a whole.
pub type Chance = Fraction where it.top.compare(it.bottom) <= 0

pub fn whole(n: Size) -> Nat {
  claim result.value() == n

  Nat.from_u64(u64(n))
}

// Says whether `part / all` is exactly `share`.
pub spec fn is_share(part: Int, all: Int, share: Fraction) -> Bool {
  part * share.bottom.value() == all * share.top.value()
}

pub fn Fraction.new(top: Size, bottom: Size) -> Fraction {
  require bottom > 0

  Fraction { top: whole(top), bottom: whole(bottom) }
}

// Returns the chance that it doesn't happen.
pub fn complement(chance: Chance) -> Chance {
  claim result.top.value() + chance.top.value() == chance.bottom.value()
  claim result.bottom == chance.bottom

  top = chance.bottom.checked_sub(chance.top) else panic("a chance is at most 1")
  Fraction { top, bottom: chance.bottom }
}

pub fn Fraction.is_zero(self) -> Bool { @top.is_zero() }

pub fn Fraction.is_at_most(self, other: Fraction) -> Bool {
  claim result == is_no_more(self, other)

  @top.mul(other.bottom).compare(other.top.mul(@bottom)) <= 0
}

pub spec fn is_no_more(a: Fraction, b: Fraction) -> Bool {
  a.top.value() * b.bottom.value() <= b.top.value() * a.bottom.value()
}

pub spec fn is_same(a: Fraction, b: Fraction) -> Bool { is_no_more(a, b) and is_no_more(b, a) }

pub fn Fraction.plus(self, other: Fraction) -> Fraction {
  Fraction {
    top: @top.mul(other.bottom).add(other.top.mul(@bottom)),
    bottom: @bottom.mul(other.bottom),
  }
}

// The sum of some fractions is `sum_top / sum_bottom`.
pub spec fn sum_top(parts: [Fraction]) -> Int {
  last = parts.last() else return 0
  others = parts[..parts.size - 1]
  sum_top(others) * last.bottom.value() + last.top.value() * sum_bottom(others)
}

pub spec fn sum_bottom(parts: [Fraction]) -> Int {
  claim result > 0

  last = parts.last() else return 1
  sum_bottom(parts[..parts.size - 1]) * last.bottom.value()
}

// Adds by halves. A sum is as long as all its parts together, so adding them one at a time would
// take time in proportion to the square of their number.
pub fn sum_of(parts: [Fraction]) -> Fraction {
  claim result.top.value() == sum_top(parts) and result.bottom.value() == sum_bottom(parts)

  if parts.size == 0 { return Fraction(0, 1) }
  if parts.size == 1 { return parts[0] }

  middle = parts.size / 2
  proof halves_add_up(parts, middle)
  sum_of(parts[..middle]).plus(sum_of(parts[middle..]))
}

pub fn Fraction.times(self, other: Fraction) -> Fraction {
  Fraction { top: @top.mul(other.top), bottom: @bottom.mul(other.bottom) }
}

pub fn Fraction.reduced(self) -> Fraction {
  claim is_share(@top.value(), @bottom.value(), result)

  common = @top.gcd(@bottom)
  Fraction { top: divide_exactly(@top, common), bottom: divide_exactly(@bottom, common) }
}

// Divides a number by one of its own divisors.
pub fn divide_exactly(multiple: Nat, divisor: Nat) -> Nat {
  claim result.value() * divisor.value() == multiple.value()

  division = multiple.div_rem(divisor) else panic("a divisor isn't 0")
  if not division.remainder.is_zero() { panic("a divisor leaves no remainder") }
  division.quotient
}

pub fn total(numbers: [Nat]) -> Nat {
  claim result.value() == numbers.sum(number => number.value())

  var sum = Nat.zero()
  for number in numbers { sum = sum.add(number) }
  sum
}
