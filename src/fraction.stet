// Exact fractions of any size, which are never negative.
import big { Nat, power }

// Arithmetic leaves a fraction unreduced, since a common divisor costs far more to find than to
// carry. So compare fractions with `is_at_most`, and not with `==`.
pub data Fraction { top: Nat, bottom: Nat } where not bottom.is_zero()

// A probability, or a share of a whole.
pub type Chance = Fraction where it.top.compare(it.bottom) <= 0

pub fn whole(n: Size) -> Nat {
  claim result.value() == n

  Nat.from_u64(u64(n))
}

// Says whether `part / all` is exactly `share`.
pub spec fn is_share(part: Int, all: Int, share: Fraction) -> Bool {
  part * share.bottom.value() == all * share.top.value()
}

pub fn Fraction.new(top: Size, bottom: Size) -> Fraction {
  require bottom > 0

  Fraction { top: whole(top), bottom: whole(bottom) }
}

// Returns the chance that it doesn't happen.
pub fn complement(chance: Chance) -> Chance {
  claim result.top.value() + chance.top.value() == chance.bottom.value()
  claim result.bottom == chance.bottom

  top = chance.bottom.checked_sub(chance.top) else panic("a chance is at most 1")
  Fraction { top, bottom: chance.bottom }
}

pub fn Fraction.is_zero(self) -> Bool { @top.is_zero() }

pub fn Fraction.is_at_most(self, other: Fraction) -> Bool {
  claim result == is_no_more(self, other)

  @top.mul(other.bottom).compare(other.top.mul(@bottom)) <= 0
}

pub spec fn is_no_more(a: Fraction, b: Fraction) -> Bool {
  a.top.value() * b.bottom.value() <= b.top.value() * a.bottom.value()
}

pub spec fn is_same(a: Fraction, b: Fraction) -> Bool { is_no_more(a, b) and is_no_more(b, a) }

// If a/b <= c/d and c/d <= e/f, then a/b <= e/f.
pub proof fn at_most_is_transitive(a: Int, b: Int, c: Int, d: Int, e: Int, f: Int) {
  require b > 0, d > 0, f > 0, a * d <= c * b, c * f <= e * d
  claim a * f <= e * b
}

// The three are in order if each is with the next, and they're all the same if the ends are.
pub proof fn in_order(a: Fraction, b: Fraction, c: Fraction) {
  claim if is_no_more(a, b) and is_no_more(b, c) {
    is_no_more(a, c) and if is_no_more(c, a) { is_no_more(b, a) and is_no_more(c, b) }
  }
}

pub proof fn products_in_order(a: Int, b: Int, c: Int, d: Int) {
  require 0 <= a <= b, 0 <= c <= d
  claim a * c <= b * d
}

pub fn Fraction.plus(self, other: Fraction) -> Fraction {
  Fraction {
    top: @top.mul(other.bottom).add(other.top.mul(@bottom)),
    bottom: @bottom.mul(other.bottom),
  }
}

// The sum of some fractions is `sum_top / sum_bottom`.
pub spec fn sum_top(parts: [Fraction]) -> Int {
  last = parts.last() else return 0
  others = parts[..parts.size - 1]
  sum_top(others) * last.bottom.value() + last.top.value() * sum_bottom(others)
}

pub spec fn sum_bottom(parts: [Fraction]) -> Int {
  claim result > 0

  last = parts.last() else return 1
  sum_bottom(parts[..parts.size - 1]) * last.bottom.value()
}

// Adds by halves. A sum is as long as all its parts together, so adding them one at a time would
// take time in proportion to the square of their number.
pub fn sum_of(parts: [Fraction]) -> Fraction {
  claim result.top.value() == sum_top(parts) and result.bottom.value() == sum_bottom(parts)

  if parts.size == 0 { return Fraction(0, 1) }
  if parts.size == 1 { return parts[0] }

  middle = parts.size / 2
  proof halves_add_up(parts, middle)
  sum_of(parts[..middle]).plus(sum_of(parts[middle..]))
}

proof fn halves_add_up(parts: [Fraction], middle: Size) {
  require middle <= parts.size
  claim sum_bottom(parts) == sum_bottom(parts[..middle]) * sum_bottom(parts[middle..])
  claim sum_top(parts)
    == sum_top(parts[..middle]) * sum_bottom(parts[middle..])
      + sum_top(parts[middle..]) * sum_bottom(parts[..middle])

  if middle < parts.size { halves_add_up(parts[..parts.size - 1], middle) }
}

pub proof fn sums_in_order(lows: [Fraction], highs: [Fraction]) {
  require lows.size == highs.size, every at, low in lows { is_no_more(low, highs[at]) }
  claim sum_top(lows) * sum_bottom(highs) <= sum_top(highs) * sum_bottom(lows)

  last = lows.size - 1
  if last >= 0 {
    (low, high) = (lows[last], highs[last])
    sums_in_order(lows[..last], highs[..last])
    mul_monotonic(
      sum_top(lows[..last]) * sum_bottom(highs[..last]),
      sum_top(highs[..last]) * sum_bottom(lows[..last]),
      low.bottom.value() * high.bottom.value(),
    )
    mul_monotonic(
      low.top.value() * high.bottom.value(),
      high.top.value() * low.bottom.value(),
      sum_bottom(lows[..last]) * sum_bottom(highs[..last]),
    )
  }
}

pub fn Fraction.times(self, other: Fraction) -> Fraction {
  Fraction { top: @top.mul(other.top), bottom: @bottom.mul(other.bottom) }
}

pub spec fn is_product(product: Fraction, share: Fraction, factor: Fraction) -> Bool {
  is_share(
    factor.top.value() * share.top.value(),
    factor.bottom.value() * share.bottom.value(),
    product,
  )
}

pub proof fn scaling_keeps_order(
  low_product: Fraction,
  low: Fraction,
  high_product: Fraction,
  high: Fraction,
  factor: Fraction,
) {
  require is_product(low_product, low, factor),
    is_product(high_product, high, factor),
    is_no_more(low, high)
  claim is_no_more(low_product, high_product)

  (top, bottom) = (factor.top.value(), factor.bottom.value())
  at_most_is_transitive(
    low_product.top.value(),
    low_product.bottom.value(),
    top * low.top.value(),
    bottom * low.bottom.value(),
    top * high.top.value(),
    bottom * high.bottom.value(),
  )
  at_most_is_transitive(
    low_product.top.value(),
    low_product.bottom.value(),
    top * high.top.value(),
    bottom * high.bottom.value(),
    high_product.top.value(),
    high_product.bottom.value(),
  )
}

pub fn Fraction.reduced(self) -> Fraction {
  claim is_share(@top.value(), @bottom.value(), result)

  common = @top.gcd(@bottom)
  Fraction { top: divide_exactly(@top, common), bottom: divide_exactly(@bottom, common) }
}

// Divides a number by one of its own divisors.
pub fn divide_exactly(multiple: Nat, divisor: Nat) -> Nat {
  claim result.value() * divisor.value() == multiple.value()

  division = multiple.div_rem(divisor) else panic("a divisor isn't 0")
  if not division.remainder.is_zero() { panic("a divisor leaves no remainder") }
  division.quotient
}

pub fn total(numbers: [Nat]) -> Nat {
  claim result.value() == numbers.sum(number => number.value())

  var sum = Nat.zero()
  for number in numbers { sum = sum.add(number) }
  sum
}

// Writes it as a percentage with this many decimal places, as in "12.50%".
pub fn Fraction.percent(self, places: Size, rounding: Round) -> Text {
  scaled = @top.mul(whole(10).pow(places + 2)).to_integer()
  units = scaled.div_rounded(@bottom.to_integer(), rounding) else panic("the bottom isn't 0")
  digits = units.decimal().pad_start(places + 1, '0')
  point = digits.size - places
  if places == 0 { "{digits}%" } else { "{digits[..point]}.{digits[point..]}%" }
}

// Writes it in lowest terms, as in "1/8" or "0".
pub fn Fraction.ratio(self) -> Text {
  lowest = @reduced()
  if lowest.bottom == whole(1) { "{lowest.top}" } else { "{lowest.top}/{lowest.bottom}" }
}

// Writes it with nothing lost: as a percentage if its digits end, and otherwise as a ratio.
pub fn Fraction.exact_text(self) -> Text {
  // If the digits end at all, they do so within one place for each factor of 2 or 5 below the line.
  places = @bottom.bit_length()
  rounded_down = @percent(places, :down)
  if rounded_down == @percent(places, :up) {
    rounded_down.without_trailing_zeros()
  } else {
    @ratio()
  }
}

// Says whether the text stands for this chance, and can't be taken for another.
pub spec fn is_written(chance: Chance, text: Str) -> Bool {
  if text.strip_suffix("%") is some(number) { return is_parts_per(chance, number, 100) }
  if text.strip_suffix("ppm") is some(number) {
    return is_parts_per(chance, number, 1_000_000) and not is_grouped(number)
  }

  (top, after_slash) = text.cut('/')
  after_slash is some(bottom)
    and is_number(top)
    and is_number(bottom)
    and value_of_digits(bottom, 10) > 0
    and is_share(value_of_digits(top, 10), value_of_digits(bottom, 10), chance)
}

spec fn is_parts_per(chance: Chance, number: [u8], parts: Int) -> Bool {
  (before_point, after_point) = number.cut('.')
  decimals = after_point else []
  digits = before_point + decimals
  is_number(digits)
    and is_share(value_of_digits(digits, 10), parts * power(10, decimals.size), chance)
}

// Says whether this is how some whole number of 1,000 or more looks with points between its
// thousands.
spec fn is_grouped(number: [u8]) -> Bool {
  number.size > 4 and '1' <= number[0] <= '9' and every at, byte in number {
    if (number.size - at) % 4 == 0 { byte == '.' } else { '0' <= byte <= '9' }
  }
}

spec fn is_number(digits: [u8]) -> Bool {
  digits.size > 0 and every digit in digits { '0' <= digit <= '9' }
}

// Reads "0.5%", "5000ppm" or "1/200". A bare "0.5" is refused, since it could mean 0.5% or a half.
// So is "5.000ppm", which could mean 5 or 5000.
pub fn parse_chance(text: Str) -> Chance? {
  claim if result is some(chance) { is_written(chance, text) }

  if text.strip_suffix("%") is some(number) { return parse_parts_per(number, 100) }
  if text.strip_suffix("ppm") is some(number) {
    return if reads_two_ways(number) { none } else { parse_parts_per(number, 1_000_000) }
  }

  (top_digits, bottom_digits) = text.cut('/')
  chance_of(try Nat.parse_decimal(top_digits), try Nat.parse_decimal(try bottom_digits))
}

// Says whether the number's point may be a decimal point, or may group thousands.
pub fn reads_two_ways(number: Str) -> Bool {
  claim result == (is_grouped(number) and number.size <= "999.999".size)

  (before_point, some(after_point)) = number.cut('.') else return false
  1 <= before_point.size <= 3
    and before_point[0] != '0'
    and after_point.size == 3
    and (before_point + after_point).bytes.all(byte => byte.is_digit())
}

fn parse_parts_per(number: Str, parts: Size) -> Chance? {
  claim if result is some(chance) { is_parts_per(chance, number, parts) }

  (before_point, after_point) = number.cut('.')
  decimals = after_point else ""
  top = try Nat.parse_decimal(before_point + decimals)
  chance_of(top, whole(parts).mul(whole(10).pow(decimals.size)))
}

fn chance_of(top: Nat, bottom: Nat) -> Chance? {
  claim if result is some(chance) {
    bottom.value() > 0 and is_share(top.value(), bottom.value(), chance)
  }

  if bottom.is_zero() { return none }
  Chance.of(Fraction { top, bottom }.reduced())
}
