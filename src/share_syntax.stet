// The rules for writing a share in the engineer's file, such as that "5.000ppm" is refused.
import big { Nat, power }
import ./fraction { Chance, Fraction, is_share, whole }

// Says whether the text stands for this chance, and can't be taken for another.
pub spec fn is_written(chance: Chance, text: Str) -> Bool {
  if text.strip_suffix("%") is some(number) { return is_parts_per(chance, number, 100) }
  if text.strip_suffix("ppm") is some(number) {
    return is_parts_per(chance, number, 1_000_000) and not is_grouped(number)
  }

  (top, after_slash) = text.cut('/')
  after_slash is some(bottom)
    and is_number(top)
    and is_number(bottom)
    and value_of_digits(bottom, 10) > 0
    and is_share(value_of_digits(top, 10), value_of_digits(bottom, 10), chance)
}

spec fn is_parts_per(chance: Chance, number: [u8], parts: Int) -> Bool {
  (before_point, after_point) = number.cut('.')
  decimals = after_point else []
  digits = before_point + decimals
  is_number(digits)
    and is_share(value_of_digits(digits, 10), parts * power(10, decimals.size), chance)
}

// Says whether this is how some whole number of 1,000 or more looks with points between its
// thousands.
spec fn is_grouped(number: [u8]) -> Bool {
  number.size > 4 and '1' <= number[0] <= '9' and every at, byte in number {
    if (number.size - at) % 4 == 0 { byte == '.' } else { '0' <= byte <= '9' }
  }
}

spec fn is_number(digits: [u8]) -> Bool {
  digits.size > 0 and every digit in digits { '0' <= digit <= '9' }
}

// Reads "0.5%", "5000ppm" or "1/200". A bare "0.5" is refused, since it could mean 0.5% or a half.
// So is "5.000ppm", which could mean 5 or 5000.
pub fn parse_chance(text: Str) -> Chance? {
  claim if result is some(chance) { is_written(chance, text) }

  if text.strip_suffix("%") is some(number) { return parse_parts_per(number, 100) }
  if text.strip_suffix("ppm") is some(number) {
    return if reads_two_ways(number) { none } else { parse_parts_per(number, 1_000_000) }
  }

  (top_digits, bottom_digits) = text.cut('/')
  chance_of(try Nat.parse_decimal(top_digits), try Nat.parse_decimal(try bottom_digits))
}

// Says whether the number's point may be a decimal point, or may group thousands.
pub fn reads_two_ways(number: Str) -> Bool {
  claim result == (is_grouped(number) and number.size <= "999.999".size)

  (before_point, some(after_point)) = number.cut('.') else return false
  1 <= before_point.size <= 3
    and before_point[0] != '0'
    and after_point.size == 3
    and (before_point + after_point).bytes.all(byte => byte.is_digit())
}

fn parse_parts_per(number: Str, parts: Size) -> Chance? {
  claim if result is some(chance) { is_parts_per(chance, number, parts) }

  (before_point, after_point) = number.cut('.')
  decimals = after_point else ""
  top = try Nat.parse_decimal(before_point + decimals)
  chance_of(top, whole(parts).mul(whole(10).pow(decimals.size)))
}

fn chance_of(top: Nat, bottom: Nat) -> Chance? {
  claim if result is some(chance) {
    bottom.value() > 0 and is_share(top.value(), bottom.value(), chance)
  }

  if bottom.is_zero() { return none }
  Chance.of(Fraction { top, bottom }.reduced())
}
