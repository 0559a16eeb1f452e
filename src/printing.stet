// Writes a fraction as a percentage or a ratio.
part of fraction

// Writes it as a percentage with this many decimal places, as in "12.50%".
pub fn Fraction.percent(self, places: Size, rounding: Round) -> Text {
  scaled = @top.mul(whole(10).pow(places + 2)).to_integer()
  units = scaled.div_rounded(@bottom.to_integer(), rounding) else panic("the bottom isn't 0")
  digits = units.decimal().pad_start(places + 1, '0')
  point = digits.size - places
  if places == 0 { "{digits}%" } else { "{digits[..point]}.{digits[point..]}%" }
}

// Writes it in lowest terms, as in "1/8" or "0".
pub fn Fraction.ratio(self) -> Text {
  lowest = @reduced()
  if lowest.bottom == whole(1) { "{lowest.top}" } else { "{lowest.top}/{lowest.bottom}" }
}

// Writes it with nothing lost: as a percentage if its digits end, and otherwise as a ratio.
pub fn Fraction.exact_text(self) -> Text {
  // If the digits end at all, they do so within one place for each factor of 2 or 5 below the line.
  places = @bottom.bit_length()
  rounded_down = @percent(places, :down)
  if rounded_down == @percent(places, :up) {
    rounded_down.without_trailing_zeros()
  } else {
    @ratio()
  }
}
