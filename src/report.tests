type Made = Int where 1 <= it <= 400

test "shipped and removed add up to 100% as they're printed" (
  made: Made,
  removed: u8,
  is_coarse: Bool,
) {
  style = Style { places: if is_coarse { 0 } else { 1 } }
  lost = Int(removed) % (made + 1)
  units = [lost, made - lost].map(pieces => {
    style.nearest(Fraction(pieces, made)).replace(".", "").trim_suffix("%").to_int()
      else panic("digits")
  })

  expect units.sum() == if is_coarse { 100 } else { 1000 }
}

test "a tie is rounded down on one side and up on the other" {
  style = Style { places: 0 }
  expect style.nearest(Fraction(1, 8)) == "12%" and style.nearest(Fraction(7, 8)) == "88%"
}
