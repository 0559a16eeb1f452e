test "a chance can be written in three ways" {
  text = each("0.5%", ".5%", "0.500%", "5000ppm", "5000.0ppm", "1/200", "5/1000")
  expect parse_chance(text) == Fraction(1, 200)
}

expect parse_chance("0%") == Fraction(0, 1)
expect parse_chance("100%") == Fraction(1, 1)

test "a chance with no unit, or outside 0 to 1, is refused" {
  text = each(
    "",
    "0.5",
    "1",
    "%",
    ".%",
    "0,5%",
    "1.2.3%",
    "-1%",
    "1e2ppm",
    "100.01%",
    "3/2",
    "0/0",
    "1/",
    "1/2/3",
  )
  expect parse_chance(text) is none
}

test "a share with any other digits around its point is read as a decimal" {
  before = each("", "0", "5", "05", "50", "005", "500", "0500", "1234")
  after = each("", "5", "50", "500", "005", "5000", "000005")
  (unit, parts) = each(("ppm", 1_000_000), ("%", 100))
  digits = (before + after).to_int() else return
  share = Fraction(digits, parts * 10.pow(after.size)).reduced()
  is_grouped = unit == "ppm" and ["5", "50", "500"].has(before) and after.size == 3
  expect parse_chance("{before}.{after}{unit}") == if is_grouped { none } else { Chance.of(share) }
}
