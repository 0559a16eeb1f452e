import ./fraction { Fraction }

fn relaxing(passes: Passes, to: Size, fallback: Size = 0) -> Rule {
  Rule { clearance: Clearance { passes, to }, fallback }
}

fn last_level(fallback: Size) -> Rule { Rule { clearance: none, fallback } }

fn shares(ladder: Ladder, found: Chance) -> Text {
  checks = checks_by_level(ladder, found)
  checks.map(top => Fraction { top, bottom: total(checks) }.ratio()).join(" ")
}

test "with two levels, a check is a spot check if the checks before it all passed" {
  expect shares([relaxing(3, 1), last_level(0)], Fraction(1, 10)) == "271/1000 729/1000"
}

test "stepping back one level at a time is lighter than starting over" {
  half = Fraction(1, 2)
  expect shares([relaxing(1, 1), relaxing(1, 2), last_level(0)], half) == "1/2 1/4 1/4"
  expect shares([relaxing(1, 1), relaxing(1, 2), last_level(1)], half) == "1/3 1/3 1/3"
}

test "inspection settles at the last level if nothing is found, and at the first if nothing passes" {
  ladder: Ladder = [relaxing(5, 2), relaxing(2, 2), last_level(1)]
  expect shares(ladder, Fraction(0, 1)) == "0 0 1"
  expect shares(ladder, Fraction(1, 1)) == "1 0 0"
}

test "a level that nothing leads to makes no checks" {
  expect shares([relaxing(1, 2), relaxing(1, 2), last_level(0)], Fraction(1, 2)) == "1/2 0 1/2"
}

expect shares([last_level(0)], Fraction(each(0, 1, 2), 2)) == "1"

test "a ladder can't have a level that inspection would never leave" {
  expect not is_ladder([])
  expect not is_ladder([last_level(0), last_level(0)])
  expect not is_ladder([relaxing(1, 0), last_level(0)])
  expect not is_ladder([relaxing(1, 1), last_level(1)])
  expect not is_ladder([relaxing(1, 2), last_level(0)])
}

test "the check of the balance refuses a wrong answer" {
  moves: Moves = [[whole(3), whole(2)], [whole(1), whole(0)]]
  expect is_balanced(moves, [whole(1), whole(2)])
  expect not is_balanced(moves, [whole(2), whole(1)])
  expect not is_balanced(moves, [whole(0), whole(0)])
}

type SomePasses = Int where 1 <= it <= 40
type Percent = Int where 0 <= it <= 100

// A wrong answer can't pass the solver's checks, but only a test shows that it has an answer at
// all.
test "the solver answers for ladders that are too large for the model" (
  drawn: [(SomePasses, u8, u8); 14],
  found: Percent,
) {
  size = each(8, 14)
  ladder: Ladder = List.filled_by(size, at => {
    (passes, relax, tighten) = drawn[at]
    fallback = Int(tighten) % max(at, 1)
    if at == size - 1 { return last_level(fallback) }
    relaxing(passes, at + 1 + Int(relax) % (size - 1 - at), fallback)
  })

  expect not total(checks_by_level(ladder, Fraction(found, 100))).is_zero()
}
