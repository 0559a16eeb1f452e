import ./study

// Returns the lightest plan's first count of passes and last spot check.
fn winner(text: Str) -> Text? {
  given = study.parse(text)
  choice = try lightest(try given.range, given.conditions)
  "{try choice.plan.ladder[0].clearance?.passes} {(try choice.plan.sampling.last()).ratio()}"
}

const two_levels = "level full check all passes 1\nlevel spot check 1/10\n"

test "it finds the CSP-1 plan for 1% outgoing at one check in ten" {
  // Dodge's formula for pieces that aren't replaced puts the worst case at 1.0004% for 110 passes,
  // and at 0.9914% for 111.
  expect winner(
    "{two_levels}overlook 0%\nlimit 1%\nrates 1% 1.8% 1.9% 2% 3%\nvary passes 1..200 at full"
  ) == "111 1/10"
}

test "the weights decide which plan is lightest" {
  text = "{two_levels}overlook 0%\nlimit 2%\nrates 0.1% 4%\nvary passes 1..80 at full\nvary check 1/2 1/20 at spot\n"
  expect winner(text + "weights 1 0") == "74 1/20"
  expect winner(text + "weights 0 1") == "1 1/2"
}

test "a tie goes to the plan that's listed first" {
  expect winner("{two_levels}overlook 0%\nlimit 1%\nrates 0%\nvary passes 5 3 9 at full")
    == "5 1/10"
}

test "no plan is acceptable if the overlooked defects alone break the limit" {
  expect winner(
    "{two_levels}overlook 30%\nlimit 1%\nrates 4%\nvary passes 1 999 at full\nvary check all 1/2 at spot"
  ) is none
}
