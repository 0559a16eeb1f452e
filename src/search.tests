import ./range { plans_in }
import ./study

// Returns the lightest plan's first count of passes and last spot check.
fn winner(text: Str) -> Text? {
  given = study.parse(text)
  choice = try lightest(try given.range, given.conditions)
  "{try choice.plan.ladder[0].clearance?.passes} {(try choice.plan.sampling.last()).ratio()}"
}

const two_levels = "level full check all passes 1\nlevel spot check 1/10\n"

test "it finds the CSP-1 plan for 1% outgoing at one check in ten" {
  // Dodge's formula for pieces that aren't replaced puts the worst case at 1.0004% for 110 passes,
  // and at 0.9914% for 111.
  expect winner(
    "{two_levels}overlook 0%\nlimit 1%\nrates 1% 1.8% 1.9% 2% 3%\nvary passes 1..200 at full"
  ) == "111 1/10"
}

test "the weights decide which plan is lightest" {
  text = "{two_levels}overlook 0%\nlimit 2%\nrates 0.1% 4%\nvary passes 1..80 at full\nvary check 1/2 1/20 at spot\n"
  expect winner(text + "weights 1 0") == "74 1/20"
  expect winner(text + "weights 0 1") == "1 1/2"
}

test "a tie goes to the plan that's listed first" {
  expect winner("{two_levels}overlook 0%\nlimit 1%\nrates 0%\nvary passes 5 3 9 at full")
    == "5 1/10"
}

test "in a tie, an earlier vary line changes more slowly than a later one" {
  // b and c each make a quarter of the checks, so they can trade their checks at no cost. The limit
  // rules out 1/3 at both.
  text = """
    overlook 0%
    limit 3/10
    rates 50%
    level a check all passes 1
    level b check all passes 1
    level c check all

    """
  expect winner(text + "vary check 1/2 1/3 at b\nvary check 1/2 1/3 at c") == "1 1/3"
  expect winner(text + "vary check 1/2 1/3 at c\nvary check 1/2 1/3 at b") == "1 1/2"
}

test "in a tie, passes change more slowly than checks, whichever line comes first" {
  // "1 1/2" and "2 1/3" both check 2/3 of the pieces, and the limit rules out "1 1/3".
  passes = "vary passes 1 2 at full\n"
  checks = "vary check 1/3 1/2 at spot\n"
  vary_lines = each(passes + checks, checks + passes)
  expect winner("{two_levels}overlook 0%\nlimit 1/4\nrates 50%\n{vary_lines}") == "1 1/2"
}

// Nothing leads to `spare`, so each plan ties with two copies of itself. That makes enough ties for
// the search to thin them out by bounds.
const with_spare_level = """
  level full check all passes 1 relax spot
  level spare check 1/2 passes 10
  level spot check 1/2
  vary passes 10 20 30 at spare

  """

test "of two different plans that tie exactly, the first wins" {
  // "1 1/2" and "4 1/3" both check 4/7 of the pieces, and the limit rules out "1 1/3".
  text = """
    overlook 0%
    limit 25%
    rates 0% 50%
    weights 4 3
    vary passes 1 4 at full
    vary check 1/2 1/3 at spot
    """
  expect winner(with_spare_level + text) == "1 1/2"
}

test "of two different plans that tie exactly, the first wins even if bounds favor the other" {
  // These weights make "20 1/3" and "40 1/6" tie, and the limit rules out "20 1/6".
  weights = [
    "116483098590951252208881589307617810937588791616479593035288414920728680254439970000000000000000000000000000000000000000",
    "187133883068874964510683502742614762632775675196832954186172131734372975933536909240845591674517015368495083486201278001",
  ]
  text = """
    overlook 0%
    limit 2.35%
    rates 0% 7%
    weights {weights.join(" ")}
    vary passes 20 40 at full
    vary check 1/3 1/6 at spot
    """
  expect winner(with_spare_level + text) == "20 1/3"
}

test "no plan is acceptable if the overlooked defects alone break the limit" {
  expect winner(
    "{two_levels}overlook 30%\nlimit 1%\nrates 4%\nvary passes 1 999 at full\nvary check all 1/2 at spot"
  ) is none
}

test "plans that differ by far less than an estimate's unit are still told apart" {
  // At this rate the spot checks almost never start, so every plan checks within 1e-40 of all.
  text = "{two_levels}overlook 0%\nlimit 1%\nrates 90%\nvary passes 52 50 51 at full\nvary check 1/2 1/4 1/3 at spot"
  expect winner(text) == "50 1/4"
}

test "the lightest plan is kept when rounding gives it the higher estimate" {
  // The limit rules out "32 1/4". Then "32 1/2" has the lowest estimate, but is a little heavier.
  text = "{two_levels}overlook 0%\nlimit 1/400000000000000\nrates 66% 67% 90%\nvary passes 32 33 at full\nvary check 1/2 1/4 at spot"
  expect winner(text) == "33 1/4"
}

type Percent = Int where 0 <= it <= 100
type Choices = List<Small> where 1 <= it.size <= 3
type Small = Int where 1 <= it <= 40
type DrawnRates = List<(Percent, Small)> where 1 <= it.size <= 4

fn spaced(choices: [Small], prefix: Str = "") -> Text {
  choices.map(choice => "{prefix}{choice}").join(" ")
}

test "the search gives the same plan as assessing every one" (
  rates: DrawnRates,
  overlook: Percent,
  limit: Percent,
  passes: (Choices, Choices),
  one_in: (Choices, Choices),
  skips_middle: Bool,
  steps_back: Bool,
) {
  given = study.parse("""
    overlook {overlook}%
    limit {limit}%
    rates {rates.map(((rate, _)) => "{rate}%").join(" ")}
    weights {spaced(rates.map(((_, weight)) => weight))}
    level a check all passes 1 relax {if skips_middle { "c" } else { "b" }}
    level b check all passes 1
    level c check all tighten {if steps_back { "b" } else { "a" }}
    vary passes {spaced(passes.0)} at a
    vary passes {spaced(passes.1)} at b
    vary check {spaced(one_in.0, "1/")} at b
    vary check {spaced(one_in.1, "1/")} at c
    """)
  expect_lightest_of_all(given)
}

test "with a span to cover, plans that check practically everything are still told apart" {
  // By Dodge's formula, these three plans peak at 1.2119%, 0.9311% and 0.5499%.
  text = "{two_levels}overlook 0%\nrates 90%\ncover 0%..10%\nvary passes 52 50 51 at full\nvary check 1/2 1/4 1/3 at spot\n"
  expect winner(text + "limit 1.22%") == "50 1/4"
  expect winner(text + "limit 1.21%") == "50 1/3"
  expect winner(text + "limit 0.55%") == "51 1/2"
}

test "with a span to cover, a tie goes to the first plan that's acceptable" {
  rate = each("0%", "100%")
  expect winner(
    "{two_levels}overlook 0%\nlimit 1%\nrates {rate}\ncover 0%..10%\nvary passes 110 500 109 111 at full"
  ) == "500 1/10"
}

test "with a span to cover, the search gives the same plan as judging every one" (
  ties: Bool,
  rate: Percent,
  overlook: Small,
  limit: Small,
  ends: (Percent, Percent),
  passes: Choices,
  one_in: (Choices, Choices),
  steps_back: Bool,
) {
  given = study.parse("""
    overlook {if ties { 0 } else { overlook }}%
    limit {limit}%
    rates {if ties { "99.99%" } else { "{rate}/1000" }}
    cover {min(ends.0, ends.1)}/400..{max(ends.0, ends.1)}/400
    level a check all passes 1
    level b check all passes 3
    level c check all tighten {if steps_back { "b" } else { "a" }}
    vary passes {spaced(passes)} at a
    vary check {spaced(one_in.0, "1/")} at b
    vary check {spaced(one_in.1, "1/")} at c
    """)
  expect_lightest_of_all(given)
}

fn expect_lightest_of_all(given: study.Study) {
  range = given.range else panic("the file has a range")
  conditions = given.conditions
  var expected: Choice? = none
  for plan in plans_in(range) {
    verdict = judge(plan, assess(plan, conditions), conditions)
    if not verdict.is_accepted { continue }
    if expected?.verdict.assessment.workload.is_at_most(verdict.assessment.workload) == true {
      continue
    }

    expected = Choice { plan, verdict }
  }

  expect lightest(range, conditions) == expected
}

type Hundreds = Int where 3 <= it <= 9

test "with counts high enough for bounds, the search gives the same plan as judging every one" (
  ppms: [u16; 2],
  overlook: Small,
  limit: Small,
  passes: [Hundreds; 3],
  one_in: Small,
  has_span: Bool,
) {
  // These shares have long bottoms, so that a few hundred passes make a long solution.
  expect_lightest_of_all(study.parse("""
    overlook {overlook - 1}/1001
    limit {limit}/10000
    rates {ppms[0]}/10000019 {ppms[1]}/10000019
    {if has_span { "cover 0.1%..0.6%" } else { "" }}
    {two_levels}
    vary passes {passes[0]}00 {passes[1]}01 {passes[2]}02 at full
    vary check 1/{one_in} at spot
    """))
}

test "a plan that's over the limit by less than bounds can show is still ruled out" {
  // Checking every piece is exactly at the limit, and the spot checks almost never start.
  rates = each("rates 50%", "rates 0%\ncover 50%..50%")
  text = "{two_levels}overlook 50%\nlimit 1/3\n{rates}\nvary passes 9000 9001 at full\n"
  expect winner(text + "vary check 1/2 all at spot") == "9000 1"
  expect winner(text + "vary check 1/2 at spot") is none
}

type Offsets = List<Small> where 2 <= it.size <= 4

test "for a bad process, the search gives the same plan as judging every one" (
  rate: Small,
  lists_zero: Bool,
  limit: Small,
  passes: (Offsets, Offsets),
  one_in: Choices,
  skips_middle: Bool,
  has_span: Bool,
) {
  // The plans differ from 30 to 600 bits down. If nothing leads to b, many tie exactly.
  expect_lightest_of_all(study.parse("""
    overlook 0%
    limit {limit}%
    rates {rate + 59}% {if lists_zero { "0%" } else { "" }}
    {if has_span { "cover 4%..4.01%" } else { "" }}
    level a check all passes 1 relax {if skips_middle { "c" } else { "b" }}
    level b check 1/2 passes 1
    level c check all
    vary passes {passes.0.map(more => "{more + 25}").join(" ")} at a
    vary passes {passes.1.map(more => "{more + 50}").join(" ")} at b
    vary check {spaced(one_in, "1/")} at c
    """))
}
