import ./range { plans_in }

const valid = """
  # Luer connectors
  overlook 5%
  limit 5000ppm  # agreed with the customer
  rates 0.1% 1/50
  weights 3 1
  level screening check all passes 120 relax spot
  level probation passes 40 check 20%
  level spot check 1/10 tighten probation
  """

test "a file is read, with the next level and the first as the default moves" {
  expect parse(valid) == Study {
    conditions: Conditions {
      rates: [
        Rate { defective: Fraction(1, 1000), weight: Fraction(3, 4) },
        Rate { defective: Fraction(1, 50), weight: Fraction(1, 4) },
      ],
      overlook: Fraction(1, 20),
      limit: Fraction(1, 200),
    },
    level_names: ["screening", "probation", "spot"],
    plan: Plan {
      ladder: [
        Rule { clearance: Clearance { passes: 120, to: 2 }, fallback: 0 },
        Rule { clearance: Clearance { passes: 40, to: 2 }, fallback: 0 },
        Rule { clearance: none, fallback: 1 },
      ],
      sampling: [Fraction(1, 1), Fraction(1, 5), Fraction(1, 10)],
    },
    range: none,
    pieces: none,
  }
}

test "rates count equally unless they're weighted" {
  expect parse(valid.replace("weights 3 1", "")).conditions.rates
    .all(rate => rate.weight == Fraction(1, 2))
}

test "a file from a Windows editor reads the same" {
  expect parse("\u{feff}" + valid.replace("\n", "\r\n").replace(" ", "\t")) == parse(valid)
}

test "a comment runs from the first # on its line, and blank lines are counted but not read" {
  comment = each("# lot #4", "#2% # 3%", " ## vary check 1/2 at spot")
  expect parse(valid.replace("1/50\n", "1/50{comment}\n \n\n")) == parse(valid)
  expect complaint("weights 3 1", "{comment}\n\nweights 3").starts_with("7: ")
}

// Unicode's line breaks, any of which an editor may show as the end of a line.
table Ending          | text: Str  | is_usual: Bool {
  line_feed           | "\n"       | true
  windows             | "\r\n"     | true
  windows_twice_over  | "\r\r\n"   | true
  carriage_return     | "\r"       | false
  vertical_tab        | "\u{b}"    | false
  form_feed           | "\u{c}"    | false
  next_line           | "\u{85}"   | false
  line_separator      | "\u{2028}" | false
  paragraph_separator | "\u{2029}" | false
}

type Comment = absent | plain | spanish

test "however its lines end, a file is read as it's shown or refused" (
  comments: [Comment; 10],
  is_unix: [Bool; 10],
) {
  shown = "{valid}\nvary passes 7 9 at screening\nvary check 1/2 at spot"
  (odd_line, odd_ending) = (each(0..10), each(Ending.all))
  var text = ""
  for at, line in shown.lines() {
    comment = match comments[at] {
      :absent => ""
      :plain => "\t# checked"
      :spanish => " # ¿revisión\u{a0}diaria… sí?"
    }

    ending = if at == odd_line { odd_ending } else if is_unix[at] { :line_feed } else { :windows }
    text.add(line + comment + ending.text)
  }

  study = parse(text) catch mistake {
    expect not odd_ending.is_usual and mistake.line == odd_line + 1
    return
  }

  expect study == parse(shown)
}

// Returns the complaint about the valid file once this much of it is replaced.
fn complaint(before: Str, after: Str) -> Text {
  _ = parse(valid.replace(before, after)) catch mistake {
    return if mistake.line is some(line) { "{line}: {mistake.message}" } else { mistake.message }
  }

  "accepted"
}

test "mistakes in the conditions" {
  expect complaint("overlook", "miss")
    == "2: 'miss' isn't one of overlook, limit, rates, weights, level, vary, cover, pieces"
  expect complaint("overlook 5%", "") == "there's no 'overlook' line"
  expect complaint("overlook 5%", "overlook 5%\nlimit 1%") == "4: 'limit' is given twice"
  expect complaint("5%", "5 %") == "2: 'overlook' takes one value, such as 0.5%"
  expect complaint("0.1%", "0,1%").starts_with("4: '0,1%' isn't a share from 0% to 100%")
  expect complaint("5000ppm", "0.5").starts_with("3: '0.5' isn't a share")
  expect complaint("5000ppm", "5.OOOppm").starts_with("3: '5.OOOppm' isn't a share")
  expect complaint("5000ppm", "1.000.000ppm").starts_with("3: '1.000.000ppm' isn't a share")
  expect complaint("0.1% 1/50", "") == "4: 'rates' needs at least one defect rate"
  expect complaint("3 1", "3") == "5: expected 2 weights, one for each rate"
  expect complaint("3 1", "3 -1") == "5: '-1' isn't a whole number"
  expect complaint("3 1", "0 0") == "5: at least one weight has to be above 0"
}

test "a span to cover has two shares, which may be equal" {
  expect parse("{valid}\ncover .5%..1/10").conditions.cover
    == Interval { first: Fraction(1, 200), last: Fraction(1, 10) }
  expect parse("cover 1%..10000ppm\n{valid}").conditions.cover
    == Interval { first: Fraction(1, 100), last: Fraction(1, 100) }
}

fn cover_complaint(words: Str) -> Text { complaint("weights 3 1", "cover {words}") }

test "a cover line of any other form is refused" {
  words =
    each("", "5%", "0% 5%", "0% .. 5%", "..5%", "0%..", "0%..5% by 2", "0%..1% 2%..5%", "0%...5%")
  expect cover_complaint(words) == "5: 'cover' takes one span with no spaces in it, such as 0%..5%"
}

test "mistakes in a span to cover" {
  expect cover_complaint("0%..5%\ncover 0%..5%") == "6: 'cover' is given twice"
  expect cover_complaint("5%..1%") == "5: '5%..1%' has to start with its lower end"
  expect cover_complaint("0..5%").starts_with("5: '0' isn't a share")
  expect cover_complaint("0%..101%").starts_with("5: '101%' isn't a share")
  expect cover_complaint("0%..1%..5%").starts_with("5: '1%..5%' isn't a share")
}

test "a pieces line gives a number of any length, and changes nothing else that's read" {
  (digits, number) =
    each(("1", whole(1)), ("024000", whole(24_000)), ("1{"0".repeat(6000)}", whole(10).pow(6000)))
  expect parse("pieces {digits}  # a shift\n{valid}") == Study { ..parse(valid), pieces: number }
}

test "a pieces line of any other form is refused" {
  words =
    each("", "0", "000", "-1", "+1", "24.000", "24,000", "24 000", "24_000", "2e4", "5%", "２４")
  expect complaint("weights 3 1", "pieces {words}")
    == "5: 'pieces' takes one whole number of 1 or more, in digits alone, such as 24000"
}

test "a second pieces line is refused, even if it agrees" {
  expect complaint("weights 3 1", "pieces 8\npieces 8") == "6: 'pieces' is given twice"
}

test "a mistake in the pieces line is reported before there being too many plans" {
  expect complaint("weights 3 1", "vary check 1/1..1/10000001 at spot\npieces 0")
    .starts_with("6: 'pieces' takes ")
}

// Each place where a share may be written, as a change to the valid file.
table Place     | before: Str         | after: Str                          | line: Int {
  overlook      | "5%"                | "SHARE"                             | 2
  limit         | "5000ppm"           | "SHARE"                             | 3
  first_rate    | "0.1%"              | "SHARE"                             | 4
  last_rate     | "1/50"              | "SHARE"                             | 4
  check         | "20%"               | "SHARE"                             | 7
  varied_check  | "# Luer connectors" | "vary check 1/2..1/4 SHARE at spot" | 1
  first_covered | "# Luer connectors" | "cover SHARE..100%"                 | 1
  last_covered  | "# Luer connectors" | "cover 0%..SHARE"                   | 1
}

fn Place.complaint(self, share: Str) -> Text { complaint(@before, @after.replace("SHARE", share)) }

type Grouped = Int where 1000 <= it <= 999_999

test "thousands that are grouped with a point are refused anywhere, with both ways to write them" (
  number: Grouped,
) {
  place = each(Place.all)
  figure = "{number.with_commas().replace(",", ".")}ppm"
  message = place.complaint(figure)
  expect message.starts_with("{place.line}: '{figure}' ")

  // Each way that it suggests is accepted, and has its own meaning.
  suggested = message.words().filter(word => word.ends_with("ppm"))
  expect suggested.map(word => parse_chance(word))
    == [1_000_000, 1_000_000_000].map(bottom => Chance.of(Fraction(number, bottom).reduced()))
  expect suggested.all(word => place.complaint(word) == "accepted")
}

test "mistakes in the levels" {
  expect complaint("level", "#") == "there's no 'level' line"
  expect complaint("level spot", "level #") == "8: a level needs a name"
  expect complaint("level spot", "level probation")
    == "8: there's already a level named 'probation'"
  expect complaint("check all", "check 1/2") == "6: the first level has to check all"
  expect complaint("check 20%", "") == "7: a level needs 'check'"
  expect complaint("check 20%", "check") == "7: 'check' needs a value"
  expect complaint("check 20%", "check 0%") == "7: a level has to check some pieces"
  expect complaint("check 20%", "passes 4") == "7: 'passes' is given twice"
  expect complaint("passes 40", "pass 40") == "7: 'pass' isn't one of check, passes, relax, tighten"
  expect complaint("passes 40", "") == "7: every level but the last needs 'passes'"
  expect complaint("passes 40", "passes 0") == "7: '0' isn't a count of 1 or more"
  expect complaint("passes 40", "passes 99999999999999999999")
    == "7: 99999999999999999999 is too large"
  expect complaint("tighten probation", "passes 9").starts_with("8: the last level can't relax")
  expect complaint("relax spot", "relax sport") == "6: there's no level named 'sport'"
  expect complaint("relax spot", "relax screening") == "6: 'relax' has to name a later level"
  expect complaint("tighten probation", "tighten spot")
    == "8: 'tighten' has to name an earlier level"
}

// Lists each plan in the range as its two counts of passes and its two spot checks.
fn plans_after(vary_lines: Str) -> List<Text> {
  range = parse("{valid}\n{vary_lines}").range else panic("there's a range")
  plans_in(range).map(plan => {
    passes = plan.ladder.filter_map(rule => rule.clearance.map(clearance => "{clearance.passes}"))
    (passes + plan.sampling[1..].map(check => check.ratio())).join(" ")
  })
}

test "a range has single values and sweeps, and leaves the rest of the plan alone" {
  expect plans_after("vary passes 7 1..2 10..35 by 10 at screening")
    == [7, 1, 2, 10, 20, 30].map(passes => "{passes} 40 1/5 1/10")
  expect plans_after("vary check all 30% 1/2..1/6 by 2 at probation")
    == ["1", "3/10", "1/2", "1/4", "1/6"].map(check => "120 40 {check} 1/10")
}

test "a plan is left out for slackening at a level that nothing leads to" {
  range = parse("""
    overlook 0%
    limit 1%
    rates 1%
    level full check all passes 5 relax spot
    level half check 1/2 passes 5 relax spot
    level unused check 1/4 passes 5 tighten half
    level spot check 1/10
    vary check all 51% 50% 1/3 all at unused
    """).range
    else panic("there's a range")
  expect plans_in(range).map(plan => plan.sampling[2].ratio()) == ["1/2", "1/3"]
  expect range.left_out == 3 and range.asked_for() == 5
}

test "levels on one line vary together, and separate lines in every combination" {
  expect plans_after("vary check 1/2 1/3 at probation spot\nvary passes 8 9 at screening probation")
    == ["8 8 1/2 1/2", "8 8 1/3 1/3", "9 9 1/2 1/2", "9 9 1/3 1/3"]
  expect plans_after("vary passes 1 2 at probation\nvary passes 8 9 at screening")
    == ["8 1 1/5 1/10", "9 1 1/5 1/10", "8 2 1/5 1/10", "9 2 1/5 1/10"]
}

type Small = Int where 1 <= it <= 6

// One value, or a sweep of them that goes on for `length` more.
data DrawnSweep { first: Small, length: Small?, step: Small? }
type DrawnSweeps = List<DrawnSweep> where 1 <= it.size <= 2

// Returns the words of a vary line for these sweeps, and the numbers that they stand for.
fn written(sweeps: DrawnSweeps, prefix: Str) -> (Text, List<Int>) {
  var words = "", numbers = List<Int>()
  for sweep in sweeps {
    last = sweep.first + (sweep.length else 0)
    words.add(" {prefix}{sweep.first}")
    if sweep.length is not none {
      words.add("..{prefix}{last}")
      if sweep.step is some(step) { words.add(" by {step}") }
    }

    var number: Int = sweep.first
    while number <= last {
      numbers.push(number)
      number += sweep.step else 1
    }
  }

  (words, numbers)
}

test "the range is every combination of the values, in the order that settles ties" (
  passes: (DrawnSweeps, Small),
  checks: (DrawnSweeps, Small),
) {
  (pass_words, pass_counts) = written(passes.0, "")
  (check_words, one_ins) = written(checks.0, "1/")
  var expected = List<Text>(), left_out = 0
  for at_probation in pass_counts {
    for at_screening in [Int(passes.1), 7] {
      for at_spot in one_ins {
        for on_probation in [Int(checks.1), 7] {
          if on_probation > at_spot {
            left_out += 1
            continue
          }

          sampling = [on_probation, at_spot].map(one_in => Fraction(1, one_in).ratio())
          expected.push("{at_screening} {at_probation} {sampling.join(" ")}")
        }
      }
    }
  }

  vary_lines = """
    vary check{check_words} at spot
    vary passes{pass_words} at probation
    vary check 1/{checks.1} 1/7 at probation
    vary passes {passes.1} 7 at screening
    """
  expect plans_after(vary_lines) == expected
  range = parse("{valid}\n{vary_lines}").range else panic("there's a range")
  expect range.left_out == left_out and range.asked_for() == expected.size + left_out
}

fn vary_complaint(rest: Str) -> Text { complaint("# Luer connectors", "vary {rest}") }

test "a vary line of the wrong shape" {
  rest = each(
    "",
    "passes 1..5",
    "passes at screening",
    "passes 5 at",
    "relax spot at screening",
    "x 1 at spot",
  )
  expect vary_complaint(rest).starts_with("1: expected 'vary passes VALUES at LEVELS'")
}

test "mistakes in the range" {
  expect vary_complaint("passes 5 at spot") == "1: the last level has no passes to vary"
  expect vary_complaint("check 1/2 at screening") == "1: the first level has to check all"
  expect vary_complaint("passes 5 at nowhere") == "1: there's no level named 'nowhere'"
  expect vary_complaint("passes 0..5 at screening") == "1: '0' isn't a count of 1 or more"
  expect vary_complaint("passes 1..5 by 0 at screening") == "1: '0' isn't a count of 1 or more"
  expect vary_complaint("passes 1..5 by at screening") == "1: 'by' needs a value"
  expect vary_complaint("passes 5 by 2 at screening") == "1: 'by' isn't a count of 1 or more"
  expect vary_complaint("passes 9..5 at screening")
    == "1: a range has to count upward, but 5 is below 9"
  expect vary_complaint("check 5%..10% at spot") == "1: a range of checks is written like 1/2..1/20"
  expect vary_complaint("check 1/2 at spot\nvary check 1/3 at spot")
    == "2: 'check' is varied twice at 'spot'"
  expect vary_complaint("check 1/2 at spot spot") == "1: 'check' is varied twice at 'spot'"
  expect vary_complaint("passes 5 at probation\nvary passes 6 at screening probation")
    == "2: 'passes' is varied twice at 'probation'"
}

const too_many_plans =
  "the range has more than 10,000,000 plans; try fewer values, with a step as in '10..500 by 10'"

fn too_many_passes(line: Int, count: Int) -> Text {
  "{line}: {count} passes is more than the limit of 1,000,000"
}

test "a range of more than 10,000,000 plans is refused" {
  expect vary_complaint("passes 1..3163 at screening\nvary check 1/1..1/3163 at spot")
    == too_many_plans
}

test "another mistake is reported before the size of the range" {
  huge = "check 1/1..1/99999999999 at spot\nvary "
  expect vary_complaint(huge + "check 1/2 at spot") == "2: 'check' is varied twice at 'spot'"
  expect vary_complaint(huge + "check 0% at probation") == "2: a level has to check some pieces"
}

test "a count of more than 1,000,000 passes is refused" {
  expect complaint("passes 40", "passes 10000000") == too_many_passes(7, 10_000_000)
  expect vary_complaint("passes 100 1000001 at screening") == too_many_passes(1, 1_000_001)
}

// Writes this many values as one sweep, then a value that's repeated, and then a sweep that stops
// short.
fn values(count: Int, step: Small, prefix: Str) -> Text {
  "{prefix}1..{prefix}{count - 3} {prefix}1 {prefix}5..{prefix}{4 + 2 * step} by {step}"
}

type Dozens = Int where 30 <= it <= 60

test "a range is refused just if it has too many plans, however its lines make them up" (
  counts: [Dozens; 2],
  steps: [Small; 3],
  shares_a_line: Bool,
) {
  others = counts[0] * counts[1] * if shares_a_line { 1 } else { 2 }
  is_over = each(false, true)
  last = 10_000_000 / others + Int(is_over)
  vary_lines = """
    vary passes {values(counts[0], steps[0], "")} at screening
    vary check {values(last, steps[1], "1/")} at spot {if shares_a_line { "probation" } else { "" }}
    vary passes {values(counts[1], steps[2], "")} at probation
    {if shares_a_line { "" } else { "vary check all 30% at probation" }}
    """
  if is_over {
    expect complaint("# Luer connectors", vary_lines) == too_many_plans
  } else {
    expect parse("{valid}\n{vary_lines}").range?.asked_for() == others * last
  }
}

test "passes are refused just if a count that would be tried is too high" (drawn: DrawnSweeps) {
  var words = "", highest = List<Int>()
  for sweep in drawn {
    first = 999_995 + sweep.first
    last = first + (sweep.length else 0)
    step = sweep.step else 1
    words.add(if sweep.length is none { " {first}" } else { " {first}..{last} by {step}" })

    var count = first
    while count + step <= last { count += step }
    highest.push(count)
  }

  expect vary_complaint("passes{words} at probation")
    == (highest.first_where(count => count > 1_000_000).map(count => too_many_passes(1, count))
      else "accepted")
}

test "the limit on passes leaves alone a count at the limit, and numbers that aren't tried as passes" {
  expect complaint("passes 40", "passes 1000000") == "accepted"
  expect complaint("passes 40", "passes 1000001") == too_many_passes(7, 1_000_001)
  expect plans_after("vary passes 7..99999999999 by 99999999999 at screening") == ["7 40 1/5 1/10"]
  expect plans_after("vary check 1/2000000..1/4000000 by 2000000 at spot")
    == ["120 40 1/5 1/2000000", "120 40 1/5 1/4000000"]
}

test "too many passes are refused on a level that's varied, and before a sweep is listed" {
  expect complaint("passes 40 check 20%", "passes 1000001 check 20%\nvary passes 5 at probation")
    == too_many_passes(7, 1_000_001)
  expect vary_complaint("passes 1..99999999999 at screening") == too_many_passes(1, 99_999_999_999)
}

test "a damaged file is read or refused, and never panics" (position: u16, new_byte: u8?) {
  var damaged =
    concat([valid, "\nvary passes 7 10..30 by 5 at screening\nvary check 1/2..1/4 at spot"])
  at = Int(position) % damaged.size
  if new_byte is some(byte) { damaged[at] = byte } else { damaged.truncate(at) }
  _ = parse(damaged.utf8_lossy()) catch _ { return }
}
