import ./model
import ./share_syntax { parse_chance }
import ./study { Study }

fn chance(text: Str) -> Chance { parse_chance(text) else panic("a share") }

fn span_of(first: Str, last: Str) -> Interval {
  Interval { first: chance(first), last: chance(last) }
}

fn described(overlook: Str, levels: Str, limit: Str = "1%", rates: Str = "0%") -> Study {
  study.parse("overlook {overlook}\nlimit {limit}\nrates {rates}\n{levels}")
}

fn two_levels(passes: Int, check: Str) -> Text {
  "level full check all passes {passes}\nlevel spot check {check}"
}

fn worst_of(given: Study, first: Str, last: Str) -> Text {
  worst = worst_point(given.plan, span_of(first, last), given.conditions)
  "{worst.outgoing.percent(4, :up)} at {worst.rate.exact_text()}"
}

test "the worst rate may be at a peak, at an end, or where overlooked defects take over" {
  given = described("5%", two_levels(100, "1/10"))
  expect worst_of(given, "0%", "5%") == "1.2144% at 2.3085%"
  expect worst_of(given, "4%", "10%") == "0.8250% at 4%"
  expect worst_of(given, "0%", "30%") == "2.0980% at 30%"
  expect worst_of(given, "0%", "100%") == "100.0000% at 100%"
  expect worst_of(given, "2%", "2%") == "1.1914% at 2%"
}

test "of rates that are exactly as bad, the lowest is the worst" {
  expect worst_of(described("0%", two_levels(2000, "all")), "1/7", "100%") == "0.0000% at 1/7"

  // This plan ships 1/6 at both 1/2 and 2/3.
  (low, high) = (chance("1/2"), chance("2/3"))
  plan = described("0%", two_levels(2, "1/2")).plan
  expect point_at(plan, low, chance("0%")).is_worse_than(point_at(plan, high, chance("0%")))
  expect not point_at(plan, high, chance("0%")).is_worse_than(point_at(plan, low, chance("0%")))
}

test "a rate at which nothing ships counts as 0%" {
  given = described("0%", two_levels(1, "1/2"))
  expect worst_of(given, "0%", "100%") == "50.0000% at 99.9999%"
  expect worst_of(given, "100%", "100%") == "0.0000% at 100%"
}

fn written(intervals: [Interval]) -> List<Text> {
  intervals.map(interval => "{interval.first.exact_text()}..{interval.last.exact_text()}")
}

fn failing(given: Study, first: Str, last: Str) -> List<Text> {
  written(failing_intervals(given.plan, span_of(first, last), given.conditions))
}

test "a plan may fail around a peak, and again at high rates" {
  given = described("5%", two_levels(100, "1/10"))
  expect failing(given, "0%", "100%") == ["1.3826%..3.4312%", "16.8067%..100%"]
  expect failing(given, "1/70", "1/45") == ["1/70..1/45"]
  expect failing(given, "4%", "10%") == []
}

test "a rate that's exactly at the limit meets it" {
  given = described("0%", two_levels(2, "1/2"), limit: "1/6", rates: "2/3")
  expect failing(given, "0%", "100%") == ["50.0001%..66.6666%"]
}

test "a limit of 0% is broken wherever a defect can escape, however rarely" {
  given = described("0%", two_levels(2000, "1/2"), limit: "0%")
  expect failing(given, "0%", "100%") == ["0.0001%..99.9999%"]
}

// A rate in half ppm, from where the span starts.
type Halves = Int where 0 <= it <= 60
type Tenths = Int where 0 <= it <= 10
type FewLevels = List<model.DrawnLevel> where 1 <= it.size <= 4

// Lists the covered rates as README.md defines them, and works out each one exactly.
fn every_point(given: Study, first: Int, last: Int, listed: [Int]) -> List<Point> {
  var points = List<Point>()
  for at in first..=last {
    if at == first or at == last or at % 2 == 0 or listed.has(at) {
      points.push(point_at(given.plan, Fraction(at, 2_000_000), given.conditions.overlook))
    }
  }

  points
}

test "the worst and the failing intervals are those that are found by trying every covered rate" (
  drawn: FewLevels,
  overlook: Tenths,
  ends: (Halves, Halves),
  offsets: [Halves; 3],
  at_limit: Halves,
) {
  start = each(0, 1_171_540, 2_000_000 - 60)
  (first, last) = (start + min(ends.0, ends.1), start + max(ends.0, ends.1))
  listed = offsets.map(offset => start + offset)
  given = described(
    "{overlook}/10",
    model.level_lines(model.levels_for_file(drawn)),

    rates: listed.map(at => "{at}/2000000").join(" "),
  )
  points = every_point(given, first, last, listed)
  expected = points.first_where(
    point => points.all(other => other.outgoing.is_at_most(point.outgoing))
  ) else panic("some point is highest")
  span = span_of("{first}/2000000", "{last}/2000000")
  worst = worst_point(given.plan, span, given.conditions)
  expect worst.rate.ratio() == expected.rate.ratio()
  expect worst.outgoing.ratio() == expected.outgoing.ratio()

  // One of the points is exactly at the limit.
  limit = Chance(points[at_limit % points.size].outgoing)
  var intervals = List<Interval>()
  for run in points.chunks_by(point => point.outgoing.is_at_most(limit)) {
    if run[0].outgoing.is_at_most(limit) { continue }
    intervals.push(Interval { first: run[0].rate, last: run[run.size - 1].rate })
  }

  expect written(failing_intervals(given.plan, span, Conditions { ..given.conditions, limit }))
    == written(intervals)
}

test "checking every piece meets the limit at its ceiling, and not 1ppm above" (
  overlook: Tenths,
  limit: Halves,
) {
  given = described("{overlook}/10", "level full check all", limit: "{limit}/60")
  found = ceiling(span_of("0%", "100%"), given.conditions)
  expect (found is none) == (overlook == 0 or limit == 60)
  if found is some(rate) {
    expect failing(given, "0%", "100%")[0].starts_with("{rate.plus(chance("1ppm")).exact_text()}..")
  }
}
