import ./model
import ./rounding { quick_bits }
import ./study

type Twentieths = Int where 0 <= it <= 20

fn bound_for(levels: [model.Level], rates: Interval, overlook: Twentieths, side: Side) -> Fraction {
  plan = study.parse("overlook 0%\nlimit 0%\nrates 0%\n{model.level_lines(levels)}").plan
  outgoing_bound(plan, rates, Fraction(overlook, 20), side, :relative(quick_bits))
}

fn true_outgoing(levels: [model.Level], rate: Twentieths, overlook: Twentieths) -> Fraction {
  truth = model.long_run(levels, model.ratio(rate, 20), model.ratio(overlook, 20))
  if truth.shipped.top.is_zero() { return Fraction(0, 1) }
  outgoing = truth.escaped.div(truth.shipped)
  Fraction { top: outgoing.top.magnitude, bottom: outgoing.bottom.magnitude }
}

test "the model's outgoing quality at any rate in an interval is between the bounds" (
  drawn: model.DrawnLevels,
  rates: [Twentieths; 3],
  overlook: Twentieths,
) {
  levels = model.levels_for_file(drawn)
  [first, rate, last] = rates.sorted() else panic("three rates")
  interval = Interval { first: Fraction(first, 20), last: Fraction(last, 20) }
  truth = true_outgoing(levels, rate, overlook)
  expect bound_for(levels, interval, overlook, :low).is_at_most(truth)
  expect truth.is_at_most(bound_for(levels, interval, overlook, :high))
}

test "the bounds at a single rate are the model's figure, if no power has to be shortened" (
  drawn: model.DrawnLevels,
  rate: Twentieths,
  overlook: Twentieths,
  side: Side,
) {
  levels = model.levels_for_file(drawn)
  interval = Interval { first: Fraction(rate, 20), last: Fraction(rate, 20) }
  expect bound_for(levels, interval, overlook, side).ratio()
    == true_outgoing(levels, rate, overlook).ratio()
}
