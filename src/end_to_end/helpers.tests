// What the end-to-end tests share: studies that are drawn at random, and ways to read the output.
import server/scenarios { CommandResult }
import /src/model { Ratio, ratio }

pub type Tenths = Int where 0 <= it <= 10
pub type Places = Int where 0 <= it <= 5
pub type Weight = Int where 1 <= it <= 9
pub type DrawnRates = List<(Tenths, Weight)> where 1 <= it.size <= 3
pub type TwoOrThreeLevels = List<model.DrawnLevel> where 2 <= it.size <= 3

pub fn conditions_lines(rates: DrawnRates, overlook: Tenths, limit: Tenths) -> Text {
  """
    overlook {overlook}/10
    limit {limit}/20
    rates {rates.map(((rate, _)) => "{rate}/10").join(" ")}
    weights {rates.map(((_, weight)) => "{weight}").join(" ")}

    """
}

// Returns the model's long run at each rate, and its mean workload.
pub fn modeled(
  levels: [model.Level],
  rates: DrawnRates,
  overlook: Tenths,
) -> (List<model.LongRun>, Ratio) {
  truths = rates.map(((rate, _)) => model.long_run(levels, ratio(rate, 10), ratio(overlook, 10)))
  (truths, model.mean_workload(truths, rates.map(((_, weight)) => Int(weight))))
}

pub fn refusal(message: Str) -> CommandResult {
  CommandResult { exit_code: 2, stderr: "spotcheck: {message}\n" }
}

pub fn word_after(words: Str, text: Str) -> Str {
  text.cut_text(words).1?.words().first() else panic("the words are printed")
}

// Writes a share as --exact does.
pub fn as_fraction(share: Ratio) -> Text {
  if share.bottom == ratio(1).bottom { "{share.top}" } else { "{share.top}/{share.bottom}" }
}

// A number that's been read back from the output. `unit` is what its last digit is worth.
pub data Printed { value: Ratio, unit: Ratio }

// Reads a percentage such as "12.50%", or a count such as "1,005".
pub fn Printed.new(text: Str) -> Printed {
  if text.strip_suffix("%") is some(number) {
    units = number.replace(".", "").to_int() else panic("a percentage")
    scale = 10.pow((number.cut('.').1?.size else 0) + 2)
    return Printed { value: ratio(units, scale), unit: ratio(1, scale) }
  }

  count = text.replace(",", "").to_int() else panic("a count")
  expect text == count.with_commas()
  Printed { value: ratio(count), unit: ratio(1) }
}

// Expects the number's last digit to be worth `unit`, and returns how many of those it's too high.
pub fn excess(text: Str, truth: Ratio, unit: Ratio) -> Ratio {
  printed = Printed(text)
  expect printed.unit == unit
  printed.value.sub(truth).div(unit)
}

// Each of these says whether a number with this excess was rounded in that way.
pub fn is_nearest(error: Ratio) -> Bool {
  not error.add(ratio(1, 2)).is_negative() and not ratio(1, 2).sub(error).is_negative()
}

pub fn is_half_up(error: Ratio) -> Bool { is_nearest(error) and error != ratio(-1, 2) }

pub fn is_rounded_up(error: Ratio) -> Bool {
  not error.is_negative() and error.sub(ratio(1)).is_negative()
}
