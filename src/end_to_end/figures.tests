// The figures and the verdict at the listed rates.
import server/scenarios { CommandResult, run_command }
import /src/main { with_tool }
import /src/model { ratio }
import ./helpers {
  DrawnRates, Places, Tenths, TwoOrThreeLevels, as_fraction, conditions_lines, excess, is_nearest,
  is_rounded_up, modeled,
}
import ./samples { small, small_report }

test "a plan that's over the limit by less than is printed is rejected" with scenarios {
  with_tool(() => {
    result = run_command("- --places 1", input: small.replace("1/3", "33.33333333333333333333%"))
    expect result.exit_code == 1
    expect result.stdout.contains("25.0%     33.4%  OVER\n")
    expect result.stdout.ends_with("REJECTED: it's over the limit when the defect rate is 50%.\n")
  })
}

test "a rejection names every rate that's over the limit, and no other" with scenarios {
  with_tool(() => {
    result =
      run_command("-", input: small.replace("0% 50%", "90% 0% 60% 50% 2/3\nweights 1 1 0 1 1"))
    expect result.exit_code == 1
    expect result.stdout.ends_with(
      "REJECTED: it's over the limit when the defect rate is 90% or 60% or 2/3.\n"
    )
  })
}

test "there's no outgoing quality if nothing is shipped" with scenarios {
  with_tool(() => {
    nothing_shipped = small.replace("20%", "0%").replace("50%", "100%")
    result = run_command("- --places 0", input: nothing_shipped)
    expect result.exit_code == 0
    expect result.stdout.contains("100%     100%     100%       0%       0%       n/a  met\n")
    expect run_command("- --exact", input: nothing_shipped).stdout.contains("  outgoing  n/a\n")
  })
}

test "--exact adds each figure as a fraction in lowest terms" with scenarios {
  exact = """
    Exactly, at a defect rate of 0%:
      checked   1/2
      removed   0
      shipped   1
      escaped   0
      outgoing  0
    Exactly, at a defect rate of 50%:
      checked   5/8
      removed   1/4
      shipped   3/4
      escaped   1/4
      outgoing  1/3
    Exact mean workload: 9/16
    """
  with_tool(() => {
    expect run_command("- --exact", input: small)
      == CommandResult { stdout: small_report.replace("Mean workload", "{exact}\n\nMean workload") }
  })
}

test "every printed figure and the verdict are those of the piece-by-piece model" (
  drawn: model.DrawnLevels,
  rates: DrawnRates,
  overlook: Tenths,
  limit: Tenths,
  places: Places,
) with scenarios {
  levels = model.levels_for_file(drawn)
  input = conditions_lines(rates, overlook, limit) + model.level_lines(levels)
  with_tool(() => {
    result = run_command("- --places {places}", input: input)
    [_, _, _, production, made, ending] =
      result.stdout.split_text("\n\n").list() else panic("a report has six paragraphs")
    expect production.lines().size == rates.size + 1 and made.lines().size == rates.size + 1

    (truths, workload) = modeled(levels, rates, overlook)
    unit = ratio(1, 10.pow(places + 2))
    var failing = List<Text>()
    for at, truth in truths {
      label = "{rates[at].0 * 10}%"
      is_over = truth.is_over(ratio(limit, 20))
      if is_over { failing.push(label) }

      cells = production.lines()[at + 1].words().list()
      expect cells[0] == label and cells[6..] == [if is_over { "OVER" } else { "met" }]
      expect is_nearest(excess(cells[1], truth.checked, unit))
      expect is_nearest(excess(cells[2], truth.removed, unit))
      expect is_nearest(excess(cells[3], truth.shipped, unit))
      expect is_rounded_up(excess(cells[4], truth.escaped, unit))
      if truth.shipped == ratio(0) {
        expect cells[5] == "n/a"
      } else {
        expect is_rounded_up(excess(cells[5], truth.escaped.div(truth.shipped), unit))
      }

      shares = made.lines()[at + 1].words().list()
      expect shares[0] == label and shares.size == levels.size + 1
      for level, share in truth.at_level {
        expect is_nearest(excess(shares[level + 1], share, unit))
      }
    }

    [mean, verdict] = ending.lines() else panic("a report ends with two lines")
    expect is_nearest(excess(mean.words().list()[2], workload, unit))
    expect (result.exit_code, verdict)
      == if failing.is_empty() {
        (0, "ACCEPTED: it meets the limit at every listed defect rate.")
      } else {
        (1, "REJECTED: it's over the limit when the defect rate is {failing.join(" or ")}.")
      }
  })
}

test "--exact prints the model's figures, each under its own rate" (
  drawn: TwoOrThreeLevels,
  rates: DrawnRates,
  overlook: Tenths,
) with scenarios {
  levels = model.levels_for_file(drawn)
  var expected = ""
  for (rate, _) in rates {
    truth = model.long_run(levels, ratio(rate, 10), ratio(overlook, 10))
    outgoing = if truth.shipped == ratio(0) {
      "n/a"
    } else {
      as_fraction(truth.escaped.div(truth.shipped))
    }

    expected.add("""
      Exactly, at a defect rate of {rate * 10}%:
        checked   {as_fraction(truth.checked)}
        removed   {as_fraction(truth.removed)}
        shipped   {as_fraction(truth.shipped)}
        escaped   {as_fraction(truth.escaped)}
        outgoing  {outgoing}

      """)
  }

  input = conditions_lines(rates, overlook, limit: 1) + model.level_lines(levels)
  with_tool(() => {
    expect run_command("- --exact", input: input).stdout.contains("\n\n{expected}Exact mean")
  })
}
