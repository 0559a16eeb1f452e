// These tests run the real main on a simulated machine.
import server/scenarios { CommandResult, run_command, write_file }
import ./model { Ratio, ratio }

fn with_tool(scene: fn()) { scenarios.run(main, autostart: false, scene) }

// Small enough to work out by hand. At a rate of 50%, a check finds a defect 40% of the time, so
// 60% of the checks are spot checks, and 100 checks cover 40 + 60 * 2 pieces.
const small = """
  overlook 20%
  limit 1/3
  rates 0% 50%
  level full check all passes 1
  level spot check 1/2
  """

const small_report = """
  Outgoing limit: 1/3 of shipped pieces defective
  Overlooked: 20% of the defects that are checked

  The plan as described
  =====================

  Level  Checks  Relaxes                        If a defect is found
  full   all     to spot after 1 pass in a row  starts again
  spot   1/2     never                          goes to full

  Defect rate   Checked   Removed    Shipped   Escaped  Outgoing  Limit
           0%  50.0000%   0.0000%  100.0000%   0.0000%   0.0000%  met
          50%  62.5000%  25.0000%   75.0000%  25.0000%  33.3334%  met

  Defect rate  Made in full  Made in spot
           0%       0.0000%     100.0000%
          50%      25.0000%      75.0000%

  Mean workload: 56.2500% of pieces checked
  ACCEPTED: it meets the limit at every listed defect rate.

  """

test "a plan that's exactly at the limit is accepted, from a file or standard input"
    with scenarios {
  with_tool(() => {
    write_file("study", small)
    expect run_command("study") == CommandResult { stdout: small_report }
    expect run_command("-", input: small) == CommandResult { stdout: small_report }
  })
}

test "a plan that's over the limit by less than is printed is rejected" with scenarios {
  with_tool(() => {
    result = run_command("- --places 1", input: small.replace("1/3", "33.33333333333333333333%"))
    expect result.exit_code == 1
    expect result.stdout.contains("25.0%     33.4%  OVER\n")
    expect result.stdout.ends_with("REJECTED: it's over the limit when the defect rate is 50%.\n")
  })
}

test "a rejection names every rate that's over the limit, and no other" with scenarios {
  with_tool(() => {
    result =
      run_command("-", input: small.replace("0% 50%", "90% 0% 60% 50% 2/3\nweights 1 1 0 1 1"))
    expect result.exit_code == 1
    expect result.stdout.ends_with(
      "REJECTED: it's over the limit when the defect rate is 90% or 60% or 2/3.\n"
    )
  })
}

test "defects that reach the customer are never rounded down to nothing" with scenarios {
  with_tool(() => {
    result = run_command("- --places 0", input: small.replace("0% 50%", "1ppm"))
    expect result.stdout.contains("0.0001%      50%       0%     100%       1%        1%  met\n")
  })
}

test "the figures are still exact at the most places that can be asked for" with scenarios {
  with_tool(() => {
    result = run_command("- --places 255", input: small)
    expect result.stdout.contains("  25.{"0".repeat(255)}%  33.{"3".repeat(254)}4%  met\n")
  })
}

test "--exact adds each figure as a fraction in lowest terms" with scenarios {
  exact = """
    Exactly, at a defect rate of 0%:
      checked   1/2
      removed   0
      shipped   1
      escaped   0
      outgoing  0
    Exactly, at a defect rate of 50%:
      checked   5/8
      removed   1/4
      shipped   3/4
      escaped   1/4
      outgoing  1/3
    Exact mean workload: 9/16
    """
  with_tool(() => {
    expect run_command("- --exact", input: small)
      == CommandResult { stdout: small_report.replace("Mean workload", "{exact}\n\nMean workload") }
  })
}

test "there's no outgoing quality if nothing is shipped" with scenarios {
  with_tool(() => {
    nothing_shipped = small.replace("20%", "0%").replace("50%", "100%")
    result = run_command("- --places 0", input: nothing_shipped)
    expect result.exit_code == 0
    expect result.stdout.contains("100%     100%     100%       0%       0%       n/a  met\n")
    expect run_command("- --exact", input: nothing_shipped).stdout.contains("  outgoing  n/a\n")
  })
}

fn refusal(message: Str) -> CommandResult {
  CommandResult { exit_code: 2, stderr: "spotcheck: {message}\n" }
}

test "bad input exits with 2, and prints no figures" with scenarios {
  with_tool(() => {
    expect run_command("study") == refusal("\"study\": no such file or folder")
    write_file("study", "")
    expect run_command("study") == refusal("study: there's no 'rates' line")
    write_file("study", small.replace("passes 1", "passes x"))
    expect run_command("study") == refusal("study:4: 'x' isn't a count of 1 or more")
    write_file("study", [u8(0xff)])
    expect run_command("study") == refusal("study: this isn't UTF-8 text")
    expect run_command("").exit_code == 2
  })
}

test "a level isn't lost in the comment above it when only a carriage return parts them"
    with scenarios {
  // An editor shows three levels. They break the limit, but would meet it without the middle one.
  input = """
    overlook 0%
    limit 1%
    rates 2%
    level full check all passes 100  # start here
    level skim check 1/50 passes 100
    level spot check 1/2
    """
  with_tool(() => {
    expect run_command("-", input: input).exit_code == 1
    expect run_command("-", input: input.replace("here\n", "here\r"))
      == refusal("-:4: this line has an unusual line break (U+000D) in it; retype it with Enter")
  })
}

test "a plan isn't accepted for rates of 5 and 20 ppm when 5.000ppm may have meant 5000"
    with scenarios {
  input = """
    overlook 5%
    limit 1%
    rates 5.000ppm 20.000ppm
    level full check all passes 100
    level spot check 1/10
    """
  with_tool(() => {
    expect run_command("-", input: input.replace(".", "")).exit_code == 1
    expect run_command("-", input: input) == refusal(
      "-:3: '5.000ppm' reads two ways; write 5000ppm if the point groups thousands, or 5ppm if it's a decimal point"
    )

    in_limit = input.replace("1%", "102.500ppm").replace("5.000ppm 20.000ppm", "0.5%")
    expect run_command("-", input: in_limit) == refusal(
      "-:2: '102.500ppm' reads two ways; write 102500ppm if the point groups thousands, or 102.5ppm if it's a decimal point"
    )
  })
}

test "figures that only look like grouped thousands are read as decimals" with scenarios {
  input = """
    overlook 2.500%
    limit 1%
    rates 0.500ppm 5.5ppm 5.0000ppm 1234.567ppm 20000ppm
    level full check all passes 100
    level spot check 1/10
    """
  production = """
    Defect rate   Checked  Removed    Shipped  Escaped  Outgoing  Limit
       0.00005%  10.0004%  0.0000%  100.0000%  0.0001%   0.0001%  met
       0.00055%  10.0048%  0.0001%   99.9999%  0.0005%   0.0005%  met
        0.0005%  10.0044%  0.0000%  100.0000%  0.0005%   0.0005%  met
     0.1234567%  11.1374%  0.0134%   99.9866%  0.1101%   0.1101%  met
             2%  44.3255%  0.8643%   99.1357%  1.1357%   1.1456%  OVER
    """
  with_tool(() => {
    result = run_command("-", input: input)
    expect result.exit_code == 1
    expect result.stdout.contains("\nOverlooked: 2.5% ") and result.stdout.contains(production)
  })
}

test "a search follows the plan as described, and decides the exit code" with scenarios {
  with_tool(() => {
    found = run_command("-", input: small.replace("1/2", "1/9") + "\nvary check 1/1..1/9 at spot")
    expect found.exit_code == 0
    expect found.stdout.ends_with(
      "REJECTED: it's over the limit when the defect rate is 50%.\n\nSearching 9 plans.\n\n"
        + "The lightest acceptable plan in the range\n=========================================\n"
        + (small_report.cut_text("=\n").1 else panic("the title is underlined"))
    )

    expect run_command("-", input: small + "\nvary check 1/3..1/9 at spot") == CommandResult {
      exit_code: 1,
      stdout: small_report
        + "\nSearching 7 plans.\n"
        + "NONE: no plan in the range meets the limit at every listed defect rate.\n",
    }
  })
}

type Tenths = Int where 0 <= it <= 10
type Places = Int where 0 <= it <= 5
type Weight = Int where 1 <= it <= 9
type DrawnRates = List<(Tenths, Weight)> where 1 <= it.size <= 3

fn conditions_lines(rates: DrawnRates, overlook: Tenths, limit: Tenths) -> Text {
  """
    overlook {overlook}/10
    limit {limit}/20
    rates {rates.map(((rate, _)) => "{rate}/10").join(" ")}
    weights {rates.map(((_, weight)) => "{weight}").join(" ")}

    """
}

// Returns the model's long run at each rate, and its mean workload.
fn modeled(
  levels: [model.Level],
  rates: DrawnRates,
  overlook: Tenths,
) -> (List<model.LongRun>, Ratio) {
  truths = rates.map(((rate, _)) => model.long_run(levels, ratio(rate, 10), ratio(overlook, 10)))
  (truths, model.mean_workload(truths, rates.map(((_, weight)) => Int(weight))))
}

// A number that's been read back from the output. `unit` is what its last digit is worth.
data Printed { value: Ratio, unit: Ratio }

// Reads a percentage such as "12.50%", or a count such as "1,005".
fn Printed.new(text: Str) -> Printed {
  if text.strip_suffix("%") is some(number) {
    units = number.replace(".", "").to_int() else panic("a percentage")
    scale = 10.pow((number.cut('.').1?.size else 0) + 2)
    return Printed { value: ratio(units, scale), unit: ratio(1, scale) }
  }

  count = text.replace(",", "").to_int() else panic("a count")
  expect text == count.with_commas()
  Printed { value: ratio(count), unit: ratio(1) }
}

// Expects the number's last digit to be worth `unit`, and returns how many of those it's too high.
fn excess(text: Str, truth: Ratio, unit: Ratio) -> Ratio {
  printed = Printed(text)
  expect printed.unit == unit
  printed.value.sub(truth).div(unit)
}

// Each of these says whether a number with this excess was rounded in that way.
fn is_nearest(error: Ratio) -> Bool {
  not error.add(ratio(1, 2)).is_negative() and not ratio(1, 2).sub(error).is_negative()
}

fn is_half_up(error: Ratio) -> Bool { is_nearest(error) and error != ratio(-1, 2) }

fn is_rounded_up(error: Ratio) -> Bool {
  not error.is_negative() and error.sub(ratio(1)).is_negative()
}

test "every printed figure and the verdict are those of the piece-by-piece model" (
  drawn: model.DrawnLevels,
  rates: DrawnRates,
  overlook: Tenths,
  limit: Tenths,
  places: Places,
) with scenarios {
  levels = model.levels_for_file(drawn)
  input = conditions_lines(rates, overlook, limit) + model.level_lines(levels)
  with_tool(() => {
    result = run_command("- --places {places}", input: input)
    [_, _, _, production, made, ending] =
      result.stdout.split_text("\n\n").list() else panic("a report has six paragraphs")
    expect production.lines().size == rates.size + 1 and made.lines().size == rates.size + 1

    (truths, workload) = modeled(levels, rates, overlook)
    unit = ratio(1, 10.pow(places + 2))
    var failing = List<Text>()
    for at, truth in truths {
      label = "{rates[at].0 * 10}%"
      is_over = truth.is_over(ratio(limit, 20))
      if is_over { failing.push(label) }

      cells = production.lines()[at + 1].words().list()
      expect cells[0] == label and cells[6..] == [if is_over { "OVER" } else { "met" }]
      expect is_nearest(excess(cells[1], truth.checked, unit))
      expect is_nearest(excess(cells[2], truth.removed, unit))
      expect is_nearest(excess(cells[3], truth.shipped, unit))
      expect is_rounded_up(excess(cells[4], truth.escaped, unit))
      if truth.shipped == ratio(0) {
        expect cells[5] == "n/a"
      } else {
        expect is_rounded_up(excess(cells[5], truth.escaped.div(truth.shipped), unit))
      }

      shares = made.lines()[at + 1].words().list()
      expect shares[0] == label and shares.size == levels.size + 1
      for level, share in truth.at_level {
        expect is_nearest(excess(shares[level + 1], share, unit))
      }
    }

    [mean, verdict] = ending.lines() else panic("a report ends with two lines")
    expect is_nearest(excess(mean.words().list()[2], workload, unit))
    expect (result.exit_code, verdict)
      == if failing.is_empty() {
        (0, "ACCEPTED: it meets the limit at every listed defect rate.")
      } else {
        (1, "REJECTED: it's over the limit when the defect rate is {failing.join(" or ")}.")
      }
  })
}

type Few = Int where 1 <= it <= 4
type TwoOrThreeLevels = List<model.DrawnLevel> where 2 <= it.size <= 3

// Writes a share as --exact does.
fn as_fraction(share: Ratio) -> Text {
  if share.bottom == ratio(1).bottom { "{share.top}" } else { "{share.top}/{share.bottom}" }
}

test "--exact prints the model's figures, each under its own rate" (
  drawn: TwoOrThreeLevels,
  rates: DrawnRates,
  overlook: Tenths,
) with scenarios {
  levels = model.levels_for_file(drawn)
  var expected = ""
  for (rate, _) in rates {
    truth = model.long_run(levels, ratio(rate, 10), ratio(overlook, 10))
    outgoing = if truth.shipped == ratio(0) {
      "n/a"
    } else {
      as_fraction(truth.escaped.div(truth.shipped))
    }

    expected.add("""
      Exactly, at a defect rate of {rate * 10}%:
        checked   {as_fraction(truth.checked)}
        removed   {as_fraction(truth.removed)}
        shipped   {as_fraction(truth.shipped)}
        escaped   {as_fraction(truth.escaped)}
        outgoing  {outgoing}

      """)
  }

  input = conditions_lines(rates, overlook, limit: 1) + model.level_lines(levels)
  with_tool(() => {
    expect run_command("- --exact", input: input).stdout.contains("\n\n{expected}Exact mean")
  })
}

test "a search prints the model's lightest plan, just as it would if that were described" (
  drawn: TwoOrThreeLevels,
  rates: DrawnRates,
  overlook: Tenths,
  limit: Tenths,
  places: Places,
  passes: [Few; 2],
  one_ins: [Few; 2],
) with scenarios {
  levels = model.levels_for_file(drawn)
  last = levels.size - 1
  var best: (List<model.Level>, Ratio)? = none, left_out = 0
  for count in passes {
    for one_in in one_ins {
      var tried = levels
      tried[0].passes = count
      tried[last].check = ratio(1, one_in)
      if tried.any(level => tried[level.tighten].check.sub(level.check).is_negative()) {
        left_out += 1
        continue
      }

      (truths, workload) = modeled(tried, rates, overlook)
      if truths.any(truth => truth.is_over(ratio(limit, 20))) { continue }
      if best is some((_, least)) and not workload.sub(least).is_negative() { continue }
      best = (tried, workload)
    }
  }

  conditions = conditions_lines(rates, overlook, limit)
  described = conditions + model.level_lines(levels)
  vary_lines = """
    vary passes {passes[0]} {passes[1]} at L0
    vary check 1/{one_ins[0]} 1/{one_ins[1]} at L{last}
    """
  command = "- --exact --places {places}"
  with_tool(() => {
    var before = run_command(command, input: described).stdout + "\nSearching 4 plans.\n"
    if left_out > 0 {
      before.add("Left out: {left_out} plans that would check less after a defect is found.\n")
    }

    result = run_command(command, input: described + vary_lines)
    (winner, workload) = best else {
      expect result == CommandResult {
        exit_code: 1,
        stdout: before
          + "NONE: no {if left_out > 0 { "other " } else { "" }}plan "
          + "in the range meets the limit at every listed defect rate.\n",
      }

      return
    }

    alone = run_command(command, input: conditions + model.level_lines(winner)).stdout
    expect result == CommandResult {
      stdout: before
        + "\nThe lightest acceptable plan in the range\n{"=".repeat(41)}\n"
        + (alone.cut_text("=\n").1 else panic("the title is underlined")),
    }

    expect alone.contains("\nExact mean workload: {as_fraction(workload)}\n")
  })
}

test "a span to cover decides the verdict and the search" with scenarios {
  input = """
    overlook 5%
    limit 1%
    rates 0.2% 0.5% 1% 2% 4%
    weights 60 25 10 4 1
    cover 0%..5%
    level screening check all passes 100
    level spot check 1/10
    vary passes 10..500 at screening
    vary check 1/2..1/20 at spot
    """
  stdout = """
    Outgoing limit: 1% of shipped pieces defective
    Overlooked: 5% of the defects that are checked

    The plan as described
    =====================

    Level      Checks  Relaxes                            If a defect is found
    screening  all     to spot after 100 passes in a row  starts again
    spot       1/10    never                              goes to screening

    Defect rate   Checked  Removed   Shipped  Escaped  Outgoing  Limit
           0.2%  11.8465%  0.0225%  99.9775%  0.1775%   0.1776%  met
           0.5%  15.1730%  0.0721%  99.9279%  0.4280%   0.4283%  met
             1%  22.3969%  0.2128%  99.7872%  0.7873%   0.7890%  met
             2%  43.0713%  0.8184%  99.1816%  1.1817%   1.1914%  OVER
             4%  84.2488%  3.2015%  96.7985%  0.7986%   0.8250%  met

    Defect rate  Made in screening  Made in spot
           0.2%            2.0517%      97.9483%
           0.5%            5.7478%      94.2522%
             1%           13.7744%      86.2256%
             2%           36.7459%      63.2541%
             4%           82.4987%      17.5013%

    Mean workload: 15.7062% of pieces checked
    Worst outgoing from 0% to 5%: 1.2144% at a defect rate of 2.3085%
    REJECTED: it's over the limit when the defect rate is from 1.3826% to 3.4312%.

    Searching 9,329 plans.

    The lightest acceptable plan in the range
    =========================================

    Level      Checks  Relaxes                            If a defect is found
    screening  all     to spot after 166 passes in a row  starts again
    spot       1/20    never                              goes to screening

    Defect rate   Checked  Removed   Shipped  Escaped  Outgoing  Limit
           0.2%   6.7312%  0.0128%  99.9872%  0.1873%   0.1873%  met
           0.5%  10.3952%  0.0494%  99.9506%  0.4507%   0.4509%  met
             1%  20.4256%  0.1940%  99.8060%  0.8060%   0.8076%  met
             2%  55.9691%  1.0634%  98.9366%  0.9366%   0.9467%  met
             4%  97.0302%  3.6871%  96.3129%  0.3129%   0.3249%  met

    Defect rate  Made in screening  Made in spot
           0.2%            1.8223%      98.1777%
           0.5%            5.6792%      94.3208%
             1%           16.2375%      83.7625%
             2%           53.6517%      46.3483%
             4%           96.8739%       3.1261%

    Mean workload: 11.8891% of pieces checked
    Worst outgoing from 0% to 5%: 0.9979% at a defect rate of 1.6489%
    ACCEPTED: it meets the limit at every listed defect rate, and at every whole ppm from 0% to 5%.

    """
  with_tool(() => {
    expect run_command("-", input: input) == CommandResult { stdout }
  })
}

test "a mistake in the cover line is bad input, and the message gives the line" with scenarios {
  with_tool(() => {
    expect run_command("-", input: "{small}\ncover 5%..1%")
      == refusal("-:6: '5%..1%' has to start with its lower end")
    expect run_command("-", input: "{small}\ncover 0ppm..50.000ppm") == refusal(
      "-:6: '50.000ppm' reads two ways; write 50000ppm if the point groups thousands, or 50ppm if it's a decimal point"
    )
  })
}

test "a plan with two peaks fails around each, and the search clears both" with scenarios {
  input = """
    overlook 2%
    limit 0.44%
    rates 0.1% 0.3% 1% 5%
    cover 0ppm..1/10
    level full check all passes 60
    level half check 1/2 passes 600
    level spot check 1/100
    vary passes 50..90 by 5 at full
    vary passes 500..700 by 25 at half
    """
  stdout = """
    Outgoing limit: 0.44% of shipped pieces defective
    Overlooked: 2% of the defects that are checked

    The plan as described
    =====================

    Level  Checks  Relaxes                            If a defect is found
    full   all     to half after 60 passes in a row   starts again
    half   1/2     to spot after 600 passes in a row  goes to full
    spot   1/100   never                              goes to full

    Defect rate     Checked    Removed     Shipped    Escaped   Outgoing  Limit
           0.1%   1.877897%  0.001840%  99.998160%  0.098160%  0.098162%  met
           0.3%   6.299116%  0.018519%  99.981481%  0.281481%  0.281533%  met
             1%  58.782726%  0.576071%  99.423929%  0.423930%  0.426386%  met
             5%  95.322370%  4.670796%  95.329204%  0.329204%  0.345334%  met

    Defect rate  Made in full  Made in half  Made in spot
           0.1%     0.107288%     1.574862%    98.317851%
           0.3%     1.020048%     8.753608%    90.226344%
             1%    26.227176%    64.934331%     8.838493%
             5%    90.644740%     9.355260%     0.000000%

    Mean workload: 40.570527% of pieces checked
    Worst outgoing from 0% to 10%: 0.512823% at a defect rate of 2.3402%
    REJECTED: it's over the limit when the defect rate is from 0.5896% to 0.798% or from 1.248% to 3.7649%.

    Searching 81 plans.

    The lightest acceptable plan in the range
    =========================================

    Level  Checks  Relaxes                            If a defect is found
    full   all     to half after 70 passes in a row   starts again
    half   1/2     to spot after 600 passes in a row  goes to full
    spot   1/100   never                              goes to full

    Defect rate     Checked    Removed     Shipped    Escaped   Outgoing  Limit
           0.1%   1.896049%  0.001858%  99.998142%  0.098142%  0.098144%  met
           0.3%   6.475152%  0.019037%  99.980963%  0.280964%  0.281017%  met
             1%  61.146488%  0.599236%  99.400764%  0.400765%  0.403181%  met
             5%  97.116440%  4.758706%  95.241294%  0.241295%  0.253351%  met

    Defect rate  Made in full  Made in half  Made in spot
           0.1%     0.125767%     1.574570%    98.299662%
           0.3%     1.206003%     8.737162%    90.056835%
             1%    30.457960%    61.210424%     8.331616%
             5%    94.232881%     5.767119%     0.000000%

    Mean workload: 41.658532% of pieces checked
    Worst outgoing from 0% to 10%: 0.439311% at a defect rate of 1.9978%
    ACCEPTED: it meets the limit at every listed defect rate, and at every whole ppm from 0% to 10%.

    """
  with_tool(() => {
    expect run_command("- --places 6", input: input) == CommandResult { stdout }
  })
}

test "a listed rate between two whole ppm may be the worst, and an interval by itself"
    with scenarios {
  input = """
    overlook 0%
    limit 60660190551/353553500000
    rates 10% 58.57864%
    cover 1/3..2/3
    level full check all passes 2
    level spot check 1/2
    """
  stdout = """
    Outgoing limit: 60660190551/353553500000 of shipped pieces defective
    Overlooked: 0% of the defects that are checked

    The plan as described
    =====================

    Level  Checks  Relaxes                          If a defect is found
    full   all     to spot after 2 passes in a row  starts again
    spot   1/2     never                            goes to full

    Defect rate   Checked   Removed   Shipped  Escaped  Outgoing  Limit
            10%  55.2486%   5.5249%  94.4751%  4.4752%   4.7369%  met
      58.57864%  85.3553%  50.0000%  50.0000%  8.5787%  17.1573%  OVER

    Defect rate  Made in full  Made in spot
            10%      10.4972%      89.5028%
      58.57864%      70.7107%      29.2893%

    Exactly, at a defect rate of 10%:
      checked   100/181
      removed   10/181
      shipped   171/181
      escaped   81/1810
      outgoing  9/190
    Exactly, at a defect rate of 58.57864%:
      checked   1562500000000/1830582666289
      removed   915291250000/1830582666289
      shipped   915291416289/1830582666289
      escaped   196298974984793337/2288228332861250000
      outgoing  379126083711/2209708750000
    Exact mean workload: 232935383314450/331335462598309
    Exact worst outgoing: 379126083711/2209708750000

    Mean workload: 70.3020% of pieces checked
    Worst outgoing from 1/3 to 2/3: 17.1573% at a defect rate of 58.57864%
    REJECTED: it's over the limit when the defect rate is 58.57864%.

    """
  with_tool(() => {
    expect run_command("- --exact", input: input) == CommandResult { exit_code: 1, stdout }
  })
}

test "a rejection names the listed rates outside the span first" with scenarios {
  input = """
    overlook 5%
    limit 1%
    rates 30% 2% 0.5% 1.3%
    cover 1/70..1/45
    level full check all passes 100
    level light check 1/20 passes 30
    level steady check 1/5 tighten light
    """
  stdout = """
    Outgoing limit: 1% of shipped pieces defective
    Overlooked: 5% of the defects that are checked

    The plan as described
    =====================

    Level   Checks  Relaxes                             If a defect is found
    full    all     to light after 100 passes in a row  starts again
    light   1/20    to steady after 30 passes in a row  goes to full
    steady  1/5     never                               goes to light

    Defect rate  Checked  Removed  Shipped  Escaped  Outgoing  Limit
            30%  100.00%   28.50%   71.50%    1.51%     2.10%  OVER
             2%   25.11%    0.48%   99.52%    1.53%     1.54%  OVER
           0.5%   15.28%    0.07%   99.93%    0.43%     0.43%  met
           1.3%   16.93%    0.21%   99.79%    1.10%     1.10%  OVER

    Defect rate  Made in full  Made in light  Made in steady
            30%       100.00%          0.00%           0.00%
             2%        18.02%         62.04%          19.94%
           0.5%         1.15%         37.61%          61.24%
           1.3%         7.35%         59.65%          33.00%

    Mean workload: 39.33% of pieces checked
    Worst outgoing from 1/70 to 1/45: 1.63% at a defect rate of 1/45
    REJECTED: it's over the limit when the defect rate is 30% or 1.3% or from 1/70 to 1/45.

    """
  with_tool(() => {
    expect run_command("- --places 2", input: input) == CommandResult { exit_code: 1, stdout }
  })
}

test "a plan that lets nothing escape is at its worst at the lowest rate" with scenarios {
  input = """
    overlook 0%
    limit 0%
    rates 1% 100%
    cover 0%..100%
    level full check all
    """
  stdout = """
    Outgoing limit: 0% of shipped pieces defective
    Overlooked: 0% of the defects that are checked

    The plan as described
    =====================

    Level  Checks  Relaxes  If a defect is found
    full   all     never    starts again

    Defect rate    Checked    Removed   Shipped  Escaped  Outgoing  Limit
             1%  100.0000%    1.0000%  99.0000%  0.0000%   0.0000%  met
           100%  100.0000%  100.0000%   0.0000%  0.0000%       n/a  met

    Defect rate  Made in full
             1%     100.0000%
           100%     100.0000%

    Mean workload: 100.0000% of pieces checked
    Worst outgoing from 0% to 100%: 0.0000% at a defect rate of 0%
    ACCEPTED: it meets the limit at every listed defect rate, and at every whole ppm from 0% to 100%.

    """
  with_tool(() => {
    expect run_command("-", input: input) == CommandResult { stdout }
  })
}

test "it says when even checking every piece can't cover the span, and carries on" with scenarios {
  input = """
    overlook 5%
    limit 1%
    rates 0.5% 1%
    cover 0%..100%
    level full check all passes 100
    level spot check 1/10
    vary passes 100..300 by 100 at full
    """
  stdout = """
    Outgoing limit: 1% of shipped pieces defective
    Overlooked: 5% of the defects that are checked
    Even checking every piece meets the limit only up to a defect rate of 16.8067%.

    The plan as described
    =====================

    Level  Checks  Relaxes                            If a defect is found
    full   all     to spot after 100 passes in a row  starts again
    spot   1/10    never                              goes to full

    Defect rate   Checked  Removed   Shipped  Escaped  Outgoing  Limit
           0.5%  15.1730%  0.0721%  99.9279%  0.4280%   0.4283%  met
             1%  22.3969%  0.2128%  99.7872%  0.7873%   0.7890%  met

    Defect rate  Made in full  Made in spot
           0.5%       5.7478%      94.2522%
             1%      13.7744%      86.2256%

    Mean workload: 18.7850% of pieces checked
    Worst outgoing from 0% to 100%: 100.0000% at a defect rate of 100%
    REJECTED: it's over the limit when the defect rate is from 1.3826% to 3.4312% or from 16.8067% to 100%.

    Searching 3 plans.
    NONE: no plan in the range meets the limit at every listed defect rate, and from 0% to 100%.

    """
  with_tool(() => {
    expect run_command("-", input: input) == CommandResult { exit_code: 1, stdout }
  })
}

test "checking every piece is judged at the span's upper end, which may be exactly at the limit"
    with scenarios {
  // With half the defects overlooked, checking every piece ships 1/3 at a rate of 50%.
  half_blind = small.replace("20%", "50%")
  warning = "Even checking every piece meets the limit only up to a defect rate of 50%.\n"
  with_tool(() => {
    expect run_command("-", input: "{half_blind}\ncover 0%..50.00001%").stdout.contains(warning)
    expect not run_command("-", input: "{half_blind}\ncover 0%..50%").stdout.contains("Even")
  })
}

test "both plans are given in pieces too" with scenarios {
  input = """
    overlook 5%
    limit 1%
    rates 0.2% 0.5% 1% 2% 4%
    weights 60 25 10 4 1
    cover 0%..5%
    pieces 24000
    level screening check all passes 100
    level spot check 1/10
    vary passes 150..180 at screening
    vary check 1/10..1/20 at spot
    """
  stdout = """
    Outgoing limit: 1% of shipped pieces defective
    Overlooked: 5% of the defects that are checked

    The plan as described
    =====================

    Level      Checks  Relaxes                            If a defect is found
    screening  all     to spot after 100 passes in a row  starts again
    spot       1/10    never                              goes to screening

    Defect rate   Checked  Removed   Shipped  Escaped  Outgoing  Limit
           0.2%  11.8465%  0.0225%  99.9775%  0.1775%   0.1776%  met
           0.5%  15.1730%  0.0721%  99.9279%  0.4280%   0.4283%  met
             1%  22.3969%  0.2128%  99.7872%  0.7873%   0.7890%  met
             2%  43.0713%  0.8184%  99.1816%  1.1817%   1.1914%  OVER
             4%  84.2488%  3.2015%  96.7985%  0.7986%   0.8250%  met

    Defect rate  Made in screening  Made in spot
           0.2%            2.0517%      97.9483%
           0.5%            5.7478%      94.2522%
             1%           13.7744%      86.2256%
             2%           36.7459%      63.2541%
             4%           82.4987%      17.5013%

    In 24,000 pieces made:
    Defect rate  Checked  Removed  Shipped  Escaped
           0.2%    2,843        5   23,995       43
           0.5%    3,642       17   23,983      103
             1%    5,375       51   23,949      189
             2%   10,337      196   23,804      284
             4%   20,220      768   23,232      192

    Mean workload: 15.7062% of pieces checked, or 3,769 in 24,000
    Worst outgoing from 0% to 5%: 1.2144% at a defect rate of 2.3085%
    REJECTED: it's over the limit when the defect rate is from 1.3826% to 3.4312%.

    Searching 341 plans.

    The lightest acceptable plan in the range
    =========================================

    Level      Checks  Relaxes                            If a defect is found
    screening  all     to spot after 166 passes in a row  starts again
    spot       1/20    never                              goes to screening

    Defect rate   Checked  Removed   Shipped  Escaped  Outgoing  Limit
           0.2%   6.7312%  0.0128%  99.9872%  0.1873%   0.1873%  met
           0.5%  10.3952%  0.0494%  99.9506%  0.4507%   0.4509%  met
             1%  20.4256%  0.1940%  99.8060%  0.8060%   0.8076%  met
             2%  55.9691%  1.0634%  98.9366%  0.9366%   0.9467%  met
             4%  97.0302%  3.6871%  96.3129%  0.3129%   0.3249%  met

    Defect rate  Made in screening  Made in spot
           0.2%            1.8223%      98.1777%
           0.5%            5.6792%      94.3208%
             1%           16.2375%      83.7625%
             2%           53.6517%      46.3483%
             4%           96.8739%       3.1261%

    In 24,000 pieces made:
    Defect rate  Checked  Removed  Shipped  Escaped
           0.2%    1,615        3   23,997       45
           0.5%    2,495       12   23,988      109
             1%    4,902       47   23,953      194
             2%   13,433      255   23,745      225
             4%   23,287      885   23,115       76

    Mean workload: 11.8891% of pieces checked, or 2,853 in 24,000
    Worst outgoing from 0% to 5%: 0.9979% at a defect rate of 1.6489%
    ACCEPTED: it meets the limit at every listed defect rate, and at every whole ppm from 0% to 5%.

    """
  with_tool(() => {
    expect run_command("-", input: input) == CommandResult { stdout }
  })
}

test "half a piece that's checked goes up, and so does any part of one that escapes"
    with scenarios {
  input = """
    pieces 1005
    overlook 5%
    limit 1%
    rates 0% 0.01%
    weights 1 0
    level screening check all passes 100
    level spot check 1/10
    """
  stdout = """
    Outgoing limit: 1% of shipped pieces defective
    Overlooked: 5% of the defects that are checked

    The plan as described
    =====================

    Level      Checks  Relaxes                            If a defect is found
    screening  all     to spot after 100 passes in a row  starts again
    spot       1/10    never                              goes to screening

    Defect rate   Checked  Removed    Shipped  Escaped  Outgoing  Limit
             0%  10.0000%  0.0000%  100.0000%  0.0000%   0.0000%  met
          0.01%  10.0858%  0.0010%   99.9990%  0.0091%   0.0091%  met

    Defect rate  Made in screening  Made in spot
             0%            0.0000%     100.0000%
          0.01%            0.0954%      99.9046%

    In 1,005 pieces made:
    Defect rate  Checked  Removed  Shipped  Escaped
             0%      101        0    1,005        0
          0.01%      101        0    1,005        1

    Mean workload: 10.0000% of pieces checked, or 101 in 1,005
    ACCEPTED: it meets the limit at every listed defect rate.

    """
  with_tool(() => {
    expect run_command("-", input: input) == CommandResult { stdout }
  })
}

test "counts may run to billions, and --places doesn't affect them" with scenarios {
  input = """
    overlook 5%
    limit 1%
    rates 0.5% 1% 4%
    cover 0%..5%
    level screening check all passes 100
    level spot check 1/10
    pieces 5000000000  # a year, at every plant
    """
  stdout = """
    Outgoing limit: 1% of shipped pieces defective
    Overlooked: 5% of the defects that are checked

    The plan as described
    =====================

    Level      Checks  Relaxes                            If a defect is found
    screening  all     to spot after 100 passes in a row  starts again
    spot       1/10    never                              goes to screening

    Defect rate  Checked  Removed  Shipped  Escaped  Outgoing  Limit
           0.5%    15.2%     0.1%    99.9%     0.5%      0.5%  met
             1%    22.4%     0.2%    99.8%     0.8%      0.8%  met
             4%    84.2%     3.2%    96.8%     0.8%      0.9%  met

    Defect rate  Made in screening  Made in spot
           0.5%               5.7%         94.3%
             1%              13.8%         86.2%
             4%              82.5%         17.5%

    In 5,000,000,000 pieces made:
    Defect rate        Checked      Removed        Shipped     Escaped
           0.5%    758,652,245    3,603,598  4,996,396,402  21,396,402
             1%  1,119,846,326   10,638,540  4,989,361,460  39,361,460
             4%  4,212,440,319  160,072,732  4,839,927,268  39,927,268

    Mean workload: 40.6% of pieces checked, or 2,030,312,963 in 5,000,000,000
    Worst outgoing from 0% to 5%: 1.3% at a defect rate of 2.3085%
    REJECTED: it's over the limit when the defect rate is from 1.3826% to 3.4312%.

    """
  with_tool(() => {
    expect run_command("- --places 1", input: input) == CommandResult { exit_code: 1, stdout }
  })
}

test "the counts for one piece come before the exact figures, and add none of their own"
    with scenarios {
  input = """
    overlook 0%
    limit 10%
    rates 10% 100%
    pieces 1
    level full check all passes 2
    level spot check 1/4
    """
  stdout = """
    Outgoing limit: 10% of shipped pieces defective
    Overlooked: 0% of the defects that are checked

    The plan as described
    =====================

    Level  Checks  Relaxes                          If a defect is found
    full   all     to spot after 2 passes in a row  starts again
    spot   1/4     never                            goes to full

    Defect rate    Checked    Removed   Shipped  Escaped  Outgoing  Limit
            10%   29.1545%    2.9155%  97.0845%  7.0846%   7.2973%  met
           100%  100.0000%  100.0000%   0.0000%  0.0000%       n/a  met

    Defect rate  Made in full  Made in spot
            10%       5.5394%      94.4606%
           100%     100.0000%       0.0000%

    In 1 piece made:
    Defect rate  Checked  Removed  Shipped  Escaped
            10%        0        0        1        1
           100%        1        1        0        0

    Exactly, at a defect rate of 10%:
      checked   100/343
      removed   10/343
      shipped   333/343
      escaped   243/3430
      outgoing  27/370
    Exactly, at a defect rate of 100%:
      checked   1
      removed   1
      shipped   0
      escaped   0
      outgoing  n/a
    Exact mean workload: 443/686

    Mean workload: 64.5773% of pieces checked, or 1 in 1
    ACCEPTED: it meets the limit at every listed defect rate.

    """
  with_tool(() => {
    expect run_command("- --exact", input: input) == CommandResult { stdout }
  })
}

test "only the plan as described is counted if the search finds none" with scenarios {
  input = """
    overlook 10%
    limit 0.1%
    rates 2%
    pieces 8000
    level full check all passes 50
    level half check 1/2 passes 50
    level spot check 1/8
    vary passes 50 500 at full half
    """
  stdout = """
    Outgoing limit: 0.1% of shipped pieces defective
    Overlooked: 10% of the defects that are checked

    The plan as described
    =====================

    Level  Checks  Relaxes                           If a defect is found
    full   all     to half after 50 passes in a row  starts again
    half   1/2     to spot after 50 passes in a row  goes to full
    spot   1/8     never                             goes to full

    Defect rate   Checked  Removed   Shipped  Escaped  Outgoing  Limit
             2%  42.0360%  0.7566%  99.2434%  1.2434%   1.2529%  OVER

    Defect rate  Made in full  Made in half  Made in spot
             2%      25.0850%      20.2310%      54.6840%

    In 8,000 pieces made:
    Defect rate  Checked  Removed  Shipped  Escaped
             2%    3,363       61    7,939      100

    Mean workload: 42.0360% of pieces checked, or 3,363 in 8,000
    REJECTED: it's over the limit when the defect rate is 2%.

    Searching 2 plans.
    NONE: no plan in the range meets the limit at every listed defect rate.

    """
  with_tool(() => {
    expect run_command("-", input: input) == CommandResult { exit_code: 1, stdout }
  })
}

test "a mistake in the pieces line is bad input, and the message gives the line" with scenarios {
  usage = "4: 'pieces' takes one whole number of 1 or more, in digits alone, such as 24000"
  (lines, message) = each(
    ("pieces 24.000", usage),
    ("pieces 0", usage),
    ("pieces 24000\npieces 24000", "5: 'pieces' is given twice"),
  )
  input = """
    overlook 5%
    limit 1%
    rates 1%
    {lines}
    level screening check all passes 100
    level spot check 1/10
    """
  with_tool(() => {
    write_file("study.txt", input)
    expect run_command("study.txt") == refusal("study.txt:{message}")
  })
}

test "no more pieces are removed and shipped than are made, when both end in a half"
    with scenarios {
  // Exactly 9.5 are removed, and 990.5 are shipped.
  input = "overlook 5%\nlimit 1%\nrates 1%\npieces 1000\nlevel full check all"
  with_tool(() => {
    expect run_command("-", input: input).stdout
      .contains("\n         1%    1,000       10      990        1\n")
  })
}

type Made = Int where it >= 1

// Returns how many pieces a printed count is above this share of those made.
fn surplus(text: Str, share: Ratio, made: Made) -> Ratio {
  excess(text, share.mul(ratio(made)), ratio(1))
}

test "every printed count is that of the piece-by-piece model" (
  drawn: TwoOrThreeLevels,
  rates: DrawnRates,
  overlook: Tenths,
  made: Made,
) with scenarios {
  levels = model.levels_for_file(drawn)
  input =
    "pieces {made}\n" + conditions_lines(rates, overlook, limit: 1) + model.level_lines(levels)
  with_tool(() => {
    [_, _, _, _, _, counted, ending] = run_command("-", input: input).stdout
        .split_text("\n\n")
        .list()
      else panic("a report has seven paragraphs")
    expect counted.lines()[0] == "In {made.with_noun("piece")} made:"
    expect counted.lines().size == rates.size + 2

    (truths, workload) = modeled(levels, rates, overlook)
    for at, truth in truths {
      [label, checked, removed, shipped, escaped] =
        counted.lines()[at + 2].words().list() else panic("a row has five cells")
      expect label == "{rates[at].0 * 10}%"
      expect is_half_up(surplus(checked, truth.checked, made))
      expect is_half_up(surplus(removed, truth.removed, made))

      // Shipped is out by as much the other way, so the two add up to what's made.
      expect surplus(shipped, truth.shipped, made).add(surplus(removed, truth.removed, made))
        == ratio(0)

      expect is_rounded_up(surplus(escaped, truth.escaped, made))
    }

    mean = ending.lines()[0].words().list()
    expect is_half_up(surplus(mean[7], workload, made)) and mean[8..] == ["in", made.with_commas()]
  })
}

fn without_counts(output: Str) -> Text {
  paragraphs = output.split_text("\n\n").filter(paragraph => not paragraph.starts_with("In "))
  paragraphs.join("\n\n").split('\n').map(line => line.cut_text(", or ").0).join("\n")
}

test "a pieces line changes no other figure, verdict, search result or exit code" (
  drawn: TwoOrThreeLevels,
  rates: DrawnRates,
  overlook: Tenths,
  limit: Tenths,
  places: Places,
  has_span: Bool,
  made: Made,
) with scenarios {
  input = conditions_lines(rates, overlook, limit)
    + model.level_lines(model.levels_for_file(drawn))
    + "vary passes 1 4 at L0\nvary check 1/1 1/3 at L1\n"
    + if has_span { "cover 10%..10.01%\n" } else { "" }
  command = "- --exact --places {places}"
  with_tool(() => {
    counted = run_command(command, input: "{input}pieces {made}")
    expect CommandResult { ..counted, stdout: without_counts(counted.stdout) }
      == run_command(command, input: input)
  })
}

test "ACCEPTED speaks only of whole ppm, since the plan may be over the limit between them"
    with scenarios {
  input = """
    overlook 2%
    limit 3.4ppm
    rates 1ppm
    cover 0%..50ppm
    level full check all passes 334757
    level spot check 1/10
    """
  stdout = """
    Outgoing limit: 0.00034% of shipped pieces defective
    Overlooked: 2% of the defects that are checked

    The plan as described
    =====================

    Level  Checks  Relaxes                                If a defect is found
    full   all     to spot after 334,757 passes in a row  starts again
    spot   1/10    never                                  goes to full

    Defect rate   Checked  Removed    Shipped  Escaped  Outgoing  Limit
        0.0001%  13.3639%  0.0000%  100.0000%  0.0001%   0.0001%  met

    Defect rate  Made in full  Made in spot
        0.0001%       3.7376%      96.2624%

    Mean workload: 13.3639% of pieces checked
    Worst outgoing from 0% to 0.005%: 0.0004% at a defect rate of 0.0007%
    ACCEPTED: it meets the limit at every listed defect rate, and at every whole ppm from 0% to 0.005%.

    """
  with_tool(() => {
    expect run_command("- --places 4", input: input) == CommandResult { stdout }
  })
}

fn word_after(words: Str, text: Str) -> Str {
  text.cut_text(words).1?.words().first() else panic("the words are printed")
}

type Several = Int where 2 <= it <= 10

test "every rate that an ACCEPTED line vouches for meets the limit when it's listed" (
  passes: Several,
  one_in: Several,
) with scenarios {
  plan = "overlook 0%\nlevel full check all passes {passes}\nlevel spot check 1/{one_in}\n"
  covered = "{plan}rates 0%\ncover 0%..100%\n"
  with_tool(() => {
    // The tightest limit that's accepted leaves no room for a peak between two covered rates.
    loose = run_command("- --exact", input: "{covered}limit 100%").stdout
    limit = "limit {word_after("Exact worst outgoing:", loose)}"
    vouched = run_command("-", input: covered + limit).stdout.cut_text("\nACCEPTED: ").1
      else panic("a plan that's exactly at the limit is accepted")

    // Try the rates around the worst, in tenths of a ppm, as a customer who read that line might.
    worst = word_after("% at a defect rate of", loose).trim_suffix("%").to_float()
    peak = ((worst else panic("a percentage")) * 100_000.0).round().to_int() else panic("a rate")
    step = if vouched.contains("at every whole ppm from") { 10 } else { 1 }
    rates = List.filled_by(21, at => "{peak + (at - 10) * step}/10000000").join(" ")
    expect run_command("-", input: "{plan}rates {rates}\n{limit}").exit_code == 0
  })
}

test "a probation isn't made lighter than the spot checks that lead to it" with scenarios {
  input = """
    overlook 2%
    limit 0.25%
    rates 0.05% 0.1% 0.2% 0.3% 0.5%
    cover 0%..2%
    level screening check all  passes 900 relax spot
    level probation check 1/5  passes 900
    level spot      check 1/10 tighten probation
    vary check 1/2..1/25 at probation
    """
  stdout = """
    Outgoing limit: 0.25% of shipped pieces defective
    Overlooked: 2% of the defects that are checked

    The plan as described
    =====================

    Level      Checks  Relaxes                            If a defect is found
    screening  all     to spot after 900 passes in a row  starts again
    probation  1/5     to spot after 900 passes in a row  goes to screening
    spot       1/10    never                              goes to probation

    Defect rate   Checked  Removed   Shipped  Escaped  Outgoing  Limit
          0.05%  12.9740%  0.0064%  99.9936%  0.0437%   0.0437%  met
           0.1%  17.5616%  0.0172%  99.9828%  0.0828%   0.0829%  met
           0.2%  32.1879%  0.0631%  99.9369%  0.1370%   0.1370%  met
           0.3%  52.6707%  0.1549%  99.8451%  0.1452%   0.1454%  met
           0.5%  86.5250%  0.4240%  99.5760%  0.0761%   0.0764%  met

    Defect rate  Made in screening  Made in probation  Made in spot
          0.05%            1.6505%           14.8849%      83.4645%
           0.1%            6.0352%           21.2992%      72.6656%
           0.2%           22.1176%           22.8212%      55.0612%
           0.3%           45.4904%           17.2933%      37.2163%
           0.5%           84.4567%            5.1394%      10.4039%

    Mean workload: 40.3838% of pieces checked
    Worst outgoing from 0% to 2%: 0.1480% at a defect rate of 0.2666%
    ACCEPTED: it meets the limit at every listed defect rate, and at every whole ppm from 0% to 2%.

    Searching 24 plans.
    Left out: 15 plans that would check less after a defect is found.

    The lightest acceptable plan in the range
    =========================================

    Level      Checks  Relaxes                            If a defect is found
    screening  all     to spot after 900 passes in a row  starts again
    probation  1/10    to spot after 900 passes in a row  goes to screening
    spot       1/10    never                              goes to probation

    Defect rate   Checked  Removed   Shipped  Escaped  Outgoing  Limit
          0.05%  11.2930%  0.0055%  99.9945%  0.0445%   0.0445%  met
           0.1%  14.4779%  0.0142%  99.9858%  0.0859%   0.0859%  met
           0.2%  26.2072%  0.0514%  99.9486%  0.1487%   0.1488%  met
           0.3%  44.9051%  0.1320%  99.8680%  0.1680%   0.1683%  met
           0.5%  82.2955%  0.4032%  99.5968%  0.0968%   0.0972%  met

    Defect rate  Made in screening  Made in probation  Made in spot
          0.05%            1.4367%           25.9128%      72.6506%
           0.1%            4.9755%           35.1184%      59.9061%
           0.2%           18.0080%           37.1616%      44.8304%
           0.3%           38.7834%           29.4873%      31.7293%
           0.5%           80.3283%            9.7763%       9.8953%

    Mean workload: 35.8357% of pieces checked
    Worst outgoing from 0% to 2%: 0.1686% at a defect rate of 0.2883%
    ACCEPTED: it meets the limit at every listed defect rate, and at every whole ppm from 0% to 2%.

    """
  with_tool(() => {
    expect run_command("-", input: input) == CommandResult { stdout }
  })
}

test "a described plan that slackens is still judged, and those in the range are counted"
    with scenarios {
  input = """
    overlook 2%
    limit 0.25%
    rates 0.05% 0.1% 0.3% 0.5% 1%
    level screening check all passes 900 relax spot
    level probation check 1/20 passes 900
    level spot check 1/10 tighten probation
    vary passes 600..900 by 100 at screening probation
    vary check 1/5..1/25 by 5 at probation
    vary check 1/5..1/20 by 5 at spot
    """
  stdout = """
    Outgoing limit: 0.25% of shipped pieces defective
    Overlooked: 2% of the defects that are checked

    The plan as described
    =====================

    Level      Checks  Relaxes                            If a defect is found
    screening  all     to spot after 900 passes in a row  starts again
    probation  1/20    to spot after 900 passes in a row  goes to screening
    spot       1/10    never                              goes to probation

    Defect rate   Checked  Removed   Shipped  Escaped  Outgoing  Limit
          0.05%   8.9689%  0.0044%  99.9956%  0.0457%   0.0457%  met
           0.1%  10.7150%  0.0105%  99.9895%  0.0895%   0.0896%  met
           0.3%  34.6791%  0.1020%  99.8980%  0.1981%   0.1983%  met
           0.5%  74.9665%  0.3673%  99.6327%  0.1327%   0.1332%  met
             1%  99.6055%  0.9761%  99.0239%  0.0239%   0.0242%  met

    Defect rate  Made in screening  Made in probation  Made in spot
          0.05%            1.1410%           41.1599%      57.6991%
           0.1%            3.6823%           51.9817%      44.3360%
           0.3%           29.9515%           45.5447%      24.5038%
           0.5%           73.1746%           17.8114%       9.0141%
             1%           99.5773%            0.2818%       0.1409%

    Mean workload: 45.7870% of pieces checked
    ACCEPTED: it meets the limit at every listed defect rate.

    Searching 80 plans.
    Left out: 40 plans that would check less after a defect is found.

    The lightest acceptable plan in the range
    =========================================

    Level      Checks  Relaxes                            If a defect is found
    screening  all     to spot after 700 passes in a row  starts again
    probation  1/10    to spot after 700 passes in a row  goes to screening
    spot       1/20    never                              goes to probation

    Defect rate   Checked  Removed   Shipped  Escaped  Outgoing  Limit
          0.05%   6.1212%  0.0030%  99.9970%  0.0471%   0.0471%  met
           0.1%   7.8035%  0.0076%  99.9924%  0.0924%   0.0924%  met
           0.3%  22.6289%  0.0665%  99.9335%  0.2335%   0.2337%  met
           0.5%  52.9118%  0.2593%  99.7407%  0.2408%   0.2414%  met
             1%  97.2400%  0.9530%  99.0470%  0.0471%   0.0476%  met

    Defect rate  Made in screening  Made in probation  Made in spot
          0.05%            0.5163%           12.6144%      86.8693%
           0.1%            1.9243%           19.5078%      78.5680%
           0.3%           17.2334%           25.1433%      57.6233%
           0.5%           49.5678%           16.4469%      33.9853%
             1%           97.0429%            0.9850%       1.9721%

    Mean workload: 37.3411% of pieces checked
    ACCEPTED: it meets the limit at every listed defect rate.

    """
  with_tool(() => {
    expect run_command("-", input: input) == CommandResult { stdout }
  })
}

test "if plans were left out, NONE speaks of the others" with scenarios {
  input = """
    overlook 2%
    limit 0.25%
    rates 0.05% 0.1% 0.3% 0.5% 1%
    level screening check all passes 900 relax spot
    level probation check 1/20 passes 900
    level spot check 1/10 tighten probation
    vary check 1/11 at probation
    """
  stdout = """
    Outgoing limit: 0.25% of shipped pieces defective
    Overlooked: 2% of the defects that are checked

    The plan as described
    =====================

    Level      Checks  Relaxes                            If a defect is found
    screening  all     to spot after 900 passes in a row  starts again
    probation  1/20    to spot after 900 passes in a row  goes to screening
    spot       1/10    never                              goes to probation

    Defect rate   Checked  Removed   Shipped  Escaped  Outgoing  Limit
          0.05%   8.9689%  0.0044%  99.9956%  0.0457%   0.0457%  met
           0.1%  10.7150%  0.0105%  99.9895%  0.0895%   0.0896%  met
           0.3%  34.6791%  0.1020%  99.8980%  0.1981%   0.1983%  met
           0.5%  74.9665%  0.3673%  99.6327%  0.1327%   0.1332%  met
             1%  99.6055%  0.9761%  99.0239%  0.0239%   0.0242%  met

    Defect rate  Made in screening  Made in probation  Made in spot
          0.05%            1.1410%           41.1599%      57.6991%
           0.1%            3.6823%           51.9817%      44.3360%
           0.3%           29.9515%           45.5447%      24.5038%
           0.5%           73.1746%           17.8114%       9.0141%
             1%           99.5773%            0.2818%       0.1409%

    Mean workload: 45.7870% of pieces checked
    ACCEPTED: it meets the limit at every listed defect rate.

    Searching 1 plan.
    Left out: 1 plan that would check less after a defect is found.
    NONE: no other plan in the range meets the limit at every listed defect rate.

    """
  with_tool(() => {
    expect run_command("-", input: input) == CommandResult { exit_code: 1, stdout }
  })
}

test "a row that meets a limit of a few ppm isn't printed as above it" with scenarios {
  input = """
    overlook 2%
    limit 3.4ppm
    rates 3.4ppm 3.9ppm
    level full check all passes 100
    level spot check 1/10
    """
  stdout = """
    Outgoing limit: 0.00034% of shipped pieces defective
    Overlooked: 2% of the defects that are checked

    The plan as described
    =====================

    Level  Checks  Relaxes                            If a defect is found
    full   all     to spot after 100 passes in a row  starts again
    spot   1/10    never                              goes to full

    Defect rate    Checked   Removed    Shipped   Escaped  Outgoing  Limit
       0.00034%  10.00300%  0.00003%  99.99997%  0.00031%  0.00031%  met
       0.00039%  10.00344%  0.00004%  99.99996%  0.00036%  0.00036%  OVER

    Defect rate  Made in full  Made in spot
       0.00034%      0.00333%     99.99667%
       0.00039%      0.00382%     99.99618%

    Mean workload: 10.00322% of pieces checked
    REJECTED: it's over the limit when the defect rate is 0.00039%.

    """
  with_tool(() => {
    expect run_command("-", input: input) == CommandResult { exit_code: 1, stdout }
  })
}

test "--help gives the default places" with scenarios {
  with_tool(() => {
    expect run_command("--help").stdout.contains("places as the printed limit, and at least four")
  })
}

type Ppm = Int where 1 <= it <= 20_000
type LimitPlaces = Int where 0 <= it <= 12

test "without --places, a printed Outgoing figure is above the limit just if its row is OVER" (
  drawn: TwoOrThreeLevels,
  ppm: Ppm,
  places: LimitPlaces,
  is_just_over: Bool,
) with scenarios {
  levels = model.levels_for_file(drawn)
  truth = model.long_run(levels, ratio(ppm, 1_000_000), ratio(1, 10))

  // The limit is as close to the first row's figure as its places allow, on one side or the other.
  scale = 10.pow(places + 2)
  scaled = truth.escaped.div(truth.shipped).mul(ratio(scale))
  units = scaled.top.div_rounded(scaled.bottom, if is_just_over { :down } else { :up })
    else panic("the bottom isn't 0")
  input = "overlook 10%\nlimit {units}/{scale}\nrates {ppm}ppm {ppm - 1}ppm {ppm + 1}ppm\n"
    + model.level_lines(levels)
    + "vary check 1/10 at L1\n"
  with_tool(() => {
    output = run_command("-", input: input).stdout
    limit = word_after("Outgoing limit:", output)
    rows = output.lines().filter(line => line.ends_with(" met") or line.ends_with(" OVER"))
    expect rows.size >= 3
    for row in rows {
      cells = row.words().list()
      expect limit.ends_with("%") and cells[5].ends_with("%")
      expect Printed(limit).value.sub(Printed(cells[5]).value).is_negative() == (cells[6] == "OVER")
    }
  })
}

test "a search of high counts of passes finds the exact winner" with scenarios {
  input = """
    overlook 2%
    limit 50ppm
    rates 5ppm 10ppm 20ppm 50ppm 100ppm
    level full check all passes 10000
    level spot check 1/10
    vary passes 20000..30000 at full
    """
  stdout = """
    Outgoing limit: 0.005% of shipped pieces defective
    Overlooked: 2% of the defects that are checked

    The plan as described
    =====================

    Level  Checks  Relaxes                               If a defect is found
    full   all     to spot after 10,000 passes in a row  starts again
    spot   1/10    never                                 goes to full

    Defect rate   Checked  Removed   Shipped  Escaped  Outgoing  Limit
        0.0005%  10.4497%  0.0001%  99.9999%  0.0005%   0.0005%  met
         0.001%  10.9172%  0.0001%  99.9999%  0.0009%   0.0009%  met
         0.002%  11.9075%  0.0002%  99.9998%  0.0018%   0.0018%  met
         0.005%  15.3526%  0.0008%  99.9992%  0.0043%   0.0043%  met
          0.01%  22.8434%  0.0022%  99.9978%  0.0078%   0.0078%  OVER

    Defect rate  Made in full  Made in spot
        0.0005%       0.4997%      99.5003%
         0.001%       1.0191%      98.9809%
         0.002%       2.1194%      97.8806%
         0.005%       5.9473%      94.0527%
          0.01%      14.2704%      85.7296%

    Mean workload: 14.2941% of pieces checked
    REJECTED: it's over the limit when the defect rate is 0.01%.

    Searching 10,001 plans.

    The lightest acceptable plan in the range
    =========================================

    Level  Checks  Relaxes                               If a defect is found
    full   all     to spot after 22,838 passes in a row  starts again
    spot   1/10    never                                 goes to full

    Defect rate   Checked  Removed   Shipped  Escaped  Outgoing  Limit
        0.0005%  11.0532%  0.0001%  99.9999%  0.0005%   0.0005%  met
         0.001%  12.2023%  0.0001%  99.9999%  0.0009%   0.0009%  met
         0.002%  14.8098%  0.0003%  99.9997%  0.0018%   0.0018%  met
         0.005%  25.3859%  0.0012%  99.9988%  0.0038%   0.0038%  met
          0.01%  51.0251%  0.0050%  99.9950%  0.0050%   0.0050%  met

    Defect rate  Made in full  Made in spot
        0.0005%       1.1702%      98.8298%
         0.001%       2.4470%      97.5530%
         0.002%       5.3442%      94.6558%
         0.005%      17.0955%      82.9045%
          0.01%      45.5834%      54.4166%

    Mean workload: 22.8953% of pieces checked
    ACCEPTED: it meets the limit at every listed defect rate.

    """
  with_tool(() => {
    expect run_command("-", input: input) == CommandResult { stdout }
  })
}

test "a search of high counts of passes finds the exact winner across a span" with scenarios {
  input = """
    overlook 2%
    limit 50ppm
    rates 5ppm 10ppm 20ppm 50ppm 100ppm
    level full check all passes 10000
    level spot check 1/10
    vary passes 20000..30000 at full
    cover 0%..0.1%
    """
  stdout = """
    Outgoing limit: 0.005% of shipped pieces defective
    Overlooked: 2% of the defects that are checked

    The plan as described
    =====================

    Level  Checks  Relaxes                               If a defect is found
    full   all     to spot after 10,000 passes in a row  starts again
    spot   1/10    never                                 goes to full

    Defect rate   Checked  Removed   Shipped  Escaped  Outgoing  Limit
        0.0005%  10.4497%  0.0001%  99.9999%  0.0005%   0.0005%  met
         0.001%  10.9172%  0.0001%  99.9999%  0.0009%   0.0009%  met
         0.002%  11.9075%  0.0002%  99.9998%  0.0018%   0.0018%  met
         0.005%  15.3526%  0.0008%  99.9992%  0.0043%   0.0043%  met
          0.01%  22.8434%  0.0022%  99.9978%  0.0078%   0.0078%  OVER

    Defect rate  Made in full  Made in spot
        0.0005%       0.4997%      99.5003%
         0.001%       1.0191%      98.9809%
         0.002%       2.1194%      97.8806%
         0.005%       5.9473%      94.0527%
          0.01%      14.2704%      85.7296%

    Mean workload: 14.2941% of pieces checked
    Worst outgoing from 0% to 0.1%: 0.0115% at a defect rate of 0.0218%
    REJECTED: it's over the limit when the defect rate is from 0.006% to 0.0459%.

    Searching 10,001 plans.

    The lightest acceptable plan in the range
    =========================================

    Level  Checks  Relaxes                               If a defect is found
    full   all     to spot after 22,886 passes in a row  starts again
    spot   1/10    never                                 goes to full

    Defect rate   Checked  Removed   Shipped  Escaped  Outgoing  Limit
        0.0005%  11.0555%  0.0001%  99.9999%  0.0005%   0.0005%  met
         0.001%  12.2073%  0.0001%  99.9999%  0.0009%   0.0009%  met
         0.002%  14.8217%  0.0003%  99.9997%  0.0018%   0.0018%  met
         0.005%  25.4305%  0.0012%  99.9988%  0.0038%   0.0038%  met
          0.01%  51.1426%  0.0050%  99.9950%  0.0050%   0.0050%  met

    Defect rate  Made in full  Made in spot
        0.0005%       1.1728%      98.8272%
         0.001%       2.4526%      97.5474%
         0.002%       5.3574%      94.6426%
         0.005%      17.1450%      82.8550%
          0.01%      45.7140%      54.2860%

    Mean workload: 22.9315% of pieces checked
    Worst outgoing from 0% to 0.1%: 0.0050% at a defect rate of 0.0095%
    ACCEPTED: it meets the limit at every listed defect rate, and at every whole ppm from 0% to 0.1%.

    """
  with_tool(() => {
    expect run_command("-", input: input) == CommandResult { stdout }
  })
}

test "a search of plans that all check practically everything finds the exact winner"
    with scenarios {
  input = """
    overlook 5%
    limit 1%
    rates 5% 6% 7% 8% 10%
    level full check all passes 100
    level spot check 1/10
    vary passes 1001..1200 at full
    vary check 1/2..1/101 at spot
    """
  stdout = """
    Outgoing limit: 1% of shipped pieces defective
    Overlooked: 5% of the defects that are checked

    The plan as described
    =====================

    Level  Checks  Relaxes                            If a defect is found
    full   all     to spot after 100 passes in a row  starts again
    spot   1/10    never                              goes to full

    Defect rate   Checked  Removed   Shipped  Escaped  Outgoing  Limit
             5%  93.5190%  4.4422%  95.5578%  0.5579%   0.5838%  met
             6%  97.5197%  5.5586%  94.4414%  0.4414%   0.4674%  met
             7%  99.0845%  6.5891%  93.4109%  0.4109%   0.4399%  met
             8%  99.6689%  7.5748%  92.4252%  0.4252%   0.4601%  met
            10%  99.9584%  9.4960%  90.5040%  0.5040%   0.5569%  met

    Defect rate  Made in full  Made in spot
             5%      92.7989%       7.2011%
             6%      97.2441%       2.7559%
             7%      98.9827%       1.0173%
             8%      99.6321%       0.3679%
            10%      99.9538%       0.0462%

    Mean workload: 97.9501% of pieces checked
    ACCEPTED: it meets the limit at every listed defect rate.

    Searching 20,000 plans.

    The lightest acceptable plan in the range
    =========================================

    Level  Checks  Relaxes                              If a defect is found
    full   all     to spot after 1,001 passes in a row  starts again
    spot   1/101   never                                goes to full

    Defect rate    Checked  Removed   Shipped  Escaped  Outgoing  Limit
             5%  100.0000%  4.7500%  95.2500%  0.2501%   0.2625%  met
             6%  100.0000%  5.7000%  94.3000%  0.3001%   0.3182%  met
             7%  100.0000%  6.6500%  93.3500%  0.3501%   0.3750%  met
             8%  100.0000%  7.6000%  92.4000%  0.4001%   0.4330%  met
            10%  100.0000%  9.5000%  90.5000%  0.5001%   0.5525%  met

    Defect rate  Made in full  Made in spot
             5%     100.0000%       0.0000%
             6%     100.0000%       0.0000%
             7%     100.0000%       0.0000%
             8%     100.0000%       0.0000%
            10%     100.0000%       0.0000%

    Mean workload: 100.0000% of pieces checked
    ACCEPTED: it meets the limit at every listed defect rate.

    """
  with_tool(() => {
    expect run_command("-", input: input) == CommandResult { stdout }
  })
}
