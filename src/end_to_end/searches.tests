// The `vary` lines.
import server/scenarios { CommandResult, run_command }
import /src/main { with_tool }
import /src/model { Ratio, ratio }
import ./helpers {
  DrawnRates, Places, Tenths, TwoOrThreeLevels, as_fraction, conditions_lines, modeled,
}
import ./samples { small, small_report }
import ./tables

test "a search follows the plan as described, and decides the exit code" with scenarios {
  with_tool(() => {
    found = run_command("-", input: small.replace("1/2", "1/9") + "\nvary check 1/1..1/9 at spot")
    expect found.exit_code == 0
    expect found.stdout.ends_with(
      "REJECTED: it's over the limit when the defect rate is 50%.\n\nSearching 9 plans.\n\n"
        + "The lightest acceptable plan in the range\n=========================================\n"
        + (small_report.cut_text("=\n").1 else panic("the title is underlined"))
    )

    expect run_command("-", input: small + "\nvary check 1/3..1/9 at spot") == CommandResult {
      exit_code: 1,
      stdout: small_report
        + "\nSearching 7 plans.\n"
        + "NONE: no plan in the range meets the limit at every listed defect rate.\n",
    }
  })
}

type Few = Int where 1 <= it <= 4

test "a search prints the model's lightest plan, just as it would if that were described" (
  drawn: TwoOrThreeLevels,
  rates: DrawnRates,
  overlook: Tenths,
  limit: Tenths,
  places: Places,
  passes: [Few; 2],
  one_ins: [Few; 2],
) with scenarios {
  levels = model.levels_for_file(drawn)
  last = levels.size - 1
  var best: (List<model.Level>, Ratio)? = none, left_out = 0
  for count in passes {
    for one_in in one_ins {
      var tried = levels
      tried[0].passes = count
      tried[last].check = ratio(1, one_in)
      if tried.any(level => tried[level.tighten].check.sub(level.check).is_negative()) {
        left_out += 1
        continue
      }

      (truths, workload) = modeled(tried, rates, overlook)
      if truths.any(truth => truth.is_over(ratio(limit, 20))) { continue }
      if best is some((_, least)) and not workload.sub(least).is_negative() { continue }
      best = (tried, workload)
    }
  }

  conditions = conditions_lines(rates, overlook, limit)
  described = conditions + model.level_lines(levels)
  vary_lines = """
    vary passes {passes[0]} {passes[1]} at L0
    vary check 1/{one_ins[0]} 1/{one_ins[1]} at L{last}
    """
  command = "- --exact --places {places}"
  with_tool(() => {
    var before = run_command(command, input: described).stdout + "\nSearching 4 plans.\n"
    if left_out > 0 {
      before.add("Left out: {left_out} plans that would check less after a defect is found.\n")
    }

    result = run_command(command, input: described + vary_lines)
    (winner, workload) = best else {
      expect result == CommandResult {
        exit_code: 1,
        stdout: before
          + "NONE: no {if left_out > 0 { "other " } else { "" }}plan "
          + "in the range meets the limit at every listed defect rate.\n",
      }

      return
    }

    alone = run_command(command, input: conditions + model.level_lines(winner)).stdout
    expect result == CommandResult {
      stdout: before
        + "\nThe lightest acceptable plan in the range\n{"=".repeat(41)}\n"
        + (alone.cut_text("=\n").1 else panic("the title is underlined")),
    }

    expect alone.contains("\nExact mean workload: {as_fraction(workload)}\n")
  })
}

test "a probation isn't made lighter than the spot checks that lead to it" with scenarios {
  input = """
    overlook 2%
    limit 0.25%
    rates 0.05% 0.1% 0.2% 0.3% 0.5%
    cover 0%..2%
    level screening check all  passes 900 relax spot
    level probation check 1/5  passes 900
    level spot      check 1/10 tighten probation
    vary check 1/2..1/25 at probation
    """
  stdout = """
    {tables.probation}

    Mean workload: 40.3838% of pieces checked
    Worst outgoing from 0% to 2%: 0.1480% at a defect rate of 0.2666%
    ACCEPTED: it meets the limit at every listed defect rate, and at every whole ppm from 0% to 2%.

    Searching 24 plans.
    Left out: 15 plans that would check less after a defect is found.

    The lightest acceptable plan in the range
    =========================================

    Level      Checks  Relaxes                            If a defect is found
    screening  all     to spot after 900 passes in a row  starts again
    probation  1/10    to spot after 900 passes in a row  goes to screening
    spot       1/10    never                              goes to probation

    {tables.probation_winner}

    Mean workload: 35.8357% of pieces checked
    Worst outgoing from 0% to 2%: 0.1686% at a defect rate of 0.2883%
    ACCEPTED: it meets the limit at every listed defect rate, and at every whole ppm from 0% to 2%.

    """
  with_tool(() => {
    expect run_command("-", input: input) == CommandResult { stdout }
  })
}

// A defect in the spot checks leads to a probation that checks less.
const slackening = """
  overlook 2%
  limit 0.25%
  rates 0.05% 0.1% 0.3% 0.5% 1%
  level screening check all passes 900 relax spot
  level probation check 1/20 passes 900
  level spot check 1/10 tighten probation
  """

test "a described plan that slackens is still judged, and those in the range are counted"
    with scenarios {
  input = """
    {slackening}
    vary passes 600..900 by 100 at screening probation
    vary check 1/5..1/25 by 5 at probation
    vary check 1/5..1/20 by 5 at spot
    """
  stdout = """
    {tables.slackening}

    Mean workload: 45.7870% of pieces checked
    ACCEPTED: it meets the limit at every listed defect rate.

    Searching 80 plans.
    Left out: 40 plans that would check less after a defect is found.

    The lightest acceptable plan in the range
    =========================================

    Level      Checks  Relaxes                            If a defect is found
    screening  all     to spot after 700 passes in a row  starts again
    probation  1/10    to spot after 700 passes in a row  goes to screening
    spot       1/20    never                              goes to probation

    {tables.slackening_winner}

    Mean workload: 37.3411% of pieces checked
    ACCEPTED: it meets the limit at every listed defect rate.

    """
  with_tool(() => {
    expect run_command("-", input: input) == CommandResult { stdout }
  })
}

test "if plans were left out, NONE speaks of the others" with scenarios {
  input = """
    {slackening}
    vary check 1/11 at probation
    """
  stdout = """
    {tables.slackening}

    Mean workload: 45.7870% of pieces checked
    ACCEPTED: it meets the limit at every listed defect rate.

    Searching 1 plan.
    Left out: 1 plan that would check less after a defect is found.
    NONE: no other plan in the range meets the limit at every listed defect rate.

    """
  with_tool(() => {
    expect run_command("-", input: input) == CommandResult { exit_code: 1, stdout }
  })
}

const high_counts = """
  overlook 2%
  limit 50ppm
  rates 5ppm 10ppm 20ppm 50ppm 100ppm
  level full check all passes 10000
  level spot check 1/10
  vary passes 20000..30000 at full
  """

test "a search of high counts of passes finds the exact winner" with scenarios {
  stdout = """
    {tables.high_counts}

    Mean workload: 14.2941% of pieces checked
    REJECTED: it's over the limit when the defect rate is 0.01%.

    Searching 10,001 plans.

    The lightest acceptable plan in the range
    =========================================

    Level  Checks  Relaxes                               If a defect is found
    full   all     to spot after 22,838 passes in a row  starts again
    spot   1/10    never                                 goes to full

    {tables.high_counts_winner}

    Mean workload: 22.8953% of pieces checked
    ACCEPTED: it meets the limit at every listed defect rate.

    """
  with_tool(() => {
    expect run_command("-", input: high_counts) == CommandResult { stdout }
  })
}

test "a search of high counts of passes finds the exact winner across a span" with scenarios {
  input = "{high_counts}\ncover 0%..0.1%"
  stdout = """
    {tables.high_counts}

    Mean workload: 14.2941% of pieces checked
    Worst outgoing from 0% to 0.1%: 0.0115% at a defect rate of 0.0218%
    REJECTED: it's over the limit when the defect rate is from 0.006% to 0.0459%.

    Searching 10,001 plans.

    The lightest acceptable plan in the range
    =========================================

    Level  Checks  Relaxes                               If a defect is found
    full   all     to spot after 22,886 passes in a row  starts again
    spot   1/10    never                                 goes to full

    {tables.high_counts_span_winner}

    Mean workload: 22.9315% of pieces checked
    Worst outgoing from 0% to 0.1%: 0.0050% at a defect rate of 0.0095%
    ACCEPTED: it meets the limit at every listed defect rate, and at every whole ppm from 0% to 0.1%.

    """
  with_tool(() => {
    expect run_command("-", input: input) == CommandResult { stdout }
  })
}

test "a search of plans that all check practically everything finds the exact winner"
    with scenarios {
  input = """
    overlook 5%
    limit 1%
    rates 5% 6% 7% 8% 10%
    level full check all passes 100
    level spot check 1/10
    vary passes 1001..1200 at full
    vary check 1/2..1/101 at spot
    """
  stdout = """
    {tables.bad_process}

    Mean workload: 97.9501% of pieces checked
    ACCEPTED: it meets the limit at every listed defect rate.

    Searching 20,000 plans.

    The lightest acceptable plan in the range
    =========================================

    Level  Checks  Relaxes                              If a defect is found
    full   all     to spot after 1,001 passes in a row  starts again
    spot   1/101   never                                goes to full

    {tables.bad_process_winner}

    Mean workload: 100.0000% of pieces checked
    ACCEPTED: it meets the limit at every listed defect rate.

    """
  with_tool(() => {
    expect run_command("-", input: input) == CommandResult { stdout }
  })
}

test "the search may give a heavier plan than an accepted one that isn't in the range"
    with scenarios {
  input = """
    overlook 5%
    limit 1%
    rates 0.2% 0.5% 1% 2% 4%
    weights 60 25 10 4 1
    level full check all passes 161
    level spot check 1/20
    vary passes 200..500 by 100 at full
    """
  with_tool(() => {
    result = run_command("-", input: input)
    (described, some(found)) =
      result.stdout.cut_text("Searching 4 plans.") else panic("it searches")
    expect described.contains("Mean workload: 11.6209% of pieces checked\nACCEPTED: ")
    expect found.contains("to spot after 200 passes in a row")
    expect found.contains("Mean workload: 13.7395% of pieces checked\nACCEPTED: ")
    expect result.exit_code == 0
  })
}
