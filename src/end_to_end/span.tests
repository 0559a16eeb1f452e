// The `cover` line.
import server/scenarios { CommandResult, run_command }
import /src/main { with_tool }
import ./helpers { word_after }
import ./samples { connectors, small }
import ./tables

test "a span to cover decides the verdict and the search" with scenarios {
  input = """
    {connectors}
    vary passes 10..500 at screening
    vary check 1/2..1/20 at spot
    """
  stdout = """
    {tables.connectors}

    Mean workload: 15.7062% of pieces checked
    Worst outgoing from 0% to 5%: 1.2144% at a defect rate of 2.3085%
    REJECTED: it's over the limit when the defect rate is from 1.3826% to 3.4312%.

    Searching 9,329 plans.

    {tables.connectors_winner}

    Mean workload: 11.8891% of pieces checked
    Worst outgoing from 0% to 5%: 0.9979% at a defect rate of 1.6489%
    ACCEPTED: it meets the limit at every listed defect rate, and at every whole ppm from 0% to 5%.

    """
  with_tool(() => {
    expect run_command("-", input: input) == CommandResult { stdout }
  })
}

test "a plan with two peaks fails around each, and the search clears both" with scenarios {
  input = """
    overlook 2%
    limit 0.44%
    rates 0.1% 0.3% 1% 5%
    cover 0ppm..1/10
    level full check all passes 60
    level half check 1/2 passes 600
    level spot check 1/100
    vary passes 50..90 by 5 at full
    vary passes 500..700 by 25 at half
    """
  stdout = """
    {tables.two_peaks}

    Mean workload: 40.570527% of pieces checked
    Worst outgoing from 0% to 10%: 0.512823% at a defect rate of 2.3402%
    REJECTED: it's over the limit when the defect rate is from 0.5896% to 0.798% or from 1.248% to 3.7649%.

    Searching 81 plans.

    {tables.two_peaks_winner}

    Mean workload: 41.658532% of pieces checked
    Worst outgoing from 0% to 10%: 0.439311% at a defect rate of 1.9978%
    ACCEPTED: it meets the limit at every listed defect rate, and at every whole ppm from 0% to 10%.

    """
  with_tool(() => {
    expect run_command("- --places 6", input: input) == CommandResult { stdout }
  })
}

test "a listed rate between two whole ppm may be the worst, and an interval by itself"
    with scenarios {
  input = """
    overlook 0%
    limit 60660190551/353553500000
    rates 10% 58.57864%
    cover 1/3..2/3
    level full check all passes 2
    level spot check 1/2
    """
  stdout = """
    {tables.peak_between_ppm}

    Exactly, at a defect rate of 10%:
      checked   100/181
      removed   10/181
      shipped   171/181
      escaped   81/1810
      outgoing  9/190
    Exactly, at a defect rate of 58.57864%:
      checked   1562500000000/1830582666289
      removed   915291250000/1830582666289
      shipped   915291416289/1830582666289
      escaped   196298974984793337/2288228332861250000
      outgoing  379126083711/2209708750000
    Exact mean workload: 232935383314450/331335462598309
    Exact worst outgoing: 379126083711/2209708750000

    Mean workload: 70.3020% of pieces checked
    Worst outgoing from 1/3 to 2/3: 17.1573% at a defect rate of 58.57864%
    REJECTED: it's over the limit when the defect rate is 58.57864%.

    """
  with_tool(() => {
    expect run_command("- --exact", input: input) == CommandResult { exit_code: 1, stdout }
  })
}

test "a rejection names the listed rates outside the span first" with scenarios {
  input = """
    overlook 5%
    limit 1%
    rates 30% 2% 0.5% 1.3%
    cover 1/70..1/45
    level full check all passes 100
    level light check 1/20 passes 30
    level steady check 1/5 tighten light
    """
  stdout = """
    {tables.narrow_span}

    Mean workload: 39.33% of pieces checked
    Worst outgoing from 1/70 to 1/45: 1.63% at a defect rate of 1/45
    REJECTED: it's over the limit when the defect rate is 30% or 1.3% or from 1/70 to 1/45.

    """
  with_tool(() => {
    expect run_command("- --places 2", input: input) == CommandResult { exit_code: 1, stdout }
  })
}

test "a plan that lets nothing escape is at its worst at the lowest rate" with scenarios {
  input = """
    overlook 0%
    limit 0%
    rates 1% 100%
    cover 0%..100%
    level full check all
    """
  stdout = """
    {tables.checking_all}

    Mean workload: 100.0000% of pieces checked
    Worst outgoing from 0% to 100%: 0.0000% at a defect rate of 0%
    ACCEPTED: it meets the limit at every listed defect rate, and at every whole ppm from 0% to 100%.

    """
  with_tool(() => {
    expect run_command("-", input: input) == CommandResult { stdout }
  })
}

test "it says when even checking every piece can't cover the span, and carries on" with scenarios {
  input = """
    overlook 5%
    limit 1%
    rates 0.5% 1%
    cover 0%..100%
    level full check all passes 100
    level spot check 1/10
    vary passes 100..300 by 100 at full
    """
  stdout = """
    Outgoing limit: 1% of shipped pieces defective
    Overlooked: 5% of the defects that are checked
    Even checking every piece meets the limit only up to a defect rate of 16.8067%.

    {tables.too_wide}

    Mean workload: 18.7850% of pieces checked
    Worst outgoing from 0% to 100%: 100.0000% at a defect rate of 100%
    REJECTED: it's over the limit when the defect rate is from 1.3826% to 3.4312% or from 16.8067% to 100%.

    Searching 3 plans.
    NONE: no plan in the range meets the limit at every listed defect rate, and from 0% to 100%.

    """
  with_tool(() => {
    expect run_command("-", input: input) == CommandResult { exit_code: 1, stdout }
  })
}

test "checking every piece is judged at the span's upper end, which may be exactly at the limit"
    with scenarios {
  // With half the defects overlooked, checking every piece ships 1/3 at a rate of 50%.
  half_blind = small.replace("20%", "50%")
  warning = "Even checking every piece meets the limit only up to a defect rate of 50%.\n"
  with_tool(() => {
    expect run_command("-", input: "{half_blind}\ncover 0%..50.00001%").stdout.contains(warning)
    expect not run_command("-", input: "{half_blind}\ncover 0%..50%").stdout.contains("Even")
  })
}

test "ACCEPTED speaks only of whole ppm, since the plan may be over the limit between them"
    with scenarios {
  input = """
    overlook 2%
    limit 3.4ppm
    rates 1ppm
    cover 0%..50ppm
    level full check all passes 334757
    level spot check 1/10
    """
  stdout = """
    {tables.in_whole_ppm}

    Mean workload: 13.3639% of pieces checked
    Worst outgoing from 0% to 0.005%: 0.0004% at a defect rate of 0.0007%
    ACCEPTED: it meets the limit at every listed defect rate, and at every whole ppm from 0% to 0.005%.

    """
  with_tool(() => {
    expect run_command("- --places 4", input: input) == CommandResult { stdout }
  })
}

type Several = Int where 2 <= it <= 10

test "every rate that an ACCEPTED line vouches for meets the limit when it's listed" (
  passes: Several,
  one_in: Several,
) with scenarios {
  plan = "overlook 0%\nlevel full check all passes {passes}\nlevel spot check 1/{one_in}\n"
  covered = "{plan}rates 0%\ncover 0%..100%\n"
  with_tool(() => {
    // The tightest limit that's accepted leaves no room for a peak between two covered rates.
    loose = run_command("- --exact", input: "{covered}limit 100%").stdout
    limit = "limit {word_after("Exact worst outgoing:", loose)}"
    vouched = run_command("-", input: covered + limit).stdout.cut_text("\nACCEPTED: ").1
      else panic("a plan that's exactly at the limit is accepted")

    // Try the rates around the worst, in tenths of a ppm, as a customer who read that line might.
    worst = word_after("% at a defect rate of", loose).trim_suffix("%").to_float()
    peak = ((worst else panic("a percentage")) * 100_000.0).round().to_int() else panic("a rate")
    step = if vouched.contains("at every whole ppm from") { 10 } else { 1 }
    rates = List.filled_by(21, at => "{peak + (at - 10) * step}/10000000").join(" ")
    expect run_command("-", input: "{plan}rates {rates}\n{limit}").exit_code == 0
  })
}
