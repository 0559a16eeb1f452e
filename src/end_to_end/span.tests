// The `cover` line.
import server/scenarios { CommandResult, run_command }
import /src/main { with_tool }
import ./helpers { word_after }
import ./samples { small }

test "a span to cover decides the verdict and the search" with scenarios {
  input = """
    overlook 5%
    limit 1%
    rates 0.2% 0.5% 1% 2% 4%
    weights 60 25 10 4 1
    cover 0%..5%
    level screening check all passes 100
    level spot check 1/10
    vary passes 10..500 at screening
    vary check 1/2..1/20 at spot
    """
  stdout = """
    Outgoing limit: 1% of shipped pieces defective
    Overlooked: 5% of the defects that are checked

    The plan as described
    =====================

    Level      Checks  Relaxes                            If a defect is found
    screening  all     to spot after 100 passes in a row  starts again
    spot       1/10    never                              goes to screening

    Defect rate   Checked  Removed   Shipped  Escaped  Outgoing  Limit
           0.2%  11.8465%  0.0225%  99.9775%  0.1775%   0.1776%  met
           0.5%  15.1730%  0.0721%  99.9279%  0.4280%   0.4283%  met
             1%  22.3969%  0.2128%  99.7872%  0.7873%   0.7890%  met
             2%  43.0713%  0.8184%  99.1816%  1.1817%   1.1914%  OVER
             4%  84.2488%  3.2015%  96.7985%  0.7986%   0.8250%  met

    Defect rate  Made in screening  Made in spot
           0.2%            2.0517%      97.9483%
           0.5%            5.7478%      94.2522%
             1%           13.7744%      86.2256%
             2%           36.7459%      63.2541%
             4%           82.4987%      17.5013%

    Mean workload: 15.7062% of pieces checked
    Worst outgoing from 0% to 5%: 1.2144% at a defect rate of 2.3085%
    REJECTED: it's over the limit when the defect rate is from 1.3826% to 3.4312%.

    Searching 9,329 plans.

    The lightest acceptable plan in the range
    =========================================

    Level      Checks  Relaxes                            If a defect is found
    screening  all     to spot after 166 passes in a row  starts again
    spot       1/20    never                              goes to screening

    Defect rate   Checked  Removed   Shipped  Escaped  Outgoing  Limit
           0.2%   6.7312%  0.0128%  99.9872%  0.1873%   0.1873%  met
           0.5%  10.3952%  0.0494%  99.9506%  0.4507%   0.4509%  met
             1%  20.4256%  0.1940%  99.8060%  0.8060%   0.8076%  met
             2%  55.9691%  1.0634%  98.9366%  0.9366%   0.9467%  met
             4%  97.0302%  3.6871%  96.3129%  0.3129%   0.3249%  met

    Defect rate  Made in screening  Made in spot
           0.2%            1.8223%      98.1777%
           0.5%            5.6792%      94.3208%
             1%           16.2375%      83.7625%
             2%           53.6517%      46.3483%
             4%           96.8739%       3.1261%

    Mean workload: 11.8891% of pieces checked
    Worst outgoing from 0% to 5%: 0.9979% at a defect rate of 1.6489%
    ACCEPTED: it meets the limit at every listed defect rate, and at every whole ppm from 0% to 5%.

    """
  with_tool(() => {
    expect run_command("-", input: input) == CommandResult { stdout }
  })
}

test "a plan with two peaks fails around each, and the search clears both" with scenarios {
  input = """
    overlook 2%
    limit 0.44%
    rates 0.1% 0.3% 1% 5%
    cover 0ppm..1/10
    level full check all passes 60
    level half check 1/2 passes 600
    level spot check 1/100
    vary passes 50..90 by 5 at full
    vary passes 500..700 by 25 at half
    """
  stdout = """
    Outgoing limit: 0.44% of shipped pieces defective
    Overlooked: 2% of the defects that are checked

    The plan as described
    =====================

    Level  Checks  Relaxes                            If a defect is found
    full   all     to half after 60 passes in a row   starts again
    half   1/2     to spot after 600 passes in a row  goes to full
    spot   1/100   never                              goes to full

    Defect rate     Checked    Removed     Shipped    Escaped   Outgoing  Limit
           0.1%   1.877897%  0.001840%  99.998160%  0.098160%  0.098162%  met
           0.3%   6.299116%  0.018519%  99.981481%  0.281481%  0.281533%  met
             1%  58.782726%  0.576071%  99.423929%  0.423930%  0.426386%  met
             5%  95.322370%  4.670796%  95.329204%  0.329204%  0.345334%  met

    Defect rate  Made in full  Made in half  Made in spot
           0.1%     0.107288%     1.574862%    98.317851%
           0.3%     1.020048%     8.753608%    90.226344%
             1%    26.227176%    64.934331%     8.838493%
             5%    90.644740%     9.355260%     0.000000%

    Mean workload: 40.570527% of pieces checked
    Worst outgoing from 0% to 10%: 0.512823% at a defect rate of 2.3402%
    REJECTED: it's over the limit when the defect rate is from 0.5896% to 0.798% or from 1.248% to 3.7649%.

    Searching 81 plans.

    The lightest acceptable plan in the range
    =========================================

    Level  Checks  Relaxes                            If a defect is found
    full   all     to half after 70 passes in a row   starts again
    half   1/2     to spot after 600 passes in a row  goes to full
    spot   1/100   never                              goes to full

    Defect rate     Checked    Removed     Shipped    Escaped   Outgoing  Limit
           0.1%   1.896049%  0.001858%  99.998142%  0.098142%  0.098144%  met
           0.3%   6.475152%  0.019037%  99.980963%  0.280964%  0.281017%  met
             1%  61.146488%  0.599236%  99.400764%  0.400765%  0.403181%  met
             5%  97.116440%  4.758706%  95.241294%  0.241295%  0.253351%  met

    Defect rate  Made in full  Made in half  Made in spot
           0.1%     0.125767%     1.574570%    98.299662%
           0.3%     1.206003%     8.737162%    90.056835%
             1%    30.457960%    61.210424%     8.331616%
             5%    94.232881%     5.767119%     0.000000%

    Mean workload: 41.658532% of pieces checked
    Worst outgoing from 0% to 10%: 0.439311% at a defect rate of 1.9978%
    ACCEPTED: it meets the limit at every listed defect rate, and at every whole ppm from 0% to 10%.

    """
  with_tool(() => {
    expect run_command("- --places 6", input: input) == CommandResult { stdout }
  })
}

test "a listed rate between two whole ppm may be the worst, and an interval by itself"
    with scenarios {
  input = """
    overlook 0%
    limit 60660190551/353553500000
    rates 10% 58.57864%
    cover 1/3..2/3
    level full check all passes 2
    level spot check 1/2
    """
  stdout = """
    Outgoing limit: 60660190551/353553500000 of shipped pieces defective
    Overlooked: 0% of the defects that are checked

    The plan as described
    =====================

    Level  Checks  Relaxes                          If a defect is found
    full   all     to spot after 2 passes in a row  starts again
    spot   1/2     never                            goes to full

    Defect rate   Checked   Removed   Shipped  Escaped  Outgoing  Limit
            10%  55.2486%   5.5249%  94.4751%  4.4752%   4.7369%  met
      58.57864%  85.3553%  50.0000%  50.0000%  8.5787%  17.1573%  OVER

    Defect rate  Made in full  Made in spot
            10%      10.4972%      89.5028%
      58.57864%      70.7107%      29.2893%

    Exactly, at a defect rate of 10%:
      checked   100/181
      removed   10/181
      shipped   171/181
      escaped   81/1810
      outgoing  9/190
    Exactly, at a defect rate of 58.57864%:
      checked   1562500000000/1830582666289
      removed   915291250000/1830582666289
      shipped   915291416289/1830582666289
      escaped   196298974984793337/2288228332861250000
      outgoing  379126083711/2209708750000
    Exact mean workload: 232935383314450/331335462598309
    Exact worst outgoing: 379126083711/2209708750000

    Mean workload: 70.3020% of pieces checked
    Worst outgoing from 1/3 to 2/3: 17.1573% at a defect rate of 58.57864%
    REJECTED: it's over the limit when the defect rate is 58.57864%.

    """
  with_tool(() => {
    expect run_command("- --exact", input: input) == CommandResult { exit_code: 1, stdout }
  })
}

test "a rejection names the listed rates outside the span first" with scenarios {
  input = """
    overlook 5%
    limit 1%
    rates 30% 2% 0.5% 1.3%
    cover 1/70..1/45
    level full check all passes 100
    level light check 1/20 passes 30
    level steady check 1/5 tighten light
    """
  stdout = """
    Outgoing limit: 1% of shipped pieces defective
    Overlooked: 5% of the defects that are checked

    The plan as described
    =====================

    Level   Checks  Relaxes                             If a defect is found
    full    all     to light after 100 passes in a row  starts again
    light   1/20    to steady after 30 passes in a row  goes to full
    steady  1/5     never                               goes to light

    Defect rate  Checked  Removed  Shipped  Escaped  Outgoing  Limit
            30%  100.00%   28.50%   71.50%    1.51%     2.10%  OVER
             2%   25.11%    0.48%   99.52%    1.53%     1.54%  OVER
           0.5%   15.28%    0.07%   99.93%    0.43%     0.43%  met
           1.3%   16.93%    0.21%   99.79%    1.10%     1.10%  OVER

    Defect rate  Made in full  Made in light  Made in steady
            30%       100.00%          0.00%           0.00%
             2%        18.02%         62.04%          19.94%
           0.5%         1.15%         37.61%          61.24%
           1.3%         7.35%         59.65%          33.00%

    Mean workload: 39.33% of pieces checked
    Worst outgoing from 1/70 to 1/45: 1.63% at a defect rate of 1/45
    REJECTED: it's over the limit when the defect rate is 30% or 1.3% or from 1/70 to 1/45.

    """
  with_tool(() => {
    expect run_command("- --places 2", input: input) == CommandResult { exit_code: 1, stdout }
  })
}

test "a plan that lets nothing escape is at its worst at the lowest rate" with scenarios {
  input = """
    overlook 0%
    limit 0%
    rates 1% 100%
    cover 0%..100%
    level full check all
    """
  stdout = """
    Outgoing limit: 0% of shipped pieces defective
    Overlooked: 0% of the defects that are checked

    The plan as described
    =====================

    Level  Checks  Relaxes  If a defect is found
    full   all     never    starts again

    Defect rate    Checked    Removed   Shipped  Escaped  Outgoing  Limit
             1%  100.0000%    1.0000%  99.0000%  0.0000%   0.0000%  met
           100%  100.0000%  100.0000%   0.0000%  0.0000%       n/a  met

    Defect rate  Made in full
             1%     100.0000%
           100%     100.0000%

    Mean workload: 100.0000% of pieces checked
    Worst outgoing from 0% to 100%: 0.0000% at a defect rate of 0%
    ACCEPTED: it meets the limit at every listed defect rate, and at every whole ppm from 0% to 100%.

    """
  with_tool(() => {
    expect run_command("-", input: input) == CommandResult { stdout }
  })
}

test "it says when even checking every piece can't cover the span, and carries on" with scenarios {
  input = """
    overlook 5%
    limit 1%
    rates 0.5% 1%
    cover 0%..100%
    level full check all passes 100
    level spot check 1/10
    vary passes 100..300 by 100 at full
    """
  stdout = """
    Outgoing limit: 1% of shipped pieces defective
    Overlooked: 5% of the defects that are checked
    Even checking every piece meets the limit only up to a defect rate of 16.8067%.

    The plan as described
    =====================

    Level  Checks  Relaxes                            If a defect is found
    full   all     to spot after 100 passes in a row  starts again
    spot   1/10    never                              goes to full

    Defect rate   Checked  Removed   Shipped  Escaped  Outgoing  Limit
           0.5%  15.1730%  0.0721%  99.9279%  0.4280%   0.4283%  met
             1%  22.3969%  0.2128%  99.7872%  0.7873%   0.7890%  met

    Defect rate  Made in full  Made in spot
           0.5%       5.7478%      94.2522%
             1%      13.7744%      86.2256%

    Mean workload: 18.7850% of pieces checked
    Worst outgoing from 0% to 100%: 100.0000% at a defect rate of 100%
    REJECTED: it's over the limit when the defect rate is from 1.3826% to 3.4312% or from 16.8067% to 100%.

    Searching 3 plans.
    NONE: no plan in the range meets the limit at every listed defect rate, and from 0% to 100%.

    """
  with_tool(() => {
    expect run_command("-", input: input) == CommandResult { exit_code: 1, stdout }
  })
}

test "checking every piece is judged at the span's upper end, which may be exactly at the limit"
    with scenarios {
  // With half the defects overlooked, checking every piece ships 1/3 at a rate of 50%.
  half_blind = small.replace("20%", "50%")
  warning = "Even checking every piece meets the limit only up to a defect rate of 50%.\n"
  with_tool(() => {
    expect run_command("-", input: "{half_blind}\ncover 0%..50.00001%").stdout.contains(warning)
    expect not run_command("-", input: "{half_blind}\ncover 0%..50%").stdout.contains("Even")
  })
}

test "ACCEPTED speaks only of whole ppm, since the plan may be over the limit between them"
    with scenarios {
  input = """
    overlook 2%
    limit 3.4ppm
    rates 1ppm
    cover 0%..50ppm
    level full check all passes 334757
    level spot check 1/10
    """
  stdout = """
    Outgoing limit: 0.00034% of shipped pieces defective
    Overlooked: 2% of the defects that are checked

    The plan as described
    =====================

    Level  Checks  Relaxes                                If a defect is found
    full   all     to spot after 334,757 passes in a row  starts again
    spot   1/10    never                                  goes to full

    Defect rate   Checked  Removed    Shipped  Escaped  Outgoing  Limit
        0.0001%  13.3639%  0.0000%  100.0000%  0.0001%   0.0001%  met

    Defect rate  Made in full  Made in spot
        0.0001%       3.7376%      96.2624%

    Mean workload: 13.3639% of pieces checked
    Worst outgoing from 0% to 0.005%: 0.0004% at a defect rate of 0.0007%
    ACCEPTED: it meets the limit at every listed defect rate, and at every whole ppm from 0% to 0.005%.

    """
  with_tool(() => {
    expect run_command("- --places 4", input: input) == CommandResult { stdout }
  })
}

type Several = Int where 2 <= it <= 10

test "every rate that an ACCEPTED line vouches for meets the limit when it's listed" (
  passes: Several,
  one_in: Several,
) with scenarios {
  plan = "overlook 0%\nlevel full check all passes {passes}\nlevel spot check 1/{one_in}\n"
  covered = "{plan}rates 0%\ncover 0%..100%\n"
  with_tool(() => {
    // The tightest limit that's accepted leaves no room for a peak between two covered rates.
    loose = run_command("- --exact", input: "{covered}limit 100%").stdout
    limit = "limit {word_after("Exact worst outgoing:", loose)}"
    vouched = run_command("-", input: covered + limit).stdout.cut_text("\nACCEPTED: ").1
      else panic("a plan that's exactly at the limit is accepted")

    // Try the rates around the worst, in tenths of a ppm, as a customer who read that line might.
    worst = word_after("% at a defect rate of", loose).trim_suffix("%").to_float()
    peak = ((worst else panic("a percentage")) * 100_000.0).round().to_int() else panic("a rate")
    step = if vouched.contains("at every whole ppm from") { 10 } else { 1 }
    rates = List.filled_by(21, at => "{peak + (at - 10) * step}/10000000").join(" ")
    expect run_command("-", input: "{plan}rates {rates}\n{limit}").exit_code == 0
  })
}
