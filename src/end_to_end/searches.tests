// The `vary` lines.
import server/scenarios { CommandResult, run_command }
import /src/main { with_tool }
import /src/model { Ratio, ratio }
import ./helpers {
  DrawnRates, Places, Tenths, TwoOrThreeLevels, as_fraction, conditions_lines, modeled,
}
import ./samples { small, small_report }

test "a search follows the plan as described, and decides the exit code" with scenarios {
  with_tool(() => {
    found = run_command("-", input: small.replace("1/2", "1/9") + "\nvary check 1/1..1/9 at spot")
    expect found.exit_code == 0
    expect found.stdout.ends_with(
      "REJECTED: it's over the limit when the defect rate is 50%.\n\nSearching 9 plans.\n\n"
        + "The lightest acceptable plan in the range\n=========================================\n"
        + (small_report.cut_text("=\n").1 else panic("the title is underlined"))
    )

    expect run_command("-", input: small + "\nvary check 1/3..1/9 at spot") == CommandResult {
      exit_code: 1,
      stdout: small_report
        + "\nSearching 7 plans.\n"
        + "NONE: no plan in the range meets the limit at every listed defect rate.\n",
    }
  })
}

type Few = Int where 1 <= it <= 4

test "a search prints the model's lightest plan, just as it would if that were described" (
  drawn: TwoOrThreeLevels,
  rates: DrawnRates,
  overlook: Tenths,
  limit: Tenths,
  places: Places,
  passes: [Few; 2],
  one_ins: [Few; 2],
) with scenarios {
  levels = model.levels_for_file(drawn)
  last = levels.size - 1
  var best: (List<model.Level>, Ratio)? = none, left_out = 0
  for count in passes {
    for one_in in one_ins {
      var tried = levels
      tried[0].passes = count
      tried[last].check = ratio(1, one_in)
      if tried.any(level => tried[level.tighten].check.sub(level.check).is_negative()) {
        left_out += 1
        continue
      }

      (truths, workload) = modeled(tried, rates, overlook)
      if truths.any(truth => truth.is_over(ratio(limit, 20))) { continue }
      if best is some((_, least)) and not workload.sub(least).is_negative() { continue }
      best = (tried, workload)
    }
  }

  conditions = conditions_lines(rates, overlook, limit)
  described = conditions + model.level_lines(levels)
  vary_lines = """
    vary passes {passes[0]} {passes[1]} at L0
    vary check 1/{one_ins[0]} 1/{one_ins[1]} at L{last}
    """
  command = "- --exact --places {places}"
  with_tool(() => {
    var before = run_command(command, input: described).stdout + "\nSearching 4 plans.\n"
    if left_out > 0 {
      before.add("Left out: {left_out} plans that would check less after a defect is found.\n")
    }

    result = run_command(command, input: described + vary_lines)
    (winner, workload) = best else {
      expect result == CommandResult {
        exit_code: 1,
        stdout: before
          + "NONE: no {if left_out > 0 { "other " } else { "" }}plan "
          + "in the range meets the limit at every listed defect rate.\n",
      }

      return
    }

    alone = run_command(command, input: conditions + model.level_lines(winner)).stdout
    expect result == CommandResult {
      stdout: before
        + "\nThe lightest acceptable plan in the range\n{"=".repeat(41)}\n"
        + (alone.cut_text("=\n").1 else panic("the title is underlined")),
    }

    expect alone.contains("\nExact mean workload: {as_fraction(workload)}\n")
  })
}

test "a probation isn't made lighter than the spot checks that lead to it" with scenarios {
  input = """
    overlook 2%
    limit 0.25%
    rates 0.05% 0.1% 0.2% 0.3% 0.5%
    cover 0%..2%
    level screening check all  passes 900 relax spot
    level probation check 1/5  passes 900
    level spot      check 1/10 tighten probation
    vary check 1/2..1/25 at probation
    """
  stdout = """
    Outgoing limit: 0.25% of shipped pieces defective
    Overlooked: 2% of the defects that are checked

    The plan as described
    =====================

    Level      Checks  Relaxes                            If a defect is found
    screening  all     to spot after 900 passes in a row  starts again
    probation  1/5     to spot after 900 passes in a row  goes to screening
    spot       1/10    never                              goes to probation

    Defect rate   Checked  Removed   Shipped  Escaped  Outgoing  Limit
          0.05%  12.9740%  0.0064%  99.9936%  0.0437%   0.0437%  met
           0.1%  17.5616%  0.0172%  99.9828%  0.0828%   0.0829%  met
           0.2%  32.1879%  0.0631%  99.9369%  0.1370%   0.1370%  met
           0.3%  52.6707%  0.1549%  99.8451%  0.1452%   0.1454%  met
           0.5%  86.5250%  0.4240%  99.5760%  0.0761%   0.0764%  met

    Defect rate  Made in screening  Made in probation  Made in spot
          0.05%            1.6505%           14.8849%      83.4645%
           0.1%            6.0352%           21.2992%      72.6656%
           0.2%           22.1176%           22.8212%      55.0612%
           0.3%           45.4904%           17.2933%      37.2163%
           0.5%           84.4567%            5.1394%      10.4039%

    Mean workload: 40.3838% of pieces checked
    Worst outgoing from 0% to 2%: 0.1480% at a defect rate of 0.2666%
    ACCEPTED: it meets the limit at every listed defect rate, and at every whole ppm from 0% to 2%.

    Searching 24 plans.
    Left out: 15 plans that would check less after a defect is found.

    The lightest acceptable plan in the range
    =========================================

    Level      Checks  Relaxes                            If a defect is found
    screening  all     to spot after 900 passes in a row  starts again
    probation  1/10    to spot after 900 passes in a row  goes to screening
    spot       1/10    never                              goes to probation

    Defect rate   Checked  Removed   Shipped  Escaped  Outgoing  Limit
          0.05%  11.2930%  0.0055%  99.9945%  0.0445%   0.0445%  met
           0.1%  14.4779%  0.0142%  99.9858%  0.0859%   0.0859%  met
           0.2%  26.2072%  0.0514%  99.9486%  0.1487%   0.1488%  met
           0.3%  44.9051%  0.1320%  99.8680%  0.1680%   0.1683%  met
           0.5%  82.2955%  0.4032%  99.5968%  0.0968%   0.0972%  met

    Defect rate  Made in screening  Made in probation  Made in spot
          0.05%            1.4367%           25.9128%      72.6506%
           0.1%            4.9755%           35.1184%      59.9061%
           0.2%           18.0080%           37.1616%      44.8304%
           0.3%           38.7834%           29.4873%      31.7293%
           0.5%           80.3283%            9.7763%       9.8953%

    Mean workload: 35.8357% of pieces checked
    Worst outgoing from 0% to 2%: 0.1686% at a defect rate of 0.2883%
    ACCEPTED: it meets the limit at every listed defect rate, and at every whole ppm from 0% to 2%.

    """
  with_tool(() => {
    expect run_command("-", input: input) == CommandResult { stdout }
  })
}

test "a described plan that slackens is still judged, and those in the range are counted"
    with scenarios {
  input = """
    overlook 2%
    limit 0.25%
    rates 0.05% 0.1% 0.3% 0.5% 1%
    level screening check all passes 900 relax spot
    level probation check 1/20 passes 900
    level spot check 1/10 tighten probation
    vary passes 600..900 by 100 at screening probation
    vary check 1/5..1/25 by 5 at probation
    vary check 1/5..1/20 by 5 at spot
    """
  stdout = """
    Outgoing limit: 0.25% of shipped pieces defective
    Overlooked: 2% of the defects that are checked

    The plan as described
    =====================

    Level      Checks  Relaxes                            If a defect is found
    screening  all     to spot after 900 passes in a row  starts again
    probation  1/20    to spot after 900 passes in a row  goes to screening
    spot       1/10    never                              goes to probation

    Defect rate   Checked  Removed   Shipped  Escaped  Outgoing  Limit
          0.05%   8.9689%  0.0044%  99.9956%  0.0457%   0.0457%  met
           0.1%  10.7150%  0.0105%  99.9895%  0.0895%   0.0896%  met
           0.3%  34.6791%  0.1020%  99.8980%  0.1981%   0.1983%  met
           0.5%  74.9665%  0.3673%  99.6327%  0.1327%   0.1332%  met
             1%  99.6055%  0.9761%  99.0239%  0.0239%   0.0242%  met

    Defect rate  Made in screening  Made in probation  Made in spot
          0.05%            1.1410%           41.1599%      57.6991%
           0.1%            3.6823%           51.9817%      44.3360%
           0.3%           29.9515%           45.5447%      24.5038%
           0.5%           73.1746%           17.8114%       9.0141%
             1%           99.5773%            0.2818%       0.1409%

    Mean workload: 45.7870% of pieces checked
    ACCEPTED: it meets the limit at every listed defect rate.

    Searching 80 plans.
    Left out: 40 plans that would check less after a defect is found.

    The lightest acceptable plan in the range
    =========================================

    Level      Checks  Relaxes                            If a defect is found
    screening  all     to spot after 700 passes in a row  starts again
    probation  1/10    to spot after 700 passes in a row  goes to screening
    spot       1/20    never                              goes to probation

    Defect rate   Checked  Removed   Shipped  Escaped  Outgoing  Limit
          0.05%   6.1212%  0.0030%  99.9970%  0.0471%   0.0471%  met
           0.1%   7.8035%  0.0076%  99.9924%  0.0924%   0.0924%  met
           0.3%  22.6289%  0.0665%  99.9335%  0.2335%   0.2337%  met
           0.5%  52.9118%  0.2593%  99.7407%  0.2408%   0.2414%  met
             1%  97.2400%  0.9530%  99.0470%  0.0471%   0.0476%  met

    Defect rate  Made in screening  Made in probation  Made in spot
          0.05%            0.5163%           12.6144%      86.8693%
           0.1%            1.9243%           19.5078%      78.5680%
           0.3%           17.2334%           25.1433%      57.6233%
           0.5%           49.5678%           16.4469%      33.9853%
             1%           97.0429%            0.9850%       1.9721%

    Mean workload: 37.3411% of pieces checked
    ACCEPTED: it meets the limit at every listed defect rate.

    """
  with_tool(() => {
    expect run_command("-", input: input) == CommandResult { stdout }
  })
}

test "if plans were left out, NONE speaks of the others" with scenarios {
  input = """
    overlook 2%
    limit 0.25%
    rates 0.05% 0.1% 0.3% 0.5% 1%
    level screening check all passes 900 relax spot
    level probation check 1/20 passes 900
    level spot check 1/10 tighten probation
    vary check 1/11 at probation
    """
  stdout = """
    Outgoing limit: 0.25% of shipped pieces defective
    Overlooked: 2% of the defects that are checked

    The plan as described
    =====================

    Level      Checks  Relaxes                            If a defect is found
    screening  all     to spot after 900 passes in a row  starts again
    probation  1/20    to spot after 900 passes in a row  goes to screening
    spot       1/10    never                              goes to probation

    Defect rate   Checked  Removed   Shipped  Escaped  Outgoing  Limit
          0.05%   8.9689%  0.0044%  99.9956%  0.0457%   0.0457%  met
           0.1%  10.7150%  0.0105%  99.9895%  0.0895%   0.0896%  met
           0.3%  34.6791%  0.1020%  99.8980%  0.1981%   0.1983%  met
           0.5%  74.9665%  0.3673%  99.6327%  0.1327%   0.1332%  met
             1%  99.6055%  0.9761%  99.0239%  0.0239%   0.0242%  met

    Defect rate  Made in screening  Made in probation  Made in spot
          0.05%            1.1410%           41.1599%      57.6991%
           0.1%            3.6823%           51.9817%      44.3360%
           0.3%           29.9515%           45.5447%      24.5038%
           0.5%           73.1746%           17.8114%       9.0141%
             1%           99.5773%            0.2818%       0.1409%

    Mean workload: 45.7870% of pieces checked
    ACCEPTED: it meets the limit at every listed defect rate.

    Searching 1 plan.
    Left out: 1 plan that would check less after a defect is found.
    NONE: no other plan in the range meets the limit at every listed defect rate.

    """
  with_tool(() => {
    expect run_command("-", input: input) == CommandResult { exit_code: 1, stdout }
  })
}

test "a search of high counts of passes finds the exact winner" with scenarios {
  input = """
    overlook 2%
    limit 50ppm
    rates 5ppm 10ppm 20ppm 50ppm 100ppm
    level full check all passes 10000
    level spot check 1/10
    vary passes 20000..30000 at full
    """
  stdout = """
    Outgoing limit: 0.005% of shipped pieces defective
    Overlooked: 2% of the defects that are checked

    The plan as described
    =====================

    Level  Checks  Relaxes                               If a defect is found
    full   all     to spot after 10,000 passes in a row  starts again
    spot   1/10    never                                 goes to full

    Defect rate   Checked  Removed   Shipped  Escaped  Outgoing  Limit
        0.0005%  10.4497%  0.0001%  99.9999%  0.0005%   0.0005%  met
         0.001%  10.9172%  0.0001%  99.9999%  0.0009%   0.0009%  met
         0.002%  11.9075%  0.0002%  99.9998%  0.0018%   0.0018%  met
         0.005%  15.3526%  0.0008%  99.9992%  0.0043%   0.0043%  met
          0.01%  22.8434%  0.0022%  99.9978%  0.0078%   0.0078%  OVER

    Defect rate  Made in full  Made in spot
        0.0005%       0.4997%      99.5003%
         0.001%       1.0191%      98.9809%
         0.002%       2.1194%      97.8806%
         0.005%       5.9473%      94.0527%
          0.01%      14.2704%      85.7296%

    Mean workload: 14.2941% of pieces checked
    REJECTED: it's over the limit when the defect rate is 0.01%.

    Searching 10,001 plans.

    The lightest acceptable plan in the range
    =========================================

    Level  Checks  Relaxes                               If a defect is found
    full   all     to spot after 22,838 passes in a row  starts again
    spot   1/10    never                                 goes to full

    Defect rate   Checked  Removed   Shipped  Escaped  Outgoing  Limit
        0.0005%  11.0532%  0.0001%  99.9999%  0.0005%   0.0005%  met
         0.001%  12.2023%  0.0001%  99.9999%  0.0009%   0.0009%  met
         0.002%  14.8098%  0.0003%  99.9997%  0.0018%   0.0018%  met
         0.005%  25.3859%  0.0012%  99.9988%  0.0038%   0.0038%  met
          0.01%  51.0251%  0.0050%  99.9950%  0.0050%   0.0050%  met

    Defect rate  Made in full  Made in spot
        0.0005%       1.1702%      98.8298%
         0.001%       2.4470%      97.5530%
         0.002%       5.3442%      94.6558%
         0.005%      17.0955%      82.9045%
          0.01%      45.5834%      54.4166%

    Mean workload: 22.8953% of pieces checked
    ACCEPTED: it meets the limit at every listed defect rate.

    """
  with_tool(() => {
    expect run_command("-", input: input) == CommandResult { stdout }
  })
}

test "a search of high counts of passes finds the exact winner across a span" with scenarios {
  input = """
    overlook 2%
    limit 50ppm
    rates 5ppm 10ppm 20ppm 50ppm 100ppm
    level full check all passes 10000
    level spot check 1/10
    vary passes 20000..30000 at full
    cover 0%..0.1%
    """
  stdout = """
    Outgoing limit: 0.005% of shipped pieces defective
    Overlooked: 2% of the defects that are checked

    The plan as described
    =====================

    Level  Checks  Relaxes                               If a defect is found
    full   all     to spot after 10,000 passes in a row  starts again
    spot   1/10    never                                 goes to full

    Defect rate   Checked  Removed   Shipped  Escaped  Outgoing  Limit
        0.0005%  10.4497%  0.0001%  99.9999%  0.0005%   0.0005%  met
         0.001%  10.9172%  0.0001%  99.9999%  0.0009%   0.0009%  met
         0.002%  11.9075%  0.0002%  99.9998%  0.0018%   0.0018%  met
         0.005%  15.3526%  0.0008%  99.9992%  0.0043%   0.0043%  met
          0.01%  22.8434%  0.0022%  99.9978%  0.0078%   0.0078%  OVER

    Defect rate  Made in full  Made in spot
        0.0005%       0.4997%      99.5003%
         0.001%       1.0191%      98.9809%
         0.002%       2.1194%      97.8806%
         0.005%       5.9473%      94.0527%
          0.01%      14.2704%      85.7296%

    Mean workload: 14.2941% of pieces checked
    Worst outgoing from 0% to 0.1%: 0.0115% at a defect rate of 0.0218%
    REJECTED: it's over the limit when the defect rate is from 0.006% to 0.0459%.

    Searching 10,001 plans.

    The lightest acceptable plan in the range
    =========================================

    Level  Checks  Relaxes                               If a defect is found
    full   all     to spot after 22,886 passes in a row  starts again
    spot   1/10    never                                 goes to full

    Defect rate   Checked  Removed   Shipped  Escaped  Outgoing  Limit
        0.0005%  11.0555%  0.0001%  99.9999%  0.0005%   0.0005%  met
         0.001%  12.2073%  0.0001%  99.9999%  0.0009%   0.0009%  met
         0.002%  14.8217%  0.0003%  99.9997%  0.0018%   0.0018%  met
         0.005%  25.4305%  0.0012%  99.9988%  0.0038%   0.0038%  met
          0.01%  51.1426%  0.0050%  99.9950%  0.0050%   0.0050%  met

    Defect rate  Made in full  Made in spot
        0.0005%       1.1728%      98.8272%
         0.001%       2.4526%      97.5474%
         0.002%       5.3574%      94.6426%
         0.005%      17.1450%      82.8550%
          0.01%      45.7140%      54.2860%

    Mean workload: 22.9315% of pieces checked
    Worst outgoing from 0% to 0.1%: 0.0050% at a defect rate of 0.0095%
    ACCEPTED: it meets the limit at every listed defect rate, and at every whole ppm from 0% to 0.1%.

    """
  with_tool(() => {
    expect run_command("-", input: input) == CommandResult { stdout }
  })
}

test "a search of plans that all check practically everything finds the exact winner"
    with scenarios {
  input = """
    overlook 5%
    limit 1%
    rates 5% 6% 7% 8% 10%
    level full check all passes 100
    level spot check 1/10
    vary passes 1001..1200 at full
    vary check 1/2..1/101 at spot
    """
  stdout = """
    Outgoing limit: 1% of shipped pieces defective
    Overlooked: 5% of the defects that are checked

    The plan as described
    =====================

    Level  Checks  Relaxes                            If a defect is found
    full   all     to spot after 100 passes in a row  starts again
    spot   1/10    never                              goes to full

    Defect rate   Checked  Removed   Shipped  Escaped  Outgoing  Limit
             5%  93.5190%  4.4422%  95.5578%  0.5579%   0.5838%  met
             6%  97.5197%  5.5586%  94.4414%  0.4414%   0.4674%  met
             7%  99.0845%  6.5891%  93.4109%  0.4109%   0.4399%  met
             8%  99.6689%  7.5748%  92.4252%  0.4252%   0.4601%  met
            10%  99.9584%  9.4960%  90.5040%  0.5040%   0.5569%  met

    Defect rate  Made in full  Made in spot
             5%      92.7989%       7.2011%
             6%      97.2441%       2.7559%
             7%      98.9827%       1.0173%
             8%      99.6321%       0.3679%
            10%      99.9538%       0.0462%

    Mean workload: 97.9501% of pieces checked
    ACCEPTED: it meets the limit at every listed defect rate.

    Searching 20,000 plans.

    The lightest acceptable plan in the range
    =========================================

    Level  Checks  Relaxes                              If a defect is found
    full   all     to spot after 1,001 passes in a row  starts again
    spot   1/101   never                                goes to full

    Defect rate    Checked  Removed   Shipped  Escaped  Outgoing  Limit
             5%  100.0000%  4.7500%  95.2500%  0.2501%   0.2625%  met
             6%  100.0000%  5.7000%  94.3000%  0.3001%   0.3182%  met
             7%  100.0000%  6.6500%  93.3500%  0.3501%   0.3750%  met
             8%  100.0000%  7.6000%  92.4000%  0.4001%   0.4330%  met
            10%  100.0000%  9.5000%  90.5000%  0.5001%   0.5525%  met

    Defect rate  Made in full  Made in spot
             5%     100.0000%       0.0000%
             6%     100.0000%       0.0000%
             7%     100.0000%       0.0000%
             8%     100.0000%       0.0000%
            10%     100.0000%       0.0000%

    Mean workload: 100.0000% of pieces checked
    ACCEPTED: it meets the limit at every listed defect rate.

    """
  with_tool(() => {
    expect run_command("-", input: input) == CommandResult { stdout }
  })
}
