// How many decimal places are printed, and which way the last is rounded.
import server/scenarios { CommandResult, run_command }
import /src/main { with_tool }
import /src/model { ratio }
import ./helpers { Printed, TwoOrThreeLevels, word_after }
import ./samples { small }

test "defects that reach the customer are never rounded down to nothing" with scenarios {
  with_tool(() => {
    result = run_command("- --places 0", input: small.replace("0% 50%", "1ppm"))
    expect result.stdout.contains("0.0001%      50%       0%     100%       1%        1%  met\n")
  })
}

test "the figures are still exact at the most places that can be asked for" with scenarios {
  with_tool(() => {
    result = run_command("- --places 255", input: small)
    expect result.stdout.contains("  25.{"0".repeat(255)}%  33.{"3".repeat(254)}4%  met\n")
  })
}

test "--help gives the default places" with scenarios {
  with_tool(() => {
    expect run_command("--help").stdout.contains("places as the printed limit, and at least four")
  })
}

test "a row that meets a limit of a few ppm isn't printed as above it" with scenarios {
  input = """
    overlook 2%
    limit 3.4ppm
    rates 3.4ppm 3.9ppm
    level full check all passes 100
    level spot check 1/10
    """
  stdout = """
    Outgoing limit: 0.00034% of shipped pieces defective
    Overlooked: 2% of the defects that are checked

    The plan as described
    =====================

    Level  Checks  Relaxes                            If a defect is found
    full   all     to spot after 100 passes in a row  starts again
    spot   1/10    never                              goes to full

    Defect rate    Checked   Removed    Shipped   Escaped  Outgoing  Limit
       0.00034%  10.00300%  0.00003%  99.99997%  0.00031%  0.00031%  met
       0.00039%  10.00344%  0.00004%  99.99996%  0.00036%  0.00036%  OVER

    Defect rate  Made in full  Made in spot
       0.00034%      0.00333%     99.99667%
       0.00039%      0.00382%     99.99618%

    Mean workload: 10.00322% of pieces checked
    REJECTED: it's over the limit when the defect rate is 0.00039%.

    """
  with_tool(() => {
    expect run_command("-", input: input) == CommandResult { exit_code: 1, stdout }
  })
}

test "a limit that's written as a fraction gives its places if it's printed as a percentage"
    with scenarios {
  input = "\u{feff}# From a Windows editor\r\noverlook 2%\r\nlimit 1/1024\r\nrates 1/2048 500ppm  # the usual\r\n"
    + "level full check all passes 100\r\nlevel spot check 1/10\r\n"
  production = """
    0.048828125%  10.43908978%  0.00499527%  99.99500473%  0.04383286%  0.04383505%  met
           0.05%  10.44983700%  0.00512042%  99.99487958%  0.04487958%  0.04488188%  met
    """
  with_tool(() => {
    result = run_command("-", input: input)
    expect result.exit_code == 0 and result.stdout.starts_with("Outgoing limit: 0.09765625% ")
    expect result.stdout.contains(production)
  })
}

test "Removed and Shipped add up to 100% when both end in a half" with scenarios {
  // Exactly 0.95% is removed, and 99.05% is shipped.
  input = "overlook 5%\nlimit 1%\nrates 1%\npieces 1000\nlevel full check all"
  with_tool(() => {
    expect run_command("- --places 1", input: input).stdout
      .contains("1%   100.0%     1.0%    99.0%     0.1%      0.1%  met\n")
  })
}

type Ppm = Int where 1 <= it <= 20_000
type LimitPlaces = Int where 0 <= it <= 12

test "without --places, a printed Outgoing figure is above the limit just if its row is OVER" (
  drawn: TwoOrThreeLevels,
  ppm: Ppm,
  places: LimitPlaces,
  is_just_over: Bool,
) with scenarios {
  levels = model.levels_for_file(drawn)
  truth = model.long_run(levels, ratio(ppm, 1_000_000), ratio(1, 10))

  // The limit is as close to the first row's figure as its places allow, on one side or the other.
  scale = 10.pow(places + 2)
  scaled = truth.escaped.div(truth.shipped).mul(ratio(scale))
  units = scaled.top.div_rounded(scaled.bottom, if is_just_over { :down } else { :up })
    else panic("the bottom isn't 0")
  input = "overlook 10%\nlimit {units}/{scale}\nrates {ppm}ppm {ppm - 1}ppm {ppm + 1}ppm\n"
    + model.level_lines(levels)
    + "vary check 1/10 at L1\n"
  with_tool(() => {
    output = run_command("-", input: input).stdout
    limit = word_after("Outgoing limit:", output)
    rows = output.lines().filter(line => line.ends_with(" met") or line.ends_with(" OVER"))
    expect rows.size >= 3
    for row in rows {
      cells = row.words().list()
      expect limit.ends_with("%") and cells[5].ends_with("%")
      expect Printed(limit).value.sub(Printed(cells[5]).value).is_negative() == (cells[6] == "OVER")
    }
  })
}
