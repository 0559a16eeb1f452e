// These tests run the real main on a simulated machine.
import server/scenarios { CommandResult, run_command, write_file }

fn with_tool(scene: fn()) { scenarios.run(main, autostart: false, scene) }

// Small enough to work out by hand. At a rate of 50%, a check finds a defect 40% of the time, so
// 60% of the checks are spot checks, and 100 checks cover 40 + 60 * 2 pieces.
const small = """
  overlook 20%
  limit 1/3
  rates 0% 50%
  level full check all passes 1
  level spot check 1/2
  """

const small_report = """
  Outgoing limit: 1/3 of shipped pieces defective
  Overlooked: 20% of the defects that are checked

  The plan as described
  =====================

  Level  Checks  Relaxes                        If a defect is found
  full   all     to spot after 1 pass in a row  starts again
  spot   1/2     never                          goes to full

  Defect rate   Checked   Removed    Shipped   Escaped  Outgoing  Limit
           0%  50.0000%   0.0000%  100.0000%   0.0000%   0.0000%  met
          50%  62.5000%  25.0000%   75.0000%  25.0000%  33.3334%  met

  Defect rate  Made in full  Made in spot
           0%       0.0000%     100.0000%
          50%      25.0000%      75.0000%

  Mean workload: 56.2500% of pieces checked
  ACCEPTED: it meets the limit at every listed defect rate.

  """

test "a plan that's exactly at the limit is accepted, from a file or standard input"
    with scenarios {
  with_tool(() => {
    write_file("study", small)
    expect run_command("study") == CommandResult { stdout: small_report }
    expect run_command("-", input: small) == CommandResult { stdout: small_report }
  })
}

test "a plan that's over the limit by less than is printed is rejected" with scenarios {
  with_tool(() => {
    result = run_command("- --places 1", input: small.replace("1/3", "33.33333333333333333333%"))
    expect result.exit_code == 1
    expect result.stdout.contains("25.0%     33.4%  OVER\n")
    expect result.stdout.ends_with("REJECTED: it's over the limit when the defect rate is 50%.\n")
  })
}

test "--exact adds each figure as a fraction in lowest terms" with scenarios {
  exact = """
    Exactly, at a defect rate of 0%:
      checked   1/2
      removed   0
      shipped   1
      escaped   0
      outgoing  0
    Exactly, at a defect rate of 50%:
      checked   5/8
      removed   1/4
      shipped   3/4
      escaped   1/4
      outgoing  1/3
    Exact mean workload: 9/16
    """
  with_tool(() => {
    expect run_command("- --exact", input: small)
      == CommandResult { stdout: small_report.replace("Mean workload", "{exact}\n\nMean workload") }
  })
}

test "there's no outgoing quality if nothing is shipped" with scenarios {
  with_tool(() => {
    result = run_command("- --places 0", input: small.replace("20%", "0%").replace("50%", "100%"))
    expect result.exit_code == 0
    expect result.stdout.contains("100%     100%     100%       0%       0%       n/a  met\n")
  })
}

fn refusal(message: Str) -> CommandResult {
  CommandResult { exit_code: 2, stderr: "spotcheck: {message}\n" }
}

test "bad input exits with 2, and prints no figures" with scenarios {
  with_tool(() => {
    expect run_command("study") == refusal("\"study\": no such file or folder")
    write_file("study", "")
    expect run_command("study") == refusal("study: there's no 'rates' line")
    write_file("study", small.replace("passes 1", "passes x"))
    expect run_command("study") == refusal("study:4: 'x' isn't a count of 1 or more")
    write_file("study", [u8(0xff)])
    expect run_command("study") == refusal("study: this isn't UTF-8 text")
    expect run_command("").exit_code == 2
  })
}

test "a search follows the plan as described, and decides the exit code" with scenarios {
  with_tool(() => {
    found = run_command("-", input: small.replace("1/2", "1/9") + "\nvary check 1/1..1/9 at spot")
    expect found.exit_code == 0
    expect found.stdout.ends_with(
      "REJECTED: it's over the limit when the defect rate is 50%.\n\nSearching 9 plans.\n\n"
        + "The lightest acceptable plan in the range\n=========================================\n"
        + (small_report.cut_text("=\n").1 else panic("the title is underlined"))
    )

    expect run_command("-", input: small + "\nvary check 1/3..1/9 at spot") == CommandResult {
      exit_code: 1,
      stdout: small_report
        + "\nSearching 7 plans.\n"
        + "NONE: no plan in the range meets the limit at every listed defect rate.\n",
    }
  })
}
