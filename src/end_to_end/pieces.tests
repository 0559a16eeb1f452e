// The `pieces` line.
import server/scenarios { CommandResult, run_command }
import /src/main { with_tool }
import /src/model { Ratio, ratio }
import ./helpers {
  DrawnRates, Places, Tenths, TwoOrThreeLevels, conditions_lines, excess, is_half_up, is_rounded_up,
  modeled,
}
import ./samples { connectors }
import ./tables

test "both plans are given in pieces too" with scenarios {
  input = """
    {connectors}
    pieces 24000
    vary passes 150..180 at screening
    vary check 1/10..1/20 at spot
    """
  stdout = """
    {tables.connectors}

    In 24,000 pieces made:
    Defect rate  Checked  Removed  Shipped  Escaped
           0.2%    2,843        5   23,995       43
           0.5%    3,642       17   23,983      103
             1%    5,375       51   23,949      189
             2%   10,337      196   23,804      284
             4%   20,220      768   23,232      192

    Mean workload: 15.7062% of pieces checked, or 3,769 in 24,000
    Worst outgoing from 0% to 5%: 1.2144% at a defect rate of 2.3085%
    REJECTED: it's over the limit when the defect rate is from 1.3826% to 3.4312%.

    Searching 341 plans.

    {tables.connectors_winner}

    In 24,000 pieces made:
    Defect rate  Checked  Removed  Shipped  Escaped
           0.2%    1,615        3   23,997       45
           0.5%    2,495       12   23,988      109
             1%    4,902       47   23,953      194
             2%   13,433      255   23,745      225
             4%   23,287      885   23,115       76

    Mean workload: 11.8891% of pieces checked, or 2,853 in 24,000
    Worst outgoing from 0% to 5%: 0.9979% at a defect rate of 1.6489%
    ACCEPTED: it meets the limit at every listed defect rate, and at every whole ppm from 0% to 5%.

    """
  with_tool(() => {
    expect run_command("-", input: input) == CommandResult { stdout }
  })
}

test "half a piece that's checked goes up, and so does any part of one that escapes"
    with scenarios {
  input = """
    pieces 1005
    overlook 5%
    limit 1%
    rates 0% 0.01%
    weights 1 0
    level screening check all passes 100
    level spot check 1/10
    """
  stdout = """
    {tables.rare_defects}

    In 1,005 pieces made:
    Defect rate  Checked  Removed  Shipped  Escaped
             0%      101        0    1,005        0
          0.01%      101        0    1,005        1

    Mean workload: 10.0000% of pieces checked, or 101 in 1,005
    ACCEPTED: it meets the limit at every listed defect rate.

    """
  with_tool(() => {
    expect run_command("-", input: input) == CommandResult { stdout }
  })
}

test "no more pieces are removed and shipped than are made, when both end in a half"
    with scenarios {
  // Exactly 9.5 are removed, and 990.5 are shipped.
  input = "overlook 5%\nlimit 1%\nrates 1%\npieces 1000\nlevel full check all"
  with_tool(() => {
    expect run_command("-", input: input).stdout
      .contains("\n         1%    1,000       10      990        1\n")
  })
}

test "counts may run to billions, and --places doesn't affect them" with scenarios {
  input = """
    overlook 5%
    limit 1%
    rates 0.5% 1% 4%
    cover 0%..5%
    level screening check all passes 100
    level spot check 1/10
    pieces 5000000000  # a year, at every plant
    """
  stdout = """
    {tables.one_place}

    In 5,000,000,000 pieces made:
    Defect rate        Checked      Removed        Shipped     Escaped
           0.5%    758,652,245    3,603,598  4,996,396,402  21,396,402
             1%  1,119,846,326   10,638,540  4,989,361,460  39,361,460
             4%  4,212,440,319  160,072,732  4,839,927,268  39,927,268

    Mean workload: 40.6% of pieces checked, or 2,030,312,963 in 5,000,000,000
    Worst outgoing from 0% to 5%: 1.3% at a defect rate of 2.3085%
    REJECTED: it's over the limit when the defect rate is from 1.3826% to 3.4312%.

    """
  with_tool(() => {
    expect run_command("- --places 1", input: input) == CommandResult { exit_code: 1, stdout }
  })
}

test "the counts for one piece come before the exact figures, and add none of their own"
    with scenarios {
  input = """
    overlook 0%
    limit 10%
    rates 10% 100%
    pieces 1
    level full check all passes 2
    level spot check 1/4
    """
  stdout = """
    {tables.one_piece}

    In 1 piece made:
    Defect rate  Checked  Removed  Shipped  Escaped
            10%        0        0        1        1
           100%        1        1        0        0

    Exactly, at a defect rate of 10%:
      checked   100/343
      removed   10/343
      shipped   333/343
      escaped   243/3430
      outgoing  27/370
    Exactly, at a defect rate of 100%:
      checked   1
      removed   1
      shipped   0
      escaped   0
      outgoing  n/a
    Exact mean workload: 443/686

    Mean workload: 64.5773% of pieces checked, or 1 in 1
    ACCEPTED: it meets the limit at every listed defect rate.

    """
  with_tool(() => {
    expect run_command("- --exact", input: input) == CommandResult { stdout }
  })
}

test "only the plan as described is counted if the search finds none" with scenarios {
  input = """
    overlook 10%
    limit 0.1%
    rates 2%
    pieces 8000
    level full check all passes 50
    level half check 1/2 passes 50
    level spot check 1/8
    vary passes 50 500 at full half
    """
  stdout = """
    {tables.three_levels}

    In 8,000 pieces made:
    Defect rate  Checked  Removed  Shipped  Escaped
             2%    3,363       61    7,939      100

    Mean workload: 42.0360% of pieces checked, or 3,363 in 8,000
    REJECTED: it's over the limit when the defect rate is 2%.

    Searching 2 plans.
    NONE: no plan in the range meets the limit at every listed defect rate.

    """
  with_tool(() => {
    expect run_command("-", input: input) == CommandResult { exit_code: 1, stdout }
  })
}

type Made = Int where it >= 1

// Returns how many pieces a printed count is above this share of those made.
fn surplus(text: Str, share: Ratio, made: Made) -> Ratio {
  excess(text, share.mul(ratio(made)), ratio(1))
}

test "every printed count is that of the piece-by-piece model" (
  drawn: TwoOrThreeLevels,
  rates: DrawnRates,
  overlook: Tenths,
  made: Made,
) with scenarios {
  levels = model.levels_for_file(drawn)
  input =
    "pieces {made}\n" + conditions_lines(rates, overlook, limit: 1) + model.level_lines(levels)
  with_tool(() => {
    [_, _, _, _, _, counted, ending] = run_command("-", input: input).stdout
        .split_text("\n\n")
        .list()
      else panic("a report has seven paragraphs")
    expect counted.lines()[0] == "In {made.with_noun("piece")} made:"
    expect counted.lines().size == rates.size + 2

    (truths, workload) = modeled(levels, rates, overlook)
    for at, truth in truths {
      [label, checked, removed, shipped, escaped] =
        counted.lines()[at + 2].words().list() else panic("a row has five cells")
      expect label == "{rates[at].0 * 10}%"
      expect is_half_up(surplus(checked, truth.checked, made))
      expect is_half_up(surplus(removed, truth.removed, made))

      // Shipped is out by as much the other way, so the two add up to what's made.
      expect surplus(shipped, truth.shipped, made).add(surplus(removed, truth.removed, made))
        == ratio(0)

      expect is_rounded_up(surplus(escaped, truth.escaped, made))
    }

    mean = ending.lines()[0].words().list()
    expect is_half_up(surplus(mean[7], workload, made)) and mean[8..] == ["in", made.with_commas()]
  })
}

fn without_counts(output: Str) -> Text {
  paragraphs = output.split_text("\n\n").filter(paragraph => not paragraph.starts_with("In "))
  paragraphs.join("\n\n").split('\n').map(line => line.cut_text(", or ").0).join("\n")
}

test "a pieces line changes no other figure, verdict, search result or exit code" (
  drawn: TwoOrThreeLevels,
  rates: DrawnRates,
  overlook: Tenths,
  limit: Tenths,
  places: Places,
  has_span: Bool,
  made: Made,
) with scenarios {
  input = conditions_lines(rates, overlook, limit)
    + model.level_lines(model.levels_for_file(drawn))
    + "vary passes 1 4 at L0\nvary check 1/1 1/3 at L1\n"
    + if has_span { "cover 10%..10.01%\n" } else { "" }
  command = "- --exact --places {places}"
  with_tool(() => {
    counted = run_command(command, input: "{input}pieces {made}")
    expect CommandResult { ..counted, stdout: without_counts(counted.stdout) }
      == run_command(command, input: input)
  })
}
