# spotcheck

When can inspectors stop checking every piece? `spotcheck` takes an inspection plan for an unbroken flow, which moves between checking everything and spot checks, and works out its exact long-run workload and outgoing quality. Then it searches a range of plans for the lightest one that meets your outgoing limit at every defect rate you list.

    stet build                                # writes tmp/main
    tmp/main examples/connectors.txt          # two levels
    tmp/main examples/probation.txt --exact   # three levels, with the exact fractions too

`--places N` sets the decimal places, and `-` in place of the file reads standard input. The exit code is 0 if the output ends with an accepted plan, 1 if it doesn't, 2 for bad input, and 3 if output was lost.

## The file

    overlook 5%                     # the chance that a check misses a defect
    limit    1%                     # the most of the shipped pieces that may be defective
    rates    0.2% 0.5% 1% 2% 4%     # the limit has to hold at each of these
    weights  60   25   10 4  1      # optional: how much each rate counts in the mean workload

    level screening  check all   passes 100
    level spot       check 1/10

    vary passes 10..500    at screening     # optional: the range to search
    vary check  1/2..1/20  at spot

Write a share as `0.5%`, `5000ppm` or `1/200`. A bare number is refused, and so is a decimal comma.

A figure such as `5.000ppm` is refused too, since its point may group thousands. That's any ppm figure with one to three digits, the first of them not 0, then a point and exactly three digits. Write `5000ppm` or `5ppm`. For a decimal that needs three places, add a 0, as in `1.2340ppm`.

List the **levels** from the tightest, which checks all, to the most relaxed. Each has a one-word name, and then:

| Setting | Meaning |
|-|-|
| `check SHARE` | How much of production the level checks: `all`, or a share. |
| `passes N` | It relaxes after N checked pieces pass in a row. Every level but the last has this. |
| `relax LEVEL` | The later level that it relaxes to. By default that's the next one. |
| `tighten LEVEL` | The earlier level that it goes to when a defect is found. By default that's the first. |

Every move, and every defect that's found, starts the count of passes again. This covers Dodge's CSP-1, CSP-2 (examples/probation.txt) and CSP-3, and plans with many levels that step back or start over.

A **`vary`** line gives the values to try for `passes` or `check`, in place of the level's own. It takes single values and ranges, as in `vary passes 25 50 100..1000 by 50 at screening`. Levels that are named on one line take the same value, and separate lines are tried in every combination.

There are two **limits,** and a study that's over either is refused:
- A range may have up to 10,000,000 plans, as the "Searching" line counts them. A step with `by` makes it smaller.
- A count of passes may be up to 1,000,000, on a level or among the values that a `vary` line would try.

## The results

For the file above, the plan as described is rejected:

    Defect rate   Checked  Removed   Shipped  Escaped  Outgoing  Limit
           0.2%  11.8465%  0.0225%  99.9775%  0.1775%   0.1776%  met
           0.5%  15.1730%  0.0721%  99.9279%  0.4280%   0.4283%  met
             1%  22.3969%  0.2128%  99.7872%  0.7873%   0.7890%  met
             2%  43.0713%  0.8184%  99.1816%  1.1817%   1.1914%  OVER
             4%  84.2488%  3.2015%  96.7985%  0.7986%   0.8250%  met

The search then finds that 161 passes in a row and one check in 20 meets the limit, and takes the mean workload from 15.7% of pieces down to 11.6%.

Outgoing is the share of shipped pieces that are defective, and the other figures are shares of all production. Escaped and Outgoing are rounded up, and the rest to the nearest. The verdict uses the exact values.

The figures assume that defects occur independently, at a steady rate. **Only the listed rates are tested.** Outgoing quality is usually worst at a middling rate, so list rates closely around that peak. The plan that's found here meets the limit at 1% and at 2%, but ships 1.03% at a rate of 1.7%, which isn't listed.

Time and memory grow with the number of plans, the number of rates and the counts of passes. On four cores, with two levels and eight rates, 100,000 plans of up to 2,000 passes take under a second, and a million plans of up to 5,000 take about 15 seconds. One plan at 1,000 rates takes under two seconds. Some studies that are within the limits cost far more:
- Plans that tie for lightest, to about 16 decimal places, take about a millisecond each. That happens if every acceptable plan checks practically everything, or if you vary a level that nothing leads to.
- `--exact` takes time in proportion to the square of its fractions' length. That's 12 seconds for 100 rates and 2,000 passes.
- The whole range is held in memory before anything is printed. With five rates, 10,000,000 plans take 25 seconds and 2.9 GB from one `vary check` line, and three minutes and 1.9 GB from three `vary passes` lines of up to 250 passes. More levels take more.
- One plan of 1,000,000 passes takes a second and 200 MB at five rates. A search pays about that for each such count that it tries, so a long `vary passes` line of high counts can take days.

A study that's over a limit is refused before any of its plans are listed, so that costs no more than reading the file. Even a 20 MB file with ten million values written out takes about a second, though it needs 500 MB.

## How far you can rely on it

**Proved,** for every plan and every defect rate:
- Pieces shipped and pieces removed are exactly all production.
- Just the defects that are checked and not overlooked are removed. Every other defect counts against the customer.
- A plan is accepted if, and only if, its exact outgoing quality is within the limit at every listed rate. So no plan is accepted if the overlooked defects alone would break the limit.
- The mean workload is the sum of each rate's exact Checked figure, times that rate's share of the weights.
- The search returns an accepted plan from the range, and no accepted plan in the range has a lower mean workload. It returns none only if the range has none.

**Proved,** of every file that's accepted, once it has been split into lines and words:
- The limit, the chance of overlooking, the rates and the weights are the ones written.
- No share is read from a ppm figure whose point could be grouping thousands.
- Each level has the settings on its line, and the defaults above for those left out.
- The range has every combination of the values on the `vary` lines, and no other plan. Whatever isn't varied stays as it was described.
- No count of passes is above 1,000,000, and the range has at most 10,000,000 plans. The number that's tested against that limit is exactly the number of plans in the range.

**Proved, with a check on every run:** the share checked, and the share made at each level, are the long-run ones, with an overlooked defect counting as a pass. src/long_run.stet says how one check changes the level and the count of passes. Under those rules the line has a steady state, and every steady state has just these shares.

The check is that the solver's answer enters each level exactly as often as it leaves it. It's proved that only the right answer can pass, and the program stops if one doesn't. That the steady state is also the average of a very long run is the standard result for Markov chains, and isn't proved here.

The proofs stop at the exact figures, before they're printed. They're about runs that finish, and they rely on what Stet's libraries claim, such as that their big integers multiply correctly.

**Only tested:**
- That the solver always has an answer, on generated plans of up to 14 levels. Its answers are also compared exactly with a separate piece-by-piece model, for up to six levels, and with the published formulas for CSP-1 and CSP-2.
- Everything that's printed, and the exit code. On generated plans, the table of levels is read back and compared with the file, and each rounded figure and the verdict are compared with the model. So are the fractions of `--exact`, and the plan that a search of four plans prints. Larger searches are tested on examples, one of them with 100,000 plans.
- How ties are settled.
- That the time is about in proportion to the passes, the checks to try and the rates.
- That a study within both limits is never refused for its size, and that one over them is refused quickly. The memory that it takes was measured by hand.
- Splitting the file into lines and words, with each of Unicode's line breaks. Also that a valid file is accepted, and which mistakes are refused and in what words.
