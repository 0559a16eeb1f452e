# spotcheck

`spotcheck` tells a quality engineer when inspectors can stop checking every piece. It's for an unbroken flow of production, where inspectors check everything until enough pieces pass in a row, then relax to spot checks, and tighten again when they find a defect. It works out exactly how much such a plan checks in the long run, and how many defects reach the customer. Then it searches a range of plans for the lightest one that meets your outgoing limit.

## Finding the lightest plan

You describe a study in a text file. This one is examples/connectors.txt:

    # Tubing connectors: check every piece until 100 pass in a row, then one in ten.
    overlook 5%
    limit    1%
    rates    0.2% 0.5% 1% 2% 4%
    weights  60   25   10 4  1
    cover    0%..5%
    pieces   24000

    level screening  check all   passes 100
    level spot       check 1/10

    vary passes 10..500    at screening
    vary check  1/2..1/20  at spot

Inspectors overlook 5% of the defects that they check, and at most 1% of the shipped pieces may be defective. That has to hold at five listed defect rates, and across the span from 0% to 5%. The `level` lines describe today's plan, and the `vary` lines give the plans to try. Build the program, and run it on the file:

    stet build
    tmp/main examples/connectors.txt

It prints this report:

    Outgoing limit: 1% of shipped pieces defective
    Overlooked: 5% of the defects that are checked

    The plan as described
    =====================

    Level      Checks  Relaxes                            If a defect is found
    screening  all     to spot after 100 passes in a row  starts again
    spot       1/10    never                              goes to screening

    Defect rate   Checked  Removed   Shipped  Escaped  Outgoing  Limit
           0.2%  11.8465%  0.0225%  99.9775%  0.1775%   0.1776%  met
           0.5%  15.1730%  0.0721%  99.9279%  0.4280%   0.4283%  met
             1%  22.3969%  0.2128%  99.7872%  0.7873%   0.7890%  met
             2%  43.0713%  0.8184%  99.1816%  1.1817%   1.1914%  OVER
             4%  84.2488%  3.2015%  96.7985%  0.7986%   0.8250%  met

    Defect rate  Made in screening  Made in spot
           0.2%            2.0517%      97.9483%
           0.5%            5.7478%      94.2522%
             1%           13.7744%      86.2256%
             2%           36.7459%      63.2541%
             4%           82.4987%      17.5013%

    In 24,000 pieces made:
    Defect rate  Checked  Removed  Shipped  Escaped
           0.2%    2,843        5   23,995       43
           0.5%    3,642       17   23,983      103
             1%    5,375       51   23,949      189
             2%   10,337      196   23,804      284
             4%   20,220      768   23,232      192

    Mean workload: 15.7062% of pieces checked, or 3,769 in 24,000
    Worst outgoing from 0% to 5%: 1.2144% at a defect rate of 2.3085%
    REJECTED: it's over the limit when the defect rate is from 1.3826% to 3.4312%.

    Searching 9,329 plans.

    The lightest acceptable plan in the range
    =========================================

    Level      Checks  Relaxes                            If a defect is found
    screening  all     to spot after 166 passes in a row  starts again
    spot       1/20    never                              goes to screening

    Defect rate   Checked  Removed   Shipped  Escaped  Outgoing  Limit
           0.2%   6.7312%  0.0128%  99.9872%  0.1873%   0.1873%  met
           0.5%  10.3952%  0.0494%  99.9506%  0.4507%   0.4509%  met
             1%  20.4256%  0.1940%  99.8060%  0.8060%   0.8076%  met
             2%  55.9691%  1.0634%  98.9366%  0.9366%   0.9467%  met
             4%  97.0302%  3.6871%  96.3129%  0.3129%   0.3249%  met

    Defect rate  Made in screening  Made in spot
           0.2%            1.8223%      98.1777%
           0.5%            5.6792%      94.3208%
             1%           16.2375%      83.7625%
             2%           53.6517%      46.3483%
             4%           96.8739%       3.1261%

    In 24,000 pieces made:
    Defect rate  Checked  Removed  Shipped  Escaped
           0.2%    1,615        3   23,997       45
           0.5%    2,495       12   23,988      109
             1%    4,902       47   23,953      194
             2%   13,433      255   23,745      225
             4%   23,287      885   23,115       76

    Mean workload: 11.8891% of pieces checked, or 2,853 in 24,000
    Worst outgoing from 0% to 5%: 0.9979% at a defect rate of 1.6489%
    ACCEPTED: it meets the limit at every listed defect rate, and at every whole ppm from 0% to 5%.

Today's plan is rejected, since it ships too many defects at rates around 2%. The search finds that 166 passes in a row and one check in 20 meets the limit, and cuts the mean workload from 15.7% of pieces to 11.9%.

Outgoing is the share of shipped pieces that are defective, and the other percentages are shares of all production. "Worst outgoing" is the highest Outgoing figure in the span, which is the plan's AOQL. Escaped and Outgoing are rounded up and the rest to the nearest, but the verdict uses the exact values. The figures assume that defects occur independently, at a steady rate. **They're long-run averages, and any one shift will vary around them.**

Percentages have as many decimal places as the printed limit, and at least four, unless you give `--places N`. `--exact` adds the figures as fractions, and `-` in place of the file reads standard input. The exit code is 0 if the output ends with an accepted plan, 1 if it doesn't, 2 for bad input, and 3 if output was lost.

### Which rates are tested

**With no `cover` line, only the listed rates are tested,** and the search exploits the gaps between them. Without that line, the file above gives a plan of 161 passes, which meets the limit at 1% and at 2%, but ships 1.03% at a rate of 1.7%.

With a `cover` line, the limit also has to hold at the *covered rates*. Those are both ends of the span, every whole number of ppm between them, and every listed rate between them. **Other rates between whole ppm aren't tested.** If defects are overlooked, a span may be too wide for any plan, and the report then says how far checking every piece would meet the limit.

## The file

| Line | What it gives |
|-|-|
| `overlook SHARE` | This is the chance that a check misses a defect. |
| `limit SHARE` | At most this share of the shipped pieces may be defective. |
| `rates SHARE...` | The limit has to hold at each of these defect rates, and the tables have a row for each. |
| `weights N...` | These say how much each rate counts in the mean workload, which the search makes as low as it can. By default the rates count equally. |
| `cover SHARE..SHARE` | This optional line gives a span of rates, with the lower end first and no spaces. |
| `pieces N` | This optional line adds counts of pieces for this many made, and changes nothing else. Write 1 or more in digits alone, and not as `24,000`. |
| `level NAME SETTINGS` | Each of these describes a level, which has a one-word name. |
| `vary SETTING VALUES at LEVELS` | Each of these optional lines gives values of `passes` or `check` to try. |

Only `level` and `vary` may be repeated, and `#` starts a comment.

Write a **share** as `0.5%`, `5000ppm` or `1/200`. A bare number is refused, and so is a decimal comma. A figure such as `5.000ppm` is refused too, since its point may group thousands. Write `5000ppm` or `5ppm`, or add a 0 to a decimal that needs three places, as in `1.2340ppm`.

List the **levels** from the tightest, which checks all, to the most relaxed. These are their settings:

| Setting | Meaning |
|-|-|
| `check SHARE` | The level checks this share of production, or `all`. |
| `passes N` | It relaxes after N checked pieces pass in a row. Every level but the last has this. |
| `relax LEVEL` | It relaxes to this later level. By default that's the next one. |
| `tighten LEVEL` | It goes to this earlier level when a defect is found. By default that's the first. |

Every move, and every defect that's found, starts the count of passes again. This covers Dodge's CSP-1, CSP-2 (examples/probation.txt) and CSP-3, and plans with many levels.

A **`vary`** line takes single values and runs of them, as in `vary passes 25 50 100..1000 by 50 at screening`. Levels that are named on one line take the same value, and separate lines are tried in every combination. A plan *slackens* if any of its levels tightens to one that checks a smaller share. The search leaves such plans out, and says how many there were.

## Limits and slow studies

A study is refused at once if it's over either of these limits:
- A range may have up to 10,000,000 plans, including those that slacken. A step with `by` makes it smaller.
- A count of passes may be up to 1,000,000, on a level or among the values that a `vary` line would try.

On four cores, a search of 100,000 two-level plans usually takes a few seconds, and one of a million takes about 20. **Some studies that are within the limits take minutes or longer:**
- A span up to 100% may be slow if several levels have high counts of passes. One plan of four levels, with 1, 2,000 and 2,000 passes, took half a minute with `cover 0%..100%`, and 3 seconds with `cover 0%..99%`. With 20,000 for each 2,000, it hadn't finished after two minutes.
- One plan of 1,000,000 passes takes 2 seconds and 200 MB at five rates, or 16 seconds with `cover 0%..100%`.
- Plans that tie exactly for lightest are each worked out in full, which takes a second at 1,000,000 passes. That happens if you vary a level that nothing leads to, or list a value twice.
- `--exact` is slow for long fractions. It takes 17 seconds for 100 rates and 2,000 passes.
- The whole range is held in memory. With five rates, 10,000,000 plans take one to five minutes and 2 to 3 GB, and more levels take more.

## What's proved, and what's only tested

**These are proved** for every plan and every defect rate:
- Pieces shipped and pieces removed are exactly all production. Just the defects that are checked and not overlooked are removed, and every other defect counts against the customer.
- A plan is accepted if, and only if, its exact outgoing quality is within the limit at every listed rate and every covered rate.
- The worst outgoing figure is the exact one at a covered rate, and no covered rate is worse. A covered rate is in one of a rejection's intervals just if the plan is over the limit there.
- The mean workload is the weighted mean of the listed rates' exact Checked figures.
- The search gives an accepted plan from the range that doesn't slacken, and no other such plan is lighter. It gives none only if there are none. This includes the shortcuts that it takes.
- Each count of pieces is less than one piece from its exact value, and Escaped is never below it. The Removed and Shipped counts add up to the number made.
- Once an accepted file has been split into words, its values, levels and range are the ones written, and are within both limits. No share is read from a figure such as `5.000ppm`.

**One thing is checked on every run.** The program works out the long-run share of production at each level, on which all the figures rest, and stops unless each level is entered exactly as often as it's left. It's proved that only the right answer can pass that check. "Long-run" means the steady state that src/long_run.stet defines. That this is also the average of a very long run is the standard result for Markov chains, and isn't proved here.

The proofs don't cover the code that passes the file's values to these calculations or prints their results. They don't say that a run finishes, and they rely on what Stet's libraries claim.

**These are only tested:**
- The long-run shares and the search's bounds are always found. The figures agree with a separate piece-by-piece model, and with the published formulas for CSP-1 and CSP-2.
- The report and the exit code are right, including the rounding, the count of plans that are left out, and where a rejection's intervals start and end. A `pieces` line changes no other result.
- Of equally light plans, the search takes the first.
- A file is split into words correctly, a valid one is accepted, and each mistake is refused in the right words.
- Large studies finish in time, and those that are over a limit are refused quickly. Memory was measured by hand.

`stet prove` checks the proofs, and `stet test --thorough --scripts` runs the tests. To read the code, start with src/main.stet and src/search.stet. NOTES.md has the finer rules.
