# spotcheck

When can inspectors stop checking every piece? `spotcheck` takes an inspection plan for an unbroken flow, which moves between checking everything and spot checks, and works out its exact long-run workload and outgoing quality. Then it searches a range of plans for the lightest one that meets your outgoing limit at every defect rate you list, and across a whole span of rates if you give one.

    stet build                                # writes tmp/main
    tmp/main examples/connectors.txt          # two levels
    tmp/main examples/probation.txt --exact   # three levels, with the exact fractions too

Percentages have as many decimal places as the printed limit, and at least four. A limit that's printed as a fraction keeps four, and `--places N` overrides all this. `-` in place of the file reads standard input. The exit code is 0 if the output ends with an accepted plan, 1 if it doesn't, 2 for bad input, and 3 if output was lost.

## The file

    overlook 5%                     # the chance that a check misses a defect
    limit    1%                     # the most of the shipped pieces that may be defective
    rates    0.2% 0.5% 1% 2% 4%     # the limit has to hold at each of these
    weights  60   25   10 4  1      # optional: how much each rate counts in the mean workload
    cover    0%..5%                 # optional: the limit has to hold across this span too
    pieces   24000                  # optional: give the figures in pieces too, for this many made

    level screening  check all   passes 100
    level spot       check 1/10

    vary passes 10..500    at screening     # optional: the range to search
    vary check  1/2..1/20  at spot

Write a share as `0.5%`, `5000ppm` or `1/200`. A bare number is refused, and so is a decimal comma.

A figure such as `5.000ppm` is refused too, since its point may group thousands. That's any ppm figure with one to three digits, the first of them not 0, then a point and exactly three digits. Write `5000ppm` or `5ppm`. For a decimal that needs three places, add a 0, as in `1.2340ppm`.

A file may have one **`cover`** line. Its ends are shares, the lower first, with `..` and no spaces between them. They may be equal, and no span is too wide. The *covered rates* are both ends, every whole number of ppm between them, and every listed rate between them. A plan is accepted only if it meets the limit at all of those, and at every listed rate, inside the span or not. **Rates between whole ppm aren't tested, unless they're listed or are an end.** So ACCEPTED says that the plan meets the limit "at every whole ppm" of the span. The tables and the mean workload use the listed rates alone.

A file may have one **`pieces`** line, with the number made in a shift or any other period. It's a whole number of 1 or more, in digits alone, so `24,000` and `24.000` are refused. It adds counts of pieces to the results, and changes nothing else.

List the **levels** from the tightest, which checks all, to the most relaxed. Each has a one-word name, and then:

| Setting | Meaning |
|-|-|
| `check SHARE` | How much of production the level checks: `all`, or a share. |
| `passes N` | It relaxes after N checked pieces pass in a row. Every level but the last has this. |
| `relax LEVEL` | The later level that it relaxes to. By default that's the next one. |
| `tighten LEVEL` | The earlier level that it goes to when a defect is found. By default that's the first. |

Every move, and every defect that's found, starts the count of passes again. This covers Dodge's CSP-1, CSP-2 (examples/probation.txt) and CSP-3, and plans with many levels that step back or start over.

A **`vary`** line gives the values to try for `passes` or `check`, in place of the level's own. It takes single values and ranges, as in `vary passes 25 50 100..1000 by 50 at screening`. Levels that are named on one line take the same value, and separate lines are tried in every combination.

A plan **slackens** if any of its levels, even one that nothing leads to, tightens to a level that checks a smaller share. Equal shares are fine. The search leaves such plans out, and says how many on a "Left out" line. They still count in the "Searching" line. The plan as described is judged even if it slackens.

There are two **limits,** and a study that's over either is refused:
- A range may have up to 10,000,000 plans, as the "Searching" line counts them. A step with `by` makes it smaller.
- A count of passes may be up to 1,000,000, on a level or among the values that a `vary` line would try.

## The results

For the file above, the plan as described is rejected:

    Defect rate   Checked  Removed   Shipped  Escaped  Outgoing  Limit
           0.2%  11.8465%  0.0225%  99.9775%  0.1775%   0.1776%  met
           0.5%  15.1730%  0.0721%  99.9279%  0.4280%   0.4283%  met
             1%  22.3969%  0.2128%  99.7872%  0.7873%   0.7890%  met
             2%  43.0713%  0.8184%  99.1816%  1.1817%   1.1914%  OVER
             4%  84.2488%  3.2015%  96.7985%  0.7986%   0.8250%  met
    ...
    In 24,000 pieces made:
    Defect rate  Checked  Removed  Shipped  Escaped
           0.2%    2,843        5   23,995       43
           0.5%    3,642       17   23,983      103
    ...
    Mean workload: 15.7062% of pieces checked, or 3,769 in 24,000
    Worst outgoing from 0% to 5%: 1.2144% at a defect rate of 2.3085%
    REJECTED: it's over the limit when the defect rate is from 1.3826% to 3.4312%.

The search then finds that 166 passes in a row and one check in 20 meets the limit, and takes the mean workload from 15.7% of pieces down to 11.9%.

"Worst outgoing" is the plan's AOQL over the span: its highest Outgoing figure at any covered rate. If several rates are exactly as bad, it names the lowest, and a rate at which nothing ships counts as 0%. REJECTED names the failing listed rates that are outside the span, and then each unbroken interval of failing covered rates.

Outgoing quality rises again at high rates if defects are overlooked. So a span may be too wide for any plan, and the output then says how far checking every piece would meet the limit. With the figures above, that's a rate of 16.8067%.

Outgoing is the share of shipped pieces that are defective, and the other figures are shares of all production. Escaped and Outgoing are rounded up, and the rest to the nearest. The verdict uses the exact values. Without `--places`, and with a limit that's printed as a percentage, a printed Outgoing figure is above the limit just if its row is OVER.

**The counts of pieces are long-run averages, and any one shift will vary around them.** Each is the figure's exact share of production, times the number on the `pieces` line. Escaped is rounded up to a whole piece. The others go to the nearest, and a half goes up, with one exception: if Removed and Shipped both end in exactly a half, Shipped goes down, so that they still add up to the pieces made. `--places` and `--exact` don't affect the counts.

The figures assume that defects occur independently, at a steady rate. **With no `cover` line, only the listed rates are tested,** and the search exploits the gaps between them. Without it, this file gives a plan of 161 passes, which meets the limit at 1% and at 2%, but ships 1.03% at a rate of 1.7%, which isn't listed.

Time and memory grow with the number of plans, the number of rates and the counts of passes. These times are on four cores, and a quicker machine has taken as little as half as long. They're for two levels unless they say otherwise.

| Study | Time |
|-|-|
| One plan of 2,000 passes, with `cover 0%..100%` | under 0.1 s |
| One plan of 2,000 passes, at 1,000 rates | 3 s |
| 100,000 plans of up to 2,000 passes, at eight rates | 1 s |
| The same with `cover 0%..10%` | 2 s |
| A million plans of up to 5,000 passes, at eight rates | 20 s |
| `vary passes 1000..100000` at five rates in ppm, with or without `cover 0%..0.1%` | 2 s |
| `vary passes 1..1000000` at five rates | 16 s |
| 100,000 plans that all check practically everything, with or without a `cover` line | 1 to 7 s |

Some studies that are within the limits cost far more:
- **A span up to 100% may be slow if several levels have high counts of passes.** Take four levels that relax after 1, 2,000 and 2,000 passes and tighten a step at a time, with `overlook 0%`. That one plan takes half a minute with `cover 0%..100%`, or 3 seconds with `cover 0%..99%`. With 20,000 for each 2,000, it hadn't finished after two minutes. Three levels, of which two have 1,000,000 passes, take over two minutes.
- One plan of 1,000,000 passes takes 2 seconds and 200 MB at five rates, or 16 seconds with `cover 0%..100%`.
- Plans that tie exactly for lightest are each worked out in full. That happens if you vary a level that nothing leads to, or list a value twice. Each takes about a millisecond at 2,000 passes, and a second at 1,000,000.
- `--exact` takes time in proportion to the square of its fractions' length. That's 17 seconds for 100 rates and 2,000 passes.
- The whole range is held in memory before anything is printed. With five rates, 10,000,000 plans take a minute and 2.9 GB from one `vary check` line, and five minutes and 1.9 GB from three `vary passes` lines of up to 250 passes. More levels take more. With eight rates and `cover 0%..10%`, 2,000 counts of passes by 5,000 checks take two minutes.

A study that's over a limit is refused before any of its plans are listed, so that costs no more than reading the file. Even a 20 MB file with ten million values written out takes about a second, though it needs 500 MB.

## How far you can rely on it

**Proved,** for every plan and every defect rate:
- Pieces shipped and pieces removed are exactly all production.
- Just the defects that are checked and not overlooked are removed. Every other defect counts against the customer.
- A plan is accepted if, and only if, its exact outgoing quality is within the limit at every listed rate and every covered rate. So no plan is accepted if the overlooked defects alone would break the limit at one of them.
- The worst outgoing figure is the exact one at a covered rate. No covered rate is worse, and no lower one is as bad.
- A covered rate is in one of the failing intervals if, and only if, the plan is over the limit at that rate.
- The mean workload is the mean of the listed rates' exact Checked figures, weighted as the file says.
- The search returns an accepted plan from the range, and never one that slackens. Of the accepted plans in the range that don't slacken, none has a lower mean workload. It returns none only if there are none.
- Each count of pieces is its share times the number made, rounded as above. So it's less than one piece from its exact value, and Escaped is never below it.
- The Removed and Shipped counts add up to the number made, and no more are removed than checked.

**Proved,** of every file that's accepted, once it has been split into lines and words:
- The limit, the chance of overlooking, the rates, the weights, the span to cover and the number of pieces are the ones written.
- No share is read from a figure such as `5.000ppm`, whose point could be grouping thousands.
- Each level has the settings on its line, and the defaults above for those left out.
- The range has every combination of the values on the `vary` lines, less just those that slacken, and no other plan. Whatever isn't varied stays as it was described.
- No count of passes is above 1,000,000, and the range has at most 10,000,000 plans. Plans are counted exactly for that limit, and a value that's listed twice counts twice.

**Checked on every run:** the exact share checked, and the share made at each level, are the long-run ones, with an overlooked defect counting as a pass. The other figures, the verdict and the search all rest on these. The program works the shares out, and then checks that each level is entered exactly as often as it's left. It's proved that only the right answer can pass that check, and the program stops if its answer doesn't.

"Long-run" means the steady state, in which the shares no longer change as more pieces are made. src/long_run.stet defines it, one check at a time. That it's also the average of a very long run is the standard result for Markov chains, and isn't proved here.

Most covered rates aren't worked out one by one. The program finds bounds on the outgoing quality over a whole part of the span, and looks closer only where those don't settle the answer. The bounds are proved to hold at every rate in that part, so this shortcut can't change a result. A search uses the same bounds to pass over plans that have high counts of passes or that nearly tie. It works a plan out exactly wherever they leave its verdict or its place in doubt, and what's proved of the search includes this.

**Where the proofs stop:** they cover the figures, the verdict and the search, but not the code that passes the file's values to them or prints their results. They don't say that a run finishes. And they rely on what Stet's libraries claim, such as that their big integers multiply correctly.

**Only tested:**
- That the long-run shares are always found and pass their check, on generated plans of up to 14 levels. They're also compared exactly with a separate piece-by-piece model, for up to six levels, and with the published formulas for CSP-1 and CSP-2.
- Everything that's printed, and the exit code. On generated plans, the table of levels is read back and compared with the file, and each rounded figure and the verdict are compared with the model. So are the counts of pieces, the fractions of `--exact`, and the plan that a search of four plans prints, with how many it leaves out. Larger searches are tested on examples, one of them with 100,000 plans.
- That a printed Outgoing figure is above the printed limit just if its row is OVER, on generated plans and limits of up to 12 places. Also that the rates that an ACCEPTED line speaks of meet the limit when they're listed.
- That the bounds are always found, on generated plans of up to six levels. The worst rate and the intervals are also compared with trying every covered rate, on short spans of generated plans and on two plans from 0% to 100%. The search with a span is compared with judging every plan.
- That the failing intervals are in order, start and end at covered rates, and are as long as they can be. Also the rate up to which checking every piece meets the limit.
- That a `pieces` line changes no other figure, no verdict, no search result and no exit code, on generated studies with and without one.
- How ties between plans are settled.
- That the time is about in proportion to the passes, the checks to try and the rates. Also that one plan with `cover 0%..100%` takes under 5 seconds, and 100,000 with `cover 0%..10%` under 30.
- That a search of 99,001 counts of passes at rates in ppm takes under 30 seconds, and one of 100,000 plans for a bad process under 10. Also that drawn searches of both kinds, of 2,000 plans each, cost less than 80 single plans do.
- That a study within both limits is never refused for its size, and that one over them is refused quickly. The memory that it takes was measured by hand.
- Splitting the file into lines and words, with each of Unicode's line breaks. Also that a valid file is accepted, and which mistakes are refused and in what words.
