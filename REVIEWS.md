# Reviews

## 2027-01-09, of e369259
**No bug found.**

### What I tried
- About 24,000 random studies of up to four levels, against an exact model that I wrote separately. Every printed line and exit code matched. They had rates of 0% and 100%, limits met exactly, spans that end between whole ppm, weights of 0, searches with ties, `pieces`, `--exact`, and levels with names such as `at` and `by`.
- 787 plans of up to five levels with `cover 0%..100%`, 69 of them with several failing stretches. The worst rate and the stretches held at each edge, and at 200 other rates for each plan.
- About 90 odd files and options: a byte order mark, UTF-16, unusual spaces and digits, malformed shares and ranges, huge numbers, the same file twice, and the program's own output. Also a link, a pipe, a folder, a full disk and a closed output. Nothing was misread, and nothing panicked.
- 540 searches of 100,000 two-level plans with `cover 0%..10%`, each in under 10 seconds. A range of 10,000,000 plans took 33 seconds, and one of 10,001,000 was refused at once.

### For the owner to decide
README.md or NOTES.md names each of these, apart from the second kind of slow study.

1. **A plan can be ACCEPTED "from 0% to 0.001%" and be over the limit inside that span.** Rates between whole ppm aren't tested, which matters when the limit is about 1 ppm or less. This is accepted, with a worst figure of 0.269 ppm. With `rates 1.28ppm` it's rejected, at 0.2785 ppm. Should the verdict say that it tested whole ppm?

       overlook 0%
       limit 0.27ppm
       rates 1ppm
       cover 0%..10ppm
       level full check all passes 1000000
       level spot check 1/2

2. **With no `cover` line, the search picks a plan that fails between the listed rates.** examples/connectors.txt without that line gives 161 passes, which ships 1.0288% at a rate of 1.7%, against a limit of 1%. You've already chosen to keep this, with README.md's warning.

3. **Some studies within the limits take minutes.** Times are on four cores. Should any be made faster?
   - *Many high counts of passes.* With `overlook 2%`, `limit 50ppm`, `rates 5ppm 10ppm 20ppm 50ppm 100ppm` and two levels, `vary passes 1000..100000` hadn't finished after five minutes. With `by 1000` and 19 checks to try, it takes 2 seconds. This is the one that an engineer is likeliest to meet.
   - *A span up to 100%, with more than two levels and high counts of passes.* README.md gives seven seconds for one plan of 1,000,000 passes, but with three such levels and `overlook 0%` it took 74. The plan below took 14 seconds, or under 2 with `cover 0%..99%`. With 20000 for each 2000, it hadn't finished after 150 seconds. I don't count that as a bug, since it needs a first level that hardly anyone would use: with `passes 5` there, the plan below takes under a second.

         overlook 0%
         limit 5%
         rates 1%
         cover 0%..100%
         level a check all  passes 1
         level b check 1/2  passes 2000
         level c check 1/10 passes 2000 tighten b
         level d check 1/20 tighten c

   - *Plans that all check practically everything, with no `cover` line.* With `overlook 5%`, `limit 1%`, `rates 5% 6% 7% 8% 10%` and two levels, `vary passes 1001..2000` and `vary check 1/2..1/101` took 74 seconds. Adding `cover 0%..0%` gives the same plan in 2. With eight rates such as 5.13%, each plan took 5 ms, where README.md says about one.

I also tried the two oddities in the counts that NOTES.md names: the tie between Removed and Shipped, and Escaped being one more than Shipped. Both are as it says, and neither could hurt a user.

## 2027-01-09, second review, of 53be0d5
**No bug found.** I looked where the review above didn't.

### What I tried
- 316 searches with a span, of three to seven levels and 4,864 to 48,640 plans, against a floating-point search that I wrote separately. The lightest workload, the worst rate and its figure matched. Each winner gave the same results when it was written back as the described plan. Respelling the shares, scaling the weights, and reordering the rates and lines changed no figure.
- Very long numbers, since the proofs rely on Stet's big integers. 400 plans of up to 1,000,000 passes matched Python to 255 places, many at rates whose denominators are at or next to a power of two. For 200 of them, of up to 8,142 passes, so did the table's fractions from `--exact`.
- 36 searches of 100,000 plans with `cover 0%..10%`, shaped to defeat the shortcuts: exact ties, a listed rate of 0% or 100%, long decimals, and passes in falling order. The slowest took 7 seconds, of the 30 allowed. 358 searches of CSP-2, CSP-3 and plans of up to five levels each took under 25. Searches with 365 listed rates took under 4. One plan with `cover 0%..100%` took up to 3 seconds with 20 levels or fewer, and 26 with 40.
- examples/connectors.txt cut short at every byte. 317 cuts were refused, and the other 12 are valid studies in themselves.
- One core, a small stack, too little memory, a limit on the output's size, signals, slow and non-blocking pipes, odd file names, terminal escapes in a level's name, and no-break spaces inside a number. Each gave the right results, or stopped with an exit code other than 0 or 1.

### For the owner to decide
1. **The search can recommend a plan that checks less after a defect is found.** README.md says to list the levels from the tightest to the most relaxed, but only the first is held to that. Here the search gives a probation of 1/25, so a defect found in the spot checks takes inspectors from one piece in 10 to one in 25. It's ACCEPTED with no remark.

       overlook 2%
       limit 0.25%
       rates 0.05% 0.1% 0.2% 0.3% 0.5%
       cover 0%..2%
       level screening check all  passes 900 relax spot
       level probation check 1/5  passes 900
       level spot      check 1/10 tighten probation
       vary check 1/2..1/25 at probation

   examples/probation.txt does the same if `spot` is left off its `vary check` line. I don't count it as a bug, since the plan is in the range that was asked for, and it does meet the limit. But SPEC.md speaks of "tightening again after defects", and NOTES.md has no line on this. Should such a plan be flagged, or left out of the search?

2. **With a limit of a few ppm, the default four places can't show why a rate passes.** With the file below, the limit is printed as 0.00034%. Both rows show an Outgoing of 0.0004%, and one is "met" and the other "OVER". Both verdicts are right, but a customer would read the first row as over the limit. `--places` can show more. Should the default follow the limit?

       overlook 2%
       limit 3.4ppm
       rates 3.4ppm 3.9ppm
       level full check all passes 100
       level spot check 1/10

I also tried two rules in NOTES.md that you've already decided, and both are as it says. `vary passes 1 200..2000` is read as 1 and 200..2000, and the search can give a heavier plan than an accepted one that was described.
