# Reviews

## 2027-01-09, of e369259
**No bug found.**

### What I tried
- About 24,000 random studies of up to four levels, against an exact model that I wrote separately. Every printed line and exit code matched. They had rates of 0% and 100%, limits met exactly, spans that end between whole ppm, weights of 0, searches with ties, `pieces`, `--exact`, and levels with names such as `at` and `by`.
- 787 plans of up to five levels with `cover 0%..100%`, 69 of them with several failing stretches. The worst rate and the stretches held at each edge, and at 200 other rates for each plan.
- About 90 odd files and options: a byte order mark, UTF-16, unusual spaces and digits, malformed shares and ranges, huge numbers, the same file twice, and the program's own output. Also a link, a pipe, a folder, a full disk and a closed output. Nothing was misread, and nothing panicked.
- 540 searches of 100,000 two-level plans with `cover 0%..10%`, each in under 10 seconds. A range of 10,000,000 plans took 33 seconds, and one of 10,001,000 was refused at once.

### For the owner to decide
README.md or NOTES.md names each of these, apart from the second kind of slow study.

1. **A plan can be ACCEPTED "from 0% to 0.001%" and be over the limit inside that span.** Rates between whole ppm aren't tested, which matters when the limit is about 1 ppm or less. This is accepted, with a worst figure of 0.269 ppm. With `rates 1.28ppm` it's rejected, at 0.2785 ppm. Should the verdict say that it tested whole ppm?

       overlook 0%
       limit 0.27ppm
       rates 1ppm
       cover 0%..10ppm
       level full check all passes 1000000
       level spot check 1/2

2. **With no `cover` line, the search picks a plan that fails between the listed rates.** examples/connectors.txt without that line gives 161 passes, which ships 1.0288% at a rate of 1.7%, against a limit of 1%. You've already chosen to keep this, with README.md's warning.

3. **Some studies within the limits take minutes.** Times are on four cores. Should any be made faster?
   - *Many high counts of passes.* With `overlook 2%`, `limit 50ppm`, `rates 5ppm 10ppm 20ppm 50ppm 100ppm` and two levels, `vary passes 1000..100000` hadn't finished after five minutes. With `by 1000` and 19 checks to try, it takes 2 seconds. This is the one that an engineer is likeliest to meet.
   - *A span up to 100%, with more than two levels and high counts of passes.* README.md gives seven seconds for one plan of 1,000,000 passes, but with three such levels and `overlook 0%` it took 74. The plan below took 14 seconds, or under 2 with `cover 0%..99%`. With 20000 for each 2000, it hadn't finished after 150 seconds. I don't count that as a bug, since it needs a first level that hardly anyone would use: with `passes 5` there, the plan below takes under a second.

         overlook 0%
         limit 5%
         rates 1%
         cover 0%..100%
         level a check all  passes 1
         level b check 1/2  passes 2000
         level c check 1/10 passes 2000 tighten b
         level d check 1/20 tighten c

   - *Plans that all check practically everything, with no `cover` line.* With `overlook 5%`, `limit 1%`, `rates 5% 6% 7% 8% 10%` and two levels, `vary passes 1001..2000` and `vary check 1/2..1/101` took 74 seconds. Adding `cover 0%..0%` gives the same plan in 2. With eight rates such as 5.13%, each plan took 5 ms, where README.md says about one.

I also tried the two oddities in the counts that NOTES.md names: the tie between Removed and Shipped, and Escaped being one more than Shipped. Both are as it says, and neither could hurt a user.
