# Notes

## Open questions about the spec
None.

## Rules that must always hold
1. A plan is accepted if, and only if, it meets the outgoing limit at every listed defect rate and every covered rate, and rounding never decides that. An ACCEPTED line vouches for no other rate.
2. Pieces shipped and pieces removed account for exactly all production, in the printed percentages and in whole pieces too.
3. An overlooked defect counts as a pass for switching, and as a defect for the customer.
4. The figures are the exact long-run ones for the levels that I described.
5. The search never gives a plan that slackens. No acceptable plan in my range that doesn't slacken is lighter than the one that I'm given, and I'm told that there's none only if there's none.
6. A mistake in my file is refused, and never read as something else. So a figure that could be thousands grouped with a point is never read as a decimal.
7. A study is refused for its size if, and only if, its range has more than 10,000,000 plans or a count of passes is above 1,000,000. That refusal comes at once, and in little memory.
8. No covered rate is worse than the worst that I'm shown.
9. Every count of pieces is less than one piece from its exact value, and Escaped is never below it.
10. Without `--places`, and with a limit that's printed as a percentage, a printed Outgoing figure is above the limit if, and only if, its row is OVER.

## Other rules
- Removed pieces aren't replaced, and a good piece is never rejected.
- A plan meets the limit if it's exactly at it, or if it ships nothing.
- Weights are whole numbers. A rate with a weight of 0 adds nothing to the mean workload, but the limit has to hold there.
- A level that nothing leads to is allowed, and shows 0% of production. It can still make a plan slacken, but equal shares can't.
- The ppm figures that are refused as grouped thousands have one to three digits, the first of them not 0, then a point and exactly three digits.
- `cover 0%...5%` is refused, though `.5%` is a share elsewhere, since it may mean up to 5% or up to 0.5%.
- No span is refused for its width. One whose ends are equal is written "from 2% to 2%" in the Worst outgoing, ACCEPTED and NONE lines.
- If several covered rates are exactly as bad, "Worst outgoing" names the lowest. A rate at which nothing ships counts as 0%.
- REJECTED names the failing listed rates that are outside the span, and then each unbroken interval of failing covered rates. A covered rate that meets the limit ends one, even if it's a listed rate between two whole ppm.
- `vary passes 1 200` is two values.
- The plan as described is judged even if it slackens. It competes in the search only if the range includes it and it doesn't slacken. So the search may give a heavier plan than an accepted one that was described, or end with NONE.
- Of equally light plans, the search takes the first. It goes through values in the order they're written, with passes changing more slowly than checks, and earlier `vary` lines more slowly than later ones.
- A value that's listed twice on a `vary` line counts twice: in the plans searched, in those left out, and toward the limit.
- A file that has too many plans and another mistake is refused for the other mistake.
- Lines end with LF or CR LF. Any other line break within a line, such as a lone CR or U+2028, is refused, even in a comment.
- The number on a `pieces` line may start with zeros, and is never too large.
- A count of pieces that ends in exactly a half goes up. But if Removed and Shipped both do, Shipped goes down, so that they add up to the pieces made. `--places` and `--exact` don't affect the counts.
- Escaped is rounded up and Shipped isn't, so the Escaped count can be one more than the Shipped count. That takes less than one good piece among those made.
- A limit that's printed as a fraction, such as 1/3, gives four decimal places by default.
- If the system refuses it memory, the program stops with an out-of-memory message and exit code 102.
