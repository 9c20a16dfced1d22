# Reviews

## 2027-01-09, of 64d3525
**No bug found.**

### What was tried
All of it went through a separate program that added the package with `stet add`.
- 300,000 votes in 12,000 random histories matched a new model, written in another language, that finds majorities by trying every subset. They had 0 to 7 sources, overlapping causes, similar names, ties, repeated and late reports, changes of service, a clock that steps back, and values, tolerances, rates and times at the ends of their ranges.
- By hand: the README's examples, both demos, each kind of refused configuration, the edges of `max_age` and `max_lead`, and the gaps below.
- Seven shapes of vote, at 1,000 and 4,000 sources. The slowest took 14 ms and 0.2 s, and the most memory was 160 MB, with half of the 4,000 outvoted.

### Gaps for the owner to decide
Each follows the rules as they're written, but could hurt a user. The worst come first. Unless one says otherwise, sources are independent, with tolerance 5, `max_age` 2s and a probation of 3, under the README's table with no rate.

1. **A value graded `full` can be far outside its own bounds.** The rate is 150 per second, and the row is `Row { min_independent: 2, agreement: :agreeing, max_width: 50, method: :average }`. c read 400 two seconds ago, and a and b read 100 now. The vote is `200 by average, full`, with bounds 95 to 105. That row takes both of the README's precautions, and the result has no warning. A coarse source does the same: 100, 100, 100, and 900 with tolerance 1000, give 300, `full`. Should a row be able to ask that the value is within the bounds?
2. **Two stuck sources keep out three good ones.** a and b stay at 100, while c, d and e go stale once and come back reading 500. Each vote gives 100, `degraded`, and outvotes all three. The README's way out works, but gives no value for three votes.
3. **The hint can point away from a wild reading.** a and b share a cause, and read 100 and 111. c reads 900. The vote gives 900 and names a as likely at fault, though only two groups remain. Had b read 110, none would be named. Likewise under a `highest` row, the ticket's case 6 (a 100, b 102 a second ago, c 200) names a and not c. Should distance from a cautious extreme break a tie at all?
4. **A test signal can become the value after a return,** with probation off. a is out of service, and reports 9999 dated 12. A vote at 10 drops it, a is returned, the report is sent again, and a vote at 12 gives 9999. So does a test signal that's first delivered after the return, if it's later than the reading that was withdrawn. Should a return take a time, and refuse all that's dated before it?
5. **A tiny step back in the caller's clock stops all answers.** With the default `max_lead`, three good sources report at 10, and a vote comes at 9.999999. All three go on probation, so there's no value in that vote or the next three rounds.
6. **A wild source can serve its probation while it contradicts the only one left.** b and c go stale, and a reads 100. c comes back reading 900, and passes three times. The next vote gives 900 by `highest`, though it's graded `disputed`.
7. **Rounding can name one of two that are equally placed.** Readings of 100, 105, 110 and 115 have a median of 107.5, which becomes 108, so the lowest is named. It's a tie before rounding.

The rule that keeps a healthy fast source out while the quantity moves was seen too, but the owner has settled it.
