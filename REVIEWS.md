# Reviews

## 2027-01-09, of 64d3525
**No bug found.**

### What was tried
All of it went through a separate program that added the package with `stet add`.
- 300,000 votes in 12,000 random histories matched a new model, written in another language, that finds majorities by trying every subset. They had 0 to 7 sources, overlapping causes, similar names, ties, repeated and late reports, changes of service, a clock that steps back, and values, tolerances, rates and times at the ends of their ranges.
- By hand: the README's examples, both demos, each kind of refused configuration, the edges of `max_age` and `max_lead`, and the gaps below.
- Seven shapes of vote, at 1,000 and 4,000 sources. The slowest took 14 ms and 0.2 s, and the most memory was 160 MB, with half of the 4,000 outvoted.

### Gaps for the owner to decide
Each follows the rules as they're written, but could hurt a user. The worst come first. Unless one says otherwise, sources are independent, with tolerance 5, `max_age` 2s and a probation of 3, under the README's table with no rate.

1. **A value graded `full` can be far outside its own bounds.** The rate is 150 per second, and the row is `Row { min_independent: 2, agreement: :agreeing, max_width: 50, method: :average }`. c read 400 two seconds ago, and a and b read 100 now. The vote is `200 by average, full`, with bounds 95 to 105. That row takes both of the README's precautions, and the result has no warning. A coarse source does the same: 100, 100, 100, and 900 with tolerance 1000, give 300, `full`. Should a row be able to ask that the value is within the bounds?
2. **Two stuck sources keep out three good ones.** a and b stay at 100, while c, d and e go stale once and come back reading 500. Each vote gives 100, `degraded`, and outvotes all three. The README's way out works, but gives no value for three votes.
3. **The hint can point away from a wild reading.** a and b share a cause, and read 100 and 111. c reads 900. The vote gives 900 and names a as likely at fault, though only two groups remain. Had b read 110, none would be named. Likewise under a `highest` row, the ticket's case 6 (a 100, b 102 a second ago, c 200) names a and not c. Should distance from a cautious extreme break a tie at all?
4. **A test signal can become the value after a return,** with probation off. a is out of service, and reports 9999 dated 12. A vote at 10 drops it, a is returned, the report is sent again, and a vote at 12 gives 9999. So does a test signal that's first delivered after the return, if it's later than the reading that was withdrawn. Should a return take a time, and refuse all that's dated before it?
5. **A tiny step back in the caller's clock stops all answers.** With the default `max_lead`, three good sources report at 10, and a vote comes at 9.999999. All three go on probation, so there's no value in that vote or the next three rounds.
6. **A wild source can serve its probation while it contradicts the only one left.** b and c go stale, and a reads 100. c comes back reading 900, and passes three times. The next vote gives 900 by `highest`, though it's graded `disputed`.
7. **Rounding can name one of two that are equally placed.** Readings of 100, 105, 110 and 115 have a median of 107.5, which becomes 108, so the lowest is named. It's a tie before rounding.

The rule that keeps a healthy fast source out while the quantity moves was seen too, but the owner has settled it.

## 2027-01-09, second review, of 2faccc4
**No bug found.** But see gap 8, which is wider than the rule that the owner settled.

### What was tried
This review looked where the first didn't, again from a separate program that added the package.
- A known truth: 3 million votes in 2,000 runs, with 3 to 7 sources reporting at their own speeds, a quantity that keeps to its rate, and one group that's faulty on and off. No healthy source was left out, there was always a value, and the bounds always held the truth. About one hint in seven named a healthy source.
- Recovery from a single spike, for gauges and clocks that report in turn, over as much as a day.
- Other builds: 90,000 votes, half of them on values at the ends of the range or around 2^53, printed the same text from the native, development, JavaScript and WebAssembly builds.
- Setting up and printing, with up to 4,000 sources or rows, and causes that form one long list, a chain, racks or pairs. The slowest setup took 0.7 s. One Voter also ran for 20 million votes, in 14 s.
- Copies of a Voter, in one task and on several cores; a decision that's kept through later calls; empty and odd names; and the wording of ages from a microsecond to the largest.
- `stet release --no-tests` of the package, and `stet prove deps` from the caller. Both passed.

### More gaps for the owner to decide
Each follows the rules as they're written. The worst come first, and the settings are those of the gaps above unless one says otherwise.

8. **One spike can keep a good clock out for good, and then there's no answer.** Take the clocks and table of demo/clocks.stet. The offset grows by 80 microseconds a second. In each round of 64 seconds, internet reports at 0, office at 48 and gps at 64, and then there's a vote. Every reading is exact, except that gps is a second out once. The vote before that was `full`. That vote and the 1,351 after it, a whole day, gave `no answer, unavailable`, with gps at `0 of 3 readings independently confirmed`. Taking gps out and returning it did get it back in.

   README.md and NOTES.md warn only of a *fast* source that slower ones have to confirm, until the quantity settles. But a clock's offset never settles, and speed isn't what matters. It happens whenever the quantity has moved further than the tolerances since the others last reported:
   - Three gauges each report once a second, at 0, 0.3 and 0.6, with a vote at each report. The rate is 150 per second, and the pressure rises by 100. After one spike, a gauge was never readmitted in 596 exact readings. When they report together, it's back in the fourth vote after the spike.
   - Of three gauges that report every 0.1, 0.25 and 1 second, the *slowest* stays out too, if it reports 0.09s after the others and the pressure rises by 150.

   Pausing the count wouldn't help these clocks, since no vote confirms gps. Should the confirming source get room for the time between the two readings, up to some limit? If not, the warning should cover any source, and "Voting on clocks" should repeat it.
9. **Correcting a source's clock can freeze the value, at grade `full`.** a, b and c have a `max_lead` of 60s, and take their time from one clock that's a minute fast. At 10 they report 100, dated 70. The clock is then corrected, and they report 500 at 11, 40 and 69, dated rightly. Those reports are ignored without a word, and each of those votes gives `100 by median, full`, with bounds 95 to 105, though `max_age` is 2s. README.md says to raise `max_lead` for such a source, and doesn't give this cost. Should `report` say when it has ignored a reading, or README.md warn of it?
10. **A restart puts a source that's out of service back in, with no probation.** c is out and sends a test signal of 9999, a reads 100, and b is silent, so there's no value. After a new Voter is made from the same configuration, the same reports give `9999 by highest, disputed`. The caller can take c out again, but has no call to save or restore a probation. A new Voter is also the only way to change a tolerance, and README.md suggests one when the local clock is set. Should a Voter's state be something that can be saved, or README.md warn of this?
11. **A report that's sent twice undoes its correction.** With two sources, a reports 100. b reports 900, and corrects it to 100 with the same timestamp, so a vote gives 100, `full`. A gateway then sends b's 900 again, and the next vote gives 900, `disputed`. Should a second report with the same timestamp be taken as a correction, given that gateways repeat themselves?
