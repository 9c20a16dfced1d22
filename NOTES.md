# Notes

## Open questions
- **Should a reading that was dropped keep its age if it's sent again?** Taken to the letter, rule 18 says so. But then a report that was wrongly dated 99, and dropped at 2, would make the real one at 99 stale on arrival, and every dropped date would have to be remembered. So the copy is a new reading, as rule 8 already has it.

## Rules that must always hold
1. A stale or excluded source affects neither the value nor the bounds.
2. The value lies within the range of the accepted readings.
3. Sources that share a common cause count once toward independence.
4. When only two remain and disagree, neither is singled out as faulty, by being outvoted or by being named as likely at fault.
5. If the quantity keeps to its rate, and no margin is cut short, a reading that was right when taken is never outvoted while that's true of every reading in at least half of the groups in the vote. Sources that are set aside, as on probation, aren't in it.
6. A source that dropped out isn't used again until it has served its whole probation.
7. The first row of the table that fits decides, and every source that's left out has a reason.
8. Nothing that a source reported before its return to service is judged or used after it, whatever its probation. The one limit is that once a vote has dropped a reading as future-dated, a second copy of it, or an earlier one, counts as a new report, unless rule 17 keeps it out.
9. A returned source that goes on giving good, newer readings gets back in after exactly its probation.
10. The truth lies within the bounds, as long as at least half of the groups with an accepted reading have one that's within its margin of the truth.
11. Nothing overflows. A margin or a bound stops at the end of the range of values.
12. A source that's named as likely at fault is accepted, and disagrees with another that's accepted.
13. A source that's left out has no say in which is named.
14. Naming a source changes no value, bound, grade, row, status or probation.
15. An outvoted source is back after exactly its probation, if it goes on giving fresh, newer readings, all readings are within their margins of the truth, and each vote accepts two other groups, with a reading later than its previous one.
16. A value from a row with a limit is within that limit of the truth, whenever the truth is within the bounds.
17. Once a vote has seen a reading and not dropped it, no older one is judged, and it never passes again. That ends if a vote finds the latest such reading more than `max_lead` ahead.
18. No reading is used more than `max_age` after the first vote that saw it. As in rule 8, a copy of one that was dropped counts as a new reading, and so does any that's taken once rule 17 has ended.
19. The table has no say in which source is named.

## Other rules
- A fresh reading's margin is its source's tolerance, plus what the quantity could change between its timestamp and the vote, in either direction, rounded up. Two readings agree if they differ by no more than the sum of their margins.
- In confirming a source, its previous reading is the last one before the held one, in the order that they came, that some vote saw and didn't drop. It stays that even if our clock is then set back past it. A correction doesn't make the reading that it replaces the previous one.
- A vote that confirms a source in neither way puts its count back to 0, since a pause would let a faulty source back in more easily.
- If the accepted readings disagree, the source that's named as likely at fault is the one that disagrees with accepted readings from the most groups, including its own. Of several, it's the one that's furthest from what `median` would give, after rounding. If that's a tie too, or just two sources or exactly two groups are accepted, none is named. Each vote names afresh.
- Only the printed decision says that a source is likely at fault. Its verdict, printed alone, says that it's accepted.
- Any decision with an accepted reading has bounds. With k as half of the groups that have one, rounded up, they're the k-th lowest of the groups' lowest reaches, and the k-th highest of their highest. The value isn't moved to fit them.
- A row with a limit on the bounds' width never fits without bounds, and can't be the last. The bounds that are stretched for it are those that are given, even if one stopped at the end of the range.
- Two sources with a common cause can't outvote a third. They count once, so only two remain, and nobody is blamed. Nor can sources that all share one cause outvote each other.
- Overlapping causes make one group. If A shares power with B, and B shares a cable with C, they're a group of three, even while B is out.
- With no majority left, only a source that was outvoted needs confirming. Any other comes back on fresh readings alone, even if it disagrees with the one that's left.
- With probation off, each vote judges an outvoted reading afresh, and accepts it if the majority has gone, or if the margins have grown enough for it to agree.
- Sources on probation have no say in the value, the row or the grade, however many they are.
- Agreeing with one member of the majority is enough to be accepted, so a coarse source, or an old reading with a wide margin, can keep a wild reading in.
- A source's name has to match exactly, so "a" and "A" are different sources.
- A row is hidden if, wherever it could fit, some earlier row does. That allows for what its conditions imply: a healthy source is in some group, it takes two to disagree, and it takes one to have bounds. An earlier row counts only if it has no limit, or both have one, the earlier row's is at least as large, and its method is `median`, `no_answer` or the later row's. It doesn't allow for how many sources there are, or their tolerances. The last row is let off, unless it's a repeat.
- A vote sees only each source's latest reading. One that's replaced before a vote is never judged, and a gap that no vote falls in isn't noticed.
- Every vote judges the latest reading again, so one that has passed can still restart a probation if the others move away from it.
- A second reading with the same timestamp replaces the first, unless that was withdrawn, and neither counts again toward probation nor restarts its age.
- A reading that's exactly `max_age` old, or exactly `max_lead` ahead, is fresh. A stale verdict gives the age that made it stale, which may count from the first vote that saw it.
- A future-dated reading hides the source's other readings until the next vote, which drops it, or takes it as fresh if its time has come by then. A held reading is dropped too if the caller's clock jumps back past it. After a drop, the source's next reading is taken if it's later than any withdrawn one, and than the latest that a vote saw and didn't drop, even a vote while it was out of service. That next one can be corrected like any other.
- Once a vote finds that latest reading itself ahead, no reading from before it takes its place in keeping reports out. A withdrawn one still does so.
- A future-dated test signal is dropped in the same way, whether that's after it was withdrawn or while the source was still out. If it's sent again after the return, it's taken, and with probation off it can become the value.
- A withdrawn reading keeps out reports that are no later than it, even through another spell out of service, or after a later reading was dropped. That ends when a vote finds the withdrawn reading itself more than `max_lead` ahead, or another return withdraws a later one.
- A new Voter trusts every source, so a first reading needs no probation.
- One outvoted reading is enough to start a probation.
- A source that was outvoted still needs confirming if it then goes stale or is future-dated before its probation ends.
- If several reasons apply, the first of these is given: out of service, no reading, stale, future-dated, outvoted, on probation.
- An average, or the median of an even number of values, is rounded to the nearest whole number, and a half upward. That's done within each group, and again across the groups.
