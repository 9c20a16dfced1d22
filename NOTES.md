# Notes

## Open questions
- **Should a second copy of a future-dated test signal be ignored?** Once a vote has dropped a source's reading as future-dated, whether it was withdrawn or the source was still out, the next report is taken whatever its timestamp. So if a gateway then sends that signal again, or an earlier one, it counts as reported after the return, and with probation off it can become the value. That's the one gap in rule 8. Remembering the dropped reading would stop an exact copy of it, but not an earlier one.
- **Can two sources with a common cause outvote a third?** Taken as no. They count once, so this is "only two remain", and nobody is blamed. For the same reason, sources that all share one cause can't outvote each other.
- **What if causes overlap,** as when A shares power with B, and B shares a cable with C? Taken as one group of three, even while B is out. That may understate independence, and never overstates it.
- **What does probation test when no majority is left to compare with?** A source that was only stale or out of service comes back on fresh readings alone, even if it disagrees with the one that's left. Otherwise a total outage would never end, and the last source standing could lock out better ones. A source that was outvoted stays out until an independent one agrees with it.
- **With probation off, should an outvoted reading stay out?** Each vote judges it afresh, and accepts it if the majority has gone. The alternative is to wait for a newer one.
- **Can sources on probation overrule the accepted ones?** Taken as no, since an excluded source mustn't affect the value. So two that are stuck on one number keep out any number of good ones that are on probation. Those are outvoted, so they need confirming even after the two are taken out of service. The alternative is to let a larger group on probation make the grade `disputed`.
- **Should a coarse source be able to keep a wild reading in?** It does, since agreeing with one member of the majority is enough. If three gauges and a coarse one read 100, and a fifth reads 900 but is within the coarse one's tolerance, all are accepted. The grade is `disputed`, and an average gives 260. A stricter rule has to take care not to break rule 5.

## Rules that must always hold
1. A stale or excluded source never affects the value.
2. The value lies within the range of the accepted readings.
3. Sources that share a common cause count once toward independence.
4. When only two remain and disagree, neither is singled out as faulty.
5. A source that's right is never outvoted while at least half of the independent groups in the vote are right. Sources that are set aside, as on probation, aren't in it.
6. A source that dropped out isn't used again until it has served its whole probation.
7. The first row of the table that fits decides, and every source that's left out has a reason.
8. Nothing that a source reported before its return to service is judged or used after it, whatever its probation.
9. A returned source that goes on giving good, newer readings gets back in after exactly its probation.

## Other rules
- A source's name has to match exactly, so "a" and "A" are different sources.
- A row is hidden if, wherever it could fit, some earlier row does. That allows for what its conditions imply: a healthy source is in some group, and it takes two to disagree. It doesn't allow for how many sources there are. The last row is let off, unless it's a repeat.
- A vote sees only each source's latest reading. One that's replaced before a vote is never judged, and a gap that no vote falls in isn't noticed.
- Every vote judges the latest reading again, so one that has passed can still restart a probation if the others move away from it.
- A second reading with the same timestamp replaces the first, unless that was withdrawn, and doesn't count again toward probation.
- A reading that's exactly `max_age` old, or exactly `max_lead` ahead, is fresh.
- A future-dated reading hides the source's other readings until the next vote, which drops it, or takes it as fresh if its time has come by then. A held reading is dropped too if the caller's clock jumps back past it. After a drop, the source's next reading is taken whatever its timestamp, unless it's no later than a withdrawn one.
- A withdrawn reading keeps out reports that are no later than it, even through another spell out of service, or after a later reading was dropped. That ends when a vote finds the withdrawn reading itself more than `max_lead` ahead, or another return withdraws a later one.
- A new Voter trusts every source, so a first reading needs no probation.
- One outvoted reading is enough to start a probation.
- A source that was outvoted still needs confirming if it then goes stale or is future-dated before its probation ends.
- If several reasons apply, the first of these is given: out of service, no reading, stale, future-dated, outvoted, on probation.
- An average, or the median of an even number of values, is rounded to the nearest whole number, and a half upward. That's done within each group, and again across the groups.
