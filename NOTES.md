# Notes

## Open questions
- **Should a second copy of a future-dated test signal be ignored?** Once a vote has dropped a source's reading as future-dated, whether it was withdrawn or the source was still out, the next report is taken whatever its timestamp. So if a gateway then sends that signal again, or an earlier one, it counts as reported after the return, and with probation off it can become the value. That's the one gap in rule 8. Remembering the dropped reading would stop an exact copy of it, but not an earlier one.

## Rules that must always hold
1. A stale or excluded source never affects the value.
2. The value lies within the range of the accepted readings.
3. Sources that share a common cause count once toward independence.
4. When only two remain and disagree, neither is singled out as faulty.
5. A source that's right is never outvoted while at least half of the independent groups in the vote are right. Sources that are set aside, as on probation, aren't in it.
6. A source that dropped out isn't used again until it has served its whole probation.
7. The first row of the table that fits decides, and every source that's left out has a reason.
8. Nothing that a source reported before its return to service is judged or used after it, whatever its probation.
9. A returned source that goes on giving good, newer readings gets back in after exactly its probation.

## Other rules
- Two sources with a common cause can't outvote a third. They count once, so only two remain, and nobody is blamed. Nor can sources that all share one cause outvote each other.
- Overlapping causes make one group. If A shares power with B, and B shares a cable with C, they're a group of three, even while B is out.
- With no majority left, only a source that was outvoted needs confirming. Any other comes back on fresh readings alone, even if it disagrees with the one that's left.
- With probation off, each vote judges an outvoted reading afresh, and accepts it if the majority has gone.
- Sources on probation have no say in the value, the row or the grade, however many they are.
- Agreeing with one member of the majority is enough to be accepted, so a coarse source can keep a wild reading in.
- A source's name has to match exactly, so "a" and "A" are different sources.
- A row is hidden if, wherever it could fit, some earlier row does. That allows for what its conditions imply: a healthy source is in some group, and it takes two to disagree. It doesn't allow for how many sources there are. The last row is let off, unless it's a repeat.
- A vote sees only each source's latest reading. One that's replaced before a vote is never judged, and a gap that no vote falls in isn't noticed.
- Every vote judges the latest reading again, so one that has passed can still restart a probation if the others move away from it.
- A second reading with the same timestamp replaces the first, unless that was withdrawn, and doesn't count again toward probation.
- A reading that's exactly `max_age` old, or exactly `max_lead` ahead, is fresh.
- A future-dated reading hides the source's other readings until the next vote, which drops it, or takes it as fresh if its time has come by then. A held reading is dropped too if the caller's clock jumps back past it. After a drop, the source's next reading is taken whatever its timestamp, unless it's no later than a withdrawn one.
- A withdrawn reading keeps out reports that are no later than it, even through another spell out of service, or after a later reading was dropped. That ends when a vote finds the withdrawn reading itself more than `max_lead` ahead, or another return withdraws a later one.
- A new Voter trusts every source, so a first reading needs no probation.
- One outvoted reading is enough to start a probation.
- A source that was outvoted still needs confirming if it then goes stale or is future-dated before its probation ends.
- If several reasons apply, the first of these is given: out of service, no reading, stale, future-dated, outvoted, on probation.
- An average, or the median of an even number of values, is rounded to the nearest whole number, and a half upward. That's done within each group, and again across the groups.
