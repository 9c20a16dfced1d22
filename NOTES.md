# Notes

## Rules that must always hold
1. A source that's left out, for any reason, has no say in the value, the bounds or which source is named as likely at fault.
2. The value lies within the range of the accepted readings.
3. Sources that share a common cause count once toward independence.
4. When only two remain and disagree, neither is singled out as faulty, by being outvoted or by being named as likely at fault.
5. The first row of the table that fits decides, and every source that's left out has a reason.
6. If the quantity keeps to its rate, and no margin is cut short, a reading that was right when taken is never outvoted while that's true of every reading in at least half of the groups in the vote. Sources that are set aside, as on probation, aren't in it.
7. The truth lies within the bounds, as long as at least half of the groups with an accepted reading have one that's within its margin of the truth.
8. A value from a row with a limit is within that limit of the truth, whenever the truth is within the bounds.
9. A source that's named as likely at fault is accepted, and disagrees with another that's accepted. The table has no say in which is named, and naming one changes nothing else.
10. A source that dropped out isn't used again until it has served its whole probation.
11. A returned source is back after exactly its probation, if it goes on giving good, newer readings. So is an outvoted one, if it goes on giving fresh, newer readings, all readings are within their margins of the truth, and each vote accepts two other groups, with a reading later than its previous one.
12. Once a vote has seen a reading and not dropped it, no older one is judged, and it never passes again. That ends if a vote finds the latest such reading more than `max_lead` ahead.
13. No reading is used more than `max_age` after the first vote that saw it.
14. Nothing that a source reported before its return to service is judged or used after it, whatever its probation.
15. A reading that was dropped as future-dated and is sent again is a new one, for rules 13 and 14 too. So is an earlier one, unless rule 12 or a withdrawn reading keeps it out.
16. Nothing overflows. A margin or a bound stops at the end of the range of values.

## Other rules
- A reading that's exactly `max_age` old, or exactly `max_lead` ahead, is fresh. A stale verdict gives the age that made it stale, which may count from the first vote that saw it.
- A vote sees only each source's latest reading, even while the source is out of service. One that's replaced before a vote is never judged, and a gap that no vote falls in isn't noticed.
- A future-dated reading hides the source's other readings until the next vote, which drops it, or takes it as fresh if its time has come by then. It's dropped even if its source is out of service.
- If several reasons for leaving a source out apply, the first of these is given: out of service, no reading, stale, future-dated, outvoted, on probation.
- Every vote judges the latest reading again, so one that has passed can still restart a probation if the others move away from it.
- With probation off, an outvoted reading is accepted once the majority has gone, or the margins have grown enough for it to agree.
- A source that was outvoted still needs confirming if it then goes stale or is future-dated before its probation ends. Any other comes back on fresh readings alone when there's no majority, even if it disagrees with the one source that's left.
- In confirming a source, its previous reading goes by the order in which they came, and stays that even if the caller's clock is then set back past it. A correction doesn't make the reading that it replaces the previous one.
- Overlapping causes make one group even while the source that links them is out. If a shares power with b, and b shares a cable with c, then a and c always count once.
- An average, or the median of an even number of values, is rounded to the nearest whole number, and a half upward. That's done within each group, and again across the groups. The median that breaks a tie over who's likely at fault is the rounded one.
- Only the printed decision says that a source is likely at fault. Its verdict, printed alone, says that it's accepted.
- The bounds that are stretched for a row's limit are those that the decision gives, even if one stopped at the end of the range.
- In finding whether earlier rows leave a row nothing to fit, a healthy source is in some group, it takes two to disagree, and it takes one to have bounds. The number of sources and their tolerances don't count. The last row is let off, unless it's a repeat.
