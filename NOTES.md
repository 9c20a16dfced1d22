# Notes

## Open questions
- **Can two sources with a common cause outvote a third?** Taken as no. They count once, so this is "only two remain", and nobody is blamed. For the same reason, sources that all share one cause can't outvote each other.
- **What if causes overlap,** as when A shares power with B, and B shares a cable with C? Taken as one group of three, even while B is out. That may understate independence, and never overstates it.
- **What does probation test when no majority is left to compare with?** A source that was only stale or out of service comes back on fresh readings alone, even if it disagrees with the one that's left. Otherwise a total outage would never end, and the last source standing could lock out better ones. A source that was outvoted stays out until an independent one agrees with it.

## Rules that must always hold
1. A stale or excluded source never affects the value.
2. The value lies within the range of the accepted readings.
3. Sources that share a common cause count once toward independence.
4. When only two remain and disagree, neither is singled out as faulty.
5. A source that's right is never outvoted while at least half of the independent groups are right.
6. A source that dropped out isn't used again until it has served its whole probation.
7. The first row of the table that fits decides, and every source that's left out has a reason.

## Other rules
- A source's name has to match exactly, so "a" and "A" are different sources.
- A row is hidden if, wherever it could fit, some earlier row does. The last row is let off, unless it's a repeat. That allows for what its conditions imply: a healthy source is in some group, and it takes two to disagree. It doesn't allow for how many sources there are.
- A vote sees only each source's latest reading. One that's replaced before a vote is never judged, and a gap that no vote falls in isn't noticed.
- A second reading with the same timestamp replaces the first, and doesn't count again toward probation.
- A reading that's exactly `max_age` old, or exactly `max_lead` ahead, is fresh.
- A future-dated reading hides the source's other readings until the next vote, which reports it and drops it. The same happens to a held reading if the caller's clock jumps back past it.
- A new Voter trusts every source, so a first reading needs no probation.
- One outvoted reading is enough to start a probation. With probation turned off, each vote judges that reading afresh, and accepts it if the majority has gone.
- A source that was outvoted still needs confirming if it then goes stale or is future-dated before its probation ends.
- What a source reports while it's out of service doesn't count toward its probation, but it can be outvoted after the return if it's still the latest reading. Returning a source that's in service does nothing.
- If several reasons apply, the first of these is given: out of service, no reading, stale, future-dated, outvoted, on probation.
- An average, or the median of an even number of values, is rounded to the nearest whole number, and a half upward. That's done within each group, and again across the groups.
