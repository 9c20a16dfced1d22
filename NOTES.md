# Notes

## Open questions
- **Can two sources with a common cause outvote a third?** Taken as no. They count once, so this is "only two remain", and nobody is blamed. For the same reason, sources that all share one cause can't outvote each other.
- **What if causes overlap,** as when A shares power with B, and B shares a cable with C? Taken as one group of three, even while B is out. That may understate independence, and never overstates it.
- **What does probation test when no majority is left to compare with?** A source that was only stale or out of service comes back on fresh readings alone, even if it disagrees with the one that's left. Otherwise a total outage would never end, and the last source standing could lock out better ones. A source that was outvoted stays out until an independent one agrees with it.
- **Does an outvoted reading "affect the value" by being counted?** Its number never does. But in the vote that throws it out, it's one of the sources of which a majority is needed.

## Rules that must always hold
1. A stale or excluded source never affects the value.
2. The value lies within the range of the accepted readings.
3. Sources that share a common cause count once toward independence.
4. When only two remain and disagree, neither is singled out as faulty.
5. A source that's right is never outvoted while at least half of the independent groups are right.
6. A source that dropped out isn't used again until it has served its whole probation.
7. The first row of the table that fits decides, and every source that's left out has a reason.
