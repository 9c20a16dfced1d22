// Works out where the truth can be, from the accepted readings and their margins.

import ./ballots { Ballot }

// Both ends are included.
pub data Bounds { low: Int, high: Int } where low <= high

// The widest bounds are further apart than an Int can hold.
pub fn Bounds.width(self) -> u64 { u64(i128(@high) - @low) }

// Each bound is reached by half of the groups, so fewer than that can't move it out, and it's only
// too tight if more than half are wrong. `groups` has the accepted ballots of each group.
pub fn find_bounds(groups: [List<Ballot>]) -> Bounds? {
  claim (result is none) == groups.is_empty()

  if groups.is_empty() { return none }
  half = groups.size.ceil_div(2)
  Bounds {
    low: at_rank(groups.map(lowest_reach), half - 1),
    high: at_rank(groups.map(highest_reach), groups.size - half),
  }
}

fn lowest_reach(group: List<Ballot>) -> Int {
  var low = Int.max_value()
  for ballot in group { low = min(low, ballot.value.saturating_sub(ballot.margin)) }
  low
}

fn highest_reach(group: List<Ballot>) -> Int {
  var high = Int.min_value()
  for ballot in group { high = max(high, ballot.value.saturating_add(ballot.margin)) }
  high
}

// The lowest value has rank 0.
fn at_rank(take values: List<Int>, rank: Size) -> Int {
  require rank < values.size

  values.sort()
  values[rank]
}
