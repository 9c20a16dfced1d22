// Works out where the truth can be, from the accepted readings and their margins.

import ./ballots { Ballot }
import ./methods { has_rank }

part bound_laws

// Both ends are included.
pub data Bounds { low: Int, high: Int } where low <= high

// The widest bounds are further apart than an Int can hold.
pub fn Bounds.width(self) -> u64 { u64(i128(@high) - @low) }

// The narrowest bounds that take in both these and the value.
internal fn Bounds.stretched_to(self, value: Int) -> Bounds {
  Bounds { low: min(@low, value), high: max(@high, value) }
}

// Each bound is reached by half of the groups, so fewer than that can't move it out, and it's only
// too tight if more than half are wrong. `groups` has the accepted ballots of each group.
pub fn find_bounds(groups: [List<Ballot>]) -> Bounds? {
  proved require every group in groups { not group.is_empty() }
  claim (result is none) == groups.is_empty()
  claim if result is some(found) { are_the_bounds(found.low, found.high, groups) }

  if groups.is_empty() { return none }
  half = groups.size.ceil_div(2)
  low = at_rank(groups.map(lowest_reach), half - 1)
  high = at_rank(groups.map(highest_reach), groups.size - half)
  proof ranks_give_the_bounds(low, high, groups)
  proof the_bounds_are_in_order(low, high, groups)
  Bounds { low, high }
}

fn lowest_reach(group: List<Ballot>) -> Int {
  claim every ballot in group { result <= low_end(ballot) }
  claim group.is_empty() or any ballot in group { result == low_end(ballot) }

  var low = Int.max_value()
  for at, ballot in group {
    invariant if at == 0 {
      low == Int.max_value()
    } else {
      any i in 0..at { low == low_end(group[i]) }
    }

    low = min(low, ballot.value.saturating_sub(ballot.margin))
  }

  low
}

fn highest_reach(group: List<Ballot>) -> Int {
  claim every ballot in group { result >= high_end(ballot) }
  claim group.is_empty() or any ballot in group { result == high_end(ballot) }

  var high = Int.min_value()
  for at, ballot in group {
    invariant if at == 0 {
      high == Int.min_value()
    } else {
      any i in 0..at { high == high_end(group[i]) }
    }

    high = max(high, ballot.value.saturating_add(ballot.margin))
  }

  high
}

// The lowest value has rank 0.
fn at_rank(take values: List<Int>, rank: Size) -> Int {
  require rank < values.size
  claim has_rank(result, rank, old values)

  values.sort()
  values[rank]
}

// Half of the groups reach as far as each bound, and fewer than half reach any further.
pub spec fn are_the_bounds(low: Int, high: Int, groups: [List<Ballot>]) -> Bool {
  2 * reaching_down_to(low - 1, groups) < groups.size <= 2 * reaching_down_to(low, groups)
    and 2 * reaching_up_to(high + 1, groups) < groups.size <= 2 * reaching_up_to(high, groups)
}

spec fn reaching_down_to(level: Int, groups: [List<Ballot>]) -> Int {
  groups.count(group => any ballot in group { low_end(ballot) <= level })
}

spec fn reaching_up_to(level: Int, groups: [List<Ballot>]) -> Int {
  groups.count(group => any ballot in group { high_end(ballot) >= level })
}

spec fn low_end(ballot: Ballot) -> Int { max(ballot.value - ballot.margin, Int.min_value()) }
spec fn high_end(ballot: Ballot) -> Int { min(ballot.value + ballot.margin, Int.max_value()) }
