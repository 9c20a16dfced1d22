// Why the bounds hold the truth. This file is only here for its proofs.

part of bounds

// Whatever the other groups say, the bounds hold a truth that half of the groups allow.
pub proof fn the_truth_is_within(low: Int, high: Int, groups: [List<Ballot>], truth: Int) {
  require are_the_bounds(low, high, groups)
  require Int.min_value() <= truth <= Int.max_value()
  require 2 * ballots.support(groups, truth) >= groups.size
  claim low <= truth <= high
}

// They also hold any value that has a reading from half of the groups on each side, as a median
// has.
pub proof fn the_middle_is_within(low: Int, high: Int, groups: [List<Ballot>], value: Int) {
  require are_the_bounds(low, high, groups)
  require 2 * groups.count(group => any ballot in group { ballot.value <= value }) >= groups.size
  require 2 * groups.count(group => any ballot in group { ballot.value >= value }) >= groups.size
  claim low <= value <= high
}

proof fn ranks_give_the_bounds(low: Int, high: Int, groups: [List<Ballot>]) {
  spec half = groups.size.ceil_div(2)

  require every group in groups { not group.is_empty() }
  require has_rank(low, half - 1, groups.map(lowest_reach))
  require has_rank(high, groups.size - half, groups.map(highest_reach))

  claim are_the_bounds(low, high, groups)

  prove reaching_up_to(high, groups) + groups.count(group => highest_reach(group) < high)
    == groups.size
  prove reaching_up_to(high + 1, groups) + groups.count(group => highest_reach(group) <= high)
    == groups.size
}

// Otherwise every group would reach below the low bound or above the high, but too few do.
proof fn the_bounds_are_in_order(low: Int, high: Int, groups: [List<Ballot>]) {
  require every group in groups { not group.is_empty() }
  require are_the_bounds(low, high, groups)
  claim low <= high

  if low <= high { return }
  prove every group in groups {
    low_end(group[0]) <= low - 1 or high_end(group[0]) >= high + 1
  }

  prove reaching_down_to(low - 1, groups) + reaching_up_to(high + 1, groups) >= groups.size
}
