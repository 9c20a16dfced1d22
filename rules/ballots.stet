// Compares readings with each other, to find those that a majority contradicts.

part ballot_laws, outvoted_laws

pub type Tolerance = Int where it >= 0

// A source's statement that the truth was within `tolerance` of `value` at the time `at`, and so is
// within `margin` of it now. Sources that share a cause of failure have the same `group`.
pub data Ballot {
  source: Text,
  group: Int,
  value: Int,
  at: Moment,
  tolerance: Tolerance,
  margin: Tolerance,
}

// The ends are wider than an Int, so that no value or margin is too large.
fn Ballot.low(self) -> i128 { i128(@value) - @margin }
fn Ballot.high(self) -> i128 { i128(@value) + @margin }
fn Ballot.allows(self, truth: i128) -> Bool { @low() <= truth <= @high() }

// Two ballots agree if both could be right.
pub fn Ballot.agrees_with(self, other: Ballot) -> Bool {
  claim result == ((@value - other.value).abs() <= @margin + other.margin)

  @low() <= other.high() and other.low() <= @high()
}

// The first of the two ways to confirm a source that was outvoted. The other source's own margin
// doesn't count, or it would vouch for anything once it was old enough.
pub fn Ballot.is_confirmed_by_one_source(self, accepted: [Ballot]) -> Bool {
  accepted.any(
    other => other.group != @group
      and (i128(other.value) - @value).abs() <= i128(other.tolerance) + @margin
  )
}

// The second way, since sources that report in turn are seldom that close while the quantity moves.
// Their margins count if two other groups are there and none objects, and they aren't all as old as
// this source's `previous` reading, so that the same old readings can't vouch for a whole
// probation.
pub fn Ballot.is_confirmed_by_all_others(self, accepted: [Ballot], previous: Moment) -> Bool {
  first = accepted.first_where(other => other.group != @group) else return false
  accepted.any(other => other.group != @group and other.group != first.group)
    and accepted.all(other => other.group == @group or other.agrees_with(self))
    and accepted.any(other => other.group != @group and other.at > previous)
}

pub fn all_agree(ballots: [Ballot]) -> Bool { ballots.all(a => ballots.all(b => a.agrees_with(b))) }

// Returns one list for each independent group.
pub fn grouped(ballots: [Ballot]) -> List<List<Ballot>> {
  claim result.size <= ballots.size
  claim every group in result { not group.is_empty() }
  claim every group in result {
    group == ballots.filter(ballot => ballot.group == group[0].group)
  }

  claim every group in result {
    every ballot in group { ballots.has(ballot) }
  }

  claim every ballot in ballots {
    any group in result { group.has(ballot) }
  }

  // Two ballots are in the same list exactly when they share a cause.
  claim every i, first in result {
    every j, second in result {
      every a in first {
        every b in second { (i == j) == (a.group == b.group) }
      }
    }
  }

  groups = ballots.group_by(ballot => ballot.group).values()
  proof pigeonhole(groups.map(group => group[0]), ballot => ballot, ballots)
  groups
}

// Returns the ballots of the largest majority, or of each that ties for it. There may be none.
// Smaller majorities are passed over, since whether they are majorities depends on how many groups
// there are, and so an outvoted group could change the result just by being counted.
pub fn find_consensus(ballots: [Ballot]) -> List<Ballot> {
  claim every member in result { ballots.has(member) }
  claim result == ballots.filter(ballot => result.has(ballot))
  claim every ballot in ballots {
    result.has(ballot)
      == any anchor in ballots { wins(ballots, anchor.low()) and ballot.allows(anchor.low()) }
  }

  truths = winning_truths(ballots)
  ballots.filter(ballot => truths.any(truth => ballot.allows(truth)))
}

// Ranges that overlap all contain the highest of their low ends, so only those need trying.
fn winning_truths(ballots: [Ballot]) -> List<i128> {
  claim every anchor in ballots {
    if wins(ballots, anchor.low()) { result.has(anchor.low()) }
  }

  claim every truth in result {
    wins(ballots, truth) and any anchor in ballots { anchor.low() == truth }
  }

  groups = grouped(ballots)
  tallies = ballots.map(ballot => Tally {
    truth: ballot.low(),
    backers: count_backers(groups, ballot.low()),
  })

  most = tallies.max_by(tally => tally.backers)?.backers else return []

  // One group alone is never a majority, since nothing independent confirms it.
  if most < 2 or most <= groups.size / 2 { return [] }
  tallies.filter(tally => tally.backers == most).map(tally => tally.truth)
}

data Tally { truth: i128, backers: Size }

fn count_backers(groups: [List<Ballot>], truth: i128) -> Size {
  claim result == support(groups, truth)

  groups.count(group => group.any(ballot => ballot.allows(truth)))
}

// Agreeing with one member is enough to stay, so that a faulty source at the edge of a majority
// can't push out a good one on the far side.
pub fn Ballot.is_outvoted_by(self, consensus: [Ballot]) -> Bool {
  not consensus.is_empty() and not consensus.any(member => @agrees_with(member))
}

// The ballots that a largest majority includes, for any value that the truth could have.
pub spec fn in_a_largest_majority(ballots: [Ballot]) -> List<Ballot> {
  ballots.filter(ballot => is_in_a_largest_majority(ballot, ballots))
}

spec fn is_in_a_largest_majority(ballot: Ballot, ballots: [Ballot]) -> Bool {
  any truth: i128 {
    is_right(ballot, truth) and is_a_largest_majority(grouped(ballots), truth)
  }
}

spec fn is_a_largest_majority(groups: [List<Ballot>], truth: Int) -> Bool {
  is_majority(groups, truth)
    and every other: i128 { support(groups, other) <= support(groups, truth) }
}

// The same, among just the low ends.
spec fn wins(ballots: [Ballot], truth: Int) -> Bool {
  groups = grouped(ballots)
  is_majority(groups, truth)
    and every other in ballots { support(groups, other.low()) <= support(groups, truth) }
}

spec fn is_majority(groups: [List<Ballot>], truth: Int) -> Bool {
  support(groups, truth) > 1 and 2 * support(groups, truth) > groups.size
}

// How many groups have a ballot that allows this truth.
pub spec fn support(groups: [List<Ballot>], truth: Int) -> Int {
  groups.count(group => is_backed(group, truth))
}

spec fn is_backed(group: [Ballot], truth: Int) -> Bool {
  any ballot in group { is_right(ballot, truth) }
}

pub spec fn is_right(ballot: Ballot, truth: Int) -> Bool {
  (ballot.value - truth).abs() <= ballot.margin
}
