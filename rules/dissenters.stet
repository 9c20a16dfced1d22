// Picks the accepted source to check first when the accepted readings disagree.

import ./ballots { Ballot, all_agree, grouped }

part dissenter_laws

// A source that's likely at fault. It's only a hint, and the source is still accepted.
pub data Dissenter {
  source: Text,
  // The accepted sources that it disagrees with, in the order that they were given.
  disagrees_with: List<Text>,
}

// `groups` has the `accepted` ballots of each group, and `median` is what that method would give.
pub fn find_dissenter(accepted: [Ballot], groups: [List<Ballot>], median: Int) -> Dissenter? {
  proved require grouped(accepted) returns _ and groups == grouped(accepted)
  proved require not all_agree(accepted)
  claim is_the_dissenter(result, accepted, median)

  // Nothing says which of the last two is wrong.
  if accepted.size <= 2 or groups.size == 2 { return none }

  scores = accepted.map(ballot => (count_opponents(ballot, groups), distance(ballot, median)))
  prove every at, a in accepted {
    every i, b in accepted { (scores[i] < scores[at]) == outranks(a, b, groups, median) }
  }

  best = try find_sole_highest(scores)
  named = accepted[best]
  proof the_most_opposed_has_an_opponent(named, accepted)
  prove stands_out(best, accepted, median)

  others = accepted.filter(other => not named.agrees_with(other))
  Dissenter { source: named.source, disagrees_with: others.map(other => other.source) }
}

// The ballot's own group counts like any other.
fn count_opponents(ballot: Ballot, groups: [List<Ballot>]) -> Size {
  claim result == opposing_groups(ballot, groups)

  groups.count(group => group.any(other => not ballot.agrees_with(other)))
}

// Two Ints can be further apart than one holds.
fn distance(ballot: Ballot, median: Int) -> i128 { (i128(ballot.value) - median).abs() }

fn find_sole_highest(scores: [(Size, i128)]) -> Size? {
  claim every at, score in scores {
    (result == at) == every i, other in scores { i == at or other < score }
  }

  claim if result is some(at) { at < scores.size }

  best = try scores.find_max_by(score => score)
  if scores.count(score => score == scores[best]) == 1 { best } else { none }
}

// A source is named just when it stands out and more than two remain, and it's given every source
// that it disagrees with, in order.
pub spec fn is_the_dissenter(found: Dissenter?, accepted: [Ballot], median: Int) -> Bool {
  match found {
    none => are_the_last_two(accepted)
      or every at in 0..accepted.size { not stands_out(at, accepted, median) }
    some(named) => not are_the_last_two(accepted) and any at, ballot in accepted {
      stands_out(at, accepted, median)
        and named.source == ballot.source
        and named.disagrees_with
          == accepted.filter(other => not ballot.agrees_with(other)).map(other => other.source)
    }
  }
}

// Two sources, or exactly two groups.
spec fn are_the_last_two(accepted: [Ballot]) -> Bool {
  accepted.size <= 2 or grouped(accepted).size == 2
}

spec fn stands_out(at: Int, accepted: [Ballot], median: Int) -> Bool {
  0 <= at < accepted.size
    and (any other in accepted { not accepted[at].agrees_with(other) })
    and every i, other in accepted {
      i == at or outranks(accepted[at], other, grouped(accepted), median)
    }
}

spec fn outranks(a: Ballot, b: Ballot, groups: [List<Ballot>], median: Int) -> Bool {
  lead = opposing_groups(a, groups) - opposing_groups(b, groups)
  lead > 0 or (lead == 0 and (a.value - median).abs() > (b.value - median).abs())
}

spec fn opposing_groups(ballot: Ballot, groups: [List<Ballot>]) -> Int {
  groups.count(group => any other in group { not ballot.agrees_with(other) })
}
