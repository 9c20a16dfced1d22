// Picks the accepted source to check first when the accepted readings disagree.

import ./ballots { Ballot, all_agree }

// A source that's likely at fault. It's only a hint, and the source is still accepted.
pub data Dissenter {
  source: Text,
  // The accepted sources that it disagrees with, in the order that they were given.
  disagrees_with: List<Text>,
}

// `groups` has the `accepted` ballots of each group, and `value` is what the vote gave.
pub fn find_dissenter(accepted: [Ballot], groups: [List<Ballot>], value: Int?) -> Dissenter? {
  proved require not all_agree(accepted)

  // Nothing says which of the last two is wrong. Their distance from the value would only reflect
  // the row's method.
  if accepted.size <= 2 or (groups.size <= 2 and groups.all(group => all_agree(group))) {
    return none
  }

  scores = accepted.map(ballot => (count_opponents(ballot, groups), distance(ballot, value)))
  named = accepted[try find_sole_highest(scores)]
  others = accepted.filter(other => not named.agrees_with(other))
  Dissenter { source: named.source, disagrees_with: others.map(other => other.source) }
}

// The ballot's own group counts like any other.
fn count_opponents(ballot: Ballot, groups: [List<Ballot>]) -> Size {
  groups.count(group => group.any(other => not ballot.agrees_with(other)))
}

// With no value, every ballot is as far as any other. Two Ints can be further apart than one holds.
fn distance(ballot: Ballot, value: Int?) -> i128 {
  if value is some(number) { (i128(ballot.value) - number).abs() } else { 0 }
}

fn find_sole_highest(scores: [(Size, i128)]) -> Size? {
  best = try scores.find_max_by(score => score)
  if scores.count(score => score == scores[best]) == 1 { best } else { none }
}
