// Who can be named as likely at fault, and who can't. This file is only here for its proofs.

part of dissenters

proof fn the_most_opposed_has_an_opponent(ballot: Ballot, accepted: [Ballot]) {
  spec groups = grouped(accepted)

  require grouped(accepted) returns _ and not all_agree(accepted)
  require every other in accepted {
    opposing_groups(other, groups) <= opposing_groups(ballot, groups)
  }

  claim any other in accepted { not ballot.agrees_with(other) }

  prove any other in accepted { opposing_groups(other, groups) > 0 }
  prove opposing_groups(ballot, groups) > 0
}

// Returns the ballot of the source that's named.
pub spec fn ballot_of(named: Dissenter, accepted: [Ballot], median: Int) -> Ballot {
  require grouped(accepted) returns _ and is_the_dissenter(named, accepted, median)
  claim accepted.has(result) and result.source == named.source
  claim not named.disagrees_with.is_empty()
  claim every name in named.disagrees_with {
    any other in accepted { other.source == name and not result.agrees_with(other) }
  }

  ballot = accepted.first_where(each => is_described_by(each, named, accepted)) else {
    prove false
    return accepted[0]
  }

  ballot
}

spec fn is_described_by(ballot: Ballot, named: Dissenter, accepted: [Ballot]) -> Bool {
  opponents = accepted.filter(other => not ballot.agrees_with(other))
  named.source == ballot.source
    and not opponents.is_empty()
    and named.disagrees_with == opponents.map(other => other.source)
}
