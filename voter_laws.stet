// Rules about whole votes. `vote` is proved to return `decision`, so they hold of it too. This file
// is only here for its proofs.

part of voter

// The value, the bounds and the source that's named depend on the accepted readings alone.
pub proof fn only_the_accepted_matter(first: Voter, second: Voter, now: Moment) {
  spec a = first.decision(now)
  spec b = second.decision(now)

  require first.table.rows == second.table.rows and a.verdicts.size == b.verdicts.size
  require every at, verdict in a.verdicts {
    verdict == b.verdicts[at]
      or (verdict.status is not :accepted and b.verdicts[at].status is not :accepted)
  }

  claim a.value == b.value and a.row == b.row
  claim a.bounds == b.bounds
  claim a.likely_at_fault == b.likely_at_fault

  same_results(a.verdicts, b.verdicts, verdict => accepted_ballot(verdict))
}

// A source that's left out has no say in who's accepted either, by its number or by being there.
// Two Voters can differ in any sources that both leave out, for whatever reasons, and they give the
// same answer.
pub proof fn excluded_sources_have_no_say(first: Voter, second: Voter, now: Moment) {
  spec a = first.decision(now)
  spec b = second.decision(now)

  require differs_only_in_the_excluded(first, a, second, b)

  claim a.value == b.value and a.row == b.row and a.grade == b.grade
  claim a.bounds == b.bounds
  claim a.likely_at_fault == b.likely_at_fault

  keeps_its_accepted_ballots(first, a, second, b, now)
  keeps_its_accepted_ballots(second, b, first, a, now)
  ballots.the_outvoted_move_no_majority(first.candidates(now), second.candidates(now))
  only_a_majority_excludes(first, now)
  only_a_majority_excludes(second, now)
  prove every at, channel in first.channels {
    (a.verdicts[at].status is :accepted) == (b.verdicts[at].status is :accepted)
  } by {
    if channel.candidate(now, first.rate) is some(ballot) {
      outvotes_alike(
        find_consensus(first.candidates(now)),
        find_consensus(second.candidates(now)),
        ballot,
      )
    }
  }

  same_results(a.verdicts, b.verdicts, verdict => accepted_ballot(verdict))
}

// This isn't a rule of its own, but the one above for sources that can't vote at all. It's only
// here because it's public, so a user's proof may cite it.
pub proof fn sidelined_sources_have_no_say(first: Voter, second: Voter, now: Moment) {
  require first.table.rows == second.table.rows and first.channels.size == second.channels.size
  require first.rate == second.rate
  require every at, channel in first.channels {
    identical(channel, second.channels[at])
      or not (channel.may_vote(now) or second.channels[at].may_vote(now))
  }

  claim first.decision(now).value == second.decision(now).value
  claim first.decision(now).bounds == second.decision(now).bounds
  claim first.decision(now).likely_at_fault == second.decision(now).likely_at_fault

  excluded_sources_have_no_say(first, second, now)
}

spec fn differs_only_in_the_excluded(
  first: Voter,
  a: Decision,
  second: Voter,
  b: Decision,
) -> Bool {
  first.table.rows == second.table.rows
    and first.rate == second.rate
    and first.channels.size == second.channels.size == a.verdicts.size == b.verdicts.size
    and every at, channel in first.channels {
      channel == second.channels[at]
        or (a.verdicts[at].status is not :accepted and b.verdicts[at].status is not :accepted)
    }
}

proof fn keeps_its_accepted_ballots(
  first: Voter,
  a: Decision,
  second: Voter,
  b: Decision,
  now: Moment,
) {
  require first.decision(now) returns _ and first.decision(now) == a
  require differs_only_in_the_excluded(first, a, second, b)
  claim ballots.keeps_all_but_the_outvoted(first.candidates(now), second.candidates(now))

  prove every ballot in first.candidates(now) {
    any channel in first.channels { channel.candidate(now, first.rate) == ballot }
  }
}

proof fn outvotes_alike(a: [Ballot], b: [Ballot], ballot: Ballot) {
  require every member in a { b.has(member) }
  require every member in b { a.has(member) }
  claim ballot.is_outvoted_by(a) == ballot.is_outvoted_by(b)
}

// A source that may vote is left out exactly when it's outvoted, which rules/ballot_laws.stet
// limits.
pub proof fn only_a_majority_excludes(voter: Voter, now: Moment) {
  claim every at, channel in voter.channels {
    if channel.candidate(now, voter.rate) is some(ballot) {
      (voter.decision(now).verdicts[at].status is :accepted)
        == not ballot.is_outvoted_by(find_consensus(voter.candidates(now)))
    }
  }
}

// A fresh source is outvoted exactly when there's a majority and it agrees with no member of a
// largest one, and then its verdict names just those.
pub proof fn each_verdict_gives_the_first_reason(voter: Voter, now: Moment) {
  claim every at, channel in voter.channels {
    channels.gives_the_first_reason(
      voter.decision(now).verdicts[at],
      channel,
      now,
      ballots.in_a_largest_majority(voter.candidates(now)),
    )
  }

  ballots.the_consensus_is_every_largest_majority(voter.candidates(now))
}

// When only two remain, both are accepted, whatever they say.
pub proof fn the_last_two_are_accepted(voter: Voter, now: Moment, at: Size) {
  require voter.candidates(now).size <= 2
  require at < voter.channels.size and voter.channels[at].may_vote(now)
  claim voter.decision(now).verdicts[at].status is :accepted

  if voter.channels[at].candidate(now, voter.rate) is some(ballot) {
    ballots.two_sources_blame_nobody(voter.candidates(now), ballot)
  }
}

// Nor is either of the last two named as likely at fault, or anyone in the last two groups.
pub proof fn the_last_two_are_not_named(voter: Voter, now: Moment) {
  spec decision = voter.decision(now)

  claim if decision.situation.healthy <= 2 { decision.likely_at_fault is none }
  claim if decision.situation.independent == 2 { decision.likely_at_fault is none }
}

// Which source is at fault is a matter of the readings, so the table has no say in which is named.
pub proof fn any_table_names_the_same_source(first: Voter, second: Voter, now: Moment) {
  require first.channels == second.channels and first.rate == second.rate
  claim first.decision(now).likely_at_fault == second.decision(now).likely_at_fault
}

// A source that's named as likely at fault is accepted. So is each source that it's said to
// disagree with, of which there's at least one, and they do disagree.
pub proof fn the_named_is_accepted_and_contradicted(voter: Voter, now: Moment) {
  spec decision = voter.decision(now)

  claim if decision.likely_at_fault is some(named) {
    not named.disagrees_with.is_empty() and any verdict in decision.verdicts {
      verdict.source.name == named.source and every name in named.disagrees_with {
        any other in decision.verdicts {
          other.source.name == name and are_accepted_and_disagree(verdict, other)
        }
      }
    }
  }

  named = decision.likely_at_fault else return
  accepted = accepted_ballots(decision.verdicts)
  prove every ballot in accepted {
    any verdict in decision.verdicts { accepted_ballot(verdict) == ballot }
  }

  median = decisions.value_by(:median, decision) else {
    prove false
    return
  }

  ballot = dissenters.ballot_of(named, accepted, median)
  own = decision.verdicts.first_where(each => accepted_ballot(each) == ballot) else {
    prove false
    return
  }

  prove every name in named.disagrees_with {
    any other in decision.verdicts {
      other.source.name == name and are_accepted_and_disagree(own, other)
    }
  }
}

// So the names in a decision are enough to tell which sources it means.
pub proof fn no_two_verdicts_share_a_name(voter: Voter, now: Moment, i: Size, j: Size) {
  spec verdicts = voter.decision(now).verdicts

  require i < j < verdicts.size

  claim verdicts[i].source.name != verdicts[j].source.name
}

spec fn are_accepted_and_disagree(a: Verdict, b: Verdict) -> Bool {
  a.status is :accepted
    and b.status is :accepted
    and a.reading is some(first)
    and b.reading is some(second)
    and a.margin is some(first_margin)
    and b.margin is some(second_margin)
    and (first.value - second.value).abs() > first_margin + second_margin
}

proof fn same_results<T: Exact>(a: [T], b: [T], f: fn(T) -> Ballot?) {
  require a.size == b.size and every at in 0..a.size { f(a[at]) == f(b[at]) }
  claim a.filter_map(f) == b.filter_map(f)

  if a.size > 0 { same_results(a[..a.size - 1], b[..b.size - 1], f) }
}
