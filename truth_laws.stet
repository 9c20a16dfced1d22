// What a vote promises about the real quantity. `vote` is proved to return `decision`, so these
// hold of it too. This file is only here for its proofs.

part of voter

// The truth lies within the bounds, as long as at least half of the groups with an accepted reading
// have one that's within its margin of the truth.
pub proof fn the_bounds_hold_the_truth(voter: Voter, now: Moment, truth: Int) {
  spec decision = voter.decision(now)
  spec groups = ballots.grouped(accepted_ballots(decision.verdicts))

  require Int.min_value() <= truth <= Int.max_value()
  require 2 * ballots.support(groups, truth) >= groups.size

  claim if decision.bounds is some(range) { range.low <= truth <= range.high }

  if decision.bounds is some(range) {
    bounds.the_truth_is_within(range.low, range.high, groups, truth)
  }
}

// A value from a row with a limit is within that limit of the truth, whenever the truth is within
// the bounds.
pub proof fn a_limit_keeps_the_value_close(voter: Voter, now: Moment, truth: Int) {
  spec decision = voter.decision(now)

  claim if voter.table.rows[decision.row].max_width is some(limit)
      and decision.value is some(value) {
    decision.bounds is some(range)
      and if range.low <= truth <= range.high { (value - truth).abs() <= limit }
  }
}

// If the quantity keeps to its rate, and no margin is cut short, a reading that was right when
// taken is never outvoted while that's true of every reading in at least half of the groups in the
// vote. The quantity is `truth` at the vote, and was `earlier[i]` when source i's reading was
// taken.
pub proof fn the_right_when_taken_are_not_outvoted(
  voter: Voter,
  now: Moment,
  truth: Int,
  earlier: [Int],
  at: Size,
) {
  spec groups = ballots.grouped(voter.candidates(now))

  require at < voter.channels.size == earlier.size
  require every i, channel in voter.channels {
    keeps_to(voter.rate, channel, earlier[i], truth, now)
  }

  require 2 * groups.count(group => voter.was_all_right(group[0].group, earlier, now))
    >= groups.size
  require was_right(voter.channels[at], earlier[at])

  claim voter.decision(now).verdicts[at].status is not :outvoted(_)

  prove every ballot in voter.candidates(now) {
    any channel in voter.channels { channel.candidate(now, voter.rate) == ballot }
  }

  prove every i, channel in voter.channels {
    if was_right(channel, earlier[i]) and channel.candidate(now, voter.rate) is some(ballot) {
      ballots.is_right(ballot, truth)
    }
  } by {
    if was_right(channel, earlier[i]) and channel.candidate(now, voter.rate) is some(ballot) {
      is_still_right(voter.rate, channel, earlier[i], truth, now, ballot.margin)
    }
  }

  prove every group in groups {
    if voter.was_all_right(group[0].group, earlier, now) {
      group.all(each => ballots.is_right(each, truth))
    }
  }

  // A source on probation has no ballot in the vote, but it's judged as if it had this one.
  channel = voter.channels[at]
  if voter.decision(now).verdicts[at].margin is some(margin)
      and channel.inbox.latest is some(reading) {
    is_still_right(voter.rate, channel, earlier[at], truth, now, margin)
    own = Ballot {
      source: "",
      group: 0,
      value: reading.value,
      at: reading.at,
      tolerance: 0,
      margin,
    }

    ballots.the_right_are_not_outvoted(voter.candidates(now), truth, own)
  }
}

// If the reading is fresh, the quantity has kept to its rate since, and the margin isn't cut short.
spec fn keeps_to(rate: Rate, channel: Channel, earlier: Int, truth: Int, now: Moment) -> Bool {
  if channel.is_fresh(now) and channel.inbox.latest is some(reading) {
    rate.allows(earlier, truth, reading.at, now)
      and not rate.cuts_short(channel.source.tolerance, reading.at, now)
  }
}

spec fn was_right(channel: Channel, earlier: Int) -> Bool {
  channel.inbox.latest is some(reading)
    and (reading.value - earlier).abs() <= channel.source.tolerance
}

// Every reading that this group has in the vote was right when it was taken.
spec fn Voter.was_all_right(self, group: Int, earlier: [Int], now: Moment) -> Bool {
  @channels.size == earlier.size and every i, channel in @channels {
    if channel.group == group and channel.may_vote(now) { was_right(channel, earlier[i]) }
  }
}

// A reading that was right when taken is within its margin of the truth at the vote.
proof fn is_still_right(
  rate: Rate,
  channel: Channel,
  earlier: Int,
  truth: Int,
  now: Moment,
  margin: Int,
) {
  require channel.is_fresh(now) and channel.has_margin(margin, now, rate)
  require keeps_to(rate, channel, earlier, truth, now) and was_right(channel, earlier)
  claim channel.inbox.latest is some(reading) and (reading.value - truth).abs() <= margin
}

// Nobody is outvoted while every fresh reading is within its margin of the truth.
pub proof fn none_is_outvoted_while_all_are_right(voter: Voter, now: Moment, truth: Int) {
  spec verdicts = voter.decision(now).verdicts

  claim if are_within_margins(verdicts, truth) {
    every verdict in verdicts { verdict.status is not :outvoted(_) }
  }

  if not are_within_margins(verdicts, truth) { return }
  prove every ballot in voter.candidates(now) {
    any channel in voter.channels { channel.candidate(now, voter.rate) == ballot }
  }

  prove every at, channel in voter.channels {
    if channel.candidate(now, voter.rate) is some(ballot) {
      verdicts[at].margin == ballot.margin and ballots.is_right(ballot, truth)
    }
  }

  consensus = find_consensus(voter.candidates(now))
  prove every member in consensus { ballots.is_right(member, truth) }
  prove every at, channel in voter.channels {
    channels.gives_the_first_reason(verdicts[at], channel, now, consensus)
  }

  if not consensus.is_empty() { prove ballots.is_right(consensus[0], truth) }
}

internal spec fn are_within_margins(verdicts: [Verdict], truth: Int) -> Bool {
  every verdict in verdicts {
    if verdict.reading is some(reading) and verdict.margin is some(margin) {
      (reading.value - truth).abs() <= margin
    }
  }
}

// Nobody is sent to check a source while every accepted reading is within its margin of the truth.
pub proof fn none_is_named_while_all_are_right(voter: Voter, now: Moment, truth: Int) {
  spec decision = voter.decision(now)

  require every ballot in accepted_ballots(decision.verdicts) { ballots.is_right(ballot, truth) }

  claim decision.likely_at_fault is none
}
