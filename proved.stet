// Rules about whole histories. Each function here makes the public calls on a Voter in any state,
// watches one source from outside, and is proved to return true.

import ./rules/channels { Channel }
import ./rules/ballots { Ballot }
import ./rules/verdicts { accepted_ballot, accepted_ballots }
import ./voter {
  Probation, Reading, Source, Status, Verdict, Voter, are_within_margins,
  none_is_outvoted_while_all_are_right,
}

// A function that panicked would keep its claim without checking anything.
must only panic explicitly

pub type Call = report(Text, Reading) | take_out(Text) | put_back(Text) | vote(Moment)

// What a caller can tell about a source from its own calls and the verdicts.
data Watch {
  is_out: Bool = false,
  // At least this many readings have to pass before the source may be used.
  owed: Size = 0,
  // Whether it may have reported since the last vote, and since it was returned.
  has_reported: Bool = true,
  // A reading has to be later than this to count, so an outvoted one can't serve as its own pass.
  last_judged: Moment? = none,
}

// A source that's taken out of service stays out until it's returned, whatever else is called.
// After that, or any other setback, it isn't accepted until it has given `probation_readings` good
// readings in a row, each one later than the last and reported while it was in service.
pub fn serves_its_whole_probation(
  take voter: Voter,
  at: Size,
  source: Source,
  calls: [Call],
) -> Bool {
  proved require voter.channel(at)?.source == source
  claim result

  var watch = Watch {}
  for call in calls {
    invariant voter.channel(at) is some(channel)
      and channel.source == source
      and watch.is_true_of(channel)

    watch = watch.after_call(call, source)
    now = make_unless_a_vote(edit voter, call) else continue
    verdict = voter.vote(now).verdicts[at]
    if watch.is_out and verdict.status is not :out_of_service { return false }
    if watch.owed > 0 and verdict.status is :accepted { return false }
    watch = watch.after_verdict(verdict)
  }

  true
}

fn Watch.after_call(self, call: Call, source: Source) -> Watch {
  match call {
    :report(name, _) if name == source.name => Watch { ..self, has_reported: true }
    :take_out(name) if name == source.name => Watch {
      is_out: true,
      owed: source.probation_readings,
    }
    :put_back(name) if name == source.name and @is_out => Watch {
      ..self,
      is_out: false,
      has_reported: false,
    }
    else => self
  }
}

fn Watch.after_verdict(self, verdict: Verdict) -> Watch {
  match verdict.status {
    :stale(_) | :outvoted(_) => Watch {
      owed: verdict.source.probation_readings,
      has_reported: false,
      last_judged: verdict.reading?.at,
    }
    :future_dated(_) => Watch { owed: verdict.source.probation_readings, has_reported: false }
    :on_probation if @is_a_new_reading(verdict.reading) => Watch {
      owed: max(@owed - 1, 0),
      has_reported: false,
      last_judged: verdict.reading?.at,
    }
    else => Watch { ..self, has_reported: false }
  }
}

fn Watch.is_a_new_reading(self, latest: Reading?) -> Bool {
  @has_reported
    and latest is some(reading)
    and not (@last_judged is some(last) and reading.at <= last)
}

spec fn Watch.is_true_of(self, channel: Channel) -> Bool {
  channel.readings_owed() >= @owed
    and not (@is_out and channel.is_in_service)
    and (@is_out or channel.is_in_service or @owed == 0)
    and (not (channel.is_in_service and channel.inbox.is_new())
      or @is_a_new_reading(channel.inbox.latest)
      or channel.inbox.latest is none)
    and if @last_judged is some(last) {
      channel.is_in_service and channel.inbox.latest is some(reading) and reading.at >= last
    } else {
      true
    }
}

// Nothing that a source reported before its return is judged or used after it, whatever is called
// and whatever its probation. Each verdict is about a reading that was reported since, and with
// none, the source has `no_reading` and its probation hasn't moved.
pub fn starts_afresh_on_its_return(take voter: Voter, at: Size, name: Str, calls: [Call]) -> Bool {
  proved require voter.channel(at) is some(channel)
    and channel.source.name == name
    and not channel.is_in_service

  claim result

  voter.return_to_service(name) catch _ { return false }
  var reported = List<Reading>(), is_out = false
  for call in calls {
    invariant voter.channel(at) is some(channel)
      and channel.source.name == name
      and channel.is_in_service != is_out
      and (if channel.inbox.latest is some(reading) { reported.has(reading) })
      and if reported.is_empty() { channel.probation == Probation { cause: :out_of_service } }

    if call is :report(source, reading) and source == name { reported.push(reading) }
    is_out = call.leaves_out(name, is_out)
    now = make_unless_a_vote(edit voter, call) else continue
    verdict = voter.vote(now).verdicts[at]
    if verdict.reading is some(reading) and not reported.has(reading) { return false }
    if reported.is_empty() and not is_unjudged(verdict, is_out) { return false }
  }

  true
}

// Whether the watched source is out of service after this call.
fn Call.leaves_out(self, watched: Str, was_out: Bool) -> Bool {
  match self {
    :take_out(name) if name == watched => true
    :put_back(name) if name == watched => false
    else => was_out
  }
}

fn is_unjudged(verdict: Verdict, is_out: Bool) -> Bool {
  verdict.reading is none
    and verdict.status == (if is_out { :out_of_service } else { :no_reading })
    and verdict.probation == Probation { cause: :out_of_service }
}

// Nor does an old reading get in by being sent again. After a source is returned holding `held`,
// each verdict is about a later reading, and until one is reported, the source isn't judged. That
// lasts until a vote finds `held` future-dated, or another return withdraws a later reading.
pub fn ignores_what_is_sent_again(
  take voter: Voter,
  at: Size,
  source: Source,
  held: Reading,
  calls: [Call],
) -> Bool {
  proved require voter.channel(at) is some(channel)
    and channel.source == source
    and channel.inbox.latest == held
    and not channel.is_in_service

  claim result

  voter.return_to_service(source.name) catch _ { return false }
  var has_moved_on = false, is_out = false
  for call in calls {
    invariant voter.channel(at) is some(channel)
      and channel.source == source
      and channel.is_in_service != is_out
      and channel.inbox.cutoffs.withdrawn == held.at
      and (if channel.inbox.latest is some(reading) { has_moved_on and reading.at > held.at })
      and (has_moved_on or channel.probation == Probation { cause: :out_of_service })

    if call is :put_back(name) and name == source.name and is_out and has_moved_on { return true }
    if call is :report(name, reading) and name == source.name and reading.at > held.at {
      has_moved_on = true
    }

    is_out = call.leaves_out(source.name, is_out)
    now = make_unless_a_vote(edit voter, call) else continue
    verdict = voter.vote(now).verdicts[at]
    if verdict.reading is some(reading) and reading.at <= held.at { return false }
    if not has_moved_on and not is_unjudged(verdict, is_out) { return false }
    if held.at - now > source.max_lead { return true }
  }

  true
}

// Once a vote has seen a reading and not dropped it, no verdict is about an older one, and it never
// passes again, whatever is called. That lasts until a vote finds the latest such reading
// future-dated.
pub fn never_goes_back(take voter: Voter, at: Size, source: Source, calls: [Call]) -> Bool {
  proved require voter.channel(at)?.source == source
  claim result

  var kept_at: Moment? = none, passed = 0
  for call in calls {
    invariant voter.channel(at) is some(channel)
      and channel.source == source
      and passed >= 0
      and if kept_at is some(kept) {
        channel.inbox.cutoffs.kept == kept
          and (channel.probation?.passed else 0) <= passed
          and if channel.inbox.latest is some(held) {
            held.at > kept or (held.at == kept and not channel.inbox.is_new())
          }
      }

    now = make_unless_a_vote(edit voter, call) else continue
    verdict = voter.vote(now).verdicts[at]
    has_passed = (verdict.probation?.passed else 0) > passed
    passed = verdict.probation?.passed else 0
    if kept_at is some(kept) and verdict.reading is some(reading) {
      if reading.at < kept or (reading.at == kept and has_passed) { return false }
    }

    if verdict.reading is some(reading) and reading.at - now <= source.max_lead {
      kept_at = reading.at
    }

    if kept_at is some(kept) and kept - now > source.max_lead { kept_at = none }
  }

  true
}

// No reading is used more than `max_age` after the first vote that saw it, whatever is called, and
// even if it's corrected or sent again. It isn't accepted, and doesn't count toward probation. That
// lasts until a vote drops it, or finds a later one that was kept future-dated.
pub fn uses_no_reading_for_too_long(
  take voter: Voter,
  at: Size,
  source: Source,
  reading: Reading,
  first_vote: Moment,
  calls: [Call],
) -> Bool {
  proved require voter.channel(at) is some(channel)
    and channel.source == source
    and channel.inbox.is_news(reading)

  claim result

  voter.report(source.name, reading.value, reading.at) catch _ { return false }
  if voter.vote(first_vote).verdicts[at].reading != reading { return false }
  var kept_at = reading.at, last_vote = first_vote
  for call in calls {
    invariant voter.channel(at) is some(channel)
      and channel.source == source
      and if kept_at - last_vote <= source.max_lead {
        channel.inbox.cutoffs.kept == kept_at
          and kept_at >= reading.at
          and if channel.inbox.latest is some(latest) {
            latest.at >= kept_at
              and (latest.at > reading.at or channel.inbox.first_seen == first_vote)
          }
      }

    if kept_at - last_vote > source.max_lead { return true }
    last_vote = make_unless_a_vote(edit voter, call) else continue
    verdict = voter.vote(last_vote).verdicts[at]
    held = verdict.reading else continue
    is_used = verdict.status is :accepted | :on_probation
    if held.at == reading.at and is_used and last_vote - first_vote > source.max_age {
      return false
    }

    if held.at - last_vote <= source.max_lead { kept_at = held.at }
  }

  true
}

// Returns the time of a vote, for the caller to make and watch.
fn make_unless_a_vote(edit voter: Voter, call: Call) -> Moment? {
  match call {
    :report(name, reading) => voter.report(name, reading.value, reading.at) catch _ {}
    :take_out(name) => voter.take_out_of_service(name) catch _ {}
    :put_back(name) => voter.return_to_service(name) catch _ {}
    :vote(now) => return now
  }

  none
}

// Some reports from the other sources, and then one from the watched source and a vote at its time.
pub data Round { others: List<(Text, Reading)>, reading: Reading }

// Probation ends. After `probation_readings` rounds that each bring a later reading, the source is
// accepted in the next one. The only exceptions are that it's outvoted, or that it was outvoted
// before and in some round no one source confirms it.
pub fn gets_back_in(
  take voter: Voter,
  at: Size,
  source: Source,
  was_outvoted: Bool,
  rounds: [Round],
) -> Bool {
  proved require voter.channel(at) is some(channel)
    and channel.source == source
    and channel.is_in_service
    and (was_outvoted or not channel.is_suspect())
    and every round in rounds { channel.inbox.is_news(round.reading) }

  proved require every i in 0..rounds.size {
    every j in 0..i { rounds[j].reading.at < rounds[i].reading.at }
  }

  claim result

  for done, round in rounds {
    invariant voter.channel(at) is some(channel)
      and channel.source == source
      and channel.is_in_service
      and (was_outvoted or not channel.is_suspect())
      and channel.readings_owed() <= max(source.probation_readings - done, 0)
      and every i in done..rounds.size { channel.inbox.is_news(rounds[i].reading) }

    report_others(edit voter, at, source.name, round.others)
    voter.report(source.name, round.reading.value, round.reading.at) catch _ { return false }
    verdicts = voter.vote(round.reading.at).verdicts
    verdict = verdicts[at]
    if verdict.status is :outvoted(_) { return true }
    if done >= source.probation_readings and verdict.status is not :accepted { return false }
    if was_outvoted and not is_confirmed_by_one_source(verdict, round.reading, verdicts) {
      return true
    }
  }

  true
}

// A source that `first_vote` outvotes is back after exactly its probation, whatever is called and
// whenever the votes come, if it stays in service and fresh. From its next reading on, all readings
// have to be right, and each vote has to accept two other groups, with a reading later than its
// previous one. Each call comes with the truth at its time.
pub fn recovers_after_exactly_its_probation(
  take voter: Voter,
  at: Size,
  source: Source,
  first_vote: Moment,
  calls: [(Call, Int)],
) -> Bool {
  proved require voter.channel(at)?.source == source
  claim result

  setback = voter.vote(first_vote).verdicts[at]
  if setback.status is not :outvoted(_) { return true }
  var current = setback.reading?.at else return false
  var previous = current, readings = 0
  for (call, truth) in calls {
    invariant voter.channel(at) is some(channel)
      and channel.source == source
      and channel.is_in_service
      and 0 <= readings <= source.probation_readings
      and channel.probation is some(probation)
      and probation.cause == :outvoted
      and probation.passed == readings
      and channel.inbox.latest is some(held)
      and if channel.inbox.is_new() {
        held.at > current and channel.inbox.previous_at == current
      } else {
        held.at == current and (readings == 0 or channel.inbox.previous_at == previous)
      }

    if call is :take_out(name) and name == source.name { return true }
    now = make_unless_a_vote(edit voter, call) else continue
    verdicts = verdicts_at(edit voter, now, truth)
    verdict = verdicts[at]
    reading = verdict.reading else return false
    if verdict.status is :stale(_) | :future_dated(_) { return true }
    if readings == source.probation_readings {
      return verdict.status is :accepted or not are_all_right(verdicts, truth)
    }

    if reading.at != current {
      previous = current
      current = reading.at
      readings += 1
    }

    if readings > 0
        and not (are_all_right(verdicts, truth)
          and has_two_groups_and_news(verdicts, verdict.group, previous)) {
      return true
    }

    proof if readings > 0 {
      all_others_confirm_a_right_reading(verdicts, at, previous, truth)
    }

    if verdict.status is :accepted or verdict.probation?.passed != readings { return false }
  }

  true
}

// Makes a vote, and tells the proof what its verdicts are like.
fn verdicts_at(edit voter: Voter, now: Moment, truth: Int) -> List<Verdict> {
  claim every verdict in result {
    if verdict.status is :accepted | :on_probation {
      verdict.reading is not none and verdict.margin is not none
    }
  }

  claim if are_within_margins(result, truth) {
    every verdict in result { verdict.status is not :outvoted(_) }
  }

  spec before = voter
  verdicts = voter.vote(now).verdicts
  proof none_is_outvoted_while_all_are_right(before, now, truth)
  verdicts
}

proof fn all_others_confirm_a_right_reading(
  verdicts: [Verdict],
  at: Size,
  previous: Moment,
  truth: Int,
) {
  require at < verdicts.size
    and verdicts[at].reading is not none
    and verdicts[at].margin is not none
  require every verdict in verdicts {
    if verdict.status is :accepted { verdict.reading is not none and verdict.margin is not none }
  }

  require are_within_margins(verdicts, truth)
  require has_two_groups_and_news(verdicts, verdicts[at].group, previous)
  claim channels.is_confirmed_by_all_others(verdicts[at], accepted_ballots(verdicts), previous)

  accepted = accepted_ballots(verdicts)
  prove every verdict in verdicts {
    if verdict.status is :accepted {
      accepted_ballot(verdict) is some(ballot)
        and accepted.has(ballot)
        and ballot.group == verdict.group
        and ballot.at == verdict.reading?.at
    }
  }
}

// Every fresh reading is within its margin of the truth.
fn are_all_right(verdicts: [Verdict], truth: Int) -> Bool {
  claim result == are_within_margins(verdicts, truth)

  verdicts.all(verdict => match (verdict.reading, verdict.margin) {
    (some(reading), some(margin)) => (i128(reading.value) - truth).abs() <= margin
    else => true
  })
}

// Two groups other than `own` are accepted, and one has a reading that's later than `previous`.
fn has_two_groups_and_news(verdicts: [Verdict], own: Int, previous: Moment) -> Bool {
  verdicts.any(
    a => a.status is :accepted
      and a.group != own
      and a.reading is some(reading)
      and reading.at > previous
      and verdicts.any(b => b.status is :accepted and b.group != own and b.group != a.group)
  )
}

// A returned source gets back in after exactly its probation, whatever it held, however many votes
// come before its next reading, and with nobody to confirm it. Its readings only have to be newer
// than the one that it held and the latest that a vote kept, unless one of those votes finds that
// one future-dated, and not be outvoted.
pub fn returns_after_exactly_its_probation(
  take voter: Voter,
  at: Size,
  source: Source,
  early_votes: [Moment],
  rounds: [Round],
) -> Bool {
  proved require voter.channel(at) is some(channel)
    and channel.source == source
    and not channel.is_in_service
    and blocks_none(
      channel.inbox.latest?.at else channel.inbox.cutoffs.withdrawn,
      source,
      early_votes,
      rounds,
    )
    and blocks_none(channel.inbox.cutoffs.kept, source, early_votes, rounds)

  proved require every i in 0..rounds.size {
    every j in 0..i { rounds[j].reading.at < rounds[i].reading.at }
  }

  claim result

  voter.return_to_service(source.name) catch _ { return false }
  for done, now in early_votes {
    invariant voter.channel(at) is some(channel)
      and channel.source == source
      and channel.is_in_service
      and channel.inbox.latest is none
      and channel.probation == Probation { cause: :out_of_service }
      and blocks_none(channel.inbox.cutoffs.withdrawn, source, early_votes[done..], rounds)
      and blocks_none(channel.inbox.cutoffs.kept, source, early_votes[done..], rounds)

    _ = voter.vote(now)
  }

  for done, round in rounds {
    invariant voter.channel(at) is some(channel)
      and channel.source == source
      and channel.is_in_service
      and channel.readings_owed() == max(source.probation_readings - done, 0)
      and (channel.readings_owed() == 0 or channel.probation?.cause == :out_of_service)
      and every i in done..rounds.size { channel.inbox.is_news(rounds[i].reading) }

    report_others(edit voter, at, source.name, round.others)
    voter.report(source.name, round.reading.value, round.reading.at) catch _ { return false }
    status = voter.vote(round.reading.at).verdicts[at].status
    if status is :outvoted(_) { return true }
    expected: Status = if done < source.probation_readings { :on_probation } else { :accepted }
    if status != expected { return false }
  }

  true
}

fn report_others(edit voter: Voter, at: Size, watched: Str, reports: [(Text, Reading)]) {
  proved require voter.channel(at) is some(channel) and channel.source.name == watched
  claim voter.channel(at) == (old voter).channel(at)

  for (name, reading) in reports {
    if name != watched {
      voter.report(name, reading.value, reading.at) catch _ {}
    }
  }
}

fn is_confirmed_by_one_source(verdict: Verdict, reading: Reading, verdicts: [Verdict]) -> Bool {
  // The vote is at the time of this reading, so its margin is just its tolerance.
  own = Ballot {
    source: "",
    group: verdict.group,
    value: reading.value,
    at: reading.at,
    tolerance: verdict.source.tolerance,
    margin: verdict.source.tolerance,
  }

  own.is_confirmed_by_one_source(accepted_ballots(verdicts))
}

// One of the votes finds an earlier reading future-dated, or else every round's is newer.
spec fn blocks_none(earlier: Moment?, source: Source, votes: [Moment], rounds: [Round]) -> Bool {
  if earlier is some(at) {
    (any now in votes { at - now > source.max_lead })
      or every round in rounds { round.reading.at > at }
  }
}
