// How long a probation lasts. The first rule says that it's never cut short, and the other three
// that it ends. The rules come first, and then their helpers.

part of proved

// A source that's taken out of service stays out until it's returned, whatever else is called.
// After that, or any other setback, it isn't accepted until it has given `probation_readings` good
// readings in a row, each one later than the last and reported while it was in service.
pub fn serves_its_whole_probation(
  take voter: Voter,
  at: Size,
  source: Source,
  calls: [Call],
) -> Bool {
  proved require voter.channel(at)?.source == source
  claim result

  var watch = Watch {}
  for call in calls {
    invariant voter.channel(at) is some(channel)
      and channel.source == source
      and watch.is_true_of(channel)

    watch = watch.after_call(call, source)
    now = make_unless_a_vote(edit voter, call) else continue
    verdict = voter.vote(now).verdicts[at]
    if watch.is_out and verdict.status is not :out_of_service { return false }
    if watch.owed > 0 and verdict.status is :accepted { return false }
    watch = watch.after_verdict(verdict)
  }

  true
}

// Probation ends. After `probation_readings` rounds that each bring a later reading, the source is
// accepted in the next one. The only exceptions are that it's outvoted, or that it was outvoted
// before and in some round no one source confirms it.
pub fn is_back_after_any_setback_if_one_source_confirms(
  take voter: Voter,
  at: Size,
  source: Source,
  was_outvoted: Bool,
  rounds: [Round],
) -> Bool {
  proved require voter.channel(at) is some(channel)
    and channel.source == source
    and channel.is_in_service
    and (was_outvoted or not channel.is_suspect())
    and every round in rounds { channel.inbox.is_news(round.reading) }

  proved require every i in 0..rounds.size {
    every j in 0..i { rounds[j].reading.at < rounds[i].reading.at }
  }

  claim result

  for done, round in rounds {
    invariant voter.channel(at) is some(channel)
      and channel.source == source
      and channel.is_in_service
      and (was_outvoted or not channel.is_suspect())
      and channel.readings_owed() <= max(source.probation_readings - done, 0)
      and every i in done..rounds.size { channel.inbox.is_news(rounds[i].reading) }

    report_others(edit voter, at, source.name, round.others)
    voter.report(source.name, round.reading.value, round.reading.at) catch _ { return false }
    verdicts = voter.vote(round.reading.at).verdicts
    verdict = verdicts[at]
    if verdict.status is :outvoted(_) { return true }
    if done >= source.probation_readings and verdict.status is not :accepted { return false }
    if was_outvoted and not is_confirmed_by_one_source(verdict, round.reading, verdicts) {
      return true
    }
  }

  true
}

// A source that `first_vote` outvotes is back after exactly its probation, whatever is called and
// whenever the votes come, if it stays in service and fresh. From its next reading on, all readings
// have to be right, and each vote has to accept two other groups, with a reading later than its
// previous one. Each call comes with the truth at its time.
pub fn is_back_after_being_outvoted_if_all_others_confirm(
  take voter: Voter,
  at: Size,
  source: Source,
  first_vote: Moment,
  calls: [(Call, Int)],
) -> Bool {
  proved require voter.channel(at)?.source == source
  claim result

  setback = voter.vote(first_vote).verdicts[at]
  if setback.status is not :outvoted(_) { return true }
  var current = setback.reading?.at else return false
  var previous = current, readings = 0
  for (call, truth) in calls {
    invariant voter.channel(at) is some(channel)
      and channel.source == source
      and channel.is_in_service
      and 0 <= readings <= source.probation_readings
      and channel.probation is some(probation)
      and probation.cause == :outvoted
      and probation.passed == readings
      and channel.inbox.latest is some(held)
      and if channel.inbox.is_new() {
        held.at > current and channel.inbox.previous_at == current
      } else {
        held.at == current and (readings == 0 or channel.inbox.previous_at == previous)
      }

    if call is :take_out(name) and name == source.name { return true }
    now = make_unless_a_vote(edit voter, call) else continue
    verdicts = verdicts_at(edit voter, now, truth)
    verdict = verdicts[at]
    reading = verdict.reading else return false
    if verdict.status is :stale(_) | :future_dated(_) { return true }
    if readings == source.probation_readings {
      return verdict.status is :accepted or not are_all_right(verdicts, truth)
    }

    if reading.at != current {
      previous = current
      current = reading.at
      readings += 1
    }

    if readings > 0
        and not (are_all_right(verdicts, truth)
          and has_two_groups_and_news(verdicts, verdict.group, previous)) {
      return true
    }

    proof if readings > 0 {
      all_others_confirm_a_right_reading(verdicts, at, previous, truth)
    }

    if verdict.status is :accepted or verdict.probation?.passed != readings { return false }
  }

  true
}

// A returned source gets back in after exactly its probation, whatever it held, however many votes
// come before its next reading, and with nobody to confirm it. Its readings only have to be newer
// than the one that it held and the latest that a vote kept, unless one of those votes finds that
// one future-dated, and not be outvoted.
pub fn is_back_after_a_return_with_none_to_confirm(
  take voter: Voter,
  at: Size,
  source: Source,
  early_votes: [Moment],
  rounds: [Round],
) -> Bool {
  proved require voter.channel(at) is some(channel)
    and channel.source == source
    and not channel.is_in_service
    and blocks_none(
      channel.inbox.latest?.at else channel.inbox.cutoffs.withdrawn,
      source,
      early_votes,
      rounds,
    )
    and blocks_none(channel.inbox.cutoffs.kept, source, early_votes, rounds)

  proved require every i in 0..rounds.size {
    every j in 0..i { rounds[j].reading.at < rounds[i].reading.at }
  }

  claim result

  voter.return_to_service(source.name) catch _ { return false }
  for done, now in early_votes {
    invariant voter.channel(at) is some(channel)
      and channel.source == source
      and channel.is_in_service
      and channel.inbox.latest is none
      and channel.probation == Probation { cause: :out_of_service }
      and blocks_none(channel.inbox.cutoffs.withdrawn, source, early_votes[done..], rounds)
      and blocks_none(channel.inbox.cutoffs.kept, source, early_votes[done..], rounds)

    _ = voter.vote(now)
  }

  for done, round in rounds {
    invariant voter.channel(at) is some(channel)
      and channel.source == source
      and channel.is_in_service
      and channel.readings_owed() == max(source.probation_readings - done, 0)
      and (channel.readings_owed() == 0 or channel.probation?.cause == :out_of_service)
      and every i in done..rounds.size { channel.inbox.is_news(rounds[i].reading) }

    report_others(edit voter, at, source.name, round.others)
    voter.report(source.name, round.reading.value, round.reading.at) catch _ { return false }
    status = voter.vote(round.reading.at).verdicts[at].status
    if status is :outvoted(_) { return true }
    expected: Status = if done < source.probation_readings { :on_probation } else { :accepted }
    if status != expected { return false }
  }

  true
}

// What a caller can tell about a source from its own calls and the verdicts.
data Watch {
  is_out: Bool = false,
  // At least this many readings have to pass before the source may be used.
  owed: Size = 0,
  // Whether it may have reported since the last vote, and since it was returned.
  has_reported: Bool = true,
  // A reading has to be later than this to count, so an outvoted one can't serve as its own pass.
  last_judged: Moment? = none,
}

fn Watch.after_call(self, call: Call, source: Source) -> Watch {
  match call {
    :report(name, _) if name == source.name => Watch { ..self, has_reported: true }
    :take_out(name) if name == source.name => Watch {
      is_out: true,
      owed: source.probation_readings,
    }
    :put_back(name) if name == source.name and @is_out => Watch {
      ..self,
      is_out: false,
      has_reported: false,
    }
    else => self
  }
}

fn Watch.after_verdict(self, verdict: Verdict) -> Watch {
  match verdict.status {
    :stale(_) | :outvoted(_) => Watch {
      owed: verdict.source.probation_readings,
      has_reported: false,
      last_judged: verdict.reading?.at,
    }
    :future_dated(_) => Watch { owed: verdict.source.probation_readings, has_reported: false }
    :on_probation if @is_a_new_reading(verdict.reading) => Watch {
      owed: max(@owed - 1, 0),
      has_reported: false,
      last_judged: verdict.reading?.at,
    }
    else => Watch { ..self, has_reported: false }
  }
}

fn Watch.is_a_new_reading(self, latest: Reading?) -> Bool {
  @has_reported
    and latest is some(reading)
    and not (@last_judged is some(last) and reading.at <= last)
}

spec fn Watch.is_true_of(self, channel: Channel) -> Bool {
  channel.readings_owed() >= @owed
    and not (@is_out and channel.is_in_service)
    and (@is_out or channel.is_in_service or @owed == 0)
    and (not (channel.is_in_service and channel.inbox.is_new())
      or @is_a_new_reading(channel.inbox.latest)
      or channel.inbox.latest is none)
    and if @last_judged is some(last) {
      channel.is_in_service and channel.inbox.latest is some(reading) and reading.at >= last
    } else {
      true
    }
}

// Some reports from the other sources, and then one from the watched source and a vote at its time.
pub data Round { others: List<(Text, Reading)>, reading: Reading }

fn report_others(edit voter: Voter, at: Size, watched: Str, reports: [(Text, Reading)]) {
  proved require voter.channel(at) is some(channel) and channel.source.name == watched
  claim voter.channel(at) == (old voter).channel(at)

  for (name, reading) in reports {
    if name != watched {
      voter.report(name, reading.value, reading.at) catch _ {}
    }
  }
}

fn is_confirmed_by_one_source(verdict: Verdict, reading: Reading, verdicts: [Verdict]) -> Bool {
  // The vote is at the time of this reading, so its margin is just its tolerance.
  own = Ballot {
    source: "",
    group: verdict.group,
    value: reading.value,
    at: reading.at,
    tolerance: verdict.source.tolerance,
    margin: verdict.source.tolerance,
  }

  own.is_confirmed_by_one_source(accepted_ballots(verdicts))
}

// Makes a vote, and tells the proof what its verdicts are like.
fn verdicts_at(edit voter: Voter, now: Moment, truth: Int) -> List<Verdict> {
  claim every verdict in result {
    if verdict.status is :accepted | :on_probation {
      verdict.reading is not none and verdict.margin is not none
    }
  }

  claim if are_within_margins(result, truth) {
    every verdict in result { verdict.status is not :outvoted(_) }
  }

  spec before = voter
  verdicts = voter.vote(now).verdicts
  proof none_is_outvoted_while_all_are_right(before, now, truth)
  verdicts
}

// Every fresh reading is within its margin of the truth.
fn are_all_right(verdicts: [Verdict], truth: Int) -> Bool {
  claim result == are_within_margins(verdicts, truth)

  verdicts.all(verdict => match (verdict.reading, verdict.margin) {
    (some(reading), some(margin)) => (i128(reading.value) - truth).abs() <= margin
    else => true
  })
}

// Two groups other than `own` are accepted, and one has a reading that's later than `previous`.
fn has_two_groups_and_news(verdicts: [Verdict], own: Int, previous: Moment) -> Bool {
  verdicts.any(
    a => a.status is :accepted
      and a.group != own
      and a.reading is some(reading)
      and reading.at > previous
      and verdicts.any(b => b.status is :accepted and b.group != own and b.group != a.group)
  )
}

proof fn all_others_confirm_a_right_reading(
  verdicts: [Verdict],
  at: Size,
  previous: Moment,
  truth: Int,
) {
  require at < verdicts.size
    and verdicts[at].reading is not none
    and verdicts[at].margin is not none
  require every verdict in verdicts {
    if verdict.status is :accepted { verdict.reading is not none and verdict.margin is not none }
  }

  require are_within_margins(verdicts, truth)
  require has_two_groups_and_news(verdicts, verdicts[at].group, previous)
  claim channels.is_confirmed_by_all_others(verdicts[at], accepted_ballots(verdicts), previous)
}

// One of the votes finds an earlier reading future-dated, or else every round's is newer.
spec fn blocks_none(earlier: Moment?, source: Source, votes: [Moment], rounds: [Round]) -> Bool {
  if earlier is some(at) {
    (any now in votes { at - now > source.max_lead })
      or every round in rounds { round.reading.at > at }
  }
}
