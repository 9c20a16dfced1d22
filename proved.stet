// Rules about whole histories. Each function here makes the public calls on a Voter in any state,
// watches one source from outside, and is proved to return true.

import ./rules/channels { Channel }
import ./rules/ballots { Ballot }
import ./voter { Reading, Source, Verdict, Voter }

// A function that panicked would keep its claim without checking anything.
must only panic explicitly

pub type Call = report(Text, Reading) | take_out(Text) | put_back(Text) | vote(Moment)

// What a caller can tell about a source from its own calls and the verdicts.
data Watch {
  is_out: Bool = false,
  // At least this many readings have to pass before the source may be used.
  owed: Size = 0,
  // Whether it may have reported since the last vote, and since it was returned.
  has_reported: Bool = true,
  // A reading has to be later than this to count, so an outvoted one can't serve as its own pass.
  last_judged: Moment? = none,
}

// A source that's taken out of service stays out until it's returned, whatever else is called.
// After that, or any other setback, it isn't accepted until it has given `probation_readings` good
// readings in a row, each one later than the last and reported while it was in service.
pub fn serves_its_whole_probation(
  take voter: Voter,
  at: Size,
  source: Source,
  calls: [Call],
) -> Bool {
  proved require voter.channel(at)?.source == source
  claim result

  var watch = Watch {}
  for call in calls {
    invariant voter.channel(at) is some(channel)
      and channel.source == source
      and watch.is_true_of(channel)

    match call {
      :report(name, reading) => {
        voter.report(name, reading.value, reading.at) catch _ {}
        if name == source.name { watch.has_reported = true }
      }
      :take_out(name) => {
        voter.take_out_of_service(name) catch _ {}
        if name == source.name {
          watch = Watch { is_out: true, owed: source.probation_readings }
        }
      }
      :put_back(name) => {
        voter.return_to_service(name) catch _ {}
        if name == source.name and watch.is_out {
          watch = Watch { ..watch, is_out: false, has_reported: false }
        }
      }
      :vote(now) => {
        verdict = voter.vote(now).verdicts[at]
        if watch.is_out and verdict.status is not :out_of_service { return false }
        if watch.owed > 0 and verdict.status is :accepted { return false }
        watch = watch.after(verdict)
      }
    }
  }

  true
}

fn Watch.after(self, verdict: Verdict) -> Watch {
  match verdict.status {
    :stale(_) | :outvoted(_) => Watch {
      owed: verdict.source.probation_readings,
      has_reported: false,
      last_judged: verdict.reading?.at,
    }
    :future_dated(_) => Watch { owed: verdict.source.probation_readings, has_reported: false }
    :on_probation if @is_a_new_reading(verdict.reading) => Watch {
      owed: max(@owed - 1, 0),
      has_reported: false,
      last_judged: verdict.reading?.at,
    }
    else => Watch { ..self, has_reported: false }
  }
}

fn Watch.is_a_new_reading(self, latest: Reading?) -> Bool {
  @has_reported
    and latest is some(reading)
    and not (@last_judged is some(last) and reading.at <= last)
}

spec fn Watch.is_true_of(self, channel: Channel) -> Bool {
  channel.readings_owed() >= @owed
    and not (@is_out and channel.is_in_service)
    and (@is_out or channel.is_in_service or @owed == 0)
    and (not (channel.is_in_service and channel.is_new)
      or @is_a_new_reading(channel.latest)
      or channel.latest is none)
    and if @last_judged is some(last) {
      channel.is_in_service and channel.latest is some(reading) and reading.at >= last
    } else {
      true
    }
}

// Some reports from the other sources, and then one from the watched source and a vote at its time.
pub data Round { others: List<(Text, Reading)>, reading: Reading }

// Probation ends. After `probation_readings` rounds that each bring a later reading, the source is
// accepted in the next one. The only exceptions are that it's outvoted, or that it was outvoted
// before and a round doesn't confirm it.
pub fn gets_back_in(
  take voter: Voter,
  at: Size,
  source: Source,
  was_outvoted: Bool,
  rounds: [Round],
) -> Bool {
  proved require voter.channel(at) is some(channel)
    and channel.source == source
    and channel.is_in_service
    and (was_outvoted or not channel.is_suspect())
    and every round in rounds { is_later(round.reading, channel) }

  proved require every i in 0..rounds.size {
    every j in 0..i { rounds[j].reading.at < rounds[i].reading.at }
  }

  claim result

  for done, round in rounds {
    invariant voter.channel(at) is some(channel)
      and channel.source == source
      and channel.is_in_service
      and (was_outvoted or not channel.is_suspect())
      and channel.readings_owed() <= max(source.probation_readings - done, 0)
      and every i in done..rounds.size { is_later(rounds[i].reading, channel) }

    spec before = voter.channel(at)
    for (name, reading) in round.others {
      invariant voter.channel(at) == before

      if name != source.name {
        voter.report(name, reading.value, reading.at) catch _ {}
      }
    }

    voter.report(source.name, round.reading.value, round.reading.at) catch _ { return false }
    verdicts = voter.vote(round.reading.at).verdicts
    verdict = verdicts[at]
    if verdict.status is :outvoted(_) { return true }
    if done >= source.probation_readings and verdict.status is not :accepted { return false }
    if was_outvoted and not is_confirmed(verdict, round.reading, verdicts) { return true }
  }

  true
}

fn is_confirmed(verdict: Verdict, reading: Reading, verdicts: [Verdict]) -> Bool {
  own = Ballot {
    source: "",
    group: verdict.group,
    value: reading.value,
    tolerance: verdict.source.tolerance,
  }

  verdicts.any(
    each => channels.accepted_ballot(each) is some(other)
      and other.group != own.group
      and other.agrees_with(own)
  )
}

spec fn is_later(reading: Reading, channel: Channel) -> Bool {
  not (channel.latest is some(held) and reading.at <= held.at)
}
