// Picks one value from redundant readings, under a table that changes the voting method as sources
// go stale, disagree or are taken out of service.
//
// A Voter reads no clock and does no input or output. Report readings to it as they arrive, and
// pass the time to `vote` whenever a value is needed.

pub module

import ./rules/ballots { Ballot, find_consensus }
import ./rules/bounds
import ./rules/causes { assign_groups }
import ./rules/channels { Channel }
import ./rules/decisions { decide }
import ./rules/dissenters
import ./rules/methods
import ./rules/rates
import ./rules/rows { Table }
import ./rules/sources
import ./rules/verdicts { accepted_ballot, accepted_ballots }

must only panic explicitly

part voter_laws, truth_laws

pub type Source = sources.Source
pub type Tolerance = ballots.Tolerance
pub type TimeLimit = sources.TimeLimit
pub type Rate = rates.Rate
pub type Amount = rates.Amount
pub type Period = rates.Period
pub type Row = rows.Row
pub type Agreement = rows.Agreement
pub type WidthLimit = rows.WidthLimit
pub type Method = methods.Method
pub type TableError = rows.TableError
pub type HiddenRow = rows.HiddenRow

pub type Decision = decisions.Decision
pub type Bounds = bounds.Bounds
pub type Dissenter = dissenters.Dissenter
pub type Grade = decisions.Grade
pub type Situation = rows.Situation
pub type Verdict = verdicts.Verdict
pub type Status = verdicts.Status
pub type Reading = sources.Reading
pub type Probation = verdicts.Probation
pub type Setback = verdicts.Setback

pub data Config {
  sources: List<Source>,
  // Each list names sources that one fault could break together.
  common_causes: List<List<Text>> = [],
  // The fastest that the quantity can change. Older readings are given that much more room.
  rate: Rate = rates.no_change,
  // The first row that fits is used. The last has to be `Row { method: :no_answer }`.
  rows: List<Row>,
}

pub data DuplicateSource { name: Text }
pub data UnknownSource { name: Text }

DuplicateSource is Shown {
  fn text(self) -> Text { "two sources are named {@name}" }
}

UnknownSource is Shown {
  fn text(self) -> Text { "no source is named {@name}" }
}

pub type Voter { channels: List<Channel>, rate: Rate, table: Table }
  claim @channels.all_distinct(channel => channel.source.name)

  // A source that's out of service has its whole probation ahead of it.
  claim every channel in @channels {
    channel.is_in_service or channel.probation == Probation { cause: :out_of_service }
  }

  // Nothing changes the table, the rate, the sources or their groups once they're set.
  claim every pub method {
    @table.rows == old @table.rows
      and @rate == old @rate
      and @channels.size == old @channels.size
      and every at, channel in @channels {
        channel.source == (old @channels)[at].source and channel.group == (old @channels)[at].group
      }
  }

  // No other call puts a source back in service.
  claim every pub method except [return_to_service] {
    @channels.size == old @channels.size and every at, channel in @channels {
      (old @channels)[at].is_in_service or not channel.is_in_service
    }
  }

pub fn Voter.new(config: Config) -> Voter fails DuplicateSource | UnknownSource | TableError {
  claim succeeds == is_sound(config)
  claim if succeeds { result.rate == config.rate }
  claim if succeeds {
    result.table.rows == config.rows and result.channels.size == config.sources.size
  }

  claim if succeeds {
    every at, channel in result.channels { channel.source == config.sources[at] }
  }

  // Every source starts in service, with no reading and no probation.
  claim if succeeds {
    every channel in result.channels {
      channel.is_in_service
        and channel.inbox.latest is none
        and channel.inbox.previous_at is none
        and channel.inbox.cutoffs.kept is none
        and channel.inbox.cutoffs.withdrawn is none
        and channel.probation is none
    }
  }

  claim if succeeds {
    causes.joins_no_others(
      config.common_causes,
      config.sources.map(source => source.name),
      result.channels.map(channel => channel.group),
    )
  }

  claim if succeeds {
    every cause in config.common_causes {
      every a in result.channels {
        every b in result.channels {
          if cause.has(a.source.name) and cause.has(b.source.name) { a.group == b.group }
        }
      }
    }
  }

  names = config.sources.map(source => source.name)
  for at, name in names {
    invariant names[..at].all_distinct(each => each)

    if names[..at].has(name) { fail DuplicateSource { name } }
  }

  // A misspelled name would leave its source counted as independent.
  for cause in config.common_causes {
    if cause.first_where(name => not names.has(name)) is some(name) { fail UnknownSource { name } }
  }

  groups = assign_groups(names, config.common_causes)
  Voter {
    channels: List.filled_by(names.size, at => Channel(config.sources[at], groups[at])),
    rate: config.rate,
    table: Table(config.rows),
  }
}

// Records a reading that was taken at `at`. It's ignored if the source has reported a later one, or
// if it's no later than one that was withdrawn. After a vote drops a reading as future-dated, it's
// ignored if it's no later than the latest that a vote saw and didn't drop.
pub fn Voter.report(edit self, source: Str, value: Int, at: Moment) fails UnknownSource {
  claim fails == not @has_source(source)
  claim @channels.size == old @channels.size and every i, channel in @channels {
    before = (old @channels)[i]
    if before.source.name == source {
      channel == before.after_report(Reading { value, at })
    } else {
      channel == before
    }
  }

  @channels[@position(source)].report(Reading { value, at })
}

pub fn Voter.take_out_of_service(edit self, source: Str) fails UnknownSource {
  claim fails == not @has_source(source)
  claim @channels.size == old @channels.size and every i, channel in @channels {
    before = (old @channels)[i]
    if before.source.name == source { channel == before.after_removal() } else { channel == before }
  }

  @channels[@position(source)].take_out_of_service()
}

// Withdraws the reading that the source holds. The source is used again once it has served its
// probation on later ones. This does nothing to a source that's in service.
pub fn Voter.return_to_service(edit self, source: Str) fails UnknownSource {
  claim fails == not @has_source(source)
  claim @channels.size == old @channels.size and every i, channel in @channels {
    before = (old @channels)[i]
    if before.source.name == source { channel == before.after_return() } else { channel == before }
  }

  @channels[@position(source)].return_to_service()
}

// Votes on the latest reading of each source, and moves each probation along.
pub fn Voter.vote(edit self, now: Moment) -> Decision {
  claim result.verdicts.size == @channels.size and @channels.size == old @channels.size
  claim every at, verdict in result.verdicts {
    channels.is_true_of(verdict, (old @channels)[at], now)
      and channels.has_the_right_margin(verdict, (old @channels)[at], now, @rate)
  }

  claim every at, channel in @channels {
    channel.probation == result.verdicts[at].probation and not channel.inbox.is_new()
  }

  claim every at, channel in old @channels {
    channels.moves_probation(result.verdicts[at], channel, accepted_ballots(result.verdicts))
  }

  claim every at, channel in @channels {
    channel == (old @channels)[at].after_vote(now, result.verdicts[at])
  }

  claim result == (old self).decision(now)
  claim decisions.follows(result, @table)
  claim decisions.has_the_methods_value(result)
  claim decisions.is_in_accepted_range(result)
  claim decisions.has_the_right_bounds(result)
  claim decisions.names_the_right_source(result)
  claim decisions.has_the_right_situation(result)
  claim decisions.has_the_right_grade(result)

  decision = @decision(now)
  for at, verdict in decision.verdicts { @channels[at].settle(now, verdict) }
  decision
}

fn Voter.decision(self, now: Moment) -> Decision {
  claim result.verdicts.size == @channels.size and every at, channel in @channels {
    channels.moves_probation(result.verdicts[at], channel, accepted_ballots(result.verdicts))
  }

  candidates = @candidates(now)
  consensus = find_consensus(candidates)
  accepted = candidates.filter(ballot => not ballot.is_outvoted_by(consensus))
  verdicts = @channels.map(channel => channel.judge(now, @rate, consensus, accepted))

  // The ballots that can confirm a source on probation are just those whose verdict is `accepted`.
  prove every at, channel in @channels {
    if channel.candidate(now, @rate) is some(ballot) and not ballot.is_outvoted_by(consensus) {
      accepted_ballot(verdicts[at]) == ballot
    }
  }

  prove every ballot in accepted {
    any channel in @channels { channel.candidate(now, @rate) == ballot }
  }

  prove every verdict in verdicts {
    if accepted_ballot(verdict) is some(ballot) { accepted.has(ballot) }
  }

  prove every at, channel in @channels {
    channels.moves_probation(verdicts[at], channel, accepted_ballots(verdicts))
  } by {
    channels.the_same_ballots_move_it_alike(
      verdicts[at],
      channel,
      accepted,
      accepted_ballots(verdicts),
    )
  }

  decide(@table, verdicts)
}

fn Voter.candidates(self, now: Moment) -> List<Ballot> {
  claim result.size == @channels.count(channel => channel.may_vote(now))
  claim every channel in @channels {
    if channel.candidate(now, @rate) is some(ballot) { result.has(ballot) }
  }

  @channels.filter_map(channel => channel.candidate(now, @rate))
}

fn Voter.position(self, name: Str) -> Size {
  @channels.find_where(channel => channel.source.name == name) else fail UnknownSource { name }
}

spec fn is_sound(config: Config) -> Bool {
  config.sources.all_distinct(source => source.name)
    and rows.is_sound(config.rows)
    and every cause in config.common_causes {
      every name in cause {
        any source in config.sources { source.name == name }
      }
    }
}

spec fn Voter.has_source(self, name: Str) -> Bool {
  any channel in @channels { channel.source.name == name }
}

// For the rules in proved.stet.
internal spec fn Voter.channel(self, at: Size) -> Channel? { @channels.get(at) }
