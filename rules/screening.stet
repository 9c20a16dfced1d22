// Whether a vote may use a source's reading, and if not, why.

part of channels

type Screening = fresh(Ballot) | unusable(Status)

// Makes the checks that don't depend on any other source.
fn Channel.screen(self, now: Moment, rate: Rate) -> Screening {
  if not @is_in_service { return :unusable(:out_of_service) }
  reading = @inbox.latest else return :unusable(:no_reading)

  // A reading that's dated ahead was still taken before a vote saw it.
  age = now - min(reading.at, @inbox.first_seen else now)
  if age > @source.max_age { return :unusable(:stale(age)) }
  if @source.is_ahead(reading.at, now) { return :unusable(:future_dated(reading.at - now)) }
  :fresh(@source.ballot(@group, reading, rate.margin(@source.tolerance, reading.at, now)))
}

// Returns the source's ballot, if it may take part in finding a majority.
pub fn Channel.candidate(self, now: Moment, rate: Rate) -> Ballot? {
  claim (result is not none) == @may_vote(now)
  claim if result is some(ballot) {
    speaks_for(ballot, @source, @group, @inbox.latest) and @has_margin(ballot.margin, now, rate)
  }

  if @readings_owed() == 0 and @screen(now, rate) is :fresh(ballot) { ballot } else { none }
}

// `accepted` is the candidates that the consensus doesn't outvote.
pub fn Channel.judge(
  self,
  now: Moment,
  rate: Rate,
  consensus: [Ballot],
  accepted: [Ballot],
) -> Verdict {
  claim (result.status is :accepted)
    == (@candidate(now, rate) is some(ballot) and not ballot.is_outvoted_by(consensus))

  claim is_true_of(result, self, now)
  claim has_the_right_margin(result, self, now, rate)
  claim gives_the_first_reason(result, self, now, consensus)
  claim moves_probation(result, self, accepted)

  screening = @screen(now, rate)
  margin = if screening is :fresh(ballot) { some(ballot.margin) } else { none }
  status = @status(screening, consensus)
  probation = @probation_after(screening, status, accepted)
  Verdict { source: @source, group: @group, reading: @inbox.latest, margin, status, probation }
}

fn Channel.status(self, screening: Screening, consensus: [Ballot]) -> Status {
  match screening {
    :unusable(status) => status
    :fresh(ballot) if ballot.is_outvoted_by(consensus) =>
      :outvoted(consensus.map(member => member.source))
    :fresh(_) if @readings_owed() > 0 => :on_probation
    :fresh(_) => :accepted
  }
}

pub spec fn Channel.may_vote(self, now: Moment) -> Bool { @is_fresh(now) and @readings_owed() == 0 }

pub spec fn Channel.is_fresh(self, now: Moment) -> Bool {
  @is_in_service
    and @inbox.latest is some(reading)
    and -@source.max_lead.micros() <= now.micros() - reading.at.micros() <= @source.max_age.micros()
    and if @inbox.first_seen is some(vote) {
      now.micros() - vote.micros() <= @source.max_age.micros()
    }
}

// A verdict is about the source's own latest reading, and the reason that it gives is a real one.
pub spec fn is_true_of(verdict: Verdict, channel: Channel, now: Moment) -> Bool {
  verdict.source == channel.source
    and verdict.group == channel.group
    and verdict.reading == channel.inbox.latest
    and (channel.is_in_service or verdict.status is :out_of_service)
    and match verdict.status {
      :accepted => channel.may_vote(now)
      :out_of_service => not channel.is_in_service
      :no_reading => channel.inbox.latest is none
      :stale(age) => channel.inbox.latest is some(reading)
        and age == max(now - reading.at, now - (channel.inbox.first_seen else now))
        and age > channel.source.max_age
      :future_dated(lead) => channel.inbox.latest is some(reading)
        and lead == reading.at - now
        and lead > channel.source.max_lead
      :outvoted(majority) => channel.is_fresh(now) and majority.size > 0
      :on_probation => channel.is_fresh(now) and channel.readings_owed() > 0
    }
}

// A verdict has a margin just when its reading is fresh and its source is in service.
pub spec fn has_the_right_margin(
  verdict: Verdict,
  channel: Channel,
  now: Moment,
  rate: Rate,
) -> Bool {
  (verdict.margin is not none) == channel.is_fresh(now)
    and if verdict.margin is some(margin) { channel.has_margin(margin, now, rate) }
}

pub spec fn Channel.has_margin(self, margin: Int, now: Moment, rate: Rate) -> Bool {
  @inbox.latest is some(reading)
    and rates.is_margin(margin, rate, @source.tolerance, reading.at, now)
}

// No earlier reason applies, and a source that's outvoted is told the whole majority and no others.
pub spec fn gives_the_first_reason(
  verdict: Verdict,
  channel: Channel,
  now: Moment,
  majority: [Ballot],
) -> Bool {
  is_contradicted = majority.size > 0
    and every member in majority { not verdict.agrees_with(member) }
  match verdict.status {
    :out_of_service => true
    :no_reading | :stale(_) | :future_dated(_) => channel.is_in_service
    :outvoted(names) =>
      channel.is_fresh(now) and is_contradicted and names == majority.map(member => member.source)
    :on_probation | :accepted => channel.is_fresh(now) and not is_contradicted
  }
}
