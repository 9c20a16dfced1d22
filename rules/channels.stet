// What's remembered about one source, and whether a vote may use its reading.

import ./ballots { Ballot, confirm_together }
import ./inboxes { Inbox }
import ./rates { Rate }
import ./sources { Reading, Source, speaks_for }
import ./verdicts { Probation, Setback, Status, Verdict }

pub type Channel {
  pub readonly source: Source,
  pub readonly group: Int,
  pub readonly is_in_service: Bool = true,
  pub readonly inbox: Inbox = Inbox(),
  pub readonly probation: Probation? = none,
}
  // The first vote didn't drop the reading, so it's never both stale and future-dated.
  claim if @inbox.first_seen is some(vote) {
    @inbox.latest is some(held) and held.at - vote <= @source.max_lead
  }

pub fn Channel.new(source: Source, group: Int) -> Channel { Channel { source, group } }

// inboxes.stet says which reports are ignored. Being out of service makes no difference to that.
pub fn Channel.report(edit self, reading: Reading) {
  claim self == (old self).after_report(reading)
  claim @probation == old @probation

  @inbox.report(reading)
}

// This replaces any earlier probation, so a repaired source needs no witness to get back in.
pub fn Channel.take_out_of_service(edit self) {
  claim self == (old self).after_removal()
  claim not @is_in_service
    and @probation?.passed == 0
    and @inbox.is_new() == (old self).inbox.is_new()

  @is_in_service = false
  @probation = Probation { cause: :out_of_service }
}

// Withdraws the reading that the source holds, which may be a test signal or predate a repair.
pub fn Channel.return_to_service(edit self) {
  claim self == (old self).after_return()
  claim @is_in_service and @probation == old @probation
  claim @inbox.is_new() == ((old self).inbox.is_new() and old @is_in_service)

  if @is_in_service { return }
  @inbox.withdraw()
  @is_in_service = true
}

type Screening = fresh(Ballot) | unusable(Status)

// Makes the checks that don't depend on any other source.
fn Channel.screen(self, now: Moment, rate: Rate) -> Screening {
  if not @is_in_service { return :unusable(:out_of_service) }
  reading = @inbox.latest else return :unusable(:no_reading)

  // A reading that's dated ahead was still taken before a vote saw it.
  age = now - min(reading.at, @inbox.first_seen else now)
  if age > @source.max_age { return :unusable(:stale(age)) }
  if @source.is_ahead(reading.at, now) { return :unusable(:future_dated(reading.at - now)) }
  :fresh(@source.ballot(@group, reading, rate.margin(@source.tolerance, reading.at, now)))
}

// Returns the source's ballot, if it may take part in finding a majority.
pub fn Channel.candidate(self, now: Moment, rate: Rate) -> Ballot? {
  claim (result is not none) == @may_vote(now)
  claim if result is some(ballot) {
    speaks_for(ballot, @source, @group, @inbox.latest) and @has_margin(ballot.margin, now, rate)
  }

  if @readings_owed() == 0 and @screen(now, rate) is :fresh(ballot) { ballot } else { none }
}

pub spec fn Channel.may_vote(self, now: Moment) -> Bool { @is_fresh(now) and @readings_owed() == 0 }

pub spec fn Channel.is_fresh(self, now: Moment) -> Bool {
  @is_in_service
    and @inbox.latest is some(reading)
    and -@source.max_lead.micros() <= now.micros() - reading.at.micros() <= @source.max_age.micros()
    and if @inbox.first_seen is some(vote) {
      now.micros() - vote.micros() <= @source.max_age.micros()
    }
}

// `accepted` is the candidates that the consensus doesn't outvote.
pub fn Channel.judge(
  self,
  now: Moment,
  rate: Rate,
  consensus: [Ballot],
  accepted: [Ballot],
) -> Verdict {
  claim (result.status is :accepted)
    == (@candidate(now, rate) is some(ballot) and not ballot.is_outvoted_by(consensus))

  claim is_true_of(result, self, now)
  claim has_the_right_margin(result, self, now, rate)
  claim gives_the_first_reason(result, self, now, consensus)
  claim moves_probation(result, self, accepted)

  screening = @screen(now, rate)
  margin = if screening is :fresh(ballot) { some(ballot.margin) } else { none }
  status = @status(screening, consensus)
  probation = @probation_after(screening, status, accepted)
  Verdict { source: @source, group: @group, reading: @inbox.latest, margin, status, probation }
}

fn Channel.status(self, screening: Screening, consensus: [Ballot]) -> Status {
  match screening {
    :unusable(status) => status
    :fresh(ballot) if ballot.is_outvoted_by(consensus) =>
      :outvoted(consensus.map(member => member.source))
    :fresh(_) if @readings_owed() > 0 => :on_probation
    :fresh(_) => :accepted
  }
}

// How many more good readings it takes before a vote may use this source.
pub fn Channel.readings_owed(self) -> Size {
  claim (result > 0) == (@probation is some(so_far) and so_far.passed < @source.probation_readings)

  probation = @probation else return 0
  max(@source.probation_readings - probation.passed, 0)
}

fn Channel.probation_after(
  self,
  screening: Screening,
  status: Status,
  accepted: [Ballot],
) -> Probation? {
  proved require status is not :on_probation or @readings_owed() > 0

  match status {
    :accepted => none
    :out_of_service | :no_reading => @probation
    :stale(_) => @restarted(:stale)
    :future_dated(_) => @restarted(:future_dated)
    :outvoted(_) => @restarted(:outvoted)
    :on_probation if @is_suspect() and not @is_confirmed(screening, accepted) =>
      @restarted(:outvoted)
    :on_probation =>
      @probation.map(so_far => Probation { ..so_far, passed: so_far.passed + Int(@inbox.is_new()) })
  }
}

// A suspect stays one, or it could clear its name just by going quiet.
fn Channel.restarted(self, cause: Setback) -> Probation {
  Probation { cause: if @is_suspect() { :outvoted } else { cause } }
}

// A source that was outvoted has to be confirmed, where any other only has to avoid being outvoted.
// Otherwise one that's known to be wrong would get back in as soon as the others went quiet.
pub fn Channel.is_suspect(self) -> Bool { @readings_owed() > 0 and @probation?.cause == :outvoted }

fn Channel.is_confirmed(self, screening: Screening, accepted: [Ballot]) -> Bool {
  :fresh(ballot) = screening else return false
  accepted.any(other => other.confirms(ballot))
    or (@inbox.previous_at is some(previous) and confirm_together(accepted, ballot, previous))
}

// Ends a vote.
pub fn Channel.settle(edit self, now: Moment, verdict: Verdict) {
  claim @source == old @source and @group == old @group
  claim @probation == verdict.probation and not @inbox.is_new()
  claim self == (old self).after_vote(now, verdict)

  @probation = verdict.probation
  @inbox.settle(@source, now)
}

// What a report, and each change of service, makes of the source that it names.
pub spec fn Channel.after_report(self, reading: Reading) -> Channel {
  Channel { ..self, inbox: @inbox.after_report(reading) }
}

pub spec fn Channel.after_removal(self) -> Channel {
  Channel { ..self, is_in_service: false, probation: Probation { cause: :out_of_service } }
}

pub spec fn Channel.after_return(self) -> Channel {
  if @is_in_service { return self }
  Channel { ..self, is_in_service: true, inbox: @inbox.after_withdrawal() }
}

pub spec fn Channel.after_vote(self, now: Moment, verdict: Verdict) -> Channel {
  Channel { ..self, inbox: @inbox.after_vote(@source, now), probation: verdict.probation }
}

// A verdict is about the source's own latest reading, and the reason that it gives is a real one.
pub spec fn is_true_of(verdict: Verdict, channel: Channel, now: Moment) -> Bool {
  verdict.source == channel.source
    and verdict.group == channel.group
    and verdict.reading == channel.inbox.latest
    and (channel.is_in_service or verdict.status is :out_of_service)
    and match verdict.status {
      :accepted => channel.may_vote(now)
      :out_of_service => not channel.is_in_service
      :no_reading => channel.inbox.latest is none
      :stale(age) => channel.inbox.latest is some(reading)
        and age == max(now - reading.at, now - (channel.inbox.first_seen else now))
        and age > channel.source.max_age
      :future_dated(lead) => channel.inbox.latest is some(reading)
        and lead == reading.at - now
        and lead > channel.source.max_lead
      :outvoted(majority) => channel.is_fresh(now) and majority.size > 0
      :on_probation => channel.is_fresh(now) and channel.readings_owed() > 0
    }
}

// A verdict has a margin just when its reading is fresh and its source is in service.
pub spec fn has_the_right_margin(
  verdict: Verdict,
  channel: Channel,
  now: Moment,
  rate: Rate,
) -> Bool {
  (verdict.margin is not none) == channel.is_fresh(now)
    and if verdict.margin is some(margin) { channel.has_margin(margin, now, rate) }
}

pub spec fn Channel.has_margin(self, margin: Int, now: Moment, rate: Rate) -> Bool {
  @inbox.latest is some(reading)
    and rates.is_margin(margin, rate, @source.tolerance, reading.at, now)
}

// No earlier reason applies, and a source that's outvoted is told the whole majority and no others.
pub spec fn gives_the_first_reason(
  verdict: Verdict,
  channel: Channel,
  now: Moment,
  majority: [Ballot],
) -> Bool {
  is_contradicted = majority.size > 0
    and every member in majority { not verdict.agrees_with(member) }
  match verdict.status {
    :out_of_service => true
    :no_reading | :stale(_) | :future_dated(_) => channel.is_in_service
    :outvoted(names) =>
      channel.is_fresh(now) and is_contradicted and names == majority.map(member => member.source)
    :on_probation | :accepted => channel.is_fresh(now) and not is_contradicted
  }
}

// Exactly where a vote that accepts these ballots leaves a probation.
pub spec fn moves_probation(verdict: Verdict, before: Channel, accepted: [Ballot]) -> Bool {
  is_confirmed = (any other in accepted { verdict.has_as_witness(other) })
    or (before.inbox.previous_at is some(previous) and is_borne_out(verdict, accepted, previous))

  needs_confirming = before.probation is some(earlier)
    and earlier.cause == :outvoted
    and earlier.passed < before.source.probation_readings

  match verdict.status {
    :accepted => verdict.probation is none
    :out_of_service | :no_reading => verdict.probation == before.probation
    :outvoted(_) => verdict.probation == Probation { cause: :outvoted }
    :stale(_) | :future_dated(_) if needs_confirming => verdict.probation
      == Probation { cause: :outvoted }
    :stale(_) => verdict.probation == Probation { cause: :stale }
    :future_dated(_) => verdict.probation == Probation { cause: :future_dated }
    :on_probation if needs_confirming and not is_confirmed => verdict.probation
      == Probation { cause: :outvoted }
    :on_probation => verdict.probation is some(after)
      and before.probation is some(earlier)
      and after.cause == earlier.cause
      and after.passed == earlier.passed + Int(before.inbox.is_new())
  }
}

pub proof fn the_same_ballots_move_it_alike(
  verdict: Verdict,
  before: Channel,
  a: [Ballot],
  b: [Ballot],
) {
  require every ballot in a { b.has(ballot) }
  require every ballot in b { a.has(ballot) }
  claim moves_probation(verdict, before, a) == moves_probation(verdict, before, b)
}

// Two other groups are accepted, it agrees with all of their readings, and one of those is later
// than its previous one.
pub spec fn is_borne_out(verdict: Verdict, accepted: [Ballot], previous: Moment) -> Bool {
  (any a in accepted {
    any b in accepted {
      a.group != verdict.group and b.group != verdict.group and a.group != b.group
    }
  })
    and (every other in accepted { other.group == verdict.group or verdict.agrees_with(other) })
    and any other in accepted { other.group != verdict.group and other.at > previous }
}
