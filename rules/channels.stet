// What's remembered about one source, and whether a vote may use its reading.

import ./ballots { Ballot, confirm_together }
import ./rates { Rate }
import ./sources { Reading, Source, speaks_for }
import ./verdicts { Probation, Setback, Status, Verdict }

pub type Channel {
  pub readonly source: Source,
  pub readonly group: Int,
  pub readonly is_in_service: Bool = true,
  pub readonly latest: Reading? = none,
  // The time of the first vote that saw `latest`.
  pub readonly first_seen: Moment? = none,
  // The time of the last reading before `latest` that a vote saw and didn't drop.
  pub readonly previous_at: Moment? = none,
  // The time of the latest reading that a vote saw and didn't drop, until one finds it ahead. It
  // keeps out old readings that are sent again once a later one has been dropped.
  pub readonly kept_at: Moment? = none,
  // The time of the reading that was last withdrawn. It's kept even once there's a later reading,
  // since a vote may drop that one, and the old one may then be sent again.
  pub readonly withdrawn_at: Moment? = none,
  pub readonly probation: Probation? = none,
}
  // The first vote didn't drop the reading, so it's never both stale and future-dated.
  claim if @first_seen is some(vote) {
    @latest is some(held) and held.at - vote <= @source.max_lead
  }

pub fn Channel.new(source: Source, group: Int) -> Channel { Channel { source, group } }

// No vote has seen the reading that's held. A reading counts toward probation only once.
pub fn Channel.is_new(self) -> Bool { @latest is not none and @first_seen is none }

// Keeps the reading with the latest timestamp. Of two with the same one, the second is taken as a
// correction, unless the first was withdrawn.
pub fn Channel.report(edit self, reading: Reading) {
  claim self == (old self).after_report(reading)
  claim @probation == old @probation
  claim @is_new() == ((old self).is_new() or (old self).is_news(reading))

  if @withdrawn_at is some(withdrawn) and reading.at <= withdrawn { return }
  if @latest is some(held) and reading.at < held.at { return }
  if not (@latest is some(held) and reading.at == held.at) {
    if @kept_at is some(kept) and reading.at <= kept { return }
    @let_go()
  }

  @latest = reading
}

// Gives up the reading that's held, which becomes the previous one if a vote has seen it.
fn Channel.let_go(edit self) {
  if @first_seen.take() is not none { @previous_at = @latest?.at }
  @latest = none
}

// This replaces any earlier probation, so a repaired source needs no witness to get back in.
pub fn Channel.take_out_of_service(edit self) {
  claim self == (old self).after_removal()
  claim not @is_in_service and @probation?.passed == 0 and @is_new() == (old self).is_new()

  @is_in_service = false
  @probation = Probation { cause: :out_of_service }
}

// Withdraws the reading that the source holds, which may be a test signal or predate a repair.
pub fn Channel.return_to_service(edit self) {
  claim self == (old self).after_return()
  claim @is_in_service and @probation == old @probation
  claim @is_new() == ((old self).is_new() and old @is_in_service)

  if @is_in_service { return }
  if @latest is some(held) { @withdrawn_at = held.at }
  @let_go()
  @is_in_service = true
}

type Screening = fresh(Ballot) | unusable(Status)

// Makes the checks that don't depend on any other source.
fn Channel.screen(self, now: Moment, rate: Rate) -> Screening {
  if not @is_in_service { return :unusable(:out_of_service) }
  reading = @latest else return :unusable(:no_reading)

  // A reading that's dated ahead was still taken before a vote saw it.
  age = now - min(reading.at, @first_seen else now)
  if age > @source.max_age { return :unusable(:stale(age)) }
  if @source.is_ahead(reading.at, now) { return :unusable(:future_dated(reading.at - now)) }
  :fresh(@source.ballot(@group, reading, rate.margin(@source.tolerance, reading.at, now)))
}

// Returns the source's ballot, if it may take part in finding a majority.
pub fn Channel.candidate(self, now: Moment, rate: Rate) -> Ballot? {
  claim (result is not none) == @may_vote(now)
  claim if result is some(ballot) {
    speaks_for(ballot, @source, @group, @latest) and @has_margin(ballot.margin, now, rate)
  }

  if @readings_owed() == 0 and @screen(now, rate) is :fresh(ballot) { ballot } else { none }
}

pub spec fn Channel.may_vote(self, now: Moment) -> Bool { @is_fresh(now) and @readings_owed() == 0 }

pub spec fn Channel.is_fresh(self, now: Moment) -> Bool {
  @is_in_service
    and @latest is some(reading)
    and -@source.max_lead.micros() <= now.micros() - reading.at.micros() <= @source.max_age.micros()
    and if @first_seen is some(vote) { now.micros() - vote.micros() <= @source.max_age.micros() }
}

// `accepted` is the candidates that the consensus doesn't outvote.
pub fn Channel.judge(
  self,
  now: Moment,
  rate: Rate,
  consensus: [Ballot],
  accepted: [Ballot],
) -> Verdict {
  claim (result.status is :accepted)
    == (@candidate(now, rate) is some(ballot) and not ballot.is_outvoted_by(consensus))

  claim is_true_of(result, self, now)
  claim has_the_right_margin(result, self, now, rate)
  claim gives_the_first_reason(result, self, now, consensus)
  claim keeps_probation(result, self)
  claim moves_probation(result, self, accepted)

  screening = @screen(now, rate)
  margin = if screening is :fresh(ballot) { some(ballot.margin) } else { none }
  status = @status(screening, consensus)
  probation = @probation_after(screening, status, accepted)
  Verdict { source: @source, group: @group, reading: @latest, margin, status, probation }
}

fn Channel.status(self, screening: Screening, consensus: [Ballot]) -> Status {
  match screening {
    :unusable(status) => status
    :fresh(ballot) if ballot.is_outvoted_by(consensus) =>
      :outvoted(consensus.map(member => member.source))
    :fresh(_) if @readings_owed() > 0 => :on_probation
    :fresh(_) => :accepted
  }
}

// How many more good readings it takes before a vote may use this source.
pub fn Channel.readings_owed(self) -> Size {
  claim (result > 0) == (@probation is some(so_far) and so_far.passed < @source.probation_readings)

  probation = @probation else return 0
  max(@source.probation_readings - probation.passed, 0)
}

fn Channel.probation_after(
  self,
  screening: Screening,
  status: Status,
  accepted: [Ballot],
) -> Probation? {
  proved require status is not :on_probation or @readings_owed() > 0

  match status {
    :accepted => none
    :out_of_service | :no_reading => @probation
    :stale(_) => @restarted(:stale)
    :future_dated(_) => @restarted(:future_dated)
    :outvoted(_) => @restarted(:outvoted)
    :on_probation if @is_suspect() and not @is_confirmed(screening, accepted) =>
      @restarted(:outvoted)
    :on_probation =>
      @probation.map(so_far => Probation { ..so_far, passed: so_far.passed + Int(@is_new()) })
  }
}

// A suspect stays one, or it could clear its name just by going quiet.
fn Channel.restarted(self, cause: Setback) -> Probation {
  Probation { cause: if @is_suspect() { :outvoted } else { cause } }
}

// A source that was outvoted has to be confirmed, where any other only has to avoid being outvoted.
// Otherwise one that's known to be wrong would get back in as soon as the others went quiet.
pub fn Channel.is_suspect(self) -> Bool { @readings_owed() > 0 and @probation?.cause == :outvoted }

fn Channel.is_confirmed(self, screening: Screening, accepted: [Ballot]) -> Bool {
  :fresh(ballot) = screening else return false
  accepted.any(other => other.confirms(ballot))
    or (@previous_at is some(previous) and confirm_together(accepted, ballot, previous))
}

// Ends a vote. A reading from the future is dropped, or it would block every real one until its
// time came, and then be taken as fresh. One that was kept or withdrawn would block them too.
pub fn Channel.settle(edit self, now: Moment, verdict: Verdict) {
  claim @source == old @source and @group == old @group
  claim @probation == verdict.probation and not @is_new()
  claim self == (old self).after_vote(now, verdict)

  @probation = verdict.probation
  if @latest is some(reading) and @source.is_ahead(reading.at, now) { @let_go() }
  if @latest is some(reading) {
    @first_seen = @first_seen else now
    @kept_at = reading.at
  }

  if @kept_at is some(at) and @source.is_ahead(at, now) { @kept_at = none }
  if @withdrawn_at is some(at) and @source.is_ahead(at, now) { @withdrawn_at = none }
}

// A reading is later than the ones that are held, were kept and were withdrawn.
pub spec fn Channel.is_news(self, reading: Reading) -> Bool {
  not (@latest is some(held) and reading.at <= held.at)
    and not (@kept_at is some(kept) and reading.at <= kept)
    and not (@withdrawn_at is some(withdrawn) and reading.at <= withdrawn)
}

// What a report, and each change of service, makes of the source that it names.
pub spec fn Channel.after_report(self, reading: Reading) -> Channel {
  if @withdrawn_at is some(withdrawn) and reading.at <= withdrawn { return self }
  match @latest {
    some(held) if reading.at < held.at => self
    some(held) if reading.at == held.at => Channel { ..self, latest: reading }
    _ if @kept_at is some(kept) and reading.at <= kept => self
    else => Channel { ..self, latest: reading, first_seen: none, previous_at: @last_seen_at() }
  }
}

// The time of the last reading that a vote saw and didn't drop.
pub spec fn Channel.last_seen_at(self) -> Moment? {
  if @latest is some(held) and @first_seen is not none { held.at } else { @previous_at }
}

pub spec fn Channel.after_removal(self) -> Channel {
  Channel { ..self, is_in_service: false, probation: Probation { cause: :out_of_service } }
}

pub spec fn Channel.after_return(self) -> Channel {
  if @is_in_service { return self }
  Channel {
    ..self,
    is_in_service: true,
    latest: none,
    first_seen: none,
    previous_at: @last_seen_at(),
    withdrawn_at: @latest?.at else @withdrawn_at,
  }
}

pub spec fn Channel.after_vote(self, now: Moment, verdict: Verdict) -> Channel {
  limit = now.micros() + @source.max_lead.micros()
  is_dropped = @latest is some(reading) and reading.at.micros() > limit
  Channel {
    ..self,
    latest: if is_dropped { none } else { @latest },
    first_seen: if is_dropped or @latest is none { none } else { some(@first_seen else now) },
    previous_at: if is_dropped { @last_seen_at() } else { @previous_at },
    kept_at: unless_after(limit, @latest?.at) else unless_after(limit, @kept_at),
    withdrawn_at: unless_after(limit, @withdrawn_at),
    probation: verdict.probation,
  }
}

spec fn unless_after(micros: Int, time: Moment?) -> Moment? {
  if time is some(at) and at.micros() > micros { none } else { time }
}

// A verdict is about the source's own latest reading, and the reason that it gives is a real one.
pub spec fn is_true_of(verdict: Verdict, channel: Channel, now: Moment) -> Bool {
  verdict.source == channel.source
    and verdict.group == channel.group
    and verdict.reading == channel.latest
    and (channel.is_in_service or verdict.status is :out_of_service)
    and match verdict.status {
      :accepted => channel.may_vote(now)
      :out_of_service => not channel.is_in_service
      :no_reading => channel.latest is none
      :stale(age) => channel.latest is some(reading)
        and age == max(now - reading.at, now - (channel.first_seen else now))
        and age > channel.source.max_age
      :future_dated(lead) => channel.latest is some(reading)
        and lead == reading.at - now
        and lead > channel.source.max_lead
      :outvoted(majority) => channel.is_fresh(now) and majority.size > 0
      :on_probation => channel.is_fresh(now) and channel.readings_owed() > 0
    }
}

// A verdict has a margin just when its reading is fresh and its source is in service.
pub spec fn has_the_right_margin(
  verdict: Verdict,
  channel: Channel,
  now: Moment,
  rate: Rate,
) -> Bool {
  (verdict.margin is not none) == channel.is_fresh(now)
    and if verdict.margin is some(margin) { channel.has_margin(margin, now, rate) }
}

pub spec fn Channel.has_margin(self, margin: Int, now: Moment, rate: Rate) -> Bool {
  @latest is some(reading) and rates.is_margin(margin, rate, @source.tolerance, reading.at, now)
}

// No earlier reason applies, and a source that's outvoted is told the whole majority and no others.
pub spec fn gives_the_first_reason(
  verdict: Verdict,
  channel: Channel,
  now: Moment,
  majority: [Ballot],
) -> Bool {
  is_contradicted = majority.size > 0
    and every member in majority { not verdict.agrees_with(member) }
  match verdict.status {
    :out_of_service => true
    :no_reading | :stale(_) | :future_dated(_) => channel.is_in_service
    :outvoted(names) =>
      channel.is_fresh(now) and is_contradicted and names == majority.map(member => member.source)
    :on_probation | :accepted => channel.is_fresh(now) and not is_contradicted
  }
}

// A setback starts the count again, and the only way to add to it is one new reading at a time.
pub spec fn keeps_probation(verdict: Verdict, before: Channel) -> Bool {
  match verdict.status {
    :accepted => before.readings_owed() == 0
    :out_of_service | :no_reading => verdict.probation == before.probation
    :stale(_) | :future_dated(_) | :outvoted(_) => verdict.probation?.passed == 0
    :on_probation => verdict.probation is some(after)
      and before.probation is some(earlier)
      and after.passed <= earlier.passed + Int(before.is_new())
  }
}

// Exactly where a vote that accepts these ballots leaves a probation.
pub spec fn moves_probation(verdict: Verdict, before: Channel, accepted: [Ballot]) -> Bool {
  is_confirmed = (any other in accepted { verdict.has_as_witness(other) })
    or (before.previous_at is some(previous) and is_borne_out(verdict, accepted, previous))

  needs_confirming = before.probation is some(earlier)
    and earlier.cause == :outvoted
    and earlier.passed < before.source.probation_readings

  match verdict.status {
    :accepted => verdict.probation is none
    :out_of_service | :no_reading => verdict.probation == before.probation
    :outvoted(_) => verdict.probation == Probation { cause: :outvoted }
    :stale(_) | :future_dated(_) if needs_confirming => verdict.probation
      == Probation { cause: :outvoted }
    :stale(_) => verdict.probation == Probation { cause: :stale }
    :future_dated(_) => verdict.probation == Probation { cause: :future_dated }
    :on_probation if needs_confirming and not is_confirmed => verdict.probation
      == Probation { cause: :outvoted }
    :on_probation => verdict.probation is some(after)
      and before.probation is some(earlier)
      and after.cause == earlier.cause
      and after.passed == earlier.passed + Int(before.is_new())
  }
}

pub proof fn the_same_ballots_move_it_alike(
  verdict: Verdict,
  before: Channel,
  a: [Ballot],
  b: [Ballot],
) {
  require every ballot in a { b.has(ballot) }
  require every ballot in b { a.has(ballot) }
  claim moves_probation(verdict, before, a) == moves_probation(verdict, before, b)
}

// Two other groups are accepted, it agrees with all of their readings, and one of those is later
// than its previous one.
pub spec fn is_borne_out(verdict: Verdict, accepted: [Ballot], previous: Moment) -> Bool {
  (any a in accepted {
    any b in accepted {
      a.group != verdict.group and b.group != verdict.group and a.group != b.group
    }
  })
    and (every other in accepted { other.group == verdict.group or verdict.agrees_with(other) })
    and any other in accepted { other.group != verdict.group and other.at > previous }
}
