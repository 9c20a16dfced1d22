// What's remembered about one source, and whether a vote may use its reading.

import ./ballots { Ballot, Tolerance }

pub type TimeLimit = Duration where it >= 0s

pub data Source {
  name: Text,
  // How far a correct reading can be from the truth, in either direction.
  tolerance: Tolerance,
  // A reading that's older than this is stale.
  max_age: TimeLimit,
  // How far the source's clock may run ahead of the time of a vote.
  max_lead: TimeLimit = 0s,
}

pub data Reading { value: Int, at: Moment }

// Every case but the first is a reason for leaving a source out.
pub type Status =
  | accepted
  | out_of_service
  | no_reading
  | stale(Duration)         // The reading is this old.
  | future_dated(Duration)  // It's dated this long after the vote.
  | outvoted(List<Text>)    // These sources are the majority that contradicts it.

// What one vote made of one source. Sources that share a cause of failure have the same `group`.
pub data Verdict { source: Source, group: Int, reading: Reading?, status: Status }

internal fn Verdict.accepted_ballot(self) -> Ballot? {
  if @status is :accepted { @source.ballot(@group, try @reading) } else { none }
}

fn Source.ballot(self, group: Int, reading: Reading) -> Ballot {
  Ballot { source: @name, group, value: reading.value, tolerance: @tolerance }
}

pub type Channel {
  pub readonly source: Source,
  pub readonly group: Int,
  pub readonly is_in_service: Bool = true,
  pub readonly latest: Reading? = none,
}

pub fn Channel.new(source: Source, group: Int) -> Channel { Channel { source, group } }

// Keeps the reading with the latest timestamp. Of two with the same one, the second is taken as a
// correction.
pub fn Channel.report(edit self, reading: Reading) {
  if @latest is some(held) and reading.at < held.at { return }
  @latest = reading
}

pub fn Channel.take_out_of_service(edit self) { @is_in_service = false }
pub fn Channel.return_to_service(edit self) { @is_in_service = true }

type Screening = fresh(Ballot) | unusable(Status)

// Makes the checks that don't depend on any other source.
fn Channel.screen(self, now: Moment) -> Screening {
  if not @is_in_service { return :unusable(:out_of_service) }
  reading = @latest else return :unusable(:no_reading)
  if now - reading.at > @source.max_age { return :unusable(:stale(now - reading.at)) }
  if @is_future_dated(now) { return :unusable(:future_dated(reading.at - now)) }
  :fresh(@source.ballot(@group, reading))
}

fn Channel.is_future_dated(self, now: Moment) -> Bool {
  @latest is some(reading) and reading.at - now > @source.max_lead
}

// Returns the source's ballot, if it may take part in finding a majority.
pub fn Channel.candidate(self, now: Moment) -> Ballot? {
  claim (result is not none) == @may_vote(now)

  if @screen(now) is :fresh(ballot) { ballot } else { none }
}

pub spec fn Channel.may_vote(self, now: Moment) -> Bool {
  @is_in_service
    and @latest is some(reading)
    and -@source.max_lead.micros() <= now.micros() - reading.at.micros() <= @source.max_age.micros()
}

pub fn Channel.judge(self, now: Moment, consensus: [Ballot]) -> Verdict {
  claim result.source == @source and result.group == @group and result.reading == @latest
  claim (result.status is :accepted)
    == (@candidate(now) is some(ballot) and not ballot.is_outvoted_by(consensus))

  Verdict { source: @source, group: @group, reading: @latest, status: @status(now, consensus) }
}

fn Channel.status(self, now: Moment, consensus: [Ballot]) -> Status {
  match @screen(now) {
    :unusable(status) => status
    :fresh(ballot) if ballot.is_outvoted_by(consensus) =>
      :outvoted(consensus.map(member => member.source))
    :fresh(_) => :accepted
  }
}

// Ends a vote. A reading from the future is dropped, or it would block every real one until its
// time came, and then be taken as fresh.
pub fn Channel.settle(edit self, now: Moment) {
  if @is_future_dated(now) { @latest = none }
}
