// What's remembered about one source, and what each call does to that.

import ./ballots { Ballot }
import ./inboxes { Inbox }
import ./rates { Rate }
import ./sources { Reading, Source, speaks_for }
import ./verdicts { Probation, Setback, Status, Verdict }

part screening, probation

pub type Channel {
  pub readonly source: Source,
  pub readonly group: Int,
  pub readonly is_in_service: Bool = true,
  pub readonly inbox: Inbox = Inbox(),
  pub readonly probation: Probation? = none,
}
  // The first vote didn't drop the reading, so it's never both stale and future-dated.
  claim if @inbox.first_seen is some(vote) {
    @inbox.latest is some(held) and held.at - vote <= @source.max_lead
  }

pub fn Channel.new(source: Source, group: Int) -> Channel { Channel { source, group } }

// inboxes.stet says which reports are ignored. Being out of service makes no difference to that.
pub fn Channel.report(edit self, reading: Reading) {
  claim self == (old self).after_report(reading)
  claim @probation == old @probation

  @inbox.report(reading)
}

// This replaces any earlier probation, so a repaired source needs no witness to get back in.
pub fn Channel.take_out_of_service(edit self) {
  claim self == (old self).after_removal()
  claim not @is_in_service
    and @probation?.passed == 0
    and @inbox.is_new() == (old self).inbox.is_new()

  @is_in_service = false
  @probation = Probation { cause: :out_of_service }
}

// Withdraws the reading that the source holds, which may be a test signal or predate a repair.
pub fn Channel.return_to_service(edit self) {
  claim self == (old self).after_return()
  claim @is_in_service and @probation == old @probation
  claim @inbox.is_new() == ((old self).inbox.is_new() and old @is_in_service)

  if @is_in_service { return }
  @inbox.withdraw()
  @is_in_service = true
}

// Ends a vote.
pub fn Channel.settle(edit self, now: Moment, verdict: Verdict) {
  claim @source == old @source and @group == old @group
  claim @probation == verdict.probation and not @inbox.is_new()
  claim self == (old self).after_vote(now, verdict)

  @probation = verdict.probation
  @inbox.settle(@source, now)
}

// What a report, and each change of service, makes of the source that it names.
pub spec fn Channel.after_report(self, reading: Reading) -> Channel {
  Channel { ..self, inbox: @inbox.after_report(reading) }
}

pub spec fn Channel.after_removal(self) -> Channel {
  Channel { ..self, is_in_service: false, probation: Probation { cause: :out_of_service } }
}

pub spec fn Channel.after_return(self) -> Channel {
  if @is_in_service { return self }
  Channel { ..self, is_in_service: true, inbox: @inbox.after_withdrawal() }
}

pub spec fn Channel.after_vote(self, now: Moment, verdict: Verdict) -> Channel {
  Channel { ..self, inbox: @inbox.after_vote(@source, now), probation: verdict.probation }
}
