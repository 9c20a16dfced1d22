// How a vote moves a source's probation.

part of channels

// How many more good readings it takes before a vote may use this source.
pub fn Channel.readings_owed(self) -> Size {
  claim (result > 0) == (@probation is some(so_far) and so_far.passed < @source.probation_readings)

  probation = @probation else return 0
  max(@source.probation_readings - probation.passed, 0)
}

fn Channel.probation_after(
  self,
  screening: Screening,
  status: Status,
  accepted: [Ballot],
) -> Probation? {
  proved require status is not :on_probation or @readings_owed() > 0

  match status {
    :accepted => none
    :out_of_service | :no_reading => @probation
    :stale(_) => @restarted(:stale)
    :future_dated(_) => @restarted(:future_dated)
    :outvoted(_) => @restarted(:outvoted)
    :on_probation if @is_suspect() and not @is_confirmed(screening, accepted) =>
      @restarted(:outvoted)
    :on_probation =>
      @probation.map(so_far => Probation { ..so_far, passed: so_far.passed + Int(@inbox.is_new()) })
  }
}

// A suspect stays one, or it could clear its name just by going quiet.
fn Channel.restarted(self, cause: Setback) -> Probation {
  Probation { cause: if @is_suspect() { :outvoted } else { cause } }
}

// A source that was outvoted has to be confirmed, where any other only has to avoid being outvoted.
// Otherwise one that's known to be wrong would get back in as soon as the others went quiet.
pub fn Channel.is_suspect(self) -> Bool { @readings_owed() > 0 and @probation?.cause == :outvoted }

fn Channel.is_confirmed(self, screening: Screening, accepted: [Ballot]) -> Bool {
  :fresh(ballot) = screening else return false
  ballot.is_confirmed_by_one_source(accepted)
    or (@inbox.previous_at is some(previous)
      and ballot.is_confirmed_by_all_others(accepted, previous))
}

// Exactly where a vote that accepts these ballots leaves a probation.
pub spec fn moves_probation(verdict: Verdict, before: Channel, accepted: [Ballot]) -> Bool {
  is_confirmed = is_confirmed_by_one_source(verdict, accepted)
    or (before.inbox.previous_at is some(previous)
      and is_confirmed_by_all_others(verdict, accepted, previous))

  needs_confirming = before.probation is some(earlier)
    and earlier.cause == :outvoted
    and earlier.passed < before.source.probation_readings

  match verdict.status {
    :accepted => verdict.probation is none
    :out_of_service | :no_reading => verdict.probation == before.probation
    :outvoted(_) => verdict.probation == Probation { cause: :outvoted }
    :stale(_) | :future_dated(_) if needs_confirming => verdict.probation
      == Probation { cause: :outvoted }
    :stale(_) => verdict.probation == Probation { cause: :stale }
    :future_dated(_) => verdict.probation == Probation { cause: :future_dated }
    :on_probation if needs_confirming and not is_confirmed => verdict.probation
      == Probation { cause: :outvoted }
    :on_probation => verdict.probation is some(after)
      and before.probation is some(earlier)
      and after.cause == earlier.cause
      and after.passed == earlier.passed + Int(before.inbox.is_new())
  }
}

// An accepted reading from another group is within this one's margin plus its own tolerance.
spec fn is_confirmed_by_one_source(verdict: Verdict, accepted: [Ballot]) -> Bool {
  any other in accepted {
    other.group != verdict.group
      and verdict.reading is some(reading)
      and verdict.margin is some(margin)
      and (reading.value - other.value).abs() <= margin + other.tolerance
  }
}

// Two other groups are accepted, it agrees with all of their readings, and one of those is later
// than its previous one.
pub spec fn is_confirmed_by_all_others(
  verdict: Verdict,
  accepted: [Ballot],
  previous: Moment,
) -> Bool {
  (any a in accepted {
    any b in accepted {
      a.group != verdict.group and b.group != verdict.group and a.group != b.group
    }
  })
    and (every other in accepted { other.group == verdict.group or verdict.agrees_with(other) })
    and any other in accepted { other.group != verdict.group and other.at > previous }
}

pub proof fn the_same_ballots_move_it_alike(
  verdict: Verdict,
  before: Channel,
  a: [Ballot],
  b: [Ballot],
) {
  require every ballot in a { b.has(ballot) }
  require every ballot in b { a.has(ballot) }
  claim moves_probation(verdict, before, a) == moves_probation(verdict, before, b)
}
