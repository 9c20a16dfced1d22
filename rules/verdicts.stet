// What a vote says about each source.

import ./ballots { Ballot, Tolerance }
import ./sources { Reading, Source, speaks_for }

part explanations

// Every case but the first is a reason for leaving a source out.
pub type Status =
  | accepted
  | out_of_service
  | no_reading
  | stale(Duration)         // The reading is this old.
  | future_dated(Duration)  // It's dated this long after the vote.
  | outvoted(List<Text>)    // These sources are the majority that contradicts it.
  | on_probation

// Why a source dropped out, and how many good readings in a row it has given since.
pub data Probation { cause: Setback, passed: Size = 0 }
pub type Setback = outvoted | stale | future_dated | out_of_service

// What one vote made of one source. Sources that share a cause of failure have the same `group`.
pub data Verdict {
  source: Source,
  group: Int,
  reading: Reading?,
  // How far a correct reading can be from the truth at the time of the vote. It's given if the
  // reading is fresh and the source is in service.
  margin: Tolerance?,
  status: Status,
  // Where the source stands once this vote has been counted.
  probation: Probation?,
}

pub fn accepted_ballot(verdict: Verdict) -> Ballot? {
  claim (result is not none)
    == (verdict.status is :accepted and verdict.reading is not none and verdict.margin is not none)

  claim if result is some(ballot) {
    speaks_for(ballot, verdict.source, verdict.group, verdict.reading)
      and ballot.margin == verdict.margin
  }

  if verdict.status is not :accepted { return none }
  verdict.source.ballot(verdict.group, try verdict.reading, try verdict.margin)
}

pub fn accepted_ballots(verdicts: [Verdict]) -> List<Ballot> {
  claim result.size == verdicts.count(verdict => accepted_ballot(verdict) is not none)
  claim every verdict in verdicts {
    if accepted_ballot(verdict) is some(ballot) { result.has(ballot) }
  }

  claim every ballot in result {
    any verdict in verdicts {
      verdict.status is :accepted and verdict.reading?.value == ballot.value
    }
  }

  verdicts.filter_map(accepted_ballot)
}

internal spec fn Verdict.agrees_with(self, other: Ballot) -> Bool {
  @reading is some(reading)
    and @margin is some(margin)
    and (reading.value - other.value).abs() <= margin + other.margin
}
