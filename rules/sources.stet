// A source's settings, and the readings that it reports.

import ./ballots { Ballot, Tolerance }

pub type TimeLimit = Duration where it >= 0s

pub data Source {
  name: Text,
  // How far a correct reading can be from the truth when it's taken, in either direction.
  tolerance: Tolerance,
  // A reading is stale once more than this has passed since its timestamp, or since the first vote
  // that saw it.
  max_age: TimeLimit,
  // How far the source's clock may run ahead of the time of a vote.
  max_lead: TimeLimit = 0s,

  // How many good readings in a row it takes to get back in after dropping out.
  probation_readings: Size = 3,
}

pub data Reading { value: Int, at: Moment }

// Whether a vote at `now` finds this time future-dated.
internal fn Source.is_ahead(self, at: Moment, now: Moment) -> Bool { at - now > @max_lead }

internal fn Source.ballot(self, group: Int, reading: Reading, margin: Tolerance) -> Ballot {
  claim result.group == group and result.value == reading.value and result.tolerance == @tolerance

  Ballot {
    source: @name,
    group,
    value: reading.value,
    at: reading.at,
    tolerance: @tolerance,
    margin,
  }
}

internal spec fn speaks_for(ballot: Ballot, source: Source, group: Int, reading: Reading?) -> Bool {
  ballot.source == source.name
    and ballot.tolerance == source.tolerance
    and ballot.group == group
    and ballot.value == reading?.value
    and ballot.at == reading?.at
}
