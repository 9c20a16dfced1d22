// Each pair is a group and a value, and each margin is 5. Returns the values that are outvoted.
fn outvoted(readings: [(Int, Int)]) -> List<Int> {
  ballots = readings.map(((group, value)) => Ballot {
    source: "",
    group,
    value,
    at: Moment.epoch(),
    tolerance: 5,
    margin: 5,
  })

  consensus = find_consensus(ballots)
  ballots.filter(ballot => ballot.is_outvoted_by(consensus)).map(ballot => ballot.value)
}

test "two independent sources outvote a third" {
  expect outvoted([(0, 100), (1, 102), (2, 112)]) == []
  expect outvoted([(0, 100), (1, 102), (2, 113)]) == [113]
  expect outvoted([(0, 100), (1, 102), (2, 89)]) == [89]
}

test "without a majority, nobody is outvoted" {
  expect outvoted([]) == []
  expect outvoted([(0, 100)]) == []
  expect outvoted([(0, 100), (1, 500)]) == []
  expect outvoted([(0, 100), (1, 500), (2, 900)]) == []
  expect outvoted([(0, 100), (1, 100), (2, 500), (3, 900)]) == []
}

test "a source in the middle keeps both of its neighbors in" {
  expect outvoted([(0, 90), (1, 100), (2, 110)]) == []
}

test "sources with a common cause count once" {
  expect outvoted([(0, 100), (0, 100), (1, 500)]) == []
  expect outvoted([(0, 100), (0, 100), (0, 500)]) == []
  expect outvoted([(0, 100), (0, 100), (0, 100), (1, 500), (2, 500)]) == [100, 100, 100]
}

test "a source is outvoted when its twin sides with an independent one" {
  expect outvoted([(0, 100), (0, 500), (1, 100)]) == [500]
}

test "only the largest majority counts, unless another ties with it" {
  expect outvoted([(0, 100), (1, 100), (1, 500), (2, 100), (2, 500)]) == [500, 500]
  expect outvoted([(0, 100), (1, 100), (1, 500), (2, 500), (2, 900)]) == [900]
}

test "a faulty source at the edge of a majority can't push out a good one" {
  expect outvoted([(0, 86), (1, 95), (1, 105)]) == []
}

test "each source has its own margin, of any size" {
  top = Int.max_value()
  exact = Ballot { source: "", group: 0, value: 0, at: Moment.epoch(), tolerance: 0, margin: 0 }
  expect exact.agrees_with(Ballot { ..exact, value: top, margin: top })
  expect not exact.agrees_with(Ballot { ..exact, value: Int.min_value(), margin: top })
  expect not all_agree([exact, exact, Ballot { ..exact, value: 1 }])
}
