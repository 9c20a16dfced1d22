import ../voter { Voter }
import ./helpers { round, second, triplex }

test "a decision that names no source lists only those that were left out" {
  var voter = Voter(triplex())
  full = round(edit voter, 0, 100, 101, 108)
  expect "{full}" == "101 by median, full (row 0: 3 healthy, 3 independent, bounds 96 to 106)"
  expect "{full.verdicts[2]}" == "c: read 108, accepted"
  expect "{round(edit voter, 1, 100, 104, 500)}" == """
    102 by average, degraded (row 1: 2 healthy, 2 independent, bounds 95 to 109)
      c: read 500, outvoted by a, b
    """

  expect "{round(edit voter, 2, 100, 104, 101).verdicts[2]}"
    == "c: read 101, on probation after being outvoted (1 of 3 readings independently confirmed)"
}

test "every other exclusion is explained, and so is the probation that follows" {
  var voter = Voter(triplex())
  expect "{voter.vote(second(0)).verdicts[0]}" == "a: has no reading"

  voter.report("a", 1, second(0))
  voter.report("b", 2, second(9))
  voter.take_out_of_service("c")
  expect "{voter.vote(second(5))}" == """
    no answer, unavailable (row 4: 0 healthy, 0 independent)
      a: read 1, stale at 5s old (the limit is 2s)
      b: read 2, dated 4s ahead (the limit is 0s)
      c: out of service
    """

  voter.return_to_service("c")
  expect "{round(edit voter, 6, 1, 2, 3)}" == """
    no answer, unavailable (row 4: 0 healthy, 0 independent)
      a: read 1, on probation after going stale (1 of 3 readings passed)
      b: read 2, on probation after a reading from the future (1 of 3 readings passed)
      c: read 3, on probation after being out of service (1 of 3 readings passed)
    """
}
