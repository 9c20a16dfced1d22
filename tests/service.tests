// Taking a source out of service and returning it, and what becomes of the reading that it holds.

import ../voter { Decision, Probation, Voter }
import ./helpers {
  a_alone, gauges, has_passed, round, second, statuses, triplex, with_c_outvoted, with_lead,
  with_probation,
}

// Takes c out, has it report a test signal of 900, and returns it.
fn calibrate_c(edit voter: Voter, time: Int) {
  voter.take_out_of_service("c")
  voter.report("c", 900, second(time))
  voter.return_to_service("c")
}

fn c_has_no_reading(decision: Decision) -> Bool {
  c = decision.verdicts[2]
  c.status == :no_reading
    and c.reading is none
    and c.probation == Probation { cause: :out_of_service, passed: 0 }
}

test "a source stays out of service through any reports and votes" {
  var voter = Voter(triplex())
  voter.take_out_of_service("c")
  lead = each(-9, 0, 9)
  for time in 0..20 {
    voter.report("c", 100, second(time + lead))
    voter.take_out_of_service("a")
    voter.return_to_service("a")
    expect statuses(round(edit voter, time, 100, 100, none))[2] == :out_of_service
  }
}

test "a source that returns to service starts from nothing" {
  var voter = Voter(triplex())
  voter.take_out_of_service("c")
  for time in 0..5 { _ = round(edit voter, time, 100, 100, 100) }
  voter.report("c", 100, second(5))
  voter.return_to_service("c")
  c = voter.vote(second(5)).verdicts[2]
  expect c.status == :no_reading and c.probation == Probation { cause: :out_of_service, passed: 0 }
  expect has_passed(round(edit voter, 6, 100, 100, 100), "c", :out_of_service, 1)
}

test "taking a source out again forgets the readings that it had passed" {
  var voter = with_c_outvoted(triplex(), 0)
  for time in 1..=3 { _ = round(edit voter, time, 100, 100, 100) }
  voter.take_out_of_service("c")
  voter.return_to_service("c")
  expect has_passed(round(edit voter, 4, 100, 100, 100), "c", :out_of_service, 1)
}

test "with probation off, a test signal doesn't become the value" {
  var voter = Voter(with_probation(gauges(), 0))
  voter.report("a", 100, second(10))
  calibrate_c(edit voter, 10)
  before = voter.vote(second(11))
  expect before.value is none and before.grade == :unavailable and before.row == 3
  expect c_has_no_reading(before)

  after = round(edit voter, 11, none, none, 102)
  expect after.value == 101 and after.grade == :degraded and after.row == 1
}

test "a repaired source isn't outvoted for its test signal, so it needs no confirming" {
  var voter = Voter(gauges())
  calibrate_c(edit voter, 10)
  decision = round(edit voter, 10, 100, 100, none)
  expect decision.value == 100 and decision.grade == :degraded and decision.row == 1
  expect c_has_no_reading(decision)

  for name in ["a", "b"] { voter.take_out_of_service(name) }
  for n in 1..=3 {
    expect has_passed(round(edit voter, 10 + n, none, none, 100), "c", :out_of_service, n)
  }

  expect statuses(round(edit voter, 14, none, none, 100))[2] == :accepted
}

test "a bad reading from before a source's return doesn't count against it" {
  var voter = Voter(triplex())
  voter.take_out_of_service("c")
  voter.report("c", 500, second(0))
  voter.return_to_service("c")
  expect statuses(round(edit voter, 0, 100, 100, none))[2] == :no_reading
  expect has_passed(round(edit voter, 1, 100, 100, 100), "c", :out_of_service, 1)
}

test "with probation off, a reading from before a source's return isn't used" {
  var voter = Voter(with_probation(triplex(), 0))
  voter.take_out_of_service("c")
  expect round(edit voter, 0, 100, none, 900).value == 100
  voter.return_to_service("c")
  expect voter.vote(second(1)).value == 100
}

test "a report that's dated at or before the withdrawn reading is ignored" {
  var voter = Voter(with_probation(gauges(), 0))
  voter.report("a", 100, second(10))
  calibrate_c(edit voter, 10)
  voter.report("c", 900, second(10))
  voter.report("c", 800, second(9))
  decision = voter.vote(second(11))
  expect decision.value is none and c_has_no_reading(decision)
}

test "a reading from before the source was taken out is withdrawn too, and never goes stale" {
  var voter = Voter(gauges())
  expect statuses(round(edit voter, 10, 100, 100, 900))[2] == :outvoted(["a", "b"])
  voter.take_out_of_service("c")
  voter.return_to_service("c")
  expect c_has_no_reading(voter.vote(second(11)))
  expect c_has_no_reading(voter.vote(second(20)))
}

test "a withdrawn reading from the future blocks the real ones only until a vote" {
  var voter = Voter(gauges())
  calibrate_c(edit voter, 99)
  expect c_has_no_reading(voter.vote(second(10)))
  expect has_passed(round(edit voter, 11, none, none, 100), "c", :out_of_service, 1)
}

test "returning a source that was never out withdraws nothing" {
  var voter = Voter(gauges())
  for name in ["a", "b", "c"] { voter.report(name, 100, second(10)) }
  voter.return_to_service("c")
  decision = voter.vote(second(10))
  expect decision.value == 100 and decision.grade == :full and decision.row == 0
}

test "returning a source that's in service changes nothing" {
  var voter = with_c_outvoted(triplex(), 0)
  voter.report("c", 100, second(1))
  voter.return_to_service("c")
  expect has_passed(voter.vote(second(1)), "c", :outvoted, 1)
}

test "a withdrawn reading stays withdrawn through votes and a second spell out of service" {
  var voter = Voter(with_probation(gauges(), each(0, 3)))
  calibrate_c(edit voter, 10)
  expect c_has_no_reading(voter.vote(second(10)))
  calibrate_c(edit voter, each(9, 10))
  expect c_has_no_reading(round(edit voter, 10, none, none, 900))
}

test "a withdrawn reading stays withdrawn when a later one is dropped as future-dated" {
  var voter = Voter(with_probation(gauges(), 0))
  calibrate_c(edit voter, 10)
  voter.report("c", 100, second(99))
  expect statuses(voter.vote(second(10)))[2] == :future_dated(89s)
  expect statuses(round(edit voter, 10, 100, none, 900))[2] == :no_reading
  expect round(edit voter, 11, 100, none, 102).value == 101
}

test "a withdrawn reading is dropped only if it's more than max_lead ahead of a vote" {
  var voter = Voter(with_lead(triplex(), 1s))
  calibrate_c(edit voter, 11)
  expect c_has_no_reading(round(edit voter, 10, none, none, 100))
  expect c_has_no_reading(round(edit voter, 10, none, none, 100))
  expect c_has_no_reading(voter.vote(second(10) - 1us))
  expect has_passed(round(edit voter, 10, none, none, 100), "c", :out_of_service, 1)
}

test "once a vote has dropped a test signal as future-dated, a second copy of it is taken" {
  var voter = Voter(with_probation(gauges(), 0))
  voter.take_out_of_service("c")
  voter.report("c", 900, second(11))
  if each(false, true) { voter.return_to_service("c") }
  _ = voter.vote(second(10))
  voter.return_to_service("c")
  expect round(edit voter, 11, 100, none, 900).value == 900
}

test "a reading that a vote saw while its source was out still keeps a second copy out" {
  var voter = Voter(a_alone())
  voter.take_out_of_service("a")
  voter.report("a", 100, second(10))
  was_seen = each(true, false)
  if was_seen { _ = voter.vote(second(10)) }
  voter.report("a", 100, second(99))
  _ = voter.vote(second(10))
  voter.return_to_service("a")

  decision = round(edit voter, 10, 100, none, none)
  expect if was_seen {
    statuses(decision) == [:no_reading] and decision.verdicts[0].probation?.passed == 0
  } else {
    has_passed(decision, "a", :out_of_service, 1)
  }
}

test "a return doesn't shorten the wait after a source's fast clock is corrected" {
  var voter = Voter(with_lead(a_alone(), 60s))
  voter.report("a", 100, second(70))
  expect voter.vote(second(10)).value == 100

  voter.take_out_of_service("a")
  voter.return_to_service("a")
  for time in [11, 70] {
    expect statuses(round(edit voter, time, 500, none, none)) == [:no_reading]
  }

  expect has_passed(round(edit voter, 71, 500, none, none), "a", :out_of_service, 1)
}

test "a new Voter forgets who was out of service" {
  var voter = Voter(gauges())
  voter.take_out_of_service("c")
  expect round(edit voter, 10, 100, none, 9999).value is none

  var restarted = Voter(gauges())
  decision = round(edit restarted, 10, 100, none, 9999)
  expect decision.value == 9999 and decision.grade == :disputed and decision.row == 2
}
