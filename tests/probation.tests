// How a probation starts, is counted and ends. confirming.tests has what an outvoted source needs
// too.

import ../voter { Config, Probation, Setback, Voter }
import ./helpers {
  gauges, has_passed, round, second, statuses, triplex, with_c_outvoted, with_probation,
}

test "an outvoted source is used again after three good readings" {
  var voter = with_c_outvoted(triplex(), 0)
  for time in 1..=3 {
    decision = round(edit voter, time, 100, 104, 104)
    expect has_passed(decision, "c", :outvoted, time) and decision.value == 102
  }

  back = round(edit voter, 4, 100, 104, 104)
  expect back.value == 104 and back.grade == :full and back.verdicts[2].probation is none
}

test "a probation of any length ends after exactly that many readings" {
  length = each(1, 2, 4, 5, 300)
  var voter = Voter(with_probation(triplex(), length))
  cause = each(Setback.all)
  match cause {
    :outvoted => voter.report("c", 500, second(0))
    :stale => voter.report("c", 100, second(-3))
    :future_dated => voter.report("c", 100, second(1))
    :out_of_service => voter.take_out_of_service("c")
  }

  _ = round(edit voter, 0, 100, 100, none)
  voter.return_to_service("c")
  for time in 1..=length {
    expect has_passed(round(edit voter, time, 100, 100, 100), "c", cause, time)
  }

  expect round(edit voter, length + 1, 100, 100, 100).grade == :full
}

test "a bad reading starts the count again" {
  var voter = with_c_outvoted(triplex(), 0)
  for time in 1..=2 { _ = round(edit voter, time, 100, 100, 100) }
  expect statuses(round(edit voter, 3, 100, 100, 500))[2] == :outvoted(["a", "b"])
  expect has_passed(round(edit voter, 4, 100, 100, 100), "c", :outvoted, 1)
}

test "a reading counts once, however often it's reported or voted on" {
  var voter = with_c_outvoted(triplex(), 0)
  for _ in 0..5 {
    expect has_passed(round(edit voter, 1, 100, 100, 100), "c", :outvoted, 1)
  }

  expect has_passed(voter.vote(second(2)), "c", :outvoted, 1)
}

test "every source recovers from a total outage" {
  var voter = Voter(triplex())
  _ = round(edit voter, 0, 100, 100, 100)
  _ = voter.vote(second(10))
  for n in 1..=3 {
    expect has_passed(round(edit voter, 10 + n, 100, 100, 100), "c", :stale, n)
  }

  expect round(edit voter, 14, 100, 100, 100).grade == :full
}

test "the last source standing can't lock out two that agree" {
  var voter = Voter(triplex())
  _ = round(edit voter, 0, 100, 100, 100)
  _ = round(edit voter, 3, 500, none, none)
  for time in 4..=6 {
    expect round(edit voter, time, 500, 100, 100).grade == :unconfirmed
  }

  expect statuses(round(edit voter, 7, 500, 100, 100))[0] == :outvoted(["b", "c"])
}

test "probation can be turned off" {
  var voter = with_c_outvoted(with_probation(triplex(), 0), 0)
  expect round(edit voter, 1, 100, 100, 100).grade == :full
}

test "with probation off, each vote judges an outvoted reading afresh" {
  var voter = with_c_outvoted(with_probation(triplex(), 0), 0)
  voter.take_out_of_service("a")
  decision = voter.vote(second(1))
  expect decision.value == 500 and decision.grade == :disputed
}

test "sources on probation can't outvote two that are accepted, however many they are" {
  var voter = Voter(Config { ..triplex(), sources: gauges(5).sources })
  for name in ["c", "d", "e"] {
    voter.take_out_of_service(name)
    voter.return_to_service(name)
  }

  for time in 0..10 {
    for name in ["d", "e"] { voter.report(name, 500, second(time)) }
    decision = round(edit voter, time, 100, 100, 500)
    expect decision.value == 100 and decision.grade == :degraded
    expect statuses(decision)[2..].all(status => status == :outvoted(["a", "b"]))
  }
}

test "good sources that two stuck ones kept out get back in once they're taken out and returned" {
  var voter = Voter(Config { ..triplex(), sources: gauges(5).sources })
  good: List<Text> = ["c", "d", "e"]
  for name in good { voter.report(name, 500, second(-3)) }
  _ = round(edit voter, 0, 100, 100, none)
  for name in good { voter.report(name, 500, second(1)) }
  expect round(edit voter, 1, 100, 100, none).value == 100

  // Taking out the stuck ones isn't enough, since that leaves nobody to confirm the others.
  for name in ["a", "b"] { voter.take_out_of_service(name) }
  for time in 2..10 {
    for name in good { voter.report(name, 500, second(time)) }
    expect voter.vote(second(time)).value is none
  }

  for name in good {
    voter.take_out_of_service(name)
    voter.return_to_service(name)
  }

  for time in 10..=13 {
    for name in good { voter.report(name, 500, second(time)) }
    expect voter.vote(second(time)).value == if time < 13 { none } else { some(500) }
  }
}

test "a reading that has passed can still fail a later vote" {
  var voter = with_c_outvoted(triplex(), 0)
  expect has_passed(round(edit voter, 1, 100, 100, 100), "c", :outvoted, 1)
  expect round(edit voter, 2, 200, 200, none).verdicts[2].probation
    == Probation { cause: :outvoted }
}
