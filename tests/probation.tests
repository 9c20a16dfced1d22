import ../voter { Config, Probation, Setback, Voter }
import ./helpers {
  gauges, has_passed, round, second, statuses, triplex, with_c_outvoted, with_probation,
}

test "an outvoted source is used again after three good readings" {
  var voter = with_c_outvoted(triplex(), 0)
  for time in 1..=3 {
    decision = round(edit voter, time, 100, 104, 104)
    expect has_passed(decision, "c", :outvoted, time) and decision.value == 102
  }

  back = round(edit voter, 4, 100, 104, 104)
  expect back.value == 104 and back.grade == :full and back.verdicts[2].probation is none
}

test "a probation of any length ends after exactly that many readings" {
  length = each(1, 2, 4, 5, 300)
  var voter = Voter(with_probation(triplex(), length))
  cause = each(Setback.all)
  match cause {
    :outvoted => voter.report("c", 500, second(0))
    :stale => voter.report("c", 100, second(-3))
    :future_dated => voter.report("c", 100, second(1))
    :out_of_service => voter.take_out_of_service("c")
  }

  _ = round(edit voter, 0, 100, 100, none)
  voter.return_to_service("c")
  for time in 1..=length {
    expect has_passed(round(edit voter, time, 100, 100, 100), "c", cause, time)
  }

  expect round(edit voter, length + 1, 100, 100, 100).grade == :full
}

test "a bad reading starts the count again" {
  var voter = with_c_outvoted(triplex(), 0)
  for time in 1..=2 { _ = round(edit voter, time, 100, 100, 100) }
  expect statuses(round(edit voter, 3, 100, 100, 500))[2] == :outvoted(["a", "b"])
  expect has_passed(round(edit voter, 4, 100, 100, 100), "c", :outvoted, 1)
}

test "a reading counts once, however often it's reported or voted on" {
  var voter = with_c_outvoted(triplex(), 0)
  for _ in 0..5 {
    expect has_passed(round(edit voter, 1, 100, 100, 100), "c", :outvoted, 1)
  }

  expect has_passed(voter.vote(second(2)), "c", :outvoted, 1)
}

test "an outvoted source can't get back in by outlasting the others" {
  var voter = with_c_outvoted(triplex(), 0)
  for time in 3..10 {
    expect has_passed(round(edit voter, time, 100, none, 500), "c", :outvoted, 0)
  }

  // Nor by going stale itself.
  _ = voter.vote(second(20))
  for time in 21..30 {
    expect round(edit voter, time, none, none, 500).value is none
  }

  // Someone has to vouch for it by taking it out of service, and then returning it.
  voter.take_out_of_service("c")
  voter.return_to_service("c")
  for time in 30..33 {
    expect round(edit voter, time, none, none, 500).value is none
  }

  expect round(edit voter, 33, none, none, 500).value == 500
}

test "an outvoted source can be confirmed by one independent source, but not by its twin" {
  var voter = with_c_outvoted(Config { ..triplex(), common_causes: [["a", "c"]] }, 0)
  expect has_passed(round(edit voter, 1, 100, 100, 100), "c", :outvoted, 1)
  voter.take_out_of_service(each("a", "b"))
  decision = round(edit voter, 2, 100, 100, 100)
  expect has_passed(
    decision,
    "c",
    :outvoted,
    if statuses(decision)[1] == :accepted { 2 } else { 0 },
  )
}

test "every source recovers from a total outage" {
  var voter = Voter(triplex())
  _ = round(edit voter, 0, 100, 100, 100)
  _ = voter.vote(second(10))
  for n in 1..=3 {
    expect has_passed(round(edit voter, 10 + n, 100, 100, 100), "c", :stale, n)
  }

  expect round(edit voter, 14, 100, 100, 100).grade == :full
}

test "the last source standing can't lock out two that agree" {
  var voter = Voter(triplex())
  _ = round(edit voter, 0, 100, 100, 100)
  _ = round(edit voter, 3, 500, none, none)
  for time in 4..=6 {
    expect round(edit voter, time, 500, 100, 100).grade == :unconfirmed
  }

  expect statuses(round(edit voter, 7, 500, 100, 100))[0] == :outvoted(["b", "c"])
}

test "a source that returns to service starts from nothing" {
  var voter = Voter(triplex())
  voter.take_out_of_service("c")
  for time in 0..5 { _ = round(edit voter, time, 100, 100, 100) }
  voter.report("c", 100, second(5))
  voter.return_to_service("c")
  c = voter.vote(second(5)).verdicts[2]
  expect c.status == :no_reading and c.probation == Probation { cause: :out_of_service, passed: 0 }
  expect has_passed(round(edit voter, 6, 100, 100, 100), "c", :out_of_service, 1)
}

test "a source stays out of service through any reports and votes" {
  var voter = Voter(triplex())
  voter.take_out_of_service("c")
  lead = each(-9, 0, 9)
  for time in 0..20 {
    voter.report("c", 100, second(time + lead))
    voter.take_out_of_service("a")
    voter.return_to_service("a")
    expect statuses(round(edit voter, time, 100, 100, none))[2] == :out_of_service
  }
}

test "taking a source out again forgets the readings that it had passed" {
  var voter = with_c_outvoted(triplex(), 0)
  for time in 1..=3 { _ = round(edit voter, time, 100, 100, 100) }
  voter.take_out_of_service("c")
  voter.return_to_service("c")
  expect has_passed(round(edit voter, 4, 100, 100, 100), "c", :out_of_service, 1)
}

test "returning a source that's in service changes nothing" {
  var voter = with_c_outvoted(triplex(), 0)
  voter.report("c", 100, second(1))
  voter.return_to_service("c")
  expect has_passed(voter.vote(second(1)), "c", :outvoted, 1)
}

test "a source with a wild timestamp serves a probation too" {
  var voter = Voter(triplex())
  voter.report("c", 100, second(1_000_000))
  expect statuses(round(edit voter, 0, 100, 100, 100))[2] == :future_dated(1_000_000s)
  expect has_passed(round(edit voter, 1, 100, 100, 100), "c", :future_dated, 1)
}

test "probation can be turned off" {
  var voter = with_c_outvoted(with_probation(triplex(), 0), 0)
  expect round(edit voter, 1, 100, 100, 100).grade == :full
}

test "with probation off, each vote judges an outvoted reading afresh" {
  var voter = with_c_outvoted(with_probation(triplex(), 0), 0)
  voter.take_out_of_service("a")
  decision = voter.vote(second(1))
  expect decision.value == 500 and decision.grade == :disputed
}

test "a bad reading from before a source's return doesn't count against it" {
  var voter = Voter(triplex())
  voter.take_out_of_service("c")
  voter.report("c", 500, second(0))
  voter.return_to_service("c")
  expect statuses(round(edit voter, 0, 100, 100, none))[2] == :no_reading
  expect has_passed(round(edit voter, 1, 100, 100, 100), "c", :out_of_service, 1)
}

test "with probation off, a reading from before a source's return isn't used" {
  var voter = Voter(with_probation(triplex(), 0))
  voter.take_out_of_service("c")
  expect round(edit voter, 0, 100, none, 900).value == 100
  voter.return_to_service("c")
  expect voter.vote(second(1)).value == 100
}

test "sources on probation can't outvote two that are accepted, however many they are" {
  var voter = Voter(Config { ..triplex(), sources: gauges(5).sources })
  for name in ["c", "d", "e"] {
    voter.take_out_of_service(name)
    voter.return_to_service(name)
  }

  for time in 0..10 {
    for name in ["d", "e"] { voter.report(name, 500, second(time)) }
    decision = round(edit voter, time, 100, 100, 500)
    expect decision.value == 100 and decision.grade == :degraded
    expect statuses(decision)[2..].all(status => status == :outvoted(["a", "b"]))
  }
}

test "good sources that two stuck ones kept out get back in once they're taken out and returned" {
  var voter = Voter(Config { ..triplex(), sources: gauges(5).sources })
  good: List<Text> = ["c", "d", "e"]
  for name in good { voter.report(name, 500, second(-3)) }
  _ = round(edit voter, 0, 100, 100, none)
  for name in good { voter.report(name, 500, second(1)) }
  expect round(edit voter, 1, 100, 100, none).value == 100

  // Taking out the stuck ones isn't enough, since that leaves nobody to confirm the others.
  for name in ["a", "b"] { voter.take_out_of_service(name) }
  for time in 2..10 {
    for name in good { voter.report(name, 500, second(time)) }
    expect voter.vote(second(time)).value is none
  }

  for name in good {
    voter.take_out_of_service(name)
    voter.return_to_service(name)
  }

  for time in 10..=13 {
    for name in good { voter.report(name, 500, second(time)) }
    expect voter.vote(second(time)).value == if time < 13 { none } else { some(500) }
  }
}

test "a reading that has passed can still fail a later vote" {
  var voter = with_c_outvoted(triplex(), 0)
  expect has_passed(round(edit voter, 1, 100, 100, 100), "c", :outvoted, 1)
  expect round(edit voter, 2, 200, 200, none).verdicts[2].probation
    == Probation { cause: :outvoted }
}

test "once a future-dated reading is dropped, only a later one than before can pass" {
  var voter = Voter(triplex())
  _ = round(edit voter, 0, 100, 100, 100)
  voter.report("c", 100, second(99))
  _ = voter.vote(second(0))
  voter.report("c", 100, second(-1))
  expect statuses(voter.vote(second(0)))[2] == :no_reading
  expect has_passed(round(edit voter, 1, 100, 100, 100), "c", :future_dated, 1)
}
