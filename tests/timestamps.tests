// Readings with a bad date, and what they do to the good ones.

import ../voter { Config, Decision, Rate, Source, Voter }
import ./helpers {
  a_alone, always_by, gauges, has_passed, report_all, reports_at, round, second, statuses, triplex,
  with_lead,
}

// A lone source whose 200, dated 2, was followed by a report with a bad date, which was dropped.
fn after_a_drop() -> Voter {
  var voter = Voter(Config {
    sources: [Source { name: "a", tolerance: 5, max_age: 5s, probation_readings: 1 }],
    rows: always_by(:median),
  })

  voter.report("a", 100, second(1))
  if round(edit voter, 2, 200, none, none).value != 200 { panic("a should give the value") }
  voter.report("a", 200, second(99))
  if statuses(voter.vote(second(2))) != [:future_dated(97s)] { panic("it should be dropped") }
  voter
}

fn passed(decision: Decision) -> Int? { decision.verdicts[0].probation?.passed }

test "a source with a wild timestamp serves a probation too" {
  var voter = Voter(triplex())
  voter.report("c", 100, second(1_000_000))
  expect statuses(round(edit voter, 0, 100, 100, 100))[2] == :future_dated(1_000_000s)
  expect has_passed(round(edit voter, 1, 100, 100, 100), "c", :future_dated, 1)
}

test "once a future-dated reading is dropped, only a later one than before can pass" {
  var voter = Voter(triplex())
  _ = round(edit voter, 0, 100, 100, 100)
  voter.report("c", 100, second(99))
  _ = voter.vote(second(0))
  voter.report("c", 100, second(-1))
  expect statuses(voter.vote(second(0)))[2] == :no_reading
  expect has_passed(round(edit voter, 1, 100, 100, 100), "c", :future_dated, 1)
}

test "after a drop, an old reading that's sent again neither passes nor becomes the value" {
  var voter = after_a_drop()
  (value, time) = each((100, 1), (200, 2))
  voter.report("a", value, second(time))
  for _ in 0..2 {
    decision = voter.vote(second(2))
    expect decision.value is none and statuses(decision) == [:no_reading] and passed(decision) == 0
  }

  expect round(edit voter, 3, 210, none, none).value is none
  expect voter.vote(second(3)).value == 210
}

test "an earlier reading is taken once our clock is set back past the last good one" {
  var voter = after_a_drop()
  _ = voter.vote(second(1))
  expect passed(round(edit voter, 1, 100, none, none)) == 1
}

test "a bad date that was withdrawn lets no old reading in either" {
  var voter = after_a_drop()
  _ = round(edit voter, 3, 210, none, none)
  voter.take_out_of_service("a")
  voter.report("a", 900, second(99))
  voter.return_to_service("a")
  _ = voter.vote(second(3))
  expect statuses(round(edit voter, 3, 210, none, none)) == [:no_reading]
  expect passed(round(edit voter, 4, 220, none, none)) == 1
}

test "the reading that follows a drop can be corrected like any other" {
  var voter = after_a_drop()
  _ = round(edit voter, 3, 210, none, none)
  expect round(edit voter, 3, 215, none, none).value == 215
}

test "a withdrawn reading still keeps reports out when our clock is set back past a later one" {
  var voter = after_a_drop()
  voter.take_out_of_service("a")
  voter.report("a", 900, second(3))
  voter.return_to_service("a")
  _ = round(edit voter, 5, 210, none, none)
  _ = voter.vote(second(4))
  expect statuses(round(edit voter, 3, 900, none, none)) == [:no_reading]
  expect passed(round(edit voter, 4, 210, none, none)) == 1
}

test "a reading from a fast clock goes stale max_age after the first vote that saw it" {
  var voter = Voter(with_lead(triplex(), 60s))
  report_all(edit voter, reports_at(70, [100, 100, 100]))
  first = voter.vote(second(10))
  expect first.value == 100 and first.grade == :full

  // The sources' clock is corrected.
  report_all(edit voter, reports_at(11, [500, 500, 500]))
  last = voter.vote(second(12))
  expect last.value == 100 and last.grade == :full

  voter.report("a", 100, second(70))
  stale = voter.vote(second(13))
  expect stale.value is none and statuses(stale) == [:stale(3s), :stale(3s), :stale(3s)]

  voter.report("a", 500, second(74))
  next = voter.vote(second(14))
  expect statuses(next)[0] == :on_probation and passed(next) == 1
  expect statuses(voter.vote(second(69))) == [:stale(55s), :stale(59s), :stale(59s)]
}

test "a correction doesn't restart a reading's age, and its margin goes by its timestamp" {
  var voter = Voter(Config { ..with_lead(triplex(), 60s), rate: Rate { amount: 1, per: 1s } })
  report_all(edit voter, reports_at(70, [100, 100, 100]))
  expect voter.vote(second(10)).verdicts[0].margin == 65

  report_all(edit voter, reports_at(70, [101, 101, 101]))
  corrected = voter.vote(second(12))
  expect corrected.value == 101 and corrected.verdicts[0].margin == 63
  expect statuses(voter.vote(second(12) + 1us))[0] == :stale(2s + 1us)
}

test "a tiny step back in our clock puts every source on probation, unless a lead is allowed" {
  has_lead = each(false, true)
  var voter = Voter(with_lead(gauges(), if has_lead { 1ms } else { 0s }))
  first = round(edit voter, 10, 100, 100, 100)
  expect first.value == 100 and first.grade == :full

  back = voter.vote(second(10) - 1ms)
  if has_lead {
    expect back.value == 100 and back.grade == :full
  } else {
    expect back.value is none and statuses(back).all(status => status == :future_dated(1ms))
  }

  for time in 11..=14 {
    next = round(edit voter, time, 100, 100, 100)
    expect if has_lead or time == 14 {
      next.value == 100 and next.grade == :full
    } else {
      next.value is none
    }
  }
}

test "a report that's sent twice undoes its correction" {
  var voter = Voter(gauges(2))
  voter.report("b", 900, second(10))
  corrected = round(edit voter, 10, 100, 100, none)
  expect corrected.value == 100 and corrected.grade == :full

  undone = round(edit voter, 10, none, 900, none)
  expect undone.value == 900 and undone.grade == :disputed
}

test "a reading that was dropped and is sent again is a new one" {
  var voter = Voter(with_lead(a_alone(), 60s))
  voter.report("a", 100, second(70))
  expect voter.vote(second(10)).value == 100

  is_dropped = each(true, false)
  if is_dropped {
    expect statuses(voter.vote(second(9))) == [:future_dated(61s)]
  }

  voter.report("a", 100, second(70))
  decision = voter.vote(second(20))
  expect if is_dropped {
    has_passed(decision, "a", :future_dated, 1)
  } else {
    statuses(decision) == [:stale(10s)]
  }
}
