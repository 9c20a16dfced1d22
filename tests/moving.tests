// Readings of different ages, of a quantity that moves.

import ../voter { Bounds, Config, Decision, Rate, Row, Voter }
import ./helpers {
  Report, always_by, gauges, has_passed, moment, moving, report_all, statuses, vote_on_reports,
  with_c_outvoted, with_probation,
}

fn margins(decision: Decision) -> List<Int?> { decision.verdicts.map(verdict => verdict.margin) }

const lagging: List<Report> = [("a", 1000, 10s), ("b", 992, 9.9s), ("c", 907, 9.1s)]

test "a slow source that lags is accepted" {
  decision = vote_on_reports(moving(), lagging)
  expect margins(decision) == [5, 15, 95]
  expect "{decision}" == "992 by median, full (row 0: 3 healthy, 3 independent, bounds 977 to 1005)"
}

test "with no rate, a slow source that lags is outvoted" {
  decision = vote_on_reports(gauges(), lagging)
  expect margins(decision) == [5, 5, 5] and statuses(decision)[2] == :outvoted(["a", "b"])
  expect decision.value == 996 and decision.grade == :degraded and decision.row == 1
  expect decision.bounds == Bounds { low: 987, high: 1005 }
}

test "a slow rate adds 1 to the margin of a reading that's a little old, or dated ahead" {
  var config = Config { ..moving(), rate: Rate { amount: 1, per: 1h } }
  config.sources[2].max_lead = 1s
  c = each(111, 112, 113)
  decision = vote_on_reports(config, [("a", 100, 10s), ("b", 100, 9.999s), ("c", c, 10.5s)])
  expect margins(decision) == [5, 6, 6] and decision.value == 100
  expect decision.grade == if c == 111 { :full } else if c == 112 { :disputed } else { :degraded }
  expect statuses(decision)
    == [:accepted, :accepted, if c == 113 { :outvoted(["a", "b"]) } else { :accepted }]
}

test "an old reading doesn't vouch for a source that was outvoted" {
  var voter = with_c_outvoted(moving(), 10)
  report_all(edit voter, [("a", 100, 11s), ("c", 200, 11s)])
  first = voter.vote(moment(11s))
  expect margins(first) == [5, 105, 5] and has_passed(first, "c", :outvoted, 0)
  expect first.value == 100 and first.grade == :degraded and first.row == 1
  expect first.bounds == Bounds { low: -5, high: 205 }

  report_all(edit voter, [("a", 100, 12s), ("c", 130, 11.8s)])
  next = voter.vote(moment(12s))
  expect margins(next) == [5, 205, 25] and has_passed(next, "c", :outvoted, 1)
}

test "one source confirms another within that one's margin plus its own tolerance, and no further" {
  var voter = with_c_outvoted(moving(), 10)
  voter.take_out_of_service("b")
  c = each(69, 70, 130, 131)
  report_all(edit voter, [("a", 100, 11s), ("c", c, 11.8s)])
  expect has_passed(voter.vote(moment(12s)), "c", :outvoted, if c is 70 | 130 { 1 } else { 0 })
}

test "all of the others confirm a source within both margins, so a small fault can hide there" {
  var voter = with_c_outvoted(moving(), 10)
  c = each(-31, -30, 69, 131, 230, 231)
  report_all(edit voter, [("a", 100, 11s), ("c", c, 11.8s)])
  expect has_passed(voter.vote(moment(12s)), "c", :outvoted, if c is -31 | 231 { 0 } else { 1 })
}

test "two readings that their margins don't reconcile are both accepted, and disputed" {
  var voter = Voter(moving())
  voter.take_out_of_service("c")
  report_all(edit voter, [("a", 100, 10s), ("b", 300, 9s)])
  decision = voter.vote(moment(10s))
  expect statuses(decision) == [:accepted, :accepted, :out_of_service]
  expect decision.value == 300 and decision.grade == :disputed and decision.row == 2
  expect decision.bounds == Bounds { low: 95, high: 405 }
}

test "only a fresh reading from a source that's in service has a margin" {
  var voter = Voter(moving())
  expect margins(voter.vote(moment(10s))) == [none, none, none]

  voter.take_out_of_service("c")
  report_all(edit voter, [("a", 100, 7s), ("b", 100, 11s), ("c", 100, 10s)])
  decision = voter.vote(moment(10s))
  expect statuses(decision) == [:stale(3s), :future_dated(1s), :out_of_service]
  expect margins(decision) == [none, none, none]
}

test "the largest rate overflows nothing" {
  top = Int.max_value()
  var config = Config { ..moving(), rate: Rate { amount: top, per: 1ms } }
  decision = vote_on_reports(config, [("a", 10, 9s), ("b", -10, 9s)])
  expect margins(decision) == [top, top, none]
  expect decision.bounds == Bounds { low: Int.min_value(), high: top }
  expect decision.value == 0 and decision.grade == :degraded and decision.row == 1

  config.rows[1].max_width = top
  expect vote_on_reports(config, [("a", 10, 9s), ("b", -10, 9s)]).value is none
}

test "the bounds count each group once, and are given even with no value" {
  var voter = Voter(Config { ..moving(4), common_causes: [["a", "b"]] })
  report_all(edit voter, [("a", 100, 10s), ("b", 101, 10s), ("c", 104, 10s), ("d", 108, 10s)])
  three = voter.vote(moment(10s))
  expect three.value == 104 and three.grade == :full
  expect three.bounds == Bounds { low: 99, high: 109 }

  voter.take_out_of_service("d")
  two = voter.vote(moment(10s))
  expect two.value == 103 and two.grade == :degraded and margins(two) == [5, 5, 5, none]
  expect two.bounds == Bounds { low: 95, high: 109 }

  voter.take_out_of_service("c")
  one = voter.vote(moment(10s))
  expect one.value is none and one.row == 3 and one.bounds == Bounds { low: 95, high: 106 }
  expect "{one}".lines()[0]
    == "no answer, unavailable (row 3: 2 healthy, 1 independent, bounds 95 to 106)"
}

test "the value isn't moved to fit the bounds" {
  decision = vote_on_reports(Config { ..moving(), rows: always_by(:lowest) }, lagging)
  expect decision.value == 907 and decision.bounds == Bounds { low: 977, high: 1005 }
}

test "a row stops fitting once the bounds are wider than its limit" {
  var voter = Voter(Config {
    ..moving(),
    rows: [
      Row { min_independent: 2, max_width: 50, method: :median },
      Row { min_independent: 2, method: :highest },
      Row { method: :no_answer },
    ],
  })

  report_all(edit voter, [("a", 100, 10s), ("b", 102, 10s), ("c", 104, 10s)])
  narrow = voter.vote(moment(10.2s))
  expect narrow.value == 102 and narrow.row == 0 and narrow.grade == :full
  expect narrow.bounds == Bounds { low: 77, high: 127 }

  wide = voter.vote(moment(10.201s))
  expect wide.value == 104 and wide.row == 1 and wide.grade == :full
  expect wide.bounds == Bounds { low: 76, high: 128 }

  stale = voter.vote(moment(13s))
  expect stale.bounds is none and margins(stale) == [none, none, none]
  expect "{stale}".lines()[0] == "no answer, unavailable (row 2: 0 healthy, 0 independent)"
}

type Slope = Int where -15 <= it <= 15
type Noise = Int where -5 <= it <= 5

// A tenth of a second, in which the pressure moves at up to 150 per second.
data Tick { change: Slope, noise: [Noise; 3] }

// Gauges a, b and c report every 0.1, 0.3 and 1 second, and c reads `bias` high. Returns each
// vote, with the true pressure at its time.
fn follow(ticks: [Tick], bias: Int) -> List<(Int, Decision)> {
  var voter = Voter(Config { ..moving(), rate: Rate { amount: 150, per: 1s } })
  var votes = List<(Int, Decision)>(), truth = 800
  for n, tick in ticks {
    truth += tick.change
    now = moment(n * 100ms)
    voter.report("a", truth + tick.noise[0], now)
    if n % 3 == 0 { voter.report("b", truth + tick.noise[1], now) }
    if n % 10 == 0 { voter.report("c", truth + tick.noise[2] + bias, now) }
    votes.push((truth, voter.vote(now)))
  }

  votes
}

fn holds(decision: Decision, truth: Int) -> Bool {
  decision.bounds is some(range) and range.low <= truth <= range.high
}

test "healthy gauges of any speed stay in while the pressure moves" (ticks: List<Tick>) {
  ramp = List.filled(25, Tick { change: each(-15, 15), noise: [5, -5, -5] })
  for (truth, decision) in follow(ticks + ramp, 0) {
    expect decision.grade == :full and holds(decision, truth)
  }
}

test "a slow gauge that reads 120 high is kept out while the pressure moves" (ticks: List<Tick>) {
  ramp = List.filled(25, Tick { change: each(-15, 15), noise: [5, 5, -5] })
  for (truth, decision) in follow(ticks + ramp, 120) {
    expect statuses(decision)[2] != :accepted
    expect decision.grade == :degraded and holds(decision, truth)
  }
}

test "a fast gauge that was outvoted isn't confirmed by slow ones until the pressure settles" {
  var voter = with_c_outvoted(moving(), 10)
  for n in 0..30 {
    now = 11s + n * 100ms
    if n % 5 == 0 {
      report_all(edit voter, [("a", 100 + 10 * n, now), ("b", 100 + 10 * n, now)])
    }

    voter.report("c", 100 + 10 * n, moment(now))
    expect has_passed(
      voter.vote(moment(now)),
      "c",
      :outvoted,
      if n % 5 < 2 { n % 5 + 1 } else { 0 },
    )
  }

  report_all(edit voter, [("a", 400, 14s), ("b", 400, 14s)])
  for n in 0..=3 {
    voter.report("c", 400, moment(14s + n * 100ms))
    expect (voter.vote(moment(14s + n * 100ms)).grade == :full) == (n == 3)
  }
}

test "an old reading can keep a wild one in, and the grade and the bounds say so" {
  decision = vote_on_reports(moving(), [("a", 100, 10s), ("b", 100, 9s), ("c", 200, 10s)])
  expect decision.situation.healthy == 3 and decision.grade == :disputed
  expect decision.value == 100 and decision.bounds == Bounds { low: 95, high: 205 }
}

test "with probation off, an outvoted reading is accepted once the margins have grown enough" {
  var voter = Voter(with_probation(moving(), 0))
  report_all(edit voter, [("a", 100, 10s), ("b", 100, 10s), ("c", 200, 10s)])
  expect statuses(voter.vote(moment(10.44s)))[2] == :outvoted(["a", "b"])
  expect statuses(voter.vote(moment(10.45s)))[2] == :accepted
}

test "a fast gauge that's taken out and returned gets back in while the pressure moves" {
  var voter = with_c_outvoted(moving(), 10)
  voter.take_out_of_service("c")
  voter.return_to_service("c")
  report_all(edit voter, [("a", 100, 11s), ("b", 100, 11s)])
  for n in 0..=3 {
    voter.report("c", 100 + 10 * n, moment(11s + n * 100ms))
    expect (voter.vote(moment(11s + n * 100ms)).grade == :full) == (n == 3)
  }
}
