// Readings of different ages, of a quantity that moves.

import ../voter { Bounds, Config, Decision, Rate, Voter }
import ./helpers {
  Report, always_by, gauges, margins, moment, moving, report_all, statuses, vote_on_reports,
  with_probation,
}

const lagging: List<Report> = [("a", 1000, 10s), ("b", 992, 9.9s), ("c", 907, 9.1s)]

test "a slow source that lags is accepted" {
  decision = vote_on_reports(moving(), lagging)
  expect margins(decision) == [5, 15, 95]
  expect "{decision}" == "992 by median, full (row 0: 3 healthy, 3 independent, bounds 977 to 1005)"
}

test "with no rate, a slow source that lags is outvoted" {
  decision = vote_on_reports(gauges(), lagging)
  expect margins(decision) == [5, 5, 5] and statuses(decision)[2] == :outvoted(["a", "b"])
  expect decision.value == 996 and decision.grade == :degraded and decision.row == 1
  expect decision.bounds == Bounds { low: 987, high: 1005 }
}

test "a slow rate adds 1 to the margin of a reading that's a little old, or dated ahead" {
  var config = Config { ..moving(), rate: Rate { amount: 1, per: 1h } }
  config.sources[2].max_lead = 1s
  c = each(111, 112, 113)
  decision = vote_on_reports(config, [("a", 100, 10s), ("b", 100, 9.999s), ("c", c, 10.5s)])
  expect margins(decision) == [5, 6, 6] and decision.value == 100
  expect decision.grade == if c == 111 { :full } else if c == 112 { :disputed } else { :degraded }
  expect statuses(decision)
    == [:accepted, :accepted, if c == 113 { :outvoted(["a", "b"]) } else { :accepted }]
}

test "two readings that their margins don't reconcile are both accepted, and disputed" {
  var voter = Voter(moving())
  voter.take_out_of_service("c")
  report_all(edit voter, [("a", 100, 10s), ("b", 300, 9s)])
  decision = voter.vote(moment(10s))
  expect statuses(decision) == [:accepted, :accepted, :out_of_service]
  expect decision.value == 300 and decision.grade == :disputed and decision.row == 2
  expect decision.bounds == Bounds { low: 95, high: 405 }
}

test "only a fresh reading from a source that's in service has a margin" {
  var voter = Voter(moving())
  expect margins(voter.vote(moment(10s))) == [none, none, none]

  voter.take_out_of_service("c")
  report_all(edit voter, [("a", 100, 7s), ("b", 100, 11s), ("c", 100, 10s)])
  decision = voter.vote(moment(10s))
  expect statuses(decision) == [:stale(3s), :future_dated(1s), :out_of_service]
  expect margins(decision) == [none, none, none]
}

test "the largest rate overflows nothing" {
  top = Int.max_value()
  var config = Config { ..moving(), rate: Rate { amount: top, per: 1ms } }
  decision = vote_on_reports(config, [("a", 10, 9s), ("b", -10, 9s)])
  expect margins(decision) == [top, top, none]
  expect decision.bounds == Bounds { low: Int.min_value(), high: top }
  expect decision.value == 0 and decision.grade == :degraded and decision.row == 1

  config.rows[1].max_width = top
  expect vote_on_reports(config, [("a", 10, 9s), ("b", -10, 9s)]).value is none
}

test "the bounds count each group once, and are given even with no value" {
  var voter = Voter(Config { ..moving(4), common_causes: [["a", "b"]] })
  report_all(edit voter, [("a", 100, 10s), ("b", 101, 10s), ("c", 104, 10s), ("d", 108, 10s)])
  three = voter.vote(moment(10s))
  expect three.value == 104 and three.grade == :full
  expect three.bounds == Bounds { low: 99, high: 109 }

  voter.take_out_of_service("d")
  two = voter.vote(moment(10s))
  expect two.value == 103 and two.grade == :degraded and margins(two) == [5, 5, 5, none]
  expect two.bounds == Bounds { low: 95, high: 109 }

  voter.take_out_of_service("c")
  one = voter.vote(moment(10s))
  expect one.value is none and one.row == 3 and one.bounds == Bounds { low: 95, high: 106 }
  expect "{one}".lines()[0]
    == "no answer, unavailable (row 3: 2 healthy, 1 independent, bounds 95 to 106)"
}

test "the value isn't moved to fit the bounds" {
  decision = vote_on_reports(Config { ..moving(), rows: always_by(:lowest) }, lagging)
  expect decision.value == 907 and decision.bounds == Bounds { low: 977, high: 1005 }
}

type Slope = Int where -15 <= it <= 15
type Noise = Int where -5 <= it <= 5

// A tenth of a second, in which the pressure moves at up to 150 per second.
data Tick { change: Slope, noise: [Noise; 3] }

// Gauges a, b and c report every 0.1, 0.3 and 1 second, and c reads `bias` high. Returns each
// vote, with the true pressure at its time.
fn follow(ticks: [Tick], bias: Int) -> List<(Int, Decision)> {
  var voter = Voter(Config { ..moving(), rate: Rate { amount: 150, per: 1s } })
  var votes = List<(Int, Decision)>(), truth = 800
  for n, tick in ticks {
    truth += tick.change
    now = moment(n * 100ms)
    voter.report("a", truth + tick.noise[0], now)
    if n % 3 == 0 { voter.report("b", truth + tick.noise[1], now) }
    if n % 10 == 0 { voter.report("c", truth + tick.noise[2] + bias, now) }
    votes.push((truth, voter.vote(now)))
  }

  votes
}

fn holds(decision: Decision, truth: Int) -> Bool {
  decision.bounds is some(range) and range.low <= truth <= range.high
}

test "healthy gauges of any speed stay in while the pressure moves" (ticks: List<Tick>) {
  ramp = List.filled(25, Tick { change: each(-15, 15), noise: [5, -5, -5] })
  for (truth, decision) in follow(ticks + ramp, 0) {
    expect decision.grade == :full and holds(decision, truth)
  }
}

test "a slow gauge that reads 120 high is kept out while the pressure moves" (ticks: List<Tick>) {
  ramp = List.filled(25, Tick { change: each(-15, 15), noise: [5, 5, -5] })
  for (truth, decision) in follow(ticks + ramp, 120) {
    expect statuses(decision)[2] != :accepted
    expect decision.grade == :degraded and holds(decision, truth)
  }
}

test "an old reading can keep a wild one in, and the grade and the bounds say so" {
  decision = vote_on_reports(moving(), [("a", 100, 10s), ("b", 100, 9s), ("c", 200, 10s)])
  expect decision.situation.healthy == 3 and decision.grade == :disputed
  expect decision.value == 100 and decision.bounds == Bounds { low: 95, high: 205 }
}

test "with probation off, an outvoted reading is accepted once the margins have grown enough" {
  var voter = Voter(with_probation(moving(), 0))
  report_all(edit voter, [("a", 100, 10s), ("b", 100, 10s), ("c", 200, 10s)])
  expect statuses(voter.vote(moment(10.44s)))[2] == :outvoted(["a", "b"])
  expect statuses(voter.vote(moment(10.45s)))[2] == :accepted
}
