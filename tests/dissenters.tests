// Which source a decision names as likely at fault.

import ../voter { Bounds, Config, Dissenter, Method, Row, Voter }
import ./helpers { always_by, gauges, moving, round, second, statuses, vote_on }

fn with_tolerances(tolerances: [Size]) -> Config {
  var config = gauges(tolerances.size)
  for at, tolerance in tolerances { config.sources[at].tolerance = tolerance }
  config
}

test "a gauge that drifts is named but still accepted, and each vote names afresh" {
  var voter = Voter(gauges())
  drifting = round(edit voter, 10, 100, 103, 112)
  expect drifting.likely_at_fault == Dissenter { source: "c", disagrees_with: ["a"] }
  expect statuses(drifting)[2] == :accepted and drifting.verdicts[2].probation is none
  expect "{drifting}" == """
    103 by median, disputed (row 0: 3 healthy, 3 independent, bounds 98 to 108)
      c: read 112, likely at fault, disagrees with a
    """

  expect "{drifting.verdicts[2]}" == "c: read 112, accepted"

  settled = round(edit voter, 11, 100, 103, 105)
  expect settled.value == 103 and settled.grade == :full and settled.likely_at_fault is none
}

test "none is named when two are equally far from the median" {
  decision = vote_on(gauges(), [100, 108, 116])
  expect decision.value == 108 and decision.grade == :disputed and decision.likely_at_fault is none
  expect "{decision}".lines().size == 1

  config = Config { ..gauges(), rows: always_by(each(Method.all)) }
  expect vote_on(config, [100, 108, 116]).likely_at_fault is none
}

test "rounding the median can break a tie" {
  decision = vote_on(gauges(4), [100, 105, 110, 115])
  expect decision.value == 108 and decision.grade == :disputed
  expect decision.bounds == Bounds { low: 100, high: 115 }
  expect decision.likely_at_fault == Dissenter { source: "a", disagrees_with: ["d"] }
}

test "a tie goes to the reading that's furthest from the median, whatever the row's method" {
  method = each(Method.all)
  config = Config { ..gauges(), rows: always_by(method) }
  high = vote_on(config, [100, 103, 112])
  expect high.likely_at_fault == Dissenter { source: "c", disagrees_with: ["a"] }
  if method == :highest { expect high.value == 112 and high.grade == :disputed }

  low = vote_on(config, [100, 109, 112])
  expect low.likely_at_fault?.source == "a"
  if method == :lowest { expect low.value == 100 }
}

test "a source that's outvoted isn't named" {
  decision = vote_on(gauges(), [100, 103, 130])
  expect statuses(decision)[2] == :outvoted(["a", "b"])
  expect decision.value == 102 and decision.grade == :degraded and decision.likely_at_fault is none
}

test "the source that disagrees with the most groups is named, even if it gave the value" {
  var config = with_tolerances([5, 5, 5, 1000, 5])
  config.rows[0].method = :highest
  decision = vote_on(config, [100, 100, 100, 100, 900])
  expect decision.value == 900 and decision.grade == :disputed
  expect decision.likely_at_fault == Dissenter { source: "e", disagrees_with: ["a", "b", "c"] }
  expect "{decision}".lines()[1] == "  e: read 900, likely at fault, disagrees with a, b, c"
}

test "with no value, a source can be named, and a tie is still broken" {
  rows: List<Row> = [
    Row { min_independent: 2, agreement: :agreeing, method: :average },
    Row { method: :no_answer },
  ]

  wild = vote_on(Config { ..with_tolerances([5, 5, 5, 1000, 5]), rows }, [100, 100, 100, 100, 900])
  expect wild.value is none and wild.grade == :unavailable and wild.likely_at_fault?.source == "e"

  tied = vote_on(Config { ..gauges(), rows }, [100, 103, 112])
  expect tied.value is none and tied.likely_at_fault?.source == "c"
}

test "sources that share a cause count once against another" {
  config = Config { ..with_tolerances([5, 5, 5, 15]), common_causes: [["a", "b"]] }
  decision = vote_on(config, [100, 101, 120, 112])
  expect decision.situation.healthy == 4 and decision.value == 112 and decision.grade == :disputed
  expect decision.likely_at_fault == Dissenter { source: "a", disagrees_with: ["c"] }
}

test "a source's own group counts like any other" {
  config = Config {
    ..with_tolerances([5, 5, 5, 1000]),
    common_causes: [["a", "b"]],
    rows: always_by(:highest),
  }

  decision = vote_on(config, [100, 200, 100, 100])
  expect decision.value == 200
  expect decision.likely_at_fault == Dissenter { source: "b", disagrees_with: ["a", "c"] }
}

test "a wild reading that an old one keeps in is named" {
  var voter = Voter(moving())
  voter.report("b", 102, second(9))
  decision = round(edit voter, 10, 100, none, 200)
  expect decision.value == 102 and decision.grade == :disputed
  expect decision.likely_at_fault == Dissenter { source: "c", disagrees_with: ["a"] }
}

test "sources that are left out aren't named or listed, and every line is in its source's place" {
  var voter = Voter(gauges(5))
  voter.take_out_of_service("a")
  voter.report("d", 100, second(10))
  voter.report("e", 700, second(7))
  decision = round(edit voter, 10, 500, 112, 103)
  expect decision.value == 103 and decision.grade == :disputed
  expect decision.likely_at_fault == Dissenter { source: "b", disagrees_with: ["d"] }
  expect "{decision}" == """
    103 by median, disputed (row 0: 3 healthy, 3 independent, bounds 98 to 108)
      a: out of service
      b: read 112, likely at fault, disagrees with d
      e: read 700, stale at 3s old (the limit is 2s)
    """
}

test "distances at the ends of the range are compared exactly" {
  var config = gauges()
  config.sources[1].tolerance = Int.max_value()
  values: List<Int?> = [Int.min_value(), 0, Int.max_value()]
  decision = vote_on(config, values)
  expect decision.value == 0 and decision.grade == :disputed
  expect decision.likely_at_fault == Dissenter { source: "a", disagrees_with: ["c"] }
  expect vote_on(Config { ..config, rows: always_by(:lowest) }, values).likely_at_fault?.source
    == "a"

  // No two of these agree, and a is further from the median than an Int can hold.
  apart = vote_on(gauges(), [Int.min_value(), Int.max_value() - 20, Int.max_value()])
  expect apart.likely_at_fault == Dissenter { source: "a", disagrees_with: ["b", "c"] }
}

test "neither of the last two sources is named, whatever the method" {
  var config = Config { ..gauges(), rows: always_by(each(Method.all)) }
  if each(false, true) { config.common_causes = [["a", "b"]] }

  // An average of these is rounded, so it's nearer to one of them too.
  decision = vote_on(config, [100, 501])
  expect not decision.situation.is_agreed and decision.likely_at_fault is none
}

test "nor is a source in the last two groups, if each agrees within itself" {
  rows = always_by(each(Method.all))
  config = Config { ..gauges(), common_causes: [["a", "b"]], rows }
  decision = vote_on(config, [100, 104, each(112, 501)])
  expect decision.situation.healthy == 3 and not decision.situation.is_agreed
  expect decision.likely_at_fault is none
}

test "a source that disagrees with its own group can be named in one group, but not in two" {
  (b, c, highest) = each((112, 104, 112), (111, 900, 900))
  two = vote_on(Config { ..gauges(), common_causes: [["a", "b"]] }, [100, b, c])
  expect two.situation.independent == 2 and two.value == highest and two.grade == :disputed
  expect two.likely_at_fault is none

  lone = Config { ..gauges(), common_causes: [["a", "b", "c"]] }
  answered = vote_on(Config { ..lone, rows: always_by(:median) }, [100, 101, 500])
  expect answered.likely_at_fault == Dissenter { source: "c", disagrees_with: ["a", "b"] }

  unanswered = vote_on(lone, [100, 111, 900])
  expect unanswered.value is none and unanswered.likely_at_fault == answered.likely_at_fault
}
