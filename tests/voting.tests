import ../voter {
  Agreement, Config, DuplicateSource, HiddenRow, Row, Source, TableError, UnknownSource, Voter,
}
import ./helpers { gauges, report_all, reports_at, round, second, statuses, triplex, vote_on }

test "the method changes as sources drop out" {
  var voter = Voter(triplex())
  three = round(edit voter, 0, 100, 101, 108)
  expect three.value == 101 and three.grade == :full and three.row == 0 and three.method == :median

  two = round(edit voter, 3, 100, 104, none)
  expect two.value == 102 and two.grade == :degraded and two.row == 1
  expect statuses(two) == [:accepted, :accepted, :stale(3s)]

  voter.take_out_of_service("b")
  one = round(edit voter, 4, 100, 104, none)
  expect one.value == 100 and one.grade == :unconfirmed and one.row == 3

  nothing = voter.vote(second(7))
  expect nothing.value is none and nothing.grade == :unavailable and nothing.row == 4
  expect statuses(nothing) == [:stale(3s), :out_of_service, :stale(7s)]
}

test "there's no value before the first reading" {
  var voter = Voter(triplex())
  decision = voter.vote(second(0))
  expect decision.value is none and statuses(decision) == [:no_reading, :no_reading, :no_reading]
  expect round(edit voter, 1, 100, 100, 100).grade == :full
}

test "an outvoted reading doesn't affect the value" {
  var voter = Voter(triplex())
  decision = round(edit voter, 0, 100, 104, each(115, 89, Int.max_value(), Int.min_value()))
  expect decision.value == 102 and decision.grade == :degraded and decision.row == 1
  expect statuses(decision) == [:accepted, :accepted, :outvoted(["a", "b"])]
}

test "several outvoted numbers don't affect the value, in that vote or the next" {
  var voter = Voter(Config { ..triplex(), sources: gauges(7).sources })
  report_all(edit voter, reports_at(0, [100, 101, 103, 104, 108]))
  expect voter.vote(second(0)).value == 103

  voter.report("f", each(119, 89, Int.max_value()), second(1))
  voter.report("g", each(119, 89, Int.min_value()), second(1))
  expect voter.vote(second(1)).value == 103

  // Only the two outvoted readings are still fresh.
  expect voter.vote(second(3)).value is none
}

test "the value is the same whether a wild source is outvoted or silent" {
  wild = vote_on(gauges(8), [100, 100, 102, 104, 106, 112, 120, 900])
  silent = vote_on(gauges(8), [100, 100, 102, 104, 106, 112, 120, none])
  expect statuses(wild)[7] is :outvoted(_)
  expect wild.value == 103 and silent.value == 103
}

test "a wild source doesn't decide which side of a split group is believed" {
  config = Config { ..gauges(6), common_causes: [["b", "c"], ["d", "e"]] }
  wild = vote_on(config, [100, 100, 500, 100, 500, 900])
  silent = vote_on(config, [100, 100, 500, 100, 500, none])
  expect statuses(wild)[5] is :outvoted(_)
  expect wild.value == 100 and silent.value == 100
  expect wild.grade == :degraded and silent.grade == :degraded
}

test "an outvoted source is told its whole majority, and nobody else" {
  var voter = Voter(Config { ..triplex(), sources: gauges(7).sources })
  report_all(edit voter, reports_at(0, [100, 500, 100, 117, 100, 108, 100]))

  // d is accepted because it agrees with f, but it's in no majority itself.
  decision = voter.vote(second(0))
  expect decision.situation.healthy == 6 and statuses(decision)[3] == :accepted
  expect statuses(decision)[1] == :outvoted(["a", "c", "e", "f", "g"])
  expect "{decision.verdicts[1]}" == "b: read 500, outvoted by a, c, e, f, g"
}

test "a coarse source in the majority keeps a wild reading in, and the grade says so" {
  var sources = gauges(4).sources
  sources.push(Source { name: "coarse", tolerance: 1000, max_age: 2s })
  var voter = Voter(Config { ..triplex(), sources })
  voter.report("coarse", 100, second(0))
  voter.report("d", 900, second(0))
  decision = round(edit voter, 0, 100, 100, 100)
  expect decision.situation.healthy == 5 and decision.grade == :disputed
}

test "a row that asks for agreement doesn't average in what a coarse source kept" {
  var sources = gauges(4).sources
  sources.push(Source { name: "coarse", tolerance: 1000, max_age: 2s })
  agreement: Agreement = each(:either, :agreeing)
  var voter = Voter(Config {
    sources,
    rows: [
      Row { min_independent: 3, agreement, method: :average },
      Row { min_independent: 2, method: :median },
      Row { method: :no_answer },
    ],
  })

  voter.report("coarse", 100, second(0))
  voter.report("d", 900, second(0))
  decision = round(edit voter, 0, 100, 100, 100)
  expect decision.grade == :disputed
  expect decision.value == if agreement == :agreeing { 100 } else { 260 }
  expect decision.likely_at_fault?.source == "d"
}

test "when two remain and disagree, neither is blamed" {
  var voter = Voter(triplex())
  decision = round(edit voter, 0, 100, 500, none)
  expect decision.value == 500 and decision.grade == :disputed and decision.row == 2
  expect statuses(decision) == [:accepted, :accepted, :no_reading]
}

test "three that all disagree give a disputed median" {
  var voter = Voter(triplex())
  decision = round(edit voter, 0, 100, 900, 500)
  expect decision.value == 500 and decision.grade == :disputed and decision.row == 0
}

test "two sources with a common cause can't outvote a third, or confirm each other" {
  var voter = Voter(Config { ..triplex(), common_causes: [["a", "b"]] })
  split = round(edit voter, 0, 100, 100, 500)
  expect split.situation.healthy == 3 and split.situation.independent == 2
  expect split.grade == :disputed and statuses(split) == [:accepted, :accepted, :accepted]

  expect round(edit voter, 1, 100, 100, 108).value == 104
  expect round(edit voter, 4, 100, 100, none).grade == :unconfirmed
}

test "a mistake in the configuration is refused" {
  config = triplex()
  expect Voter(Config {
    ..config,
    sources: config.sources + config.sources,
  }) fails DuplicateSource { name: "a" }

  expect Voter(Config { ..config, common_causes: [["a", "B"]] }) fails UnknownSource { name: "B" }
  expect Voter(Config { ..config, rows: [] }) fails TableError.no_last_resort
}

test "a refusal says what's wrong" {
  expect "{DuplicateSource { name: "a" }}" == "two sources are named a"
  expect "{UnknownSource { name: "d" }}" == "no source is named d"
  expect "{TableError.no_last_resort}"
    == "the table has to end with a no_answer row that has no conditions"
  expect "{TableError.answers_from_nothing(2)}"
    == "row 2 gives a value, so it has to ask for a source"
  expect "{TableError.hidden(HiddenRow { row: 3, behind: 1 })}"
    == "row 3 is never used, since row 1 or an earlier one fits first"
}

test "a cause joins only the sources that have exactly its names" {
  names: List<Text> = ["a", "A", "b", "ab"]
  sources = names.map(name => Source { name, tolerance: 5, max_age: 2s })
  var voter = Voter(Config { ..triplex(), sources, common_causes: [["a", "b"]] })
  expect voter.vote(second(0)).verdicts.map(verdict => verdict.group) == [0, 1, 0, 3]
}

test "an unknown source is refused" {
  var voter = Voter(triplex())
  name: Text = each("d", "A", "a ", "ab", "")
  expect voter.report(name, 1, second(0)) fails UnknownSource { name }
  expect voter.take_out_of_service(name) fails UnknownSource { name }
  expect voter.return_to_service(name) fails UnknownSource { name }
  expect statuses(voter.vote(second(0))) == [:no_reading, :no_reading, :no_reading]
}

test "a call reaches only the source that has exactly its name" {
  names: List<Text> = ["ab", "a ", "a", "A", ""]
  sources = names.map(name => Source { name, tolerance: 5, max_age: 2s, probation_readings: 0 })
  var voter = Voter(Config { ..triplex(), sources })
  target = each(0..5)

  voter.report(names[target], 100, second(0))
  for at, status in statuses(voter.vote(second(0))) {
    expect status == if at == target { :accepted } else { :no_reading }
  }

  for name in names { voter.take_out_of_service(name) }
  voter.return_to_service(names[target])
  for at, status in statuses(voter.vote(second(0))) {
    expect status == if at == target { :no_reading } else { :out_of_service }
  }
}
