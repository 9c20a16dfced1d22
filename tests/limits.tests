// What a row's limit promises about its value.

import ../voter { Bounds, Config, HiddenRow, Method, Rate, Row, TableError, Voter }
import ./helpers { margins, moment, moving, report_all, round, second, triplex }

test "a row stops fitting once the bounds are wider than its limit" {
  var voter = Voter(Config {
    ..moving(),
    rows: [
      Row { min_independent: 2, max_width: 50, method: :median },
      Row { min_independent: 2, method: :highest },
      Row { method: :no_answer },
    ],
  })

  report_all(edit voter, [("a", 100, 10s), ("b", 102, 10s), ("c", 104, 10s)])
  narrow = voter.vote(moment(10.2s))
  expect narrow.value == 102 and narrow.row == 0 and narrow.grade == :full
  expect narrow.bounds == Bounds { low: 77, high: 127 }

  wide = voter.vote(moment(10.201s))
  expect wide.value == 104 and wide.row == 1 and wide.grade == :full
  expect wide.bounds == Bounds { low: 76, high: 128 }

  stale = voter.vote(moment(13s))
  expect stale.bounds is none and margins(stale) == [none, none, none]
  expect "{stale}".lines()[0] == "no answer, unavailable (row 2: 0 healthy, 0 independent)"
}

test "a row with a limit doesn't follow an old reading to beyond it" {
  var voter = Voter(Config {
    ..triplex(),
    rate: Rate { amount: 150, per: 1s },
    rows: [
      Row { min_independent: 2, agreement: :agreeing, max_width: 50, method: :average },
      Row { min_independent: 2, max_width: 50, method: :median },
      Row { method: :no_answer },
    ],
  })

  (c, value, row) = each((400, 100, 1), (238, 100, 1), (235, 145, 0))
  voter.report("c", c, second(8))
  decision = round(edit voter, 10, 100, 100, none)
  expect decision.value == value and decision.row == row and decision.grade == :full
  expect decision.bounds == Bounds { low: 95, high: 105 } and decision.situation.width == 10
}

test "a limit is met exactly by bounds that are stretched downward, and they're given unstretched" {
  var voter = Voter(Config {
    ..triplex(),
    rate: Rate { amount: 150, per: 1s },
    rows: [
      Row { min_independent: 2, max_width: 45, method: :lowest },
      Row { min_independent: 2, max_width: 45, method: :median },
      Row { method: :no_answer },
    ],
  })

  (c, value, row) = each((60, 60, 0), (59, 100, 1))
  voter.report("c", c, second(9))
  decision = round(edit voter, 10, 100, 100, none)
  expect decision.value == value and decision.row == row and decision.grade == :full
  expect decision.bounds == Bounds { low: 95, high: 105 }
}

fn within_80_then_50(first: Method, next: Method) -> Config {
  Config {
    ..triplex(),
    rows: [
      Row { max_width: 80, method: first },
      Row { max_width: 50, method: next },
      Row { method: :no_answer },
    ],
  }
}

test "a larger limit only hides a row if its method is median, no_answer or that row's" {
  expect Voter(within_80_then_50(:highest, :median)) succeeds

  config = within_80_then_50(each(:highest, :median, :no_answer), :highest)
  expect Voter(config) fails TableError.hidden(HiddenRow { row: 1, behind: 0 })
}

type Value = Int where 0 <= it <= 400
type Age = Int where 0 <= it <= 2

test "a value is within its row's limit of every point in the bounds" (
  readings: [(Value, Age); 3],
  method: Method,
  limit: Value,
) {
  var config = Config {
    ..triplex(),
    rate: Rate { amount: 150, per: 1s },
    rows: [Row { max_width: limit, method }, Row { method: :no_answer }],
  }

  if each(false, true) { config.common_causes = [["a", "b"]] }
  var voter = Voter(config)
  for at, (value, age) in readings {
    voter.report(config.sources[at].name, value, second(10 - age))
  }

  decision = voter.vote(second(10))
  if decision.value is some(value) and decision.bounds is some(range) {
    expect (value - range.low).abs() <= limit and (value - range.high).abs() <= limit
  }
}
