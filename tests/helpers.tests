import ../voter {
  Config, Decision, Method, Probation, Row, Setback, Source, Status, TimeLimit, Voter,
}

const names: List<Text> = ["a", "b", "c", "d", "e", "f", "g", "h"]

pub fn second(n: Int) -> Moment { Moment.epoch() + n * 1s }

// This many sources, named from "a" on, under the table in README.md. Their readings agree if
// they're within 10 of each other, and go stale after 2 seconds.
pub fn gauges(count: Size = 3) -> Config {
  Config {
    sources: names[..count].map(name => Source { name, tolerance: 5, max_age: 2s }),
    rows: [
      Row { min_independent: 3, method: :median },
      Row { min_independent: 2, agreement: :agreeing, method: :average },
      Row { min_independent: 2, agreement: :disagreeing, method: :highest },
      Row { method: :no_answer },
    ],
  }
}

// Three of those, with a row before the last that lets one group answer alone.
pub fn triplex() -> Config {
  var config = gauges()
  config.rows.insert(3, Row { min_independent: 1, agreement: :agreeing, method: :average })
  config
}

// A table that uses this method whenever any source is left.
pub fn always_by(method: Method) -> List<Row> {
  [Row { min_healthy: 1, method }, Row { method: :no_answer }]
}

pub fn a_alone() -> Config { Config { ..gauges(1), rows: always_by(:median) } }

pub fn with_lead(config: Config, max_lead: TimeLimit) -> Config {
  Config { ..config, sources: config.sources.map(source => Source { ..source, max_lead }) }
}

// Reports a value for each of a, b and c that has one, and then votes.
pub fn round(edit voter: Voter, time: Int, a: Int?, b: Int?, c: Int?) -> Decision {
  if a is some(value) { voter.report("a", value, second(time)) }
  if b is some(value) { voter.report("b", value, second(time)) }
  if c is some(value) { voter.report("c", value, second(time)) }
  voter.vote(second(time))
}

pub fn statuses(decision: Decision) -> List<Status> {
  decision.verdicts.map(verdict => verdict.status)
}

// Whether the source is on probation for this cause, with this many readings passed.
pub fn has_passed(decision: Decision, name: Str, cause: Setback, passed: Size) -> Bool {
  decision.verdicts.any(
    verdict => verdict.source.name == name
      and verdict.status == :on_probation
      and verdict.probation == Probation { cause, passed }
  )
}
