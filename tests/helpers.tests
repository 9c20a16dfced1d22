import ../voter {
  Config, Decision, Method, Probation, Rate, Row, Setback, Source, Status, TimeLimit, Voter,
}

const names: List<Text> = ["a", "b", "c", "d", "e", "f", "g", "h"]

pub fn moment(time: Duration) -> Moment { Moment.epoch() + time }
pub fn second(n: Int) -> Moment { moment(n * 1s) }

// This many sources, named from "a" on, under the table in README.md. Their readings agree if
// they're within 10 of each other, and go stale after 2 seconds.
pub fn gauges(count: Size = 3) -> Config {
  Config {
    sources: names[..count].map(name => Source { name, tolerance: 5, max_age: 2s }),
    rows: [
      Row { min_independent: 3, method: :median },
      Row { min_independent: 2, agreement: :agreeing, method: :average },
      Row { min_independent: 2, agreement: :disagreeing, method: :highest },
      Row { method: :no_answer },
    ],
  }
}

// Three of those, with a row before the last that lets one group answer alone.
pub fn triplex() -> Config {
  var config = gauges()
  config.rows.insert(3, Row { min_independent: 1, agreement: :agreeing, method: :average })
  config
}

// Gauges of a quantity that moves by up to 100 per second.
pub fn moving(count: Size = 3) -> Config {
  Config { ..gauges(count), rate: Rate { amount: 100, per: 1s } }
}

// A table that uses this method whenever any source is left.
pub fn always_by(method: Method) -> List<Row> {
  [Row { min_healthy: 1, method }, Row { method: :no_answer }]
}

pub fn a_alone() -> Config { Config { ..gauges(1), rows: always_by(:median) } }

pub fn with_lead(config: Config, max_lead: TimeLimit) -> Config {
  Config { ..config, sources: config.sources.map(source => Source { ..source, max_lead }) }
}

pub fn with_probation(config: Config, probation_readings: Size) -> Config {
  Config {
    ..config,
    sources: config.sources.map(source => Source { ..source, probation_readings }),
  }
}

// A source, a value and its date.
pub type Report = (Text, Int, Duration)

// A report at this second from each source that has a value, from "a" on.
pub fn reports_at(time: Int, values: [Int?]) -> List<Report> {
  var reports = List<Report>()
  for at, reading in values {
    if reading is some(value) { reports.push((names[at], value, time * 1s)) }
  }

  reports
}

pub fn report_all(edit voter: Voter, reports: [Report]) {
  for (name, value, time) in reports { voter.report(name, value, moment(time)) }
}

// Reports a value for each of a, b and c that has one, and then votes.
pub fn round(edit voter: Voter, time: Int, a: Int?, b: Int?, c: Int?) -> Decision {
  report_all(edit voter, reports_at(time, [a, b, c]))
  voter.vote(second(time))
}

// Makes the reports to a new Voter, and votes at 10 seconds.
pub fn vote_on_reports(config: Config, reports: [Report]) -> Decision {
  var voter = Voter(config)
  report_all(edit voter, reports)
  voter.vote(second(10))
}

pub fn vote_on(config: Config, values: [Int?]) -> Decision {
  vote_on_reports(config, reports_at(10, values))
}

// A new Voter after one vote, in which c read 500 and the others 100.
pub fn with_c_outvoted(config: Config, time: Int) -> Voter {
  var voter = Voter(config)
  for source in config.sources {
    voter.report(source.name, if source.name == "c" { 500 } else { 100 }, second(time))
  }

  if statuses(voter.vote(second(time)))[2] is not :outvoted(_) { panic("c should be outvoted") }
  voter
}

pub fn statuses(decision: Decision) -> List<Status> {
  decision.verdicts.map(verdict => verdict.status)
}

// Whether the source is on probation for this cause, with this many readings passed.
pub fn has_passed(decision: Decision, name: Str, cause: Setback, passed: Size) -> Bool {
  decision.verdicts.any(
    verdict => verdict.source.name == name
      and verdict.status == :on_probation
      and verdict.probation == Probation { cause, passed }
  )
}

pub fn margins(decision: Decision) -> List<Int?> {
  decision.verdicts.map(verdict => verdict.margin)
}
