import ../voter { Config, Decision, Row, Source, Status, Voter }

pub fn second(n: Int) -> Moment { Moment.epoch() + n * 1s }

// Sources a, b and c, which agree if they're within 10 of each other, and go stale after 2 seconds.
pub fn triplex() -> Config {
  Config {
    sources: ["a", "b", "c"].map(name => Source { name, tolerance: 5, max_age: 2s }),
    rows: [
      Row { min_independent: 3, method: :median },
      Row { min_independent: 2, agreement: :agreeing, method: :average },
      Row { min_independent: 2, agreement: :disagreeing, method: :highest },
      Row { min_independent: 1, agreement: :agreeing, method: :average },
      Row { method: :no_answer },
    ],
  }
}

// Reports a value for each of a, b and c that has one, and then votes.
pub fn round(edit voter: Voter, time: Int, a: Int?, b: Int?, c: Int?) -> Decision {
  if a is some(value) { voter.report("a", value, second(time)) }
  if b is some(value) { voter.report("b", value, second(time)) }
  if c is some(value) { voter.report("c", value, second(time)) }
  voter.vote(second(time))
}

pub fn statuses(decision: Decision) -> List<Status> {
  decision.verdicts.map(verdict => verdict.status)
}
