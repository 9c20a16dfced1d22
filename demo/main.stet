// Watches a boiler's pressure, in kPa, through four gauges while things go wrong. The two on the
// left share a pipe, so a blockage there fools both.

import ../voter { Config, Row, Source, Voter }

const gauges: List<Text> = ["left_1", "left_2", "top", "right"]

fn boiler_voter() -> Voter {
  Voter(Config {
    sources: gauges.map(name => Source {
      name,
      tolerance: 5,
      max_age: 1.5s,
      probation_readings: 2,
    }),
    common_causes: [["left_1", "left_2"]],
    rows: [
      Row { min_independent: 3, method: :median },
      Row { min_independent: 2, agreement: :agreeing, method: :average },
      // With no way to tell who's right, it's safer to assume the higher pressure.
      Row { min_independent: 2, agreement: :disagreeing, method: :highest },
      Row { method: :no_answer },
    ],
  })
}

// Takes a reading from each gauge that has one, and prints the vote.
fn sample(edit voter: Voter, second: Int, event: Str, readings: [Int?]) {
  now = Moment.epoch() + second * 1s
  for at, reading in readings {
    if reading is some(value) { voter.report(gauges[at], value, now) }
  }

  Console.print("{second}s: {event}\n{voter.vote(now)}\n")
}

fn main() {
  var voter = boiler_voter()
  sample(edit voter, 0, "all is well", [800, 802, 803, 799])
  sample(edit voter, 1, "the left pipe is blocked", [800, 802, 851, 849])
  sample(edit voter, 2, "the pipe clears", [850, 852, 851, 849])
  sample(edit voter, 3, "the right gauge goes quiet", [850, 852, 853, none])
  sample(edit voter, 4, "the left gauges have served their probation", [850, 852, 853, none])
  sample(edit voter, 5, "the two that remain disagree", [850, 852, 900, none])
  voter.take_out_of_service("top")
  sample(edit voter, 6, "the top gauge is taken out for repair", [850, 852, 0, none])
}
