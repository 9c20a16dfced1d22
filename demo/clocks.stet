// Votes on three clocks. A time of day never stands still, so each reading is that clock's offset
// from the local one, in microseconds. The offset only moves as fast as the local clock drifts.

import ../voter { Config, Rate, Row, Source, Voter }

fn clock_voter() -> Voter {
  Voter(Config {
    // Each tolerance covers the clock's own error and half of the round trip to it.
    sources: [
      Source { name: "gps", tolerance: 50, max_age: 5m },
      Source { name: "office", tolerance: 500, max_age: 5m },
      Source { name: "internet", tolerance: 2000, max_age: 5m },
    ],
    rate: Rate { amount: 100, per: 1s },  // The local crystal is good to 100 parts per million.
    rows: [
      Row { min_independent: 2, agreement: :agreeing, max_width: 10_000, method: :median },
      Row { method: :no_answer },
    ],
  })
}

// `theirs` is what a clock said when the local one said `local`.
fn hear(edit voter: Voter, clock: Str, theirs: Moment, local: Moment) {
  voter.report(clock, (theirs - local).micros(), local)
}

fn tell_time(edit voter: Voter, event: Str, local: Moment) {
  decision = voter.vote(local)
  Console.print("{event}\n{decision}")
  if decision.bounds is some(offset) {
    Console.print("it's between {local + offset.low * 1us} and {local + offset.high * 1us}\n")
  }
}

// The local clock starts 20 ms behind, and loses another 80 microseconds each second.
fn main() {
  var voter = clock_voter()
  start = Moment.epoch()
  hear(edit voter, "internet", start + 21_500us, start)
  hear(edit voter, "office", start + 48s + 24_000us, start + 48s)
  hear(edit voter, "gps", start + 64s + 25_100us, start + 64s)
  tell_time(edit voter, "the clocks were asked at different times", start + 64s)
  tell_time(edit voter, "none has answered for a minute", start + 124s)

  later = start + 128s
  hear(edit voter, "internet", later + 31_000us, later)
  hear(edit voter, "office", later + 1s + 30_000us, later)
  hear(edit voter, "gps", later + 30_250us, later)
  tell_time(edit voter, "the office clock jumps by a second", later)
}
