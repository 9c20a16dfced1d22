// Rules about whole histories. Each is a function that makes the public calls on a Voter in any
// state, watches one source from outside, and is proved to return true. The rules on which readings
// count are in reading_histories.stet, and those on probation are in probation_histories.stet.

import ./rules/channels { Channel }
import ./rules/ballots { Ballot }
import ./rules/verdicts { accepted_ballots }
import ./voter {
  Probation, Reading, Source, Status, Verdict, Voter, are_within_margins,
  none_is_outvoted_while_all_are_right,
}

// A function that panicked would keep its claim without checking anything.
must only panic explicitly

part reading_histories, probation_histories

pub type Call = report(Text, Reading) | take_out(Text) | put_back(Text) | vote(Moment)

// Returns the time of a vote, for the caller to make and watch.
fn make_unless_a_vote(edit voter: Voter, call: Call) -> Moment? {
  match call {
    :report(name, reading) => voter.report(name, reading.value, reading.at) catch _ {}
    :take_out(name) => voter.take_out_of_service(name) catch _ {}
    :put_back(name) => voter.return_to_service(name) catch _ {}
    :vote(now) => return now
  }

  none
}
