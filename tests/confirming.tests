// How a source that was outvoted is confirmed, by one source or by all of the others.

import ../voter { Bounds, Config, Decision, Rate, Row, Source, Voter }
import ./helpers {
  has_passed, margins, moment, moving, report_all, round, second, statuses, triplex,
  with_c_outvoted,
}

test "an outvoted source can't get back in by outlasting the others" {
  var voter = with_c_outvoted(triplex(), 0)
  for time in 3..10 {
    expect has_passed(round(edit voter, time, 100, none, 500), "c", :outvoted, 0)
  }

  // Nor by going stale itself.
  _ = voter.vote(second(20))
  for time in 21..30 {
    expect round(edit voter, time, none, none, 500).value is none
  }

  // Someone has to vouch for it by taking it out of service, and then returning it.
  voter.take_out_of_service("c")
  voter.return_to_service("c")
  for time in 30..33 {
    expect round(edit voter, time, none, none, 500).value is none
  }

  expect round(edit voter, 33, none, none, 500).value == 500
}

test "an outvoted source can be confirmed by one independent source, but not by its twin" {
  var voter = with_c_outvoted(Config { ..triplex(), common_causes: [["a", "c"]] }, 0)
  expect has_passed(round(edit voter, 1, 100, 100, 100), "c", :outvoted, 1)
  voter.take_out_of_service(each("a", "b"))
  decision = round(edit voter, 2, 100, 100, 100)
  expect has_passed(
    decision,
    "c",
    :outvoted,
    if statuses(decision)[1] == :accepted { 2 } else { 0 },
  )
}

test "an old reading doesn't vouch for a source that was outvoted" {
  var voter = with_c_outvoted(moving(), 10)
  report_all(edit voter, [("a", 100, 11s), ("c", 200, 11s)])
  first = voter.vote(moment(11s))
  expect margins(first) == [5, 105, 5] and has_passed(first, "c", :outvoted, 0)
  expect first.value == 100 and first.grade == :degraded and first.row == 1
  expect first.bounds == Bounds { low: -5, high: 205 }

  report_all(edit voter, [("a", 100, 12s), ("c", 130, 11.8s)])
  next = voter.vote(moment(12s))
  expect margins(next) == [5, 205, 25] and has_passed(next, "c", :outvoted, 1)
}

test "one source confirms another within that one's margin plus its own tolerance, and no further" {
  var voter = with_c_outvoted(moving(), 10)
  voter.take_out_of_service("b")
  c = each(69, 70, 130, 131)
  report_all(edit voter, [("a", 100, 11s), ("c", c, 11.8s)])
  expect has_passed(voter.vote(moment(12s)), "c", :outvoted, if c is 70 | 130 { 1 } else { 0 })
}

test "all of the others confirm a source within both margins, so a small fault can hide there" {
  var voter = with_c_outvoted(moving(), 10)
  c = each(-31, -30, 69, 131, 230, 231)
  report_all(edit voter, [("a", 100, 11s), ("c", c, 11.8s)])
  expect has_passed(voter.vote(moment(12s)), "c", :outvoted, if c is -31 | 231 { 0 } else { 1 })
}

// The three clocks report in turn, and the vote is at `time`, as gps reports.
fn hear_the_clocks(edit voter: Voter, time: Int, gps_error: Int = 0) -> Decision {
  voter.report("internet", 20_000 + 80 * (time - 64), second(time - 64))
  voter.report("office", 20_000 + 80 * (time - 16), second(time - 16))
  voter.report("gps", 20_000 + 80 * time + gps_error, second(time))
  voter.vote(second(time))
}

test "an exact clock gets back in after one spike, though its offset drifts" {
  var voter = Voter(Config {
    sources: [
      Source { name: "gps", tolerance: 50, max_age: 5m },
      Source { name: "office", tolerance: 500, max_age: 5m },
      Source { name: "internet", tolerance: 2000, max_age: 5m },
    ],
    rate: Rate { amount: 100, per: 1s },
    rows: [
      Row { min_independent: 2, agreement: :agreeing, max_width: 10_000, method: :median },
      Row { method: :no_answer },
    ],
  })

  expect hear_the_clocks(edit voter, 64).grade == :full
  expect statuses(hear_the_clocks(edit voter, 128, 1_000_000))[0] is :outvoted(_)
  for passed in 1..=3 {
    expect has_passed(hear_the_clocks(edit voter, 128 + 64 * passed), "gps", :outvoted, passed)
  }

  back = hear_the_clocks(edit voter, 384)
  expect back.value == 49_440 and back.grade == :full
  expect back.bounds == Bounds { low: 47_340, high: 51_540 }
}

type Lack = nothing | a_later_reading | agreement_with_all | two_groups

test "agreeing by margins confirms a source, given two other groups and a later reading" {
  var voter = with_c_outvoted(moving(), 10)
  lack = each(Lack.all)
  if lack != :a_later_reading { voter.report("b", 100, second(10) + 0.3s) }
  if lack == :agreement_with_all { voter.report("a", 100, second(11)) }
  if lack == :two_groups { voter.take_out_of_service("a") }
  voter.report("c", 170, second(11))
  expect has_passed(voter.vote(second(11)), "c", :outvoted, if lack == :nothing { 1 } else { 0 })
}

test "the previous reading is the last one that a vote saw, and a correction doesn't move it" {
  var voter = with_c_outvoted(moving(), 10)
  voter.report("b", 100, second(10) + 0.3s)
  voter.report("c", 150, second(10) + 0.8s)
  voter.report("c", 170, second(11))
  expect has_passed(voter.vote(second(11)), "c", :outvoted, 1)

  voter.report("c", 171, second(11))
  expect has_passed(voter.vote(second(11)), "c", :outvoted, 1)

  // The others have said nothing since the reading that passed.
  voter.report("c", 175, second(11) + 0.1s)
  expect has_passed(voter.vote(second(11) + 0.1s), "c", :outvoted, 0)
}

test "a reading that's dropped as soon as it's seen isn't the previous one" {
  var voter = with_c_outvoted(moving(), 10)
  voter.report("c", 100, second(99))
  _ = voter.vote(second(10))
  voter.report("b", 100, second(10) + 0.3s)
  voter.report("c", 170, second(11))
  expect has_passed(voter.vote(second(11)), "c", :outvoted, 1)
}

test "a reading is still the previous one after our clock is set back past it" {
  var voter = Voter(moving())
  for name in ["a", "b"] { voter.report(name, 100, second(9)) }
  voter.report("c", 900, second(10))
  _ = voter.vote(second(10))
  expect statuses(voter.vote(second(10) - 1ms))[2] == :future_dated(1ms)

  later = each(0s, 1us)
  voter.report("b", 100, second(10) + later)
  voter.report("c", 170, second(11))
  expect has_passed(voter.vote(second(11)), "c", :outvoted, if later > 0s { 1 } else { 0 })
}

test "twins count as one of the two groups, and a source's own twin counts for nothing" {
  var one_group = with_c_outvoted(Config { ..moving(4), common_causes: [["a", "b"]] }, 10)
  one_group.take_out_of_service("d")
  one_group.report("b", 100, second(10) + 0.3s)
  one_group.report("c", 170, second(11))
  expect has_passed(one_group.vote(second(11)), "c", :outvoted, 0)

  // d disagrees with c, and may be the only one with a later reading.
  var twinned = with_c_outvoted(Config { ..moving(4), common_causes: [["c", "d"]] }, 10)
  has_b_reported = each(false, true)
  if has_b_reported { twinned.report("b", 100, second(10) + 0.3s) }
  twinned.report("d", 100, second(11))
  twinned.report("c", 170, second(11))
  expect has_passed(twinned.vote(second(11)), "c", :outvoted, Int(has_b_reported))
}

test "a fast gauge that was outvoted isn't confirmed by slow ones until the pressure settles" {
  var voter = with_c_outvoted(moving(), 10)
  for n in 0..30 {
    now = 11s + n * 100ms
    if n % 5 == 0 {
      report_all(edit voter, [("a", 100 + 10 * n, now), ("b", 100 + 10 * n, now)])
    }

    voter.report("c", 100 + 10 * n, moment(now))
    expect has_passed(
      voter.vote(moment(now)),
      "c",
      :outvoted,
      if n % 5 < 2 { n % 5 + 1 } else { 0 },
    )
  }

  report_all(edit voter, [("a", 400, 14s), ("b", 400, 14s)])
  for n in 0..=3 {
    voter.report("c", 400, moment(14s + n * 100ms))
    expect (voter.vote(moment(14s + n * 100ms)).grade == :full) == (n == 3)
  }
}

test "a fast gauge that's taken out and returned gets back in while the pressure moves" {
  var voter = with_c_outvoted(moving(), 10)
  voter.take_out_of_service("c")
  voter.return_to_service("c")
  report_all(edit voter, [("a", 100, 11s), ("b", 100, 11s)])
  for n in 0..=3 {
    voter.report("c", 100 + 10 * n, moment(11s + n * 100ms))
    expect (voter.vote(moment(11s + n * 100ms)).grade == :full) == (n == 3)
  }
}

type Percent = Int where -100 <= it <= 100
type Gap = Int where 1 <= it <= 60
type Other = Int where 0 <= it <= 2
type Accuracy = Int where 0 <= it <= 500
type Length = Int where 1 <= it <= 4

// Some seconds in which the quantity moves by `slope` in each, and then a reading that's off by
// this much of its source's tolerance.
data Turn { gap: Gap, slope: Percent, error: Percent }

// Another source reports, and then c, and then any of the others.
data Lap { first: (Other, Turn), own: Turn, rest: List<(Other, Turn)> }

data Plant { voter: Voter, now: Int = 10, truth: Int = 100 }

fn Plant.read(edit self, source: Source, turn: Turn) {
  @now += turn.gap
  @truth += turn.gap * turn.slope
  @voter.report(source.name, @truth + source.tolerance * turn.error / 100, second(@now))
}

fn Plant.vote(edit self) -> Decision { @voter.vote(second(@now)) }

test "a good source is back after exactly its probation, in whatever turns the sources report" (
  tolerances: [Accuracy; 4],
  length: Length,
  laps: [Lap; 5],
) {
  sources = List.filled_by(4, at => Source {
    name: ["a", "b", "c", "d"][at],
    tolerance: tolerances[at],
    max_age: 10_000h,
    probation_readings: length,
  })

  var config = Config { ..moving(), sources }
  if each(false, true) { config.common_causes = [["a", "d"]] }
  var plant = Plant { voter: Voter(config) }
  for source in sources {
    plant.voter.report(source.name, if source.name == "c" { 9000 } else { 100 }, second(10))
  }

  expect statuses(plant.vote())[2] is :outvoted(_)

  others = [sources[0], sources[1], sources[3]]
  for done, lap in laps {
    plant.read(others[lap.first.0], lap.first.1)
    plant.read(sources[2], lap.own)
    own = plant.vote()
    expect if done < length {
      has_passed(own, "c", :outvoted, done + 1)
    } else {
      own.grade == :full
    }

    for (other, turn) in lap.rest {
      plant.read(others[other], turn)
      later = plant.vote()
      expect if done + 1 < length {
        has_passed(later, "c", :outvoted, done + 1)
      } else {
        later.grade == :full
      }
    }
  }
}
