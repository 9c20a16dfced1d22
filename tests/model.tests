// Compares the Voter with a slow, plain version that shares none of its code. The plain one counts
// in whole seconds, and finds majorities by trying every value that the truth could have.

import ../voter { Agreement, Config, Grade, Method, Row, Source, Status, Voter }
import ./helpers { second }

type Pick = Int where 0 <= it < 5
type Value = Int where 0 <= it <= 9
type Small = Int where 0 <= it <= 2
type Offset = Int where -3 <= it <= 3

data Plan { group: Pick, tolerance: Small, max_age: Small, max_lead: Small, probation: Small }

// In a sweep, a second passes, every source reports, and there's a vote.
type Step =
  | report(Pick, Value, Offset)
  | take_out(Pick)
  | put_back(Pick)
  | vote(Offset)
  | sweep([Value; 5])

data Plain {
  plan: Plan,
  is_out: Bool = false,
  value: Int = 0,
  time: Int? = none,
  is_counted: Bool = true,
  owes: Int = 0,
  was_outvoted: Bool = false,
}

fn Plain.hear(edit self, value: Int, time: Int) {
  before = @time else -1_000_000
  if time > before { @is_counted = false }
  if time >= before {
    @value = value
    @time = time
  }
}

fn Plain.problem(self, now: Int) -> Text? {
  if @is_out { return "out" }
  time = @time else return "silent"
  if time < now - @plan.max_age { return "stale" }
  if time > now + @plan.max_lead { return "early" }
  none
}

fn agree(a: Plain, b: Plain) -> Bool {
  (a.value - b.value).abs() <= a.plan.tolerance + b.plan.tolerance
}

fn group_count(sources: [Plain]) -> Int { Set.of(sources.map(source => source.plan.group)).size }

fn majority_members(voters: [Plain]) -> List<Plain> {
  var members = List<Plain>()
  for truth in -2..=11 {
    right = voters.filter(voter => (voter.value - truth).abs() <= voter.plan.tolerance)
    if group_count(right) > 1 and group_count(right) * 2 > group_count(voters) {
      members.extend(right)
    }
  }

  members
}

// Returns a word for each source's status, and the sources that were accepted.
fn plain_vote(edit sources: List<Plain>, now: Int) -> (List<Text>, List<Plain>) {
  majority = majority_members(sources.filter(each => each.problem(now) is none and each.owes == 0))
  var words = List<Text>(), accepted = List<Plain>()
  for source in sources {
    is_outvoted = majority.size > 0 and majority.all(member => not agree(member, source))
    word: Text = source.problem(now) else {
      if is_outvoted { "outvoted" } else if source.owes > 0 { "waiting" } else { "in" }
    }

    if word == "in" { accepted.push(source) }
    words.push(word)
  }

  for at, edit source in sources {
    if words[at] == "outvoted" { source.was_outvoted = true }
    is_confirmed =
      accepted.any(other => other.plan.group != source.plan.group and agree(other, source))
    if words[at] is "stale" | "early" | "outvoted"
        or (words[at] == "waiting" and source.was_outvoted and not is_confirmed) {
      source.owes = source.plan.probation
    } else if words[at] == "waiting" and not source.is_counted {
      source.owes -= 1
    }

    if source.owes == 0 { source.was_outvoted = false }
    if source.time is some(time) and time > now + source.plan.max_lead { source.time = none }
    source.is_counted = true
  }

  (words, accepted)
}

fn plain_combine(method: Method, values: [Int]) -> Int {
  sorted = values.sorted()
  half = sorted.size / 2
  exact = match method {
    :lowest => F64(sorted[0])
    :highest => F64(sorted[sorted.size - 1])
    :average => F64(sorted.sum()) / F64(sorted.size)
    :median if sorted.size % 2 == 1 => F64(sorted[half])
    :median => F64(sorted[half - 1] + sorted[half]) / 2.0
    :no_answer => panic("the model's rows all answer")
  }

  (exact + 0.5).floor().to_int() else panic("the values are small")
}

// Returns the row, the value and the grade, under the table that `config_of` makes.
fn plain_outcome(accepted: [Plain], methods: [Method; 3]) -> (Int, Int?, Grade) {
  groups = group_count(accepted)
  is_agreed = accepted.all(a => accepted.all(b => agree(a, b)))
  row = if groups >= 3 {
    0
  } else if accepted.size >= 2 and not is_agreed {
    1
  } else if groups >= 1 and is_agreed {
    2
  } else {
    3
  }

  if row == 3 or methods[row] == :no_answer { return (row, none, :unavailable) }

  var voices = List<Int>()
  for group in 0..5 {
    values = accepted.filter(source => source.plan.group == group).map(source => source.value)
    if values.size > 0 { voices.push(plain_combine(methods[row], values)) }
  }

  grade: Grade = if not is_agreed {
    :disputed
  } else if groups == 1 {
    :unconfirmed
  } else if accepted.size < 5 {
    :degraded
  } else {
    :full
  }

  (row, plain_combine(methods[row], voices), grade)
}

fn config_of(plans: [Plan], methods: [Method; 3]) -> Config {
  var sources = List<Source>(), common_causes = List.filled(5, List<Text>())
  for at, plan in plans {
    common_causes[plan.group].push("{at}")
    sources.push(Source {
      name: "{at}",
      tolerance: plan.tolerance,
      max_age: plan.max_age * 1s,
      max_lead: plan.max_lead * 1s,
      probation_readings: plan.probation,
    })
  }

  rows: List<Row> = [
    Row { min_independent: 3, method: methods[0] },
    Row { min_healthy: 2, agreement: :disagreeing, method: methods[1] },
    Row { min_independent: 1, agreement: :agreeing, method: methods[2] },
    Row { method: :no_answer },
  ]

  Config { sources, common_causes, rows }
}

table word_for(status: Status) -> Text {
  :accepted        => "in"
  :out_of_service  => "out"
  :no_reading      => "silent"
  :stale(_)        => "stale"
  :future_dated(_) => "early"
  :outvoted(_)     => "outvoted"
  :on_probation    => "waiting"
}

test "a Voter agrees with the plain version" (
  plans: [Plan; 5],
  methods: [Method; 3],
  steps: List<Step>,
) {
  var voter = Voter(config_of(plans, methods)), model = plans.map(plan => Plain { plan }), now = 0
  for step in steps {
    match step {
      :report(at, value, offset) => {
        voter.report("{at}", value, second(now + offset))
        model[at].hear(value, now + offset)
      }
      :take_out(at) => {
        voter.take_out_of_service("{at}")
        model[at] = Plain {
          ..model[at],
          is_out: true,
          owes: plans[at].probation,
          was_outvoted: false,
        }
      }
      :put_back(at) => {
        voter.return_to_service("{at}")
        if model[at].is_out {
          model[at] = Plain { ..model[at], is_out: false, is_counted: true }
        }
      }
      :vote(offset) => now += offset  // The clock can go backward too.
      :sweep(values) => {
        now += 1
        for at, value in values {
          voter.report("{at}", value, second(now))
          model[at].hear(value, now)
        }
      }
    }

    if step is not :vote(_) | :sweep(_) { continue }
    decision = voter.vote(second(now))
    (words, accepted) = plain_vote(edit model, now)
    (row, value, grade) = plain_outcome(accepted, methods)
    expect decision.verdicts.map(verdict => word_for(verdict.status)) == words
    expect decision.row == row and decision.value == value and decision.grade == grade
    for at, verdict in decision.verdicts {
      passed = verdict.probation?.passed else plans[at].probation
      expect plans[at].probation - passed == model[at].owes
    }
  }
}

test "one outvoted number is as good as another" (
  plans: [Plan; 5],
  methods: [Method; 3],
  values: [Value; 5],
  at: Pick,
  other: Int,
) {
  var first = Voter(config_of(plans, methods))
  for source, value in values { first.report("{source}", value, second(0)) }
  var changed = copy first
  changed.report("{at}", other, second(0))

  a = first.vote(second(0))
  b = changed.vote(second(0))
  if a.verdicts[at].status is :outvoted(_) and b.verdicts[at].status is :outvoted(_) {
    expect a.value == b.value and a.grade == b.grade and a.row == b.row
  }
}
