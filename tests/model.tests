// Compares the Voter with a slow, plain version that shares none of its code. The plain one counts
// in whole seconds, and finds majorities by trying every value that the truth could have.

import ../voter {
  Agreement, Bounds, Config, Dissenter, Grade, Method, Rate, Row, Source, Status, TableError, Voter,
  WidthLimit,
}
import ./helpers { second }

// Some of these are easy to mistake for each other.
const names: List<Text> = ["a", "A", "ab", "b", "B", "a ", "c", "d"]

type Pick = Int where 0 <= it < 8
type Value = Int where 0 <= it <= 9
type Small = Int where 0 <= it <= 2
type Count = Int where 0 <= it <= 6
type Seconds = Int where 1 <= it <= 3
type Width = Int where 0 <= it <= 12
type Offset = Int where -3 <= it <= 3

data Plan { group: Pick, tolerance: Small, max_age: Small, max_lead: Small, probation: Count }
data RatePlan { amount: Small, seconds: Seconds }
data RowPlan { groups: Count, sources: Count, agreement: Agreement, width: Width?, method: Method }

// In a sweep, a second passes, every source reports, and there's a vote. A calm is several sweeps
// in which the sources agree, so that long probations end too.
type Step =
  | report(Pick, Value, Offset)
  | take_out(Pick)
  | put_back(Pick)
  | vote(Offset)
  | sweep([Value; 8])
  | calm(Value, Count)

data Plain {
  name: Text,
  plan: Plan,
  is_out: Bool = false,
  value: Int = 0,
  time: Int? = none,
  // The time of each vote that has seen the reading.
  seen_by: List<Int> = [],
  // As of the latest vote, and only if that found the reading fresh.
  margin: Int = 0,
  withdrawn_time: Int? = none,
  // The time of each reading that a vote saw and didn't drop, in the order that they came.
  kept_times: List<Int> = [],
  // Whether a vote has found the last of those ahead.
  is_set_back: Bool = false,
  // After a drop, reports up to this time are ignored, until a later one is taken.
  ignores_until: Int? = none,
  is_counted: Bool = true,
  owes: Int = 0,
  was_outvoted: Bool = false,
}

fn Plain.hear(edit self, value: Int, time: Int) {
  if @withdrawn_time is some(withdrawn) and time <= withdrawn { return }
  if @ignores_until is some(last) and time <= last { return }
  @ignores_until = none
  before = @time else -1_000_000
  if time > before {
    @is_counted = false
    @seen_by.clear()
  }

  if time >= before {
    @value = value
    @time = time
  }
}

// Ends a vote, which forgets whatever is dated after `limit`.
fn Plain.drop_after(edit self, limit: Int) {
  is_held_ahead = @time is some(time) and time > limit
  is_withdrawn_ahead = @withdrawn_time is some(time) and time > limit
  if is_held_ahead { @time = none }
  if is_withdrawn_ahead { @withdrawn_time = none }
  if @time is some(time) and not @is_counted {
    @kept_times.push(time)
    @is_set_back = false
  }

  if is_held_ahead or is_withdrawn_ahead { @ignores_until = @kept_times.last() }
  if @kept_times.last() is some(time) and time > limit { @is_set_back = true }
  if @is_set_back { @ignores_until = none }
}

fn Plain.problem(self, now: Int) -> Text? {
  if @is_out { return "out" }
  time = @time else return "silent"
  if time < now - @plan.max_age { return "stale" }
  if @seen_by.first() is some(vote) and vote < now - @plan.max_age { return "stale" }
  if time > now + @plan.max_lead { return "early" }
  none
}

fn Plain.margin_at(self, now: Int, rate: RatePlan) -> Int {
  time = @time else panic("a fresh reading has a time")
  var change = 0
  while change * rate.seconds < rate.amount * (now - time).abs() { change += 1 }
  @plan.tolerance + change
}

// The reading that's held is on the list too, once a vote has seen it.
fn Plain.previous_time(self) -> Int? { @kept_times.get(@kept_times.size - 1 - Int(@is_counted)) }

fn Plain.is_confirmed(self, accepted: [Plain]) -> Bool {
  others = accepted.filter(other => other.plan.group != @plan.group)
  if others.any(other => (other.value - @value).abs() <= @margin + other.plan.tolerance) {
    return true
  }

  previous = @previous_time() else return false
  group_count(others) >= 2
    and others.all(other => agree(self, other))
    and others.any(other => other.time is some(time) and time > previous)
}

fn agree(a: Plain, b: Plain) -> Bool { (a.value - b.value).abs() <= a.margin + b.margin }

fn group_count(sources: [Plain]) -> Int { Set.of(sources.map(source => source.plan.group)).size }

fn majority_members(voters: [Plain]) -> List<Plain> {
  var members = List<Plain>(), largest = 0
  for truth in -6..=15 {
    right = voters.filter(voter => (voter.value - truth).abs() <= voter.margin)
    size = group_count(right)
    if size < 2 or size * 2 <= group_count(voters) or size < largest { continue }
    if size > largest { members.clear() }
    largest = size
    members.extend(right)
  }

  members
}

fn names_of(members: [Plain]) -> Text {
  names.filter(name => members.any(member => member.name == name)).join(",")
}

// Returns a word for each source's status, and the sources that were accepted.
fn plain_vote(edit sources: List<Plain>, now: Int, rate: RatePlan) -> (List<Text>, List<Plain>) {
  for edit source in sources {
    if source.problem(now) is none { source.margin = source.margin_at(now, rate) }
  }

  majority = majority_members(sources.filter(each => each.problem(now) is none and each.owes == 0))
  var words = List<Text>(), accepted = List<Plain>()
  for source in sources {
    is_outvoted = majority.size > 0 and majority.all(member => not agree(member, source))
    word: Text = source.problem(now) else {
      if is_outvoted {
        "outvoted by {names_of(majority)}"
      } else if source.owes > 0 {
        "waiting"
      } else {
        "in"
      }
    }

    if word == "in" { accepted.push(source) }
    words.push(word)
  }

  for at, edit source in sources {
    is_outvoted = words[at].starts_with("outvoted")
    if is_outvoted { source.was_outvoted = true }
    if is_outvoted
        or words[at] is "stale" | "early"
        or (words[at] == "waiting" and source.was_outvoted and not source.is_confirmed(accepted)) {
      source.owes = source.plan.probation
    } else if words[at] == "waiting" and not source.is_counted {
      source.owes -= 1
    }

    if source.owes == 0 { source.was_outvoted = false }
    source.seen_by.push(now)
    source.drop_after(now + source.plan.max_lead)
    source.is_counted = true
  }

  (words, accepted)
}

fn plain_combine(method: Method, values: [Int]) -> Int {
  sorted = values.sorted()
  half = sorted.size / 2
  exact = match method {
    :lowest => F64(sorted[0])
    :highest => F64(sorted[sorted.size - 1])
    :average => F64(sorted.sum()) / F64(sorted.size)
    :median if sorted.size % 2 == 1 => F64(sorted[half])
    :median => F64(sorted[half - 1] + sorted[half]) / 2.0
    :no_answer => panic("no value is asked of a row that gives no answer")
  }

  (exact + 0.5).floor().to_int() else panic("the values are small")
}

fn plain_fits(row: Row, sources: Int, groups: Int, is_agreed: Bool) -> Bool {
  ruled_out: Agreement = if is_agreed { :disagreeing } else { :agreeing }
  sources >= row.min_healthy and groups >= row.min_independent and row.agreement != ruled_out
}

fn plain_value(method: Method, accepted: [Plain]) -> Int {
  var voices = List<Int>()
  for group in 0..8 {
    values = accepted.filter(source => source.plan.group == group).map(source => source.value)
    if values.size > 0 { voices.push(plain_combine(method, values)) }
  }

  plain_combine(method, voices)
}

fn is_narrow_enough(row: Row, accepted: [Plain]) -> Bool {
  limit = row.max_width else return true
  bounds = plain_bounds(accepted) else return false
  var ends: List<Int> = [bounds.low, bounds.high]
  if row.method != :no_answer { ends.push(plain_value(row.method, accepted)) }
  ends.all(a => ends.all(b => a - b <= limit))
}

// Tries every situation that has a source in it.
fn plain_hides(all_earlier: [Row], later: Row) -> Bool {
  earlier = all_earlier.filter(row => match (row.max_width, later.max_width) {
    (none, _) => true
    (some(first), some(second_limit)) =>
      first >= second_limit and (row.method is :median | :no_answer or row.method == later.method)
    else => false
  })

  for sources in 1..=8 {
    for groups in 1..=sources {
      for is_agreed in [true, sources == 1] {
        if plain_fits(later, sources, groups, is_agreed)
            and not earlier.any(row => plain_fits(row, sources, groups, is_agreed)) {
          return false
        }
      }
    }
  }

  true
}

fn plain_allows(earlier: [Row], row: Row) -> Bool {
  needs_a_source = row.max_width is not none or not plain_fits(row, 0, 0, true)
  needs_a_source and not plain_hides(earlier, row)
}

fn row_of(plan: RowPlan) -> Row {
  Row {
    min_independent: plan.groups,
    min_healthy: plan.sources,
    agreement: plan.agreement,
    max_width: plan.width.map(width => WidthLimit(width)),
    method: plan.method,
  }
}

// Puts the planned rows ahead of three usual ones, and leaves out any that would be refused.
fn table_of(plans: [RowPlan], methods: [Method; 3]) -> List<Row> {
  var wanted = plans.map(row_of)
  wanted.push(Row { min_independent: 3, method: methods[0] })
  wanted.push(Row { min_healthy: 2, agreement: :disagreeing, method: methods[1] })
  wanted.push(Row { min_independent: 1, agreement: :agreeing, method: methods[2] })

  var rows = List<Row>()
  for row in wanted {
    if plain_allows(rows, row) { rows.push(row) }
  }

  rows.push(Row { method: :no_answer })
  rows
}

// Walks in from each side until half of the groups reach that far out.
fn plain_bounds(accepted: [Plain]) -> Bounds? {
  if accepted.is_empty() { return none }
  groups = group_count(accepted)
  var low = -6, high = 15
  while 2 * group_count(accepted.filter(one => one.value - one.margin <= low)) < groups { low += 1 }
  while 2 * group_count(accepted.filter(one => one.value + one.margin >= high)) < groups {
    high -= 1
  }

  Bounds { low, high }
}

// Returns the row, the value and the grade.
fn plain_outcome(accepted: [Plain], total: Int, rows: [Row]) -> (Int, Int?, Grade) {
  groups = group_count(accepted)
  is_agreed = accepted.all(a => accepted.all(b => agree(a, b)))
  row = rows.find_where(
    each => plain_fits(each, accepted.size, groups, is_agreed) and is_narrow_enough(each, accepted)
  ) else panic("the last row always fits")
  method = rows[row].method
  if method == :no_answer { return (row, none, :unavailable) }

  grade: Grade = if not is_agreed {
    :disputed
  } else if groups == 1 {
    :unconfirmed
  } else if accepted.size < total {
    :degraded
  } else {
    :full
  }

  (row, plain_value(method, accepted), grade)
}

fn opponents(source: Plain, accepted: [Plain]) -> List<Plain> {
  accepted.filter(other => not agree(source, other))
}

// Narrows the sources down one test at a time, and names one if it's all that's left.
fn plain_dissenter(accepted: [Plain]) -> Dissenter? {
  if accepted.size == 2 or group_count(accepted) == 2 { return none }
  var left = accepted.filter(source => opponents(source, accepted).size > 0)
  most = try left.map(source => group_count(opponents(source, accepted))).max()
  left.retain(source => group_count(opponents(source, accepted)) == most)
  median = plain_value(:median, accepted)
  furthest = left.map(source => (source.value - median).abs()).max()
  left.retain(source => (source.value - median).abs() == furthest)

  [named] = left else return none
  Dissenter {
    source: named.name,
    disagrees_with: opponents(named, accepted).map(other => other.name),
  }
}

fn config_of(plans: [Plan], rows: [Row]) -> Config {
  var sources = List<Source>(), common_causes = List.filled(8, List<Text>())
  for at, plan in plans {
    common_causes[plan.group].push(names[at])
    sources.push(Source {
      name: names[at],
      tolerance: plan.tolerance,
      max_age: plan.max_age * 1s,
      max_lead: plan.max_lead * 1s,
      probation_readings: plan.probation,
    })
  }

  Config { sources, common_causes, rows }
}

fn word_for(status: Status) -> Text {
  match status {
    :accepted => "in"
    :out_of_service => "out"
    :no_reading => "silent"
    :stale(_) => "stale"
    :future_dated(_) => "early"
    :outvoted(majority) => "outvoted by {majority.join(",")}"
    :on_probation => "waiting"
  }
}

fn with_calms_as_sweeps(steps: [Step]) -> List<Step> {
  steps.flat_map(step => match step {
    :calm(value, length) => List.filled(length + 1, Step.sweep([value; 8]))
    else => List.filled(1, step)
  })
}

test "a Voter agrees with the plain version" (
  all_plans: [Plan; 8],
  unused: Pick,
  row_plans: List<RowPlan>,
  methods: [Method; 3],
  steps: List<Step>,
  moving: RatePlan,
) {
  plans = all_plans[unused..]
  rows = table_of(row_plans, methods)
  rate = each(RatePlan { amount: 0, seconds: 1 }, moving)
  var config = config_of(plans, rows), now = 0
  if rate.amount > 0 {
    config.rate = Rate { amount: rate.amount, per: rate.seconds * 1s }
  }

  var voter = Voter(config)
  var model = List.filled_by(plans.size, at => Plain { name: names[at], plan: plans[at] })
  for step in with_calms_as_sweeps(steps) {
    match step {
      :report(pick, value, offset) => {
        at = pick % plans.size
        voter.report(names[at], value, second(now + offset))
        model[at].hear(value, now + offset)
      }
      :take_out(pick) => {
        at = pick % plans.size
        voter.take_out_of_service(names[at])
        model[at] = Plain {
          ..model[at],
          is_out: true,
          owes: plans[at].probation,
          was_outvoted: false,
        }
      }
      :put_back(pick) => {
        at = pick % plans.size
        voter.return_to_service(names[at])
        if model[at].is_out {
          withdrawn_time = model[at].time else model[at].withdrawn_time
          model[at] = Plain { ..model[at], is_out: false, time: none, withdrawn_time }
        }
      }
      :vote(offset) => now += offset  // The clock can go backward too.
      :sweep(values) => {
        now += 1
        for at, value in values[..plans.size] {
          voter.report(names[at], value, second(now))
          model[at].hear(value, now)
        }
      }
      :calm(_, _) => panic("calms were turned into sweeps")
    }

    if step is not :vote(_) | :sweep(_) { continue }
    decision = voter.vote(second(now))
    (words, accepted) = plain_vote(edit model, now, rate)
    (row, value, grade) = plain_outcome(accepted, plans.size, rows)
    expect decision.verdicts.map(verdict => word_for(verdict.status)) == words
    expect decision.row == row and decision.value == value and decision.grade == grade
    expect decision.bounds == plain_bounds(accepted)
    expect decision.likely_at_fault == plain_dissenter(accepted)
    for at, verdict in decision.verdicts {
      passed = verdict.probation?.passed else plans[at].probation
      expect plans[at].probation - passed == model[at].owes
      if words[at] == "silent" { expect verdict.reading is none }
      is_fresh = words[at] is not "out" | "silent" | "stale" | "early"
      expect verdict.margin == if is_fresh { some(model[at].margin) } else { none }
    }
  }
}

// In a history, most sources are soon on probation. Here they all start in the vote.
test "a first vote names the same source as the plain version, and prints its line" (
  all_plans: [Plan; 8],
  values: [Value; 8],
  method: Method,
  unused: Pick,
) {
  groups = each(1, 2, 3, 8)
  plans = all_plans[unused..].map(plan => Plan { ..plan, group: plan.group % groups })
  rows: List<Row> = [Row { min_healthy: 1, method }, Row { method: :no_answer }]
  var voter = Voter(config_of(plans, rows))
  var model = List.filled_by(plans.size, at => Plain { name: names[at], plan: plans[at] })
  for at, value in values[..plans.size] {
    voter.report(names[at], value, second(0))
    model[at].hear(value, 0)
  }

  decision = voter.vote(second(0))
  (_, accepted) = plain_vote(edit model, 0, RatePlan { amount: 0, seconds: 1 })
  expected = plain_dissenter(accepted)
  expect decision.likely_at_fault == expected

  lines = "{decision}".lines().filter(line => line.contains("likely at fault"))
  expect lines.size == Int(expected is not none)
  if expected is some(named) { expect lines[0].starts_with("  {named.source}: read ") }
}

test "a row is refused just when the plain version refuses it" (plans: List<RowPlan>) {
  is_one_method = each(false, true)
  var rows = List<Row>()
  for plan in plans {
    // The plain version only knows the rule for a no_answer row that needs a source.
    drawn = row_of(plan)
    row = if not is_one_method and plain_allows([], drawn) {
      drawn
    } else {
      Row { ..drawn, method: :median }
    }

    config = config_of([], rows + [row, Row { method: :no_answer }])
    if plain_allows(rows, row) {
      _ = Voter(config)
      rows.push(row)
    } else {
      expect Voter(config) fails TableError(_)
    }
  }
}

test "one outvoted number is as good as another" (
  all_plans: [Plan; 8],
  unused: Pick,
  methods: [Method; 3],
  values: [Value; 8],
  pick: Pick,
  other: Int,
) {
  plans = all_plans[unused..]
  at = pick % plans.size
  var first = Voter(config_of(plans, table_of([], methods)))
  for source, value in values[..plans.size] { first.report(names[source], value, second(0)) }
  var changed = copy first
  changed.report(names[at], other, second(0))

  a = first.vote(second(0))
  b = changed.vote(second(0))
  if a.verdicts[at].status is :outvoted(_) and b.verdicts[at].status is :outvoted(_) {
    expect a.value == b.value and a.grade == b.grade and a.row == b.row and a.bounds == b.bounds
    expect a.likely_at_fault == b.likely_at_fault
  }
}

test "a vote goes the same way without any of the sources that it leaves out" (
  groups: [Pick; 8],
  tolerances: [Small; 8],
  values: [Value; 8],
  unused: Pick,
  methods: [Method; 3],
) {
  plans = List.filled_by(8 - unused, at => Plan {
    group: groups[at],
    tolerance: tolerances[at],
    max_age: 0,
    max_lead: 0,
    probation: 1,
  })

  var voter = Voter(config_of(plans, table_of([], methods)))
  for at, value in values[..plans.size] { voter.report(names[at], value, second(0)) }
  var whole = copy voter
  a = whole.vote(second(0))

  // They're taken out one after another, and the rest mustn't notice.
  for gone, left_out in a.verdicts {
    if left_out.status is :accepted { continue }
    voter.take_out_of_service(names[gone])
    var fewer = copy voter
    b = fewer.vote(second(0))
    expect a.value == b.value and a.grade == b.grade and a.row == b.row and a.bounds == b.bounds
    expect a.likely_at_fault == b.likely_at_fault
    for at, verdict in b.verdicts {
      expect verdict.status is :out_of_service or verdict == a.verdicts[at]
    }
  }
}
