// Turns the verdicts of a vote into its value, its bounds, its grade, the row that was used and
// the source that's likely at fault.

import ./ballots { Ballot, all_agree, grouped }
import ./bounds { Bounds, find_bounds }
import ./dissenters { Dissenter, find_dissenter }
import ./methods { Method, combine_groups }
import ./rows { Row, Situation, Table }
import ./verdicts { Verdict, accepted_ballots }

part decision_laws

// From best to worst.
pub type Grade =
  | full         // Independent sources agree, and none was left out.
  | degraded     // Independent sources agree, but some source was left out.
  | unconfirmed  // Only one group is left.
  | disputed     // The accepted readings disagree, and no majority says which are wrong.
  | unavailable  // The table gave no answer.

pub data Decision {
  value: Int?,
  // Where the truth is, if any reading was accepted. The value may be outside them.
  bounds: Bounds?,
  grade: Grade,
  // The position in the table, from 0, of the row that chose the method.
  row: Size,
  method: Method,
  situation: Situation,
  // One for each source, in the order that they were given.
  verdicts: List<Verdict>,
  // Where to look first, if the accepted readings disagree and one of them stands out.
  likely_at_fault: Dissenter?,
}

// A line for the outcome, and then one for each source that was left out or is likely at fault.
pub Decision is Shown {
  fn text(self) -> Text {
    outcome = if @value is some(value) { "{value} by {@method.name}" } else { "no answer" }
    counts = "{@situation.healthy} healthy, {@situation.independent} independent"
    range = if @bounds is some(known) { ", bounds {known.low} to {known.high}" } else { "" }
    var text = "{outcome}, {@grade.name} (row {@row}: {counts}{range})"
    for verdict in @verdicts {
      if verdict.status is not :accepted {
        text.add("\n  {verdict}")
      } else if @likely_at_fault is some(named) and named.source == verdict.source.name {
        text.add("\n  {verdict.as_likely_at_fault(named.disagrees_with)}")
      }
    }

    text
  }
}

pub fn decide(table: Table, take verdicts: List<Verdict>) -> Decision {
  claim result.verdicts == old verdicts
  claim follows(result, table) and result.situation.is_possible()
  claim is_in_accepted_range(result)
  claim has_the_right_situation(result)
  claim has_the_right_grade(result)
  claim has_the_methods_value(result)
  claim has_the_right_bounds(result)
  claim names_the_right_source(result)

  accepted = accepted_ballots(verdicts)
  groups = grouped(accepted)
  values = values_of(groups)
  range = find_bounds(groups)
  situation = situation_of(accepted, groups, range)

  proof the_median_is_within_the_bounds(groups)
  row = table.choose(situation, method => stretched_width(range, method, values))
  method = table.rows[row].method
  value = combine_groups(method, values)
  proof the_value_is_in_range(method, accepted)

  proof two_lists_are_two_groups(accepted)
  is_everyone = accepted.size == verdicts.size
  grade = grade_of(value is not none, situation.is_agreed, situation.independent, is_everyone)

  // The row's own value won't do here, since a faulty source may have given it.
  likely_at_fault = if not situation.is_agreed and combine_groups(:median, values) is some(median) {
    find_dissenter(accepted, groups, median)
  } else {
    none
  }

  Decision { value, bounds: range, grade, row, method, situation, verdicts, likely_at_fault }
}

fn situation_of(accepted: [Ballot], groups: [List<Ballot>], range: Bounds?) -> Situation {
  Situation {
    healthy: accepted.size,
    independent: groups.size,
    is_agreed: all_agree(accepted),
    width: range?.width(),
  }
}

fn values_of(groups: [List<Ballot>]) -> List<List<Int>> {
  claim result.size == groups.size
  claim every at, values in result { values == groups[at].map(ballot => ballot.value) }

  groups.map(group => group.map(ballot => ballot.value))
}

// The width that a row's limit applies to, which takes in the value that its method would give.
fn stretched_width(range: Bounds?, method: Method, values: [List<Int>]) -> u64? {
  known = try range
  if method.can_leave_the_bounds() and combine_groups(method, values) is some(value) {
    known.stretched_to(value).width()
  } else {
    known.width()
  }
}

table grade_of(has_value: Bool, is_agreed: Bool, independent: Size, is_everyone: Bool) -> Grade {
  false | _     | _     | _     => :unavailable
  _     | false | _     | _     => :disputed
  _     | _     | 0..=1 | _     => :unconfirmed
  _     | _     | _     | false => :degraded
  _     | _     | _     | true  => :full
}

// The first row that fits is used, and there's a value unless that row says otherwise.
pub spec fn follows(decision: Decision, table: Table) -> Bool {
  decision.row < table.rows.size
    and is_fitting(table.rows[decision.row], decision)
    and (every earlier in table.rows[..decision.row] { not is_fitting(earlier, decision) })
    and decision.method == table.rows[decision.row].method
    and (decision.value is none) == (decision.method == :no_answer)
}

// The row's conditions hold, and any limit covers the bounds and its own method's value together.
spec fn is_fitting(row: Row, decision: Decision) -> Bool {
  row.fits(decision.situation)
    and if row.max_width is some(limit)
        and decision.bounds is some(range)
        and value_by(row.method, decision) is some(value) {
          max(range.high, value) - min(range.low, value) <= limit
        }
}

pub spec fn value_by(method: Method, decision: Decision) -> Int? {
  combine_groups(method, values_of(grouped(accepted_ballots(decision.verdicts))))
}

pub spec fn has_the_methods_value(decision: Decision) -> Bool {
  decision.value == value_by(decision.method, decision)
}

pub spec fn is_in_accepted_range(decision: Decision) -> Bool {
  if decision.value is some(value) {
    (any low in decision.verdicts {
      low.status is :accepted and low.reading is some(reading) and reading.value <= value
    })
      and any high in decision.verdicts {
        high.status is :accepted and high.reading is some(reading) and value <= reading.value
      }
  } else {
    true
  }
}

// There are bounds just when a reading was accepted, and neither they nor the width are stretched.
pub spec fn has_the_right_bounds(decision: Decision) -> Bool {
  accepted = accepted_ballots(decision.verdicts)
  match decision.bounds {
    none => accepted.is_empty() and decision.situation.width is none
    some(range) => not accepted.is_empty()
      and bounds.are_the_bounds(range.low, range.high, grouped(accepted))
      and decision.situation.width is some(width)
      and width == range.high - range.low
  }
}

pub spec fn names_the_right_source(decision: Decision) -> Bool {
  median = value_by(:median, decision) else return decision.likely_at_fault is none
  dissenters.is_the_dissenter(decision.likely_at_fault, accepted_ballots(decision.verdicts), median)
}

// Sources that share a cause count once toward independence.
pub spec fn has_the_right_situation(decision: Decision) -> Bool {
  accepted = accepted_ballots(decision.verdicts)
  decision.situation.healthy == accepted.size
    and decision.situation.independent == grouped(accepted).size
    and decision.situation.is_agreed == are_agreed(accepted)
}

// The table of grades in README.md. No two of its lines can hold at once.
pub spec fn has_the_right_grade(decision: Decision) -> Bool {
  accepted = accepted_ballots(decision.verdicts)
  has_value = decision.value is not none
  is_agreed = are_agreed(accepted)
  has_two_groups = any a in accepted {
    any b in accepted { a.group != b.group }
  }

  is_everyone = accepted.size == decision.verdicts.size
  match decision.grade {
    :full => has_value and is_agreed and has_two_groups and is_everyone
    :degraded => has_value and is_agreed and has_two_groups and not is_everyone
    :unconfirmed =>
      has_value and is_agreed and not has_two_groups and decision.situation.independent == 1
    :disputed => has_value and not is_agreed
    :unavailable => not has_value
  }
}

spec fn are_agreed(accepted: [Ballot]) -> Bool {
  every a in accepted {
    every b in accepted { a.agrees_with(b) }
  }
}
