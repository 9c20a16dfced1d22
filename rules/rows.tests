// No method's value is outside the bounds.
fn Table.choose_unstretched(self, situation: Situation) -> Size {
  @choose(situation, _ => situation.width)
}

test "the first row that fits is chosen" {
  rows = Table([
    Row { min_independent: 3, method: :median },
    Row { min_independent: 2, agreement: :agreeing, method: :average },
    Row { min_healthy: 2, agreement: :disagreeing, method: :highest },
    last_resort,
  ])

  expect rows.choose_unstretched(Situation { healthy: 4, independent: 4, is_agreed: true }) == 0
  expect rows.choose_unstretched(Situation { healthy: 3, independent: 3, is_agreed: false }) == 0
  expect rows.choose_unstretched(Situation { healthy: 3, independent: 2, is_agreed: true }) == 1
  expect rows.choose_unstretched(Situation { healthy: 2, independent: 1, is_agreed: false }) == 2
  expect rows.choose_unstretched(Situation { healthy: 2, independent: 1, is_agreed: true }) == 3
  expect rows.choose_unstretched(nothing_left) == 3
}

test "a row with several conditions needs every one" {
  row = Row { min_independent: 2, min_healthy: 4, agreement: :agreeing, method: :median }
  enough = Situation { healthy: 4, independent: 2, is_agreed: true }
  expect row.fits(enough)
  expect not row.fits(Situation { ..enough, healthy: 3 })
  expect not row.fits(Situation { ..enough, healthy: 3, independent: 3 })
  expect not row.fits(Situation { ..enough, independent: 1 })
  expect not row.fits(Situation { ..enough, is_agreed: false })
}

test "a table has to say what happens when nothing is left" {
  expect Table([]) fails :no_last_resort
  expect Table([Row { min_healthy: 1, method: :median }]) fails :no_last_resort
  expect Table([Row { method: :median }]) fails :no_last_resort
  expect Table([
    Row { agreement: :agreeing, method: :median },
    last_resort,
  ]) fails :answers_from_nothing(0)
}

test "rows in the wrong order are refused" {
  weak = Row { min_healthy: 2, method: :average }
  strong = Row { min_independent: 3, method: :median }
  expect Table([weak, strong, last_resort]) fails :hidden(HiddenRow { row: 1, behind: 0 })
  expect Table([strong, weak, last_resort]).rows.size == 3
}

test "a row can be hidden by what its conditions imply" {
  // Any healthy source is in some group.
  one_group = Row { min_independent: 1, method: :average }
  three = Row { min_healthy: 3, method: :median }
  expect Table([one_group, three, last_resort]) fails :hidden(HiddenRow { row: 1, behind: 0 })

  // It takes two to disagree.
  two = Row { min_healthy: 2, method: :average }
  dispute = Row { agreement: :disagreeing, method: :highest }
  expect Table([two, dispute, last_resort]) fails :hidden(HiddenRow { row: 1, behind: 0 })
  expect Table([three, dispute, last_resort]).rows.size == 3
}

test "a row can be hidden by two rows between them" {
  agreed = Row { min_independent: 2, agreement: :agreeing, method: :average }
  disputed = Row { min_independent: 2, agreement: :disagreeing, method: :highest }
  three = Row { min_independent: 3, method: :median }
  hidden = HiddenRow { row: 2, behind: 1 }
  expect Table([agreed, disputed, three, last_resort]) fails :hidden(hidden)
  expect Table([disputed, agreed, three, last_resort]) fails :hidden(hidden)
  expect Table([agreed, three, disputed, last_resort]).rows.size == 4
}

test "the last row is allowed even if the others leave it nothing, but only once" {
  agreed = Row { agreement: :agreeing, method: :no_answer }
  disputed = Row { agreement: :disagreeing, method: :highest }
  expect Table([agreed, disputed, last_resort]).rows.size == 3
  expect Table([last_resort, last_resort]) fails :hidden(HiddenRow { row: 1, behind: 0 })
}

test "a row with a limit fits up to that width, and never without bounds" {
  row = Row { max_width: 50, method: :median }
  one = Situation { healthy: 1, independent: 1, is_agreed: true, width: 50 }
  expect row.fits(one) and not row.fits(Situation { ..one, width: 51 })
  expect not row.fits(nothing_left)
  expect Row { ..row, max_width: 0 }.fits(Situation { ..one, width: 0 })
  expect WidthLimit.of(-1) is none
}

test "a limit is tried on the width for its row's own method, and nothing overflows" {
  one = Situation { healthy: 1, independent: 1, is_agreed: true, width: 10 }
  method = each(Method.all)
  limit = WidthLimit(11 + Int(method))
  rows =
    Table([Row { max_width: limit - 1, method }, Row { max_width: limit, method }, last_resort])
  expect rows.choose(one, asked => u64(11 + Int(asked))) == 1

  widest = Table([
    Row { max_width: Int.max_value(), method: :highest },
    Row { min_healthy: 1, method: :highest },
    last_resort,
  ])

  expect widest.choose(one, _ => u64.max_value()) == 1
}

test "a row with a limit needn't ask for a source, and is hidden by a limit that's no smaller" {
  narrow = Row { max_width: 50, method: :median }
  wide = Row { max_width: 80, method: :highest }
  hidden = HiddenRow { row: 1, behind: 0 }
  expect Table([narrow, wide, last_resort]).rows.size == 3
  expect Table([wide, Row { ..narrow, method: :highest }, last_resort]) fails :hidden(hidden)
  expect Table([narrow, Row { ..wide, max_width: 50 }, last_resort]) fails :hidden(hidden)
}

test "a row with no limit can hide one that has a limit, but not the other way round" {
  one = Row { min_healthy: 1, method: :median }
  refusal = Row { max_width: 50, method: :no_answer }
  expect Table([one, refusal, last_resort]) fails :hidden(HiddenRow { row: 1, behind: 0 })
  expect Table([Row { ..one, max_width: Int.max_value() }, one, last_resort]).rows.size == 3
}

test "of two rows that would hide another between them, each needs a limit and a method that do" {
  agreed = Row { agreement: :agreeing, max_width: 80, method: :median }
  disputed = Row { agreement: :disagreeing, max_width: 50, method: :highest }
  either = Row { max_width: 50, method: :highest }
  expect Table([agreed, disputed, either, last_resort]) fails :hidden(HiddenRow {
    row: 2,
    behind: 1,
  })

  expect Table([agreed, disputed, Row { ..either, max_width: 51 }, last_resort]).rows.size == 4
  expect Table([Row { ..agreed, method: :average }, disputed, either, last_resort]).rows.size == 4
}

test "the last row can't have a limit" {
  expect Table([Row { max_width: 50, method: :no_answer }]) fails :no_last_resort
}

fn fits_stretched(row: Row, situation: Situation, gaps: Gaps) -> Bool {
  gap = if row.method is :median | :no_answer { 0 } else { gaps[Int(row.method)] }
  row.fits(Situation {
    ..situation,
    width: situation.width.map(width => width.saturating_add(gap)),
  })
}

test "a row is only called hidden if it could never be chosen" (
  earlier: List<Row>,
  later: Row,
  drawn: Situation,
  width: u64,
  gaps: Gaps,
) {
  situation = Situation { ..drawn, width: if drawn.healthy > 0 { width } else { none } }
  can_happen = min(situation.healthy, 1) <= situation.independent <= situation.healthy
    and (situation.is_agreed or situation.healthy >= 2)

  if can_happen
      and later.hidden_behind(earlier) is some(behind)
      and fits_stretched(later, situation, gaps) {
    expect earlier[..behind + 1].any(row => fits_stretched(row, situation, gaps))
  }
}
