test "the first row that fits is chosen" {
  rows = Table([
    Row { min_independent: 3, method: :median },
    Row { min_independent: 2, agreement: :agreeing, method: :average },
    Row { min_healthy: 2, agreement: :disagreeing, method: :highest },
    last_resort,
  ])

  expect rows.choose(Situation { healthy: 4, independent: 4, is_agreed: true }) == 0
  expect rows.choose(Situation { healthy: 3, independent: 3, is_agreed: false }) == 0
  expect rows.choose(Situation { healthy: 3, independent: 2, is_agreed: true }) == 1
  expect rows.choose(Situation { healthy: 2, independent: 1, is_agreed: false }) == 2
  expect rows.choose(Situation { healthy: 2, independent: 1, is_agreed: true }) == 3
  expect rows.choose(nothing_left) == 3
}

test "a row with several conditions needs every one" {
  row = Row { min_independent: 2, min_healthy: 4, agreement: :agreeing, method: :median }
  enough = Situation { healthy: 4, independent: 2, is_agreed: true }
  expect row.fits(enough)
  expect not row.fits(Situation { ..enough, healthy: 3 })
  expect not row.fits(Situation { ..enough, healthy: 3, independent: 3 })
  expect not row.fits(Situation { ..enough, independent: 1 })
  expect not row.fits(Situation { ..enough, is_agreed: false })
}

test "a table has to say what happens when nothing is left" {
  expect Table([]) fails :no_last_resort
  expect Table([Row { min_healthy: 1, method: :median }]) fails :no_last_resort
  expect Table([Row { method: :median }]) fails :no_last_resort
  expect Table([
    Row { agreement: :agreeing, method: :median },
    last_resort,
  ]) fails :answers_from_nothing(0)
}

test "rows in the wrong order are refused" {
  weak = Row { min_healthy: 2, method: :average }
  strong = Row { min_independent: 3, method: :median }
  expect Table([weak, strong, last_resort]) fails :hidden(HiddenRow { row: 1, behind: 0 })
  expect Table([strong, weak, last_resort]).rows.size == 3
}

test "a row can be hidden by what its conditions imply" {
  // Any healthy source is in some group.
  one_group = Row { min_independent: 1, method: :average }
  three = Row { min_healthy: 3, method: :median }
  expect Table([one_group, three, last_resort]) fails :hidden(HiddenRow { row: 1, behind: 0 })

  // It takes two to disagree.
  two = Row { min_healthy: 2, method: :average }
  dispute = Row { agreement: :disagreeing, method: :highest }
  expect Table([two, dispute, last_resort]) fails :hidden(HiddenRow { row: 1, behind: 0 })
  expect Table([three, dispute, last_resort]).rows.size == 3
}

test "a row can be hidden by two rows between them" {
  agreed = Row { min_independent: 2, agreement: :agreeing, method: :average }
  disputed = Row { min_independent: 2, agreement: :disagreeing, method: :highest }
  three = Row { min_independent: 3, method: :median }
  hidden = HiddenRow { row: 2, behind: 1 }
  expect Table([agreed, disputed, three, last_resort]) fails :hidden(hidden)
  expect Table([disputed, agreed, three, last_resort]) fails :hidden(hidden)
  expect Table([agreed, three, disputed, last_resort]).rows.size == 4
}

test "the last row is allowed even if the others leave it nothing, but only once" {
  agreed = Row { agreement: :agreeing, method: :no_answer }
  disputed = Row { agreement: :disagreeing, method: :highest }
  expect Table([agreed, disputed, last_resort]).rows.size == 3
  expect Table([last_resort, last_resort]) fails :hidden(HiddenRow { row: 1, behind: 0 })
}

test "a row is only called hidden if it could never be chosen" (
  earlier: List<Row>,
  later: Row,
  situation: Situation,
) {
  can_happen = min(situation.healthy, 1) <= situation.independent <= situation.healthy
    and (situation.is_agreed or situation.healthy >= 2)

  if can_happen and later.hidden_behind(earlier) is some(behind) and later.fits(situation) {
    expect earlier[..behind + 1].any(row => row.fits(situation))
  }
}
