const five: List<Text> = ["a", "b", "c", "d", "e"]

expect assign_groups(five, []) == [0, 1, 2, 3, 4]
expect assign_groups(five, [[], ["b"], ["c", "c"]]) == [0, 1, 2, 3, 4]
expect assign_groups(five, [["a", "c"], ["e", "d"]]) == [0, 1, 0, 3, 3]

test "a later cause can join two earlier groups" {
  expect assign_groups(five, [["a", "b"], ["d", "e"], ["b", "e"]]) == [0, 0, 2, 0, 0]
}

type Pick = Int where 0 <= it < 5

test "sources are in one group only if a chain of causes links them" (picks: List<List<Pick>>) {
  groups = assign_groups(five, picks.map(cause => cause.map(pick => five[pick])))
  for start in 0..5 {
    var linked = Set.of([start])
    for _ in 0..5 {
      for cause in picks {
        if cause.any(pick => linked.has(pick)) {
          for pick in cause { linked.add(pick) }
        }
      }
    }

    for other in 0..5 { expect (groups[other] == groups[start]) == linked.has(other) }
  }
}
