// Each list is a group, and each pair is a value and its margin.
fn bounds_of(groups: [List<(Int, Size)>]) -> Bounds? {
  find_bounds(groups.map(group => group.map(((value, margin)) => Ballot {
    source: "",
    group: 0,
    value,
    at: Moment.epoch(),
    tolerance: 0,
    margin,
  })))
}

test "one or two groups give their whole reach" {
  expect bounds_of([]) is none
  expect bounds_of([[(100, 5)]]) == Bounds { low: 95, high: 105 }
  expect bounds_of([[(500, 1)], [(100, 5)]]) == Bounds { low: 95, high: 501 }
}

test "fewer than half of the groups can't widen the bounds" {
  three: List<List<(Int, Size)>> = [[(100, 5)], [(100, 900)], [(102, 5)]]
  expect bounds_of(three) == Bounds { low: 95, high: 107 }
  expect bounds_of(three + [[(100, 800)]]) == Bounds { low: -700, high: 900 }
  expect bounds_of(three + [[(100, 800)], [(101, 0)]]) == Bounds { low: 95, high: 107 }
}

test "a group counts once, and reaches as far as any of its readings" {
  expect bounds_of([[(100, 1), (102, 9), (110, 2)]]) == Bounds { low: 93, high: 112 }
  expect bounds_of([[(0, 900), (0, 900), (0, 900)], [(0, 1)], [(0, 2)]])
    == Bounds { low: -2, high: 2 }
}

test "a bound stops at the end of the range of values" {
  top = Int.max_value()
  bottom = Int.min_value()
  expect bounds_of([[(top - 1, 5)]]) == Bounds { low: top - 6, high: top }
  expect bounds_of([[(bottom + 1, 5)]]) == Bounds { low: bottom, high: bottom + 6 }
}
