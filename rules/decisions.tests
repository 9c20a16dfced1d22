test "the bounds are stretched to take in each method's own value, and nothing overflows" {
  range = Bounds { low: 95, high: 105 }
  values: List<List<Int>> = [[93], [100], [125]]
  (method, width) =
    each((Method.average, 11), (:lowest, 12), (:highest, 30), (:median, 10), (:no_answer, 10))
  expect stretched_width(range, method, values) == u64(width)
  expect stretched_width(none, method, []) is none

  bottom = Bounds { low: Int.min_value(), high: Int.min_value() }
  expect stretched_width(bottom, :highest, [[Int.max_value()]]) == u64.max_value()
}
