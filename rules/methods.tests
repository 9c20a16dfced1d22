expect combine(:median, [9, 1, 2]) == 2
expect combine(:median, [9, 1, 2, 6]) == 4
expect combine(:average, [9, 1, 2]) == 4
expect combine(:lowest, [9, 1, 2]) == 1
expect combine(:highest, [2, 9, 1]) == 9
expect combine(:no_answer, [9, 1, 2]) is none

test "a half rounds upward, on both sides of zero" {
  method = each(Method.median, Method.average)
  expect combine(method, [1, 2]) == 2
  expect combine(method, [-1, -2]) == -1
}

test "a median ignores wild values, however many there are" {
  size = each(3, 5, 6, 7, 8, 101, 1000)
  var values = List.filled_by(size, at => 2 * (size - at))
  values[0] = 1_000_000
  expect combine(:median, values) == size + 1
  expect combine_groups(:median, [values]) == size + 1
  expect combine_groups(:median, values.map(value => List.filled(1, value))) == size + 1
}

test "every value of a long list counts" {
  values = List.filled_by(1000, at => if at == 999 { 5000 } else if at == 998 { -2000 } else { 0 })
  expect combine(:average, values) == 3
  expect combine(:lowest, values) == -2000 and combine(:highest, values) == 5000
}

test "no values give no answer" { expect combine_groups(each(Method.all), []) is none }

test "the largest and smallest numbers don't overflow" {
  method = each(Method.median, Method.average)
  top = Int.max_value()
  bottom = Int.min_value()
  expect combine(method, [top, top, top]) == top
  expect combine(method, [bottom, bottom]) == bottom
  expect combine(method, [bottom, top]) == 0
}

test "a large group weighs no more than a lone source" {
  groups: List<List<Int>> = [[90, 100, 101, 109], [10], [13]]
  expect combine_groups(:median, groups) == 13
  expect combine_groups(:average, groups) == 41
  expect combine_groups(:lowest, groups) == 10
  expect combine_groups(:highest, groups) == 109
}
