// The ways of turning several numbers into one.

// `lowest` and `highest` are the cautious extremes. Which one is cautious depends on the quantity:
// the lowest for fuel left, and the highest for a boiler's pressure.
pub type Method = median | average | lowest | highest | no_answer

// Combines the values of each group, and then the groups, so that a group has the same weight
// however many sources are in it.
pub fn combine_groups(method: Method, groups: [List<Int>]) -> Int? {
  claim (result is none) == (method == :no_answer or groups.all(group => group.is_empty()))
  claim if result is some(value) {
    (any group in groups {
      any low in group { low <= value }
    })
      and any group in groups {
        any high in group { value <= high }
      }
  }

  combine(method, groups.filter_map(group => combine(method, group)))
}

fn combine(method: Method, values: [Int]) -> Int? {
  claim (result is none) == (method == :no_answer or values.is_empty())
  claim if result is some(value) { is_in_range(value, values) }

  if values.is_empty() { return none }
  match method {
    :median => median(values)
    :average => average(values)
    :lowest => values.min()
    :highest => values.max()
    :no_answer => none
  }
}

// The middle value, or the average of the middle two.
fn median(values: [Int]) -> Int {
  require values.size > 0
  claim is_in_range(result, values)

  sorted = values.sorted()
  average([sorted[(sorted.size - 1) / 2], sorted[sorted.size / 2]])
}

// Rounds to the nearest whole number, and a half upward.
fn average(values: [Int]) -> Int {
  require values.size > 0
  claim is_in_range(result, values)
  claim -values.size < 2 * (result * values.size - values.sum()) <= values.size

  spec low = values.min() else 0
  spec high = values.max() else 0
  prove low * values.size <= values.sum() <= high * values.size

  var total: i128 = 0
  for value in values { total += value }
  Int((total + values.size / 2).floor_div(values.size))
}

spec fn is_in_range(value: Int, values: [Int]) -> Bool {
  (any low in values { low <= value }) and any high in values { value <= high }
}
