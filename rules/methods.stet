// The ways of turning several numbers into one.

// `lowest` and `highest` are the cautious extremes. Which one is cautious depends on the quantity:
// the lowest for fuel left, and the highest for a boiler's pressure.
pub type Method = median | average | lowest | highest | no_answer

// A median is always within the bounds, and `no_answer` has no value to be outside them.
internal fn Method.can_leave_the_bounds(self) -> Bool { self is not :median | :no_answer }

// Combines the values of each group, and then the groups, so that a group has the same weight
// however many sources are in it.
pub fn combine_groups(method: Method, groups: [List<Int>]) -> Int? {
  claim (result is none) == (method == :no_answer or groups.all(group => group.is_empty()))
  claim if result is some(value) {
    (any group in groups {
      any low in group { low <= value }
    })
      and any group in groups {
        any high in group { value <= high }
      }
  }

  claim result == combine(method, groups.filter_map(group => combine(method, group)))

  // Grouping never hides the reading that a cautious method is there to notice.
  claim if result is some(value) {
    every group in groups {
      every each in group {
        (method != :lowest or value <= each) and (method != :highest or value >= each)
      }
    }
  }

  combine(method, groups.filter_map(group => combine(method, group)))
}

fn combine(method: Method, values: [Int]) -> Int? {
  claim (result is none) == (method == :no_answer or values.is_empty())
  claim if result is some(value) {
    is_in_range(value, values) and is_given_by(method, value, values)
  }

  if values.is_empty() { return none }
  match method {
    :median => median(values)
    :average => average(values)
    :lowest => values.min()
    :highest => values.max()
    :no_answer => none
  }
}

// The middle value, or the average of the middle two.
fn median(values: [Int]) -> Int {
  require values.size > 0
  claim is_in_range(result, values)
  claim is_median(result, values)

  // However wild a minority of the values is, it can't pull the result past the others.
  claim 2 * values.count(value => value <= result) >= values.size
  claim 2 * values.count(value => value >= result) >= values.size

  sorted = values.sorted()
  proof ranks_of_sorted(sorted, (sorted.size - 1) / 2)
  proof ranks_of_sorted(sorted, sorted.size / 2)
  average([sorted[(sorted.size - 1) / 2], sorted[sorted.size / 2]])
}

// Rounds to the nearest whole number, and a half upward.
fn average(values: [Int]) -> Int {
  require values.size > 0
  claim is_in_range(result, values)
  claim is_average(result, values)

  spec low = values.min() else 0
  spec high = values.max() else 0
  prove low * values.size <= values.sum() <= high * values.size

  var total: i128 = 0
  for value in values { total += value }
  Int((total + values.size / 2).floor_div(values.size))
}

spec fn is_in_range(value: Int, values: [Int]) -> Bool {
  (any low in values { low <= value }) and any high in values { value <= high }
}

spec fn is_given_by(method: Method, value: Int, values: [Int]) -> Bool {
  match method {
    :median => is_median(value, values)
    :average => is_average(value, values)
    :lowest => values.has(value) and every other in values { value <= other }
    :highest => values.has(value) and every other in values { value >= other }
    :no_answer => false
  }
}

spec fn is_average(value: Int, values: [Int]) -> Bool {
  -values.size < 2 * (value * values.size - values.sum()) <= values.size
}

spec fn is_median(value: Int, values: [Int]) -> Bool {
  any low in values {
    any high in values {
      has_rank(low, (values.size - 1) / 2, values)
        and has_rank(high, values.size / 2, values)
        and 0 <= 2 * value - (low + high) <= 1
    }
  }
}

// Whether `value` would be at position `rank` if the values were in order.
pub spec fn has_rank(value: Int, rank: Int, values: [Int]) -> Bool {
  values.count(other => other < value) <= rank < values.count(other => other <= value)
}

proof fn ranks_of_sorted(sorted: [Int], at: Int) {
  require sorted.sorted((a, b) => a < b) and 0 <= at < sorted.size
  claim has_rank(sorted[at], at, sorted)
}

// A median has a value from half of the groups on each side of it.
pub proof fn a_median_is_in_the_middle(groups: [List<Int>], value: Int) {
  require every group in groups { not group.is_empty() }
  require combine_groups(:median, groups) returns _ and combine_groups(:median, groups) == value
  claim 2 * groups.count(group => any low in group { low <= value }) >= groups.size
  claim 2 * groups.count(group => any high in group { high >= value }) >= groups.size

  each_median_is_in_its_group(groups, value)
}

proof fn each_median_is_in_its_group(groups: [List<Int>], value: Int) {
  spec medians = groups.filter_map(group => combine(:median, group))

  require every group in groups { not group.is_empty() }

  claim medians.size == groups.size
  claim medians.count(each => each <= value)
    <= groups.count(group => any low in group { low <= value })
  claim medians.count(each => each >= value)
    <= groups.count(group => any high in group { high >= value })

  if groups.size > 0 {
    each_median_is_in_its_group(groups[..groups.size - 1], value)
  }
}
