// Steps in the proof of `decide`. This file is only here for its proofs.

part of decisions

proof fn two_lists_are_two_groups(accepted: [Ballot]) {
  spec groups = grouped(accepted)

  require grouped(accepted) returns _

  claim if groups.size >= 2 {
    groups[0][0].group != groups[1][0].group
      and accepted.has(groups[0][0])
      and accepted.has(groups[1][0])
  }
}

proof fn the_value_is_in_range(method: Method, accepted: [Ballot]) {
  spec values = values_of(grouped(accepted))

  require grouped(accepted) returns _

  claim if combine_groups(method, values) is some(number) {
    (any low in accepted { low.value <= number }) and any high in accepted { number <= high.value }
  }

  prove every group in values {
    every each in group {
      any ballot in accepted { ballot.value == each }
    }
  }
}

proof fn the_median_is_within_the_bounds(groups: [List<Ballot>]) {
  require every group in groups { not group.is_empty() }
  claim if find_bounds(groups) is some(range)
      and combine_groups(:median, values_of(groups)) is some(median) {
    range.low <= median <= range.high
  }

  range = find_bounds(groups) else return
  median = combine_groups(:median, values_of(groups)) else return
  methods.a_median_is_in_the_middle(values_of(groups), median)
  count_same(
    groups,
    group => (any ballot in group { ballot.value <= median }),
    group => any low in group.map(ballot => ballot.value) { low <= median },
  )
  count_same(
    groups,
    group => (any ballot in group { ballot.value >= median }),
    group => any high in group.map(ballot => ballot.value) { high >= median },
  )
  bounds.the_middle_is_within(range.low, range.high, groups, median)
}
