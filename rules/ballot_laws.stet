// Who can be outvoted, and who can't. This file is only here for its proofs. Where one
// searches for something, `prove false` shows that the search can't come up empty.

part of ballots

// Trying only the low ends misses no largest majority, wherever the truth is.
pub proof fn the_consensus_is_every_largest_majority(ballots: [Ballot]) {
  claim find_consensus(ballots) == in_a_largest_majority(ballots)

  prove every ballot in ballots {
    find_consensus(ballots).has(ballot) == is_in_a_largest_majority(ballot, ballots)
  } by {
    prove every truth: i128 {
      if is_right(ballot, truth) and is_a_largest_majority(grouped(ballots), truth) {
        find_consensus(ballots).has(ballot)
      }
    } by {
      some_low_end_will_do(ballots, ballot, truth)
    }

    if find_consensus(ballots).has(ballot) {
      truth = truth_of(ballots, ballot)
      prove is_right(ballot, truth) and is_a_largest_majority(grouped(ballots), truth)
    }
  }

  filter_same(
    ballots,
    ballot => find_consensus(ballots).has(ballot),
    ballot => is_in_a_largest_majority(ballot, ballots),
  )
}

proof fn some_low_end_will_do(ballots: [Ballot], ballot: Ballot, truth: i128) {
  require ballots.has(ballot) and is_right(ballot, truth)
  require is_a_largest_majority(grouped(ballots), truth)
  claim find_consensus(ballots).has(ballot)

  anchor = highest_low_end(ballots, truth)
  a_low_end_has_as_much_support(ballots, truth)
  prove wins(ballots, anchor.low())
}

proof fn a_low_end_has_as_much_support(ballots: [Ballot], truth: i128) {
  require any ballot in ballots { is_right(ballot, truth) }
  claim support(grouped(ballots), truth)
    <= support(grouped(ballots), highest_low_end(ballots, truth).low())

  anchor = highest_low_end(ballots, truth)
  prove every group in grouped(ballots) {
    if is_backed(group, truth) { is_backed(group, anchor.low()) }
  }
}

proof fn a_winner_beats_every_truth(ballots: [Ballot], truth: i128) {
  require wins(ballots, truth)
  claim is_a_largest_majority(grouped(ballots), truth)

  prove every other: i128 {
    support(grouped(ballots), other) <= support(grouped(ballots), truth)
  } by {
    if ballots.any(ballot => is_right(ballot, other)) {
      a_low_end_has_as_much_support(ballots, other)
    } else {
      prove every group in grouped(ballots) { not is_backed(group, other) }
    }
  }
}

// Returns a value on which this member's majority agrees.
spec fn truth_of(ballots: [Ballot], member: Ballot) -> i128 {
  require find_consensus(ballots).has(member)
  claim is_right(member, result) and is_a_largest_majority(grouped(ballots), result)
  claim every ballot in ballots {
    if is_right(ballot, result) { find_consensus(ballots).has(ballot) }
  }

  prove ballots.has(member)

  anchor = ballots.first_where(
    each => wins(ballots, each.low()) and member.allows(each.low())
  ) else {
    prove false
    return 0
  }

  proof a_winner_beats_every_truth(ballots, anchor.low())
  anchor.low()
}

// If there's any majority, then one is the largest.
proof fn a_majority_makes_a_consensus(ballots: [Ballot], truth: i128) {
  require is_majority(grouped(ballots), truth)
  claim not find_consensus(ballots).is_empty()

  groups = grouped(ballots)
  prove any group in groups { is_backed(group, truth) }
  a_low_end_has_as_much_support(ballots, truth)
  best = ballots.max_by(each => count_backers(groups, each.low())) else {
    prove false
    return
  }

  prove wins(ballots, best.low())
  prove find_consensus(ballots).has(best)
}

// Returns a ballot whose low end is allowed by every ballot that allows the truth.
spec fn highest_low_end(ballots: [Ballot], truth: i128) -> Ballot {
  require any ballot in ballots { is_right(ballot, truth) }
  claim ballots.has(result) and is_right(result, truth)
  claim every ballot in ballots {
    if is_right(ballot, truth) { ballot.low() <= result.low() }
  }

  last = ballots[ballots.size - 1]
  rest = ballots[..ballots.size - 1]
  if not rest.any(ballot => is_right(ballot, truth)) { return last }
  best = highest_low_end(rest, truth)
  if is_right(last, truth) and last.low() > best.low() { last } else { best }
}

// It takes two independent sources that agree with each other to outvote anyone.
pub proof fn outvoting_takes_two(ballots: [Ballot], ballot: Ballot) {
  claim if ballot.is_outvoted_by(find_consensus(ballots)) {
    any a in ballots {
      any b in ballots {
        a.group != b.group
          and a.agrees_with(b)
          and not ballot.agrees_with(a)
          and not ballot.agrees_with(b)
      }
    }
  }

  consensus = find_consensus(ballots)
  groups = grouped(ballots)
  if not ballot.is_outvoted_by(consensus) { return }
  truth = truth_of(ballots, consensus[0])
  prove any i in 0..groups.size {
    any j in 0..i { is_backed(groups[i], truth) and is_backed(groups[j], truth) }
  }

  prove any a in ballots {
    any b in ballots {
      a.group != b.group and is_right(a, truth) and is_right(b, truth)
    }
  }
}

// So when only two sources remain, neither is singled out.
pub proof fn two_sources_blame_nobody(ballots: [Ballot], ballot: Ballot) {
  require ballots.size <= 2 and ballots.has(ballot)
  claim not ballot.is_outvoted_by(find_consensus(ballots))

  outvoting_takes_two(ballots, ballot)
}

// Nor is anyone when two groups remain, however large, unless a group is split within itself.
pub proof fn two_groups_blame_nobody(ballots: [Ballot], ballot: Ballot, other_group: Int) {
  require every each in ballots { each.group == ballot.group or each.group == other_group }
  require every each in ballots { each.group != ballot.group or each.agrees_with(ballot) }
  claim not ballot.is_outvoted_by(find_consensus(ballots))

  outvoting_takes_two(ballots, ballot)
}

// Whatever the faulty sources say, one that's right stays in while half of the groups are right.
pub proof fn the_right_are_not_outvoted(ballots: [Ballot], truth: Int, ballot: Ballot) {
  spec groups = grouped(ballots)

  require is_right(ballot, truth)
  require 2 * groups.count(group => group.all(each => is_right(each, truth))) >= groups.size

  claim not ballot.is_outvoted_by(find_consensus(ballots))

  consensus = find_consensus(ballots)
  if consensus.is_empty() { return }
  agreed = truth_of(ballots, consensus[0])

  // Half of the groups are right and more than half are in the majority, so one is both.
  counts_overlap(
    groups,
    group => group.all(each => is_right(each, truth)),
    group => is_backed(group, agreed),
  )

  // Naming the group that's in both counts, and its ballot, keeps the search short.
  both = groups.first_where(
    group => group.all(each => is_right(each, truth)) and is_backed(group, agreed)
  ) else {
    prove false
    return
  }

  witness = both.first_where(each => is_right(each, agreed)) else {
    prove false
    return
  }

  prove ballots.has(witness) and is_right(witness, truth)
}

// Of three independent sources, one that disagrees with two that agree is always caught.
pub proof fn the_odd_one_out_is_outvoted(ballots: [Ballot], a: Ballot, b: Ballot, odd: Ballot) {
  require every each in ballots { each == a or each == b or each == odd }
  require ballots.has(a) and ballots.has(b) and ballots.has(odd)
  require a.group != b.group and a.group != odd.group and b.group != odd.group
  require a.agrees_with(b) and not odd.agrees_with(a) and not odd.agrees_with(b)
  claim odd.is_outvoted_by(find_consensus(ballots))

  groups = grouped(ballots)
  anchor = if a.low() < b.low() { b } else { a }
  i = groups.find_where(group => group.has(a)) else {
    prove false
    return
  }

  j = groups.find_where(group => group.has(b)) else {
    prove false
    return
  }

  k = groups.find_where(group => group.has(odd)) else {
    prove false
    return
  }

  prove every at in 0..groups.size { at == i or at == j or at == k } by {
    prove ballots.has(groups[at][0])
  }

  prove groups.size == 3

  prove is_backed(groups[i], anchor.low()) and is_backed(groups[j], anchor.low())
  prove is_majority(groups, anchor.low())
  a_majority_makes_a_consensus(ballots, anchor.low())
  if find_consensus(ballots).has(odd) {
    truth = truth_of(ballots, odd)
    prove not is_backed(groups[i], truth) and not is_backed(groups[j], truth)
    prove false
  }
}
