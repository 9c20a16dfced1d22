// Why the number of an outvoted ballot doesn't matter. This file is only here for its proofs.

part of ballots

// Change the numbers of any outvoted ballots, and as long as they're still outvoted, the majority
// has the same members.
pub proof fn outvoted_numbers_move_no_majority(a: [Ballot], b: [Ballot]) {
  require keeps_all_but_the_outvoted(a, b) and keeps_all_but_the_outvoted(b, a)
  claim every member in find_consensus(a) { find_consensus(b).has(member) } by {
    a_member_stays_one(a, b, member)
  }

  claim every member in find_consensus(b) { find_consensus(a).has(member) }
}

// Each ballot of `from` is in `to`, unless it's outvoted, and then its group still is.
pub spec fn keeps_all_but_the_outvoted(from: [Ballot], to: [Ballot]) -> Bool {
  every ballot in from {
    (to.has(ballot) or ballot.is_outvoted_by(find_consensus(from)))
      and any other in to { other.group == ballot.group }
  }
}

proof fn a_member_stays_one(a: [Ballot], b: [Ballot], member: Ballot) {
  require keeps_all_but_the_outvoted(a, b) and keeps_all_but_the_outvoted(b, a)
  require find_consensus(a).has(member)
  claim find_consensus(b).has(member)

  prove a.has(member)

  anchor = a.first_where(
    each => has_majority(grouped(a), each.low()) and member.allows(each.low())
  ) else {
    prove false
    return
  }

  truth = anchor.low()

  // Every ballot that backs this truth is in the majority, so it isn't outvoted and hasn't changed.
  prove every each in a {
    if is_right(each, truth) { b.has(each) }
  }

  no_fewer_backers(a, b, truth)
  no_fewer_groups(b, a)
  some_low_end_will_do(b, member, truth)
}

proof fn no_fewer_groups(a: [Ballot], b: [Ballot]) {
  require every ballot in a {
    any other in b { other.group == ballot.group }
  }

  claim grouped(a).size <= grouped(b).size

  // The groups of a have different numbers, and each is the number of a group of b.
  pigeonhole(grouped(a), group => id_of(group), grouped(b).map(group => id_of(group)))
}

proof fn no_fewer_backers(a: [Ballot], b: [Ballot], truth: Int) {
  require every ballot in a {
    if is_right(ballot, truth) { b.has(ballot) }
  }

  claim grouped(a).count(group => is_backed(group, truth))
    <= grouped(b).count(group => is_backed(group, truth))

  before = grouped(a).filter(group => is_backed(group, truth))
  after = grouped(b).filter(group => is_backed(group, truth))
  prove every group in before {
    any other in after { id_of(other) == id_of(group) }
  } by {
    a_backer_stays_one(a, b, truth, group)
  }

  pigeonhole(before, group => id_of(group), after.map(group => id_of(group)))
}

proof fn a_backer_stays_one(a: [Ballot], b: [Ballot], truth: Int, group: List<Ballot>) {
  require every ballot in a {
    if is_right(ballot, truth) { b.has(ballot) }
  }

  require grouped(a).has(group) and is_backed(group, truth)
  claim any other in grouped(b) { id_of(other) == id_of(group) and is_backed(other, truth) }

  ballot = group.first_where(each => is_right(each, truth)) else {
    prove false
    return
  }

  prove a.has(ballot) and b.has(ballot) and ballot.group == id_of(group)
}

spec fn id_of(group: [Ballot]) -> Int {
  if group.size > 0 { group[0].group } else { 0 }
}
