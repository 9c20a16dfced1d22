// Why an outvoted ballot doesn't matter. This file is only here for its proofs.

part of ballots

// Add, remove or change any outvoted ballots, and the consensus has the same members.
pub proof fn the_outvoted_move_no_majority(a: [Ballot], b: [Ballot]) {
  require keeps_all_but_the_outvoted(a, b) and keeps_all_but_the_outvoted(b, a)
  claim every member in find_consensus(a) { find_consensus(b).has(member) } by {
    a_member_stays_one(a, b, member)
  }

  claim every member in find_consensus(b) { find_consensus(a).has(member) }
}

// Each ballot of `from` is in `to`, unless it's outvoted.
pub spec fn keeps_all_but_the_outvoted(from: [Ballot], to: [Ballot]) -> Bool {
  every ballot in from {
    to.has(ballot) or ballot.is_outvoted_by(find_consensus(from))
  }
}

proof fn a_member_stays_one(a: [Ballot], b: [Ballot], member: Ballot) {
  require keeps_all_but_the_outvoted(a, b) and keeps_all_but_the_outvoted(b, a)
  require find_consensus(a).has(member)
  claim find_consensus(b).has(member)

  truth = truth_of(a, member)
  a_majority_keeps_its_backers(a, b, member)
  if find_consensus(b).is_empty() {
    // Then b has no ballot that a lacks, so this majority would be one of b too.
    no_fewer_groups(b, a)
    a_majority_makes_a_consensus(b, truth)
    prove false  // So b's consensus isn't empty after all.
    return
  }

  // Each side's largest majority is in the other, so they're the same size.
  a_majority_keeps_its_backers(b, a, find_consensus(b)[0])
  some_low_end_will_do(b, member, truth)
}

// Every ballot that backs a member's truth is a member too, so it isn't outvoted.
proof fn a_majority_keeps_its_backers(a: [Ballot], b: [Ballot], member: Ballot) {
  require keeps_all_but_the_outvoted(a, b) and find_consensus(a).has(member)
  claim b.has(member)
  claim support(grouped(a), truth_of(a, member)) <= support(grouped(b), truth_of(a, member))

  no_fewer_backers(a, b, truth_of(a, member))
}

proof fn no_fewer_groups(a: [Ballot], b: [Ballot]) {
  require every ballot in a {
    any other in b { other.group == ballot.group }
  }

  claim grouped(a).size <= grouped(b).size

  // The groups of a have different numbers, and each is the number of a group of b.
  pigeonhole(grouped(a), group => id_of(group), grouped(b).map(group => id_of(group)))
}

proof fn no_fewer_backers(a: [Ballot], b: [Ballot], truth: Int) {
  require every ballot in a {
    if is_right(ballot, truth) { b.has(ballot) }
  }

  claim support(grouped(a), truth) <= support(grouped(b), truth)

  before = grouped(a).filter(group => is_backed(group, truth))
  after = grouped(b).filter(group => is_backed(group, truth))
  prove every group in before {
    any other in after { id_of(other) == id_of(group) }
  } by {
    a_backer_stays_one(a, b, truth, group)
  }

  pigeonhole(before, group => id_of(group), after.map(group => id_of(group)))
}

proof fn a_backer_stays_one(a: [Ballot], b: [Ballot], truth: Int, group: List<Ballot>) {
  require every ballot in a {
    if is_right(ballot, truth) { b.has(ballot) }
  }

  require grouped(a).has(group) and is_backed(group, truth)
  claim any other in grouped(b) { id_of(other) == id_of(group) and is_backed(other, truth) }

  ballot = group.first_where(each => is_right(each, truth)) else {
    prove false
    return
  }

  prove a.has(ballot) and b.has(ballot) and ballot.group == id_of(group)
}

spec fn id_of(group: [Ballot]) -> Int {
  if group.size > 0 { group[0].group } else { 0 }
}
