// Sorts sources into groups that fail independently of each other.

// Returns a group number for each name. Each cause lists the sources that it can break together.
// Causes that overlap make one group, which can understate independence but never overstates it.
pub fn assign_groups(names: [Text], causes: [List<Text>]) -> List<Int> {
  claim result.size == names.size
  claim every cause in causes { is_one_group(cause, names, result) }
  claim joins_no_others(causes, names, result)

  var groups = List.filled_by(names.size, at => Int(at))
  for cause in causes { groups = joined(groups, names, cause) }

  groups
}

// Merges every group that has a source of this cause.
fn joined(groups: [Int], names: [Text], cause: [Text]) -> List<Int> {
  require groups.size == names.size
  claim result.size == groups.size and is_one_group(cause, names, result)
  claim every i in 0..groups.size {
    every j in 0..groups.size { groups[i] != groups[j] or result[i] == result[j] }
  }

  claim every i in 0..groups.size {
    every j in 0..groups.size {
      if result[i] == result[j] and groups[i] != groups[j] {
        is_touched(groups[i], groups, names, cause) and is_touched(groups[j], groups, names, cause)
      }
    }
  }

  var touched = List<Int>()
  for at, name in names {
    invariant every i in 0..at { not cause.has(names[i]) or touched.has(groups[i]) }

    if cause.has(name) { touched.push(groups[at]) }
  }

  groups.map(group => if touched.has(group) { touched[0] } else { group })
}

pub spec fn is_one_group(cause: [Text], names: [Text], groups: [Int]) -> Bool {
  every i, a in names {
    every j, b in names {
      if cause.has(a) and cause.has(b) { groups.get(i) == groups.get(j) }
    }
  }
}

// However the sources are labeled, if each cause has only one label then so has each group. So two
// sources are in one group only if a chain of causes links them.
pub spec fn joins_no_others(causes: [List<Text>], names: [Text], groups: [Int]) -> Bool {
  every labels: List<Int> {
    if every cause in causes { is_one_group(cause, names, labels) } {
      every i, a in groups {
        every j, b in groups { a != b or labels.get(i) == labels.get(j) }
      }
    }
  }
}

spec fn is_touched(group: Int, groups: [Int], names: [Text], cause: [Text]) -> Bool {
  any at, name in names { cause.has(name) and groups.get(at) == group }
}
