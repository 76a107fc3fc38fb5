// Why anything that depends on the size alone can be weighted by group or by precinct.
part of election

pub proof fn grouping_keeps_sums(election: Election, value: fn(Int) -> Int) {
  claim election.groups.sum(group => value(group.size) * group.weight)
    == election.precincts.sum(precinct => value(precinct.size) * precinct.turnout)

  first_groups_keep_sums(election, value, election.groups.size)
}

proof fn first_groups_keep_sums(election: Election, value: fn(Int) -> Int, count: Int) {
  require 0 <= count <= election.groups.size

  spec groups = election.groups[..count]
  claim groups.sum(group => value(group.size) * group.weight)
    == election.precincts.sum(precinct => {
      if has_size(groups, precinct.size) { value(precinct.size) * precinct.turnout } else { 0 }
    })

  if groups.last() is some(last) {
    first_groups_keep_sums(election, value, count - 1)

    // The sizes rise, so no other group has the last one's size.
    weight_is_alone(election.groups, count - 1)

    // The last group's weight is the turnouts of just the precincts that it adds.
    prove turnout_at(election.precincts, last.size) == last.weight
    one_more_size(election.precincts, groups[..count - 1], groups, last.size, value)
  }
}

proof fn weight_is_alone(groups: [WeightedSize], at: Int) {
  require sizes_rise(groups), 0 <= at < groups.size
  claim weight_at(groups, groups[at].size) == groups[at].weight
}

proof fn one_more_size(
  precincts: [Precinct],
  before: [WeightedSize],
  after: [WeightedSize],
  size: Int,
  value: fn(Int) -> Int,
) {
  require not has_size(before, size)
  require every other: Int {
    has_size(after, other) == (has_size(before, other) or other == size)
  }

  claim precincts.sum(each => if has_size(after, each.size) {
    value(each.size) * each.turnout
  } else {
    0
  })
    == precincts.sum(each => if has_size(before, each.size) {
      value(each.size) * each.turnout
    } else {
      0
    }) + value(size) * turnout_at(precincts, size)

  if precincts.size > 0 {
    one_more_size(precincts[..precincts.size - 1], before, after, size, value)
  }
}
