// What a scheme is asked about, and what each of its answers is worth.
import ./election { Ballots, Election, SizeGroup }

// An ordinary scheme is asked about each size once, and the other kind about every precinct.
pub type Kind = by_size | by_precinct

// What one answer is about, for naming it in a reason.
pub type Subject = size(Ballots) | precinct(line: Size, size: Ballots)

pub data Survey { election: Frozen<Election>, kind: Kind }

// The precincts that each answer stands for, in the order that the answers are due.
pub spec fn Survey.groups(self) -> [SizeGroup] {
  claim result.sum(group => group.size * group.weight) == @election.expected_ballots

  match @kind {
    :by_size => @election.groups
    :by_precinct =>
      @election.precincts.map(each => SizeGroup { size: each.size, weight: each.turnout })
  }
}

// Returns none past the last one.
pub fn Survey.group(self, at: Size) -> SizeGroup? {
  claim result == @groups().get(at)

  match @kind {
    :by_size => try @election.groups.get(at)
    :by_precinct => {
      precinct = try @election.precincts.get(at)
      SizeGroup { size: precinct.size, weight: precinct.turnout }
    }
  }
}

pub fn Survey.subject(self, at: Size) -> Subject {
  require @group(at) is not none

  match @kind {
    :by_size => :size(@election.groups[at].size)
    :by_precinct => :precinct(@election.precincts[at].line, @election.precincts[at].size)
  }
}
