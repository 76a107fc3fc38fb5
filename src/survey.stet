// What a scheme is asked about, and what each of its answers is worth.
import ./election { Ballots, Election, WeightedSize, has_size }

pub type Kind =
  | ordinary     // It's asked about each size once.
  | by_precinct  // It's asked about every precinct.

// What one answer is about, for naming it in a reason.
pub type Subject = size(Ballots) | precinct(line: Size, size: Ballots)

// The detail takes memory for every answer, so it's only kept if it will be printed.
pub data Survey { election: Frozen<Election>, kind: Kind, keeps_detail: Bool = false }

// What the scheme is asked about, in the order that its answers are due.
pub spec fn Survey.questions(self) -> [WeightedSize] {
  claim result.sum(question => question.size * question.weight) == @election.expected_ballots

  match @kind {
    :ordinary => @election.groups
    :by_precinct =>
      @election.precincts.map(each => WeightedSize { size: each.size, weight: each.turnout })
  }
}

// Returns none past the last one.
pub fn Survey.question(self, at: Size) -> WeightedSize? {
  claim result == @questions().get(at)

  match @kind {
    :ordinary => try @election.groups.get(at)
    :by_precinct => (try @election.precincts.get(at)).weighted_size()
  }
}

pub fn Survey.subject(self, at: Size) -> Subject {
  require @question(at) is not none
  claim match result {
    :size(size) => @kind is :ordinary and size == @questions()[at].size
    :precinct(line, size) => @kind is :by_precinct
      and size == @questions()[at].size
      and line == @election.precincts[at].line
  }

  match @kind {
    :ordinary => :size(@election.groups[at].size)
    :by_precinct => :precinct(@election.precincts[at].line, @election.precincts[at].size)
  }
}

// Returns which answer has the counts for the precinct at this place in the table.
pub fn Survey.answer_for(self, precinct: Size) -> Size {
  require precinct < @election.precincts.size
  claim result < @questions().size
    and @questions()[result].size == @election.precincts[precinct].size
  claim if @kind is :by_precinct { result == precinct }

  size = @election.precincts[precinct].size
  prove has_size(@election.groups, size)
  match @kind {
    :ordinary => @election.groups.partition_point(group => group.size < size)
    :by_precinct => precinct
  }
}
