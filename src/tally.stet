// Merges one scheme's counts a size at a time, and gives out the exposure only once it's whole.
import ./counts { Counts, adds_up }
import ./election { Ballots, Election }
import ./exposure { Exposure, is_weighted_sum }

// `exposure` has the first `merged` of the election's groups.
pub type Tally { pub readonly election: Frozen<Election>, merged: Size, exposure: Exposure }
  claim @merged <= @election.groups.size
  claim @exposure.total == @election.groups[..@merged].sum(group => group.size * group.weight)

pub fn Tally.new(take election: Frozen<Election>, candidate_count: Size) -> Tally {
  claim result.merged == 0 and result.election == old election
  claim result.exposure.rows.size == candidate_count

  Tally { election, merged: 0, exposure: Exposure.new(candidate_count) }
}

// Returns the size whose counts are due next, or none if they're all in.
pub fn Tally.next_size(self) -> Ballots? {
  claim (result is none) == (@merged == @election.groups.size)
  claim if result is some(size) { size == @election.groups[@merged].size }

  @election.groups.get(@merged)?.size
}

// Merges the counts for the next size, or fails with a BrokenTotal.
pub fn Tally.add(edit self, take rows: List<List<Ballots>>) {
  require @next_size() is not none
  require rows.size == @exposure.rows.size, rows.all(row => row.size == rows.size)
  claim @election == old @election
  claim succeeds == adds_up(old rows, @election.groups[old @merged].size)
  claim if fails { identical(self, old self) }
  claim if succeeds {
    @merged == old @merged + 1
      and is_weighted_sum(
        @exposure.rows,
        old @exposure.rows,
        old rows,
        @election.groups[old @merged].weight,
      )
  }

  group = @election.groups[@merged]
  @exposure.add(Counts.check(group.size, rows), group.weight)
  @merged += 1
}

// Returns none if any size is still missing.
pub fn Tally.whole_exposure(self) -> Exposure? {
  claim result == if @next_size() is none { some(@exposure) } else { none }
  claim if result is some(whole) { adds_up(whole.rows, @election.expected_ballots) }

  if @merged == @election.groups.size { @exposure } else { none }
}
