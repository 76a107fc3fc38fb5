// The precincts of an election, both in the table's order and grouped by size.
part proofs/election

// Turnouts and expected ballots are whole numbers of millionths, so that no sum is ever rounded.
pub const decimal_places = 6
pub const million = 1_000_000

// A number of printed ballots. A precinct has one for each voter, so this is its size too.
pub type Ballots = Int where it >= 0

// The share of a precinct's ballots that are expected to be cast, in millionths.
pub type Turnout = Int where 0 <= it <= million

// `line` is the table's line on which the precinct's row begins, and `cells` are those that are
// sent to a by-precinct scheme.
pub data Precinct { size: Ballots, turnout: Turnout, line: Size, cells: List<List<u8>> = [] }

// A size that a scheme gives counts for, and what one ballot in those counts is worth, in
// millionths of a ballot cast. That's one precinct's turnout, or the sum for a group of precincts
// of that size.
pub data WeightedSize { size: Ballots, weight: Int } where weight >= 0

pub fn Precinct.weighted_size(self) -> WeightedSize {
  WeightedSize { size: @size, weight: @turnout }
}

pub type Election {
  pub readonly precincts: Frozen<List<Precinct>>,
  pub readonly groups: List<WeightedSize>,
  pub readonly expected_ballots: Int,  // In millionths.
}
  claim @expected_ballots == @groups.sum(group => group.size * group.weight)
  claim @expected_ballots == @precincts.sum(precinct => precinct.size * precinct.turnout)

  // Each size comes once, from the smallest up, as a scheme's author is told.
  claim sizes_rise(@groups)

  // Every precinct counts once, under its own size and with its own turnout.
  claim every size: Int { weight_at(@groups, size) == turnout_at(@precincts, size) }

  // The sizes are just those in the table, including any at which nobody is expected to vote.
  claim has_same_sizes(@groups, @precincts)

// Returns none if the expected ballots don't fit in an Int, which takes over nine trillion.
pub fn Election.of(take precincts: List<Precinct>) -> Election? {
  claim (result is none)
    == ((old precincts).sum(precinct => precinct.size * precinct.turnout) > Int.max_value())
  claim if result is some(election) { election.precincts == old precincts }

  expected_ballots = try total_expected_ballots(precincts)

  // These are much quicker to sort than whole precincts.
  var parts = precincts.map(precinct => precinct.weighted_size())
  parts.sort_by_int(part => part.size)
  groups = join_neighbors(parts)
  Election { precincts: Frozen.of(precincts), groups, expected_ballots }
}

pub spec fn sizes_rise(groups: [WeightedSize]) -> Bool {
  every later in 0..groups.size {
    every earlier in 0..later { groups[earlier].size < groups[later].size }
  }
}

spec fn has_same_sizes(groups: [WeightedSize], precincts: [Precinct]) -> Bool {
  every size: Int {
    has_size(groups, size) == precincts.any(precinct => precinct.size == size)
  }
}

pub spec fn has_size(groups: [WeightedSize], size: Int) -> Bool {
  groups.any(group => group.size == size)
}

spec fn weight_at(groups: [WeightedSize], size: Int) -> Int {
  groups.sum(group => if group.size == size { group.weight } else { 0 })
}

spec fn turnout_at(precincts: [Precinct], size: Int) -> Int {
  precincts.sum(precinct => if precinct.size == size { precinct.turnout } else { 0 })
}

fn total_expected_ballots(precincts: [Precinct]) -> Int? {
  var total = 0
  for precinct in precincts {
    total = try total.checked_add(try precinct.size.checked_mul(precinct.turnout))
  }

  total
}

// Joins each run of groups that have the same size.
fn join_neighbors(parts: [WeightedSize]) -> List<WeightedSize> {
  proved require every i in 1..parts.size { parts[i - 1].size <= parts[i].size }

  var groups = List<WeightedSize>()
  for at, part in parts {
    invariant groups.sum(group => group.size * group.weight)
      == parts[..at].sum(each => each.size * each.weight)
    invariant every size: Int { weight_at(groups, size) == weight_at(parts[..at], size) }
    invariant sizes_rise(groups)
    invariant every group in groups { at > 0 and group.size <= parts[at - 1].size }
    invariant every size: Int { has_size(groups, size) == has_size(parts[..at], size) }

    if groups.last() is some(last) and last.size == part.size {
      groups[groups.size - 1].weight += part.weight
    } else {
      groups.push(part)
    }
  }

  groups
}
