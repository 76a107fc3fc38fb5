// What each kind of scheme is sent.
import ./election { Election, Precinct, has_size }
import ./survey { Kind }

pub spec fn input_for(election: Election, kind: Kind) -> [u8] {
  match kind {
    :ordinary => election.groups.flat_map(group => signed_decimal(group.size) + ['\n'])
    :by_precinct => election.precincts.flat_map(line_for)
  }
}

spec fn line_for(precinct: Precinct) -> [u8] {
  signed_decimal(precinct.size) + precinct.cells.flat_map(cell => ['\t'] + cell) + ['\n']
}

// The input for each kind of scheme, made once and before any scheme's clock starts.
pub type Inputs { sizes: List<u8>, precincts: List<u8> }

// The list of precincts may be long, so it's left empty unless a scheme needs it.
pub fn Inputs.new(election: Election, needs_precincts: Bool) -> Inputs {
  Inputs {
    sizes: list_sizes(election),
    precincts: if needs_precincts { list_precincts(election) } else { [] },
  }
}

pub fn Inputs.for_kind(self, kind: Kind) -> [u8] {
  match kind {
    :ordinary => @sizes
    :by_precinct => @precincts
  }
}

pub fn Inputs.largest_size(self) -> Size { max(@sizes.size, @precincts.size) }

fn list_sizes(election: Election) -> List<u8> {
  claim result == input_for(election, :ordinary)

  election.groups.map(group => "{group.size}\n").join("").into_bytes()
}

fn list_precincts(election: Election) -> List<u8> {
  claim result == input_for(election, :by_precinct)

  var input = List<u8>()
  for precinct in election.precincts {
    input.extend("{precinct.size}")
    for cell in precinct.cells {
      input.push('\t')
      input.extend(cell)
    }

    input.push('\n')
  }

  input
}

// Changing only turnouts never changes what any scheme is sent.
pub proof fn turnouts_are_hidden(first: Election, second: Election, kind: Kind) {
  require first.precincts.size == second.precincts.size
  require every at, precinct in first.precincts {
    precinct.size == second.precincts[at].size and precinct.cells == second.precincts[at].cells
  }

  claim input_for(first, kind) == input_for(second, kind)

  has_sizes_of(first, second)
  has_sizes_of(second, first)
  same_members_sorted(
    first.groups.map(group => Int(group.size)),
    second.groups.map(group => Int(group.size)),
    (a, b) => a < b,
  )
  flat_map_same(
    first.groups,
    group => signed_decimal(group.size) + ['\n'],
    second.groups,
    group => signed_decimal(group.size) + ['\n'],
  )
  flat_map_same(first.precincts, line_for, second.precincts, line_for)
}

proof fn has_sizes_of(first: Election, second: Election) {
  require first.precincts.size == second.precincts.size
  require every at, precinct in first.precincts { precinct.size == second.precincts[at].size }
  claim every group in second.groups { has_size(first.groups, group.size) } by {
    prove has_size(second.groups, group.size)
  }
}
