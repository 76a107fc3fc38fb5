// What each kind of scheme is sent.
import ./election { Election, Precinct }
import ./survey { Kind }

pub spec fn input_for(election: Election, kind: Kind) -> [u8] {
  match kind {
    :by_size => election.groups.flat_map(group => signed_decimal(group.size) + ['\n'])
    :by_precinct => election.precincts.flat_map(line_for)
  }
}

spec fn line_for(precinct: Precinct) -> [u8] {
  signed_decimal(precinct.size) + precinct.cells.flat_map(cell => ['\t'] + cell) + ['\n']
}

pub fn list_sizes(election: Election) -> List<u8> {
  claim result == input_for(election, :by_size)

  election.groups.map(group => "{group.size}\n").join("").into_bytes()
}

pub fn list_precincts(election: Election) -> List<u8> {
  claim result == input_for(election, :by_precinct)

  var input = List<u8>()
  for precinct in election.precincts {
    input.extend("{precinct.size}")
    for cell in precinct.cells {
      input.push('\t')
      input.extend(cell)
    }

    input.push('\n')
  }

  input
}
