// What each kind of scheme is sent.
import ./election { Election }
import ./survey { Kind }

pub spec fn input_for(election: Election, kind: Kind) -> [u8] {
  match kind {
    :by_size => election.groups.flat_map(group => signed_decimal(group.size) + ['\n'])
    :by_precinct => election.precincts.flat_map(precinct => signed_decimal(precinct.size) + ['\n'])
  }
}

pub fn list_sizes(election: Election) -> Text {
  claim result.bytes == input_for(election, :by_size)

  election.groups.map(group => "{group.size}\n").join("")
}

pub fn list_precincts(election: Election) -> Text {
  claim result.bytes == input_for(election, :by_precinct)

  election.precincts.map(precinct => "{precinct.size}\n").join("")
}
