fn election_of(precincts: [(Ballots, Turnout)]) -> Election? {
  Election.of(precincts.map(((size, turnout)) => Precinct { size, turnout, line: 2 }))
}

test "precincts of one size are grouped, wherever they stand in the table" {
  election = election_of([(10, 500_000), (4, million), (10, 250_000), (7, 0)]) else panic("it fits")
  expect election.groups == [
    WeightedSize { size: 4, weight: million },
    WeightedSize { size: 7, weight: 0 },
    WeightedSize { size: 10, weight: 750_000 },
  ]
  expect election.precincts.size == 4
  expect election.expected_ballots == 11_500_000
}

test "each size has one group, from the smallest up" (sizes: List<u8>) {
  election = election_of(sizes.map(size => (Ballots(size), Turnout(1)))) else panic("it fits")
  expect election.groups.map(group => Int(group.size))
    == Set.of(sizes.map(size => Int(size))).keys().sorted()
}

test "a total that doesn't fit is refused" {
  most = Int.max_value() / million
  expect election_of([(most, million)]) is not none
  expect election_of([(most + 1, million)]) is none
  expect election_of([(most, million), (1, million)]) is none
}
