import ./precinct_table

fn new_tally() -> Tally {
  Tally.new(Frozen.of(precinct_table.parse("size,turnout\n10,0.5\n3,1\n10,0.25\n")), 2)
}

test "the exposure is held back until every size is in" {
  var tally = new_tally()
  expect tally.next_size() == 3 and tally.whole_exposure() is none
  tally.add([[2, 1], [1, 2]])
  expect tally.next_size() == 10 and tally.whole_exposure() is none
  tally.add([[4, 6], [6, 4]])
  expect tally.next_size() is none

  exposure = tally.whole_exposure() else panic("both sizes are in")
  expect exposure.rows == [[5_000_000, 5_500_000], [5_500_000, 5_000_000]]
  expect exposure.total == 10_500_000
}

test "counts for the wrong size are refused" {
  var tally = new_tally()
  expect tally.add([[4, 6], [6, 4]]) fails :candidate(0, 10)
  expect tally.next_size() == 3
}
