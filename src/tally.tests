import ./precinct_table
import ./survey { Kind }

fn new_tally(kind: Kind = :ordinary) -> Tally {
  election = Frozen.of(precinct_table.parse("size,turnout\n10,0.5\n3,1\n10,0.25\n"))
  Tally.new(Survey { election, kind }, 2)
}

test "the exposure is held back until every size is in" {
  var tally = new_tally()
  expect tally.next_subject() == :size(3) and tally.whole_exposure() is none
  tally.add([[2, 1], [1, 2]])
  expect tally.next_subject() == :size(10) and tally.whole_exposure() is none
  tally.add([[4, 6], [6, 4]])
  expect tally.next_subject() is none

  exposure = tally.whole_exposure() else panic("both sizes are in")
  expect exposure.rows == [[5_000_000, 5_500_000], [5_500_000, 5_000_000]]
  expect exposure.total == 10_500_000
}

test "counts for the wrong size are refused" {
  var tally = new_tally()
  expect tally.add([[4, 6], [6, 4]]) fails :candidate(0, 10)
  expect tally.next_subject() == :size(3)
}

test "by precinct, the answers are in the table's order, and each has its own turnout" {
  var tally = new_tally(:by_precinct)
  tally.add([[10, 0], [0, 10]])
  tally.add([[2, 1], [1, 2]])
  expect tally.next_subject() == :precinct(4, 10) and tally.whole_exposure() is none
  tally.add([[0, 10], [10, 0]])

  exposure = tally.whole_exposure() else panic("all three precincts are in")
  expect exposure.rows == [[7_000_000, 3_500_000], [3_500_000, 7_000_000]]
}
