import ./precinct_table

test "schemes whose output is interleaved are judged apart" {
  election = Frozen.of(precinct_table.parse("size,turnout\n3,1\n"))
  var board =
    Board([Survey { election, kind: :by_size }, Survey { election, kind: :by_precinct }], 2)
  clean_exit: News = :ended(RunResult { status: :exited(0), complete: true })
  board.record(1, :printed(copy "2 1\n".bytes))
  board.record(0, :printed(copy "2 1\n2 1\n".bytes))
  expect board.has_fault(0) and not board.has_fault(1)

  board.record(1, :printed(copy "1 2\n".bytes))
  board.record(1, clean_exit)
  expect board.outcome(0) is none and board.outcome(1) is some(:merged(_, _))

  board.record(0, clean_exit)
  expect board.outcome(0) is some(:excluded(:broken_total(:size(3), _)))
}
