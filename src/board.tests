import ./precinct_table

const clean_exit: News = :ended(RunResult { status: :exited(0), complete: true })

test "schemes whose output is interleaved are judged apart" {
  election = Frozen.of(precinct_table.parse("size,turnout\n3,1\n"))
  var board =
    Board([Survey { election, kind: :ordinary }, Survey { election, kind: :by_precinct }], 2)
  now = Clock.monotonic()
  for scheme in 0..2 { board.set_deadline(scheme, now) }
  board.record(1, :printed(copy "2 1\n".bytes), now)
  board.record(0, :printed(copy "2 1\n2 1\n".bytes), now)
  expect board.has_fault(0) and not board.has_fault(1)

  board.record(1, :printed(copy "1 2\n".bytes), now)
  board.record(1, clean_exit, now)
  expect board.outcome(0) is none and board.outcome(1) is some(:merged(_, _))

  board.record(0, clean_exit, now)
  expect board.outcome(0) is some(:excluded(:broken_total(:size(3), _)))
}

test "a fault that was seen in time stays the reason, even if the exit is seen too late" {
  election = Frozen.of(precinct_table.parse("size,turnout\n3,1\n"))
  var board = Board([Survey { election, kind: :ordinary }], 2)
  deadline = Clock.monotonic()
  board.set_deadline(0, deadline)
  board.record(0, :printed(copy "2 1\n2 1\n".bytes), deadline)
  board.record(0, clean_exit, deadline + 1ms)
  expect board.outcome(0) is some(:excluded(:broken_total(:size(3), _)))
}

test "a scheme that was given no deadline has timed out" {
  election = Frozen.of(precinct_table.parse("size,turnout\n3,1\n"))
  var board = Board([Survey { election, kind: :ordinary }], 2)
  board.record(0, :printed(copy "2 1\n1 2\n".bytes), Clock.monotonic())
  board.record(0, clean_exit, Clock.monotonic())
  expect board.outcome(0) == :excluded(:bad_exit(:timed_out))
}
