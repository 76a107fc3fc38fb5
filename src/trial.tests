import ./precinct_table

const sound = "2 1\n1 2\n4 6\n6 4\n"
const clean_exit = RunResult { status: :exited(0), complete: true }

// The precincts have the sizes 3 and 10.
fn outcome_of(pieces: [[u8]], ending: RunResult = clean_exit, kind: Kind = :ordinary) -> Outcome {
  election = Frozen.of(precinct_table.parse("size,turnout\n3,1\n10,0.5\n"))
  var trial = Trial(Survey { election, kind }, 2)
  for piece in pieces { trial.receive(piece) }
  trial.finish(ending)
}

test "a sound scheme is merged, however its last line ends" {
  outcome = outcome_of([sound.trim_end(), each("", "\n", "\r\n \n")])
  expect outcome is :merged(exposure, none)
    and exposure.rows == [[4_000_000, 4_000_000], [4_000_000, 4_000_000]]
}

test "sound counts don't save a scheme whose process ends badly" {
  status: ExitStatus = each(:exited(1), :killed(9), :timed_out, :canceled, :not_runnable)
  expect outcome_of([sound], RunResult { status, complete: each(true, false) })
    == :excluded(:bad_exit(status))
}

test "a scheme that leaves a process running is excluded, since that could have printed more" {
  expect outcome_of([sound], RunResult { status: :exited(0) }) == :excluded(:left_process_running)
}

test "a broken total at the last size excludes the whole scheme" {
  expect outcome_of(["2 1\n1 2\n4 6\n4 6"]) == :excluded(:broken_total(:size(10), :position(0, 8)))
}

test "errors that would cancel out in the merged totals are still caught" {
  expect outcome_of(["2 2\n2 2\n4 4\n4 4\n"])
    == :excluded(:broken_total(:size(3), :candidate(0, 4)))
}

test "too little or too much output is excluded" {
  expect outcome_of([""]) == :excluded(:missing_counts(:size(3)))
  expect outcome_of(["2 1\n1 2\n4 6\n"]) == :excluded(:missing_counts(:size(10)))
  expect outcome_of([sound, each("0", "done")]) == :excluded(:extra_output(:ordinary))
}

test "a by-precinct scheme's fault names the precinct" {
  expect outcome_of(["2 1\n1 2\n4 6\n4 6"], kind: :by_precinct)
    == :excluded(:broken_total(:precinct(3, 10), :position(0, 8)))
  expect outcome_of([""], kind: :by_precinct) == :excluded(:missing_counts(:precinct(2, 3)))
  expect outcome_of([sound, "0"], kind: :by_precinct) == :excluded(:extra_output(:by_precinct))
}

test "a form feed or a stray CR is refused after the last size too" {
  expect outcome_of([sound, each("\u{c}", "\r \n")])
    == :excluded(:bad_line(BadLine { line: 5, flaw: :not_a_count }))
}

test "the first fault is the reason, however the process then ends" {
  ending = each(clean_exit, RunResult { status: :canceled }, RunResult { status: :exited(3) })
  expect outcome_of(["oops\n", sound], ending)
    == :excluded(:bad_line(BadLine { line: 1, flaw: :not_a_count }))
}

test "a line that a timeout cut short isn't blamed on the counts" {
  expect outcome_of(["2 1\n1"], RunResult { status: :timed_out })
    == :excluded(:bad_exit(:timed_out))
}

test "it doesn't matter where a pipe splits the output" (position: u8, new_byte: u8, split: u8) {
  var output = copy sound.bytes
  output[Int(position) % output.size] = new_byte
  at = Int(split) % output.size
  expect outcome_of([output[..at], output[at..]]) == outcome_of([output])
}
