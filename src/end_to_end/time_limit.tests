// When a scheme has timed out, even if the simulator is suspended for a while.
import exec { Script }
import server/scenarios { run_command, start_command, write_file }
import ../main { with_tool }
import ./helpers { Small, miscounts, printing, section, sound_counts }

with scenarios

test "sound counts don't save a scheme that overruns, and the next one is still compared" {
  with_tool(() => {
    write_file("p.csv", "size,turnout\n10,0.5\n4,1\n")
    Exec.register_once("./rotates", Script { steps: [:stdout("2 2\n2 2\n5 5\n5 5\n"), :sleep(8s)] })
    Exec.register_once("./rotates", printing("5 5\n5 5\n2 2\n2 2\n"))
    ran = run_command(
      "--precincts p.csv --candidates Ann,Bo --time-limit 2s --jobs 1 rotates --by-precinct rotates"
    )
    expect ran.exit_code == 1
    expect ran.stdout == """
      2 candidates, 2 precincts, 9.0 ballots expected

      Spread in first position, fairest scheme first
      Scheme                 Best-placed  Worst-placed  Spread  Of ballots  Widest at any position
      rotates (by precinct)  all tied     all tied         0.0       0.00%                     0.0

      Excluded
      rotates  it timed out

      Exposure under rotates (by precinct)
      Position    1    2  Total
      Ann       4.5  4.5    9.0
      Bo        4.5  4.5    9.0
      Total     9.0  9.0
      Spread    0.0  0.0

      """
  })
}

test "a scheme that overruns its limit while the simulator is suspended has timed out" {
  with_tool(() => {
    Exec.register("./slow", printing(sound_counts, delay: 5s))
    process = start_command("-p precincts.csv -c Ann,Bo -t 2s slow")
    scenarios.wait(500ms)
    scenarios.main_host().pause(6s)
    expect process.wait_for_exit(1m) == 1
    expect section(process.stdout(), "Excluded") == ["slow  it timed out"]
  })
}

table Answer | output: Str  | code: Int | reason: Str {
  right      | sound_counts | 0         | ""
  crash      | sound_counts | 3         | "it exited with code 3"
  miscount   | miscounts    | 0         | "for size 10, the counts for Bo add up to 9"
}

test "a scheme times out just if it isn't seen to end within its limit, whatever the pause" (
  schemes: [(Small, Answer); 3],
  seconds_before_pause: Small,
  seconds_paused: Small,
) {
  // The fractions keep the schemes' ends, the pause and the limit clear of each other.
  suspended = 1s * seconds_before_pause + 500ms
  resumed = suspended + 1s * seconds_paused
  with_tool(() => {
    var excluded = List<Text>()
    for i, (seconds, answer) in schemes {
      ends = 1s * seconds + 200ms
      Exec.register("./s{i}", printing(answer.output, ends, answer.code))
      seen = if suspended < ends < resumed { resumed } else { ends }
      reason = if seen > 6s { "it timed out" } else { answer.reason }
      if not reason.is_empty() { excluded.push("s{i}  {reason}") }
    }

    process = start_command("-p precincts.csv -c Ann,Bo -t 6s -j 3 s0 s1 s2")
    scenarios.wait(suspended)
    scenarios.main_host().pause(resumed - suspended)
    expect process.wait_for_exit(1m) == if excluded.is_empty() { 0 } else { 1 }
    expect section(process.stdout(), "Excluded").map(line => copy line) == excluded
  })
}

test "a pause at any point while the schemes start gives none of them extra time" {
  with_tool(() => {
    Exec.register("./slow", Script { steps: [:sleep(5s), :stdout(sound_counts)] })
    process = start_command("-p precincts.csv -c Ann,Bo -t 2s -j 2 slow slow")
    scenarios.wait(1ms * each(0..30))
    scenarios.main_host().pause(6s)
    expect process.wait_for_exit(1m) == 1
    expect section(process.stdout(), "Excluded") == ["slow  it timed out", "slow  it timed out"]
  })
}
