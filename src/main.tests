// Runs the real main on a simulated machine, with scripted schemes. These tests cover how a run
// can end, and those in end_to_end/ go through the rest by subject.
import server/scenarios { CommandResult, run_command, start_command }
import ./end_to_end/helpers { miscounts, printing, race, sound_counts, usual_table }

with scenarios

pub fn with_tool(scene: fn()) {
  scenarios.run(main, autostart: false, files: [("precincts.csv", usual_table)], scene)
}

test "a sound scheme is reported, and its exit is logged" {
  with_tool(() => {
    Exec.register("./swap", printing(sound_counts))
    expect run_command("{race} swap") == CommandResult {
      stdout: """
        2 candidates, 3 precincts, 10.50 ballots expected

        Spread in first position, fairest scheme first
        Scheme  Best-placed  Worst-placed  Spread  Of ballots  Widest at any position
        swap    Ann          Bo              1.00       9.53%                    1.00

        Exposure under swap
        Position      1      2  Total
        Ann        5.75   4.75  10.50
        Bo         4.75   5.75  10.50
        Total     10.50  10.50
        Spread     1.00   1.00

        """,
      stderr: "info: scheme ended scheme=\"swap\" status=\"it exited with code 0\"\n",
    }
  })
}

test "excluded schemes are named, and none of their numbers appear" {
  with_tool(() => {
    Exec.register("./crash", printing(sound_counts, code: 3))
    Exec.register("./slow", printing(sound_counts, delay: 11s))
    Exec.register("./wrong", printing(miscounts))
    ran = run_command("{race} wrong slow crash")
    expect ran.exit_code == 1
    expect ran.stdout == """
      2 candidates, 3 precincts, 10.5 ballots expected

      No scheme is left to compare.

      Excluded
      crash  it exited with code 3
      slow   it timed out
      wrong  for size 10, the counts for Bo add up to 9

      """
  })
}

test "a report that can't be written exits with 3" {
  with_tool(() => {
    Exec.register("./swap", printing(sound_counts, delay: 1s))
    process = start_command("{race} swap")
    process.close_output()
    expect process.wait_for_exit(1m) == 3
  })
}
