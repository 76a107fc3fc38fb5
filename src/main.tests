// These tests run the real main on a simulated machine, with scripted schemes.
import exec { Script }
import server/scenarios { CommandResult, run_command, start_command, write_file }

const race = "-p precincts.csv -c Ann,Bo -t 10s"

fn with_tool(scene: fn()) {
  table = "name,size,turnout\nMill,10,50%\nDock,3,1\nPark,10,0.25\n"
  scenarios.run(main, autostart: false, files: [("precincts.csv", table)], scene)
}

fn printing(output: Str, delay: Duration = 0s, code: Int = 0) -> Script {
  Script { code, steps: [:read_to_end, :sleep(delay), :stdout(output)] }
}

test "a sound scheme is reported, and its exit is logged" with scenarios {
  with_tool(() => {
    Exec.register("./swap", printing("2 1\n1 2\n5 5\n5 5\n"))
    expect run_command("{race} swap") == CommandResult {
      stdout: """
        2 candidates, 3 precincts, 10.50 ballots expected

        Spread in first position, fairest scheme first
        Scheme  Best-placed  Worst-placed  Spread  Of ballots  Widest at any position
        swap    Ann          Bo              1.00       9.53%                    1.00

        Exposure under swap
        Position      1      2  Total
        Ann        5.75   4.75  10.50
        Bo         4.75   5.75  10.50
        Total     10.50  10.50
        Spread     1.00   1.00

        """,
      stderr: "info: scheme ended scheme=\"swap\" status=\"it exited with code 0\"\n",
    }
  })
}

test "excluded schemes are named, and none of their numbers appear" with scenarios {
  with_tool(() => {
    Exec.register("./crash", printing("2 1\n1 2\n5 5\n5 5\n", code: 3))
    Exec.register("./slow", printing("2 1\n1 2\n5 5\n5 5\n", delay: 11s))
    Exec.register("./wrong", printing("2 1\n1 2\n5 5\n5 4\n"))
    ran = run_command("{race} wrong slow crash")
    expect ran.exit_code == 1
    expect ran.stdout == """
      2 candidates, 3 precincts, 10.5 ballots expected

      No scheme is left to compare.

      Excluded
      crash  it exited with code 3
      slow   it timed out
      wrong  for size 10, the counts for Bo add up to 9

      """
  })
}

test "input that can't be used is refused before any scheme starts" with scenarios {
  with_tool(() => {
    write_file("bad.csv", "size,turnout\n5,1\n-5,1\n")
    cases = [
      ("-p nowhere.csv -c Ann,Bo -t 1s a", "nowhere.csv: no such file or folder"),
      ("-p bad.csv -c Ann,Bo -t 1s a", "bad.csv: line 3: the size must be"),
      ("-p precincts.csv -c Ann,,Bo -t 1s a", "a candidate's name is blank"),
      ("-p precincts.csv -c Ann,ann -t 1s a", "two candidates are named ann"),
      ("-p precincts.csv -c Ann,Bo -t 0s a", "must be more than 0s"),
      ("-p precincts.csv -c Ann,Bo a", "--time-limit"),
      ("{race} -j 0 a", "-j"),
      (race, "SCHEME"),
    ]

    for (arguments, message) in cases {
      ran = run_command(arguments)
      expect ran.exit_code == 2 and ran.stdout == "" and ran.stderr.contains(message)
    }

    expect Exec.calls.is_empty()
  })
}

test "a report that can't be written exits with 3" with scenarios {
  with_tool(() => {
    Exec.register("./swap", printing("2 1\n1 2\n5 5\n5 5\n", delay: 1s))
    process = start_command("{race} swap")
    process.close_output()
    expect process.wait_for_exit(1m) == 3
  })
}
