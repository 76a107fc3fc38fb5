// These tests run the real main on a simulated machine, with scripted schemes.
import exec { Script }
import server/scenarios { CommandResult, run_command, start_command, write_file }
import ./end_to_end/helpers { Percent, Small, cells_in, expect_refusal, miscounts, printing }
import ./end_to_end/helpers { race, section, sound_counts, usual_table }

pub fn with_tool(scene: fn()) {
  scenarios.run(main, autostart: false, files: [("precincts.csv", usual_table)], scene)
}

test "a sound scheme is reported, and its exit is logged" with scenarios {
  with_tool(() => {
    Exec.register("./swap", printing(sound_counts))
    expect run_command("{race} swap") == CommandResult {
      stdout: """
        2 candidates, 3 precincts, 10.50 ballots expected

        Spread in first position, fairest scheme first
        Scheme  Best-placed  Worst-placed  Spread  Of ballots  Widest at any position
        swap    Ann          Bo              1.00       9.53%                    1.00

        Exposure under swap
        Position      1      2  Total
        Ann        5.75   4.75  10.50
        Bo         4.75   5.75  10.50
        Total     10.50  10.50
        Spread     1.00   1.00

        """,
      stderr: "info: scheme ended scheme=\"swap\" status=\"it exited with code 0\"\n",
    }
  })
}

test "excluded schemes are named, and none of their numbers appear" with scenarios {
  with_tool(() => {
    Exec.register("./crash", printing(sound_counts, code: 3))
    Exec.register("./slow", printing(sound_counts, delay: 11s))
    Exec.register("./wrong", printing(miscounts))
    ran = run_command("{race} wrong slow crash")
    expect ran.exit_code == 1
    expect ran.stdout == """
      2 candidates, 3 precincts, 10.5 ballots expected

      No scheme is left to compare.

      Excluded
      crash  it exited with code 3
      slow   it timed out
      wrong  for size 10, the counts for Bo add up to 9

      """
  })
}

test "a scheme that overruns its limit while the simulator is suspended has timed out"
    with scenarios {
  with_tool(() => {
    Exec.register("./slow", printing(sound_counts, delay: 5s))
    process = start_command("-p precincts.csv -c Ann,Bo -t 2s slow")
    scenarios.wait(500ms)
    scenarios.main_host().pause(6s)
    expect process.wait_for_exit(1m) == 1
    expect section(process.stdout(), "Excluded") == ["slow  it timed out"]
  })
}

table Answer | output: Str  | code: Int | reason: Str {
  right      | sound_counts | 0         | ""
  crash      | sound_counts | 3         | "it exited with code 3"
  miscount   | miscounts    | 0         | "for size 10, the counts for Bo add up to 9"
}

test "a scheme times out just if it isn't seen to end within its limit, whatever the pause" (
  schemes: [(Small, Answer); 3],
  seconds_before_pause: Small,
  seconds_paused: Small,
) with scenarios {
  // The fractions keep the schemes' ends, the pause and the limit clear of each other.
  suspended = 1s * seconds_before_pause + 500ms
  resumed = suspended + 1s * seconds_paused
  with_tool(() => {
    var excluded = List<Text>()
    for i, (seconds, answer) in schemes {
      ends = 1s * seconds + 200ms
      Exec.register("./s{i}", printing(answer.output, ends, answer.code))
      seen = if suspended < ends < resumed { resumed } else { ends }
      reason = if seen > 6s { "it timed out" } else { answer.reason }
      if not reason.is_empty() { excluded.push("s{i}  {reason}") }
    }

    process = start_command("-p precincts.csv -c Ann,Bo -t 6s -j 3 s0 s1 s2")
    scenarios.wait(suspended)
    scenarios.main_host().pause(resumed - suspended)
    expect process.wait_for_exit(1m) == if excluded.is_empty() { 0 } else { 1 }
    expect section(process.stdout(), "Excluded").map(line => copy line) == excluded
  })
}

test "a pause at any point while the schemes start gives none of them extra time" with scenarios {
  with_tool(() => {
    Exec.register("./slow", Script { steps: [:sleep(5s), :stdout(sound_counts)] })
    process = start_command("-p precincts.csv -c Ann,Bo -t 2s -j 2 slow slow")
    scenarios.wait(1ms * each(0..30))
    scenarios.main_host().pause(6s)
    expect process.wait_for_exit(1m) == 1
    expect section(process.stdout(), "Excluded") == ["slow  it timed out", "slow  it timed out"]
  })
}

test "input that can't be used is refused before any scheme starts" with scenarios {
  with_tool(() => {
    write_file("bad.csv", "size,turnout\n5,1\n-5,1\n")
    write_file("no-turnout.csv", "size\n5\n")
    write_file("bad-turnout.csv", "size,turnout\n5,62\n")
    write_file("ragged.csv", "size,turnout\n1,200,0.5\n")
    write_file("empty.csv", "size,turnout\n")
    write_file("huge.csv", "size,turnout\n10000000000000,1\n")
    write_file("split.csv", "size,turnout,ward\n4,0.5,A\n6,0.5,\"Old\nTown\"\n")
    cases = [
      ("-p nowhere.csv -c Ann,Bo -t 1s a", "nowhere.csv: no such file or folder"),
      ("-p bad.csv -c Ann,Bo -t 1s a", "bad.csv: line 3: the size must be"),
      ("-p no-turnout.csv -c Ann,Bo -t 1s a", "the first line names no column \"turnout\""),
      ("-p bad-turnout.csv -c Ann,Bo -t 1s a", "line 2: the turnout must be"),
      ("-p ragged.csv -c Ann,Bo -t 1s a", "ragged.csv: line 2: "),
      ("-p empty.csv -c Ann,Bo -t 1s a", "there are no precincts"),
      ("-p huge.csv -c Ann,Bo -t 1s a", "more than nine trillion"),
      ("-p precincts.csv -c Ann,,Bo -t 1s a", "a candidate's name is blank"),
      ("-p precincts.csv -c Ann,ann -t 1s a", "two candidates are named ann"),
      ("-p precincts.csv -c Ann,Bo -t 0s a", "must be more than 0s"),
      ("-p precincts.csv -c Ann,Bo a", "--time-limit"),
      ("{race} -j 0 a", "-j"),
      (race, "SCHEME"),
      ("{race} --send name", "SCHEME"),
      ("{race} --send name,turnout --by-precinct a", "the turnout can't be sent"),
      ("{race} --send name, --by-precinct a", "a name in --send is blank"),
      ("{race} --send= --by-precinct a", "a name in --send is blank"),
      ("{race} --send ward a", "no column \"ward\""),
      ("-p split.csv -c Ann,Bo -t 1s --send ward --by-precinct a", "split.csv: line 3: "),
    ]

    for (arguments, message) in cases { expect_refusal(arguments, message) }
  })
}

test "an option that's given twice is refused, and neither value is dropped" with scenarios {
  with_tool(() => {
    write_file("north.csv", "size,turnout\n7,1\n")
    repeat = each(
      "-p north.csv",
      "-c Cy",
      "-t 1s",
      "-j 1 -j 2",
      "--send name --send size",
      "--detail --detail",
    )
    expect_refusal("{repeat} {race} a", "was given twice")
  })
}

test "a repeated --detail is named, and a scheme of that name isn't taken for one" with scenarios {
  with_tool(() => {
    Exec.register("./--detail", printing(sound_counts))
    expect_refusal("--detail {race} a --detail", "--detail was given twice")
    expect run_command("--detail {race} -- --detail").exit_code == 0
  })
}

test "of several mistakes in the options and the table's headings, the first is refused"
    with scenarios {
  with_tool(() => {
    write_file("sizes.csv", "\nsize,turnout,Size\n10,0.5,10\n")
    write_file("bare.csv", "turnout,turnout\n")
    write_file("p.csv", "size,turnout,ward,Ward\nmany,1,A,A\n")
    cases = [
      ("-p no.csv -c A,a --detail --detail -j 1 -j 1 a", "--jobs was given twice (see --help)"),
      (
        "-p no.csv -c A,a --detail --by-precinct a b --detail",
        "--detail was given twice (see --help)",
      ),
      (
        "-p no.csv -c A,a --by-precinct a b",
        "--by-precinct takes one scheme, but b comes straight after its value. "
          + "Repeat the option, or put ordinary schemes first (see --help)",
      ),
      ("-p no.csv -c A,a, --only x a", "two candidates are named a"),
      ("-p no.csv -c A --only x= --send , a", "a value in --only is blank"),
      ("-p no.csv -c A --send , a", "no.csv: no such file or folder"),
      ("-p sizes.csv -c A --send , a", "sizes.csv: line 2: two columns have the same name"),
      ("-p bare.csv -c A --send , a", "bare.csv: the first line names no column \"size\""),
      ("-p p.csv -c A --send x,turnout a", "p.csv: the first line names no column \"x\""),
      ("-p p.csv -c A --send ,x --only turnout=1 a", "p.csv: a name in --send is blank"),
      (
        "-p p.csv -c A --only WARD=B a",
        "p.csv: the first line names more than one column \"WARD\"",
      ),
    ]

    for (arguments, message) in cases {
      expect run_command("-t 1s {arguments}")
        == CommandResult { exit_code: 2, stderr: "rotation: {message}\n" }
    }
  })
}

test "sound counts don't save a scheme that overruns, and the next one is still compared"
    with scenarios {
  with_tool(() => {
    write_file("p.csv", "size,turnout\n10,0.5\n4,1\n")
    Exec.register_once("./rotates", Script { steps: [:stdout("2 2\n2 2\n5 5\n5 5\n"), :sleep(8s)] })
    Exec.register_once("./rotates", printing("5 5\n5 5\n2 2\n2 2\n"))
    ran = run_command(
      "--precincts p.csv --candidates Ann,Bo --time-limit 2s --jobs 1 rotates --by-precinct rotates"
    )
    expect ran.exit_code == 1
    expect ran.stdout == """
      2 candidates, 2 precincts, 9.0 ballots expected

      Spread in first position, fairest scheme first
      Scheme                 Best-placed  Worst-placed  Spread  Of ballots  Widest at any position
      rotates (by precinct)  all tied     all tied         0.0       0.00%                     0.0

      Excluded
      rotates  it timed out

      Exposure under rotates (by precinct)
      Position    1    2  Total
      Ann       4.5  4.5    9.0
      Bo        4.5  4.5    9.0
      Total     9.0  9.0
      Spread    0.0  0.0

      """
  })
}

test "a tie in first position goes to the smaller widest spread, and long ties are shortened"
    with scenarios {
  lone_ballot = "1 0 0 0 0\n0 1 0 0 0\n0 0 1 0 0\n0 0 0 1 0\n0 0 0 0 1\n"
  uneven = "2 8 0 0 0\n2 0 8 0 0\n2 0 0 8 0\n2 0 0 0 8\n2 2 2 2 2\n"
  with_tool(() => {
    write_file("p.csv", "size,turnout\n10,50%\n1,1\n")
    Exec.register_once("./rotates", printing(lone_ballot + uneven))
    Exec.register_once("./rotates", printing("2 2 2 2 2\n".repeat(5) + lone_ballot))
    ran = run_command("-p p.csv -c 'Ann, Bo ,Cy,Di,Ed' -t 5s rotates --by-precinct rotates")
    expect ran.exit_code == 0
    expect ran.stdout == """
      5 candidates, 2 precincts, 6 ballots expected

      Spread in first position, fairest scheme first
      Scheme                 Best-placed  Worst-placed     Spread  Of ballots  Widest at any position
      rotates (by precinct)  Ann          Bo and 3 others       1      16.67%                       1
      rotates                Ann          Bo and 3 others       1      16.67%                       4

      Exposure under rotates (by precinct)
      Position  1  2  3  4  5  Total
      Ann       2  1  1  1  1      6
      Bo        1  2  1  1  1      6
      Cy        1  1  2  1  1      6
      Di        1  1  1  2  1      6
      Ed        1  1  1  1  2      6
      Total     6  6  6  6  6
      Spread    1  1  1  1  1

      Exposure under rotates
      Position  1  2  3  4  5  Total
      Ann       2  4  0  0  0      6
      Bo        1  1  4  0  0      6
      Cy        1  0  1  4  0      6
      Di        1  0  0  1  4      6
      Ed        1  1  1  1  2      6
      Total     6  6  6  6  6
      Spread    1  4  4  4  4

      """
  })
}

test "an untidy table and untidy counts are read exactly, down to a millionth" with scenarios {
  with_tool(() => {
    write_file(
      "p.csv",
      "\u{feff}Turnout,Notes, SIZE ,notes\r\n62.5 %,\"Mill, East\",2000,\r\n,,,\r\n"
        + "0.000001,,1,x\r\n1,,0,\r\n",
    )
    Exec.register("./rotates", printing("0 0\r\n0 0\r\n\r\n 1\t0\n0  1\n1000 1000\n1000 1000"))
    ran = run_command("-p p.csv -c Ann,Bo -t 5s rotates")
    expect ran.exit_code == 0
    expect ran.stdout == """
      2 candidates, 3 precincts, 1,250.000001 ballots expected

      Spread in first position, fairest scheme first
      Scheme   Best-placed  Worst-placed    Spread  Of ballots  Widest at any position
      rotates  Ann          Bo            0.000001       0.01%                0.000001

      Exposure under rotates
      Position             1             2         Total
      Ann         625.000001    625.000000  1,250.000001
      Bo          625.000000    625.000001  1,250.000001
      Total     1,250.000001  1,250.000001
      Spread        0.000001      0.000001

      """
  })
}

test "a reason names the position that doesn't add up, or the line that isn't counts"
    with scenarios {
  with_tool(() => {
    write_file("p.csv", "size,turnout\n10,0.5\n4,1\n")
    Exec.register_once("./garbles", printing("2 2\n2 2\n6 4\n6 4\n"))
    Exec.register_once("./garbles", printing("5 5\n5 5\n\n2.0 2.0\n2 2\n"))
    ran = run_command("-p p.csv -c Ann,Bo -t 5s garbles --by-precinct garbles")
    expect ran.exit_code == 1
    expect ran.stdout == """
      2 candidates, 2 precincts, 9 ballots expected

      No scheme is left to compare.

      Excluded
      garbles                for size 10, the counts for position 1 add up to 12
      garbles (by precinct)  line 4 of its output has something other than whole numbers, 0 or more

      """
  })
}

test "a report that can't be written exits with 3" with scenarios {
  with_tool(() => {
    Exec.register("./swap", printing(sound_counts, delay: 1s))
    process = start_command("{race} swap")
    process.close_output()
    expect process.wait_for_exit(1m) == 3
  })
}

// ## Schemes that are asked about every precinct

// Three candidates' counts, if each line of the input gets one order, and the next name leads it.
fn taking_turns(sizes: [Int]) -> Script {
  var output = ""
  for turn, size in sizes {
    for candidate in 0..3 {
      row = [0, 1, 2].map(position => if (turn + position) % 3 == candidate { size } else { 0 })
      output.add("{row[0]} {row[1]} {row[2]}\n")
    }
  }

  printing(output)
}

test "one file may be run both ways, and both are in one ranking" with scenarios {
  with_tool(() => {
    write_file("p.csv", "size,turnout\n1000,60%\n400,50%\n1000,45%\n200,0.75\n")
    Exec.register_once("./rotates", taking_turns([200, 400, 1000]))
    Exec.register_once("./rotates", taking_turns([1000, 400, 1000, 200]))
    ran = run_command("-p p.csv -c Ann,Bo,Cy -t 5s rotates --by-precinct rotates")
    expect ran.exit_code == 0
    expect Exec.stdin_of(0) == "200\n400\n1000\n"
    expect Exec.stdin_of(1) == "1000\n400\n1000\n200\n"
    expect ran.stdout == """
      3 candidates, 4 precincts, 1,400 ballots expected

      Spread in first position, fairest scheme first
      Scheme                 Best-placed  Worst-placed  Spread  Of ballots  Widest at any position
      rotates (by precinct)  Ann          Bo               550      39.29%                     550
      rotates                Cy           Ann              900      64.29%                     900

      Exposure under rotates (by precinct)
      Position      1      2      3  Total
      Ann         750    450    200  1,400
      Bo          200    750    450  1,400
      Cy          450    200    750  1,400
      Total     1,400  1,400  1,400
      Spread      550    550    550

      Exposure under rotates
      Position      1      2      3  Total
      Ann         150  1,050    200  1,400
      Bo          200    150  1,050  1,400
      Cy        1,050    200    150  1,400
      Total     1,400  1,400  1,400
      Spread      900    900    900

      """
  })
}

test "a scheme straight after the value of --by-precinct is refused" with scenarios {
  with_tool(() => {
    for path in ["./a", "./b"] { Exec.register(path, printing("")) }
    cases = [
      ("--by-precinct=a b", "b"),
      ("--send name --detail --by-precinct a a", "a"),
      ("--by-precinct fewest.sh next.sh third.sh", "next.sh"),
    ]

    for (arguments, stray) in cases {
      expect_refusal(
        "{race} {arguments}",
        "--by-precinct takes one scheme, but {stray} comes straight after its value. "
          + "Repeat the option, or put ordinary schemes first",
      )
    }
  })
}

type Argument = ordinary | by_precinct | by_precinct_joined | other_option

const other_options = ["--detail", "-j 2", "--send=name", "--only size=10"]

test "a command line is refused if a scheme's kind is in doubt, and otherwise each has its own" (
  arguments: [Argument; 4],
  operands: [Bool; 3],
) with scenarios {
  var words = List<Text>(), expected = Set<Text>(), doubtful = List<Text>()
  for at, argument in arguments {
    scheme = "s{at}"
    words.push(match argument {
      :ordinary => scheme
      :by_precinct => "--by-precinct {scheme}"
      :by_precinct_joined => "--by-precinct={scheme}"
      :other_option => other_options[at]
    })

    if argument is :by_precinct | :by_precinct_joined { expected.add("{scheme} (by precinct)") }
    if argument is :ordinary {
      expected.add(scheme)
      if at > 0 and arguments[at - 1] is :by_precinct | :by_precinct_joined {
        doubtful.push(scheme)
      }
    }
  }

  // After `--`, even the option's own name is an ordinary scheme.
  for at, scheme in ["--by-precinct", "--by-precinct=x", "last"] {
    if not operands[at] { continue }
    if not words.has("--") { words.push("--") }
    words.push(scheme)
    expected.add(scheme)
  }

  with_tool(() => {
    Exec.only_scripts = true
    command_line = "{race} first {words.join(" ")}"
    if doubtful.first() is some(stray) {
      expect_refusal(command_line, stray)
    } else {
      // None of the files exists, so the report lists them all.
      ran = run_command(command_line)
      expect Set.of(section(ran.stdout, "Excluded").map(line => cells_in(line)[0]))
        == expected.union(Set.of(["first"]))
    }
  })
}

test "a precinct with no turnout is checked too, and is named by its row's line" with scenarios {
  with_tool(() => {
    write_file(
      "p.csv",
      """
        precinct,size,turnout
        "Mill
        Road",10,0.5
        ,,
        "Old
        Town",10,0
        Dockside,6,0.5

        """,
    )
    Exec.register("./miscounts", printing("5 5\n5 5\n5 5\n5 4\n3 3\n3 3\n"))
    Exec.register("./crashes", Script { code: 1 })
    ran = run_command("-p p.csv -c Ann,Bo -t 5s --by-precinct miscounts --by-precinct crashes")
    expect ran.exit_code == 1
    expect ran.stdout == """
      2 candidates, 3 precincts, 8 ballots expected

      No scheme is left to compare.

      Excluded
      crashes (by precinct)    it exited with code 1
      miscounts (by precinct)  for the precinct on line 5 (size 10), the counts for Bo add up to 9

      """
  })
}

test "too much output is worded for each kind" with scenarios {
  with_tool(() => {
    write_file("p.csv", "size,turnout\n4,0.5\n")
    Exec.register("./babbles", printing("2 2\n2 2\n2 2\n"))
    ran = run_command("-p p.csv -c Ann,Bo -t 5s babbles --by-precinct babbles")
    expect ran.exit_code == 1
    expect ran.stdout == """
      2 candidates, 1 precinct, 2 ballots expected

      No scheme is left to compare.

      Excluded
      babbles                it printed more after the counts for the last size
      babbles (by precinct)  it printed more after the counts for the last precinct

      """
  })
}

test "only by-precinct schemes are sent other columns, and no turnout changes any input" (
  turnouts: [Percent; 3],
) with scenarios {
  with_tool(() => {
    rows = ["Mill,+10,{turnouts[0]}%, N ", "Dock,3,{turnouts[1]}%,", "Park,10,{turnouts[2]}%,S"]
    write_file("precincts.csv", "name,size,turnout,Ward\n{rows.join("\n")}")
    Exec.register("./a", printing(""))
    _ = run_command("{race} --send 'ward, NAME' a --by-precinct a")
    expect Exec.stdin_of(0) == "3\n10\n"
    expect Exec.stdin_of(1) == "10\tN\tMill\n3\t\tDock\n10\tS\tPark\n"
  })
}

test "the detail has each precinct's line and sent cells, under the headings as typed"
    with scenarios {
  with_tool(() => {
    write_file(
      "p.csv",
      """
        Precinct,turnout, DISTRICT ,size
        "Mill Road, East",0.5, North ,2400
        Dockside,0.25,South,400

        Farm Lane,1,,30
        Old Town,0.5,North,400

        """,
    )
    Exec.register("./rotates", printing("2400 0\n0 2400\n0 400\n400 0\n0 30\n30 0\n400 0\n0 400\n"))
    ran = run_command(
      "-p p.csv -c Ann,Bo -t 5s --send 'District, precinct' --detail --by-precinct rotates"
    )
    expect ran.exit_code == 0
    expect Exec.stdin_of(0)
      == "2400\tNorth\tMill Road, East\n400\tSouth\tDockside\n30\t\tFarm Lane\n400\tNorth\tOld Town\n"
    expect ran.stdout == """
      2 candidates, 4 precincts, 1,530 ballots expected

      Spread in first position, fairest scheme first
      Scheme                 Best-placed  Worst-placed  Spread  Of ballots  Widest at any position
      rotates (by precinct)  Ann          Bo             1,270      83.01%                   1,270

      Exposure under rotates (by precinct)
      Position      1      2  Total
      Ann       1,400    130  1,530
      Bo          130  1,400  1,530
      Total     1,530  1,530
      Spread    1,270  1,270

      First position in each precinct under rotates (by precinct)
      Line   District  precinct           Ann   Bo  Total
      2      North     Mill Road, East  1,200    0  1,200
      3      South     Dockside             0  100    100
      5                Farm Lane            0   30     30
      6      North     Old Town           200    0    200
      Total                             1,400  130  1,530

      """
  })
}

test "both kinds have a detail, whose amounts count toward the decimals" with scenarios {
  with_tool(() => {
    write_file("p.csv", "size,turnout,ward\n5,0.5,A\n4,1,A\n5,0.5,B\n")
    Exec.register_once("./rotates", printing("2 2\n2 2\n3 2\n2 3\n"))
    Exec.register_once("./rotates", printing("3 2\n2 3\n2 2\n2 2\n3 2\n2 3\n"))
    ran = run_command("-p p.csv -c Ann,Bo -t 5s --send ward --by-precinct rotates --detail rotates")
    expect ran.exit_code == 0
    expect ran.stdout == """
      2 candidates, 3 precincts, 9.0 ballots expected

      Spread in first position, fairest scheme first
      Scheme                 Best-placed  Worst-placed  Spread  Of ballots  Widest at any position
      rotates                Ann          Bo               1.0      11.12%                     1.0
      rotates (by precinct)  Ann          Bo               1.0      11.12%                     1.0

      Exposure under rotates
      Position    1    2  Total
      Ann       5.0  4.0    9.0
      Bo        4.0  5.0    9.0
      Total     9.0  9.0
      Spread    1.0  1.0

      First position in each precinct under rotates
      Line   ward  Ann   Bo  Total
      2      A     1.5  1.0    2.5
      3      A     2.0  2.0    4.0
      4      B     1.5  1.0    2.5
      Total        5.0  4.0    9.0

      Exposure under rotates (by precinct)
      Position    1    2  Total
      Ann       5.0  4.0    9.0
      Bo        4.0  5.0    9.0
      Total     9.0  9.0
      Spread    1.0  1.0

      First position in each precinct under rotates (by precinct)
      Line   ward  Ann   Bo  Total
      2      A     1.5  1.0    2.5
      3      A     2.0  2.0    4.0
      4      B     1.5  1.0    2.5
      Total        5.0  4.0    9.0

      """
  })
}

test "an excluded scheme has no detail" with scenarios {
  with_tool(() => {
    write_file("p.csv", "size,turnout,ward\n4,0.5,A\n10,1,B\n10,0.5,B\n")
    Exec.register("./rotates", printing("2 2\n2 2\n6 4\n4 6\n"))
    ran = run_command("-p p.csv -c Ann,Bo -t 5s --send ward --detail rotates --by-precinct rotates")
    expect ran.exit_code == 1
    expect ran.stdout == """
      2 candidates, 3 precincts, 17 ballots expected

      Spread in first position, fairest scheme first
      Scheme   Best-placed  Worst-placed  Spread  Of ballots  Widest at any position
      rotates  Ann          Bo                 3      17.65%                       3

      Excluded
      rotates (by precinct)  its output ended without all the counts for the precinct on line 4 (size 10)

      Exposure under rotates
      Position   1   2  Total
      Ann       10   7     17
      Bo         7  10     17
      Total     17  17
      Spread     3   3

      First position in each precinct under rotates
      Line   ward  Ann  Bo  Total
      2      A       1   1      2
      3      B       6   4     10
      4      B       3   2      5
      Total         10   7     17

      """
  })
}

test "a cell, a heading or a name can't forge a line of the detail or control the terminal"
    with scenarios {
  with_tool(() => {
    write_file("precincts.csv", "size,turnout,w\u{1b}d\n1,1,a\u{1b}b\n")
    Exec.register("./a\nforged", printing("1 0\n0 1\n"))
    ran = run_command("{race} --detail --send w\u{1b}d 'a\nforged'")
    expect ran.stdout.contains("\nFirst position in each precinct under a")
    expect not ran.stdout.contains("\nforged") and not ran.stdout.contains("\u{1b}")
  })
}

// ## A race that covers only part of the table

const county = """
  precinct,district,size,turnout
  Mill Road,North,1000,60%
  Old Town,South,875,71%
  Dockside,North,400,50%
  Hillcrest,East,1250,55%
  Farm Lane,North,400,0.25

  """

test "both kinds of scheme are asked about just the selected precincts" with scenarios {
  with_tool(() => {
    write_file("p.csv", county)
    Exec.register_once("./rotates", printing("400 0\n0 400\n0 1000\n1000 0\n"))
    Exec.register_once("./rotates", printing("1000 0\n0 1000\n0 400\n400 0\n400 0\n0 400\n"))
    ran = run_command(
      "-p p.csv -c Ann,Bo -t 5s --only district=North rotates --by-precinct rotates"
    )
    expect ran.exit_code == 0
    expect Exec.stdin_of(0) == "400\n1000\n" and Exec.stdin_of(1) == "1000\n400\n400\n"
    expect ran.stdout == """
      2 candidates, 3 precincts, 900 ballots expected
      Only where district is North

      Spread in first position, fairest scheme first
      Scheme                 Best-placed  Worst-placed  Spread  Of ballots  Widest at any position
      rotates                Bo           Ann              300      33.34%                     300
      rotates (by precinct)  Ann          Bo               500      55.56%                     500

      Exposure under rotates
      Position    1    2  Total
      Ann       300  600    900
      Bo        600  300    900
      Total     900  900
      Spread    300  300

      Exposure under rotates (by precinct)
      Position    1    2  Total
      Ann       700  200    900
      Bo        200  700    900
      Total     900  900
      Spread    500  500

      """
  })
}

test "the selection is reported as typed, and the detail has the file's own lines" with scenarios {
  with_tool(() => {
    write_file(
      "p.csv",
      """
        precinct, DISTRICT ,size,turnout
        "Mill
        Road",North,1000,60%
        Old Town, South ,875,0.8
        ,,,
        Hillcrest,East,1250,0.5
        Dockside,North,431,0.333
        Farm Lane,South,97,0

        """,
    )
    Exec.register("./rotates", printing("875 0\n0 875\n0 1250\n1250 0\n97 0\n0 97\n"))
    only = "--only ' District = East , South'"
    ran = run_command(
      "-p p.csv -c Ann,Bo -t 5s {only} --send precinct --detail --by-precinct rotates"
    )
    expect ran.exit_code == 0
    expect Exec.stdin_of(0) == "875\tOld Town\n1250\tHillcrest\n97\tFarm Lane\n"
    expect ran.stdout == """
      2 candidates, 3 precincts, 1,325 ballots expected
      Only where District is East or South

      Spread in first position, fairest scheme first
      Scheme                 Best-placed  Worst-placed  Spread  Of ballots  Widest at any position
      rotates (by precinct)  Ann          Bo                75       5.67%                      75

      Exposure under rotates (by precinct)
      Position      1      2  Total
      Ann         700    625  1,325
      Bo          625    700  1,325
      Total     1,325  1,325
      Spread       75     75

      First position in each precinct under rotates (by precinct)
      Line   precinct   Ann   Bo  Total
      4      Old Town   700    0    700
      6      Hillcrest    0  625    625
      8      Farm Lane    0    0      0
      Total             700  625  1,325

      """
  })
}

test "values are compared exactly, and other rows need no size or turnout" with scenarios {
  with_tool(() => {
    write_file(
      "p.csv",
      """
        ward,size,turnout
        01,9,0.5
        1,5,0.5
        north,n/a,
        a=b,4,1
        10,7,62
        North,5,0.5
        Northgate,3,1
        ,33,

        """,
    )
    Exec.register("./rotates", printing("2 2\n2 2\n3 2\n2 3\n"))
    ran = run_command(
      "-p p.csv -c Ann,Bo -t 5s --only ward=1,a=b,North --send ward --detail rotates"
    )
    expect ran.exit_code == 0
    expect ran.stdout == """
      2 candidates, 3 precincts, 9.0 ballots expected
      Only where ward is 1 or a=b or North

      Spread in first position, fairest scheme first
      Scheme   Best-placed  Worst-placed  Spread  Of ballots  Widest at any position
      rotates  Ann          Bo               1.0      11.12%                     1.0

      Exposure under rotates
      Position    1    2  Total
      Ann       5.0  4.0    9.0
      Bo        4.0  5.0    9.0
      Total     9.0  9.0
      Spread    1.0  1.0

      First position in each precinct under rotates
      Line   ward   Ann   Bo  Total
      3      1      1.5  1.0    2.5
      5      a=b    2.0  2.0    4.0
      7      North  1.5  1.0    2.5
      Total         5.0  4.0    9.0

      """
  })
}

test "a reason names the file's own line, whatever was left out above it" with scenarios {
  with_tool(() => {
    write_file("p.csv", "ward,size,turnout\nA,7,0.5\nB,4,0.5\nA,9,1\nB,4,1\n")
    Exec.register("./rotates", printing("3 1\n1 3\n"))
    ran = run_command("-p p.csv -c Ann,Bo -t 5s --only ward=B rotates --by-precinct rotates")
    expect ran.exit_code == 1
    expect ran.stdout == """
      2 candidates, 2 precincts, 6.0 ballots expected
      Only where ward is B

      Spread in first position, fairest scheme first
      Scheme   Best-placed  Worst-placed  Spread  Of ballots  Widest at any position
      rotates  Ann          Bo               3.0      50.00%                     3.0

      Excluded
      rotates (by precinct)  its output ended without all the counts for the precinct on line 5 (size 4)

      Exposure under rotates
      Position    1    2  Total
      Ann       4.5  1.5    6.0
      Bo        1.5  4.5    6.0
      Total     6.0  6.0
      Spread    3.0  3.0

      """
  })
}

test "a selection that can't be used is refused before any scheme starts" with scenarios {
  with_tool(() => {
    write_file("p.csv", county)
    write_file("ragged.csv", "district,size,turnout\nNorth,10,0.5\nSouth,1,250,0.5\n")
    write_file("bad.csv", "district,size,turnout\nSouth,10,\nEast,4,1\nNorth,10,62\n")
    write_file("two.csv", "ward,size,turnout,Ward\nA,1,1,A\n")
    cases = [
      ("p.csv --only district", "--only needs a column, an = and the values"),
      ("p.csv --only=", "--only needs a column, an = and the values"),
      ("p.csv --only ' =North'", "the column's name in --only is blank"),
      ("p.csv --only district=North,", "a value in --only is blank"),
      ("p.csv --only district=North,Suoth", "no precinct where district is \"Suoth\"\n"),
      ("p.csv --only district=north,Est", "no precinct where district is \"north\" or \"Est\"\n"),
      ("p.csv --only ward=North", "no column \"ward\""),
      ("two.csv --only ward=A", "more than one column \"ward\""),
      ("p.csv --only turnout=60%", "--only can't name the turnout"),
      ("p.csv --only district=North --only district=East", "was given twice"),
      ("ragged.csv --only district=North", "ragged.csv: line 3: "),
      ("bad.csv --only district=North", "bad.csv: line 4: the turnout must be"),
    ]

    for (arguments, message) in cases {
      expect_refusal("-c Ann,Bo -t 5s -p {arguments} a", message)
    }
  })
}

test "a selection can't forge a line or control the terminal" with scenarios {
  with_tool(() => {
    write_file("precincts.csv", "size,turnout,w\u{1b}d\n1,1,\"a\nforged\"\n")
    Exec.register("./a", printing(""))
    ran = run_command("{race} --only 'w\u{1b}d=a\nforged' a")
    expect ran.stdout.lines()[1..3] == ["Only where w\u{fffd}d is a\u{fffd}forged", ""]

    refusal = run_command("{race} --only 'w\u{1b}d=b\nforged' a").stderr
    expect refusal.lines().size == 1 and not refusal.contains("\u{1b}")
  })
}

// ## Rows that aren't precincts

const town = """
  precinct,district,size,turnout
  Mill Road,North,1001,60%
  Old Town,South,875,80%
  Dockside,North,400,50%

  """

test "a row of totals is refused before any scheme starts" with scenarios {
  with_tool(() => {
    write_file("last.csv", "{town}Total,,2276,65.93%\n")
    write_file("amid.csv", town.replace("Old", " North SUBTOTALS ,North,1401,57.14%\nOld"))
    Exec.register("./a", printing(""))
    for (arguments, line) in [("last.csv", 5), ("amid.csv --only district=North", 3)] {
      expect_refusal(
        "-c Ann,Bo -t 5s -p {arguments} a",
        "line {line}: this looks like a row of totals",
      )
    }
  })
}

test "a second row of headings is refused, even if --only would leave it out" with scenarios {
  with_tool(() => {
    write_file("twice.csv", town + town)
    write_file("swapped.csv", "{town}district,precinct, Turnout ,SIZE\nNorth,Farm Lane,80%,97\n")
    Exec.register("./a", printing(""))
    for options in ["--only district=North", ""] {
      for file in ["twice.csv", "swapped.csv"] {
        expect_refusal(
          "-c Ann,Bo -t 5s -p {file} {options} a",
          "line 5: this looks like a second row of headings",
        )
      }
    }
  })
}

test "rows that --only leaves out do no harm, even one of totals" with scenarios {
  with_tool(() => {
    write_file(
      "precincts.csv",
      "{town}size,South,9,1\nTurnout,South,9,1\nGrand Total,,2294,66.2%\n",
    )
    Exec.register("./a", printing("200 200\n200 200\n501 500\n500 501\n"))
    ran = run_command("{race} --only district=North a")
    expect ran.exit_code == 0
    expect ran.stdout.starts_with("2 candidates, 2 precincts, 800.6 ballots expected\n")
  })
}

test "a precinct isn't taken for totals by its size, or by the word elsewhere" with scenarios {
  with_tool(() => {
    write_file(
      "precincts.csv",
      """
        precinct,votes,size,turnout
        Total Eclipse Road,TOTAL,5,1
        Dockside,TOTAL,4,0.5
        Old Town,TOTAL,9,1

        """,
    )
    Exec.register("./a", printing("2 2\n2 2\n3 2\n2 3\n5 4\n4 5\n"))
    ran = run_command("{race} a")
    expect ran.exit_code == 0
    expect ran.stdout.starts_with("2 candidates, 3 precincts, 16 ballots expected\n")
  })
}
