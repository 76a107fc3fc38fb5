// Reading the table of precincts, and telling its precincts from its other rows.
import server/scenarios { run_command, write_file }
import ../main { with_tool }
import ./helpers { expect_refusal, printing, race }

with scenarios

test "an untidy table and untidy counts are read exactly, down to a millionth" {
  with_tool(() => {
    write_file(
      "p.csv",
      "\u{feff}Turnout,Notes, SIZE ,notes\r\n62.5 %,\"Mill, East\",2000,\r\n,,,\r\n"
        + "0.000001,,1,x\r\n1,,0,\r\n",
    )
    Exec.register("./rotates", printing("0 0\r\n0 0\r\n\r\n 1\t0\n0  1\n1000 1000\n1000 1000"))
    ran = run_command("-p p.csv -c Ann,Bo -t 5s rotates")
    expect ran.exit_code == 0
    expect ran.stdout == """
      2 candidates, 3 precincts, 1,250.000001 ballots expected

      Spread in first position, fairest scheme first
      Scheme   Best-placed  Worst-placed    Spread  Of ballots  Widest at any position
      rotates  Ann          Bo            0.000001       0.01%                0.000001

      Exposure under rotates
      Position             1             2         Total
      Ann         625.000001    625.000000  1,250.000001
      Bo          625.000000    625.000001  1,250.000001
      Total     1,250.000001  1,250.000001
      Spread        0.000001      0.000001

      """
  })
}

test "a table that can't be used is refused before any scheme starts" {
  with_tool(() => {
    write_file("bad.csv", "size,turnout\n5,1\n-5,1\n")
    write_file("no-turnout.csv", "size\n5\n")
    write_file("bad-turnout.csv", "size,turnout\n5,62\n")
    write_file("ragged.csv", "size,turnout\n1,200,0.5\n")
    write_file("empty.csv", "size,turnout\n")
    write_file("huge.csv", "size,turnout\n10000000000000,1\n")
    cases = [
      ("-p nowhere.csv -c Ann,Bo -t 1s a", "nowhere.csv: no such file or folder"),
      ("-p bad.csv -c Ann,Bo -t 1s a", "bad.csv: line 3: the size must be"),
      ("-p no-turnout.csv -c Ann,Bo -t 1s a", "the first line names no column \"turnout\""),
      ("-p bad-turnout.csv -c Ann,Bo -t 1s a", "line 2: the turnout must be"),
      ("-p ragged.csv -c Ann,Bo -t 1s a", "ragged.csv: line 2: "),
      ("-p empty.csv -c Ann,Bo -t 1s a", "there are no precincts"),
      ("-p huge.csv -c Ann,Bo -t 1s a", "more than nine trillion"),
    ]

    for (arguments, message) in cases { expect_refusal(arguments, message) }
  })
}

const town = """
  precinct,district,size,turnout
  Mill Road,North,1001,60%
  Old Town,South,875,80%
  Dockside,North,400,50%

  """

test "a row of totals is refused before any scheme starts" {
  with_tool(() => {
    write_file("last.csv", "{town}Total,,2276,65.93%\n")
    write_file("amid.csv", town.replace("Old", " North SUBTOTALS ,North,1401,57.14%\nOld"))
    Exec.register("./a", printing(""))
    for (arguments, line) in [("last.csv", 5), ("amid.csv --only district=North", 3)] {
      expect_refusal(
        "-c Ann,Bo -t 5s -p {arguments} a",
        "line {line}: this looks like a row of totals",
      )
    }
  })
}

test "a second row of headings is refused, even if --only would leave it out" {
  with_tool(() => {
    write_file("twice.csv", town + town)
    write_file("swapped.csv", "{town}district,precinct, Turnout ,SIZE\nNorth,Farm Lane,80%,97\n")
    Exec.register("./a", printing(""))
    for options in ["--only district=North", ""] {
      for file in ["twice.csv", "swapped.csv"] {
        expect_refusal(
          "-c Ann,Bo -t 5s -p {file} {options} a",
          "line 5: this looks like a second row of headings",
        )
      }
    }
  })
}

test "rows that --only leaves out do no harm, even one of totals" {
  with_tool(() => {
    write_file(
      "precincts.csv",
      "{town}size,South,9,1\nTurnout,South,9,1\nGrand Total,,2294,66.2%\n",
    )
    Exec.register("./a", printing("200 200\n200 200\n501 500\n500 501\n"))
    ran = run_command("{race} --only district=North a")
    expect ran.exit_code == 0
    expect ran.stdout.starts_with("2 candidates, 2 precincts, 800.6 ballots expected\n")
  })
}

test "a precinct isn't taken for totals by its size, or by the word elsewhere" {
  with_tool(() => {
    write_file(
      "precincts.csv",
      """
        precinct,votes,size,turnout
        Total Eclipse Road,TOTAL,5,1
        Dockside,TOTAL,4,0.5
        Old Town,TOTAL,9,1

        """,
    )
    Exec.register("./a", printing("2 2\n2 2\n3 2\n2 3\n5 4\n4 5\n"))
    ran = run_command("{race} a")
    expect ran.exit_code == 0
    expect ran.stdout.starts_with("2 candidates, 3 precincts, 16 ballots expected\n")
  })
}
