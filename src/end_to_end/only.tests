// A race that covers only part of the table, as `--only` selects it.
import server/scenarios { run_command, write_file }
import ../main { with_tool }
import ./helpers { expect_refusal, printing, race }

with scenarios

const county = """
  precinct,district,size,turnout
  Mill Road,North,1000,60%
  Old Town,South,875,71%
  Dockside,North,400,50%
  Hillcrest,East,1250,55%
  Farm Lane,North,400,0.25

  """

test "both kinds of scheme are asked about just the selected precincts" {
  with_tool(() => {
    write_file("p.csv", county)
    Exec.register_once("./rotates", printing("400 0\n0 400\n0 1000\n1000 0\n"))
    Exec.register_once("./rotates", printing("1000 0\n0 1000\n0 400\n400 0\n400 0\n0 400\n"))
    ran = run_command(
      "-p p.csv -c Ann,Bo -t 5s --only district=North rotates --by-precinct rotates"
    )
    expect ran.exit_code == 0
    expect Exec.stdin_of(0) == "400\n1000\n" and Exec.stdin_of(1) == "1000\n400\n400\n"
    expect ran.stdout == """
      2 candidates, 3 precincts, 900 ballots expected
      Only where district is North

      Spread in first position, fairest scheme first
      Scheme                 Best-placed  Worst-placed  Spread  Of ballots  Widest at any position
      rotates                Bo           Ann              300      33.34%                     300
      rotates (by precinct)  Ann          Bo               500      55.56%                     500

      Exposure under rotates
      Position    1    2  Total
      Ann       300  600    900
      Bo        600  300    900
      Total     900  900
      Spread    300  300

      Exposure under rotates (by precinct)
      Position    1    2  Total
      Ann       700  200    900
      Bo        200  700    900
      Total     900  900
      Spread    500  500

      """
  })
}

test "the selection is reported as typed, and the detail has the file's own lines" {
  with_tool(() => {
    write_file(
      "p.csv",
      """
        precinct, DISTRICT ,size,turnout
        "Mill
        Road",North,1000,60%
        Old Town, South ,875,0.8
        ,,,
        Hillcrest,East,1250,0.5
        Dockside,North,431,0.333
        Farm Lane,South,97,0

        """,
    )
    Exec.register("./rotates", printing("875 0\n0 875\n0 1250\n1250 0\n97 0\n0 97\n"))
    only = "--only ' District = East , South'"
    ran = run_command(
      "-p p.csv -c Ann,Bo -t 5s {only} --send precinct --detail --by-precinct rotates"
    )
    expect ran.exit_code == 0
    expect Exec.stdin_of(0) == "875\tOld Town\n1250\tHillcrest\n97\tFarm Lane\n"
    expect ran.stdout == """
      2 candidates, 3 precincts, 1,325 ballots expected
      Only where District is East or South

      Spread in first position, fairest scheme first
      Scheme                 Best-placed  Worst-placed  Spread  Of ballots  Widest at any position
      rotates (by precinct)  Ann          Bo                75       5.67%                      75

      Exposure under rotates (by precinct)
      Position      1      2  Total
      Ann         700    625  1,325
      Bo          625    700  1,325
      Total     1,325  1,325
      Spread       75     75

      First position in each precinct under rotates (by precinct)
      Line   precinct   Ann   Bo  Total
      4      Old Town   700    0    700
      6      Hillcrest    0  625    625
      8      Farm Lane    0    0      0
      Total             700  625  1,325

      """
  })
}

test "values are compared exactly, and other rows need no size or turnout" {
  with_tool(() => {
    write_file(
      "p.csv",
      """
        ward,size,turnout
        01,9,0.5
        1,5,0.5
        north,n/a,
        a=b,4,1
        10,7,62
        North,5,0.5
        Northgate,3,1
        ,33,

        """,
    )
    Exec.register("./rotates", printing("2 2\n2 2\n3 2\n2 3\n"))
    ran = run_command(
      "-p p.csv -c Ann,Bo -t 5s --only ward=1,a=b,North --send ward --detail rotates"
    )
    expect ran.exit_code == 0
    expect ran.stdout == """
      2 candidates, 3 precincts, 9.0 ballots expected
      Only where ward is 1 or a=b or North

      Spread in first position, fairest scheme first
      Scheme   Best-placed  Worst-placed  Spread  Of ballots  Widest at any position
      rotates  Ann          Bo               1.0      11.12%                     1.0

      Exposure under rotates
      Position    1    2  Total
      Ann       5.0  4.0    9.0
      Bo        4.0  5.0    9.0
      Total     9.0  9.0
      Spread    1.0  1.0

      First position in each precinct under rotates
      Line   ward   Ann   Bo  Total
      3      1      1.5  1.0    2.5
      5      a=b    2.0  2.0    4.0
      7      North  1.5  1.0    2.5
      Total         5.0  4.0    9.0

      """
  })
}

test "a reason names the file's own line, whatever was left out above it" {
  with_tool(() => {
    write_file("p.csv", "ward,size,turnout\nA,7,0.5\nB,4,0.5\nA,9,1\nB,4,1\n")
    Exec.register("./rotates", printing("3 1\n1 3\n"))
    ran = run_command("-p p.csv -c Ann,Bo -t 5s --only ward=B rotates --by-precinct rotates")
    expect ran.exit_code == 1
    expect ran.stdout == """
      2 candidates, 2 precincts, 6.0 ballots expected
      Only where ward is B

      Spread in first position, fairest scheme first
      Scheme   Best-placed  Worst-placed  Spread  Of ballots  Widest at any position
      rotates  Ann          Bo               3.0      50.00%                     3.0

      Excluded
      rotates (by precinct)  its output ended without all the counts for the precinct on line 5 (size 4)

      Exposure under rotates
      Position    1    2  Total
      Ann       4.5  1.5    6.0
      Bo        1.5  4.5    6.0
      Total     6.0  6.0
      Spread    3.0  3.0

      """
  })
}

test "a selection that can't be used is refused before any scheme starts" {
  with_tool(() => {
    write_file("p.csv", county)
    write_file("ragged.csv", "district,size,turnout\nNorth,10,0.5\nSouth,1,250,0.5\n")
    write_file("bad.csv", "district,size,turnout\nSouth,10,\nEast,4,1\nNorth,10,62\n")
    write_file("two.csv", "ward,size,turnout,Ward\nA,1,1,A\n")
    cases = [
      ("p.csv --only district", "--only needs a column, an = and the values"),
      ("p.csv --only=", "--only needs a column, an = and the values"),
      ("p.csv --only ' =North'", "the column's name in --only is blank"),
      ("p.csv --only district=North,", "a value in --only is blank"),
      ("p.csv --only district=North,Suoth", "no precinct where district is \"Suoth\"\n"),
      ("p.csv --only district=north,Est", "no precinct where district is \"north\" or \"Est\"\n"),
      ("p.csv --only ward=North", "no column \"ward\""),
      ("two.csv --only ward=A", "more than one column \"ward\""),
      ("p.csv --only turnout=60%", "--only can't name the turnout"),
      ("p.csv --only district=North --only district=East", "was given twice"),
      ("ragged.csv --only district=North", "ragged.csv: line 3: "),
      ("bad.csv --only district=North", "bad.csv: line 4: the turnout must be"),
    ]

    for (arguments, message) in cases {
      expect_refusal("-c Ann,Bo -t 5s -p {arguments} a", message)
    }
  })
}

test "a selection can't forge a line or control the terminal" {
  with_tool(() => {
    write_file("precincts.csv", "size,turnout,w\u{1b}d\n1,1,\"a\nforged\"\n")
    Exec.register("./a", printing(""))
    ran = run_command("{race} --only 'w\u{1b}d=a\nforged' a")
    expect ran.stdout.lines()[1..3] == ["Only where w\u{fffd}d is a\u{fffd}forged", ""]

    refusal = run_command("{race} --only 'w\u{1b}d=b\nforged' a").stderr
    expect refusal.lines().size == 1 and not refusal.contains("\u{1b}")
  })
}
