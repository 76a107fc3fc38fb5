// The tables that `--detail` adds to the report.
import server/scenarios { run_command, write_file }
import ../main { with_tool }
import ./helpers { printing, race }

with scenarios

test "the detail has each precinct's line and sent cells, under the headings as typed" {
  with_tool(() => {
    write_file(
      "p.csv",
      """
        Precinct,turnout, DISTRICT ,size
        "Mill Road, East",0.5, North ,2400
        Dockside,0.25,South,400

        Farm Lane,1,,30
        Old Town,0.5,North,400

        """,
    )
    Exec.register("./rotates", printing("2400 0\n0 2400\n0 400\n400 0\n0 30\n30 0\n400 0\n0 400\n"))
    ran = run_command(
      "-p p.csv -c Ann,Bo -t 5s --send 'District, precinct' --detail --by-precinct rotates"
    )
    expect ran.exit_code == 0
    expect Exec.stdin_of(0)
      == "2400\tNorth\tMill Road, East\n400\tSouth\tDockside\n30\t\tFarm Lane\n400\tNorth\tOld Town\n"
    expect ran.stdout == """
      2 candidates, 4 precincts, 1,530 ballots expected

      Spread in first position, fairest scheme first
      Scheme                 Best-placed  Worst-placed  Spread  Of ballots  Widest at any position
      rotates (by precinct)  Ann          Bo             1,270      83.01%                   1,270

      Exposure under rotates (by precinct)
      Position      1      2  Total
      Ann       1,400    130  1,530
      Bo          130  1,400  1,530
      Total     1,530  1,530
      Spread    1,270  1,270

      First position in each precinct under rotates (by precinct)
      Line   District  precinct           Ann   Bo  Total
      2      North     Mill Road, East  1,200    0  1,200
      3      South     Dockside             0  100    100
      5                Farm Lane            0   30     30
      6      North     Old Town           200    0    200
      Total                             1,400  130  1,530

      """
  })
}

test "both kinds have a detail, whose amounts count toward the decimals" {
  with_tool(() => {
    write_file("p.csv", "size,turnout,ward\n5,0.5,A\n4,1,A\n5,0.5,B\n")
    Exec.register_once("./rotates", printing("2 2\n2 2\n3 2\n2 3\n"))
    Exec.register_once("./rotates", printing("3 2\n2 3\n2 2\n2 2\n3 2\n2 3\n"))
    ran = run_command("-p p.csv -c Ann,Bo -t 5s --send ward --by-precinct rotates --detail rotates")
    expect ran.exit_code == 0
    expect ran.stdout == """
      2 candidates, 3 precincts, 9.0 ballots expected

      Spread in first position, fairest scheme first
      Scheme                 Best-placed  Worst-placed  Spread  Of ballots  Widest at any position
      rotates                Ann          Bo               1.0      11.12%                     1.0
      rotates (by precinct)  Ann          Bo               1.0      11.12%                     1.0

      Exposure under rotates
      Position    1    2  Total
      Ann       5.0  4.0    9.0
      Bo        4.0  5.0    9.0
      Total     9.0  9.0
      Spread    1.0  1.0

      First position in each precinct under rotates
      Line   ward  Ann   Bo  Total
      2      A     1.5  1.0    2.5
      3      A     2.0  2.0    4.0
      4      B     1.5  1.0    2.5
      Total        5.0  4.0    9.0

      Exposure under rotates (by precinct)
      Position    1    2  Total
      Ann       5.0  4.0    9.0
      Bo        4.0  5.0    9.0
      Total     9.0  9.0
      Spread    1.0  1.0

      First position in each precinct under rotates (by precinct)
      Line   ward  Ann   Bo  Total
      2      A     1.5  1.0    2.5
      3      A     2.0  2.0    4.0
      4      B     1.5  1.0    2.5
      Total        5.0  4.0    9.0

      """
  })
}

test "an excluded scheme has no detail" {
  with_tool(() => {
    write_file("p.csv", "size,turnout,ward\n4,0.5,A\n10,1,B\n10,0.5,B\n")
    Exec.register("./rotates", printing("2 2\n2 2\n6 4\n4 6\n"))
    ran = run_command("-p p.csv -c Ann,Bo -t 5s --send ward --detail rotates --by-precinct rotates")
    expect ran.exit_code == 1
    expect ran.stdout == """
      2 candidates, 3 precincts, 17 ballots expected

      Spread in first position, fairest scheme first
      Scheme   Best-placed  Worst-placed  Spread  Of ballots  Widest at any position
      rotates  Ann          Bo                 3      17.65%                       3

      Excluded
      rotates (by precinct)  its output ended without all the counts for the precinct on line 4 (size 10)

      Exposure under rotates
      Position   1   2  Total
      Ann       10   7     17
      Bo         7  10     17
      Total     17  17
      Spread     3   3

      First position in each precinct under rotates
      Line   ward  Ann  Bo  Total
      2      A       1   1      2
      3      B       6   4     10
      4      B       3   2      5
      Total         10   7     17

      """
  })
}

test "a cell, a heading or a name can't forge a line of the detail or control the terminal" {
  with_tool(() => {
    write_file("precincts.csv", "size,turnout,w\u{1b}d\n1,1,a\u{1b}b\n")
    Exec.register("./a\nforged", printing("1 0\n0 1\n"))
    ran = run_command("{race} --detail --send w\u{1b}d 'a\nforged'")
    expect ran.stdout.contains("\nFirst position in each precinct under a")
    expect not ran.stdout.contains("\nforged") and not ran.stdout.contains("\u{1b}")
  })
}
