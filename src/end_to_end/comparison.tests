// How schemes of both kinds are ranked together.
import exec { Script }
import server/scenarios { run_command, write_file }
import ../main { with_tool }
import ./helpers { printing }

with scenarios

// Three candidates' counts, if each line of the input gets one order, and the next name leads it.
fn taking_turns(sizes: [Int]) -> Script {
  var output = ""
  for turn, size in sizes {
    for candidate in 0..3 {
      row = [0, 1, 2].map(position => if (turn + position) % 3 == candidate { size } else { 0 })
      output.add("{row[0]} {row[1]} {row[2]}\n")
    }
  }

  printing(output)
}

test "one file may be run both ways, and both are in one ranking" {
  with_tool(() => {
    write_file("p.csv", "size,turnout\n1000,60%\n400,50%\n1000,45%\n200,0.75\n")
    Exec.register_once("./rotates", taking_turns([200, 400, 1000]))
    Exec.register_once("./rotates", taking_turns([1000, 400, 1000, 200]))
    ran = run_command("-p p.csv -c Ann,Bo,Cy -t 5s rotates --by-precinct rotates")
    expect ran.exit_code == 0
    expect Exec.stdin_of(0) == "200\n400\n1000\n"
    expect Exec.stdin_of(1) == "1000\n400\n1000\n200\n"
    expect ran.stdout == """
      3 candidates, 4 precincts, 1,400 ballots expected

      Spread in first position, fairest scheme first
      Scheme                 Best-placed  Worst-placed  Spread  Of ballots  Widest at any position
      rotates (by precinct)  Ann          Bo               550      39.29%                     550
      rotates                Cy           Ann              900      64.29%                     900

      Exposure under rotates (by precinct)
      Position      1      2      3  Total
      Ann         750    450    200  1,400
      Bo          200    750    450  1,400
      Cy          450    200    750  1,400
      Total     1,400  1,400  1,400
      Spread      550    550    550

      Exposure under rotates
      Position      1      2      3  Total
      Ann         150  1,050    200  1,400
      Bo          200    150  1,050  1,400
      Cy        1,050    200    150  1,400
      Total     1,400  1,400  1,400
      Spread      900    900    900

      """
  })
}

test "a tie in first position goes to the smaller widest spread, and long ties are shortened" {
  lone_ballot = "1 0 0 0 0\n0 1 0 0 0\n0 0 1 0 0\n0 0 0 1 0\n0 0 0 0 1\n"
  uneven = "2 8 0 0 0\n2 0 8 0 0\n2 0 0 8 0\n2 0 0 0 8\n2 2 2 2 2\n"
  with_tool(() => {
    write_file("p.csv", "size,turnout\n10,50%\n1,1\n")
    Exec.register_once("./rotates", printing(lone_ballot + uneven))
    Exec.register_once("./rotates", printing("2 2 2 2 2\n".repeat(5) + lone_ballot))
    ran = run_command("-p p.csv -c 'Ann, Bo ,Cy,Di,Ed' -t 5s rotates --by-precinct rotates")
    expect ran.exit_code == 0
    expect ran.stdout == """
      5 candidates, 2 precincts, 6 ballots expected

      Spread in first position, fairest scheme first
      Scheme                 Best-placed  Worst-placed     Spread  Of ballots  Widest at any position
      rotates (by precinct)  Ann          Bo and 3 others       1      16.67%                       1
      rotates                Ann          Bo and 3 others       1      16.67%                       4

      Exposure under rotates (by precinct)
      Position  1  2  3  4  5  Total
      Ann       2  1  1  1  1      6
      Bo        1  2  1  1  1      6
      Cy        1  1  2  1  1      6
      Di        1  1  1  2  1      6
      Ed        1  1  1  1  2      6
      Total     6  6  6  6  6
      Spread    1  1  1  1  1

      Exposure under rotates
      Position  1  2  3  4  5  Total
      Ann       2  4  0  0  0      6
      Bo        1  1  4  0  0      6
      Cy        1  0  1  4  0      6
      Di        1  0  0  1  4      6
      Ed        1  1  1  1  2      6
      Total     6  6  6  6  6
      Spread    1  4  4  4  4

      """
  })
}
