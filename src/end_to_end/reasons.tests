// What the report says of a scheme whose output is wrong.
import exec { Script }
import server/scenarios { run_command, write_file }
import ../main { with_tool }
import ./helpers { printing }

with scenarios

test "a reason names the position that doesn't add up, or the line that isn't counts" {
  with_tool(() => {
    write_file("p.csv", "size,turnout\n10,0.5\n4,1\n")
    Exec.register_once("./garbles", printing("2 2\n2 2\n6 4\n6 4\n"))
    Exec.register_once("./garbles", printing("5 5\n5 5\n\n2.0 2.0\n2 2\n"))
    ran = run_command("-p p.csv -c Ann,Bo -t 5s garbles --by-precinct garbles")
    expect ran.exit_code == 1
    expect ran.stdout == """
      2 candidates, 2 precincts, 9 ballots expected

      No scheme is left to compare.

      Excluded
      garbles                for size 10, the counts for position 1 add up to 12
      garbles (by precinct)  line 4 of its output has something other than whole numbers, 0 or more

      """
  })
}

test "a precinct with no turnout is checked too, and is named by its row's line" {
  with_tool(() => {
    write_file(
      "p.csv",
      """
        precinct,size,turnout
        "Mill
        Road",10,0.5
        ,,
        "Old
        Town",10,0
        Dockside,6,0.5

        """,
    )
    Exec.register("./miscounts", printing("5 5\n5 5\n5 5\n5 4\n3 3\n3 3\n"))
    Exec.register("./crashes", Script { code: 1 })
    ran = run_command("-p p.csv -c Ann,Bo -t 5s --by-precinct miscounts --by-precinct crashes")
    expect ran.exit_code == 1
    expect ran.stdout == """
      2 candidates, 3 precincts, 8 ballots expected

      No scheme is left to compare.

      Excluded
      crashes (by precinct)    it exited with code 1
      miscounts (by precinct)  for the precinct on line 5 (size 10), the counts for Bo add up to 9

      """
  })
}

test "too much output is worded for each kind" {
  with_tool(() => {
    write_file("p.csv", "size,turnout\n4,0.5\n")
    Exec.register("./babbles", printing("2 2\n2 2\n2 2\n"))
    ran = run_command("-p p.csv -c Ann,Bo -t 5s babbles --by-precinct babbles")
    expect ran.exit_code == 1
    expect ran.stdout == """
      2 candidates, 1 precinct, 2 ballots expected

      No scheme is left to compare.

      Excluded
      babbles                it printed more after the counts for the last size
      babbles (by precinct)  it printed more after the counts for the last precinct

      """
  })
}
