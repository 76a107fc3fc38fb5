// The columns that `--send` gives to by-precinct schemes.
import server/scenarios { run_command, write_file }
import ../main { with_tool }
import ./helpers { Percent, expect_refusal, printing, race }

with scenarios

test "only by-precinct schemes are sent other columns, and no turnout changes any input" (
  turnouts: [Percent; 3],
) {
  with_tool(() => {
    rows = ["Mill,+10,{turnouts[0]}%, N ", "Dock,3,{turnouts[1]}%,", "Park,10,{turnouts[2]}%,S"]
    write_file("precincts.csv", "name,size,turnout,Ward\n{rows.join("\n")}")
    Exec.register("./a", printing(""))
    _ = run_command("{race} --send 'ward, NAME' a --by-precinct a")
    expect Exec.stdin_of(0) == "3\n10\n"
    expect Exec.stdin_of(1) == "10\tN\tMill\n3\t\tDock\n10\tS\tPark\n"
  })
}

test "a column that can't be sent is refused before any scheme starts" {
  with_tool(() => {
    write_file("split.csv", "size,turnout,ward\n4,0.5,A\n6,0.5,\"Old\nTown\"\n")
    cases = [
      ("{race} --send name,turnout --by-precinct a", "the turnout can't be sent"),
      ("{race} --send name, --by-precinct a", "a name in --send is blank"),
      ("{race} --send= --by-precinct a", "a name in --send is blank"),
      ("{race} --send ward a", "no column \"ward\""),
      ("-p split.csv -c Ann,Bo -t 1s --send ward --by-precinct a", "split.csv: line 3: "),
    ]

    for (arguments, message) in cases { expect_refusal(arguments, message) }
  })
}
