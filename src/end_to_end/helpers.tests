// What the end-to-end tests share.
import exec { Script }
import server/scenarios { run_command }

with scenarios

// `with_tool` saves this as precincts.csv.
pub const usual_table = "name,size,turnout\nMill,10,50%\nDock,3,1\nPark,10,0.25\n"
pub const race = "-p precincts.csv -c Ann,Bo -t 10s"

// An ordinary scheme's answers for that race, whose sizes are 3 and 10.
pub const sound_counts = "2 1\n1 2\n5 5\n5 5\n"
pub const miscounts = "2 1\n1 2\n5 5\n5 4\n"

// Ranges for generated inputs.
pub type Small = Int where 0 <= it <= 9
pub type Percent = Int where 0 <= it <= 100

// A scheme that reads all its input, waits, prints this and exits.
pub fn printing(output: Str, delay: Duration = 0s, code: Int = 0) -> Script {
  Script { code, steps: [:read_to_end, :sleep(delay), :stdout(output)] }
}

// Runs the tool, which has to exit with 2 and give this message, with no report and no scheme run.
pub fn expect_refusal(arguments: Str, message: Str) {
  ran = run_command(arguments)
  expect ran.exit_code == 2 and ran.stdout == "" and ran.stderr.contains(message)
  expect Exec.calls.is_empty()
}

// Returns the lines of the report's section that has this heading.
pub fn section(printed: Str, heading: Str) -> List<Str> {
  (_, some(rest)) = printed.cut_text("\n{heading}\n") else return []
  rest.cut_text("\n\n").0.lines()
}

// Returns the cells of a table's line, which have two or more spaces between them.
pub fn cells_in(line: Str) -> List<Text> {
  line.split_text("  ").map(cell => copy cell.trim()).filter(cell => not cell.is_empty())
}
