// What the end-to-end tests share.
import exec { Script }

// Ranges for generated inputs.
pub type Small = Int where 0 <= it <= 9
pub type Percent = Int where 0 <= it <= 100

// A scheme that reads all its input, waits, prints this and exits.
pub fn printing(output: Str, delay: Duration = 0s, code: Int = 0) -> Script {
  Script { code, steps: [:read_to_end, :sleep(delay), :stdout(output)] }
}

// Returns the lines of the report's section that has this heading.
pub fn section(printed: Str, heading: Str) -> List<Str> {
  (_, some(rest)) = printed.cut_text("\n{heading}\n") else return []
  rest.cut_text("\n\n").0.lines()
}

// Returns the cells of a table's line, which have two or more spaces between them.
pub fn cells_in(line: Str) -> List<Text> {
  line.split_text("  ").map(cell => copy cell.trim()).filter(cell => not cell.is_empty())
}
