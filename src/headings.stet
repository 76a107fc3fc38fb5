// Finds the table's columns by name, and recognizes a later row that repeats the headings.
import ./table_problem { Problem }

// The table's first row, and the line that it's on.
pub data Headings { cells: List<Text>, line: Size }

// This is the only way in which a heading is matched. `name` is already trimmed.
pub fn is_heading(cell: Str, name: Str) -> Bool { cell.trim().equals_no_case_ascii(name) }

// Returns the place of the only column that has this name.
pub fn Headings.find(self, name: Str) -> Size {
  claim if succeeds {
    result < @cells.size and is_heading(@cells[result], name.trim())
  }

  wanted = name.trim()
  place = @cells.find_where(cell => is_heading(cell, wanted)) else fail Problem.no_column(name)
  if @cells[place + 1..].any(cell => is_heading(cell, wanted)) {
    fail Problem.repeated_column(name, @line)
  }

  place
}

// Returns whether the row could head a table, as when two have been joined.
pub fn is_headings(row: [Text]) -> Bool { has_heading(row, "size") and has_heading(row, "turnout") }

fn has_heading(row: [Text], name: Str) -> Bool {
  for place, cell in row {
    // Where two files were joined, the second one's byte-order mark is left in its first cell.
    heading: Str = if place == 0 { cell.trim_prefix("\u{feff}") } else { cell }
    if is_heading(heading, name) { return true }
  }

  false
}
