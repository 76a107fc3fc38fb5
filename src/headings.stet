// Finds the table's columns by name, and recognizes a later row that repeats the headings.
import ./table_problem { Problem }

// A heading has a name if their keys are equal. Headings are matched in no other way.
pub fn column_key(name: Str) -> Text { name.trim().lower_ascii() }

// The keys of the table's first row, and the line that it's on.
pub type Headings { pub readonly keys: List<Text>, line: Size }

pub fn Headings.new(row: [Text], line: Size) -> Headings {
  Headings { keys: row.map(cell => column_key(cell)), line }
}

// Returns the place of the only column that has this name.
pub fn Headings.find(self, name: Str) -> Size {
  wanted = column_key(name)
  place = @keys.find_where(key => key == wanted) else fail Problem.no_column(name)
  if @keys[place + 1..].any(key => key == wanted) { fail Problem.repeated_column(name, @line) }
  place
}

// Returns whether the row could head a table, as when two have been joined.
pub fn is_headings(row: [Text]) -> Bool { has_heading(row, "size") and has_heading(row, "turnout") }

fn has_heading(row: [Text], key: Str) -> Bool {
  for place, cell in row {
    // Where two files were joined, the second one's byte-order mark is left in its first cell.
    heading: Str = if place == 0 { cell.trim_prefix("\u{feff}") } else { cell }
    if could_have_key(heading, key) and column_key(heading) == key { return true }
  }

  false
}

// This only saves time. Making a key for every cell would slow down a large table.
inline fn could_have_key(cell: Str, key: Str) -> Bool {
  require not key.is_empty()
  claim if column_key(cell) == key { result }

  name = cell.trim()
  name.size == key.size and name[0].lower_ascii() == key[0]
}
