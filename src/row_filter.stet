// Carries out `--only`, a row at a time.
import ./headings { Headings, column_key }
import ./selection { Selection }
import ./table_problem { Problem }

// Picks out a selection's rows. `place` is its column, and `unmatched` has the values that no row
// has had so far.
pub type RowFilter { column: Text, place: Size, values: Set<Text>, unmatched: Set<Text> }

pub spec fn RowFilter.follows(self, headings: Headings, only: Selection) -> Bool {
  @place < headings.keys.size
    and headings.keys[@place] == column_key(only.column)
    and headings.keys[@place] != "turnout"
    and every value: Text { @values.has(value) == only.values.has(value) }
}

pub fn RowFilter.new(headings: Headings, only: Selection) -> RowFilter {
  claim if succeeds {
    result.follows(headings, only) and result.unmatched == result.values
  }

  if column_key(only.column) == "turnout" { fail Problem.turnout_selected }
  place = headings.find(only.column)
  values = Set.of(only.values)
  RowFilter { column: only.column, place, values, unmatched: values }
}

// Returns whether the row is kept.
pub fn RowFilter.admit(edit self, row: [Text]) -> Bool {
  // Only the cell in that column has a say, and it marks off only its own value.
  claim result == @values.has(row[@place].trim())
  claim @place == old @place and identical(@values, old @values)
  claim every value: Text {
    @unmatched.has(value) == ((old @unmatched).has(value) and value != row[@place].trim())
  }

  cell = row[@place].trim()
  @unmatched.swap_remove(cell)
  @values.has(cell)
}

// A typing slip in one value would otherwise drop its precincts unnoticed.
pub fn RowFilter.check_all_matched(self) {
  claim succeeds == @unmatched.is_empty()

  if @unmatched.is_empty() { return }
  fail Problem.unmatched_values(@column, @values.keys().filter(value => @unmatched.has(value)))
}
