// Reads the analyst's table of precincts, which is CSV with the columns `size` and `turnout`.
import csv
import system
import ./election { Election, Precinct }
import ./headings { Headings, is_heading, is_headings }
import ./selection { Selection }
import ./table_numbers { parse_size, parse_turnout }
import ./table_problem { Problem }

// `sent` names the columns whose cells are kept, and `only` the rows. Bytes that aren't UTF-8 have
// to be escaped in `text` as `system.decode_file_name` does it, and the cells get them back.
pub fn parse(text: Str, sent: [Text] = [], only: Selection? = none) -> Election {
  claim if succeeds {
    last read_precincts(text, sent, only) returned precincts and result.precincts == precincts
  }

  precincts = read_precincts(text, sent, only) catch csv.ParseError(cause) {
    fail Problem.not_csv(cause)
  }

  if precincts.is_empty() { fail Problem.no_precincts }
  Election.of(precincts) else fail Problem.too_many_ballots
}

fn read_precincts(text: Str, sent: [Text], only: Selection?) -> List<Precinct> {
  // The filter is the one for this selection, on this table's columns.
  claim before RowFilter.admit(filter, _) {
    any Columns.find(headings, _) returned _ {
      only is some(selection) and filter.follows(headings, selection)
    }
  }

  // With a selection, just the rows that the filter admits are checked and become precincts.
  claim before Columns.read(_, row, _) {
    only is none or last RowFilter.admit(_, row) returned true
  }

  // No row of headings becomes a precinct, and the filter can't hide one.
  claim before Columns.read(_, row, _) { not is_headings(row) }
  claim before RowFilter.admit(_, row) { not is_headings(row) }

  claim after RowFilter.admit(_, row) returned true { Columns.read(_, row, _) called }
  claim if succeeds and only is not none { RowFilter.check_all_matched returned _ }
  claim if succeeds {
    Columns.read.calls.map(call => call.result) == result.map(each => some(each))
  }

  // `named_reader` would refuse a repeated name even among the columns that aren't used.
  var reader = csv.reader(text, ',')
  if not reader.next() { fail Problem.no_column("size") }
  headings = Headings { cells: reader.row, line: reader.line }
  columns = Columns.find(headings, sent)
  var filter = only.map(selection => RowFilter(headings, selection))

  var precincts = List<Precinct>()
  while reader.next() {
    invariant if only is some(selection) {
      filter is some(rows) and rows.follows(headings, selection)
    } else {
      filter is none
    }

    if is_headings(reader.row) { fail Problem.second_headings(reader.line) }
    if reader.row.size != headings.cells.size {
      // It's no use mending a row that would then be refused anyway.
      if only is none and is_totals(reader.row) { fail Problem.row_of_totals(reader.line) }

      fail csv.ParseError { line: reader.line, kind: :wrong_cell_count }
    }

    // A spreadsheet saves a blank row as a line of commas.
    if reader.row.all(cell => cell.is_blank()) { continue }
    if edit filter is some(rows) and not rows.admit(reader.row) { continue }
    precincts.push(columns.read(reader.row, reader.line))
  }

  if filter is some(rows) { rows.check_all_matched() }
  precincts
}

fn is_totals(row: [Text]) -> Bool {
  first = row.first() else return false
  label = first.trim().lower_ascii()
  label.ends_with("total") or label.ends_with("totals")
}

// The places in a row of the cells that are used.
type Columns { size: Size, turnout: Size, sent: List<Size> }
  claim @size != @turnout and not @sent.has(@turnout)

fn Columns.find(headings: Headings, sent: [Text]) -> Columns {
  claim if succeeds { is_heading(headings.cells[result.turnout], "turnout") }

  size = headings.find("size")
  turnout = headings.find("turnout")
  var places = List<Size>()
  for name in sent {
    if name.is_blank() { fail Problem.blank_sent_name }
    if is_heading(name, "turnout") { fail Problem.turnout_sent }
    places.push(headings.find(name))
  }

  Columns { size, turnout, sent: places }
}

fn Columns.read(self, row: [Text], line: Size) -> Precinct {
  // No row of totals becomes a precinct.
  claim if succeeds { not is_totals(row) }

  // What's sent is the trimmed cells of those columns, and none of them can split a line or a cell.
  claim if succeeds {
    result.cells == @sent.map(place => system.raw_name_bytes(row[place].trim()))
      and result.cells.all(cell => not (cell.has('\t') or cell.has('\r') or cell.has('\n')))
  }

  if is_totals(row) { fail Problem.row_of_totals(line) }
  size = parse_size(row[@size].trim()) else fail Problem.bad_size(line)
  turnout = parse_turnout(row[@turnout].trim()) else fail Problem.bad_turnout(line)
  cells = @sent.map(place => system.raw_name_bytes(row[place].trim()))
  if cells.any(cell => cell.any(byte => byte is '\t' | '\r' | '\n')) {
    fail Problem.bad_sent_cell(line)
  }

  Precinct { size, turnout, line, cells }
}

// A row's turnout has no say in the size or the cells that a scheme is sent.
pub proof fn turnout_is_hidden(columns: Columns, one: [Text], other: [Text], line: Size) {
  require one.size == other.size
  require every place, cell in one { place == columns.turnout or cell == other[place] }
  claim if columns.read(one, line) returns a and columns.read(other, line) returns b {
    a.size == b.size and a.cells == b.cells
  }
}

// Where a row stands in the file changes nothing but its line, so cutting out other rows doesn't.
pub proof fn line_is_only_a_label(columns: Columns, row: [Text], line: Size, other_line: Size) {
  claim if columns.read(row, line) returns a and columns.read(row, other_line) returns b {
    a.line == line and b == Precinct { ..a, line: other_line }
  }
}

// Picks out a selection's rows. `place` is its column, and `unmatched` has the values that no row
// has had so far.
type RowFilter { column: Text, place: Size, values: Set<Text>, unmatched: Set<Text> }

spec fn RowFilter.follows(self, headings: Headings, only: Selection) -> Bool {
  @place < headings.cells.size
    and is_heading(headings.cells[@place], only.column.trim())
    and not is_heading(headings.cells[@place], "turnout")
    and every value: Text { @values.has(value) == only.values.has(value) }
}

fn RowFilter.new(headings: Headings, only: Selection) -> RowFilter {
  claim if succeeds {
    result.follows(headings, only) and result.unmatched == result.values
  }

  if is_heading(only.column, "turnout") { fail Problem.turnout_selected }
  place = headings.find(only.column)
  values = Set.of(only.values)
  RowFilter { column: only.column, place, values, unmatched: values }
}

// Returns whether the row is kept.
fn RowFilter.admit(edit self, row: [Text]) -> Bool {
  // Only the cell in that column has a say, and it marks off only its own value.
  claim result == @values.has(row[@place].trim())
  claim @place == old @place and identical(@values, old @values)
  claim every value: Text {
    @unmatched.has(value) == ((old @unmatched).has(value) and value != row[@place].trim())
  }

  cell = row[@place].trim()
  @unmatched.swap_remove(cell)
  @values.has(cell)
}

// A typing slip in one value would otherwise drop its precincts unnoticed.
fn RowFilter.check_all_matched(self) {
  claim succeeds == @unmatched.is_empty()

  if @unmatched.is_empty() { return }
  fail Problem.unmatched_values(@column, @values.keys().filter(value => @unmatched.has(value)))
}
