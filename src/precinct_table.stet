// Reads the analyst's table of precincts, which is CSV with the columns `size` and `turnout`.
import csv
import system
import ./election { Election, Precinct }
import ./headings { Headings, column_key, is_headings }
import ./row_filter { RowFilter }
import ./selection { Selection }
import ./table_numbers { parse_size, parse_turnout }
import ./table_problem { Problem }

// `sent_names` are the columns whose cells are kept, and `only` picks the rows. Bytes that aren't
// UTF-8 have to be escaped in `text` as `system.decode_file_name` does it, and the cells get them
// back.
pub fn parse(text: Str, sent_names: [Text] = [], only: Selection? = none) -> Election {
  claim if succeeds {
    last read_precincts(text, sent_names, only) returned precincts and result.precincts == precincts
  }

  precincts = read_precincts(text, sent_names, only) catch csv.ParseError(cause) {
    fail Problem.not_csv(cause)
  }

  if precincts.is_empty() { fail Problem.no_precincts }
  Election.of(precincts) else fail Problem.too_many_ballots
}

fn read_precincts(text: Str, sent_names: [Text], only: Selection?) -> List<Precinct> {
  // The filter is the one for this selection, on this table's columns.
  claim before RowFilter.admit(filter, _) {
    any Columns.find(headings, _) returned _ {
      only is some(selection) and filter.follows(headings, selection)
    }
  }

  // With a selection, just the rows that the filter admits are checked and become precincts.
  claim before Columns.read(_, row, _) {
    only is none or last RowFilter.admit(_, row) returned true
  }

  // No row of headings becomes a precinct, and the filter can't hide one.
  claim before Columns.read(_, row, _) { not is_headings(row) }
  claim before RowFilter.admit(_, row) { not is_headings(row) }

  claim after RowFilter.admit(_, row) returned true { Columns.read(_, row, _) called }
  claim if succeeds and only is not none { RowFilter.check_all_matched returned _ }
  claim if succeeds {
    Columns.read.calls.map(call => call.result) == result.map(each => some(each))
  }

  // `named_reader` would refuse a repeated name even among the columns that aren't used.
  var reader = csv.reader(text, ',')
  if not reader.next() { fail Problem.no_column("size") }
  headings = Headings(reader.row, reader.line)
  columns = Columns.find(headings, sent_names)
  var filter = only.map(selection => RowFilter(headings, selection))

  var precincts = List<Precinct>()
  while reader.next() {
    invariant if only is some(selection) {
      filter is some(rows) and rows.follows(headings, selection)
    } else {
      filter is none
    }

    if read_row(columns, edit filter, reader.row, reader.line) is some(precinct) {
      precincts.push(precinct)
    }
  }

  if filter is some(rows) { rows.check_all_matched() }
  precincts
}

// Returns none for a row that's passed over. The first of these that applies settles a row:
// 1. A second row of headings is refused, even if `--only` would leave it out.
// 2. A blank row is passed over.
// 3. With `--only`, a row is refused if it has the wrong number of cells, since the filter could
//    then read the wrong one. Otherwise it's passed over unless the filter admits it.
// 4. A row of totals is refused, whatever else is wrong with it, since mending that wouldn't help.
// 5. A row is refused for its number of cells, its size, its turnout or a sent cell, in that order.
// `Columns.read` takes the last two steps.
inline fn read_row(
  columns: Columns,
  edit filter: RowFilter?,
  row: [Text],
  line: Size,
) -> Precinct? {
  if is_headings(row) { fail Problem.second_headings(line) }

  // A spreadsheet saves a blank row as a full line of commas.
  if row.size == columns.count and row.all(cell => cell.is_blank()) { return none }
  if edit filter is some(rows) {
    columns.check_cell_count(row, line)
    if not rows.admit(row) { return none }
  }

  columns.read(row, line)
}

fn is_totals(row: [Text]) -> Bool {
  first = row.first() else return false
  label = first.trim().lower_ascii()
  label.ends_with("total") or label.ends_with("totals")
}

// How many cells a row has, and the places of those that are used.
type Columns { count: Size, size: Size, turnout: Size, sent_places: List<Size> }
  claim @size != @turnout and not @sent_places.has(@turnout)

fn Columns.find(headings: Headings, sent_names: [Text]) -> Columns {
  claim if succeeds { headings.keys[result.turnout] == "turnout" }

  size = headings.find("size")
  turnout = headings.find("turnout")
  var sent_places = List<Size>()
  for name in sent_names {
    if name.is_blank() { fail Problem.blank_sent_name }
    if column_key(name) == "turnout" { fail Problem.turnout_sent }
    sent_places.push(headings.find(name))
  }

  Columns { count: headings.keys.size, size, turnout, sent_places }
}

fn Columns.read(self, row: [Text], line: Size) -> Precinct {
  // No row of totals becomes a precinct.
  claim if succeeds { not is_totals(row) }

  // What's sent is the trimmed cells of those columns, and none of them can split a line or a cell.
  claim if succeeds {
    result.cells == @sent_places.map(place => system.raw_name_bytes(row[place].trim()))
      and result.cells.all(cell => not (cell.has('\t') or cell.has('\r') or cell.has('\n')))
  }

  if is_totals(row) { fail Problem.row_of_totals(line) }
  @check_cell_count(row, line)
  size = parse_size(row[@size].trim()) else fail Problem.bad_size(line)
  turnout = parse_turnout(row[@turnout].trim()) else fail Problem.bad_turnout(line)
  cells = @sent_places.map(place => system.raw_name_bytes(row[place].trim()))
  if cells.any(cell => cell.any(byte => byte is '\t' | '\r' | '\n')) {
    fail Problem.bad_sent_cell(line)
  }

  Precinct { size, turnout, line, cells }
}

fn Columns.check_cell_count(self, row: [Text], line: Size) {
  if row.size != @count { fail Problem.wrong_cell_count(line) }
}

// A row's turnout has no say in the size or the cells that a scheme is sent.
pub proof fn turnout_is_hidden(columns: Columns, first: [Text], second: [Text], line: Size) {
  require first.size == second.size
  require every place, cell in first { place == columns.turnout or cell == second[place] }
  claim if columns.read(first, line) returns a and columns.read(second, line) returns b {
    a.size == b.size and a.cells == b.cells
  }
}

// Where a row stands in the file changes nothing but its line, so cutting out other rows doesn't.
pub proof fn line_is_only_a_label(columns: Columns, row: [Text], line: Size, other_line: Size) {
  claim if columns.read(row, line) returns a and columns.read(row, other_line) returns b {
    a.line == line and b == Precinct { ..a, line: other_line }
  }
}
