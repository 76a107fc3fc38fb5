// Reads the analyst's table of precincts, which is CSV with the columns `size` and `turnout`.
import csv
import ./election { Ballots, Election, Precinct, Turnout }

pub type Problem =
  | not_csv(csv.ParseError)
  | no_column(Text)
  | bad_size(line: Size)
  | bad_turnout(line: Size)
  | no_precincts
  | too_many_ballots

pub fn Problem.message(self) -> Text {
  match self {
    :not_csv(cause) => "line {cause.line}: {cause.kind.message()}"
    :no_column(name) => "the first line names no column \"{name}\""
    :bad_size(line) => "line {line}: the size must be a whole number, 0 or more"
    :bad_turnout(line) => "line {line}: the turnout must be from 0 to 1, with up to 6 decimals, "
      + "or from 0% to 100%, with up to 4"
    :no_precincts => "there are no precincts"
    :too_many_ballots => "the expected ballots add up to more than nine trillion"
  }
}

pub fn parse(text: Str) -> Election {
  precincts = read_precincts(text) catch csv.ParseError(cause) { fail Problem.not_csv(cause) }
  if precincts.is_empty() { fail Problem.no_precincts }
  Election.of(precincts) else fail Problem.too_many_ballots
}

fn read_precincts(text: Str) -> List<Precinct> {
  // `named_reader` would refuse a repeated name even among the columns that aren't used.
  var reader = csv.reader(text, ',')
  if not reader.next() { fail Problem.no_column("size") }
  names: List<Text> = reader.row.map(name => name.trim().lower_ascii())
  size_column = find_column(names, "size", reader.line)
  turnout_column = find_column(names, "turnout", reader.line)

  var precincts = List<Precinct>()
  while reader.next() {
    if reader.row.size != names.size {
      fail csv.ParseError { line: reader.line, kind: :wrong_cell_count }
    }

    // A spreadsheet saves a blank row as a line of commas.
    if reader.row.all(cell => cell.is_blank()) { continue }
    size = parse_size(reader.row[size_column].trim()) else fail Problem.bad_size(reader.line)
    turnout =
      parse_turnout(reader.row[turnout_column].trim()) else fail Problem.bad_turnout(reader.line)
    precincts.push(Precinct { size, turnout, line: reader.line })
  }

  precincts
}

fn find_column(names: [Text], wanted: Str, line: Size) -> Size {
  if names.count(name => name == wanted) > 1 {
    fail csv.ParseError { line, kind: :duplicate_column }
  }

  names.find_where(name => name == wanted) else fail Problem.no_column(wanted)
}

fn parse_size(cell: Str) -> Ballots? { Ballots.of(try cell.to_int()) }

// The last decimal place of each of these is a millionth of the whole.
type Share = Decimal(6)
type Percentage = Decimal(4)

// A bare 62 is refused, and not read as 62%, since then 1 could mean either 1% or everyone.
fn parse_turnout(cell: Str) -> Turnout? {
  if cell.strip_suffix("%") is some(number) {
    Turnout.of((try Percentage.read(number.trim_end())).units)
  } else {
    Turnout.of((try Share.read(cell)).units)
  }
}
