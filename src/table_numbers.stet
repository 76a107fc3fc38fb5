// Reads a size or a turnout from a trimmed cell of the table.
import ./election { Ballots, Turnout }

pub fn parse_size(cell: Str) -> Ballots? { Ballots.of(try cell.to_int()) }

// The last decimal place of each of these is a millionth of the whole.
type Share = Decimal(6)
type Percentage = Decimal(4)

// A bare 62 is refused, and not read as 62%, since then 1 could mean either 1% or everyone.
pub fn parse_turnout(cell: Str) -> Turnout? {
  if cell.strip_suffix("%") is some(number) {
    Turnout.of((try Percentage.read(number.trim_end())).units)
  } else {
    Turnout.of((try Share.read(cell)).units)
  }
}
