import ./election { WeightedSize, Turnout, million }
import ./options { parse_selection }

test "columns are found by name, in any order and case, and others are ignored" {
  election =
    parse("Turnout ,Precinct, SIZE\r\n0.5,\"Mill, East\",10\r\n,,\r\n\r\n 25% ,Dock, 4\r\n")
  expect election.groups
    == [WeightedSize { size: 4, weight: 250_000 }, WeightedSize { size: 10, weight: 500_000 }]
  expect election.precincts.size == 2 and election.expected_ballots == 6_000_000
}

test "other columns may share a name" {
  expect parse("size,Notes,turnout,{each("Notes", "notes")}\n10,a,0.5,b\n").expected_ballots
    == 5 * million
}

type Heading = notes | notes_in_capitals | blank | space | any(Text)

fn Heading.text(self) -> Text {
  match self {
    :notes => "notes"
    :notes_in_capitals => "NOTES"
    :blank => ""
    :space => " "
    :any(text) => text
  }
}

test "only the two columns matter, whatever stands around them, and neither may come twice" (
  others: List<(Heading, Text)>,
  size_at: u8,
  turnout_at: u8,
) {
  var headings = others.map(other => other.0.text()), cells = others.map(other => copy other.1)
  is_ambiguous = headings.any(heading => heading.trim().lower_ascii() is "size" | "turnout")
  for (place, heading, cell) in [(size_at, "size", "10"), (turnout_at, "turnout", "0.5")] {
    at = Int(place) % (headings.size + 1)
    headings.insert(at, heading)
    cells.insert(at, cell)
  }

  var table = csv.Writer.for_programs(',')
  table.write_row(headings)
  table.write_row(cells)
  line = 2 + headings.sum(heading => heading.count("\n"))
  keys =
    ([copy cells[0].trim_prefix("\u{feff}")] + cells[1..]).map(cell => cell.trim().lower_ascii())
  if is_ambiguous {
    expect parse(table.take_text()) fails :repeated_column("size" | "turnout", 1)
  } else if keys.has("size") and keys.has("turnout") {
    expect parse(table.take_text()) fails :second_headings(named) and named == line
  } else if cells[0].trim().upper_ascii().trim_suffix("S").ends_with("TOTAL") {
    expect parse(table.take_text()) fails :row_of_totals(named) and named == line
  } else {
    expect parse(table.take_text()) == Election.of([Precinct { size: 10, turnout: 500_000, line }])
  }
}

test "every row counts once, with its own size and turnout" (rows: List<(u8, Turnout, Bool)>) {
  var table = "turnout,size\n1,0\n"
  for (size, turnout, is_percentage) in rows {
    cell = if is_percentage {
      "{turnout / 10_000}.{(turnout % 10_000).zero_pad(4)}%"
    } else {
      "{turnout / million}.{(turnout % million).zero_pad(6)}"
    }

    table.add("{cell},{size}\n")
  }

  var precincts: List<Precinct> = [Precinct { size: 0, turnout: million, line: 2 }]
  for at, (size, turnout, _) in rows { precincts.push(Precinct { size, turnout, line: 3 + at }) }
  expect parse(table) == Election.of(precincts)
}

test "a precinct's line is the one on which its row begins" {
  table = "\nname,size,turnout\n\"Mill\nRoad\",9,1\n,,\n\nDock,4,0\nPark,9,1"
  election = parse(table.replace("\n", each("\n", "\r\n")))
  expect election.precincts.map(precinct => Int(precinct.line)) == [3, 7, 8]
}

test "a spreadsheet's byte-order mark is ignored" {
  expect parse("\u{feff}size,turnout\n3,1\n").expected_ballots == 3 * million
}

test "a turnout that's out of range, or would have to be rounded, is refused" {
  turnout = each("", "%", "62", "1.000001", "100.0001%", "-0.1", "0.1234567", "nan", "1e99")
  expect parse("size,turnout\n5,1\n5,{turnout}\n") fails :bad_turnout(3)
}

test "a size that isn't a number of voters is refused" {
  size = each("", "-1", "2.5", "many", "9223372036854775808")
  expect parse("size,turnout\n{size},0.5\n") fails :bad_size(2)
}

test "a table that can't be used says why" {
  expect parse("") fails :no_column("size")
  expect parse("size,voted\n5,1\n") fails :no_column("turnout")
  expect parse("size,turnout\n") fails :no_precincts
  expect parse("size,turnout\n1,200,0.5\n") fails :wrong_cell_count(2)
  expect parse("size,turnout,name\n1,0.5\n") fails :wrong_cell_count(2)
  expect parse("size,Size,turnout\n1,2,0.5\n") fails :repeated_column("size", 1)
  expect parse("size,turnout,turnout\n1,1,0.5\n") fails :repeated_column("turnout", 1)
  expect parse("size,turnout\n9223372036854775807,1\n") fails :too_many_ballots
}

test "a damaged table is read or refused, and never panics" (position: u16, new_byte: u8?) {
  var table = copy "name,size,turnout\n\"a,b\",12,0.5\nc,7,62.5%\n".bytes
  index = Int(position) % table.size
  if new_byte is some(byte) { table[index] = byte } else { table.truncate(index) }
  _ = parse(table.utf8_lossy()) catch _ {}
}

fn cells_of(table: Str, sent_names: [Text]) -> List<List<Text>> {
  parse(table, sent_names).precincts.map(precinct => precinct.cells.map(cell => cell.utf8_lossy()))
}

test "sent cells are trimmed, and are in the order that was asked for" {
  table = "Name,size, WARD ,turnout\n\"\t Mill, East\r\n\",007, A ,1\nDock,4,,0\n"
  expect cells_of(table, ["ward", "NAME", "size", "Ward"])
    == [["A", "Mill, East", "007", "A"], ["", "Dock", "4", ""]]
}

test "a column that can't be sent is refused" {
  table = "size,turnout,,notes,Notes\n1,1,a,b,c\n"
  expect parse(table, ["size", each("", " ")]) fails :blank_sent_name
  expect parse(table, ["size", each("turnout", " TurnOut ")]) fails :turnout_sent
  expect parse(table, ["Ward"]) fails :no_column("Ward")
  expect parse(table, ["notes"]) fails :repeated_column("notes", 1)
}

test "a cell that would split a line of the input is refused, but only if it's sent" {
  table = "size,turnout,ward,name\n1,1,A,a\n2,0,B,\"Old{each("\t", "\r", "\n", "\r\n")}Town\"\n"
  expect parse(table, ["ward", "name"]) fails :bad_sent_cell(3)
  expect cells_of(table, ["ward"]) == [["A"], ["B"]]
}

fn lines_kept(table: Str, only: Str, sent_names: [Text] = []) -> List<Int> {
  parse(table, sent_names, parse_selection(only)).precincts.map(precinct => Int(precinct.line))
}

test "a selection compares trimmed cells exactly, and keeps the table's order and lines" {
  table = " WARD ,size,turnout\n01,1,1\n1,01,1\nnorth,1,1\n,,\n\"\tNorth\n\",2,1\nNorthgate,2,1\n"
  expect lines_kept(table, "Ward=North,1") == [3, 6]
  expect lines_kept(table, "ward=01,north,01") == [2, 4]
  expect lines_kept(table, "size=1") == [2, 4]
}

test "a row that's left out has to be well-formed, but its cells aren't checked" {
  table = "ward,size,turnout,name\nA,4,1,a\n"
  unusable = each("n/a,1,b", "4,,b", "4,62,b", "4,1,b\tc", "9223372036854775807,1,b")
  expect lines_kept("{table}B,{unusable}\n", "ward=A", ["name"]) == [2]
  expect lines_kept("{table}B,{unusable}\n", "ward=A,B", ["name"]) fails Problem(
    :bad_size(3) | :bad_turnout(3) | :bad_sent_cell(3) | :too_many_ballots
  )

  for ragged in ["4,1", "1,250,1,b"] {
    expect lines_kept("{table}B,{ragged}\n", "ward=A") fails Problem(:wrong_cell_count(3))
  }

  for malformed in ["4,1,b\"c", "4,1,\"b"] {
    expect lines_kept("{table}B,{malformed}\n", "ward=A") fails Problem(:not_csv(csv.ParseError {
      line: 3,
      ..,
    }))
  }
}

test "a column that can't select is refused" {
  table = "size,turnout,notes,Notes\n1,1,a,a\n"
  expect lines_kept(table, "Ward=a") fails Problem(:no_column("Ward"))
  expect lines_kept(table, "notes=a") fails Problem(:repeated_column("notes", 1))
  expect lines_kept(table, each("turnout=1", " TurnOut =1")) fails Problem(:turnout_selected)
}

test "each value that matches no precinct is named, even if the table is empty" {
  table = "ward,size,turnout\n"
  expect lines_kept("{table}A,1,1\nA,1,1\n", "ward=A,b,a,b") fails Problem(
    :unmatched_values("ward", ["b", "a"])
  )
  expect lines_kept(table, "ward=A") fails Problem(:unmatched_values("ward", ["A"]))
}

test "a selection keeps just its rows, each with its own line, or names what it didn't find" (
  rows: List<(u8, u8, Turnout)>,
  first: u8,
  others: List<u8>,
) {
  values = ([first] + others).map(ward => "W{ward % 5}")
  var table = "size,turnout,ward\n", kept = List<Precinct>(), missing = Set.of(values).keys()
  for at, (number, size, turnout) in rows {
    ward = "W{number % 5}"
    table.add("{size},{turnout / million}.{(turnout % million).zero_pad(6)},{ward}\n")
    if values.has(ward) { kept.push(Precinct { size, turnout, line: 2 + at }) }
    missing.retain(value => value != ward)
  }

  only = parse_selection("ward={values.join(",")}")
  if missing.is_empty() {
    expect parse(table, [], only) == Election.of(kept)
  } else {
    expect parse(table, [], only) fails :unmatched_values("ward", named) and named == missing
  }
}

table Label   | text: Str                | means_totals: Bool {
  blank       | ""                       | false
  street      | "Total Eclipse Road"     | false
  adverb      | "Totally"                | false
  other_word  | "Sum"                    | false
  total       | "Total"                  | true
  totals      | "totals"                 | true
  grand_total | " Grand ToTaL\t"         | true
  subtotals   | "\"Nörth\nSUBTOTALS\n\"" | true
}

test "a table is refused at the first row of totals that's kept, and for no other label" (
  rows: [(Label, Label, Bool); 3],
  is_selected: Bool,
) {
  var table = "Ward total,notes,ward,size,turnout\n", kept = List<Int>(), totals = List<Int>()
  for (label, notes, is_north) in rows {
    line = 1 + table.count("\n")
    table.add("{label.text},{notes.text},{if is_north { "N" } else { "S" }},4,1\n")
    if is_north or not is_selected {
      if label.means_totals { totals.push(line) } else { kept.push(line) }
    }
  }

  kept.push(1 + table.count("\n"))
  table.add("Dock,,N,4,1\n")
  only: Selection? = if is_selected { parse_selection("ward=N") } else { none }
  if totals.first() is some(line) {
    expect refusal(table, only).starts_with("line {line}: this looks like a row of totals")
  } else {
    expect parse(table, [], only).precincts.map(precinct => Int(precinct.line)) == kept
  }
}

fn refusal(table: Str, only: Selection? = none) -> Text {
  _ = parse(table, [], only) catch problem { return problem.message() }
  "it wasn't refused"
}

test "a row of totals is refused as one, whatever its other cells are" {
  row = each("Total,\"3,902\",", "Total,3,902,60%", "Total")
  expect parse("name,size,turnout\n{row}\nDock,4,1\n") fails :row_of_totals(2)
  expect parse("size,turnout\n4,1\nTotals,1\n") fails :row_of_totals(3)
}

test "of several things that are wrong with a row, the first is named" {
  table = "name,ward,size,turnout\nMill,N,4,1\n"
  ragged = "line 3: a row has a different number of cells than the header"
  totals = "line 3: this looks like a row of totals, and not a precinct"
  north = parse_selection("ward=N")
  only = each(none, some(north))
  expect refusal("{table}Total,size,turnout", only).contains("a second row of headings")
  expect refusal("{table}Total,N,1,400,57.14%") == totals
  expect refusal("{table}Total,N,1,400,57.14%", north) == ragged
  expect refusal("{table}Total,N,many,62", only) == totals
  expect refusal("{table}{each("Dock,N,many", "Dock,S,many", ",,")}", only) == ragged
  expect parse("{table}Do\tck,N,many,62", ["name"], only) fails :bad_size(3)
  expect parse("{table}Do\tck,N,4,62", ["name"], only) fails :bad_turnout(3)
}

test "a blank row is passed over before --only sees it" {
  expect lines_kept("ward,size,turnout\n\u{a0},,\n", "ward=\u{a0}") fails Problem(
    :unmatched_values(_, _)
  )
}

table Cell     | text: Str {
  size         | "size"
  odd_size     | " SiZe\t"
  turnout      | "turnout"
  odd_turnout  | "TURNOUT "
  near_size    | "sizes"
  near_turnout | "2024 turnout"
  north        | "N"
  total        | "Total"
  number       | "1"
}

test "a row that could head a table is refused as headings anywhere later, and no other is" (
  cells: [Cell; 5],
  width: u8,
  has_byte_order_mark: Bool,
  place: u8,
  is_selected: Bool,
) {
  kept = cells[..2 + Int(width) % 4]
  row = "{if has_byte_order_mark { "\u{feff}" } else { "" }}{kept.map(cell => cell.text).join(",")}"
  could_head = kept.any(cell => cell is :size | :odd_size)
    and kept.any(cell => cell is :turnout | :odd_turnout)

  var lines: List<Text> = ["name,ward,size,turnout", "Mill,N,4,1", "Dock,S,4,1"]
  at = 1 + Int(place) % 3
  lines.insert(at, row)
  only: Selection? = if is_selected { parse_selection("ward=N") } else { none }
  message = refusal(lines.join("\n"), only)
  expect message.starts_with("line {at + 1}: this looks like a second row of headings")
    == could_head
}

test "a byte-order mark is passed over only at the start of a row, as in the real headings" {
  table = "a,b,size,turnout\n"
  expect parse("{table}\u{feff}size,turnout,4,1\n") fails :second_headings(2)
  expect parse("{table}size,\u{feff}turnout,4,1\n").precincts.size == 1
}
