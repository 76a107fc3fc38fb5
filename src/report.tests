import ./counts { Counts }
import ./election { Ballots, Precinct, Turnout }
import ./exposure { Exposure }
import ./precinct_table

// A scheme's result in an election with one precinct size.
fn merged(name: Str, election: Election, rows: List<List<Ballots>>) -> SchemeResult {
  group = election.groups[0]
  var exposure = Exposure(rows.size)
  exposure.add(Counts.check(group.size, rows), group.weight)
  SchemeResult { name, outcome: :merged(exposure, none) }
}

test "the whole report" {
  election = precinct_table.parse("size,turnout\n2001,0.5\n2001,0.25\n")
  results = [
    merged("fixed", election, [[2001, 0], [0, 2001]]),
    SchemeResult { name: "slow", outcome: :excluded(:bad_exit(:timed_out)) },
    merged("swap", election, [[1000, 1001], [1001, 1000]]),
    SchemeResult { name: "crash", outcome: :excluded(:bad_exit(:exited(3))) },
  ]

  expect render(election, ["Ann", "Bo"], results) == """
    2 candidates, 2 precincts, 1,500.75 ballots expected

    Spread in first position, fairest scheme first
    Scheme  Best-placed  Worst-placed    Spread  Of ballots  Widest at any position
    swap    Bo           Ann               0.75       0.05%                    0.75
    fixed   Ann          Bo            1,500.75     100.00%                1,500.75

    Excluded
    crash  it exited with code 3
    slow   it timed out

    Exposure under swap
    Position         1         2     Total
    Ann         750.00    750.75  1,500.75
    Bo          750.75    750.00  1,500.75
    Total     1,500.75  1,500.75
    Spread        0.75      0.75

    Exposure under fixed
    Position         1         2     Total
    Ann       1,500.75      0.00  1,500.75
    Bo            0.00  1,500.75  1,500.75
    Total     1,500.75  1,500.75
    Spread    1,500.75  1,500.75

    """
}

test "a tie in first position goes to the scheme that's evener elsewhere, and then by name" {
  election = precinct_table.parse("size,turnout\n3,1\n")
  even: List<List<Ballots>> = [[1, 1, 1], [1, 1, 1], [1, 1, 1]]
  results = [
    merged("c", election, even),
    merged("a", election, [[1, 2, 0], [1, 1, 1], [1, 0, 2]]),
    merged("b", election, even),
  ]

  expect render(election, ["X", "Y", "Z"], results).lines()[4..7] == [
    "b       all tied     all tied           0       0.00%                       0",
    "c       all tied     all tied           0       0.00%                       0",
    "a       all tied     all tied           0       0.00%                       2",
  ]
}

test "amounts keep their decimals even when the total is whole" {
  election = precinct_table.parse("size,turnout\n1000000,0.000001\n")
  report = render(election, ["X", "Y"], [merged("a", election, [[1, 999_999], [999_999, 1]])])
  expect report.contains("\nX         0.000001  0.999999  1.000000\n")
}

type PrintedAmount = Decimal(6)

test "every amount is printed exactly, with no more decimals than are needed" (
  first: u32,
  second: u32,
  turnout: Turnout,
) {
  size = Int(first) + second
  election = Election.of([Precinct { size, turnout, line: 2 }]) else panic("it fits")
  rows: List<List<Ballots>> = [[first, second], [second, first]]
  report = render(election, ["X", "Y"], [merged("a", election, rows)])
  line = report.lines().first_where(each => each.starts_with("X ")) else panic("X has a line")
  cells = line.words().list()[1..].map(cell => cell.replace(",", ""))
  expect cells.map(cell => PrintedAmount.read(cell)?.units else -1)
    == [Int(first) * turnout, Int(second) * turnout, size * turnout]
  expect cells.any(cell => not (cell.contains(".") and cell.ends_with("0")))
}

test "the largest election is reported exactly" {
  most = Int.max_value()
  election = precinct_table.parse("size,turnout\n{most},0.000001\n")
  report = render(election, ["X", "Y"], [merged("a", election, [[most - 1, 1], [1, most - 1]])])
  expect report.contains("  9,223,372,036,854.775805     100.00%  ")
  expect report.contains("\nTotal     9,223,372,036,854.775807  9,223,372,036,854.775807\n")
}

test "an election in which nobody votes has no spread" {
  election = precinct_table.parse("size,turnout\n5,0\n")
  report = render(election, ["X", "Y"], [merged("a", election, [[5, 0], [0, 5]])])
  expect report.contains("\na       all tied     all tied           0       0.00%")
}

test "the summary uses the singular for one" {
  report = render(precinct_table.parse("size,turnout\n1,1\n"), ["X"], [])
  expect report.starts_with("1 candidate, 1 precinct, 1 ballot expected\n")
}

test "ties are listed, and a long list is shortened" {
  candidates: List<Text> = ["A", "B", "C", "D", "E"]
  layout = Layout { candidates, sent_names: [], places: 0 }
  expect layout.names([1, 2, 4]) == "B, C, E"
  expect layout.names([1, 2, 3, 4]) == "B and 3 others"
}

test "a name can't forge a line or control the terminal" {
  election = precinct_table.parse("size,turnout\n1,1\n")
  report = render(election, ["X\nforged"], [merged("a\nforged\u{1b}", election, [[1]])])
  expect not report.contains("\nforged") and not report.contains("\u{1b}")
}

expect percentage(1, 1_000_000_000) == "0.01%"
