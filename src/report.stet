// Lays out the comparison of the schemes, the excluded ones, and each scheme's exposures and
// detail.
import printf
import unicode { Align }
import ./detail { Detail }
import ./election { Election, decimal_places, million }
import ./ranking { Compared, Excluded, Ranking, SchemeResult }
import ./reasons
import ./selection { Selection }

// `sent_names` are the headings of the precincts' cells, and `only` is what they were selected by.
pub fn render(
  election: Election,
  candidates: [Text],
  results: [SchemeResult],
  sent_names: [Text] = [],
  only: Selection? = none,
) -> Text {
  require not candidates.is_empty()

  // A report on part of the table says so, straight after its summary.
  claim if only is not none {
    any Layout.summary(_, _) returned summary { result.starts_with("{summary}Only where ") }
  }

  Ranking { compared, excluded } = Ranking.of(results)
  layout = Layout { candidates, sent_names, places: places_needed(election, compared) }
  heading = layout.summary(election) + coverage(only)
  spec first = heading
  var sections: List<Text> = [heading, layout.comparison(compared)]
  if not excluded.is_empty() { sections.push(layout.exclusions(excluded)) }
  for scheme in compared {
    sections.push(layout.exposures(scheme))
    if scheme.detail is some(detail) { sections.push(layout.detail(scheme.name, detail)) }
  }

  prove sections.join("\n").starts_with(first)
  sections.join("\n")
}

// Returns the fewest decimal places that show every amount exactly. Rounded amounts wouldn't add up
// to their totals.
fn places_needed(election: Election, compared: [Compared]) -> Int {
  var divisor = million.gcd(election.expected_ballots)
  for scheme in compared {
    for row in scheme.exposure.rows {
      for amount in row { divisor = divisor.gcd(amount) }
    }

    detail = scheme.detail else continue
    for row in detail.exposures() {
      for amount in row { divisor = divisor.gcd(amount) }
    }
  }

  var places = 0
  while divisor % last_digit_value(places) != 0 { places += 1 }
  places
}

// Returns what the last digit is worth, in millionths, in a number with this many decimal places.
fn last_digit_value(places: Int) -> Int { 10.pow(decimal_places - places) }

type Layout { candidates: [Text], sent_names: [Text], places: Int }

fn Layout.summary(self, election: Election) -> Text {
  expected = @ballots(election.expected_ballots)
  "{@candidates.size.with_noun("candidate", "candidates")}, "
    + "{election.precincts.size.with_noun("precinct", "precincts")}, "
    + "{expected} {if expected == "1" { "ballot" } else { "ballots" }} expected\n"
}

fn coverage(only: Selection?) -> Text {
  claim if only is none { result == "" } else { result.starts_with("Only where ") }

  selection = only else return ""
  condition = "{selection.column} is {selection.values.join(" or ")}"
  "Only where {printf.replace_control_chars(condition)}\n"
}

fn Layout.comparison(self, compared: [Compared]) -> Text {
  if compared.is_empty() { return "No scheme is left to compare.\n" }

  var rows: List<List<Text>> = [
    ["Scheme", "Best-placed", "Worst-placed", "Spread", "Of ballots", "Widest at any position"],
  ]

  for scheme in compared {
    first = scheme.spreads[0]
    rows.push([
      scheme.name,
      @names(first.best),
      @names(first.worst),
      @ballots(first.gap),
      percentage(first.gap, scheme.exposure.total),
      @ballots(scheme.widest_gap),
    ])
  }

  "Spread in first position, fairest scheme first\n"
    + unicode.format_table(rows, [:left, :left, :left, :right, :right, :right])
}

fn Layout.exclusions(self, excluded: [Excluded]) -> Text {
  rows: List<List<Text>> =
    excluded.map(scheme => [scheme.name, reasons.exclusion_text(scheme.reason, @candidates)])
  "Excluded\n" + unicode.format_table(rows, [])
}

fn Layout.exposures(self, scheme: Compared) -> Text {
  amounts = scheme.exposure.rows
  count = amounts.size
  var rows: List<List<Text>> = [
    table_row("Position", List.filled_by(count, position => "{position + 1}") + ["Total"]),
  ]

  for candidate, row in amounts {
    cells = row.map(amount => @ballots(amount)) + [@ballots(row.sum())]
    rows.push(table_row(@candidates[candidate], cells))
  }

  totals = List.filled_by(count, position => @ballots(amounts.sum(row => row[position])))
  rows.push(table_row("Total", totals))
  rows.push(table_row("Spread", scheme.spreads.map(spread => @ballots(spread.gap))))

  var alignments = List.filled(count + 2, Align.right)
  alignments[0] = :left
  "Exposure under {printf.replace_control_chars(scheme.name)}\n"
    + unicode.format_table(rows, alignments)
}

fn Layout.detail(self, name: Str, detail: Detail) -> Text {
  amounts = detail.exposures()
  var rows: List<List<Text>> = [table_row("Line", @sent_names + @candidates + ["Total"])]
  for at, precinct in detail.survey.election.precincts {
    cells = precinct.cells.map(cell => cell.utf8_lossy())
    rows.push(table_row("{precinct.line}", cells + @with_total(amounts[at])))
  }

  totals = List.filled_by(@candidates.size, candidate => amounts.sum(row => row[candidate]))
  rows.push(table_row("Total", List.filled(@sent_names.size, "") + @with_total(totals)))

  alignments =
    List.filled(1 + @sent_names.size, Align.left) + List.filled(@candidates.size + 1, Align.right)
  "First position in each precinct under {printf.replace_control_chars(name)}\n"
    + unicode.format_table(rows, alignments)
}

fn Layout.with_total(self, amounts: [Int]) -> List<Text> {
  amounts.map(amount => @ballots(amount)) + [@ballots(amounts.sum())]
}

fn table_row(label: Str, cells: [Text]) -> List<Text> {
  var row: List<Text> = [label]
  row.extend(cells)
  row
}

// A long list of tied candidates is shortened, since the scheme's own table shows them all.
fn Layout.names(self, tied: [Size]) -> Text {
  if tied.size == @candidates.size { return "all tied" }
  if tied.size > 3 { return "{@candidates[tied[0]]} and {tied.size - 1} others" }
  tied.map(candidate => @candidates[candidate]).join(", ")
}

fn Layout.ballots(self, millionths: Int) -> Text {
  require millionths % last_digit_value(@places) == 0

  whole = (millionths / million).with_commas()
  if @places == 0 { return whole }
  "{whole}.{(millionths % million / last_digit_value(@places)).zero_pad(@places)}"
}

// Rounds up, so that only an even scheme shows 0.00%.
fn percentage(gap: Int, total: Int) -> Text {
  if gap == 0 { return "0.00%" }
  hundredths = gap.mul_div(100 * 100, total, :ceiling) else panic("a gap is at most the total")
  "{hundredths / 100}.{(hundredths % 100).zero_pad(2)}%"
}
