// Why a table of precincts was refused.
import csv

pub type Problem =
  | not_csv(csv.ParseError)
  | no_column(Text)
  | repeated_column(name: Text, line: Size)
  | wrong_cell_count(line: Size)
  | bad_size(line: Size)
  | bad_turnout(line: Size)
  | row_of_totals(line: Size)
  | second_headings(line: Size)
  | blank_sent_name
  | turnout_sent
  | bad_sent_cell(line: Size)
  | turnout_selected
  | unmatched_values(column: Text, values: List<Text>)
  | no_precincts
  | too_many_ballots

pub fn Problem.message(self) -> Text {
  match self {
    :not_csv(cause) => "line {cause.line}: {cause.kind.message()}"
    :no_column(name) => "the first line names no column \"{name}\""
    :repeated_column("size" | "turnout", line) => "line {line}: two columns have the same name"
    :repeated_column(name, _) => "the first line names more than one column \"{name}\""
    :wrong_cell_count(line) => "line {line}: a row has a different number of cells than the header"
    :bad_size(line) => "line {line}: the size must be a whole number, 0 or more"
    :bad_turnout(line) => "line {line}: the turnout must be from 0 to 1, with up to 6 decimals, "
      + "or from 0% to 100%, with up to 4"
    :row_of_totals(line) => "line {line}: this looks like a row of totals, and not a precinct"
    :second_headings(line) =>
      "line {line}: this looks like a second row of headings, as if two tables had been joined"
    :blank_sent_name => "a name in --send is blank"
    :turnout_sent => "the turnout can't be sent, since a scheme that's fitted to the forecast "
      + "would look fairer than it is"
    :bad_sent_cell(line) => "line {line}: a cell that's sent can't hold a tab, CR or newline"
    :turnout_selected => "--only can't name the turnout, since the forecast would then decide "
      + "what the schemes are sent"
    :unmatched_values(column, values) =>
      "there's no precinct where {column} is {values.map(value => "\"{value}\"").join(" or ")}"
    :no_precincts => "there are no precincts"
    :too_many_ballots => "the expected ballots add up to more than nine trillion"
  }
}
