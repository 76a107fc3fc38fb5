// The part of the table that a race covers, as `--only` gives it.

// The precincts whose cell in `column` is one of `values`. All are as they were typed, but trimmed.
pub data Selection { column: Text, values: List<Text> }
  where not column.is_empty() and values.all(value => not value.is_empty())
