// The part of the table that a race covers, as `--only` gives it.

// The precincts whose cell in `column` is one of `values`. All are as they were typed, but trimmed.
pub type Selection { pub readonly column: Text, pub readonly values: List<Text> }

pub table BadSelection | message: Str {
  no_equals_sign       | "--only needs a column, an = and the values, as in district=North,South"
  blank_column         | "the column's name in --only is blank"
  blank_value          | "a value in --only is blank"
}

pub fn Selection.parse(typed: Str) -> Selection {
  (name, some(list)) = typed.cut('=') else fail BadSelection.no_equals_sign
  column = name.trim()
  if column.is_empty() { fail BadSelection.blank_column }

  values = list.split(',').map(value => copy value.trim())
  if values.any(value => value.is_empty()) { fail BadSelection.blank_value }
  Selection { column, values }
}

test "the name ends at the first =, and it and the values are trimmed" {
  expect Selection.parse(" Ward, old\t= 01 ,a=b,Old  Town,01")
    == Selection { column: "Ward, old", values: ["01", "a=b", "Old  Town", "01"] }
}

test "a selection needs an =, a name and no blank value" {
  expect Selection.parse(each("", "ward", "ward,A")) fails :no_equals_sign
  expect Selection.parse(each("=A", " \t=A", "==A")) fails :blank_column
  expect Selection.parse("ward={each("", " ", "A,", ",A", "A, ,B")}") fails :blank_value
}
