test "in --only, the name ends at the first =, and it and the values are trimmed" {
  expect parse_selection(" Ward, old\t= 01 ,a=b,Old  Town,01")
    == Selection { column: "Ward, old", values: ["01", "a=b", "Old  Town", "01"] }
}

test "a selection needs an =, a name and no blank value" {
  expect parse_selection(each("", "ward", "ward,A")) fails :no_equals_sign
  expect parse_selection(each("=A", " \t=A", "==A")) fails :blank_column
  expect parse_selection("ward={each("", " ", "A,", ",A", "A, ,B")}") fails :blank_value
}
