test "a turnout is a share or a percentage" {
  expect parse_turnout(each("0.625", ".625", "62.5%", "62.5 %", "0.62500000")) == 625_000
  expect parse_turnout(each("1", "100%")) == 1_000_000
  expect parse_turnout(each("0", "0%")) == 0
  expect parse_turnout(each("0.000001", "0.0001%")) == 1
}
