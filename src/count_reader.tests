fn squares_in(output: [u8], width: Size = 2) -> List<List<List<Ballots>>> {
  var reader = CountReader(width), squares = List<List<List<Ballots>>>()
  for byte in output {
    if reader.read(byte) is some(square) { squares.push(square) }
  }

  squares
}

test "blank lines, extra spaces and CR LF are allowed" {
  expect squares_in("\n 2\t01 \r\n1  2\r\n\n10 0\n0 10\n") == [[[2, 1], [1, 2]], [[10, 0], [0, 10]]]
}

test "what's printed is read back" (squares: List<[[Ballots; 3]; 3]>) {
  lines = squares.flat_map(square => square.map(row => "{row[0]} {row[1]} {row[2]}\n"))
  expect squares_in(lines.join(""), 3) == squares.map(square => square.map(row => row.map(n => n)))
}

test "a line that isn't counts is refused, with its number" {
  line = each("-1 4", "+1 2", "1.5 1.5", "1,2", "oops", "1 2 \u{0}", "½ 1")
  expect squares_in("1 2\n\n{line}\n") fails BadLine { line: 3, flaw: :not_a_count }
}

test "a CR is only allowed at the end of a line" {
  line = each("2\r1", "\r2 1", "2 1\r ", "2 1\r\r")
  expect squares_in("1 2\r\n{line}\n") fails BadLine { line: 2, flaw: :not_a_count }
}

test "a line has one count for each position" {
  expect squares_in("3\n") fails BadLine { line: 1, flaw: :too_few }
  expect squares_in("1 2\n1 1 1") fails BadLine { line: 2, flaw: :too_many }
}

test "a count has to fit in an Int" {
  expect squares_in("9223372036854775807\n", 1) == [[[Int.max_value()]]]
  expect squares_in("9223372036854775808", 1) fails BadLine { line: 1, flaw: :too_large }
}

test "any bytes are read as full squares, or refused" (output: List<u8>) {
  squares = squares_in(output) catch BadLine { .. } { return }
  expect squares.all(square => square.size == 2 and square.all(row => row.size == 2))
}
