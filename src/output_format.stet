// What a scheme's output means, as README.md describes it. Only claims use these definitions. They
// split the whole text into lines and words, and share nothing with the code that reads it.
part proofs/output_format

// There are only digits, spaces, tabs and line endings. A CR at the very end may yet get its LF.
pub spec fn has_only_counts(output: [u8]) -> Bool {
  every at, byte in output {
    byte is '0'..='9' | ' ' | '\t' | '\n'
      or (byte == '\r' and (at == output.size - 1 or output[at + 1] == '\n'))
  }
}

pub spec fn lines_in(output: [u8]) -> [[u8]] { output.split_where(byte => byte == '\n') }

// There's an empty word between two blanks.
pub spec fn words_in(line: [u8]) -> [[u8]] { line.split_where(byte => byte is ' ' | '\t' | '\r') }

pub spec fn counts_of(words: [[u8]]) -> [Int] {
  words.filter(word => word.size > 0).map(word => value_of_digits(word, 10))
}

// The counts on each line that isn't blank.
pub spec fn rows_of(lines: [[u8]]) -> [[Int]] {
  lines.map(line => counts_of(words_in(line))).filter(row => row.size > 0)
}

// The rows, `width` at a time, without any that are left over.
pub spec fn squares_of(rows: [[Int]], width: Int) -> [[[Int]]] {
  if not 0 < width <= rows.size { return [] }
  [rows[..width]] + squares_of(rows[width..], width)
}

pub spec fn rows_left_over(rows: [[Int]], width: Int) -> [[Int]] {
  claim width <= 0 or result.size < width
  claim every row in result { rows.has(row) }

  if not 0 < width <= rows.size { return rows }
  rows_left_over(rows[width..], width)
}

// ## Output that's still arriving

pub spec fn ended_rows(output: [u8]) -> [[Int]] {
  lines = lines_in(output)
  rows_of(lines[..lines.size - 1])
}

pub spec fn open_line(output: [u8]) -> [u8] { lines_in(output).last() else [] }

pub spec fn ended_counts(line: [u8]) -> [Int] {
  words = words_in(line)
  counts_of(words[..words.size - 1])
}

pub spec fn open_word(line: [u8]) -> [u8] { words_in(line).last() else [] }

// Every line that has ended has `width` counts, and the last one could still get that many.
pub spec fn is_well_formed(output: [u8], width: Int) -> Bool {
  open_row = counts_of(words_in(open_line(output)))
  has_only_counts(output)
    and ended_rows(output).all(row => row.size == width and fits(row))
    and open_row.size <= width
    and fits(open_row)
}

pub spec fn fits(row: [Int]) -> Bool { row.all(count => count <= Int.max_value()) }
