// How one more byte changes what a scheme's output means.
part of output_format

proof fn split_grows(bytes: [u8], byte: u8, is_separator: fn(u8) -> Bool) {
  spec parts = bytes.split_where(is_separator)
  spec last = parts.size - 1
  claim (bytes + [byte]).split_where(is_separator)
    == if is_separator(byte) { parts + [[]] } else { parts[..last] + [parts[last] + [byte]] }

  if bytes.find_where(is_separator) is some(end) {
    split_grows(bytes[end + 1..], byte, is_separator)
  }
}

pub proof fn line_counts(line: [u8]) {
  spec word = open_word(line)
  claim counts_of(words_in(line))
    == ended_counts(line) + if word.size > 0 { [value_of_digits(word, 10)] } else { [] }
}

proof fn line_grows(line: [u8], byte: u8) {
  claim if byte is ' ' | '\t' | '\r' {
    ended_counts(line + [byte]) == counts_of(words_in(line)) and open_word(line + [byte]) == []
  } else {
    ended_counts(line + [byte]) == ended_counts(line)
      and open_word(line + [byte]) == open_word(line) + [byte]
  }

  split_grows(line, byte, each => each is ' ' | '\t' | '\r')
}

proof fn output_grows(output: [u8], byte: u8) {
  spec row = counts_of(words_in(open_line(output)))
  claim if byte == '\n' {
    ended_rows(output + [byte]) == ended_rows(output) + if row.size > 0 { [row] } else { [] }
      and open_line(output + [byte]) == []
  } else {
    ended_rows(output + [byte]) == ended_rows(output)
      and open_line(output + [byte]) == open_line(output) + [byte]
  }

  split_grows(output, byte, each => each == '\n')
}

proof fn rows_grow(rows: [[Int]], row: [Int], width: Int) {
  require width > 0

  spec pending = rows_left_over(rows, width) + [row]
  claim if pending.size == width {
    squares_of(rows + [row], width) == squares_of(rows, width) + [pending]
      and rows_left_over(rows + [row], width) == []
  } else {
    squares_of(rows + [row], width) == squares_of(rows, width)
      and rows_left_over(rows + [row], width) == pending
  }

  if width <= rows.size { rows_grow(rows[width..], row, width) }
}

pub proof fn one_more_byte(output: [u8], byte: u8, width: Int) {
  require width > 0, is_well_formed(output, width)

  spec longer = output + [byte]
  spec word = open_word(open_line(output))
  spec counts = ended_counts(open_line(output))
  spec value = value_of_digits(word, 10)
  spec row = counts + if word.size > 0 { [value] } else { [] }
  spec rows = ended_rows(output)
  spec pending = rows_left_over(rows, width) + [row]
  claim row.size <= width and pending.size <= width
  claim is_well_formed(longer, width)
    == ((output.last() != '\r' or byte == '\n') and match byte {
      '0'..='9' => counts.size < width and value * 10 + byte - '0' <= Int.max_value()
      ' ' | '\t' | '\r' => true
      '\n' => row.size == 0 or row.size == width
      else => false
    })

  claim if byte is '0'..='9' {
    ended_rows(longer) == rows
      and ended_counts(open_line(longer)) == counts
      and open_word(open_line(longer)).size > 0
      and value_of_digits(open_word(open_line(longer)), 10) == value * 10 + byte - '0'
  }

  claim if byte is ' ' | '\t' | '\r' {
    ended_rows(longer) == rows
      and ended_counts(open_line(longer)) == row
      and open_word(open_line(longer)) == []
  }

  claim if byte == '\n' {
    ended_counts(open_line(longer)) == [] and open_word(open_line(longer)) == []
  }

  claim if byte == '\n' {
    if row.size == 0 {
      ended_rows(longer) == rows
    } else if pending.size == width {
      squares_of(ended_rows(longer), width) == squares_of(rows, width) + [pending]
        and rows_left_over(ended_rows(longer), width) == []
    } else {
      squares_of(ended_rows(longer), width) == squares_of(rows, width)
        and rows_left_over(ended_rows(longer), width) == pending
    }
  }

  output_grows(output, byte)
  line_grows(open_line(output), byte)
  line_counts(open_line(output))
  line_counts(open_line(longer))
  rows_grow(rows, row, width)
}

pub proof fn start_is_well_formed(output: [u8], byte: u8, width: Int) {
  require is_well_formed(output + [byte], width)
  claim is_well_formed(output, width)

  output_grows(output, byte)
  line_grows(open_line(output), byte)
  line_counts(open_line(output + [byte]))
}

pub proof fn newline_ends_rows(output: [u8]) {
  spec ended = output + ['\n']
  claim ended_rows(ended) == rows_of(lines_in(output))
  claim counts_of(words_in(open_line(ended))) == []
  claim has_only_counts(ended) == has_only_counts(output)

  split_grows(output, '\n', each => each == '\n')
}
