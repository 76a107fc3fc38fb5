// Why judging a scheme's output a byte at a time is the same as judging all of it.
part of soundness

proof fn fault_outlasts_byte(output: [u8], byte: u8, width: Int, questions: [WeightedSize]) {
  require width > 0, is_sound_so_far(output + [byte], width, questions)
  claim is_sound_so_far(output, width, questions)

  output_format.start_is_well_formed(output, byte, width)
  output_format.one_more_byte(output, byte, width)
}

pub proof fn fault_is_final(output: [u8], rest: [u8], width: Int, questions: [WeightedSize]) {
  require width > 0, not is_sound_so_far(output, width, questions)
  claim not is_sound_so_far(output + rest, width, questions)

  if rest.last() is some(byte) {
    start = rest[..rest.size - 1]
    fault_is_final(output, start, width, questions)
    if is_sound_so_far(output + rest, width, questions) {
      fault_outlasts_byte(output + start, byte, width, questions)
    }
  }
}

proof fn squares_cover_rows(rows: [[Int]], width: Int) {
  require width > 0

  spec squares = squares_of(rows, width)
  spec rest = rows_left_over(rows, width)
  claim rows.size == squares.size * width + rest.size
  claim if rest.size == 0 and squares.all(square => square.all(output_format.fits)) {
    rows.all(output_format.fits)
  }

  if width <= rows.size { squares_cover_rows(rows[width..], width) }
}

proof fn squares_keep_signs(rows: [[Int]], width: Int) {
  require every row in rows { row.all(count => count >= 0) }
  claim every square in squares_of(rows, width) {
    every row in square { row.all(count => count >= 0) }
  }

  if 0 < width <= rows.size { squares_keep_signs(rows[width..], width) }
}

// A count can't be larger than the size that its line adds up to.
proof fn sound_counts_fit(squares: [[[Int]]], questions: [WeightedSize]) {
  require totals_hold(squares, questions)
  require every square in squares {
    every row in square { row.all(count => count >= 0) }
  }

  claim squares.all(square => square.all(output_format.fits))
}

pub proof fn end_settles_it(output: [u8], width: Int, questions: [WeightedSize]) {
  require width > 0

  spec ended = output + ['\n']
  claim squares_in(output, width) == squares_of(ended_rows(ended), width)
  claim is_sound(output, width, questions)
    == (is_sound_so_far(ended, width, questions)
      and squares_in(output, width).size == questions.size)

  output_format.newline_ends_rows(output)
  squares_cover_rows(ended_rows(ended), width)
  squares_keep_signs(rows_of(lines_in(output)), width)
  if is_sound(output, width, questions) { sound_counts_fit(squares_in(output, width), questions) }
}

pub proof fn stays_unsound(output: [u8], rest: [u8], width: Int, questions: [WeightedSize]) {
  require width > 0, not is_sound_so_far(output, width, questions)
  claim not is_sound(output + rest, width, questions)

  fault_is_final(output, rest, width, questions)
  fault_is_final(output + rest, "\n", width, questions)
  end_settles_it(output + rest, width, questions)
}
