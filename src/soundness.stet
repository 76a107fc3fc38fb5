// When a scheme's output is a sound answer for an election. Only claims use these definitions.
part proofs/soundness

import ./election { WeightedSize }
import ./output_format { counts_of, ended_rows, has_only_counts, is_well_formed, lines_in }
import ./output_format { open_line, rows_left_over, rows_of, squares_of, words_in }
import ./tally { totals_hold }

// For each question in turn there's a line for each of the `width` candidates, with a count for
// each position, and each line and column adds up to its size. There's nothing else.
pub spec fn is_sound(output: [u8], width: Int, questions: [WeightedSize]) -> Bool {
  rows = rows_of(lines_in(output))
  has_only_counts(output)
    and rows.size == questions.size * width
    and rows.all(row => row.size == width)
    and totals_hold(squares_in(output, width), questions)
}

pub spec fn squares_in(output: [u8], width: Int) -> [[[Int]]] {
  squares_of(rows_of(lines_in(output)), width)
}

// No fault can be seen yet in output that's still arriving.
pub spec fn is_sound_so_far(output: [u8], width: Int, questions: [WeightedSize]) -> Bool {
  squares = squares_of(ended_rows(output), width)
  is_well_formed(output, width)
    and totals_hold(squares, questions)
    and (squares.size < questions.size or is_between_squares(output, width))
}

pub spec fn is_between_squares(output: [u8], width: Int) -> Bool {
  rows_left_over(ended_rows(output), width).size == 0
    and counts_of(words_in(open_line(output))).size == 0
}
