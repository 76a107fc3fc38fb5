// Reads a scheme's output into squares of counts, with a line for each candidate.
//
// It takes a byte at a time, and only proofs keep the text. So it doesn't matter where a pipe
// splits the output, and a scheme that prints an endless line can't fill the memory.
import ./election { Ballots }
import ./output_format { ended_counts, ended_rows, is_well_formed, open_line, open_word }
import ./output_format { rows_left_over, squares_of }

pub table Flaw | message: Str {
  not_a_count  | "has something other than whole numbers, 0 or more"
  too_large    | "has a count that's too large"
  too_many     | "has more counts than there are positions"
  too_few      | "has fewer counts than there are positions"
}

pub data BadLine { line: Int, flaw: Flaw }

pub type CountReader {
  pub readonly width: Size,
  line: Int = 1,
  is_after_cr: Bool = false,
  count: Ballots? = none,  // The digits so far, if it's in the middle of a count.
  row: List<Ballots> = [],
  rows: List<List<Ballots>> = [],
  pub readonly text: ProofOnly<List<u8>> = proof_only([]),  // All that it has accepted.
}

// It holds just what's unfinished in `text`. That's true until a read fails.
pub spec fn CountReader.matches_text(self) -> Bool {
  word = open_word(open_line(@text))
  @width > 0
    and is_well_formed(@text, @width)
    and @line == @text.count_of('\n') + 1
    and @is_after_cr == (@text.last() == '\r')
    and (@count is none) == (word.size == 0)
    and (@count else 0) == value_of_digits(word, 10)
    and @row == ended_counts(open_line(@text))
    and @rows == rows_left_over(ended_rows(@text), @width)
}

pub spec fn CountReader.squares(self) -> [[[Int]]] { squares_of(ended_rows(@text), @width) }

pub fn CountReader.new(candidate_count: Size) -> CountReader {
  require candidate_count > 0
  claim result.width == candidate_count and result.text == [] and result.matches_text()

  CountReader { width: candidate_count }
}

// Returns the square that this byte completes, if any. Fails with a BadLine.
pub fn CountReader.read(edit self, byte: u8) -> List<List<Ballots>>? {
  proved require @matches_text()
  claim @width == old @width
  claim succeeds == is_well_formed(old @text + [byte], @width)
  claim if succeeds { @text == old @text + [byte] and @matches_text() }

  // The squares that it gives out are those in the text, each once and in order.
  claim if succeeds {
    if result is some(square) {
      @squares() == old @squares() + [square]
    } else {
      @squares() == old @squares()
    }
  }

  claim if succeeds and result is some(square) {
    square.size == @width and square.all(row => row.size == @width)
  }

  // A refusal names the line that the byte is on.
  claim if fails BadLine(bad) { bad.line == (old @text).count_of('\n') + 1 }

  proof output_format.one_more_byte(@text, byte, @width)
  if @is_after_cr and byte != '\n' { fail @bad_line(:not_a_count) }
  @is_after_cr = byte == '\r'
  match byte {
    '0'..='9' => @add_digit(byte - '0')
    ' ' | '\t' | '\r' => @end_count()
    '\n' => @end_line()
    else => fail @bad_line(:not_a_count)
  }

  @text = proof_only(@text + [byte])
  if @rows.size == @width { replace(edit @rows, []) } else { none }
}

fn CountReader.add_digit(edit self, digit: u8) {
  if @row.size == @width { fail @bad_line(:too_many) }
  @count = Ballots(Int.of(i128(@count else 0) * 10 + digit) else fail @bad_line(:too_large))
}

fn CountReader.end_count(edit self) {
  if @count.take() is some(count) { @row.push(count) }
}

fn CountReader.end_line(edit self) {
  @end_count()
  if not @row.is_empty() {
    if @row.size < @width { fail @bad_line(:too_few) }
    @rows.push(replace(edit @row, []))
  }

  @line = @line.checked_add(1) else too_many_lines()
}

// It would take centuries to print this many.
pub fn too_many_lines() -> never { panic("a scheme printed 2^63 lines") }

fn CountReader.bad_line(self, flaw: Flaw) -> BadLine { BadLine { line: @line, flaw } }
