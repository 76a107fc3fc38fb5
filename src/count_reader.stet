// Reads a scheme's output into squares of counts, with a line for each candidate.
//
// It takes a byte at a time and keeps no text. So it doesn't matter where a pipe splits the output,
// and a scheme that prints an endless line can't fill the memory.
import ./election { Ballots }

pub table Flaw | message: Str {
  not_a_count  | "has something other than whole numbers, 0 or more"
  too_large    | "has a count that's too large"
  too_many     | "has more counts than there are positions"
  too_few      | "has fewer counts than there are positions"
}

pub data BadLine { line: Int, flaw: Flaw }

pub type CountReader {
  width: Size,
  line: Int = 1,
  is_after_cr: Bool = false,
  count: Ballots? = none,  // The digits so far, if it's in the middle of a count.
  row: List<Ballots> = [],
  rows: List<List<Ballots>> = [],
}

pub fn CountReader.new(candidate_count: Size) -> CountReader {
  CountReader { width: candidate_count }
}

// Returns the square that this byte completes, if any. Fails with a BadLine.
pub fn CountReader.read(edit self, byte: u8) -> List<List<Ballots>>? {
  if @is_after_cr and byte != '\n' { fail @bad_line(:not_a_count) }
  @is_after_cr = byte == '\r'
  match byte {
    '0'..='9' => @add_digit(byte - '0')
    ' ' | '\t' | '\r' => @end_count()
    '\n' => @end_line()
    else => fail @bad_line(:not_a_count)
  }

  if @rows.size == @width { replace(edit @rows, []) } else { none }
}

fn CountReader.add_digit(edit self, digit: u8) {
  if @row.size == @width { fail @bad_line(:too_many) }
  @count = Ballots(Int.of(i128(@count else 0) * 10 + digit) else fail @bad_line(:too_large))
}

fn CountReader.end_count(edit self) {
  if @count.take() is some(count) { @row.push(count) }
}

fn CountReader.end_line(edit self) {
  @end_count()
  if not @row.is_empty() {
    if @row.size < @width { fail @bad_line(:too_few) }
    @rows.push(replace(edit @row, []))
  }

  @line += 1
}

fn CountReader.bad_line(self, flaw: Flaw) -> BadLine { BadLine { line: @line, flaw } }
