// Judges one scheme by what it prints and how its process ends.
import exec { ExitStatus, RunResult }
import ./count_reader { BadLine, CountReader }
import ./counts { BrokenTotal, adds_up }
import ./election { Ballots, Election }
import ./exposure { Exposure }
import ./tally { Tally, is_merge_of }

// An excluded scheme has no exposure, so no part of it can reach the report.
pub type Outcome = merged(Exposure) | excluded(Exclusion)

pub type Exclusion =
  | bad_line(BadLine)
  | broken_total(size: Ballots, BrokenTotal)
  | missing_counts(size: Ballots)
  | extra_output
  | bad_exit(ExitStatus)
  | left_process_running

// `fault` is the first thing that was wrong with the output.
pub type Trial { reader: CountReader, tally: Tally, pub readonly fault: Exclusion? = none }
  claim if @fault is none { @reader.matches_text() }

pub fn Trial.new(election: Frozen<Election>, candidate_count: Size) -> Trial {
  require candidate_count > 0

  Trial { reader: CountReader(candidate_count), tally: Tally(election, candidate_count) }
}

// Takes the next piece of the scheme's output, which may end anywhere.
pub fn Trial.receive(edit self, output: [u8]) {
  claim @tally.election == old @tally.election

  // Nothing that a scheme prints later makes up for a fault.
  claim if old @fault is not none { @fault == old @fault }

  for byte in output {
    if @fault is not none { return }
    @fault = receive_byte(edit @reader, edit @tally, byte)
  }
}

fn receive_byte(edit reader: CountReader, edit tally: Tally, byte: u8) -> Exclusion? {
  proved require reader.matches_text()

  if not byte.is_space() and tally.next_size() is none { return :extra_output }

  square = reader.read(byte) catch line { return :bad_line(line) }
  if take square is some(rows) {
    size = tally.next_size() else panic("blank lines don't make a square")

    // allow(slow-guard): It looks once at each row of a square that was read byte by byte.
    tally.add(rows) catch total { return :broken_total(size, total) }
  }

  none
}

// Gives the verdict, once the scheme's process has ended.
pub fn Trial.finish(edit self, ending: RunResult) -> Outcome {
  claim (result is :merged(_))
    == (ending.status == :exited(0)
      and ending.complete
      and @fault is none
      and @tally.next_size() is none)
  claim if old @fault is some(fault) { result == :excluded(fault) }
  claim if result is :merged(exposure) {
    adds_up(exposure.rows, old @tally.election.expected_ballots)
  }

  // The exposure is the one that this scheme's counts were merged into, with nobody's swapped.
  claim if result is :merged(exposure) {
    exposure.rows.size == old @tally.candidate_count()
      and @tally.squares.size == old @tally.election.groups.size
      and is_merge_of(exposure.rows, @tally.squares, old @tally.election.groups)
  }

  // A fault in the output comes first, since the scheme is stopped for it, and how it then ends is
  // a matter of timing.
  if @fault is some(fault) { return :excluded(fault) }
  if ending.status != :exited(0) { return :excluded(:bad_exit(ending.status)) }
  if not ending.complete { return :excluded(:left_process_running) }

  @receive("\n")  // The last line needn't end in one.
  if @fault is some(fault) { return :excluded(fault) }
  if @tally.next_size() is some(size) { return :excluded(:missing_counts(size)) }
  :merged(@tally.whole_exposure() else panic("no size is missing"))
}
