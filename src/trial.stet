// Judges one scheme by what it prints and how its process ends.
import exec { ExitStatus, RunResult }
import ./count_reader { BadLine, CountReader }
import ./counts { BrokenTotal, adds_up }
import ./detail { Detail }
import ./exposure { Exposure }
import ./output_format
import ./soundness { is_sound, is_sound_so_far, squares_in }
import ./survey { Kind, Subject, Survey }
import ./tally { Tally, are_first_counts, is_merge_of }

// An excluded scheme has no exposure, so no part of it can reach the report.
pub type Outcome = merged(Exposure, Detail?) | excluded(Exclusion)

pub type Exclusion =
  | bad_line(BadLine)
  | broken_total(Subject, BrokenTotal)
  | missing_counts(Subject)
  | extra_output(Kind)
  | bad_exit(ExitStatus)
  | left_process_running

// `fault` is the first thing that was wrong with the output, all of which is in `printed`.
pub type Trial {
  reader: CountReader,
  tally: Tally,
  pub readonly fault: Exclusion? = none,
  pub readonly printed: ProofOnly<List<u8>> = proof_only([]),
}
  claim @reader.width == @tally.candidate_count() > 0
  claim (@fault is none) == is_sound_so_far(@printed, @reader.width, @tally.survey.questions())
  claim if @fault is none { @reader.text == @printed and are_in_step(@reader, @tally) }

// The tally has merged just the squares that have been read.
spec fn are_in_step(reader: CountReader, tally: Tally) -> Bool {
  reader.matches_text() and tally.squares == reader.squares()
}

pub spec fn Trial.survey(self) -> Survey { @tally.survey }
pub spec fn Trial.candidate_count(self) -> Int { @reader.width }

// A scheme is merged exactly when it ended cleanly and its output is sound, and then its exposure
// and any detail are made of the counts in that output.
pub spec fn is_right_verdict(
  verdict: Outcome,
  output: [u8],
  ending: RunResult,
  survey: Survey,
  candidate_count: Int,
) -> Bool {
  deserves_merge = ending.status == :exited(0)
    and ending.complete
    and is_sound(output, candidate_count, survey.questions())
  match verdict {
    :excluded(_) => not deserves_merge
    :merged(exposure, kept) => deserves_merge
      and exposure.rows.size == candidate_count
      and is_merge_of(exposure.rows, squares_in(output, candidate_count), survey.questions())
      and adds_up(exposure.rows, survey.election.expected_ballots)
      and exposure.total == survey.election.expected_ballots
      and (kept is not none) == survey.keeps_detail
      and if kept is some(detail) {
        detail.survey == survey
          and are_first_counts(detail.first_counts, squares_in(output, candidate_count))
      } else {
        true
      }
  }
}

pub fn Trial.new(survey: Survey, candidate_count: Size) -> Trial {
  require candidate_count > 0
  claim result.survey() == survey and result.candidate_count() == candidate_count
  claim result.printed == []

  Trial { reader: CountReader(candidate_count), tally: Tally(survey, candidate_count) }
}

// Takes the next piece of the scheme's output, which may end anywhere.
pub fn Trial.receive(edit self, output: [u8]) {
  claim @survey() == old @survey() and @candidate_count() == old @candidate_count()
  claim @printed == old @printed + output

  // Nothing that a scheme prints later makes up for a fault.
  claim if old @fault is not none { @fault == old @fault }

  // The result depends on the bytes alone, and not on where the pieces end.
  claim identical((old self).after_bytes(output), some(self))

  for at, byte in output {
    invariant identical((old self).after_bytes(output[..at]), some(self))

    @receive_byte(byte)
  }
}

// The trial after it has received `output` a byte at a time. It's none if a step would panic.
pub spec fn Trial.after_bytes(self, output: [u8]) -> Trial? {
  byte = output.last() else return self
  before = @after_bytes(output[..output.size - 1]) else return none
  before.after_byte(byte)
}

fn Trial.after_byte(self, byte: u8) -> Trial? {
  var trial = copy self
  trial.receive_byte(byte)
  trial
}

fn Trial.receive_byte(edit self, byte: u8) {
  if @fault is none {
    @fault = merge_byte(edit @reader, edit @tally, byte)
  } else {
    proof soundness.fault_is_final(@printed, [byte], @reader.width, @tally.survey.questions())
  }

  @printed = proof_only(@printed + [byte])
}

fn merge_byte(edit reader: CountReader, edit tally: Tally, byte: u8) -> Exclusion? {
  proved require are_in_step(reader, tally) and reader.width == tally.candidate_count()
  proved require is_sound_so_far(reader.text, reader.width, tally.survey.questions())
  claim never panics except [count_reader.too_many_lines]
  claim tally.survey == old tally.survey
  claim reader.width == old reader.width == tally.candidate_count()
  claim (result is none)
    == is_sound_so_far(old reader.text + [byte], reader.width, tally.survey.questions())
  claim if result is none {
    reader.text == old reader.text + [byte] and are_in_step(reader, tally)
  }

  proof output_format.one_more_byte(reader.text, byte, reader.width)
  proof output_format.line_counts(output_format.open_line(reader.text))
  proof output_format.line_counts(output_format.open_line(reader.text + [byte]))
  if not byte.is_space() and tally.next_subject() is none {
    return :extra_output(tally.survey.kind)
  }

  square = reader.read(byte) catch line { return :bad_line(line) }
  if take square is some(rows) {
    subject = tally.next_subject() else panic("blank lines don't make a square")

    // allow(slow-guard): It looks once at each row of a square that was read byte by byte.
    tally.add(rows) catch total { return :broken_total(subject, total) }
  }

  none
}

// Gives the verdict, once the scheme's process has ended.
pub fn Trial.finish(self, ending: RunResult) -> Outcome {
  claim is_right_verdict(result, @printed, ending, @survey(), @candidate_count())
  claim if @fault is some(fault) { result == :excluded(fault) }

  proof soundness.end_settles_it(@printed, @reader.width, @tally.survey.questions())

  // A fault in the output comes first, since the scheme is stopped for it, and how it then ends is
  // a matter of timing.
  if @fault is some(fault) {
    proof soundness.fault_is_final(@printed, "\n", @reader.width, @tally.survey.questions())
    return :excluded(fault)
  }

  if ending.status != :exited(0) { return :excluded(:bad_exit(ending.status)) }
  if not ending.complete { return :excluded(:left_process_running) }

  var ended = copy self
  ended.receive("\n")  // The last line needn't end in one.
  if ended.fault is some(fault) { return :excluded(fault) }
  if ended.tally.next_subject() is some(subject) { return :excluded(:missing_counts(subject)) }
  :merged(ended.tally.whole_exposure() else panic("no answer is missing"), ended.tally.detail())
}
