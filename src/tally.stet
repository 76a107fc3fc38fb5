// Merges one scheme's counts an answer at a time, and gives out the exposure only once it's whole.
import ./counts { Counts, adds_up }
import ./detail { Detail }
import ./election { Ballots, WeightedSize }
import ./exposure { Exposure, Millionths, is_weighted_sum }
import ./survey { Subject, Survey }

// `exposure` has the first `merged` of the survey's questions, whose answers were `squares`.
pub type Tally {
  pub readonly survey: Survey,
  pub readonly squares: ProofOnly<List<List<List<Ballots>>>>,
  merged: Size,
  exposure: Exposure,
  first_counts: List<List<Ballots>> = [],
}
  claim @merged == @squares.size and totals_hold(@squares, @survey.questions())
  claim is_merge_of(@exposure.rows, @squares, @survey.questions())
  claim @exposure.total
    == @survey.questions()[..@merged].sum(question => question.size * question.weight)
  claim if @survey.keeps_detail { are_first_counts(@first_counts, @squares) }

pub spec fn are_first_counts(first_counts: [List<Ballots>], squares: [[[Int]]]) -> Bool {
  first_counts.size == squares.size and every at, counts in first_counts {
    counts.size == squares[at].size
      and every candidate, count in counts { count == count_in(squares[at], candidate, 0) }
  }
}

// Each square adds up, both ways, to the size of the question in the same place.
pub spec fn totals_hold(squares: [[[Int]]], questions: [WeightedSize]) -> Bool {
  squares.size <= questions.size
    and every at, square in squares { adds_up(square, questions[at].size) }
}

// Each amount is made of the counts for that very candidate and position, each with the
// weight of its question.
pub spec fn is_merge_of(
  amounts: [List<Millionths>],
  squares: [[[Int]]],
  questions: [WeightedSize],
) -> Bool {
  every candidate, row in amounts {
    every position, amount in row {
      amount == weighted_count(squares, questions, candidate, position)
    }
  }
}

pub spec fn weighted_count(
  squares: [[[Int]]],
  questions: [WeightedSize],
  candidate: Int,
  position: Int,
) -> Int {
  last = squares.size - 1
  if last < 0 { return 0 }
  weighted_count(squares[..last], questions, candidate, position)
    + count_in(squares[last], candidate, position) * (questions.get(last)?.weight else 0)
}

pub spec fn count_in(square: [[Int]], candidate: Int, position: Int) -> Int {
  row = square.get(candidate) else return 0
  row.get(position) else 0
}

pub spec fn Tally.candidate_count(self) -> Int { @exposure.rows.size }

pub fn Tally.new(take survey: Survey, candidate_count: Size) -> Tally {
  claim result.merged == 0 and result.survey == old survey
  claim result.exposure.rows.size == candidate_count

  Tally { survey, squares: proof_only([]), merged: 0, exposure: Exposure.new(candidate_count) }
}

// Returns what the counts that are due next are about, or none if they're all in.
pub fn Tally.next_subject(self) -> Subject? {
  claim (result is none) == (@merged == @survey.questions().size)
  claim if result is some(subject) { subject == @survey.subject(@merged) }

  if @survey.question(@merged) is none { none } else { @survey.subject(@merged) }
}

// Merges the counts that are due next, or fails with a BrokenTotal.
pub fn Tally.add(edit self, take rows: List<List<Ballots>>) {
  require @next_subject() is not none
  require rows.size == @exposure.rows.size, rows.all(row => row.size == rows.size)
  claim @survey == old @survey
  claim succeeds == adds_up(old rows, @survey.questions()[old @merged].size)
  claim if fails { identical(self, old self) }
  claim if succeeds { @squares == old @squares + [old rows] }
  claim if succeeds {
    @merged == old @merged + 1
      and is_weighted_sum(
        @exposure.rows,
        old @exposure.rows,
        old rows,
        @survey.questions()[old @merged].weight,
      )
  }

  question = @survey.question(@merged) else panic("an answer is due")
  counts = Counts.check(question.size, rows)
  @exposure.add(counts, question.weight)
  if @survey.keeps_detail { @first_counts.push(counts.rows.map(row => row[0])) }
  @squares = proof_only(@squares + [old rows])
  @merged += 1
}

// Returns none if any answer is still missing.
pub fn Tally.whole_exposure(self) -> Exposure? {
  claim result == if @next_subject() is none { some(@exposure) } else { none }
  claim if result is some(whole) { adds_up(whole.rows, @survey.election.expected_ballots) }

  if @next_subject() is none { @exposure } else { none }
}

// Returns none unless the survey keeps it.
pub fn Tally.detail(self) -> Detail? {
  require @next_subject() is none

  if @survey.keeps_detail { Detail { survey: @survey, first_counts: @first_counts } } else { none }
}
