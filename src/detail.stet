// Where a scheme's first-position exposures come from, precinct by precinct.
import ./election { Ballots }
import ./survey { Survey }

// `first_counts[answer][candidate]` is how many of that answer's ballots put the candidate first.
pub data Detail { survey: Survey, first_counts: List<List<Ballots>> }

// Returns each candidate's exposure, in millionths, in each precinct, in the table's order.
pub fn Detail.exposures(self) -> List<List<Int>> {
  // A precinct's counts are weighted by its own turnout.
  claim result.size == @survey.election.precincts.size
  claim every at, row in result {
    row == @first_counts[@survey.answer_for(at)].map(
      count => count * @survey.election.precincts[at].turnout
    )
  }

  precincts = @survey.election.precincts
  List.filled_by(precincts.size, at => {
    @first_counts[@survey.answer_for(at)].map(count => count * precincts[at].turnout)
  })
}
