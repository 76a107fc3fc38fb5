// What follows from each precinct's counts being weighted once, by its own turnout. These are
// proofs about the verdicts that a Board gives, and none of this runs.
part proofs/weighting

import exec { RunResult }
import ./detail { Detail }
import ./election { Election, WeightedSize, grouping_keeps_sums, has_size }
import ./exposure { Exposure }
import ./soundness { squares_in }
import ./survey { Survey }
import ./tally { are_first_counts, count_in, is_merge_of, weighted_count }
import ./trial { is_right_verdict }

// Each candidate's column in the detail adds up exactly to their exposure in first position.
pub proof fn detail_adds_up(
  exposure: Exposure,
  detail: Detail,
  output: [u8],
  ending: RunResult,
  survey: Survey,
  width: Int,
  candidate: Int,
) {
  require is_right_verdict(:merged(exposure, detail), output, ending, survey, width)
  require 0 <= candidate < width
  claim if detail.exposures() returns rows {
    rows.sum(row => row.get(candidate) else 0) == exposure.rows[candidate][0]
  } by {
    if detail.exposures() returns rows {
      squares = squares_in(output, width)
      has_every_square(output, width, survey.questions())
      column = rows.map(row => row.get(candidate) else 0)
      precincts = survey.election.precincts
      prove every at, amount in column {
        amount == count_in(squares[survey.answer_for(at)], candidate, 0) * precincts[at].turnout
      }

      adds_up_by_precinct(column, squares, survey, candidate, 0)
    }
  }
}

// A scheme that gives each precinct the counts that it gives that size has the same exposures
// whichever way it's run.
pub proof fn same_either_way(
  ordinary: Survey,
  ordinary_output: [u8],
  ordinary_exposure: Exposure,
  by_precinct: Survey,
  precinct_output: [u8],
  precinct_exposure: Exposure,
  details: (Detail?, Detail?),
  ending: RunResult,
  width: Int,
) {
  require ordinary.kind is :ordinary, by_precinct.kind is :by_precinct
  require ordinary.election == by_precinct.election, width > 0
  require is_right_verdict(
    :merged(ordinary_exposure, details.0),
    ordinary_output,
    ending,
    ordinary,
    width,
  )
  require is_right_verdict(
    :merged(precinct_exposure, details.1),
    precinct_output,
    ending,
    by_precinct,
    width,
  )
  require every i, group in ordinary.election.groups {
    every j, precinct in ordinary.election.precincts {
      if group.size == precinct.size {
        squares_in(ordinary_output, width).get(i) == squares_in(precinct_output, width).get(j)
      }
    }
  }

  claim every candidate in 0..width {
    every position in 0..width {
      ordinary_exposure.rows[candidate][position] == precinct_exposure.rows[candidate][position]
    }
  } by {
    has_every_square(ordinary_output, width, ordinary.questions())
    same_count(
      ordinary,
      squares_in(ordinary_output, width),
      by_precinct,
      squares_in(precinct_output, width),
      candidate,
      position,
    )
  }
}
