// Why a sum over a scheme's answers is a sum over the precincts.
part of weighting

proof fn has_every_square(output: [u8], width: Int, questions: [WeightedSize]) {
  require width > 0, soundness.is_sound(output, width, questions)
  claim squares_in(output, width).size == questions.size

  soundness.end_settles_it(output, width, questions)
}

spec fn count_at_size(
  squares: [[[Int]]],
  groups: [WeightedSize],
  size: Int,
  candidate: Int,
  position: Int,
) -> Int {
  at = groups.find_where(group => group.size == size) else return 0
  count_in(squares.get(at) else [], candidate, position)
}

proof fn is_sum_of_terms(
  terms: [Int],
  squares: [[[Int]]],
  questions: [WeightedSize],
  candidate: Int,
  position: Int,
) {
  require terms.size == squares.size <= questions.size
  require every at, term in terms {
    term == count_in(squares[at], candidate, position) * questions[at].weight
  }

  claim terms.sum() == weighted_count(squares, questions, candidate, position)

  last = terms.size - 1
  if last >= 0 {
    is_sum_of_terms(terms[..last], squares[..last], questions, candidate, position)
  }
}

proof fn adds_up_by_size(
  terms: [Int],
  squares: [[[Int]]],
  election: Election,
  candidate: Int,
  position: Int,
) {
  require squares.size == election.groups.size, terms.size == election.precincts.size
  require every at, precinct in election.precincts {
    terms[at]
      == count_at_size(squares, election.groups, precinct.size, candidate, position)
        * precinct.turnout
  }

  claim terms.sum() == weighted_count(squares, election.groups, candidate, position)

  groups = election.groups
  by_group = groups.map(
    group => count_at_size(squares, groups, group.size, candidate, position) * group.weight
  )
  is_sum_of_terms(by_group, squares, groups, candidate, position)
  grouping_keeps_sums(election, size => count_at_size(squares, groups, size, candidate, position))
}

proof fn adds_up_by_precinct(
  terms: [Int],
  squares: [[[Int]]],
  survey: Survey,
  candidate: Int,
  position: Int,
) {
  require squares.size == survey.questions().size, terms.size == survey.election.precincts.size
  require every at, precinct in survey.election.precincts {
    terms[at] == count_in(squares[survey.answer_for(at)], candidate, position) * precinct.turnout
  }

  claim terms.sum() == weighted_count(squares, survey.questions(), candidate, position)

  match survey.kind {
    :ordinary => adds_up_by_size(terms, squares, survey.election, candidate, position)
    :by_precinct => is_sum_of_terms(terms, squares, survey.questions(), candidate, position)
  }
}

proof fn same_count(
  ordinary: Survey,
  ordinary_squares: [[[Int]]],
  by_precinct: Survey,
  precinct_squares: [[[Int]]],
  candidate: Int,
  position: Int,
) {
  require ordinary.kind is :ordinary,
    by_precinct.kind is :by_precinct,
    ordinary.election == by_precinct.election
  require ordinary_squares.size == ordinary.questions().size,
    precinct_squares.size == by_precinct.questions().size
  require every i, group in ordinary.election.groups {
    every j, precinct in ordinary.election.precincts {
      if group.size == precinct.size { ordinary_squares.get(i) == precinct_squares.get(j) }
    }
  }

  claim weighted_count(ordinary_squares, ordinary.questions(), candidate, position)
    == weighted_count(precinct_squares, by_precinct.questions(), candidate, position)

  precincts = ordinary.election.precincts
  terms = range_list(0, precincts.size)
    .map(at => count_in(precinct_squares[at], candidate, position) * precincts[at].turnout)
  prove every precinct in precincts { has_size(ordinary.election.groups, precinct.size) }
  is_sum_of_terms(terms, precinct_squares, by_precinct.questions(), candidate, position)
  adds_up_by_size(terms, ordinary_squares, ordinary.election, candidate, position)
}
