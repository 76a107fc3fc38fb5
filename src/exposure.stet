// A scheme's counts, weighted by turnout and merged across precincts.
import ./counts { Counts, adds_up, column_sum, is_square }
import ./election { Ballots }

// An amount of ballots that are expected to be cast, in millionths of a ballot.
pub type Millionths = Int where it >= 0

// `rows[candidate][position]` is how many of the `total` ballots that are expected to be cast put
// that candidate in that position. Both are in millionths.
pub type Exposure { pub readonly rows: List<List<Millionths>>, pub readonly total: Int }
  claim is_square(@rows) and adds_up(@rows, @total)

pub fn Exposure.new(candidate_count: Size) -> Exposure {
  claim result.total == 0 and result.rows.size == candidate_count
  claim every row in result.rows { row.all(amount => amount == 0) }

  Exposure { rows: List.filled(candidate_count, List.filled(candidate_count, 0)), total: 0 }
}

// Merges in `counts`, each of whose ballots is worth `weight`.
pub fn Exposure.add(edit self, counts: Counts, weight: Int) {
  require weight >= 0, counts.rows.size == @rows.size
  claim @total == old @total + counts.size * weight
  claim is_weighted_sum(@rows, old @rows, counts.rows, weight)

  size = @rows.size
  rows = List.filled_by(size, candidate => {
    List.filled_by(size, position => {
      Millionths(@rows[candidate][position] + counts.rows[candidate][position] * weight)
    })
  })

  proof totals_are_kept(rows, @rows, @total, counts.rows, counts.size, weight)
  @rows = rows
  @total += counts.size * weight
}

// Each number in `after` is the one in `before`, plus `weight` times the one in `added`.
pub spec fn is_weighted_sum(
  after: [List<Millionths>],
  before: [List<Millionths>],
  added: [List<Ballots>],
  weight: Int,
) -> Bool {
  after.size == before.size
    and added.size == before.size
    and is_square(after)
    and is_square(before)
    and is_square(added)
    and every i in 0..after.size {
      every j in 0..after.size { after[i][j] == before[i][j] + added[i][j] * weight }
    }
}

proof fn totals_are_kept(
  after: [List<Millionths>],
  before: [List<Millionths>],
  total: Int,
  added: [List<Ballots>],
  size: Int,
  weight: Int,
) {
  require is_weighted_sum(after, before, added, weight)
  require adds_up(before, total), adds_up(added, size)
  claim adds_up(after, total + size * weight)

  prove every i in 0..after.size { after[i].sum() == total + size * weight } by {
    row_is_linear(after[i], before[i], added[i], weight)
  }

  prove every j in 0..after.size { column_sum(after, j) == total + size * weight } by {
    column_is_linear(after, before, added, weight, j)
  }
}

proof fn row_is_linear(after: [Millionths], before: [Millionths], added: [Ballots], weight: Int) {
  require after.size == before.size, added.size == before.size
  require every j in 0..after.size { after[j] == before[j] + added[j] * weight }
  claim after.sum() == before.sum() + added.sum() * weight

  last = after.size - 1
  if last >= 0 {
    row_is_linear(after[..last], before[..last], added[..last], weight)
  }
}

proof fn column_is_linear(
  after: [List<Millionths>],
  before: [List<Millionths>],
  added: [List<Ballots>],
  weight: Int,
  j: Size,
) {
  require after.size == before.size, added.size == before.size
  require every i in 0..after.size {
    j < after[i].size
      and j < before[i].size
      and j < added[i].size
      and after[i][j] == before[i][j] + added[i][j] * weight
  }

  claim column_sum(after, j) == column_sum(before, j) + column_sum(added, j) * weight

  last = after.size - 1
  if last >= 0 {
    column_is_linear(after[..last], before[..last], added[..last], weight, j)
  }
}

test "each size's counts are weighted, and then added" {
  var exposure = Exposure.new(2)
  exposure.add(Counts.check(3, [[2, 1], [1, 2]]), 500)
  exposure.add(Counts.check(10, [[10, 0], [0, 10]]), 7)
  exposure.add(Counts.check(5, [[0, 5], [5, 0]]), 0)
  expect exposure.rows == [[1070, 500], [500, 1070]]
  expect exposure.total == 1570
}
