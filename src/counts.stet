// A scheme's answer for one size or precinct, once its totals have been checked.
import ./election { Ballots }

// Of `size` ballots, `rows[candidate][position]` put that candidate in that position.
pub type Counts { pub readonly size: Ballots, pub readonly rows: List<List<Ballots>> }
  claim is_square(@rows) and adds_up(@rows, @size)

// The first total that isn't the precinct's size. Absurd counts may add up to more than an Int.
pub type BrokenTotal = candidate(index: Size, total: i128) | position(index: Size, total: i128)

pub spec fn is_square(rows: [[Int]]) -> Bool {
  every row in rows { row.size == rows.size }
}

// Every candidate's numbers add up to `total`, and so do every position's.
pub spec fn adds_up(rows: [[Int]], total: Int) -> Bool {
  every i in 0..rows.size { rows[i].sum() == total and column_sum(rows, i) == total }
}

pub spec fn column_sum(rows: [[Int]], position: Int) -> Int {
  rows.sum(row => row.get(position) else 0)
}

spec fn is_broken(broken: BrokenTotal, rows: [[Int]], size: Int) -> Bool {
  match broken {
    :candidate(index, total) => index < rows.size and total == rows[index].sum() and total != size
    :position(index, total) =>
      index < rows.size and total == column_sum(rows, index) and total != size
  }
}

// Fails with a BrokenTotal unless each ballot could have every candidate once and every position
// filled.
pub fn Counts.check(size: Ballots, take rows: List<List<Ballots>>) -> Counts {
  require rows.all(row => row.size == rows.size)
  claim succeeds == adds_up(old rows, size)
  claim if succeeds { result.size == size and result.rows == old rows }

  // The total that it names is really there, and is really wrong.
  claim if fails BrokenTotal(broken) { is_broken(broken, old rows, size) }

  for candidate, row in rows {
    total = row.sum(count => i128(count))
    if total != size { fail BrokenTotal.candidate(candidate, total) }
  }

  for position in 0..rows.size {
    total = rows.sum(row => i128(row[position]))
    if total != size { fail BrokenTotal.position(position, total) }
  }

  Counts { size, rows }
}

test "counts that add up both ways are accepted" {
  expect Counts.check(3, [[2, 1], [1, 2]]).rows == [[2, 1], [1, 2]]
  expect Counts.check(0, [[0, 0], [0, 0]]).size == 0
}

test "a broken total is named" {
  expect Counts.check(3, [[2, 1], [1, 1]]) fails :candidate(1, 2)
  expect Counts.check(3, [[2, 1], [2, 1]]) fails :position(0, 4)
  expect Counts.check(4, [[2, 1], [1, 2]]) fails :candidate(0, 3)
}

test "counts can't reach the total by wrapping around" {
  most = Int.max_value()
  expect Counts.check(1, [[most, most, 3], [most, 3, most], [3, most, most]]) fails :candidate(0, _)
}
