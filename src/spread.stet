// How unevenly a scheme shares one position among the candidates.
import ./exposure { Exposure }

// `best` and `worst` are the candidates with the most and the least exposure, including ties, and
// `gap` is the difference between those two amounts.
pub data Spread { best: List<Size>, worst: List<Size>, gap: Int }

pub fn Spread.at(exposure: Exposure, position: Size) -> Spread {
  require position < exposure.rows.size
  spec rows = exposure.rows
  claim not result.best.is_empty() and not result.worst.is_empty()
  claim every best in result.best {
    every worst in result.worst { result.gap == rows[best][position] - rows[worst][position] }
  }

  claim every candidate in 0..rows.size {
    result.best.has(candidate) == rows.all(row => row[position] <= rows[candidate][position])
      and result.worst.has(candidate) == rows.all(row => row[position] >= rows[candidate][position])
  }

  // Nobody is listed twice, so the report can tell from a list's size that all are tied.
  claim result.best.all_distinct(candidate => candidate)
    and result.worst.all_distinct(candidate => candidate)

  // No scheme looks fairer than it is.
  claim every a in rows {
    every b in rows { a[position] - b[position] <= result.gap }
  }

  amounts = exposure.rows.map(row => Int(row[position]))
  most = amounts.max() else panic("there are as many candidates as positions")
  least = amounts.min() else panic("there are as many candidates as positions")
  Spread { best: holders_of(most, amounts), worst: holders_of(least, amounts), gap: most - least }
}

fn holders_of(amount: Int, amounts: [Int]) -> List<Size> {
  claim every holder in result { holder < amounts.size and amounts[holder] == amount }
  claim result.all_distinct(holder => holder)
  claim every i in 0..amounts.size {
    if amounts[i] == amount { result.has(i) }
  }

  var holders = List<Size>()
  for candidate, held in amounts {
    if held == amount { holders.push(candidate) }
  }

  holders
}
