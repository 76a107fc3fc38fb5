// Puts the schemes in the order that the report lists them.
part proofs/ranking

import ./detail { Detail }
import ./exposure { Exposure }
import ./spread { Spread }
import ./trial { Exclusion, Outcome }

pub data SchemeResult { name: Text, outcome: Outcome }

// A scheme that was merged, with its spread at each position.
pub type Compared {
  pub readonly name: Text,
  pub readonly exposure: Exposure,
  pub readonly detail: Detail?,
  pub readonly spreads: List<Spread>,
  pub readonly widest_gap: Int,
}
  claim @spreads.size == @exposure.rows.size > 0
  claim every position, spread in @spreads { spread == Spread.at(@exposure, position) }
  claim @spreads.all(spread => spread.gap <= @widest_gap)
    and @spreads.any(spread => spread.gap == @widest_gap)

pub data Excluded { name: Text, reason: Exclusion }

pub data Ranking { compared: List<Compared>, excluded: List<Excluded> }

pub fn Ranking.of(results: [SchemeResult]) -> Ranking {
  // Every scheme is listed once, with its own name and its own outcome.
  claim is_permutation(listed(result.compared, result.excluded), results)
  claim result.compared.sorted(ranks_above)
  claim result.excluded.sorted((a, b) => a.name < b.name)

  var compared = List<Compared>(), excluded = List<Excluded>()
  for at, scheme in results {
    invariant is_permutation(listed(compared, excluded), results[..at])

    match scheme.outcome {
      :merged(exposure, detail) => compared.push(Compared.of(scheme.name, exposure, detail))
      :excluded(reason) => excluded.push(Excluded { name: scheme.name, reason })
    }
  }

  compared.sort_by(scheme => (scheme.spreads[0].gap, scheme.widest_gap, scheme.name[..]))
  excluded.sort_by(scheme => scheme.name[..])
  Ranking { compared, excluded }
}

// The ranking doesn't depend on the order in which the results are given.
pub proof fn order_is_irrelevant(results: [SchemeResult], shuffled: [SchemeResult]) {
  require is_permutation(results, shuffled), results.all_distinct(scheme => scheme.name)
  claim if Ranking.of(results) returns first and Ranking.of(shuffled) returns second {
    identical(first, second)
  } by {
    if Ranking.of(results) returns first and Ranking.of(shuffled) returns second {
      only_one_order(first, second, results)
    }
  }
}

spec fn listed(compared: [Compared], excluded: [Excluded]) -> [SchemeResult] {
  compared.map(scheme => {
    SchemeResult { name: scheme.name, outcome: :merged(scheme.exposure, scheme.detail) }
  }) + excluded.map(scheme => SchemeResult { name: scheme.name, outcome: :excluded(scheme.reason) })
}

// The smaller spread in first position wins, then the smaller widest spread, and then the name.
spec fn ranks_above(a: Compared, b: Compared) -> Bool {
  if a.spreads[0].gap != b.spreads[0].gap { return a.spreads[0].gap < b.spreads[0].gap }
  if a.widest_gap != b.widest_gap { return a.widest_gap < b.widest_gap }
  a.name < b.name
}

fn Compared.of(name: Str, exposure: Exposure, detail: Detail?) -> Compared {
  require not exposure.rows.is_empty()
  claim result.name == name and identical(result.exposure, exposure)
  claim identical(result.detail, detail)

  spreads = List.filled_by(exposure.rows.size, position => Spread.at(exposure, position))
  widest_gap = spreads.map(spread => spread.gap).max() else panic("there's a first position")
  Compared { name, exposure, detail, spreads, widest_gap }
}
