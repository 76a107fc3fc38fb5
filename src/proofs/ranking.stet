// Why schemes with different names can only be ranked in one way.
part of ranking

spec fn is_ranking_of(ranking: Ranking, results: [SchemeResult]) -> Bool {
  is_permutation(listed(ranking.compared, ranking.excluded), results)
    and ranking.compared.sorted(ranks_above)
    and ranking.excluded.sorted((a, b) => a.name < b.name)
}

proof fn only_one_order(first: Ranking, second: Ranking, results: [SchemeResult]) {
  require is_ranking_of(first, results), is_ranking_of(second, results)
  require results.all_distinct(scheme => scheme.name)
  claim identical(first, second)

  has_no_ties(first, results)
  has_no_ties(second, results)
  has_same_schemes(first, second)
  has_same_schemes(second, first)
  same_members_sorted(first.compared, second.compared, ranks_above)
  same_members_sorted(first.excluded, second.excluded, (a, b) => a.name < b.name)
}

proof fn has_no_ties(ranking: Ranking, results: [SchemeResult]) {
  require is_ranking_of(ranking, results), results.all_distinct(scheme => scheme.name)
  claim ranking.compared.strictly_sorted(ranks_above)
  claim ranking.excluded.strictly_sorted((a, b) => a.name < b.name)
}

proof fn has_same_schemes(first: Ranking, second: Ranking) {
  require is_permutation(
    listed(first.compared, first.excluded),
    listed(second.compared, second.excluded),
  )
  claim every a in first.compared {
    any b in second.compared { identical(a, b) }
  }

  claim every a in first.excluded {
    any b in second.excluded { identical(a, b) }
  }

  ours = listed(first.compared, first.excluded)
  theirs = listed(second.compared, second.excluded)
  prove every i in 0..ours.size {
    any b in theirs { identical(ours[i], b) }
  }

  prove every i, a in first.compared {
    ours[i].name == a.name and any b in second.compared {
      a.name == b.name and identical(a.exposure, b.exposure) and identical(a.detail, b.detail)
    }
  }

  prove every i, a in first.excluded {
    ours[first.compared.size + i].name == a.name and any b in second.excluded { identical(a, b) }
  }
}
