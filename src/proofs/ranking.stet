// Why schemes with different names can only be ranked in one way.
part of ranking

spec fn is_ranking_of(ranking: Ranking, results: [SchemeResult]) -> Bool {
  is_permutation(listed(ranking.compared, ranking.excluded), results)
    and ranking.compared.sorted(ranks_above)
    and ranking.excluded.sorted((a, b) => a.name < b.name)
}

proof fn only_one_order(one: Ranking, other: Ranking, results: [SchemeResult]) {
  require is_ranking_of(one, results), is_ranking_of(other, results)
  require results.all_distinct(scheme => scheme.name)
  claim identical(one, other)

  has_no_ties(one, results)
  has_no_ties(other, results)
  has_same_schemes(one, other)
  has_same_schemes(other, one)
  same_members_sorted(one.compared, other.compared, ranks_above)
  same_members_sorted(one.excluded, other.excluded, (a, b) => a.name < b.name)
}

proof fn has_no_ties(ranking: Ranking, results: [SchemeResult]) {
  require is_ranking_of(ranking, results), results.all_distinct(scheme => scheme.name)
  claim ranking.compared.strictly_sorted(ranks_above)
  claim ranking.excluded.strictly_sorted((a, b) => a.name < b.name)
}

proof fn has_same_schemes(one: Ranking, other: Ranking) {
  require is_permutation(listed(one.compared, one.excluded), listed(other.compared, other.excluded))
  claim every a in one.compared {
    any b in other.compared { identical(a, b) }
  }

  claim every a in one.excluded {
    any b in other.excluded { identical(a, b) }
  }

  ours = listed(one.compared, one.excluded)
  theirs = listed(other.compared, other.excluded)
  prove every i in 0..ours.size {
    any b in theirs { identical(ours[i], b) }
  }

  prove every i, a in one.compared {
    ours[i].name == a.name and any b in other.compared {
      a.name == b.name and identical(a.exposure, b.exposure) and identical(a.detail, b.detail)
    }
  }

  prove every i, a in one.excluded {
    ours[one.compared.size + i].name == a.name and any b in other.excluded { identical(a, b) }
  }
}
