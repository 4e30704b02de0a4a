// The lemmas behind the claims in ranking.stet.
part of ranking

proof fn cycle_is_needed_whole(needs: [List<Int>], features: [Feature], a: Int, b: Int) {
  require relies_on(needs, a, b), relies_on(needs, b, a)
  claim features_needing(needs, features, a) == features_needing(needs, features, b)

  if features.size > 0 {
    cycle_is_needed_whole(needs, features[..features.size - 1], a, b)
  }
}

proof fn counts_are_true(needs: [List<Int>], features: [Feature], groups: [Group]) {
  require every group in groups { is_needed_group(needs, features, group) }
  claim every group in groups {
    every member in group.members {
      group.features.size == feature_count(needs, features, member)
    }
  }
}

proof fn splitting_keeps_members(groups: [Group], first: [Group], rest: [Group]) {
  require is_permutation(first + rest, groups), has_no_repeats(groups.map(group => group.members))
  claim every group in first { groups.has(group) }
  claim every group in rest { groups.has(group) }
  claim every group in groups { first.has(group) or rest.has(group) }
  claim every group in first {
    every member in group.members { not has_member(rest, member) }
  }
}
