// The lemmas behind the claims in tour.stet.
part of tour

proof fn stops_are_the_chosen(needs: [List<Int>], chosen: [Group], groups: [List<Int>]) {
  require every group in chosen { is_whole_cycle(needs, group.members) }
  require has_same_groups(groups, chosen.map(group => group.members))

  spec stops = groups.flat_map(group => group)
  claim every group in groups { is_whole_cycle(needs, group) }
  claim every stop in stops { 0 <= stop < needs.size and has_member(chosen, stop) }
  claim every group in chosen {
    every member in group.members { stops.has(member) }
  }

  claim stops.size == member_count(chosen)
  claim every group in chosen {
    any arranged in groups { arranged.size == group.members.size }
  }

  ranked = chosen.map(group => group.members)
  joined(groups)
  prove every group in groups {
    every members in ranked {
      if is_permutation(group, members) {
        is_whole_cycle(needs, group)
          and group.size == members.size
          and (every member in group { members.has(member) })
          and every member in members { group.has(member) }
      }
    }
  } by {
    reordered_cycle(needs, group, members)
  }
}

proof fn chosen_are_needed(needs: [List<Int>], features: [Feature], chosen: [Group]) {
  require every group in chosen { is_needed_group(needs, features, group) }
  claim every definition in 0..needs.size {
    if has_member(chosen, definition) { feature_count(needs, features, definition) > 0 }
  }
}

proof fn reordered_cycle(needs: [List<Int>], group: [Int], members: [Int]) {
  claim if is_permutation(group, members) and is_whole_cycle(needs, members) {
    is_whole_cycle(needs, group)
  }
}

proof fn joined(groups: [List<Int>]) {
  spec stops = groups.flat_map(group => group)
  claim stops.size == groups.sum(group => group.size)
  claim every stop in stops {
    any group in groups { group.has(stop) }
  }

  claim every group in groups {
    every member in group { stops.has(member) }
  }
}

// What a reading order means for the definitions, taken one after another.
proof fn reads_in_order(needs: [List<Int>], groups: [List<Int>]) {
  require is_reading_order(needs, groups)

  spec stops = groups.flat_map(group => group)
  claim stops.all_distinct(stop => stop)
  claim every later in 0..stops.size {
    every earlier in 0..later {
      if relies_on(needs, stops[earlier], stops[later]) {
        relies_on(needs, stops[later], stops[earlier])
      }
    }
  }

  if groups.size > 0 {
    before = groups[..groups.size - 1]
    last = groups[groups.size - 1]
    reads_in_order(needs, before)
    done = before.flat_map(group => group)
    prove stops == done + last
  }
}
