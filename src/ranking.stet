// Decides which definitions matter most. They're ranked in groups, so that a cycle is never cut.
part proofs/ranking

import graph { Graph }
import ./features { Feature }
import ./order { has_no_repeats, is_whole_cycle, whole_cycles }
import ./reliance { is_reached, mark_reached, relies_on }

// One definition, or all that form a cycle together. A feature that needs one needs them all.
pub data Group {
  members: List<Int>,
  features: List<Int>,  // the indexes of those that need it
  distance: Size,       // the fewest references that lead to it from a feature's start
  users: Size,          // the references to it from needed definitions in other groups
}

// How many features need the definition.
pub spec fn feature_count(needs: [List<Int>], features: [Feature], definition: Int) -> Int {
  features.count(feature => is_reached(needs, feature.starts, definition))
}

// The indexes of those features.
pub spec fn features_needing(needs: [List<Int>], features: [Feature], definition: Int) -> [Int] {
  claim result.size == feature_count(needs, features, definition)
  claim every index, feature in features {
    result.has(index) == is_reached(needs, feature.starts, definition)
  }

  claim every index in result { 0 <= index < features.size }

  last = features.last() else return []
  earlier = features_needing(needs, features[..features.size - 1], definition)
  if is_reached(needs, last.starts, definition) { earlier + [features.size - 1] } else { earlier }
}

// It's a whole cycle that some feature needs, and it lists just the features that do.
pub spec fn is_needed_group(needs: [List<Int>], features: [Feature], group: Group) -> Bool {
  is_whole_cycle(needs, group.members)
    and group.features.size > 0
    and every member in group.members {
      group.features == features_needing(needs, features, member)
    }
}

// Returns the groups that any feature needs, in the order of their first members.
pub fn needed_groups(needs: [List<Int>], features: [Feature]) -> List<Group> {
  claim every group in result { is_needed_group(needs, features, group) }
  claim every definition in 0..needs.size {
    if feature_count(needs, features, definition) > 0 {
      any group in result { group.members.has(definition) }
    }
  }

  claim has_no_repeats(result.map(group => group.members))

  cycles = whole_cycles(needs)
  needed_by = features_by_cycle(needs, features, cycles)
  distances = distances_from(Graph.of_lists(needs), features.flat_map(feature => feature.starts))
  users = users_by_cycle(needs, cycles, distances)
  var groups = List<Group>()
  for at, members in cycles {
    invariant every c in 0..at {
      if needed_by[c].size > 0 {
        any group in groups { group.members == cycles[c] }
      }
    }

    invariant every group in groups {
      any c in 0..at { group.members == cycles[c] }
    }

    invariant has_no_repeats(groups.map(group => group.members))

    if needed_by[at].is_empty() { continue }
    distance = members.map(member => distances[member]).min() else panic("no cycle is empty")
    groups.push(Group { members, features: needed_by[at], distance, users: users[at] })
  }

  groups
}

fn features_by_cycle(
  needs: [List<Int>],
  features: [Feature],
  cycles: [List<Int>],
) -> List<List<Int>> {
  proved require every members in cycles { is_whole_cycle(needs, members) }
  claim result.size == cycles.size
  claim every at, members in cycles {
    every member in members { result[at] == features_needing(needs, features, member) }
  }

  var needed_by = List.filled(cycles.size, List<Int>())
  for index, feature in features {
    invariant every c in 0..cycles.size {
      needed_by[c] == features_needing(needs, features[..index], cycles[c][0])
    }

    var is_needed = List.filled(needs.size, false)
    mark_reached(needs, edit is_needed, feature.starts)
    for at, members in cycles {
      if is_needed[members[0]] { needed_by[at].push(index) }
    }
  }

  prove every at, members in cycles {
    every member in members { needed_by[at] == features_needing(needs, features, member) }
  } by {
    cycle_is_needed_whole(needs, features, members[0], member)
  }

  needed_by
}

// For each cycle, the references to it from the needed definitions outside it.
fn users_by_cycle(
  needs: [List<Int>],
  cycles: [List<Int>],
  distances: Map<Int, Size>,
) -> List<Size> {
  var cycle_of = List.filled(needs.size, 0)
  for at, members in cycles {
    for member in members { cycle_of[member] = at }
  }

  var counts = List.filled(cycles.size, Size(0))
  for user, _ in distances {
    for need in needs[user] {
      if cycle_of[need] != cycle_of[user] { counts[cycle_of[need]] += 1 }
    }
  }

  counts
}

// It has only the definitions that the starts lead to.
fn distances_from(needs: Graph, starts: [Int]) -> Map<Int, Size> {
  var distances = Map<Int, Size>()
  for start in starts { distances[start] = 0 }

  // allow(slow-guard): it looks at each start once
  for user in needs.reachable(starts) {  // This is in breadth-first order.
    next = distances[user] + 1
    for need in needs.successors(user) { _ = distances.get_or_insert(need, next) }
  }

  distances
}

// Both lists begin with their most important group.
pub data Selection { chosen: List<Group>, left_out: List<Group> }

pub spec fn member_count(groups: [Group]) -> Int { groups.sum(group => group.members.size) }

pub spec fn has_member(groups: [Group], definition: Int) -> Bool {
  any group in groups { group.members.has(definition) }
}

// Each definition that a feature needs is either chosen or left out, and no other is either.
pub spec fn divides_needed(needs: [List<Int>], features: [Feature], selection: Selection) -> Bool {
  (every group in selection.chosen { is_needed_group(needs, features, group) })
    and (every group in selection.left_out { is_needed_group(needs, features, group) })
    and every definition in 0..needs.size {
      has_member(selection.left_out, definition)
        == (feature_count(needs, features, definition) > 0
          and not has_member(selection.chosen, definition))
    }
}

// Chooses `wanted` definitions, or a few more so as not to cut a cycle.
pub fn most_needed(needs: [List<Int>], features: [Feature], wanted: Int) -> Selection {
  claim divides_needed(needs, features, result)
  claim every kept in 0..needs.size {
    every other in 0..needs.size {
      if has_member(result.chosen, kept) and not has_member(result.chosen, other) {
        feature_count(needs, features, other) <= feature_count(needs, features, kept)
      }
    }
  }

  claim result.left_out.is_empty() or member_count(result.chosen) >= wanted
  claim result.chosen.is_empty()
    or member_count(result.chosen) - result.chosen[result.chosen.size - 1].members.size < wanted

  groups = needed_groups(needs, features)
  selection = select(groups, wanted)
  proof counts_are_true(needs, features, groups)
  proof splitting_keeps_members(groups, selection.chosen, selection.left_out)
  selection
}

// Takes the most important groups until they hold `wanted` definitions.
pub fn select(groups: [Group], wanted: Int) -> Selection {
  claim is_permutation(result.chosen + result.left_out, groups)

  // Nothing is left out in favor of something that fewer features need.
  claim every kept in result.chosen {
    every dropped in result.left_out { kept.features.size >= dropped.features.size }
  }

  // The tour is as long as was asked, and only its last group takes it past that.
  claim result.left_out.is_empty() or member_count(result.chosen) >= wanted
  claim result.chosen.is_empty() or member_count(result.chosen[..result.chosen.size - 1]) < wanted

  // Among equals, what's near a feature's start says most about it.
  ranked = groups.sorted_by(group => (-group.features.size, group.distance, -group.users))
  var taken: Size = 0, stops = 0
  while taken < ranked.size and stops < wanted {
    stops += ranked[taken].members.size
    taken += 1
  }

  Selection { chosen: ranked[..taken], left_out: ranked[taken..] }
}
