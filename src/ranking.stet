// Decides which definitions matter most. They're ranked in groups, so that a cycle is never cut.
import graph { Graph }
import ./features { Feature }

// One definition, or all that form a cycle together. A feature that needs one needs them all.
pub data Group {
  members: List<Int>,
  features: List<Int>,  // the indexes of those that need it
  distance: Size,       // the fewest references that lead to it from a feature's start
  users: Size,          // the references to it from needed definitions in other groups
}

// Returns the groups that any feature needs, in the order of their first members.
pub fn needed_groups(needs: Graph, features: [Feature]) -> List<Group> {
  components = needs.strongly_connected_components()
  distances = distances_from(needs, features.flat_map(feature => feature.starts))
  var groups = Map<u32, Group>()
  for definition in distances.keys().sorted() {
    distance = distances[definition]
    empty = Group { members: [], features: [], distance, users: 0 }
    edit group = groups.get_or_insert(components.labels[definition], empty)
    group.members.push(definition)
    group.distance = min(group.distance, distance)
  }

  for user, _ in distances {
    for need in needs.successors(user) {
      label = components.labels[need]
      if label != components.labels[user] { groups[label].users += 1 }
    }
  }

  for index, feature in features {
    // allow(slow-guard): it looks at each start once
    is_needed = needs.reached(feature.starts)
    for _, edit group in groups {
      if is_needed[group.members[0]] { group.features.push(index) }
    }
  }

  groups.values()
}

// It has only the definitions that the starts lead to.
fn distances_from(needs: Graph, starts: [Int]) -> Map<Int, Size> {
  var distances = Map<Int, Size>()
  for start in starts { distances[start] = 0 }

  // allow(slow-guard): it looks at each start once
  for user in needs.reachable(starts) {  // This is in breadth-first order.
    next = distances[user] + 1
    for need in needs.successors(user) { _ = distances.get_or_insert(need, next) }
  }

  distances
}

// Both lists begin with their most important group.
pub data Selection { chosen: List<Group>, left_out: List<Group> }

spec fn member_count(groups: [Group]) -> Int { groups.sum(group => group.members.size) }

// Takes the most important groups until they hold `wanted` definitions.
pub fn select(groups: [Group], wanted: Int) -> Selection {
  claim is_permutation(result.chosen + result.left_out, groups)

  // Nothing is left out in favor of something that fewer features need.
  claim every kept in result.chosen {
    every dropped in result.left_out { kept.features.size >= dropped.features.size }
  }

  // The tour is as long as was asked, and only its last group takes it past that.
  claim result.left_out.is_empty() or member_count(result.chosen) >= wanted
  claim result.chosen.is_empty() or member_count(result.chosen[..result.chosen.size - 1]) < wanted

  // Among equals, what's near a feature's start says most about it.
  ranked = groups.sorted_by(group => (-group.features.size, group.distance, -group.users))
  var taken: Size = 0, stops = 0
  while taken < ranked.size and stops < wanted {
    stops += ranked[taken].members.size
    taken += 1
  }

  Selection { chosen: ranked[..taken], left_out: ranked[taken..] }
}
