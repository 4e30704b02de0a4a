// Puts groups of definitions in reading order. The graph library proposes one, and a proved check
// decides whether it keeps the rules.
//
// `needs[user]` lists the definitions that `user` refers to.
import graph { Graph }
import ./reliance { is_fully_marked, mark_reached, relies_on }

pub spec fn has_no_repeats(groups: [List<Int>]) -> Bool {
  every g in 0..groups.size {
    every h in 0..groups.size {
      every i in 0..groups[g].size {
        every j in 0..groups[h].size {
          if groups[g][i] == groups[h][j] { g == h and i == j }
        }
      }
    }
  }
}

// Nothing relies on a later group, even through definitions that are in no group.
spec fn never_looks_ahead(needs: [List<Int>], groups: [List<Int>]) -> Bool {
  every later in 0..groups.size {
    every earlier in 0..later {
      every user in groups[earlier] {
        every need in groups[later] { not relies_on(needs, user, need) }
      }
    }
  }
}

// It's one definition, or several that all rely on each other.
spec fn is_indivisible(needs: [List<Int>], group: [Int]) -> Bool {
  every user in group {
    every target in group { relies_on(needs, user, target) }
  }
}

pub spec fn is_reading_order(needs: [List<Int>], groups: [List<Int>]) -> Bool {
  has_no_repeats(groups)
    and never_looks_ahead(needs, groups)
    and every group in groups { is_indivisible(needs, group) }
}

// It has a definition, all that form a cycle with that one, and nothing else.
pub spec fn is_whole_cycle(needs: [List<Int>], group: [Int]) -> Bool {
  group.size > 0 and every member in group {
    0 <= member < needs.size and every other in 0..needs.size {
      group.has(other) == (relies_on(needs, member, other) and relies_on(needs, other, member))
    }
  }
}

// Each definition is in one group, by itself or with its cycle.
spec fn are_all_cycles(needs: [List<Int>], groups: [List<Int>]) -> Bool {
  has_no_repeats(groups)
    and (every group in groups { is_whole_cycle(needs, group) })
    and every definition in 0..needs.size {
      any group in groups { group.has(definition) }
    }
}

// Each group is in ascending order, and so are their first members.
pub fn whole_cycles(needs: [List<Int>]) -> List<List<Int>> {
  claim are_all_cycles(needs, result)

  // In a reading order of everything, no cycle can be split: its first part would look ahead.
  groups =
    Graph.of_lists(needs).strongly_connected_components().to_lists().map(group => group.sorted())
  if not keeps_rules(needs, groups) or not has_all(groups, needs.size) {
    panic("the cycles are wrong")
  }

  groups.sorted_by(group => group[0])
}

// No definition is lost or added, and no group is split or joined to another.
pub spec fn has_same_groups(these: [List<Int>], those: [List<Int>]) -> Bool {
  these.size == those.size
    and these.sum(group => group.size) == those.sum(group => group.size)
    and (every this in these {
      any that in those { is_permutation(this, that) }
    })
    and every that in those {
      any this in these { is_permutation(this, that) }
    }
}

// `ranked` holds whole strongly connected components, with the most important first. The order is
// depth first from each in turn, so that a helper comes shortly before the code that uses it.
pub fn arrange(needs: [List<Int>], ranked: [List<Int>]) -> List<List<Int>> {
  claim is_reading_order(needs, result)
  claim has_same_groups(result, ranked)

  var finished_at = List.filled(needs.size, 0)

  // allow(slow-guard): it looks at each start once
  for at, definition in Graph.of_lists(needs).postorder(ranked.flat_map(group => group)) {
    finished_at[definition] = at
  }

  // The search finishes a group's last member after everything that the group relies on.
  groups = ranked
    .map(group => group.sorted_by(member => finished_at[member]))
    .sorted_by(group => finished_at[group[group.size - 1]])
  if not keeps_rules(needs, groups) { panic("the reading order breaks its rules") }

  groups
}

fn keeps_rules(needs: [List<Int>], groups: [List<Int>]) -> Bool {
  claim if result { is_reading_order(needs, groups) }
  claim if result {
    every group in groups {
      group.size > 0 and every member in group { 0 <= member < needs.size }
    }
  }

  is_in_order(needs, groups)
    and groups.all(group => not group.is_empty() and is_one_cycle(needs, group))
}

fn has_all(groups: [List<Int>], count: Size) -> Bool {
  claim if result {
    every definition in 0..count {
      any group in groups { group.has(definition) }
    }
  }

  var is_found = List.filled(count, false)
  for group in groups {
    invariant every d in 0..count {
      if is_found[d] {
        any other in groups { other.has(d) }
      }
    }

    for member in group { is_found[member] = true }
  }

  is_found.all(found => found)
}

fn is_in_order(needs: [List<Int>], groups: [List<Int>]) -> Bool {
  claim if result { has_no_repeats(groups) and never_looks_ahead(needs, groups) }
  claim if result {
    every group in groups {
      every member in group { 0 <= member < needs.size }
    }
  }

  // Each group has to be new to all the groups before it.
  var is_marked = List.filled(needs.size, false)
  for g, group in groups {
    invariant every earlier in 0..g {
      every user in groups[earlier] { 0 <= user < needs.size and is_marked[user] }
    }

    invariant every earlier in 0..g {
      every user in groups[earlier] {
        every target in 0..needs.size {
          if relies_on(needs, user, target) { is_marked[target] }
        }
      }
    }

    if group.any(member => is_marked[member]) or Set.of(group).size != group.size { return false }
    mark_reached(needs, edit is_marked, group)
  }

  true
}

type Direction = to_needs | to_users

spec fn leads(needs: [List<Int>], direction: Direction, from: Int, to: Int) -> Bool {
  if direction is :to_needs { relies_on(needs, from, to) } else { relies_on(needs, to, from) }
}

fn is_one_cycle(needs: [List<Int>], group: [Int]) -> Bool {
  claim if result { is_indivisible(needs, group) }

  group.size <= 1
    or (first_leads_to_all(needs, group, :to_needs) and first_leads_to_all(needs, group, :to_users))
}

fn first_leads_to_all(needs: [List<Int>], group: [Int], direction: Direction) -> Bool {
  require not group.is_empty()
  claim if result {
    every member in group { leads(needs, direction, group[0], member) }
  }

  neighbors = neighbors_of(needs, group, direction)
  var found = Set.of([group[0]]), pending: List<Int> = [group[0]]
  while pending.pop() is some(from) {
    for to in neighbors.get(from) else continue {
      invariant every member in found { leads(needs, direction, group[0], member) }
      invariant every member in pending { leads(needs, direction, group[0], member) }

      if not found.has(to) {
        found.add(to)
        pending.push(to)
      }
    }
  }

  group.all(member => found.has(member))
}

fn neighbors_of(needs: [List<Int>], group: [Int], direction: Direction) -> Map<Int, List<Int>> {
  claim every from, targets in result {
    every to in targets { leads(needs, direction, from, to) }
  }

  var neighbors = Map<Int, List<Int>>()
  for user in group {
    for need in needs[user] {
      (from, to) = if direction is :to_needs { (user, need) } else { (need, user) }
      neighbors.get_or_insert(from, []).push(to)
    }
  }

  neighbors
}
