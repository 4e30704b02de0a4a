fn packed(groups: [List<Int>], line_counts: [Size], budget: Size) -> List<List<Int>> {
  pack(groups, line_counts, budget).map(session => session.groups.flat_map(group => group))
}

test "a session may be exactly as long as the budget" {
  expect packed([[0], [1], [2]], [4, 6, 1], 10) == [[0, 1], [2]]
  expect packed([[0], [1], [2]], [4, 6, 1], 9) == [[0], [1, 2]]
}

test "a group that's over the budget has a session to itself" {
  expect packed([[0], [1, 2], [3]], [1, 6, 6, 1], 10) == [[0], [1, 2], [3]]
}

test "no groups make no sessions" { expect pack([], [], 10).is_empty() }
