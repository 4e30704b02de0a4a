// Each feature has one start. Returns the members of the chosen groups.
fn chosen(needs: [List<Int>], starts: [Int], wanted: Size) -> List<List<Int>> {
  features = starts.map(start => Feature { label: "", starts: [start] })
  select(needed_groups(needs, features), wanted).chosen.map(group => group.members)
}

test "what more features need comes first, and what none needs is never chosen" {
  needs: List<List<Int>> = [[3], [3], [4], [4], [], [4]]
  expect chosen(needs, [0, 1, 2], 99) == [[4], [3], [0], [1], [2]]
  expect chosen(needs, [0, 1, 2], 2) == [[4], [3]]
}

test "a tie goes to the nearest, and then to the most used" {
  expect chosen([[], [0, 2], [], [1, 2]], [3], 99) == [[3], [2], [1], [0]]
}

test "a feature counts once, however many ways it needs something" {
  features = [Feature { label: "", starts: [0, 1] }, Feature { label: "", starts: [1] }]
  groups = needed_groups([[2], [2], []], features)
  expect groups.map(group => group.features) == [[0], [0, 1], [0, 1]]
}

test "a cycle is taken whole, even past the number of stops" {
  expect chosen([[1], [2], [3], [1, 4], []], [0], 2) == [[0], [1, 2, 3]]
}
