test "a helper comes just before its first user" {
  expect arrange([[1, 3], [2], [], [2, 4], []], [[0], [1], [3], [2], [4]])
    == [[2], [1], [4], [3], [0]]
}

test "a cycle waits for what any of its members needs" {
  expect arrange([[1, 2], [0], []], [[0, 1], [2]]) == [[2], [1, 0]]
}

test "the order holds through a definition that's left out" {
  expect arrange([[1], [2], []], [[0], [2]]) == [[2], [0]]
}

test "the checks reject a repeat, a look ahead and a group that could be divided" {
  needs: List<List<Int>> = [[1], [0, 2], [], []]
  expect is_in_order(needs, [[2], [0, 1]]) and is_one_cycle(needs, [0, 1])
  expect not is_in_order(needs, [[2], [0, 1], [2]]) and not is_in_order(needs, [[2, 2]])
  expect not is_in_order(needs, [[0, 1], [2]]) and not is_in_order(needs, [[2], [0], [1]])
  expect not is_one_cycle(needs, [0, 1, 2]) and not is_one_cycle(needs, [2, 0, 1])
  expect not is_one_cycle(needs, [2, 3])
}

test "the check rejects a look ahead through a definition that's left out" {
  expect is_in_order([[1], [2], []], [[2], [0]]) and not is_in_order([[1], [2], []], [[0], [2]])
}

test "every definition is in one whole cycle" {
  expect whole_cycles([[3], [], [0, 1], [2], [4]]) == [[0, 2, 3], [1], [4]]
  expect whole_cycles([]).is_empty()
}

test "the checks reject an empty group, and a definition that's in no group" {
  expect keeps_rules([[]], [[0]]) and not keeps_rules([[]], [[0], []])
  expect has_all([[2], [0, 1]], 3) and not has_all([[2], [0]], 3)
}

test "a long chain and a long cycle are arranged" {
  size = 20_000
  chain =
    List.filled_by(size, at => if at + 1 < size { List.filled(1, at + 1) } else { List<Int>() })
  expect arrange(chain, List.filled_by(size, at => List.filled(1, at)))[0] == [size - 1]

  ring = List.filled_by(size, at => List.filled(1, (at + 1) % size))
  expect arrange(ring, [List.filled_by(size, at => at)])[0].size == size
}
