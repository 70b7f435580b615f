fn giveaways(rows: List<Vector>, columns: Int, rank: Int) -> List<Bool> {
  List.filled_by(rows.size, at => is_giveaway(rows, at, columns, rank))
}

test "zeros, a lone entry and multiples are giveaways" {
  expect giveaways([[1, 2], [0, 0], [3, 4]], 2, rank: 2) == [false, true, false]
  expect giveaways([[0, 5], [3, 4]], 2, rank: 2) == [true, false]
  expect giveaways([[2, 4], [1, 1], [-3, -6]], 2, rank: 2) == [true, false, true]
}

test "what the rank or the shape forces isn't a giveaway" {
  expect giveaways([[0, 0], [0, 0]], 2, rank: 0) == [false, false]
  expect giveaways([[1, 2], [2, 4], [0, 0]], 2, rank: 1) == [false, false, true]
  expect giveaways([[3], [0]], 1, rank: 1) == [false, true]
}

test "a right side doesn't hide a giveaway" {
  expect giveaways([[0, 1, 7], [1, 2, 3], [1, 2, 4]], 2, rank: 2) == [true, true, true]
}

test "multiples are told exactly, however large the entries" {
  most = Int.max_value()
  expect is_multiple([most, -most], [1, -1])
  expect not is_multiple([most, most - 1], [most - 1, most - 2])
  expect not is_multiple([0, 1, 2], [1, 1, 2])
}
