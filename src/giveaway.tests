import ./request { Request }

fn giveaways(rows: List<Vector>, columns: Int, rank: Int, max_entry: Int = 9) -> List<Bool> {
  plan = Plan.of(Request { rows: rows.size, columns, max_entry, rank })
  List.filled_by(rows.size, at => is_giveaway(rows, at, plan))
}

test "zeros, a lone entry and multiples are giveaways" {
  expect giveaways([[1, 2], [0, 0], [3, 4]], 2, rank: 2) == [false, true, false]
  expect giveaways([[0, 5], [3, 4]], 2, rank: 2) == [true, false]
  expect giveaways([[2, 4], [1, 1], [-3, -6]], 2, rank: 2) == [true, false, true]
}

test "what the rank or the shape forces isn't a giveaway" {
  expect giveaways([[0, 0], [0, 0]], 2, rank: 0) == [false, false]
  expect giveaways([[1, 2], [2, 4], [0, 0]], 2, rank: 1) == [false, false, true]
  expect giveaways([[3], [0]], 1, rank: 1) == [false, true]
}

test "at rank 1 a repeated row is a giveaway, unless the limit is tight" {
  rows: List<Vector> = [[1, 2], [2, 4], each([1, 2], [-1, -2])]
  expect giveaways(rows, 2, rank: 1, max_entry: 6) == [true, false, true]
  expect giveaways(rows, 2, rank: 1, max_entry: 5) == [false, false, false]
}

test "a right side doesn't hide a giveaway" {
  expect giveaways([[0, 1, 7], [1, 2, 3], [1, 2, 4]], 2, rank: 2) == [true, true, true]
}

test "multiples are told exactly, however large the entries" {
  most = Int.max_value()
  expect is_multiple([most, -most], [1, -1])
  expect not is_multiple([most, most - 1], [most - 1, most - 2])
  expect not is_multiple([0, 1, 2], [1, 1, 2])
}

test "a matrix is free of giveaways only if all its rows are" {
  plan = Plan.of(Request { rows: 3, columns: 2, max_entry: 9 })
  expect is_free_of_giveaways([[1, 2], [3, 4], [5, 6]], plan)
  expect not is_free_of_giveaways([[1, 2], [3, 4], each([0, 6], [6, 8], [5])], plan)
  expect not is_free_of_giveaways([[1, 2], [3, 4]], plan)
}

test "a right side of zeros is a giveaway, unless the rank or the chosen solution forces it" {
  request = Request { rows: 2, columns: 2, max_entry: 9 }
  plan = Plan.of(request, :exactly_one, each(none, [0, 1]))
  expect is_needlessly_zero([0, 0], plan) and not is_needlessly_zero([0, 1], plan)
  expect not is_needlessly_zero([0, 0], Plan.of(request, :exactly_one, [0, 0]))
  expect not is_needlessly_zero([0, 0], Plan.of(Request { ..request, rank: 0 }, :infinitely_many))
}
